// A summary of one column. NULL and each common value have a bucket to themselves, so they're
// counted exactly. The other values share buckets that have about the same number of rows.
import ./bucket { Bucket, Tally, is_rising, rows_in, rows_of }
import ./count { Count }
import ./counting
import ./row { Record }
import ./value { Kind, Value }
import ./value_set { ValueSet }

// How large a histogram may be. A common value can cut a shared bucket in two, so there may be
// that many more of those.
pub data Detail { common_values: u8, buckets: u8 } where buckets > 0

pub type Histogram {
  pub readonly buckets: List<Bucket>,
  pub readonly tallies: ProofOnly<List<Tally>>,
}
  claim every set: ValueSet {
    @buckets.sum(each => rows_in(each.tallies, set)) == rows_in(@tallies, set)
  }
  claim are_in_order(@buckets)
  claim every each in @buckets { keeps_null_apart(each) }
  claim every each in @buckets { has_all_of_its_span(each, @tallies) }
  claim every item: Value {
    rows_of(@tallies, item) == 0 or any each in @buckets { each.span.has(item) }
  }

spec fn are_in_order(buckets: [Bucket]) -> Bool {
  every j in 0..buckets.size {
    every i in 0..j { buckets[i].span.end <= buckets[j].span.low }
  }
}

spec fn keeps_null_apart(part: Bucket) -> Bool {
  every item: Value {
    if part.span.has(item) and part.span.low == value.null { item == value.null }
  }
}

spec fn has_all_of_its_span(part: Bucket, tallies: [Tally]) -> Bool {
  every item: Value {
    if part.span.has(item) { rows_of(part.tallies, item) == rows_of(tallies, item) }
  }
}

pub spec fn Histogram.describes(self, records: [Record], name: Text) -> Bool {
  bucket.are_tallies_of(@tallies, records, name)
}

pub proof fn counts_records(column: Histogram, records: [Record], name: Text, set: ValueSet) {
  require column.describes(records, name)
  claim rows_in(column.tallies, set) == records.count(record => set.has(record.cell(name)))

  counting.tallies_add_up(
    column.tallies,
    tally => tally.value,
    tally => tally.rows,
    records,
    record => record.cell(name),
    item => set.has(item),
  )
}

pub fn of(tallies: [Tally], detail: Detail) -> Histogram {
  proved require is_rising(tallies)
  claim result.tallies == tallies

  distinct = tallies.count(tally => tally.value != value.null)
  fits_whole = distinct <= Int(detail.common_values) + detail.buckets
  threshold = if fits_whole {
    0
  } else {
    common_threshold(tallies.map(t => t.rows), detail.common_values)
  }

  shared_rows = tallies.sum(tally => if stands_alone(tally, threshold) { 0 } else { tally.rows })
  depth = shared_rows.ceil_div(detail.buckets)

  var buckets = List<Bucket>(), start = 0, rows = 0
  for at, tally in tallies {
    invariant 0 <= start <= at and (at < tallies.size or start == at)
    invariant every set: ValueSet {
      buckets.sum(each => rows_in(each.tallies, set)) == rows_in(tallies[..start], set)
    }

    invariant are_in_order(buckets)
    invariant every each in buckets { keeps_null_apart(each) }
    invariant start == at or tallies[start].value != value.null
    invariant every each in buckets {
      start == tallies.size or each.span.end <= tallies[start].value
    }

    invariant every each in buckets { has_all_of_its_span(each, tallies) }
    invariant every done in tallies[..start] {
      any each in buckets { each.span.has(done.value) }
    }

    rows += tally.rows
    is_last = at + 1 == tallies.size or stands_alone(tallies[at + 1], threshold)
    if is_last or stands_alone(tally, threshold) or rows >= depth {
      added = bucket.of(tallies[start..at + 1])
      proof slice_has_its_span(tallies, start, at + 1, added)
      buckets.push(added)
      (start, rows) = (at + 1, 0)
    }
  }

  Histogram { buckets, tallies: proof_only(tallies) }
}

proof fn slice_has_its_span(tallies: [Tally], start: Int, end: Int, part: Bucket) {
  require is_rising(tallies), 0 <= start < end <= tallies.size, part.tallies == tallies[start..end]
  require every item: Value {
    if part.span.has(item) { tallies[start].value <= item <= tallies[end - 1].value }
  }

  claim has_all_of_its_span(part, tallies)

  prove every item: Value {
    if part.span.has(item) {
      rows_of(tallies[..start], item) == 0 and rows_of(tallies[end..], item) == 0
    }
  }
}

// Returns the lowest frequency that at most `limit` of these are above. Values that tie for the
// last place are all left out, since none is more common than the others.
pub fn common_threshold(take frequencies: List<Int>, limit: Size) -> Int {
  if frequencies.size <= limit { return 0 }
  frequencies.sort()
  frequencies[frequencies.size - 1 - limit]
}

fn stands_alone(tally: Tally, threshold: Int) -> Bool {
  tally.rows > threshold or tally.value == value.null
}

// A column that has nothing but NULLs has no kind.
pub fn Histogram.kind(self) -> Kind? {
  claim if result is none {
    every item: Value { item == value.null or rows_of(@tallies, item) == 0 }
  } else {
    any item: Value { rows_of(@tallies, item) > 0 and item.kind() == result }
  }

  (try @buckets.last()).span.low.kind()
}

// Whether several rows have the same value, other than NULL.
pub fn Histogram.repeats_a_value(self) -> Bool {
  claim result or every item: Value { item == value.null or rows_of(@tallies, item) <= 1 }

  @buckets.any(each => each.heaviest > 1 and each.span.low != value.null)
}

// The values from its lowest to its highest, without NULL.
pub fn Histogram.range(self) -> ValueSet {
  claim every item: Value {
    if item != value.null and rows_of(@tallies, item) > 0 { result.has(item) }
  }

  lowest = @buckets.first_where(each => each.span.low != value.null) else return value_set.of([])
  value_set.between(lowest.span.low, @buckets[@buckets.size - 1].span.end)
}

// Returns the position of the first bucket that doesn't end before the item.
pub fn Histogram.place_of(self, item: Value) -> Size {
  @buckets.partition_point(each => each.span.end <= item)
}

pub fn Histogram.count(self, set: ValueSet) -> Count {
  claim result.allows(rows_in(@tallies, set))

  var total = count.exactly(0)
  for at, each in @buckets {
    invariant total.allows(@buckets[..at].sum(done => rows_in(done.tallies, set)))

    total = total.plus(each.count(set))
  }

  total
}
