// A summary of the rows whose values lie in one span.
import ./count { Count }
import ./row { Record, frequency }
import ./spread { Spread }
import ./value { Span, Value }
import ./value_set { ValueSet }

// How many rows have one value.
pub data Tally { value: Value, rows: Int } where rows > 0

pub spec fn is_rising(tallies: [Tally]) -> Bool {
  every j in 0..tallies.size {
    every i in 0..j { tallies[i].value < tallies[j].value }
  }
}

// The true count, which the bounds are about.
pub spec fn rows_in(tallies: [Tally], set: ValueSet) -> Int {
  tallies.sum(tally => if set.has(tally.value) { tally.rows } else { 0 })
}

pub spec fn rows_of(tallies: [Tally], item: Value) -> Int {
  tallies.sum(tally => if tally.value == item { tally.rows } else { 0 })
}

// Whether the tallies have the right number of rows for each value of the named column.
pub spec fn are_tallies_of(tallies: [Tally], records: [Record], name: Text) -> Bool {
  every item: Value { rows_of(tallies, item) == frequency(records, name, item) }
}

// Puts tallies in order, and adds up those of the same value.
pub fn gather(take tallies: List<Tally>) -> List<Tally> {
  claim is_rising(result)
  claim every set: ValueSet { rows_in(result, set) == rows_in(old tallies, set) }
  claim every item: Value { rows_of(result, item) == rows_of(old tallies, item) }

  tallies.sort_by(tally => tally.value)
  var gathered = List<Tally>()
  for at, tally in tallies {
    invariant if at == 0 {
      gathered.is_empty()
    } else {
      gathered.last()?.value == tallies[at - 1].value
    }

    invariant every set: ValueSet { rows_in(gathered, set) == rows_in(tallies[..at], set) }
    invariant every item: Value { rows_of(gathered, item) == rows_of(tallies[..at], item) }

    if gathered.last()?.value == tally.value {
      gathered[gathered.size - 1].rows += tally.rows
    } else {
      gathered.push(tally)
    }
  }

  gathered
}

pub type Bucket {
  pub readonly span: Span,
  pub readonly spread: Spread,
  pub readonly rows: Int,
  pub readonly distinct: Int,
  pub readonly heaviest: Int,  // the most rows that any one value has
  pub readonly lightest: Int,  // the fewest, which is 0 unless every value of the span is there
  pub readonly tallies: ProofOnly<List<Tally>>,
}
  claim is_rising(@tallies)
  claim @rows == @tallies.sum(tally => tally.rows)
  claim @heaviest > 0
  claim every tally in @tallies { @span.has(tally.value) and tally.rows <= @heaviest }
  claim @span.low < @span.end
  claim rows_of(@tallies, @span.low) > 0
  claim every item: Value {
    if @span.has(item) { 0 <= @lightest <= rows_of(@tallies, item) <= @heaviest }
  }

pub fn of(tallies: [Tally]) -> Bucket {
  require not tallies.is_empty()
  proved require is_rising(tallies)
  claim result.tallies == tallies
  claim result.span.low == tallies[0].value
  claim every item: Value {
    (item < result.span.end) == (item <= tallies[tallies.size - 1].value)
  }

  var heaviest = 1
  for tally in tallies { heaviest = max(heaviest, tally.rows) }

  span = Span { low: tallies[0].value, end: tallies[tallies.size - 1].value.next() }
  rarest = tallies.min_by(tally => tally.rows) else panic("there's a tally")
  proof one_tally_each(tallies)
  proof if span.capacity() == tallies.size { full_span_has_every_value(tallies, span) }
  Bucket {
    span,
    spread: spread.of(tallies.map(tally => tally.value)),
    rows: tallies.sum(tally => tally.rows),
    distinct: tallies.size,
    heaviest,
    lightest: if span.capacity() == tallies.size { rarest.rows } else { 0 },
    tallies: proof_only(tallies),
  }
}

proof fn one_tally_each(tallies: [Tally]) {
  require is_rising(tallies)
  claim every tally in tallies { rows_of(tallies, tally.value) == tally.rows }
  claim every item: Value {
    rows_of(tallies, item) == 0 or any tally in tallies { tally.value == item }
  }

  if tallies.size > 0 { one_tally_each(tallies[..tallies.size - 1]) }
}

proof fn full_span_has_every_value(tallies: [Tally], span: Span) {
  require is_rising(tallies),
    span.fits_in(tallies.size),
    every tally in tallies { span.has(tally.value) }
  claim every item: Value {
    if span.has(item) {
      any tally in tallies { tally.value == item }
    }
  }

  pigeonhole_in_range(tallies, tally => span.index_of(tally.value), 0, tallies.size)
}

pub fn Bucket.count(self, set: ValueSet) -> Count {
  claim result.allows(rows_in(@tallies, set))

  @count_with(set, @spread)
}

// Assumes that rows are spread evenly, in the given way.
pub fn Bucket.count_with(self, set: ValueSet, assumed: Spread) -> Count {
  claim result.allows(rows_in(@tallies, set))

  pieces = set.split(@span)
  if pieces.inside.is_empty() { return count.exactly(0) }
  if pieces.outside.is_empty() { return count.exactly(@rows) }

  // A row that isn't in the set is in one of the other pieces, which gives the lower bound.
  prove @rows <= rows_in(@tallies, set) + rows_in_pieces(@tallies, pieces.outside)

  // The guess goes by the narrower side, so that `x = 5` and `x != 5` add up.
  inside = assumed.share(@span, pieces.inside, F64(@distinct))
  share = if inside.of_width <= 0.5 {
    inside.of_values
  } else {
    1.0 - assumed.share(@span, pieces.outside, F64(@distinct)).of_values
  }

  lower = @rows - @most_rows_in(pieces.outside)
  count.within(lower, @most_rows_in(pieces.inside), share * F64(@rows))
}

spec fn rows_in_span(tallies: [Tally], span: Span) -> Int {
  tallies.sum(tally => if span.has(tally.value) { tally.rows } else { 0 })
}

spec fn rows_in_pieces(tallies: [Tally], pieces: [Span]) -> Int {
  tallies.sum(tally => if any piece in pieces { piece.has(tally.value) } { tally.rows } else { 0 })
}

proof fn span_holds_at_most(
  tallies: [Tally],
  span: Span,
  capacity: Int,
  limit: Int,
  heaviest: Int,
) {
  require is_rising(tallies), span.fits_in(capacity), limit >= 0, heaviest > 0
  require every tally in tallies {
    tally.rows <= heaviest and if span.has(tally.value) { span.index_of(tally.value) < limit }
  }

  claim rows_in_span(tallies, span) <= limit * heaviest

  if tallies.last() is some(last) {
    rest_limit = if span.has(last.value) { span.index_of(last.value) } else { limit }
    span_holds_at_most(tallies[..tallies.size - 1], span, capacity, rest_limit, heaviest)
  }
}

fn Bucket.most_rows_in(self, pieces: [Span]) -> Int {
  claim rows_in_pieces(@tallies, pieces) <= result

  var most = 0
  for at, piece in pieces {
    invariant rows_in_pieces(@tallies, pieces[..at]) <= most

    capacity = piece.capacity() else return @rows
    if capacity >= @distinct { return @rows }
    proof span_holds_at_most(@tallies, piece, capacity, capacity, @heaviest)
    most += capacity * @heaviest
    if most >= @rows { return @rows }
  }

  most
}
