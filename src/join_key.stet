// A join column's histogram, cut down to the values that the query allows, and how two or more of
// those match up.
import ./answer { Bounds, whole }
import ./bucket { Bucket }
import ./count { Count }
import ./histogram { Histogram }
import ./value { Span }
import ./value_set { ValueSet }

// What's left of a bucket.
data Band { span: Span, rows: Count, distinct: F64, heaviest: Int, lightest: Int }

fn band_of(source: Bucket, allowed: ValueSet) -> Band? {
  pieces = allowed.split(source.span).inside
  span = Span { low: (try pieces.first()).low, end: (try pieces.last()).end }
  rows = source.count(allowed)
  distinct = max(F64(source.distinct) * rows.estimate / F64(source.rows), 1.0)
  Band { span, rows, distinct, heaviest: source.heaviest, lightest: source.lightest }
}

// Assumes that a piece holds at least one of the band's values.
fn Band.share_of(self, piece: Span) -> F64 { max(@span.share_taken_by(piece), 1.0 / @distinct) }

pub type JoinKey {
  bands: List<Band>,  // in order
  pub readonly rows: Count,
  pub readonly distinct: F64,
  pub readonly heaviest: Int,  // No value has more rows than this.
}

pub fn of(column: Histogram, allowed: ValueSet) -> JoinKey {
  bands = column.buckets.filter_map(source => band_of(source, allowed))
  var rows = count.exactly(0)
  for band in bands { rows = rows.plus(band.rows) }

  JoinKey {
    rows,
    distinct: bands.sum(band => band.distinct),
    heaviest: most_rows_of_a_value(bands),
    bands,
  }
}

fn most_rows_of_a_value(bands: [Band]) -> Int {
  bands.max_by(band => band.heaviest)?.heaviest else 0
}

// Whether each of its values is known, with its exact number of rows.
pub fn JoinKey.is_known(self) -> Bool {
  @bands.all(band => band.span.capacity() == 1 and band.rows.is_exact())
}

fn JoinKey.bands_meeting(self, span: Span) -> [Band] {
  from_start = @bands[@bands.partition_point(band => band.span.end <= span.low)..]
  from_start[..from_start.partition_point(band => band.span.low < span.end)]
}

// Guesses the share of this key's rows that match one row of the band. Where two bands overlap, it
// assumes that each value of the one with fewer values is also in the other.
fn JoinKey.share_matching(self, band: Band) -> F64 {
  var matches = 0.0, covered = 0.0
  for mine in @bands_meeting(band.span) {
    overlap = Span {
      low: max(mine.span.low, band.span.low),
      end: min(mine.span.end, band.span.end),
    }

    (my_share, its_share) = (mine.share_of(overlap), band.share_of(overlap))
    distinct = max(my_share * mine.distinct, its_share * band.distinct)
    matches += its_share * my_share * mine.rows.estimate / distinct
    covered += its_share
  }

  // Many small overlaps can't hold more values than the band has.
  count.share(matches / max(covered, 1.0), @rows.estimate)
}

// Returns the position of the key that the others are compared with. It has the fewest values,
// since a value that it lacks joins nothing.
pub fn find_hub(keys: [JoinKey]) -> Size {
  keys.find_min_by(key => (key.distinct, -key.heaviest)) else panic("a join has keys")
}

// Guesses the chance that a row of each key, taken at random, all have the same value.
pub fn selectivity(keys: [JoinKey]) -> F64 {
  hub = find_hub(keys)
  keys[hub].bands.sum(band => {
    var chance = count.share(band.rows.estimate, keys[hub].rows.estimate)
    for at, key in keys {
      if at != hub { chance *= key.share_matching(band) }
    }

    chance
  })
}

// Each allowed value of the span has at least this many rows.
fn JoinKey.fewest_rows_in(self, span: Span) -> Int {
  var fewest = @heaviest, covered_until = span.low
  for band in @bands_meeting(span) {
    if band.span.low > covered_until { return 0 }
    fewest = min(fewest, band.lightest)
    covered_until = band.span.end
  }

  if covered_until >= span.end { fewest } else { 0 }
}

// Each row of `other` matches at least this many rows of this key. They allow the same values.
pub fn JoinKey.fewest_matches(self, other: JoinKey) -> Int {
  other.bands.map(band => @fewest_rows_in(band.span)).min() else 0
}

// Bounds the rows in which all the keys are equal. They allow the same values, and each is from a
// scan of its own.
pub fn joined_rows(keys: [JoinKey]) -> Bounds {
  hub = find_hub(keys)
  var total = Bounds { lower: whole(0), upper: whole(0) }
  for band in keys[hub].bands {
    var lower = whole(band.rows.lower), upper = whole(band.rows.upper)
    for at, key in keys {
      if at == hub { continue }
      lower = lower.mul(whole(key.fewest_rows_in(band.span)))
      upper = upper.mul(whole(most_rows_of_a_value(key.bands_meeting(band.span))))
    }

    total = Bounds { lower: total.lower.add(lower), upper: total.upper.add(upper) }
  }

  total
}
