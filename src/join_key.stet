// A join column's histogram, cut down to the values that the query allows, and how two or more of
// those match up.
part lemmas/join_key

import big { Nat }
import ./answer { Bounds, whole }
import ./bucket { Bucket }
import ./condition { Column }
import ./count { Count }
import ./counting
import ./cross_product { Scanned }
import ./row { Record, Row, frequency }
import ./spread { Spread }
import ./summary { Summary }
import ./value { Span, Value }
import ./value_set { Pieces, ValueSet }

// The column that a key stands for, and the values that the query allows there.
pub spec data KeyColumn { alias: u8, records: List<Record>, name: Text, allowed: ValueSet }

pub spec fn KeyColumn.frequency(self, item: Value) -> Int { frequency(@records, @name, item) }

pub spec fn KeyColumn.keeps(self, record: Record) -> Bool { @allowed.has(record.cell(@name)) }

pub spec fn KeyColumn.scan(self) -> Scanned { Scanned { alias: @alias, records: @records } }

pub spec fn KeyColumn.value_in(self, row: Row) -> Value { row.record(@alias).cell(@name) }

spec fn KeyColumn.rows_in(self, span: Span) -> Int {
  @records.count(record => @keeps(record) and span.has(record.cell(@name)))
}

// What's left of a bucket.
data Band {
  span: Span,
  spread: Spread,
  rows: Count,
  distinct: F64,
  formless_distinct: F64,
  heaviest: Int,
  lightest: Int,
}

spec fn Band.describes(self, column: KeyColumn) -> Bool {
  @span.low < @span.end
    and @rows.allows(column.rows_in(@span))
    and @lightest >= 0
    and every item: Value {
      if @span.has(item) { @lightest <= column.frequency(item) <= @heaviest }
    }
}

spec fn are_in_order(bands: [Band]) -> Bool {
  every j in 0..bands.size {
    every i in 0..j { bands[i].span.end <= bands[j].span.low }
  }
}

spec fn cover(bands: [Band], item: Value) -> Bool {
  any band in bands { band.span.has(item) }
}

fn band_of(source: Bucket, allowed: ValueSet, column: ProofOnly<KeyColumn>) -> Band? {
  proved require column.allowed == allowed
  proved require every item: Value {
    if source.span.has(item) {
      bucket.rows_of(source.tallies, item) == column.frequency(item)
    }
  }

  claim every item: Value {
    if source.span.has(item) and allowed.has(item) { result is some(band) and band.span.has(item) }
  }

  claim if result is some(band) {
    band.describes(column) and source.span.low <= band.span.low and band.span.end <= source.span.end
  }

  pieces = allowed.split(source.span).inside
  span = Span { low: (try pieces.first()).low, end: (try pieces.last()).end }
  rows = source.count(allowed)
  prove bucket.rows_in(source.tallies, allowed) == column.rows_in(span) by {
    prove every tally in source.tallies {
      if allowed.has(tally.value) { span.has(tally.value) }
    }

    counting.tallies_add_up(
      source.tallies,
      tally => tally.value,
      tally => tally.rows,
      column.records,
      record => record.cell(column.name),
      item => allowed.has(item) and span.has(item),
    )
  }

  formless_rows = if source.spread is :formless {
    rows
  } else {
    source.count_with(allowed, :formless)
  }

  Band {
    span,
    spread: source.spread,
    rows,
    distinct: distinct_among(source, rows),
    formless_distinct: distinct_among(source, formless_rows),
    heaviest: source.heaviest,
    lightest: source.lightest,
  }
}

// Guesses how many different values some of a bucket's rows have.
fn distinct_among(source: Bucket, rows: Count) -> F64 {
  max(F64(source.distinct) * rows.estimate / F64(source.rows), 1.0)
}

fn Band.share_of(self, piece: Span) -> F64 { @spread.share(@span, [piece], @distinct).of_values }

fn Band.overlap(self, other: Band) -> Span {
  Span { low: max(@span.low, other.span.low), end: min(@span.end, other.span.end) }
}

// `formless_distinct` is the guess at `distinct` that takes no notice of the texts' forms. The
// bounds choose their keys by it, since a better guess can choose a key that gives wider ones.
pub type JoinKey {
  bands: List<Band>,
  pub readonly rows: Count,
  distinct: F64,
  pub readonly formless_distinct: F64,
  pub readonly heaviest: Int,
  pub readonly column: ProofOnly<KeyColumn>,
}
  claim are_in_order(@bands) and every band in @bands { band.describes(@column) }
  claim every record in @column.records {
    if @column.keeps(record) { cover(@bands, record.cell(@column.name)) }
  }
  claim @rows.allows(@column.records.count(record => @column.keeps(record)))
  claim @heaviest >= 0
  claim every item: Value {
    if @column.allowed.has(item) { @column.frequency(item) <= @heaviest }
  }

pub fn of(table: Summary, joined: Column, allowed: ValueSet) -> JoinKey {
  spec column = KeyColumn {
    alias: joined.alias,
    records: table.records,
    name: joined.name,
    allowed,
  }

  claim identical(result.column, column)

  buckets = table.histogram_of(joined).buckets
  var bands = List<Band>(), rows = count.exactly(0)
  for at, source in buckets {
    invariant are_in_order(bands) and every band in bands { band.describes(column) }
    invariant every band in bands { at > 0 and band.span.end <= buckets[at - 1].span.end }
    invariant every done in buckets[..at] {
      every item: Value {
        if done.span.has(item) and allowed.has(item) { cover(bands, item) }
      }
    }

    invariant rows.allows(
      column.records.count(each => column.keeps(each) and cover(bands, each.cell(column.name)))
    )

    band = band_of(source, allowed, proof_only(column)) else continue
    proof covers_more(bands, band)
    rows = rows.plus(band.rows)
    bands.push(band)
  }

  prove every record in column.records { column.frequency(record.cell(column.name)) > 0 }
  prove every item: Value {
    if allowed.has(item) and column.frequency(item) > 0 { cover(bands, item) }
  }

  JoinKey {
    rows,
    distinct: bands.sum(band => band.distinct),
    formless_distinct: bands.sum(band => band.formless_distinct),
    heaviest: most_rows_of_a_value(bands),
    bands,
    column: proof_only(column),
  }
}

fn most_rows_of_a_value(bands: [Band]) -> Int {
  claim every band in bands { band.heaviest <= result }
  claim result == 0 or any band in bands { band.heaviest == result }

  bands.max_by(band => band.heaviest)?.heaviest else 0
}

// Whether each of its values is known, with its exact number of rows.
pub fn JoinKey.is_known(self) -> Bool {
  @bands.all(band => band.span.capacity() == 1 and band.rows.is_exact())
}

fn JoinKey.bands_meeting(self, span: Span) -> [Band] {
  claim every band in result { band.describes(@column) }
  claim every item: Value {
    if span.has(item) and cover(@bands, item) { cover(result, item) }
  }

  from_start = @bands[@bands.partition_point(band => band.span.end <= span.low)..]
  from_start[..from_start.partition_point(band => band.span.low < span.end)]
}

// Guesses the share of this key's rows that match one row of the band. Where two bands overlap, it
// assumes that each value of the one with fewer values is also in the other.
fn JoinKey.share_matching(self, band: Band) -> F64 {
  var matches = 0.0, covered = 0.0
  for mine in @bands_meeting(band.span) {
    overlap = mine.overlap(band)
    (my_share, its_share) = (mine.share_of(overlap), band.share_of(overlap))
    distinct = max(my_share * mine.distinct, its_share * band.distinct)
    matches += count.share(its_share * my_share * mine.rows.estimate, distinct)
    covered += its_share
  }

  // Many small overlaps can't hold more values than the band has.
  count.share(matches / max(covered, 1.0), @rows.estimate)
}

// Guesses the share of this key's rows that match any row of the other, on the same assumption.
pub fn JoinKey.share_found_in(self, other: JoinKey) -> F64 {
  found = @bands.sum(mine => {
    values = other.bands_meeting(mine.span).sum(its => {
      overlap = mine.overlap(its)
      min(mine.share_of(overlap) * mine.distinct, its.share_of(overlap) * its.distinct)
    })

    mine.rows.estimate * min(values / mine.distinct, 1.0)
  })

  count.share(found, @rows.estimate)
}

// Returns the position of the key that the others are compared with. It has the fewest values,
// since a value that it lacks joins nothing.
fn find_hub(keys: [read JoinKey], distinct: fn(JoinKey) -> F64) -> Size {
  keys.find_min_by(key => (distinct(key), -key.heaviest)) else panic("a join has keys")
}

// Guesses the chance that a row of each key, taken at random, all have the same value.
pub fn selectivity(keys: [read JoinKey]) -> F64 {
  hub = find_hub(keys, key => key.distinct)
  keys[hub].bands.sum(band => chance_in(keys, hub, band))
}

// The chance that they all have the same value, and that it's in this band of the hub.
fn chance_in(keys: [read JoinKey], hub: Size, band: Band) -> F64 {
  var chance = count.share(band.rows.estimate, keys[hub].rows.estimate)
  for at, key in keys {
    if at != hub { chance *= key.share_matching(band) }
  }

  chance
}

// How a join's rows are shared among pieces of its key's values, each given by its lowest value.
pub type JoinedValues { pieces: List<(Value, F64)> }

// The pieces end wherever `cuts` begins or ends.
pub fn joined_values(keys: [read JoinKey], cuts: ValueSet) -> JoinedValues {
  hub = find_hub(keys, key => key.distinct)
  var pieces = List<(Value, F64)>()
  for band in keys[hub].bands {
    Pieces { inside, outside } = cuts.split(band.span)
    for span in inside + outside {
      share = band.share_of(span)
      piece = Band { ..band, span, distinct: max(band.distinct * share, 1.0) }
      pieces.push((span.low, share * chance_in(keys, hub, piece)))
    }
  }

  JoinedValues { pieces }
}

// It's in proportion to the joined rows that have one of the values, if they divide no piece.
pub fn JoinedValues.weight_of(self, values: ValueSet) -> F64 {
  @pieces.sum(((low, weight)) => if values.contains(low) { weight } else { 0.0 })
}

// Returns, for each key, whether `selectivity` has to guess where in a bucket its rows lie.
pub fn guess_spread(keys: [read JoinKey]) -> List<Bool> {
  hub = find_hub(keys, key => key.distinct)
  List.filled_by(keys.size, at => {
    compared = if at == hub { keys } else { keys[hub..=hub] }
    not keys[at].rows.is_exact() or compared.any(other => keys[at].is_divided_by(other))
  })
}

// Whether a band that has gaps between its values is only partly in one of the other's.
fn JoinKey.is_divided_by(self, other: JoinKey) -> Bool {
  @bands.any(
    band => band.lightest == 0 and other.bands_meeting(band.span)
      .any(its => { band.span.low < its.span.low or its.span.end < band.span.end })
  )
}

fn JoinKey.fewest_rows_in(self, span: Span) -> Int {
  claim every item: Value {
    if span.has(item) { result <= @column.frequency(item) }
  }

  var fewest = @heaviest, covered_until = span.low
  for band in @bands_meeting(span) {
    invariant every item: Value {
      if span.low <= item < covered_until { fewest <= @column.frequency(item) }
    }

    if band.span.low > covered_until { return 0 }
    fewest = min(fewest, band.lightest)
    covered_until = band.span.end
  }

  if covered_until >= span.end { fewest } else { 0 }
}

fn JoinKey.most_rows_in(self, span: Span) -> Int {
  claim every item: Value {
    if span.has(item) and @column.allowed.has(item) { @column.frequency(item) <= result }
  }

  most_rows_of_a_value(@bands_meeting(span))
}

pub fn JoinKey.fewest_matches(self, other: JoinKey) -> Int {
  // Each row of `other` matches at least this many rows of this key.
  claim every record in other.column.records {
    if other.column.keeps(record) { result <= @column.frequency(record.cell(other.column.name)) }
  }

  other.bands.map(band => @fewest_rows_in(band.span)).min() else 0
}

// Whether each row of `other` is known to match the same number of this key's rows.
pub fn JoinKey.matches_evenly(self, other: JoinKey) -> Bool { @fewest_matches(other) == @heaviest }

pub spec fn allow_the_same(keys: [JoinKey]) -> Bool {
  every key in keys { key.column.allowed == keys[0].column.allowed }
}

pub spec fn scans_of(keys: [JoinKey]) -> [Scanned] { keys.map(key => key.column.scan()) }

// Whether the keys are all equal in the row, at a value that they allow.
pub spec fn are_matched(row: Row, keys: [JoinKey]) -> Bool {
  every one in keys {
    every other in keys {
      one.column.value_in(row) == other.column.value_in(row)
        and one.column.allowed.has(one.column.value_in(row))
    }
  }
}

// Bounds the rows in which all the keys are equal, if each is from a scan of its own.
pub fn joined_rows(keys: [JoinKey]) -> Bounds {
  proved require allow_the_same(keys)
  claim if cross_product.are_distinct(scans_of(keys)) {
    result.allows(cross_product.of(scans_of(keys)).count(row => are_matched(row, keys)))
  }

  hub = find_hub(keys.map(key => key), key => key.formless_distinct)
  var total = Bounds { lower: whole(0), upper: whole(0) }
  for at, band in keys[hub].bands {
    spec done = keys[hub].bands[..at]

    invariant total.allows(matches_in(keys, hub, done))

    part = joined_in(keys, hub, band)
    proof covers_more(done, band)
    prove matches_in(keys, hub, done + [band])
      == matches_in(keys, hub, done) + matches_in(keys, hub, [band])
    total = Bounds { lower: total.lower.add(part.lower), upper: total.upper.add(part.upper) }
  }

  prove matches_in(keys, hub, keys[hub].bands)
    == keys[hub].column.records.sum(each => partners_of(keys, hub, each))
  proof if cross_product.are_distinct(scans_of(keys)) { count_by_hub(keys, hub, _ => true) }
  total
}

// No row of the key at `hub` is in more joined rows than this.
pub fn most_partners(keys: [JoinKey], hub: Size) -> Nat {
  proved require allow_the_same(keys), hub < keys.size
  claim every record: Record { partners_of(keys, hub, record) <= result.value() }

  var most = whole(1)
  for at, key in keys {
    invariant every item: Value {
      if keys[hub].column.allowed.has(item) { partners(keys[..at], hub, item) <= most.value() }
    }

    if at != hub { most = most.mul(whole(key.heaviest)) }
  }

  most
}

// Bounds the joined rows whose value is in one of the hub's bands.
fn joined_in(keys: [JoinKey], hub: Size, band: Band) -> Bounds {
  proved require allow_the_same(keys), hub < keys.size, band.describes(keys[hub].column)
  claim result.allows(matches_in(keys, hub, [band]))

  spec column = keys[hub].column
  var lower = whole(band.rows.lower), upper = whole(band.rows.upper)
  spec var fewest = 1
  spec var most = 1
  for at, key in keys {
    invariant lower.value() == fewest * band.rows.lower and fewest >= 0
    invariant upper.value() == most * band.rows.upper and most >= 0
    invariant every item: Value {
      if band.span.has(item) and column.allowed.has(item) {
        fewest <= partners(keys[..at], hub, item) <= most
      }
    }

    if at == hub { continue }
    (at_least, at_most) = (whole(key.fewest_rows_in(band.span)), whole(key.most_rows_in(band.span)))
    lower = lower.mul(at_least)
    upper = upper.mul(at_most)
    spec fewest *= at_least.value()
    spec most *= at_most.value()
  }

  proof matches_between(keys, hub, band, fewest, most)
  Bounds { lower, upper }
}
