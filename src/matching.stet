// Guesses the chance that a row of each scan has the same values in the columns that are joined.
// Columns are matched a few at a time, and one of them then stands in for the others.
import ./assumption { Assumption, note_independence, note_spread }
import ./column_pair { ColumnPair, Side }
import ./condition { Column }
import ./count
import ./join_key { JoinKey, JoinedValues }
import ./join_stats { JoinStats, StandIns, View }
import ./network { DoubleKey }
import ./plan { Plan }
import ./scope { Scope }
import ./selection
import ./value_set { ValueSet }

pub type Matching {
  pub readonly selectivity: F64 = 1.0,
  pub readonly keys: List<List<Column>> = [],  // Each is one column or two.
  stand_ins: StandIns,
  doubles: List<ColumnPair> = [],  // the pair that stands in for each two-column match
}

pub fn Matching.stand_in(self, column: Column) -> Column { @stand_ins.get(column) else column }

pub fn of(stats: JoinStats, edit assumed: List<Assumption>) -> Matching {
  // Where pairs compete for a column, the one that the most scans have wins.
  double_keys = stats.unlinked.joined.double_keys
  equal_keys = double_keys.group_by(key => key.classes).values().sorted_by(keys => -keys.size)

  var matching = Matching { stand_ins: stats.linked }
  matching.add_doubles(stats, equal_keys, edit assumed)
  matching.add_beside_links(stats, find_beside_links(equal_keys, stats.linked), edit assumed)
  matching.add_singles(stats.simple, stats.rest, edit assumed)
  matching
}

// Matches two-column keys on both of their columns at once.
fn Matching.add_doubles(
  edit self,
  stats: JoinStats,
  equal_keys: [List<DoubleKey>],
  edit assumed: List<Assumption>,
) {
  for keys in equal_keys {
    apart = @still_apart(keys, Side.all)
    if apart.size < 2 { continue }
    both = match_double(stats.simple, stats.rest, apart, @stand_ins, edit assumed)
    @add_double(both, edit assumed)
  }
}

// Two-column keys that have to be equal, and whose columns on one side are already matched by
// links. `stand_in` stands for those columns.
data BesideLink { keys: List<DoubleKey>, linked_side: Side, stand_in: Column }

fn find_beside_links(equal_keys: [List<DoubleKey>], linked: StandIns) -> List<BesideLink> {
  equal_keys.flat_map(keys => Side.all.flat_map(side => linked_on(side, keys, linked)))
}

fn linked_on(side: Side, keys: [DoubleKey], linked: StandIns) -> List<BesideLink> {
  keys.group_by(key => linked.get(key.columns.on(side))).filter_map((stand_in, own) => BesideLink {
    keys: own,
    linked_side: side,
    stand_in: try stand_in,
  })
}

// Matches the other side of each.
fn Matching.add_beside_links(
  edit self,
  stats: JoinStats,
  found: [BesideLink],
  edit assumed: List<Assumption>,
) {
  var selectivities = Map<Column, F64>()  // of all that's been matched beside each stand-in
  for beside in found {
    apart = @still_apart(beside.keys, [beside.linked_side.other])
    if apart.size < 2 { continue }
    edit earlier = selectivities.get_or_insert(beside.stand_in, 1.0)
    both = match_beside_link(stats, apart, beside.linked_side, earlier, edit assumed)
    earlier *= both.selectivity
    @add_double(both, edit assumed)
  }
}

// Leaves out each key that has already been matched with an earlier one, on any of these sides.
fn Matching.still_apart(self, keys: [DoubleKey], sides: [Side]) -> List<DoubleKey> {
  var apart = List<DoubleKey>(), taken = List<Column>()
  for key in keys {
    own = sides.map(side => @stand_in(key.columns.on(side)))
    if own.any(column => taken.has(column)) { continue }
    taken.extend(own)
    apart.push(key)
  }

  apart
}

// Selected pairs that have to be equal, and the chance that they are. `hub` is one of them.
data Double { keys: List<ColumnPair>, hub: ColumnPair, selectivity: F64 }

fn Matching.add_double(edit self, both: Double, edit assumed: List<Assumption>) {
  for side in Side.all {
    kept = @stand_in(both.hub.on(side))
    matched = both.keys.map(key => @stand_in(key.on(side)))
    for _, edit stand_in in @stand_ins {
      if matched.has(stand_in) { stand_in = kept }
    }

    for each in matched { @stand_ins[each] = kept }
  }

  parts = both.keys.map(key => key.together())
  assumed.push(Assumption { kind: :matching_keys, parts })
  @selectivity *= both.selectivity
  @keys.append(parts)
  @doubles.push(both.hub)
}

// Matches the columns that are left in each class.
fn Matching.add_singles(edit self, simple: Plan, rest: View, edit assumed: List<Assumption>) {
  paired = @doubles.flat_map(hub => hub.both().map(column => @stand_in(column)))
  var uneven = List<Column>()
  for class in rest.joined.classes {
    columns = class.columns.filter(column => @stand_in(column) == column)
    if columns.size < 2 { continue }
    keys = columns.map(column => rest.key_of(column))
    if not keys.all(key => key.is_known()) {
      assumed.push(Assumption { kind: :matching_keys, parts: columns.map(each => [each].list()) })
    }

    note_spreads(columns, keys, edit assumed)
    @selectivity *= join_key.selectivity(keys)
    for at, column in columns {
      if not paired.has(column) {
        @keys.push([column])
      } else if any other, key in keys { other != at and not key.matches_evenly(keys[at]) } {
        uneven.push(column)
      }
    }
  }

  // Where one column of a pair has values that match more rows than others, those are taken to have
  // nothing to do with what's asked of the other column.
  for hub in @doubles {
    columns = hub.both().map(column => @stand_in(column))
    if columns.any(column => uneven.has(column))
        and columns.all(column => uneven.has(column) or is_narrowed(simple, rest, column)) {
      note_independence(edit assumed, :independent_keys, hub.apart())
    }
  }
}

// Guesses how a class's values are shared among the joined rows, leaving aside the plan's tests.
pub fn Matching.values_of(
  self,
  tables: Scope,
  class: [Column],
  cuts: ValueSet,
  edit assumed: List<Assumption>,
) -> JoinedValues {
  columns = class.filter(column => @stand_in(column) == column)
  own = columns.map(column => join_key.of(tables.summary_of(column), column, value_set.not_null()))
  keys: List<read JoinKey> = own.map(key => key)
  note_spreads(columns, keys, edit assumed)
  for column in columns {
    if not tables.histogram_of(column).count(cuts).is_exact() { note_spread(edit assumed, column) }
  }

  join_key.joined_values(keys, cuts)
}

fn is_narrowed(simple: Plan, view: View, column: Column) -> Bool {
  view.tables.summary_of(column).is_narrowed_by(simple.filter.test_on(column))
}

fn note_spreads(columns: [Column], keys: [read JoinKey], edit assumed: List<Assumption>) {
  for at, is_guessed in join_key.guess_spread(keys) {
    if is_guessed { note_spread(edit assumed, columns[at]) }
  }
}

// Assumes that each pair of values in the input with the fewest is also in the others.
fn match_double(
  simple: Plan,
  view: View,
  keys: [DoubleKey],
  stand_ins: StandIns,
  edit assumed: List<Assumption>,
) -> Double {
  var counted = keys.map(key => {
    summary = view.tables.sources[key.place].summary
    (copy key.columns, selection.variety(summary, key.columns, simple.filter, edit assumed))
  })

  counted.sort_by(((_, variety)) => variety.distinct)
  var chance = 1.0
  for (_, variety) in counted[1..] { chance /= variety.distinct }

  standing_in = counted.map(((key, _)) => ColumnPair {
    first: stand_ins.get(key.first) else key.first,
    second: stand_ins.get(key.second) else key.second,
  })

  on_one = min(
    most_on_one(simple, view, standing_in, :first, chance, edit assumed),
    most_on_one(simple, view, standing_in, :second, chance, edit assumed),
  )

  // The joined rows take after the key whose rows are the most concentrated on a few pairs.
  (hub, _) = counted.min_by(((_, variety)) => -variety.concentration) else panic("there are keys")
  Double { keys: keys.map(key => copy key.columns), hub, selectivity: min(chance, on_one) }
}

// For keys whose columns on one side are linked. Its selectivity is the chance that the other side
// matches, given that the link does. It's above 1 where it makes up for a test that each scan has,
// but the link, this and the `earlier` matches beside it can't be more than certain together.
fn match_beside_link(
  stats: JoinStats,
  keys: [DoubleKey],
  linked_side: Side,
  earlier: F64,
  edit assumed: List<Assumption>,
) -> Double {
  both = match_double(stats.simple, stats.unlinked, keys, Map(), edit assumed)
  by_link =
    join_key.selectivity(keys.map(key => stats.unlinked.key_of(key.columns.on(linked_side))))
  Double { ..both, selectivity: count.share(min(both.selectivity, 1.0 / earlier), by_link) }
}

// Matching on both columns is never likelier than matching on one. But a test on the other column
// can change which of this one's values are common, and then only the missing values are a limit.
// `pairs` begins with the key that has the fewest different pairs of values.
fn most_on_one(
  simple: Plan,
  view: View,
  pairs: [ColumnPair],
  side: Side,
  chance: F64,
  edit assumed: List<Assumption>,
) -> F64 {
  columns: List<Column> = pairs.map(pair => pair.on(side))
  keys = columns.map(column => view.key_of(column))
  note_spreads(columns, keys, edit assumed)
  on_one = join_key.selectivity(keys)
  if on_one == 0.0
      or on_one >= chance
      or not pairs.any(pair => is_narrowed(simple, view, pair.on(side.other))) {
    return on_one
  }

  var found = chance
  for key in keys[1..] { found *= keys[0].share_found_in(key) }

  max(on_one, found)
}
