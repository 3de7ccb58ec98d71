// Guesses the chance that a row of each scan has the same values in the columns that are joined.
// Columns are matched a few at a time, and one of them then stands in for the others.
import ./assumption { Assumption, note_independence, note_spread }
import ./condition { Column }
import ./count
import ./join_key { JoinKey, JoinedValues }
import ./network { DoubleKey, Network }
import ./plan { Plan }
import ./scope { Scope }
import ./selection { Variety }
import ./value_set { ValueSet }

// A network, and the summaries that it was made from.
pub data View { tables: read Scope, joined: read Network }

// For each column that has been matched, the one whose values are most like the joined rows'.
pub type StandIns = Map<Column, Column>

pub type Matching {
  pub readonly selectivity: F64 = 1.0,
  pub readonly keys: List<List<Column>> = [],  // Each is one column or two.
  stand_ins: StandIns,
  doubles: List<List<Column>> = [],  // the pair that stands in for each two-column match
}

pub fn Matching.stand_in(self, column: Column) -> Column { @stand_ins.get(column) else column }

// `plain` has all of the plan's equalities. `rest` has those that are left once links have matched
// the columns in `linked`.
pub fn of(
  simple: Plan,
  plain: View,
  rest: View,
  linked: StandIns,
  edit assumed: List<Assumption>,
) -> Matching {
  var matching = Matching { stand_ins: linked }

  // Where pairs compete for a column, the one that the most scans have wins.
  groups =
    plain.joined.double_keys.group_by(key => key.classes).values().sorted_by(keys => -keys.size)
  for keys in groups {
    apart = matching.still_apart(keys, [0, 1])
    if apart.size < 2 { continue }
    both = match_double(simple, rest, apart, matching.stand_ins, edit assumed)
    matching.add_double(both, edit assumed)
  }

  var so_far = Map<Column, F64>()  // the selectivity of what's been matched beside each link
  for keys in groups {
    for side in 0..2 {
      for stand_in, beside in keys.group_by(key => linked.get(key.columns[side])) {
        link = stand_in else continue
        apart = matching.still_apart(beside, [1 - side])
        if apart.size < 2 { continue }
        edit earlier = so_far.get_or_insert(link, 1.0)
        both = match_beside_link(simple, plain, apart, side, earlier, edit assumed)
        earlier *= both.selectivity
        matching.add_double(both, edit assumed)
      }
    }
  }

  matching.add_singles(simple, rest, edit assumed)
  matching
}

// Leaves out each key that has already been matched with an earlier one, on any of these sides.
fn Matching.still_apart(self, keys: [DoubleKey], sides: [Int]) -> List<DoubleKey> {
  var apart = List<DoubleKey>(), taken = List<Column>()
  for key in keys {
    own = sides.map(side => @stand_in(key.columns[side]))
    if own.any(column => taken.has(column)) { continue }
    taken.extend(own)
    apart.push(key)
  }

  apart
}

// Selected pairs that have to be equal, and the chance that they are. `hub` is one of them.
data Double { keys: List<List<Column>>, hub: List<Column>, selectivity: F64 }

fn Matching.add_double(edit self, both: Double, edit assumed: List<Assumption>) {
  for side, column in both.hub {
    (kept, matched) = (@stand_in(column), both.keys.map(key => @stand_in(key[side])))
    for _, edit stand_in in @stand_ins {
      if matched.has(stand_in) { stand_in = kept }
    }

    for each in matched { @stand_ins[each] = kept }
  }

  assumed.push(Assumption { kind: :matching_keys, parts: both.keys })
  @selectivity *= both.selectivity
  @keys.extend(both.keys)
  @doubles.push(both.hub)
}

// Matches the columns that are left in each class.
fn Matching.add_singles(edit self, simple: Plan, rest: View, edit assumed: List<Assumption>) {
  paired = @doubles.flatten().map(column => @stand_in(column))
  var uneven = List<Column>()
  for class in rest.joined.classes {
    columns = class.columns.filter(column => @stand_in(column) == column)
    if columns.size < 2 { continue }
    keys = columns.map(column => rest.key_of(column))
    if not keys.all(key => key.is_known()) {
      assumed.push(Assumption { kind: :matching_keys, parts: columns.map(each => [each].list()) })
    }

    note_spreads(columns, keys, edit assumed)
    @selectivity *= join_key.selectivity(keys)
    for at, column in columns {
      if not paired.has(column) {
        @keys.push([column])
      } else if any other, key in keys { other != at and not key.matches_evenly(keys[at]) } {
        uneven.push(column)
      }
    }
  }

  // Where one column of a pair has values that match more rows than others, those are taken to have
  // nothing to do with what's asked of the other column.
  for hub in @doubles {
    columns = hub.map(column => @stand_in(column))
    if columns.any(column => uneven.has(column))
        and columns.all(column => uneven.has(column) or rest.is_narrowed(simple, column)) {
      note_independence(edit assumed, :independent_keys, hub.map(each => [each].list()))
    }
  }
}

// Guesses how a class's values are shared among the joined rows, leaving aside the plan's tests.
pub fn Matching.values_of(
  self,
  tables: Scope,
  class: [Column],
  cuts: ValueSet,
  edit assumed: List<Assumption>,
) -> JoinedValues {
  columns = class.filter(column => @stand_in(column) == column)
  own = columns.map(column => join_key.of(tables.summary_of(column), column, value_set.not_null()))
  keys: List<read JoinKey> = own.map(key => key)
  note_spreads(columns, keys, edit assumed)
  for column in columns {
    if not tables.histogram_of(column).count(cuts).is_exact() { note_spread(edit assumed, column) }
  }

  join_key.joined_values(keys, cuts)
}

fn View.key_of(self, column: Column) -> read JoinKey {
  for class in @joined.classes {
    if class.columns.find(column) is some(at) { return class.keys[at] }
  }

  panic("the column is joined")
}

// Whether the plan's test on the column may leave out any rows.
fn View.is_narrowed(self, simple: Plan, column: Column) -> Bool {
  @tables.histogram_of(column).count(simple.filter.tested_values([column])).lower
    < @tables.rows_of(column.alias)
}

fn note_spreads(columns: [Column], keys: [read JoinKey], edit assumed: List<Assumption>) {
  for at, is_guessed in join_key.guess_spread(keys) {
    if is_guessed { note_spread(edit assumed, columns[at]) }
  }
}

// Assumes that each pair of values in the input with the fewest is also in the others.
fn match_double(
  simple: Plan,
  view: View,
  keys: [DoubleKey],
  stand_ins: StandIns,
  edit assumed: List<Assumption>,
) -> Double {
  counted = keys
    .map(key => (key.columns.list(), view.variety_of(simple, key, edit assumed)))
    .sorted_by(((_, variety)) => variety.distinct)
  var chance = 1.0
  for (_, variety) in counted[1..] { chance /= variety.distinct }

  sides = [0, 1].map(side => counted.map(((key, _)) => stand_ins.get(key[side]) else key[side]))
  on_one = min(
    view.most_on_one(simple, sides[0], sides[1], chance, edit assumed),
    view.most_on_one(simple, sides[1], sides[0], chance, edit assumed),
  )

  // The joined rows take after the key whose rows are the most concentrated on a few pairs.
  (hub, _) = counted.min_by(((_, variety)) => -variety.concentration) else panic("there are keys")
  Double { keys: keys.map(key => key.columns.list()), hub, selectivity: min(chance, on_one) }
}

// For keys whose columns on one side are linked. Its selectivity is the chance that the other side
// matches, given that the link does. It's above 1 where it makes up for a test that each scan has,
// but the link, this and the `earlier` matches beside it can't be more than certain together.
fn match_beside_link(
  simple: Plan,
  plain: View,
  keys: [DoubleKey],
  side: Size,
  earlier: F64,
  edit assumed: List<Assumption>,
) -> Double {
  both = match_double(simple, plain, keys, Map(), edit assumed)
  by_link = join_key.selectivity(keys.map(key => plain.key_of(key.columns[side])))
  Double { ..both, selectivity: count.share(min(both.selectivity, 1.0 / earlier), by_link) }
}

fn View.variety_of(self, simple: Plan, key: DoubleKey, edit assumed: List<Assumption>) -> Variety {
  source = @tables.sources[key.place]
  selected = source.summary.pairs.first_where(each => key.columns.all(column => each.has(column)))
    else panic("a double key is a selected pair")
  first = simple.filter.test_on(Column { alias: source.alias, name: selected.first })
  second = simple.filter.test_on(Column { alias: source.alias, name: selected.second })
  selection.variety(source.summary, selected, first, second, edit assumed)
}

// Matching on both columns is never likelier than matching on one. But a test on the other column
// can change which of this one's values are common, and then only the missing values are a limit.
// The first of the columns is from the key with the fewest pairs.
fn View.most_on_one(
  self,
  simple: Plan,
  columns: [Column],
  others: [Column],
  chance: F64,
  edit assumed: List<Assumption>,
) -> F64 {
  keys = columns.map(column => @key_of(column))
  note_spreads(columns, keys, edit assumed)
  on_one = join_key.selectivity(keys)
  if on_one == 0.0 or on_one >= chance or not others.any(other => @is_narrowed(simple, other)) {
    return on_one
  }

  var found = chance
  for key in keys[1..] { found *= keys[0].share_found_in(key) }

  max(on_one, found)
}
