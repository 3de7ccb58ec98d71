// Guesses the chance that a row of each scan has the same values in the columns that are joined.
import ./assumption
import ./condition
import ./count
import ./join_key
import ./network
import ./plan
import ./scope
import ./selection

// Keys that have to be equal, and the chance that they are. Each key is one column or two.
pub data Match { keys: List<List<condition.Column>>, selectivity: F64 }

// Two classes are matched as one if each of their columns is in just one pair between them.
pub fn match_classes(
  tables: scope.Scope,
  simple: plan.Plan,
  joined: network.Network,
  beside_links: [Match],
  edit assumed: List<assumption.Assumption>,
) -> List<Match> {
  var matches = List<Match>(), is_matched = List.filled(joined.classes.size, false)
  for (first, second), keys in joined.double_keys.group_by(key => key.classes) {
    if is_matched[first] or is_matched[second] { continue }
    both = match_double(
      tables,
      simple,
      joined.classes[first],
      joined.classes[second],
      keys,
      edit assumed,
    ) else continue
    assumed.push(assumption.Assumption { kind: :matching_keys, parts: both.keys })
    matches.push(both)
    is_matched[first] = true
    is_matched[second] = true
  }

  for number, class in joined.classes {
    if is_matched[number] { continue }
    if beside_links.first_where(
      each => class.columns.all(column => each.keys.flatten().has(column))
    ) is some(both) {
      assumed.push(assumption.Assumption { kind: :matching_keys, parts: both.keys })
      matches.push(both)
      continue
    }

    note_spreads(class, edit assumed)
    keys = class.columns.map(column => [column].list())
    if not class.keys.all(key => key.is_known()) {
      assumed.push(assumption.Assumption { kind: :matching_keys, parts: keys })
    }

    matches.push(Match { keys, selectivity: join_key.selectivity(class.keys) })
  }

  matches
}

fn note_spreads(class: network.Class, edit assumed: List<assumption.Assumption>) {
  for at, is_guessed in join_key.guess_spread(class.keys) {
    if is_guessed { assumption.note_spread(edit assumed, class.columns[at]) }
  }
}

// Finds the joins on selected pairs in which one of the two classes is a group of linked columns.
// Each one's selectivity is the chance that the other class matches, given that the link does.
pub fn match_beside_links(
  tables: scope.Scope,
  simple: plan.Plan,
  plain: network.Network,
  groups: [List<condition.Column>],
  edit assumed: List<assumption.Assumption>,
) -> List<Match> {
  var matches = List<Match>()
  for (first, second), keys in plain.double_keys.group_by(key => key.classes) {
    linked = [first, second].first_where(at => groups.has(plain.classes[at].columns)) else continue
    both = match_double(
      tables,
      simple,
      plain.classes[first],
      plain.classes[second],
      keys,
      edit assumed,
    ) else continue
    selectivity = count.share(both.selectivity, join_key.selectivity(plain.classes[linked].keys))
    matches.push(Match { keys: both.keys, selectivity })
  }

  matches
}

// Assumes that each pair of values in the input with the fewest is also in the others.
fn match_double(
  tables: scope.Scope,
  simple: plan.Plan,
  first: network.Class,
  second: network.Class,
  keys: [network.DoubleKey],
  edit assumed: List<assumption.Assumption>,
) -> Match? {
  if keys.map(key => key.columns.0).sorted() != first.columns { return none }
  if keys.map(key => key.columns.1).sorted() != second.columns { return none }
  note_spreads(first, edit assumed)
  note_spreads(second, edit assumed)
  counted = keys
    .map(key => PairKey {
      columns: key.columns,
      distinct: distinct_pairs(tables, simple, key, edit assumed),
    })
    .sorted_by(key => key.distinct)

  var chance = 1.0
  for key in counted[1..] { chance /= key.distinct }

  (in_first, in_second) = counted[0].columns
  on_one = min(
    most_on_one(first, in_first, chance, is_narrowed(tables, second)),
    most_on_one(second, in_second, chance, is_narrowed(tables, first)),
  )
  Match {
    keys: keys.map(key => [key.columns.0, key.columns.1].list()),
    selectivity: min(chance, on_one),
  }
}

data PairKey { columns: (condition.Column, condition.Column), distinct: F64 }

// Whether the test on a class may leave out any rows.
fn is_narrowed(tables: scope.Scope, class: network.Class) -> Bool {
  any at, key in class.keys { key.rows.lower < tables.rows_of(class.columns[at].alias) }
}

// Matching on both columns is never likelier than matching on one. But a test on the other column
// can change which of this one's values are common, and then only the missing values are a limit.
fn most_on_one(
  class: network.Class,
  hub: condition.Column,
  chance: F64,
  is_other_narrowed: Bool,
) -> F64 {
  on_one = join_key.selectivity(class.keys)
  if not is_other_narrowed or on_one >= chance { return on_one }

  at = class.columns.find(hub) else panic("the hub is in the class")
  var found = chance
  for key in class.keys { found *= class.keys[at].share_found_in(key) }

  max(on_one, found)
}

fn distinct_pairs(
  tables: scope.Scope,
  simple: plan.Plan,
  key: network.DoubleKey,
  edit assumed: List<assumption.Assumption>,
) -> F64 {
  source = tables.sources[key.place]
  selected = source.summary.pairs.first_where(
    each => each.has(key.columns.0) and each.has(key.columns.1)
  ) else panic("a double key is a selected pair")
  first = simple.filter.test_on(condition.Column { alias: source.alias, name: selected.first })
  second = simple.filter.test_on(condition.Column { alias: source.alias, name: selected.second })
  max(selection.distinct_pairs(source.summary, selected, first, second, edit assumed), 1.0)
}
