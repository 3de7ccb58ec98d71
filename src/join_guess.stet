// Estimates the size of a join, and notes what that assumes.
import ./assumption { Assumption, note_independence, note_spread }
import ./condition { Column }
import ./count
import ./filter { Filter }
import ./join_key
import ./network { Class, Division, DoubleKey, Network }
import ./plan { Plan }
import ./scope { Scope }
import ./selection
import ./star { Step }

// The child of each step has to be summarized by the rows that its root reaches, and the network
// mustn't have the steps' equalities. A scan that's in no step is a star by itself.
pub fn guess_rows(
  tables: Scope,
  simple: Plan,
  joined: Network,
  steps: [Step],
  beside_links: [Match],
  edit assumed: List<Assumption>,
) -> F64 {
  var rows = 1.0
  for input in joined.inputs { rows *= input.rows.estimate }

  // A child's rows are some of those that reach its parent.
  for step in steps { rows = count.share(rows, F64(tables.rows_of(step.parent))) }

  matches = match_classes(tables, simple, joined, beside_links, edit assumed)
  for each in matches { rows *= each.selectivity }

  note_stars(tables, joined, steps, matches.flat_map(each => each.keys), edit assumed)
  for exclusion in joined.crossing { rows *= 1.0 - share_passing(tables, exclusion, edit assumed) }

  // The inputs' filters have a test on every key, so their columns stand for the rest of the query.
  rest = joined.inputs.flat_map(input => input.filter.columns())
    + steps.filter_map(step => reaching(tables, step))
  parts = [rest] + joined.crossing.map(exclusion => exclusion.columns())
  note_independence(edit assumed, :independent_conditions, parts)
  rows
}

// If some rows reach nothing by a step, reaching a row is a condition on the link's column.
fn reaching(tables: Scope, step: Step) -> Column? {
  if tables.rows_of(step.child) < tables.rows_of(step.parent) { step.column() } else { none }
}

// Keys that have to be equal, and the chance that they are. Each key is one column or two.
pub data Match { keys: List<List<Column>>, selectivity: F64 }

// Two classes are matched as one if each of their columns is in just one pair between them.
fn match_classes(
  tables: Scope,
  simple: Plan,
  joined: Network,
  beside_links: [Match],
  edit assumed: List<Assumption>,
) -> List<Match> {
  var matches = List<Match>(), is_matched = List.filled(joined.classes.size, false)
  for (first, second), keys in joined.double_keys.group_by(key => key.classes) {
    if is_matched[first] or is_matched[second] { continue }
    both = match_double(
      tables,
      simple,
      joined.classes[first],
      joined.classes[second],
      keys,
      edit assumed,
    ) else continue
    assumed.push(Assumption { kind: :matching_keys, parts: both.keys })
    matches.push(both)
    is_matched[first] = true
    is_matched[second] = true
  }

  for number, class in joined.classes {
    if is_matched[number] { continue }
    if beside_links.first_where(
      each => class.columns.all(column => each.keys.flatten().has(column))
    ) is some(both) {
      assumed.push(Assumption { kind: :matching_keys, parts: both.keys })
      matches.push(both)
      continue
    }

    note_spreads(class, edit assumed)
    keys = class.columns.map(column => [column].list())
    if not class.keys.all(key => key.is_known()) {
      assumed.push(Assumption { kind: :matching_keys, parts: keys })
    }

    matches.push(Match { keys, selectivity: join_key.selectivity(class.keys) })
  }

  matches
}

fn note_spreads(class: Class, edit assumed: List<Assumption>) {
  for at, is_guessed in join_key.guess_spread(class.keys) {
    if is_guessed { note_spread(edit assumed, class.columns[at]) }
  }
}

// Finds the joins on selected pairs in which one of the two classes is a group of linked columns.
// Each one's selectivity is the chance that the other class matches, given that the link does.
pub fn match_beside_links(
  tables: Scope,
  simple: Plan,
  plain: Network,
  groups: [List<Column>],
  edit assumed: List<Assumption>,
) -> List<Match> {
  var matches = List<Match>()
  for (first, second), keys in plain.double_keys.group_by(key => key.classes) {
    linked = [first, second].first_where(at => groups.has(plain.classes[at].columns)) else continue
    both = match_double(
      tables,
      simple,
      plain.classes[first],
      plain.classes[second],
      keys,
      edit assumed,
    ) else continue
    selectivity = count.share(both.selectivity, join_key.selectivity(plain.classes[linked].keys))
    matches.push(Match { keys: both.keys, selectivity })
  }

  matches
}

// Assumes that each pair of values in the input with the fewest is also in the others.
fn match_double(
  tables: Scope,
  simple: Plan,
  first: Class,
  second: Class,
  keys: [DoubleKey],
  edit assumed: List<Assumption>,
) -> Match? {
  if keys.map(key => key.columns.0).sorted() != first.columns { return none }
  if keys.map(key => key.columns.1).sorted() != second.columns { return none }
  note_spreads(first, edit assumed)
  note_spreads(second, edit assumed)
  counted = keys
    .map(key => PairKey {
      columns: key.columns,
      distinct: distinct_pairs(tables, simple, key, edit assumed),
    })
    .sorted_by(key => key.distinct)

  var chance = 1.0
  for key in counted[1..] { chance /= key.distinct }

  (in_first, in_second) = counted[0].columns
  on_one = min(
    most_on_one(first, in_first, chance, is_narrowed(tables, second)),
    most_on_one(second, in_second, chance, is_narrowed(tables, first)),
  )
  Match {
    keys: keys.map(key => [key.columns.0, key.columns.1].list()),
    selectivity: min(chance, on_one),
  }
}

data PairKey { columns: (Column, Column), distinct: F64 }

// Whether the test on a class may leave out any rows.
fn is_narrowed(tables: Scope, class: Class) -> Bool {
  any at, key in class.keys { key.rows.lower < tables.rows_of(class.columns[at].alias) }
}

// Matching on both columns is never likelier than matching on one. But a test on the other column
// can change which of this one's values are common, and then only the missing values are a limit.
fn most_on_one(class: Class, hub: Column, chance: F64, is_other_narrowed: Bool) -> F64 {
  on_one = join_key.selectivity(class.keys)
  if not is_other_narrowed or on_one >= chance { return on_one }

  at = class.columns.find(hub) else panic("the hub is in the class")
  var found = chance
  for key in class.keys { found *= class.keys[at].share_found_in(key) }

  max(on_one, found)
}

fn distinct_pairs(
  tables: Scope,
  simple: Plan,
  key: DoubleKey,
  edit assumed: List<Assumption>,
) -> F64 {
  source = tables.sources[key.place]
  selected = source.summary.pairs.first_where(
    each => each.has(key.columns.0) and each.has(key.columns.1)
  ) else panic("a double key is a selected pair")
  first = simple.filter.test_on(Column { alias: source.alias, name: selected.first })
  second = simple.filter.test_on(Column { alias: source.alias, name: selected.second })
  max(selection.distinct_pairs(source.summary, selected, first, second, edit assumed), 1.0)
}

// Notes what the estimate treats as unrelated in each star: its keys, and its scans' conditions.
fn note_stars(
  tables: Scope,
  joined: Network,
  steps: [Step],
  keys: [List<Column>],
  edit assumed: List<Assumption>,
) {
  roots = tables.sources.map(source => star.root_of(steps, source.alias))
  for root, places in List.filled_by(roots.size, place => place).group_by(place => roots[place]) {
    own_keys = keys.filter(key => roots[tables.place_of(key[0])] == root)
    key_columns = Set.of(own_keys.flatten())
    conditions = places.map(place => conditions_on(tables, joined, steps, place, key_columns))
    note_independence(
      edit assumed,
      :independent_keys,
      own_keys + [Set.of(conditions.flatten()).keys()],
    )
    note_independence(edit assumed, :independent_conditions, conditions)
  }
}

// Returns the columns of the conditions on one input. A test on a key doesn't count, since the keys
// were matched within their tests.
fn conditions_on(
  tables: Scope,
  joined: Network,
  steps: [Step],
  place: Size,
  keys: Set<Column>,
) -> List<Column> {
  source = tables.sources[place]
  input = joined.inputs[place]
  var conditions =
    steps.filter(step => step.child == source.alias).filter_map(step => reaching(tables, step))
  if input.rows.lower == source.summary.rows { return conditions }

  conditions.extend(input.filter.exclusions.flat_map(exclusion => exclusion.columns()))
  conditions.extend(input.filter.tests.map(test => test.column).filter(c => not keys.has(c)))
  conditions.sort()
  conditions.dedup()
  conditions
}

// Guesses the share of the joined rows that pass a filter on several scans, as if the joins had no
// bearing on it.
fn share_passing(tables: Scope, take given: Filter, edit assumed: List<Assumption>) -> F64 {
  Division { local, crossing } = network.divide(tables, given)
  _ = take given  // Otherwise each level of a deep filter would hold a copy of all those below it.
  parts = local.map(own => own.columns()) + crossing.map(exclusion => exclusion.columns())
  var share = 1.0
  for place, own in local {
    summary = tables.sources[place].summary
    passing = selection.count_rows(summary, own, edit assumed)
    share *= count.share(passing.estimate, F64(summary.rows))
  }

  for exclusion in take crossing {
    // allow(may-not-terminate): `divide` only gives back exclusions that are inside `given`.
    share *= 1.0 - share_passing(tables, exclusion, edit assumed)
  }

  note_independence(edit assumed, :independent_conditions, parts)
  share
}
