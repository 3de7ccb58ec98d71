// Estimates the size of a join, and notes what that assumes.
import ./assumption { Assumption, note_independence }
import ./condition { Column }
import ./count
import ./filter { Filter }
import ./join_key
import ./network { Class, Division, DoubleKey, Network }
import ./scope { Scope }
import ./selection

pub fn guess_rows(tables: Scope, joined: Network, edit assumed: List<Assumption>) -> F64 {
  var rows = 1.0
  for input in joined.inputs { rows *= input.rows.estimate }

  matches = match_classes(joined, edit assumed)
  for each in matches { rows *= each.selectivity }

  for place in 0..joined.inputs.size {
    note_independence(edit assumed, :independent_keys, key_parts(tables, joined, matches, place))
  }

  for exclusion in joined.crossing { rows *= 1.0 - share_passing(tables, exclusion, edit assumed) }

  // The inputs' filters have a test on every key, so their columns stand for the rest of the query.
  rest = joined.inputs.flat_map(input => input.filter.columns())
  parts = [rest] + joined.crossing.map(exclusion => exclusion.columns())
  note_independence(edit assumed, :independent_conditions, parts)
  rows
}

// Keys that have to be equal, and the chance that they are. Each key is one column or two.
data Match { keys: List<List<Column>>, selectivity: F64 }

// Two classes are matched as one if each of their columns is in just one pair between them.
fn match_classes(joined: Network, edit assumed: List<Assumption>) -> List<Match> {
  var matches = List<Match>(), is_matched = List.filled(joined.classes.size, false)
  for (first, second), keys in joined.double_keys.group_by(key => key.classes) {
    if is_matched[first] or is_matched[second] { continue }
    both = match_double(joined.classes[first], joined.classes[second], keys) else continue
    assumed.push(Assumption { kind: :matching_keys, parts: both.keys })
    matches.push(both)
    is_matched[first] = true
    is_matched[second] = true
  }

  for number, class in joined.classes {
    if is_matched[number] { continue }
    keys = class.columns.map(column => [column].list())
    if not class.keys.all(key => key.is_known()) {
      assumed.push(Assumption { kind: :matching_keys, parts: keys })
    }

    matches.push(Match { keys, selectivity: join_key.selectivity(class.keys) })
  }

  matches
}

// Assumes that each pair of values in the input with the fewest is also in the others.
fn match_double(first: Class, second: Class, keys: [DoubleKey]) -> Match? {
  if keys.map(key => key.columns.0).sorted() != first.columns { return none }
  if keys.map(key => key.columns.1).sorted() != second.columns { return none }
  var chance = 1.0
  for key in keys.sorted_by(key => key.distinct)[1..] { chance /= key.distinct }

  // Matching on both columns is never likelier than matching on one.
  on_one = min(join_key.selectivity(first.keys), join_key.selectivity(second.keys))
  Match {
    keys: keys.map(key => [key.columns.0, key.columns.1].list()),
    selectivity: min(chance, on_one),
  }
}

// Returns what the estimate treats as unrelated in one input: each of its keys, and the conditions
// on it. A test on a key doesn't count, since the keys were matched within their tests.
fn key_parts(tables: Scope, joined: Network, matches: [Match], place: Size) -> List<List<Column>> {
  source = tables.sources[place]
  input = joined.inputs[place]
  parts = matches.flat_map(each => each.keys.filter(key => key[0].alias == source.alias))
  key_columns = Set.of(parts.flatten())
  if input.rows.lower == source.summary.rows { return parts }

  var conditions = input.filter.exclusions.flat_map(exclusion => exclusion.columns())
  conditions.extend(input.filter.tests.map(test => test.column).filter(c => not key_columns.has(c)))
  conditions.sort()
  conditions.dedup()
  parts + [conditions]
}

// Guesses the share of the joined rows that pass a filter on several scans, as if the joins had no
// bearing on it.
fn share_passing(tables: Scope, take given: Filter, edit assumed: List<Assumption>) -> F64 {
  Division { local, crossing } = network.divide(tables, given)
  _ = take given  // Otherwise each level of a deep filter would hold a copy of all those below it.
  parts = local.map(own => own.columns()) + crossing.map(exclusion => exclusion.columns())
  var share = 1.0
  for place, own in local {
    summary = tables.sources[place].summary
    passing = selection.count_rows(summary, own, edit assumed)
    share *= count.share(passing.estimate, F64(summary.rows))
  }

  for exclusion in take crossing {
    // allow(may-not-terminate): `divide` only gives back exclusions that are inside `given`.
    share *= 1.0 - share_passing(tables, exclusion, edit assumed)
  }

  note_independence(edit assumed, :independent_conditions, parts)
  share
}
