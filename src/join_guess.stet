// Estimates the size of a join, and notes what that assumes.
import ./assumption { Assumption, note_independence }
import ./condition { Column }
import ./count
import ./filter { Filter }
import ./join_key
import ./network { Network }
import ./scope { Scope }
import ./selection

pub fn guess_rows(tables: Scope, joined: Network, edit assumed: List<Assumption>) -> F64 {
  var rows = 1.0
  for input in joined.inputs { rows *= input.rows.estimate }

  for class in joined.classes {
    rows *= join_key.selectivity(class.keys)
    if not class.keys.all(key => key.is_known()) {
      assumed.push(Assumption { kind: :matching_keys, parts: class.columns.map(one_part) })
    }
  }

  key_groups = joined.classes.map(class => class.columns)
  for place in 0..joined.inputs.size {
    note_independence(edit assumed, :independent_keys, key_parts(tables, joined, key_groups, place))
  }

  for exclusion in joined.crossing { rows *= 1.0 - share_passing(tables, exclusion, edit assumed) }

  // The inputs' filters have a test on every key, so their columns stand for the rest of the query.
  rest = joined.inputs.flat_map(input => input.filter.columns())
  parts = [rest] + joined.crossing.map(exclusion => exclusion.columns())
  note_independence(edit assumed, :independent_conditions, parts)
  rows
}

fn one_part(column: Column) -> List<Column> { [column] }

// Returns what the estimate treats as unrelated in one input: each of its keys, and the conditions
// on it. A test on a key doesn't count, since the keys were matched within their tests.
fn key_parts(
  tables: Scope,
  joined: Network,
  key_groups: [List<Column>],
  place: Size,
) -> List<List<Column>> {
  source = tables.sources[place]
  input = joined.inputs[place]
  keys = key_groups.map(group => group.filter(column => column.alias == source.alias))
  key_columns = Set.of(keys.flatten())
  parts = keys.flatten().map(one_part)
  if input.rows.lower == source.summary.rows { return parts }

  var conditions = input.filter.exclusions.flat_map(exclusion => exclusion.columns())
  conditions.extend(input.filter.tests.map(test => test.column).filter(c => not key_columns.has(c)))
  conditions.sort()
  conditions.dedup()
  parts + [conditions]
}

// Guesses the share of the joined rows that pass a filter on several scans, as if the joins had no
// bearing on it.
fn share_passing(tables: Scope, given: Filter, edit assumed: List<Assumption>) -> F64 {
  division = network.divide(tables, given)
  var share = 1.0
  for place, local in division.local {
    summary = tables.sources[place].summary
    passing = selection.count_rows(summary, local, edit assumed)
    share *= count.share(passing.estimate, F64(summary.rows))
  }

  for exclusion in division.crossing {
    // allow(may-not-terminate): `divide` only gives back exclusions that are inside `given`.
    share *= 1.0 - share_passing(tables, exclusion, edit assumed)
  }

  parts = (division.local + division.crossing).map(part => part.columns())
  note_independence(edit assumed, :independent_conditions, parts)
  share
}
