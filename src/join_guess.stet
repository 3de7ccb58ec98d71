// Estimates the size of a join, and notes what that assumes.
import ./alternatives { Weigher }
import ./assumption { Assumption, note_independence }
import ./condition { Column }
import ./count
import ./filter { Filter }
import ./join_stats { JoinStats, View }
import ./matching
import ./network { Division }
import ./scope { Scope }
import ./selection
import ./star

pub fn guess_rows(stats: JoinStats, edit assumed: List<Assumption>) -> F64 {
  (simple, steps) = (stats.simple, stats.steps)
  View { tables, joined } = stats.rest
  tied = alternatives.find_tied(simple)
  untied = joined.inputs.map(input => input.filter.without_exclusions(tied))
  var rows = 1.0
  for place, input in joined.inputs {
    if untied[place] == input.filter or input.rows.upper == 0 {
      rows *= input.rows.estimate
      assumed.extend(input.assumed)
    } else {
      summary = tables.sources[place].summary
      rows *= selection.count_rows(
        summary,
        untied[place],
        edit assumed,
        simple.only_joined,
      ).estimate
    }
  }

  // A child's rows are some of those that reach its parent.
  for step in steps { rows = count.share(rows, F64(tables.rows_of(step.parent))) }

  matched = matching.of(stats, edit assumed)
  rows *= matched.selectivity
  note_stars(stats, matched.keys, edit assumed)
  var parts = List<List<Column>>(), weighed = Set<Column>()
  for exclusion in joined.crossing {
    if tied.has(exclusion) { continue }
    rows *= 1.0 - share_passing(tables, exclusion, edit assumed)
    parts.push(exclusion.columns())
  }

  if not tied.is_empty() {
    weigher = Weigher(tables, simple, matched, tied, edit assumed)
    for exclusion in tied {
      rows *= weigher.share_left_by(exclusion, edit assumed)
      columns = weigher.columns_of(exclusion)
      weighed.extend(columns)
      parts.push(columns)
    }
  }

  // The inputs' filters have a test on every key, so their columns stand for the rest of the query.
  // An alternative isn't independent of the tests that it was weighed by.
  others = untied.flat_map(own => own.without_tests(weighed.keys()).columns())
    + steps.filter_map(step => stats.reaching(step)).filter(column => not weighed.has(column))
  note_independence(edit assumed, :independent_conditions, [others] + parts)
  rows
}

// Notes what the estimate treats as unrelated in each star: its keys, and its scans' conditions.
fn note_stars(stats: JoinStats, keys: [List<Column>], edit assumed: List<Assumption>) {
  View { tables, joined } = stats.rest
  roots = tables.sources.map(source => star.root_of(stats.steps, source.alias))
  key_columns = Set.of(keys.flatten() + joined.classes.flat_map(class => class.columns))
  for root, places in List.filled_by(roots.size, place => place).group_by(place => roots[place]) {
    own_keys = keys.filter(key => roots[tables.place_of(key[0])] == root)
    conditions = places.map(place => conditions_on(stats, place, key_columns))
    note_independence(
      edit assumed,
      :independent_keys,
      own_keys + [Set.of(conditions.flatten()).keys()],
    )
    note_independence(edit assumed, :independent_conditions, conditions)
  }
}

// Returns the columns of the conditions on one input. A test on a key doesn't count, since the keys
// were matched within their tests. Nor does a joined column in an alternative, which was weighed by
// its join.
fn conditions_on(stats: JoinStats, place: Size, keys: Set<Column>) -> List<Column> {
  source = stats.rest.tables.sources[place]
  input = stats.rest.joined.inputs[place]
  var conditions =
    stats.steps.filter(step => step.child == source.alias).filter_map(step => stats.reaching(step))
  if input.rows.lower == source.summary.rows { return conditions }

  nested = input.filter.exclusions.flat_map(exclusion => exclusion.columns())
  conditions.extend(
    nested.filter(column => not stats.simple.classes.any(class => class.has(column)))
  )
  conditions.extend(input.filter.tests.map(test => test.column).filter(c => not keys.has(c)))
  conditions.sort()
  conditions.dedup()
  conditions
}

// Guesses the share of the joined rows that pass a filter on several scans that isn't tied, as if
// the joins had no bearing on it.
fn share_passing(tables: Scope, take given: Filter, edit assumed: List<Assumption>) -> F64 {
  Division { local, crossing } = network.divide(tables, given)
  _ = take given  // Otherwise each level of a deep filter would hold a copy of all those below it.
  parts = local.map(own => own.columns()) + crossing.map(exclusion => exclusion.columns())
  var share = 1.0
  for place, own in local {
    summary = tables.sources[place].summary
    passing = selection.count_rows(summary, own, edit assumed)
    share *= count.share(passing.estimate, F64(summary.rows))
  }

  for exclusion in take crossing {
    // allow(may-not-terminate): `divide` only gives back exclusions that are inside `given`.
    share *= 1.0 - share_passing(tables, exclusion, edit assumed)
  }

  note_independence(edit assumed, :independent_conditions, parts)
  share
}
