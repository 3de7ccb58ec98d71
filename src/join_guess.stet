// Estimates the size of a join, and notes what that assumes.
import ./alternatives
import ./assumption { Assumption, note_independence }
import ./condition { Column }
import ./count
import ./filter { Filter }
import ./join_stats { JoinStats, View }
import ./matching
import ./selection
import ./star

pub data Guess { rows: F64, assumed: List<Assumption> }

// The estimate is the product of five factors, and each notes what it assumes. Taking them in
// another order would change the order of a reply's assumptions, and a large estimate's last
// digits.
pub fn of(stats: JoinStats) -> Guess {
  var rows = 1.0, assumed = List<Assumption>()
  set_aside = alternatives.of(stats)

  // 1. The rows of each scan that pass its own conditions.
  for place, own in set_aside.scan_filters { rows *= rows_of_scan(stats, place, own, edit assumed) }

  // 2. The chance that the links match. A child's rows are some of those that reach its parent.
  for step in stats.steps {
    rows = count.share(rows, F64(stats.rest.tables.rows_of(step.parent)))
  }

  // 3. The chance that the other equalities hold.
  matched = matching.of(stats, edit assumed)
  rows *= matched.selectivity
  note_stars(stats, matched.keys, edit assumed)

  // 4. The share that passes each alternative which no scan has counted.
  for share in set_aside.shares(stats, matched, edit assumed) { rows *= share }

  // 5. What makes a test on a link's columns count just once.
  rows *= linked_tests_factor(stats, edit assumed)

  Guess { rows, assumed: with_whole_groups(stats.groups, assumed) }
}

// The network has counted the scan's whole filter, for the bounds. That count serves here too,
// unless it includes an alternative that has been set aside.
fn rows_of_scan(stats: JoinStats, place: Size, own: Filter, edit assumed: List<Assumption>) -> F64 {
  input = stats.rest.joined.inputs[place]
  if own == input.filter or input.rows.upper == 0 {
    assumed.extend(input.assumed)
    return input.rows.estimate
  }

  summary = stats.rest.tables.sources[place].summary
  selection.count_rows(summary, own, edit assumed, stats.simple.only_joined).estimate
}

// A plan has the same test on all of a group's columns. Each scan ought to be counted with it, and
// each step's child ought to be a share of just those of its parent's rows that pass it. So a
// column's share that passes is missing once if its scan was counted without the test, and is there
// once too often for each step from the column. Those often cancel, and then nothing is assumed.
fn linked_tests_factor(stats: JoinStats, edit assumed: List<Assumption>) -> F64 {
  View { tables, joined } = stats.rest
  var factor = 1.0
  for column in stats.groups.flatten() {
    missing = Int(not joined.inputs[tables.place_of(column)].filter.has_test_on(column))
    extra = stats.steps.count(step => step.column() == column)
    if missing == extra { continue }

    summary = tables.summary_of(column)
    test = filter.of_test(column, stats.simple.filter.tested_values([column]))
    passing = selection.count_rows(summary, test, edit assumed).estimate
    if passing == 0.0 { return 0.0 }
    factor *= (passing / F64(summary.rows)).pow(F64(missing - extra))
  }

  factor
}

// Notes what the estimate treats as unrelated in each star: its keys, and its scans' conditions.
fn note_stars(stats: JoinStats, keys: [List<Column>], edit assumed: List<Assumption>) {
  View { tables, joined } = stats.rest
  roots = tables.sources.map(source => star.root_of(stats.steps, source.alias))
  key_columns = Set.of(keys.flatten() + joined.classes.flat_map(class => class.columns))
  for root, places in List.filled_by(roots.size, place => place).group_by(place => roots[place]) {
    own_keys = keys.filter(key => roots[tables.place_of(key[0])] == root)
    conditions = places.map(place => conditions_on(stats, place, key_columns))
    note_independence(
      edit assumed,
      :independent_keys,
      own_keys + [Set.of(conditions.flatten()).keys()],
    )
    note_independence(edit assumed, :independent_conditions, conditions)
  }
}

// Returns the columns of the conditions on one input. A test on a key doesn't count, since the keys
// were matched within their tests. Nor does a joined column in an alternative, which was weighed by
// its join.
fn conditions_on(stats: JoinStats, place: Size, keys: Set<Column>) -> List<Column> {
  source = stats.rest.tables.sources[place]
  input = stats.rest.joined.inputs[place]
  var conditions =
    stats.steps.filter(step => step.child == source.alias).filter_map(step => stats.reaching(step))
  if input.rows.lower == source.summary.rows { return conditions }

  nested = input.filter.exclusions.flat_map(exclusion => exclusion.columns())
  conditions.extend(
    nested.filter(column => not stats.simple.classes.any(class => class.has(column)))
  )
  conditions.extend(input.filter.tests.map(test => test.column).filter(c => not keys.has(c)))
  conditions.sort()
  conditions.dedup()
  conditions
}

// A group's test may have been written on any of its columns, so a condition that's named by one of
// them is named by all.
fn with_whole_groups(groups: [List<Column>], take assumed: List<Assumption>) -> List<Assumption> {
  if groups.is_empty() { return assumed }

  for edit each in assumed {
    if each.kind == :independent_conditions {
      each.parts = each.parts.map(part => with_groups_of(part, groups))
    }
  }

  assumed
}

fn with_groups_of(columns: [Column], groups: [List<Column>]) -> List<Column> {
  var all = columns + groups.filter(group => group.any(column => columns.has(column))).flatten()
  all.sort()
  all.dedup()
  all
}
