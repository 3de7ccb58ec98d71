// Counts the rows of one table that pass a filter.
import ./assumption { Assumption, note_independence }
import ./condition { Column, Row }
import ./count { Count }
import ./filter { Filter, Test }
import ./summary { ColumnPair, Summary }

// Adds what the estimate assumes to `assumed`. An exact count assumes nothing.
pub fn count_rows(source: Summary, given: Filter, edit assumed: List<Assumption>) -> Count {
  claim every rows: List<Row> {
    if source.describes(rows) { result.allows(rows.count(row => given.passes(row))) }
  }

  assumed_before = assumed.size
  var parts = List<List<Column>>()
  var passing = count_tests(source, given.tests, edit parts, edit assumed)
  for at, exclusion in given.exclusions {
    invariant every rows: List<Row> {
      if source.describes(rows) {
        passing.allows(rows.count(row => passes_up_to(given, at, row)))
      }
    }

    part = count_rows(source, exclusion, edit assumed).complement(source.rows)
    passing = passing.overlap(part, source.rows)
    if part.lower < source.rows { parts.push(exclusion.columns()) }
  }

  note_independence(edit assumed, :independent_conditions, parts)
  if passing.is_exact() { assumed.truncate(assumed_before) }
  passing
}

spec fn passes_up_to(given: Filter, exclusions: Int, row: Row) -> Bool {
  (every test in given.tests { test.passes(row) })
    and every at, exclusion in given.exclusions { at >= exclusions or not exclusion.passes(row) }
}

// Counts two tests together if their columns are a pair. A test can only be in one such group, so
// the pair that was selected first wins. Adds the groups that leave out any rows to `parts`.
fn count_tests(
  source: Summary,
  tests: [Test],
  edit parts: List<List<Column>>,
  edit assumed: List<Assumption>,
) -> Count {
  claim every rows: List<Row> {
    if source.describes(rows) {
      result.allows(rows.count(row => every test in tests { test.passes(row) }))
    }
  }

  var passing = count.exactly(source.rows), is_counted = List.filled(tests.size, false)
  for selected in source.pairs {
    invariant every rows: List<Row> {
      if source.describes(rows) {
        passing.allows(rows.count(row => passes_counted(tests, is_counted, row)))
      }
    }

    first = tests.find_where(test => test.column.name == selected.first) else continue
    second = tests.find_where(test => test.column.name == selected.second) else continue
    if is_counted[first] or is_counted[second] { continue }
    part = count_pair(source, selected, tests[first], tests[second], edit assumed)
    passing = passing.overlap(part, source.rows)
    if part.lower < source.rows { parts.push([tests[first].column, tests[second].column]) }
    is_counted[first] = true
    is_counted[second] = true
  }

  for at, test in tests {
    invariant is_counted.size == tests.size and every i in 0..at { is_counted[i] }
    invariant every rows: List<Row> {
      if source.describes(rows) {
        passing.allows(rows.count(row => passes_counted(tests, is_counted, row)))
      }
    }

    if is_counted[at] { continue }
    part = count_test(source, test, edit assumed)
    passing = passing.overlap(part, source.rows)
    if part.lower < source.rows { parts.push([test.column]) }
    is_counted[at] = true
  }

  passing
}

spec fn passes_counted(tests: [Test], is_counted: [Bool], row: Row) -> Bool {
  every at, test in tests { is_counted.get(at) != true or test.passes(row) }
}

fn count_pair(
  source: Summary,
  selected: ColumnPair,
  first: Test,
  second: Test,
  edit assumed: List<Assumption>,
) -> Count {
  proved require first.column.name == selected.first and second.column.name == selected.second
  claim every rows: List<Row> {
    if source.describes(rows) and selected.describes(rows) {
      result.allows(rows.count(row => first.passes(row) and second.passes(row)))
    }
  }

  assumed_before = assumed.size
  in_first = count_test(source, first, edit assumed)
  in_second = count_test(source, second, edit assumed)
  joint = selected.joint.count(first.values, second.values)

  // The grid is coarser than the histograms, so it only says how much the columns go together.
  affinity = count.share(joint.both.estimate, joint.first * joint.second)
  guess = in_first.estimate * in_second.estimate * affinity
  passing = joint.both.tightened(in_first.overlap(in_second, source.rows), guess)
  note_independence(edit assumed, :independent_in_cells, [[first.column], [second.column]])
  if passing.is_exact() { assumed.truncate(assumed_before) }
  passing
}

fn count_test(source: Summary, test: Test, edit assumed: List<Assumption>) -> Count {
  claim every rows: List<Row> {
    if source.describes(rows) { result.allows(rows.count(row => test.passes(row))) }
  }

  passing = source.histogram_of(test.column).count(test.values)
  if not passing.is_exact() {
    assumed.push(Assumption { kind: :even_spread, parts: [[test.column]] })
  }

  passing
}
