// Counts the rows of one table that pass a filter.
import ./assumption { Assumption, note_independence }
import ./condition { Column, Row }
import ./count { Count }
import ./filter { Filter, Test }
import ./summary { Summary }

// Adds what the estimate assumes to `assumed`. An exact count assumes nothing.
pub fn count_rows(source: Summary, given: Filter, edit assumed: List<Assumption>) -> Count {
  claim every rows: List<Row> {
    if source.describes(rows) { result.allows(rows.count(row => given.passes(row))) }
  }

  assumed_before = assumed.size
  var passing = count.exactly(source.rows), parts = List<List<Column>>()
  for at, test in given.tests {
    invariant every rows: List<Row> {
      if source.describes(rows) {
        passing.allows(rows.count(row => every done in given.tests[..at] { done.passes(row) }))
      }
    }

    part = count_test(source, test, edit assumed)
    passing = passing.overlap(part, source.rows)
    if part.lower < source.rows { parts.push([test.column]) }
  }

  for at, exclusion in given.exclusions {
    invariant every rows: List<Row> {
      if source.describes(rows) {
        passing.allows(rows.count(row => passes_up_to(given, at, row)))
      }
    }

    part = count_rows(source, exclusion, edit assumed).complement(source.rows)
    passing = passing.overlap(part, source.rows)
    if part.lower < source.rows { parts.push(exclusion.columns()) }
  }

  note_independence(edit assumed, :independent_conditions, parts)
  if passing.is_exact() { assumed.truncate(assumed_before) }
  passing
}

spec fn passes_up_to(given: Filter, exclusions: Int, row: Row) -> Bool {
  (every test in given.tests { test.passes(row) })
    and every at, exclusion in given.exclusions { at >= exclusions or not exclusion.passes(row) }
}

fn count_test(source: Summary, test: Test, edit assumed: List<Assumption>) -> Count {
  claim every rows: List<Row> {
    if source.describes(rows) { result.allows(rows.count(row => test.passes(row))) }
  }

  passing = source.histogram_of(test.column).count(test.values)
  if not passing.is_exact() {
    assumed.push(Assumption { kind: :even_spread, parts: [[test.column]] })
  }

  passing
}
