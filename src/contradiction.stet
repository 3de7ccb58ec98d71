// Looks for ranges that only contradict each other once a filter's alternatives are tried in turn.
// That's as hard as satisfiability, so the search gives up after a set amount of work.
import ./condition { Column }
import ./filter { Filter, Test }
import ./join_classes { all_joined }
import ./row { Row, cell }
import ./simplify

// It's counted by `cost_of` and not by the clock, so a query always gets the same answer.
const max_work = 200_000

// Whether the search shows that no joined row can pass. The filter should be simplified already.
pub fn is_found(given: Filter, classes: [List<Column>]) -> Bool {
  claim if result {
    every row: Row { not (given.passes(row) and all_joined(row, classes)) }
  }

  var work_left = max_work
  fails_in_every_case(given, classes, edit work_left)
}

// A row either fails a nested test or passes it. Either way, simplifying then removes that test.
fn fails_in_every_case(given: Filter, classes: [List<Column>], edit work_left: Int) -> Bool {
  claim if result {
    every row: Row { not (given.passes(row) and all_joined(row, classes)) }
  }

  if given == filter.no_rows { return true }
  test = first_nested_test(given) else return false
  work_left -= cost_of(given)
  if work_left < 0 { return false }

  for values in [test.values.complement(), test.values] {
    narrowed =
      simplify.with_joins(filter.of_test(test.column, values).and_also(copy given), classes)

    // allow(may-not-terminate): each level uses up some of the work.
    if not fails_in_every_case(narrowed, classes, edit work_left) { return false }
  }

  true
}

fn first_nested_test(given: Filter) -> read Test? {
  exclusion = try given.exclusions.first()
  exclusion.tests.first() else first_nested_test(exclusion)
}

// At worst, simplifying compares each test with the ranges of all the others.
fn cost_of(given: Filter) -> Int {
  (tests, ends) = size_of(given)
  tests * ends
}

fn size_of(given: Filter) -> (Int, Int) {
  var tests: Int = given.tests.size, ends = given.tests.sum(test => test.values.ends())
  for exclusion in given.exclusions {
    (inner_tests, inner_ends) = size_of(exclusion)
    tests += inner_tests
    ends += inner_ends
  }

  (tests, ends)
}
