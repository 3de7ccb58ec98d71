// Looks for ranges that only contradict each other once a filter's alternatives are tried in turn.
// That's as hard as satisfiability, so the search gives up after a set amount of work.
import ./condition { Column }
import ./filter { Filter, Test }
import ./join_classes { all_joined }
import ./query { Equality }
import ./row { Row, cell }
import ./simplify

// It's counted by `cost_of` and not by the clock, so a query always gets the same answer.
const max_work = 200_000

// Whether the search shows that no joined row can pass. The filter should be simplified already.
pub fn is_found(given: Filter, classes: [List<Column>]) -> Bool {
  claim if result {
    every row: Row { not (given.passes(row) and all_joined(row, classes)) }
  }

  if given == filter.no_rows { return true }

  // Each group is searched by itself, so that conditions on other columns can't use up its work.
  for columns in related_columns(given, classes) {
    part = part_about(given, columns)
    joins = classes.filter(class => columns.has(class[0]))
    var work_left = max_work
    if fails_in_every_case(part, joins, edit work_left) { return true }
  }

  false
}

// Groups the columns that are joined or share an exclusion, directly or through other columns.
fn related_columns(given: Filter, classes: [List<Column>]) -> List<List<Column>> {
  together = given.exclusions.map(exclusion => exclusion.columns()) + classes
  join_classes.of(together.flat_map(columns => columns.map(right => Equality {
    left: columns[0],
    right,
  })))
}

// Returns the tests and exclusions that are about one group of related columns.
fn part_about(given: Filter, columns: [Column]) -> Filter {
  claim every row: Row {
    if given.passes(row) { result.passes(row) }
  }

  var part = filter.all_rows
  for test in given.tests {
    if columns.has(test.column) {
      part = part.and_also(filter.of_test(test.column, test.values))
    }
  }

  for exclusion in given.exclusions {
    if first_test(exclusion) is some(test) and columns.has(test.column) {
      part = part.and_also(exclusion.negated())
    }
  }

  part
}

// A row either fails a nested test or passes it. Either way, simplifying then removes that test.
fn fails_in_every_case(given: Filter, classes: [List<Column>], edit work_left: Int) -> Bool {
  claim if result {
    every row: Row { not (given.passes(row) and all_joined(row, classes)) }
  }

  if given == filter.no_rows { return true }
  test = first_nested_test(given) else return false
  work_left -= cost_of(given)
  if work_left < 0 { return false }

  for values in [test.values.complement(), test.values] {
    narrowed =
      simplify.with_joins(filter.of_test(test.column, values).and_also(copy given), classes)

    // allow(may-not-terminate): each level uses up some of the work.
    if not fails_in_every_case(narrowed, classes, edit work_left) { return false }
  }

  true
}

fn first_test(given: Filter) -> read Test? { given.tests.first() else first_nested_test(given) }

fn first_nested_test(given: Filter) -> read Test? { first_test(try given.exclusions.first()) }

// At worst, simplifying compares each test with the ranges of all the others.
fn cost_of(given: Filter) -> Int {
  (tests, ends) = size_of(given)
  tests * ends
}

fn size_of(given: Filter) -> (Int, Int) {
  var tests: Int = given.tests.size, ends = given.tests.sum(test => test.values.ends())
  for exclusion in given.exclusions {
    (inner_tests, inner_ends) = size_of(exclusion)
    tests += inner_tests
    ends += inner_ends
  }

  (tests, ends)
}
