// Compares the tests at different levels of a filter, which the normal form leaves apart.
import ./condition { Column }
import ./row { Row, cell }
import ./filter { Filter }
import ./value { Value }
import ./value_set { ValueSet }

// Removes the nested tests that are settled by the tests around them. So `x < 3 and (x > 5 or
// y = 1)` becomes `x < 3 and y = 1`. The result is for rows that are known to pass `known`.
pub fn pruned(given: Filter, known: Filter = filter.all_rows) -> Filter {
  claim every row: Row {
    if known.passes(row) { result.passes(row) == given.passes(row) }
  }

  var kept = filter.all_rows
  for at, test in given.tests {
    invariant every row: Row {
      if known.passes(row) {
        kept.passes(row) == every done in given.tests[..at] { done.passes(row) }
      }
    }

    allowed = known.tested_values([test.column])
    if allowed.intersection(test.values).is_empty() { return filter.no_rows }
    if allowed.is_subset_of(test.values) { continue }
    kept = kept.and_also(filter.of_test(test.column, test.values))
  }

  if given.exclusions.is_empty() { return kept }
  known_inside = known.and_also(kept)
  for at, exclusion in given.exclusions {
    invariant every row: Row {
      if known.passes(row) {
        kept.passes(row)
          == (known_inside.passes(row)
            and every done in given.exclusions[..at] { not done.passes(row) })
      }
    }

    kept = kept.and_also(pruned(exclusion, known_inside).negated())
  }

  kept
}

// Simplifies a filter for rows in which each class's columns are equal, and aren't NULL.
pub fn with_joins(take given: Filter, classes: [List<Column>]) -> Filter {
  // Shared tests give pruning more to go on, and pruning can bring new tests to the top.
  share_tests(pruned(share_tests(given, classes)), classes)
}

// Whatever is asked of one column holds for the columns that are equal to it.
fn share_tests(take given: Filter, classes: [List<Column>]) -> Filter {
  for class in classes {
    values = given.tested_values(class).intersection(value_set.not_null())
    for column in class { given = given.and_also(filter.of_test(column, values)) }
  }

  given
}

spec fn all_hold(row: Row, columns: [Column], item: Value) -> Bool {
  every column in columns { cell(row, column) == item }
}

// Returns a set that has every value which the columns can share in a row that passes. For
// `(x = 1 and y = 2) or (x = 3 and y = 4)`, x can only be 1 or 3.
pub fn possible_values(given: Filter, columns: [Column]) -> ValueSet {
  claim every row: Row {
    every item: Value {
      if all_hold(row, columns, item) and given.passes(row) { result.has(item) }
    }
  }

  var values = given.tested_values(columns)
  for exclusion in given.exclusions {
    if sufficient_values(exclusion, columns) is some(excluded) { values = values.without(excluded) }
  }

  values
}

// Returns values that make a row pass whatever its other columns hold, or none if it tests those.
fn sufficient_values(given: Filter, columns: [Column]) -> ValueSet? {
  claim if result is some(values) {
    every row: Row {
      every item: Value {
        if all_hold(row, columns, item) and values.has(item) { given.passes(row) }
      }
    }
  }

  if not given.tests.all(test => columns.has(test.column)) { return none }
  var values = given.tested_values(columns)
  for at, exclusion in given.exclusions {
    invariant every row: Row {
      every item: Value {
        if all_hold(row, columns, item) and values.has(item) {
          (every test in given.tests { test.passes(row) })
            and every done in given.exclusions[..at] { not done.passes(row) }
        }
      }
    }

    values = values.without(possible_values(exclusion, columns))
  }

  values
}
