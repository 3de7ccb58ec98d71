// Compares the tests at different levels of a filter, which the normal form leaves apart.
import ./condition { Column }
import ./row { Row, cell }
import ./filter { Filter, Test }
import ./join_classes { all_joined, are_disjoint }
import ./value { Value }
import ./value_set { ValueSet }

spec fn all_pass(tests: [read Test], row: Row) -> Bool {
  every test in tests { test.passes(row) }
}

// Removes the nested tests that are settled by the tests around them. So `x < 3 and (x > 5 or
// y = 1)` becomes `x < 3 and y = 1`. The result is for rows that pass the `known` tests, of which
// a column's last is its narrowest. They're borrowed, since every level of a deep filter has them.
pub fn pruned(given: Filter, known: [read Test] = []) -> Filter {
  claim every row: Row {
    if all_pass(known, row) { result.passes(row) == given.passes(row) }
  }

  claim if given == filter.all_rows or given == filter.no_rows { result == given }

  var kept = filter.all_rows, narrowed = List<Test>()
  for at, test in given.tests {
    invariant every row: Row {
      if all_pass(known, row) {
        kept.passes(row) == every done in given.tests[..at] { done.passes(row) }
      }
    }

    invariant every row: Row {
      if all_pass(known, row) and kept.passes(row) {
        every each in narrowed { each.passes(row) }
      }
    }

    values = match known.last_where(each => each.column == test.column) {
      none => test.values
      some(outer) => {
        if outer.values.is_subset_of(test.values) { continue }
        outer.values.intersection(test.values)
      }
    }

    if values.is_empty() { return filter.no_rows }
    kept = kept.and_also(filter.of_test(test.column, test.values))
    narrowed.push(Test { column: test.column, values })
  }

  if given.exclusions.is_empty() { return kept }
  var known_inside: List<read Test> = copy known
  for test in narrowed { known_inside.push(test) }

  for at, exclusion in given.exclusions {
    invariant every row: Row {
      if all_pass(known, row) {
        kept.passes(row)
          == ((every test in given.tests { test.passes(row) })
            and every done in given.exclusions[..at] { not done.passes(row) })
      }
    }

    kept = kept.and_also(pruned(exclusion, known_inside).negated())
  }

  kept
}

// Whether the filter has the same test on each column of the class, which NULL doesn't pass.
pub spec fn tests_alike(given: Filter, class: [Column]) -> Bool {
  every one in class {
    every other in class {
      every item: Value {
        if given.allows(one, item) { given.allows(other, item) and item != value.null }
      }
    }
  }
}

pub spec fn leaves_no_value(given: Filter, class: [Column]) -> Bool {
  every item: Value {
    any column in class { not given.allows(column, item) }
  }
}

// Simplifies a filter for rows in which each class's columns are equal, and aren't NULL.
pub fn with_joins(take given: Filter, classes: [List<Column>]) -> Filter {
  claim every row: Row {
    if all_joined(row, classes) { result.passes(row) == (old given).passes(row) }
  }

  claim if are_disjoint(classes) {
    every class in classes { tests_alike(result, class) }
  }

  claim if old given == filter.no_rows { result == filter.no_rows }
  claim if are_disjoint(classes) and any class in classes { leaves_no_value(old given, class) } {
    result == filter.no_rows
  }

  // Shared tests give pruning more to go on, and pruning can bring new tests to the top.
  shared = share_tests(given, classes)
  prove every class in classes {
    if tests_alike(shared, class) and leaves_no_value(old given, class) { shared == filter.no_rows }
  } by {
    filter.allows_a_value(shared)
    prove every item: Value { not shared.allows(class[0], item) }
  }

  share_tests(pruned(shared), classes)
}

// Whatever is asked of one column holds for the columns that are equal to it.
fn share_tests(take given: Filter, classes: [List<Column>]) -> Filter {
  claim every row: Row {
    if all_joined(row, classes) { result.passes(row) == (old given).passes(row) }
  }

  claim if are_disjoint(classes) {
    every class in classes { tests_alike(result, class) }
  }

  claim result.allows_no_more_than(old given)

  for at, class in classes {
    invariant if are_disjoint(classes) {
      every done in classes[..at] { tests_alike(given, done) }
    }

    values = given.tested_values(class).intersection(value_set.not_null())
    given = limited(given, class, values)
  }

  given
}

fn limited(take given: Filter, columns: [Column], values: ValueSet) -> Filter {
  claim every row: Row {
    result.passes(row)
      == ((old given).passes(row) and every column in columns { values.has(cell(row, column)) })
  }

  claim if old given == filter.no_rows { result == filter.no_rows }
  claim result == filter.no_rows or every column: Column {
    every item: Value {
      result.allows(column, item)
        == ((old given).allows(column, item) and (values.has(item) or not columns.has(column)))
    }
  }

  for at, column in columns {
    invariant given == filter.no_rows or every other: Column {
      every item: Value {
        given.allows(other, item)
          == ((old given).allows(other, item)
            and (values.has(item) or not columns[..at].has(other)))
      }
    }

    given = given.and_also(filter.of_test(column, values))
  }

  given
}

pub spec fn all_hold(row: Row, columns: [Column], item: Value) -> Bool {
  every column in columns { cell(row, column) == item }
}

// Returns a set that has every value which the columns can share in a row that passes. For
// `(x = 1 and y = 2) or (x = 3 and y = 4)`, x can only be 1 or 3.
pub fn possible_values(given: Filter, columns: [Column]) -> ValueSet {
  claim every row: Row {
    every item: Value {
      if all_hold(row, columns, item) and given.passes(row) { result.has(item) }
    }
  }

  var values = given.tested_values(columns)
  for exclusion in given.exclusions {
    if sufficient_values(exclusion, columns) is some(excluded) { values = values.without(excluded) }
  }

  values
}

// Returns values that make a row pass whatever its other columns hold, or none if it tests those.
fn sufficient_values(given: Filter, columns: [Column]) -> ValueSet? {
  claim if result is some(values) {
    every row: Row {
      every item: Value {
        if all_hold(row, columns, item) and values.has(item) { given.passes(row) }
      }
    }
  }

  if not given.tests.all(test => columns.has(test.column)) { return none }
  var values = given.tested_values(columns)
  for at, exclusion in given.exclusions {
    invariant every row: Row {
      every item: Value {
        if all_hold(row, columns, item) and values.has(item) {
          (every test in given.tests { test.passes(row) })
            and every done in given.exclusions[..at] { not done.passes(row) }
        }
      }
    }

    values = values.without(possible_values(exclusion, columns))
  }

  values
}
