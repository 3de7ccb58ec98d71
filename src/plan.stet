// A query in a normal form. It doesn't depend on the order of the joins or of the conditions, nor
// on which equalities were written and which only follow from the others.
import ./condition { Column }
import ./contradiction
import ./filter { Filter }
import ./join_classes { all_joined }
import ./query { Query }
import ./row { Row, cell }
import ./simplify
import ./value
import ./value_set { ValueSet }

// `classes` are the groups of columns that the joins make equal, and all the lists are sorted.
pub type Plan {
  pub readonly filter: Filter,
  pub readonly classes: List<List<Column>>,
  pub readonly only_joined: List<Column> = [],  // Their tests come from a join, and no condition.
}
  claim join_classes.are_disjoint(@classes)
  claim every class in @classes { class.size > 1 and simplify.tests_alike(@filter, class) }

pub spec fn Plan.passes(self, row: Row) -> Bool {
  @filter.passes(row) and all_joined(row, @classes)
}

// Takes some columns out of their classes, and drops the tests on some, unless they're still
// joined.
pub fn Plan.without(self, unjoined: [Column], untested: [Column]) -> Plan {
  claim (result.filter == filter.no_rows) == (@filter == filter.no_rows)
  claim every row: Row {
    if @passes(row) { result.passes(row) }
  }

  claim every row: Row {
    if result.passes(row) and every test in @filter.tests { test.passes(row) } {
      @filter.passes(row)
    }
  }

  claim every row: Row {
    every test in @filter.tests {
      if result.passes(row) and not untested.has(test.column) { test.passes(row) }
    }
  }

  claim result.classes == join_classes.without(@classes, unjoined)

  classes = join_classes.without(@classes, unjoined)
  dropped = untested.filter(column => not classes.any(class => class.has(column)))
  Plan { filter: @filter.without_tests(dropped), classes, only_joined: @only_joined }
}

pub fn of(asked: Query, range_of: fn(Column) -> ValueSet) -> Plan {
  // It has the query's rows, provided that `range_of` gives a set with all of a column's values.
  claim every row: Row {
    if result.passes(row) { asked.passes(row) }
  }

  claim every row: Row {
    if asked.passes(row) and is_in_range(row, range_of) { result.passes(row) }
  }

  claim if asked.is_contradictory() { result.filter == filter.no_rows }

  classes = join_classes.of(asked.equalities)
  written = within_ranges(filter.of_all(asked.conditions), classes, range_of)
  proof shows_contradiction(asked, written, classes)
  simple = simplified(written, classes)
  only_joined = simple.classes.filter(class => not has_condition(simple.filter, class, range_of))
  Plan { ..simple, only_joined: only_joined.flatten().sorted() }
}

// Whether the filter asks more of some equal columns than to be within each other's ranges.
fn has_condition(given: Filter, columns: [Column], range_of: fn(Column) -> ValueSet) -> Bool {
  var shared = value_set.not_null()
  for column in columns { shared = shared.intersection(range_of(column)) }

  not shared.is_subset_of(given.tested_values(columns))
}

proof fn shows_contradiction(asked: Query, written: Filter, classes: [List<Column>]) {
  require every each in asked.conditions { written.heeds(each) }
  require every each in asked.equalities {
    join_classes.are_together(classes, each.left, each.right)
  }

  require join_classes.are_disjoint(classes)

  spec is_shown = written == filter.no_rows
    or any class in classes { simplify.leaves_no_value(written, class) }
  claim every columns: List<Column> {
    if query.are_connected(asked.equalities, columns) and asked.leaves_no_value(columns) {
      is_shown
    }
  } by {
    join_classes.connected_are_together(asked.equalities, classes, columns)
    filter.allows_a_value(written)
    prove simplify.leaves_no_value(written, columns)
    prove any column in columns { not written.allows(column, value.null) }
    if columns.size == 1 {
      prove every item: value.Value { not written.allows(columns[0], item) }
    }
  }
}

// A row only joins if its key is in the other keys' ranges, and writing that as a test lets a
// selected pair see what goes with it.
fn within_ranges(
  take written: Filter,
  classes: [List<Column>],
  range_of: fn(Column) -> ValueSet,
) -> Filter {
  claim every row: Row {
    if result.passes(row) { (old written).passes(row) }
  }

  claim every row: Row {
    if (old written).passes(row) and all_joined(row, classes) and is_in_range(row, range_of) {
      result.passes(row)
    }
  }

  claim result.allows_no_more_than(old written)

  for column in classes.flatten() {
    prove any class in classes { class.has(column) }
    written = written.and_also(filter.of_test(column, range_of(column)))
  }

  written
}

pub spec fn is_in_range(row: Row, range_of: fn(Column) -> ValueSet) -> Bool {
  every column: Column {
    if range_of(column) returns range and cell(row, column) != value.null {
      range.has(cell(row, column))
    }
  }
}

fn simplified(take written: Filter, classes: [List<Column>]) -> Plan {
  proved require join_classes.are_disjoint(classes)
  claim every row: Row {
    result.passes(row) == ((old written).passes(row) and all_joined(row, classes))
  }

  claim if old written == filter.no_rows
      or any class in classes { simplify.leaves_no_value(old written, class) } {
    result.filter == filter.no_rows
  }

  var simple = simplify.with_joins(written, classes)
  if contradiction.is_found(simple, classes) { simple = filter.no_rows }

  // All that `x = x` says is that x isn't NULL.
  joins = classes.filter(class => class.size > 1)
  prove every row: Row {
    every class in classes {
      every column in class {
        if simple.passes(row) {
          simple.allows(column, cell(row, column)) and cell(row, column) != value.null
        }
      }
    }
  }

  Plan { filter: simple, classes: joins }
}
