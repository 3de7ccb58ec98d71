// Conditions in a normal form. Those that differ only in order, grouping or repetition become the
// same Filter, so nothing that's worked out from it can tell them apart.
part lemmas/filter, lemmas/rearranging

import ./condition { Column, Condition, Operator }
import ./row { Row, cell, with_only }
import ./value { Value }
import ./value_set { ValueSet }

pub data Test { column: Column, values: ValueSet }
Test is Ordered

pub spec fn Test.passes(self, row: Row) -> Bool { @values.has(cell(row, @column)) }

spec fn Test.can_pass(self) -> Bool {
  any item: Value { @values.has(item) }
}

spec fn Test.can_fail(self) -> Bool {
  any item: Value { not @values.has(item) }
}

spec fn are_in_order(tests: [Test]) -> Bool {
  every j in 0..tests.size {
    every i in 0..j { tests[i].column < tests[j].column }
  }
}

spec fn allow(tests: [Test], column: Column, item: Value) -> Bool {
  every test in tests {
    if test.column == column { test.values.has(item) }
  }
}

// A row passes if it passes every test, and none of the exclusions. That's enough for any
// condition, since "a or b" is "not (not a and not b)".
pub type Filter { pub readonly tests: List<Test> = [], pub readonly exclusions: List<Filter> = [] }
  // Both lists are sorted, and have no repeats. A column has at most one test.
  claim are_in_order(@tests)
  claim @exclusions.strictly_sorted((first, second) => first < second)
  // Some values pass each test, and others don't.
  claim every test in @tests { test.can_pass() and test.can_fail() }
  // An exclusion has at least two parts, apart from the one in `no_rows`.
  claim every exclusion in @exclusions {
    exclusion.parts() >= 2 or (exclusion.parts() == 0 and @tests.size + @exclusions.size == 1)
  }

Filter is Ordered

pub spec fn Filter.passes(self, row: Row) -> Bool {
  (every test in @tests { test.passes(row) })
    and every exclusion in @exclusions { not exclusion.passes(row) }
}

pub const all_rows = Filter {}
pub const no_rows = Filter { exclusions: [Filter {}] }

spec fn Filter.parts(self) -> Int { @tests.size + @exclusions.size }

// Whether its own tests let the column have this value.
pub spec fn Filter.allows(self, column: Column, item: Value) -> Bool {
  self != no_rows and allow(@tests, column, item)
}

pub spec fn Filter.allows_no_more_than(self, other: Filter) -> Bool {
  (self == no_rows or other != no_rows) and every column: Column {
    every item: Value {
      if @allows(column, item) { other.allows(column, item) }
    }
  }
}

pub spec fn Filter.heeds(self, written: Condition) -> Bool {
  every column: Column {
    every item: Value {
      if written.rules_out(column, item, true) { not @allows(column, item) }
    }
  }
}

// Whether it asks all that the other does, going by their forms alone.
pub spec fn Filter.refines(self, other: Filter) -> Bool {
  self == no_rows
    or (every column: Column {
      every item: Value {
        if @allows(column, item) { other.allows(column, item) }
      }
    } and every exclusion in other.exclusions { @exclusions.has(exclusion) })
}

pub spec fn Filter.depends_only_on(self, columns: [Column]) -> Bool {
  every one: Row {
    every other: Row {
      if every column in columns { cell(one, column) == cell(other, column) } {
        @passes(one) == @passes(other)
      }
    }
  }
}

// The columns that it mentions, in order.
pub fn Filter.columns(self) -> List<Column> {
  claim @depends_only_on(result) and result.sorted((first, second) => first < second)

  var columns = List<Column>()
  @add_columns(edit columns)
  columns.sort()
  columns.dedup()
  columns
}

fn Filter.add_columns(self, edit columns: List<Column>) {
  claim @depends_only_on(columns)
  claim every column in old columns { columns.has(column) }

  for test in @tests { columns.push(test.column) }

  for exclusion in @exclusions { exclusion.add_columns(edit columns) }
}

// The values that its own tests allow, leaving its exclusions aside, in columns that are all equal.
pub fn Filter.tested_values(self, columns: [Column]) -> ValueSet {
  claim every item: Value {
    result.has(item) == every test in @tests {
      if columns.has(test.column) { test.values.has(item) }
    }
  }

  var values = value_set.everything()
  for test in @tests {
    if columns.has(test.column) { values = values.intersection(test.values) }
  }

  values
}

pub fn Filter.has_test_on(self, column: Column) -> Bool {
  @tests.any(test => test.column == column)
}

// Its own test on the column, or else one that every row passes.
pub fn Filter.test_on(self, column: Column) -> Test {
  Test { column, values: @tested_values([column]) }
}

// Leaves out its own tests on these columns.
pub fn Filter.without_tests(self, columns: [Column]) -> Filter {
  claim result.exclusions == @exclusions and (result == no_rows) == (self == no_rows)
  claim every test in result.tests { @tests.has(test) and not columns.has(test.column) }
  claim every test in @tests { result.tests.has(test) or columns.has(test.column) }

  Filter { tests: @tests.filter(test => not columns.has(test.column)), exclusions: @exclusions }
}

// Leaves out these of its own exclusions.
pub fn Filter.without_exclusions(self, dropped: [Filter]) -> Filter {
  Filter { tests: @tests, exclusions: @exclusions.filter(exclusion => not dropped.has(exclusion)) }
}

pub fn of_test(column: Column, take values: ValueSet) -> Filter {
  claim every row: Row { result.passes(row) == (old values).has(cell(row, column)) }
  claim result.only_tests(column)
  claim every other: Column {
    every item: Value {
      result.allows(other, item)
        == if other == column { (old values).has(item) } else { result != no_rows }
    }
  }

  proof value_set.same_members(values, value_set.everything())
  if values.is_empty() { return no_rows }
  if values == value_set.everything() { return all_rows }
  Filter { tests: [Test { column, values }] }
}

pub fn Filter.negated(take self) -> Filter {
  claim every row: Row { result.passes(row) == not (old self).passes(row) }
  claim every column: Column {
    if (old self).only_tests(column) { result.only_tests(column) }
  }

  claim result.is_opposite_of(old self)

  if @tests.size + @exclusions.size != 1 { return Filter { exclusions: [self] } }
  if @tests.is_empty() { return @exclusions.remove(0) }
  of_test(@tests[0].column, @tests[0].values.complement())
}

pub fn Filter.and_also(take self, take other: Filter) -> Filter {
  claim every row: Row {
    result.passes(row) == ((old self).passes(row) and (old other).passes(row))
  }

  claim (result == no_rows) == any column: Column {
    every item: Value {
      not ((old self).allows(column, item) and (old other).allows(column, item))
    }
  }

  claim if result != no_rows {
    every column: Column {
      every item: Value {
        result.allows(column, item)
          == ((old self).allows(column, item) and (old other).allows(column, item))
      }
    }
  }

  claim if result != no_rows {
    every each: Filter {
      result.exclusions.has(each)
        == ((old self).exclusions.has(each) or (old other).exclusions.has(each))
    }
  }

  claim result.allows_no_more_than(old self) and result.allows_no_more_than(old other)
  claim every column: Column {
    if (old self).only_tests(column) and (old other).only_tests(column) {
      result.only_tests(column)
    }
  } by {
    tests_what_it_limits(result, column)
  }

  claim result.is_meet_of(old self, old other) by { parts_give_meet(result, old self, old other) }

  if self == no_rows or other == no_rows { return no_rows }
  Filter { tests, exclusions } = take other
  for at, test in tests {
    invariant every row: Row {
      (every kept in @tests { kept.passes(row) })
        == every given in (old self).tests + tests[..at] { given.passes(row) }
    }

    invariant are_in_order(@tests) and every kept in @tests { kept.can_pass() and kept.can_fail() }
    invariant every column: Column {
      every item: Value {
        allow(@tests, column, item)
          == (allow((old self).tests, column, item) and allow(tests[..at], column, item))
      }
    }

    if not add_test(edit @tests, test) { return no_rows }
  }

  add_exclusions(edit @exclusions, exclusions)

  // Sorting and dropping repeats leaves out the same rows.
  prove every row: Row {
    (any each in @exclusions { each.passes(row) })
      == ((any each in (old self).exclusions { each.passes(row) })
        or any each in (old other).exclusions { each.passes(row) })
  }

  proof allows_a_value(self)
  self
}

fn add_exclusions(edit exclusions: List<Filter>, take added: List<Filter>) {
  claim exclusions.strictly_sorted((first, second) => first < second)
  claim every each: Filter {
    exclusions.has(each) == ((old exclusions).has(each) or (old added).has(each))
  }

  exclusions.append(added)
  proof order_is_valid(exclusions)
  exclusions.sort()
  proof order_is_valid(exclusions)
  prove exclusions.sorted((first, second) => first < second)
  prove every each: Filter {
    exclusions.has(each) == ((old exclusions).has(each) or (old added).has(each))
  }

  spec sorted = exclusions
  exclusions.dedup()
  prove every each in exclusions { sorted.has(each) }
}

// Returns false if that leaves no value for the test's column.
fn add_test(edit tests: List<Test>, take added: Test) -> Bool {
  proved require are_in_order(tests), added.can_fail()
  proved require every test in tests { test.can_pass() and test.can_fail() }
  claim are_in_order(tests)
  claim if result {
    every test in tests { test.can_pass() and test.can_fail() }
  }

  claim if not result {
    every item: Value { not allow(tests, (old added).column, item) }
  }

  claim every column: Column {
    every item: Value {
      allow(tests, column, item)
        == (allow(old tests, column, item) and allow([old added], column, item))
    }
  }

  claim every row: Row {
    (result and every test in tests { test.passes(row) })
      == ((old added).passes(row) and every test in old tests { test.passes(row) })
  }

  at = tests.partition_point(test => test.column < added.column)
  if at < tests.size and tests[at].column == added.column {
    tests[at].values = tests[at].values.intersection(added.values)
  } else {
    tests.insert(at, added)
  }

  not tests[at].values.is_empty()
}

pub fn Filter.or_else(take self, take other: Filter) -> Filter {
  claim every row: Row {
    result.passes(row) == ((old self).passes(row) or (old other).passes(row))
  }

  claim every column: Column {
    if (old self).only_tests(column) and (old other).only_tests(column) {
      result.only_tests(column)
    }
  }

  claim result.combines(old self, old other, false)

  (not_first, not_second) = (@negated(), other.negated())
  proof below_opposite(old self, not_first)
  proof below_opposite(old other, not_second)
  neither = not_first.and_also(not_second)
  spec opposite = neither
  either = neither.negated()
  proof below_opposite(either, opposite)
  either
}

// Returns the filter for the rows where the condition has the wanted truth. Where it's unknown, a
// row passes neither filter.
pub fn of(written: Condition, wanted: Bool = true) -> Filter {
  claim every row: Row {
    result.passes(row) == (written.truth(row) == if wanted { :yes } else { :no })
  }

  claim every column: Column {
    if written.is_only_about(column) { result.only_tests(column) }
  }

  claim every column: Column {
    every item: Value {
      if written.rules_out(column, item, wanted) { not result.allows(column, item) }
    }
  } by {
    if written.is_only_about(column) { passes_if_allowed(result, column, item) }
  }

  claim result.is_form_of(written, wanted)

  proof form_of_leaf(written, wanted)
  match written {
    :compare(column, operator, literal) =>
      of_values(column, values_where(operator, literal), wanted)
    :one_of(column, literals) => {
      if literals.is_empty() {
        return if wanted { no_rows } else { all_rows }
      }

      of_values(column, value_set.of(literals), wanted)
    }
    :is_null(column) => {
      of_test(column, if wanted { value_set.only(value.null) } else { value_set.not_null() })
    }
    :negation(inner) => of(inner, not wanted)
    :both(left, right) => {
      (first, second) = (of(left, wanted), of(right, wanted))
      proof form_of_sides(written, wanted, first, second)
      if wanted { first.and_also(second) } else { first.or_else(second) }
    }
    :either(left, right) => {
      (first, second) = (of(left, wanted), of(right, wanted))
      proof form_of_sides(written, wanted, first, second)
      if wanted { first.or_else(second) } else { first.and_also(second) }
    }
  }
}

// Returns the filter for the rows where all the conditions are true.
pub fn of_all(conditions: [Condition]) -> Filter {
  claim every row: Row {
    result.passes(row) == every each in conditions { each.truth(row) == :yes }
  }

  claim every each in conditions { result.heeds(each) }
  claim result.is_form_of_all(conditions)

  var all = all_rows
  for at, each in conditions {
    invariant every done in conditions[..at] { all.heeds(done) }

    part = of(each)
    spec (before, form) = (all, part)
    all = all.and_also(part)
    proof one_more_form(conditions[..at], before, each, form, all)
  }

  all
}

fn of_values(column: Column, values: ValueSet, wanted: Bool) -> Filter {
  present = value_set.not_null()
  of_test(column, if wanted { present.intersection(values) } else { present.without(values) })
}

fn values_where(operator: Operator, literal: Value) -> ValueSet {
  claim every item: Value {
    result.has(item) == condition.compares(item, operator, literal)
  }

  match operator {
    :equal => value_set.only(literal)
    :not_equal => value_set.only(literal).complement()
    :less => value_set.at_least(literal).complement()
    :at_most => value_set.at_least(literal.next()).complement()
    :greater => value_set.at_least(literal.next())
    :at_least => value_set.at_least(literal)
  }
}
