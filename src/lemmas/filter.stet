part of filter

// Filters can be sorted. That takes induction, since they hold each other.
proof fn order_is_valid(filters: [Filter]) {
  claim every a in filters {
    every b in filters { compare_one_way(a, b) }
  } by {
    order_is_total(a, b)
  }

  claim every a in filters {
    every b in filters {
      every c in filters {
        if a < b and b < c { a < c }
      }
    }
  } by {
    order_is_transitive(a, b, c)
  }
}

spec fn compare_one_way(a: Filter, b: Filter) -> Bool { Int(a < b) + Int(b < a) + Int(a == b) == 1 }

proof fn order_is_total(first: Filter, second: Filter) {
  claim compare_one_way(first, second)

  prove every a in first.exclusions {
    every b in second.exclusions { compare_one_way(a, b) }
  } by {
    order_is_total(a, b)
  }
}

proof fn order_is_transitive(first: Filter, second: Filter, third: Filter) {
  claim if first < second and second < third { first < third }

  prove every a in first.exclusions {
    every b in second.exclusions {
      every c in third.exclusions {
        if a < b and b < c { a < c }
      }
    }
  } by {
    order_is_transitive(a, b, c)
  }

  prove every a: Filter {
    every b: Filter { compare_one_way(a, b) }
  } by {
    order_is_total(a, b)
  }
}

// No single column is left without a value, except in `no_rows`.
pub proof fn allows_a_value(given: Filter) {
  claim given == no_rows or given.allows_values()

  prove every column: Column {
    any item: Value { allow(given.tests, column, item) }
  } by {
    if given.tests.first_where(test => test.column == column) is some(test) {
      prove every item: Value { allow(given.tests, column, item) == test.values.has(item) }
    } else {
      prove allow(given.tests, column, value.null)
    }
  }
}

// A filter has only one form.
pub proof fn same_refinements(first: Filter, second: Filter) {
  require first.refines(second), second.refines(first)
  claim first == second

  if first != no_rows and second != no_rows {
    prove every test in first.tests { second.tests.has(test) } by { has_test(first, second, test) }
    prove every test in second.tests { first.tests.has(test) } by { has_test(second, first, test) }
    same_members_sorted(first.tests, second.tests, (a, b) => a.column < b.column)
    same_members_sorted(first.exclusions, second.exclusions, (a, b) => a < b)
  }
}

proof fn has_test(first: Filter, second: Filter, test: Test) {
  require first.tests.has(test)
  require every item: Value {
    allow(first.tests, test.column, item) == allow(second.tests, test.column, item)
  }

  claim second.tests.has(test)

  if second.tests.first_where(each => each.column == test.column) is some(other) {
    value_set.same_members(test.values, other.values)
  }
}

spec fn Filter.allows_values(self) -> Bool {
  every column: Column {
    any item: Value { @allows(column, item) }
  }
}

// Only the filters that refine both refine their "and", which settles its form.
spec fn Filter.is_meet_of(self, first: Filter, second: Filter) -> Bool {
  every other: Filter {
    other.refines(self) == (other.refines(first) and other.refines(second))
  }
}

proof fn parts_give_meet(both: Filter, first: Filter, second: Filter) {
  require (both == no_rows) == any column: Column {
    every item: Value {
      not (first.allows(column, item) and second.allows(column, item))
    }
  }

  require both == no_rows or every column: Column {
    every item: Value {
      both.allows(column, item) == (first.allows(column, item) and second.allows(column, item))
    }
  }

  require both == no_rows or every each: Filter {
    both.exclusions.has(each) == (first.exclusions.has(each) or second.exclusions.has(each))
  }

  claim both.is_meet_of(first, second)

  if both == no_rows {
    prove every each: Filter {
      if each.refines(first) and each.refines(second) { each == no_rows }
    } by {
      allows_a_value(each)
    }

    prove every each: Filter { each.refines(both) == (each == no_rows) } by { allows_a_value(each) }
  }
}

spec fn Filter.is_opposite_of(self, other: Filter) -> Bool {
  opaque

  @only_excludes(other)
    or other.only_excludes(self)
    or (@parts() == 1
      and other.parts() == 1
      and @tests.first() is some(mine)
      and other.tests.first() is some(its)
      and mine.column == its.column
      and every item: Value { mine.values.has(item) != its.values.has(item) })
}

spec fn Filter.only_excludes(self, other: Filter) -> Bool {
  @tests.is_empty() and @exclusions.size == 1 and @exclusions[0] == other
}

proof fn one_opposite(given: Filter, first: Filter, second: Filter) {
  claim given.is_opposite_of(first) == first.is_opposite_of(given)
  claim if first.is_opposite_of(given) and second.is_opposite_of(given) { first == second }

  if first.tests.first() is some(one) and second.tests.first() is some(other) {
    value_set.same_members(one.values, other.values)
  }
}

proof fn tests_what_it_limits(given: Filter, column: Column) {
  claim every test in given.tests {
    test.column == column or any item: Value { not given.allows(test.column, item) }
  }

  claim if given.exclusions.first() is some(first) { given.exclusions.has(first) }
}
