part of filter

// Filters can be sorted. That takes induction, since they hold each other.
proof fn order_is_valid(filters: [Filter]) {
  claim every a in filters {
    every b in filters { compare_one_way(a, b) }
  } by {
    order_is_total(a, b)
  }

  claim every a in filters {
    every b in filters {
      every c in filters {
        if a < b and b < c { a < c }
      }
    }
  } by {
    order_is_transitive(a, b, c)
  }
}

spec fn compare_one_way(a: Filter, b: Filter) -> Bool { Int(a < b) + Int(b < a) + Int(a == b) == 1 }

proof fn order_is_total(first: Filter, second: Filter) {
  claim compare_one_way(first, second)

  prove every a in first.exclusions {
    every b in second.exclusions { compare_one_way(a, b) }
  } by {
    order_is_total(a, b)
  }
}

proof fn order_is_transitive(first: Filter, second: Filter, third: Filter) {
  claim if first < second and second < third { first < third }

  prove every a in first.exclusions {
    every b in second.exclusions {
      every c in third.exclusions {
        if a < b and b < c { a < c }
      }
    }
  } by {
    order_is_transitive(a, b, c)
  }

  prove every a: Filter {
    every b: Filter { compare_one_way(a, b) }
  } by {
    order_is_total(a, b)
  }
}

// No single column is left without a value, except in `no_rows`.
pub proof fn allows_a_value(given: Filter) {
  claim if given != no_rows {
    every column: Column {
      any item: Value { given.allows(column, item) }
    }
  }

  prove every column: Column {
    any item: Value { allow(given.tests, column, item) }
  } by {
    if given.tests.first_where(test => test.column == column) is some(test) {
      prove every item: Value { allow(given.tests, column, item) == test.values.has(item) }
    } else {
      prove allow(given.tests, column, value.null)
    }
  }
}

// A filter has only one form.
pub proof fn same_refinements(first: Filter, second: Filter) {
  require first.refines(second), second.refines(first)
  claim first == second

  allows_a_value(first)
  allows_a_value(second)
  if first != no_rows and second != no_rows {
    prove every test in first.tests { second.tests.has(test) } by { has_test(first, second, test) }
    prove every test in second.tests { first.tests.has(test) } by { has_test(second, first, test) }
    same_members_sorted(first.tests, second.tests, (a, b) => a.column < b.column)
    same_members_sorted(first.exclusions, second.exclusions, (a, b) => a < b)
  }
}

proof fn has_test(first: Filter, second: Filter, test: Test) {
  require first.tests.has(test)
  require every item: Value {
    allow(first.tests, test.column, item) == allow(second.tests, test.column, item)
  }

  claim second.tests.has(test)

  prove every item: Value {
    allow(first.tests, test.column, item) == test.values.has(item)
  }

  if second.tests.first_where(each => each.column == test.column) is some(other) {
    prove every item: Value {
      allow(second.tests, test.column, item) == other.values.has(item)
    }

    value_set.same_members(test.values, other.values)
  }
}

// Only the filters that refine both refine their "and", which settles its form.
pub proof fn refining_both(first: Filter, second: Filter) {
  claim every other: Filter {
    other.refines(first.and_also(second)) == (other.refines(first) and other.refines(second))
  } by {
    allows_a_value(other)
  }
}

pub proof fn negating_twice(given: Filter) {
  claim given.negated().negated() == given

  if given.parts() == 1 and given.tests.first() is some(test) {
    value_set.same_members(test.values.complement().complement(), test.values)
  }
}
