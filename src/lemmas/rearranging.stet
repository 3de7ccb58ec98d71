// Why conditions that are rearranged have the same filter.
part of filter

// A condition's filter, and those of its two sides if it has any.
spec data Forms { whole: Filter, sides: List<Forms> = [] }

// How `of` builds a filter, told in a way that leaves it only one form.
spec fn Forms.fit(self, written: Condition, wanted: Bool) -> Bool {
  match written {
    :compare(column, _, _) | :one_of(column, _) | :is_null(column) => @whole.only_tests(column)
      and every row: Row {
        @whole.passes(row) == (written.truth(row) == if wanted { :yes } else { :no })
      }
    :negation(inner) => @fit(inner, not wanted)
    :both(left, right) | :either(left, right) => @sides.size == 2
      and @sides[0].fit(left, wanted)
      and @sides[1].fit(right, wanted)
      and @whole.combines(@sides[0].whole, @sides[1].whole, (written is :both(_, _)) == wanted)
  }
}

spec fn Filter.is_form_of(self, written: Condition, wanted: Bool) -> Bool {
  any forms: Forms { forms.whole == self and forms.fit(written, wanted) }
}

proof fn form_of_leaf(written: Condition, wanted: Bool) {
  claim every whole: Filter {
    if Forms { whole }.fit(written, wanted) { whole.is_form_of(written, wanted) }
  }
}

proof fn form_of_sides(written: Condition, wanted: Bool, first: Filter, second: Filter) {
  require written is :both(left, right) | :either(left, right)
    and first.is_form_of(left, wanted)
    and second.is_form_of(right, wanted)

  spec is_and = (written is :both(_, _)) == wanted
  claim every whole: Filter {
    if whole.combines(first, second, is_and) { whole.is_form_of(written, wanted) }
  }

  if written is :both(left, right) | :either(left, right) {
    prove every whole: Filter {
      every a: Forms {
        every b: Forms {
          if a.fit(left, wanted)
              and b.fit(right, wanted)
              and whole.combines(a.whole, b.whole, is_and) {
            whole.is_form_of(written, wanted)
          }
        }
      }
    } by {
      prove Forms { whole, sides: [a, b] }.fit(written, wanted)
    }
  }
}

spec fn Filter.only_tests(self, column: Column) -> Bool {
  self == no_rows or (@exclusions.is_empty() and every test in @tests { test.column == column })
}

proof fn passes_if_allowed(given: Filter, column: Column, item: Value) {
  require given.only_tests(column)
  claim given.allows(column, item) == given.passes(with_only(column, item))
}

// An "or" is ordered as the "and" of its opposites is.
spec fn Filter.is_below(self, other: Filter, is_and: Bool) -> Bool {
  opaque

  if is_and { return @refines(other) }
  any opposite: Filter { opposite.is_opposite_of(other) and @refines(opposite) }
}

spec fn Filter.has_opposite(self) -> Bool {
  any opposite: Filter { opposite.is_opposite_of(self) }
}

spec fn Filter.combines(self, first: Filter, second: Filter, is_and: Bool) -> Bool {
  (is_and or @has_opposite()) and every other: Filter {
    other.is_below(self, is_and)
      == (other.is_below(first, is_and) and other.is_below(second, is_and))
  }
}

proof fn below_opposite(given: Filter, opposite: Filter) {
  require opposite.is_opposite_of(given) or given.is_opposite_of(opposite)
  claim given.has_opposite()
  claim every other: Filter { other.is_below(given, false) == other.refines(opposite) }

  prove every each: Filter {
    if each.is_opposite_of(given) { each == opposite }
  } by {
    one_opposite(given, each, opposite)
  }
}

proof fn same_below(first: Filter, second: Filter, is_and: Bool) {
  require is_and or first.has_opposite() or second.has_opposite()
  require every other: Filter {
    other.is_below(first, is_and) == other.is_below(second, is_and)
  }

  claim first == second

  if is_and {
    same_refinements(first, second)
  } else {
    prove every a: Filter {
      every b: Filter {
        if a.is_opposite_of(first) and b.is_opposite_of(second) { first == second }
      }
    } by {
      below_opposite(first, a)
      below_opposite(second, b)
      same_refinements(a, b)
      one_opposite(a, first, second)
    }
  }
}

proof fn one_form(written: Condition, wanted: Bool, first: Forms, second: Forms) {
  require first.fit(written, wanted), second.fit(written, wanted)
  claim first.whole == second.whole

  if written is :compare(column, _, _) | :one_of(column, _) | :is_null(column) {
    same_rows(first.whole, second.whole, column)
  }

  if written is :negation(inner) { one_form(inner, not wanted, first, second) }
  if written is :both(left, right) | :either(left, right) {
    one_form(left, wanted, first.sides[0], second.sides[0])
    one_form(right, wanted, first.sides[1], second.sides[1])
    same_below(first.whole, second.whole, (written is :both(_, _)) == wanted)
  }
}

proof fn form_survives_step(
  written: Condition,
  other: Condition,
  wanted: Bool,
  first: Forms,
  second: Forms,
) {
  require written.rearranges_to(other), first.fit(written, wanted), second.fit(other, wanted)
  claim first.whole == second.whole

  if written == other {
    one_form(written, wanted, first, second)
    return
  }

  is_and = (other is :both(_, _)) == wanted
  if other is :both(x, y) | :either(x, y) and x == written and y == written {
    one_form(written, wanted, first, second.sides[0])
    one_form(written, wanted, first, second.sides[1])
    same_below(first.whole, second.whole, is_and)
    return
  }

  if written is :one_of(column, _) { same_rows(first.whole, second.whole, column) }
  if written is :negation(a) and other is :negation(x) {
    form_survives_step(a, x, not wanted, first, second)
  }

  if written is :both(a, b) | :either(a, b) and other is :both(x, y) | :either(x, y) {
    if a.rearranges_to(x) and b.rearranges_to(y) {
      form_survives_step(a, x, wanted, first.sides[0], second.sides[0])
      form_survives_step(b, y, wanted, first.sides[1], second.sides[1])
    } else {
      if a == y and b == x {
        one_form(a, wanted, first.sides[0], second.sides[1])
        one_form(b, wanted, first.sides[1], second.sides[0])
      } else {
        if a is :both(_, middle) | :either(_, middle) {
          one_form(x, wanted, first.sides[0].sides[0], second.sides[0])
          one_form(middle, wanted, first.sides[0].sides[1], second.sides[1].sides[0])
          one_form(b, wanted, first.sides[1], second.sides[1].sides[1])
        }
      }
    }

    same_below(first.whole, second.whole, is_and)
  }
}

proof fn same_rows(first: Filter, second: Filter, column: Column) {
  require first.only_tests(column), second.only_tests(column)
  require every row: Row { first.passes(row) == second.passes(row) }
  claim first == second

  prove every item: Value { first.allows(column, item) == second.allows(column, item) } by {
    passes_if_allowed(first, column, item)
  }

  allows_a_value(first)
  allows_a_value(second)
  same_refinements(first, second)
}

// Whether it refines the condition's filter.
spec fn Filter.asks(self, written: Condition) -> Bool {
  any form: Filter { form.is_form_of(written, true) and @refines(form) }
}

spec fn Filter.is_form_of_all(self, conditions: [Condition]) -> Bool {
  every other: Filter {
    other.refines(self) == every each in conditions { other.asks(each) }
  }
}

proof fn one_more_form(
  done: [Condition],
  before: Filter,
  added: Condition,
  form: Filter,
  after: Filter,
) {
  require before.is_form_of_all(done), form.is_form_of(added, true), after.is_meet_of(before, form)
  claim after.is_form_of_all(done + [added])

  prove every a: Forms {
    every b: Forms {
      if a.fit(added, true) and b.fit(added, true) { a.whole == b.whole }
    }
  } by {
    one_form(added, true, a, b)
  }
}

proof fn refines_part(
  given: Filter,
  written: Condition,
  forms: Forms,
  part: Condition,
  part_forms: Forms,
) {
  require written.includes(part), forms.fit(written, true), part_forms.fit(part, true)
  require given.refines(forms.whole)
  claim given.refines(part_forms.whole)

  if written.rearranges_to(part) { form_survives_step(written, part, true, forms, part_forms) }
  if part.rearranges_to(written) { form_survives_step(part, written, true, part_forms, forms) }
  if written is :both(left, right) {
    if left.includes(part) { refines_part(given, left, forms.sides[0], part, part_forms) }
    if right.includes(part) { refines_part(given, right, forms.sides[1], part, part_forms) }
  }
}

proof fn refines_if_among(given: Filter, conditions: [Condition], part: Condition, forms: Forms) {
  require part.is_among(conditions), forms.fit(part, true)
  require every each in conditions { given.asks(each) }
  claim given.refines(forms.whole)

  if conditions.first_where(each => each.includes(part)) is some(written) {
    prove every its: Forms {
      if its.fit(written, true) and given.refines(its.whole) { given.refines(forms.whole) }
    } by {
      refines_part(given, written, its, part, forms)
    }

    return
  }

  if part is :both(left, right) {
    refines_if_among(given, conditions, left, forms.sides[0])
    refines_if_among(given, conditions, right, forms.sides[1])
  }
}

proof fn refines_all(conditions: [Condition], given: Filter, others: [Condition], other: Filter) {
  require given.is_form_of_all(conditions), other.is_form_of_all(others)
  require every each in others { each.is_among(conditions) }
  claim given.refines(other)

  prove given.refines(given) and no_rows.refines(other)
  prove every each in others {
    every forms: Forms {
      if forms.fit(each, true) { given.refines(forms.whole) }
    }
  } by {
    refines_if_among(given, conditions, each, forms)
  }
}

pub proof fn rearranging_keeps_form(first: [Condition], second: [Condition]) {
  require every each in first { each.is_among(second) },
    every each in second { each.is_among(first) }
  claim of_all(first) == of_all(second)

  refines_all(first, of_all(first), second, of_all(second))
  same_refinements(of_all(first), of_all(second))
}
