import ./condition { Condition }
import ./samples { column, compare, equals }

fn point(x: Int, y: Int) -> Condition { :both(equals("x", x), equals("y", y)) }

test "a branch that contradicts the conditions around it is dropped" {
  small = compare("x", :less, 3)
  given = filter.of(:both(small, :either(compare("x", :greater, 5), equals("y", 1))))
  expect pruned(given) == filter.of(:both(small, equals("y", 1)))
}

test "a condition that's repeated inside an alternative absorbs it" {
  expect pruned(filter.of(:both(equals("x", 1), :either(equals("x", 1), equals("y", 2)))))
    == filter.of(equals("x", 1))
  expect pruned(filter.of(:either(equals("x", 1), point(1, 2)))) == filter.of(equals("x", 1))
}

test "alternatives limit a column that each of them tests" {
  first: Condition = :either(point(1, 2), point(3, 4))
  expect possible_values(filter.of(first), [column("x")])
    == value_set.of([value.of_number(1), value.of_number(3)])
  expect possible_values(filter.of(first), [column("z")]) == value_set.everything()

  // No point has x = y.
  expect possible_values(filter.of(first), [column("x"), column("y")]).is_empty()

  second: Condition = :either(point(5, 2), point(6, 4))
  expect possible_values(filter.of(:both(first, second)), [column("x")]).is_empty()
}
