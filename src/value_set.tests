fn numbers(members: [Int]) -> ValueSet { of(members.map(value.of_number)) }

test "a set has one form, however it was built" {
  expect numbers([3, 1, 2, 3]) == between(value.of_number(1), value.of_number(4))
  expect only(value.null).union(not_null()) == everything()
  expect everything().complement().is_empty()
}

test "there's nothing between neighbors" {
  expect between(value.of_number(3).next(), value.of_number(4)).is_empty()
  expect between(value.of_text("a").next(), value.of_text("a\0")).is_empty()
  expect value.of_number(Int.max_value()).next() == value.of_text("")
}

test "sets combine as lists do" (first: List<u8>, second: List<u8>) {
  (left, right) = (first.map(n => Int(n % 8)), second.map(n => Int(n % 8)))
  expect numbers(left).union(numbers(right)) == numbers(right + left)
  expect numbers(left).intersection(numbers(right)) == numbers(left.filter(n => right.has(n)))
  expect numbers(left).is_subset_of(numbers(right)) == left.all(n => right.has(n))
}
