import random
import ./samples { column, compare, equals }

test "conditions on one column become one test" {
  between = of(:both(compare("x", :greater, 2), compare("x", :at_most, 4)))
  expect between == of(:either(equals("x", 4), equals("x", 3)))
  expect between.tests.size == 1 and between.exclusions.is_empty()
}

test "contradictory ranges pass no rows" {
  expect of(:both(compare("x", :less, 3), compare("x", :greater, 5))) == no_rows
  expect of(:both(compare("x", :greater, 3), compare("x", :less, 4))) == no_rows
  expect of(:both(:both(equals("x", 1), equals("y", 1)), :is_null(column("x")))) == no_rows
}

test "NULL passes neither a comparison nor its negation" {
  either_way = of(:either(equals("x", 1), :negation(equals("x", 1))))
  expect either_way == of(:negation(:is_null(column("x"))))
}

test "order, grouping and repetition make no difference" (seed: u32) {
  var rng = random.new(seed)
  written = samples.random_condition(edit rng, [column("x"), column("y"), column("1.x")], 4, 4)
  expect of(samples.rearranged(edit rng, written)) == of(written)
}
