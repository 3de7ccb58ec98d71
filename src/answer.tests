import ./samples { assumption_of }

// Its bounds are 2 and 500.
fn guessed(rows: Int, assumed: [Assumption]) -> Answer {
  of(Bounds { lower: whole(2), upper: whole(500) }, F64(rows), assumed)
}

fn two_assumptions() -> List<Assumption> {
  [assumption_of(:matching_keys, ["0.a", "1.a"]), assumption_of(:even_spread, ["b"])]
}

fn marked_as_raised(rows: Int) -> Answer {
  guessed(rows, [assumption_of(:raised_to_minimum, [])] + two_assumptions())
}

test "an estimate below the minimum is raised to it, and says so first" {
  expect guessed(each(2, 99), two_assumptions()).raised_to(100) == marked_as_raised(100)
}

test "an estimate that reaches the minimum is left alone" {
  given = guessed(each(100, 101), two_assumptions())
  expect given.raised_to(100) == given
}

test "an answer with no assumptions is left alone, even if its bounds differ" {
  expect guessed(5, []).raised_to(100) == guessed(5, [])
}

test "an estimate is raised no further than its upper bound" {
  minimum = each(500, 501, 1_000_000_000)
  expect guessed(499, two_assumptions()).raised_to(minimum) == marked_as_raised(500)

  at_bound = guessed(500, two_assumptions())
  expect at_bound.raised_to(minimum) == at_bound
}
