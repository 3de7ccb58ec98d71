fn below(end: Int) -> ValueSet { value_set.at_least(value.of_number(end)).complement() }

fn of_points(points: [(Int, Int)], common_pairs: Size) -> Pair {
  tallies = points.group_by(point => point).map(((x, y), group) => {
    PairTally { first: value.of_number(x), second: value.of_number(y), rows: group.size }
  })

  of(tallies, common_pairs, Detail { common_values: 1, buckets: 4 })
}

test "a few different pairs are counted exactly" {
  known = of_points([(1, 1), (1, 1), (2, 5), (3, 2)], 3)
  expect known.count(below(3), below(3)).both == count.exactly(2)
}

test "the grid sees that two columns rise together" {
  known = of_points(List.filled_by(100, i => (i * 10, i * 10)), 0)
  expect known.cells.size == 4
  expect known.count(below(400), below(600).complement()).both == count.exactly(0)
  expect known.count(below(500), below(500)).both == count.exactly(50)
}

test "the bounds hold the true count" (points: List<(i8, i8)>, x_end: i8, y_end: i8) {
  found = of_points(points.map(((x, y)) => (Int(x), Int(y))), 2).count(below(x_end), below(y_end))
  expect found.both.lower <= points.count(((x, y)) => x < x_end and y < y_end) <= found.both.upper
}
