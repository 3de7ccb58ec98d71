import ./value_set

fn of_numbers(numbers: [Int], detail: Detail) -> Histogram {
  runs = numbers.sorted().chunks_by(n => n).map(run => (run[0], run.size))
  of(runs.map(((n, rows)) => Tally { value: value.of_number(n), rows }), detail)
}

fn range(low: Int, end: Int) -> ValueSet {
  value_set.between(value.of_number(low), value.of_number(end))
}

const coarse = Detail { common_values: 1, buckets: 2 }

test "a common value is counted exactly" {
  column = of_numbers(List.filled_by(100, i => i * 10) + [500, 500, 500], coarse)
  expect column.buckets.size <= 4
  expect column.count(range(500, 501)) == count.exactly(4)
}

test "values that all fit are counted exactly, whatever NULLs there are" (
  frequencies: [u8; 6],
  nulls: u8,
) {
  detail = Detail { common_values: u8(each(0..=3)), buckets: u8(each(1..=3)) }
  var tallies = List.filled_by(Int(detail.common_values) + detail.buckets, i => {
    Tally { value: value.of_number(i * 10), rows: Int(frequencies[i]) + 1 }
  })

  if nulls > 0 { tallies.insert(0, Tally { value: value.null, rows: nulls }) }
  column = of(tallies, detail)
  for tally in tallies {
    expect column.count(value_set.only(tally.value)) == count.exactly(tally.rows)
  }
}

test "a key's value is in at most one row, and in exactly one if the keys have no gaps" {
  sparse = of_numbers(List.filled_by(100, i => i * 10), coarse)
  expect sparse.count(range(30, 31)) == count.within(0, 1, 1.0)
  expect sparse.count(range(30, 31).complement()) == count.within(99, 100, 99.0)
  expect of_numbers(List.filled_by(100, i => i), coarse).count(range(30, 37)) == count.exactly(7)
}

test "a part of a bucket gets its share of the rows" {
  column = of_numbers(List.filled_by(100, i => i * 10), coarse)
  expect column.count(range(0, 200)).estimate.round() == 20.0

  letters = List.filled_by(20, i => Tally { value: value.of_text(['k', u8('a' + i)]), rows: 1 })
  early = value_set.between(value.of_text(""), value.of_text("ke"))
  expect of(letters, coarse).count(early).estimate.round() == 4.0
}

test "a part of a bucket that has no room for a date gets no rows" {
  days = ["2021-02-27", "2021-02-28", "2021-03-01", "2021-03-02"].map(day => value.of_text(day))
  column =
    of(days.map(day => Tally { value: day, rows: 10 }), Detail { common_values: 0, buckets: 1 })
  no_date = value_set.only(value.of_text("2021-02-31"))
  expect column.count(no_date) == count.within(0, 10, 0.0)
  expect column.count(no_date.complement()) == count.within(30, 40, 40.0)
  expect column.count(value_set.only(days[1])) == count.within(0, 10, 10.0)
}

test "among times that aren't spelled alike, only a time can equal one" {
  times = ["2020-03-09 14:00:00Z", "2020-03-10 14:00:00.5", "2020-03-11T23:59:60"].map(
    at => value.of_text(at)
  )
  column =
    of(times.map(at => Tally { value: at, rows: 10 }), Detail { common_values: 0, buckets: 1 })
  expect column.count(value_set.only(value.of_text("2020-03-10"))).estimate == 0.0
  for at in times { expect column.count(value_set.only(at)).estimate == 10.0 }
}

test "a list of all a bucket's values gets all of its rows" {
  members = List.filled_by(5, i => i * 10)
  column = of_numbers(members, Detail { common_values: 0, buckets: 1 })
  expect column.count(value_set.of(members.map(value.of_number))).estimate == 5.0
}

test "a bucket can reach from the smallest number to the largest" {
  column =
    of_numbers([Int.min_value(), 0, Int.max_value()], Detail { common_values: 0, buckets: 1 })
  expect column.count(value_set.at_least(value.of_number(0))) == count.within(0, 3, 1.5)
}

test "the bounds hold the true count" (numbers: List<i8>, low: i8, end: i8, common: Bool) {
  detail = Detail { common_values: if common { 2 } else { 0 }, buckets: 2 }
  found = of_numbers(numbers.map(n => Int(n)), detail).count(range(low, end))
  expect found.lower <= numbers.count(n => low <= n < end) <= found.upper
}
