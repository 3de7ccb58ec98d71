import ./condition { Condition }
import ./fixtures { summary_of }
import ./samples { assumption_of, column, compare, equals }

// In 1,000 rows, `half` is 0 or 1, `tenth` is 0 to 9, and `wide` has gaps between its values.
fn select(written: Condition, pairs: [Text] = []) -> (Count, List<Assumption>) {
  lines = List.filled_by(1000, i => "{i % 2},{i / 100},{i * 10}\n")
  source = summary_of("half,tenth,wide\n{lines.join("")}", pairs)
  var assumed = List<Assumption>()
  found = count_rows(source, filter.of(written), edit assumed)
  (found, assumed)
}

test "common values are counted with no assumption" {
  expect select(:either(equals("tenth", 3), equals("tenth", 7))) == (count.exactly(200), [])
}

test "conditions on two columns are assumed to be independent" {
  assumed = [assumption_of(:independent_conditions, ["half", "tenth"])]
  (a, b) = (equals("half", 0), compare("tenth", :less, 8))
  expect select(:both(a, b)) == (count.within(300, 500, 400.0), assumed.list())
  expect select(:either(a, b)) == (count.within(800, 1000, 900.0), assumed.list())
}

test "each level of a nested condition names its own parts" {
  (_, assumed) =
    select(:both(compare("wide", :less, 55), :either(equals("half", 0), equals("tenth", 1))))
  expect assumed == [
    assumption_of(:even_spread, ["wide"]),
    assumption_of(:independent_conditions, ["half", "tenth"]),
    assumption_of(:independent_conditions, ["wide", "half tenth"]),
  ]
}

test "a condition that every row passes, or that none does, needs no assumption" {
  expect select(:both(equals("half", 0), compare("wide", :at_least, 0))) == (count.exactly(500), [])
  expect select(:both(equals("half", 2), equals("wide", 55))) == (count.exactly(0), [])
}

test "a selected pair replaces the assumption that its columns are independent" {
  related: Condition = :both(equals("tenth", 0), compare("wide", :at_least, 2000))
  expect select(related).0 == count.within(0, 100, 80.0)
  expect select(related, ["t:wide,tenth"]) == (count.exactly(0), [])

  alternatives: Condition = :either(equals("half", 0), equals("tenth", 0))
  expect select(alternatives, ["t:half,tenth"]) == (count.exactly(550), [])
}

test "a pair is one part among the conditions, and names what it assumes within its cells" {
  (found, assumed) = select(
    :both(:both(equals("half", 0), compare("wide", :less, 55)), equals("tenth", 0)),
    ["t:tenth,wide"],
  )
  expect found.estimate.round() == 3.0
  expect assumed == [
    assumption_of(:even_spread, ["wide"]),
    assumption_of(:independent_in_cells, ["tenth", "wide"]),
    assumption_of(:independent_conditions, ["tenth wide", "half"]),
  ]
}

test "a part is named even if it may leave out no rows" {
  (half, most) = (equals("half", 0), compare("wide", :not_equal, 55))
  expect select(most).0.upper == 1000
  expect select(:both(half, most)).1.has(assumption_of(:independent_conditions, ["half", "wide"]))
  expect select(:both(half, :either(most, equals("tenth", 1)))).1
    .has(assumption_of(:independent_conditions, ["half", "tenth wide"]))

  in_pair: Condition = :both(most, compare("tenth", :at_least, 0))
  expect select(:both(half, in_pair), ["t:tenth,wide"]).1
    .has(assumption_of(:independent_conditions, ["tenth wide", "half"]))
}

test "a pair that needs a join's column gives way to a pair of conditions, but keeps its bounds" {
  lines = List.filled_by(100, i => "{i % 2},{i / 10},{i / 20}\n").join("")
  source = summary_of("half,tenth,key\n{lines}", ["t:key,tenth", "t:half,tenth"])
  (key, rows) = each((0, count.exactly(0)), (4, count.within(0, 5, 1.0)))
  given = filter.of_all([equals("half", 0), equals("tenth", 9), equals("key", key)])
  var assumed = List<Assumption>()
  expect count_rows(source, given, edit assumed, [column("key")]) == rows
}
