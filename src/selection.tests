import ./condition { Condition }
import ./load
import ./samples { column, compare, equals }

// In 1,000 rows, `half` is 0 or 1, `tenth` is 0 to 9, and `wide` has gaps between its values.
fn select(written: Condition, choices: [load.PairChoice] = []) -> (Count, List<Assumption>) {
  lines = List.filled_by(1000, i => "{i % 2},{i / 100},{i * 10}\n")
  source = load.summarize("half,tenth,wide\n{lines.join("")}", choices)
  var assumed = List<Assumption>()
  found = count_rows(source, filter.of(written), edit assumed)
  (found, assumed)
}

fn independent(parts: [List<Column>]) -> Assumption {
  Assumption { kind: :independent_conditions, parts }
}

test "common values are counted with no assumption" {
  expect select(:either(equals("tenth", 3), equals("tenth", 7))) == (count.exactly(200), [])
}

test "conditions on two columns are assumed to be independent" {
  assumed = [independent([[column("half")], [column("tenth")]])]
  (a, b) = (equals("half", 0), compare("tenth", :less, 8))
  expect select(:both(a, b)) == (count.within(300, 500, 400.0), assumed.list())
  expect select(:either(a, b)) == (count.within(800, 1000, 900.0), assumed.list())
}

test "each level of a nested condition names its own parts" {
  (_, assumed) =
    select(:both(compare("wide", :less, 55), :either(equals("half", 0), equals("tenth", 1))))
  expect assumed == [
    Assumption { kind: :even_spread, parts: [[column("wide")]] },
    independent([[column("half")], [column("tenth")]]),
    independent([[column("wide")], [column("half"), column("tenth")]]),
  ]
}

test "a condition that every row passes, or that none does, needs no assumption" {
  expect select(:both(equals("half", 0), compare("wide", :at_least, 0))) == (count.exactly(500), [])
  expect select(:both(equals("half", 2), equals("wide", 55))) == (count.exactly(0), [])
}

fn paired(first: Str, second: Str) -> load.PairChoice {
  load.PairChoice { table_name: "t", first, second }
}

test "a selected pair replaces the assumption that its columns are independent" {
  related: Condition = :both(equals("tenth", 0), compare("wide", :at_least, 2000))
  expect select(related).0 == count.within(0, 100, 80.0)
  expect select(related, [paired("wide", "tenth")]) == (count.exactly(0), [])

  alternatives: Condition = :either(equals("half", 0), equals("tenth", 0))
  expect select(alternatives, [paired("half", "tenth")]) == (count.exactly(550), [])
}

test "a pair is one part among the conditions, and names what it assumes within its cells" {
  (found, assumed) = select(
    :both(:both(equals("half", 0), compare("wide", :less, 55)), equals("tenth", 0)),
    [paired("tenth", "wide")],
  )
  expect found.estimate.round() == 3.0
  expect assumed == [
    Assumption { kind: :even_spread, parts: [[column("wide")]] },
    Assumption { kind: :independent_in_cells, parts: [[column("tenth")], [column("wide")]] },
    independent([[column("tenth"), column("wide")], [column("half")]]),
  ]
}

test "a part is named even if it may leave out no rows" {
  (half, most) = (equals("half", 0), compare("wide", :not_equal, 55))
  (on_half, on_both) = ([column("half")].list(), [column("tenth"), column("wide")].list())
  expect select(most).0.upper == 1000
  expect select(:both(half, most)).1.has(independent([on_half, [column("wide")]]))
  expect select(:both(half, :either(most, equals("tenth", 1)))).1
    .has(independent([on_half, on_both]))

  in_pair: Condition = :both(most, compare("tenth", :at_least, 0))
  expect select(:both(half, in_pair), [paired("tenth", "wide")]).1
    .has(independent([on_both, on_half]))
}

test "a pair that needs a join's column gives way to a pair of conditions, but keeps its bounds" {
  lines = List.filled_by(100, i => "{i % 2},{i / 10},{i / 20}\n").join("")
  source =
    load.summarize("half,tenth,key\n{lines}", [paired("key", "tenth"), paired("half", "tenth")])
  (key, rows) = each((0, count.exactly(0)), (4, count.within(0, 5, 1.0)))
  given = filter.of_all([equals("half", 0), equals("tenth", 9), equals("key", key)])
  var assumed = List<Assumption>()
  expect count_rows(source, given, edit assumed, [column("key")]) == rows
}
