// The answers that README.md warns of. Their bounds hold, and they name what they assumed.
import ./condition { Condition }
import ./fixtures { ask, catalog_of, numbers, table_of }
import ./samples { assumption_of, column, compare, equals, joins }
import ./value

fn one_of(name: Str, size: Size, member: fn(Int) -> Int) -> Condition {
  :one_of(column(name), List.filled_by(size, i => value.of_number(member(i))))
}

test "listed values are taken to exist" {
  known = catalog_of([table_of("sparse", "id", 1000, i => "{i * 100}")])
  given = ask(known, "sparse", [], [one_of("id", 200, i => i * 500 + 1)])
  expect numbers(given) == (0, 200, 200)
  expect given.assumptions == [assumption_of(:even_spread, ["id"])]
}

test "a pair isn't used between a condition outside an alternative and one inside it" {
  cars = table_of("cars", "id,make,model,plant", 100_000, i => "{i},{i % 100},{i % 200},{i % 50}")
  conditions = [equals("make", 7), :either(equals("model", 7), equals("plant", 99))]
  given = ask(catalog_of([cars], ["cars:make,model"]), "cars", [], conditions)
  expect numbers(given) == (0, 5, 500)
  expect given.assumptions == [assumption_of(:independent_conditions, ["make", "model plant"])]
}

test "a pair isn't used where a join makes its own two columns equal" {
  same = table_of("same", "a,b", 10_000, i => "{i % 100},{i % 100}")
  known = catalog_of([same, table_of("plants", "id", 50, i => "{i}")], ["same:a,b"])
  given = ask(known, "same plants", [joins("a", "b")], [equals("1.id", 1)])
  expect numbers(given) == (0, 100, 10_000)
  expect given.assumptions == [assumption_of(:independent_keys, ["a", "b"])]
}

test "a pair isn't used within many alternatives that long lists weigh" {
  (size, lower, is_skipped) = each((20, 780, false), (30, 770, true))
  known = catalog_of([table_of("twins", "a,b", 2000, i => "{i},{i}")], ["twins:a,b"])
  lists = ["a", "b"].map(name => Condition.negation(one_of(name, 600, i => i * 3)))
  alternatives = List.filled_by(size, i => {
    Condition.either(compare("a", :not_equal, 3 * i + 1), compare("b", :not_equal, 3 * i + 1))
  })

  given = ask(known, "twins", [], lists + alternatives)
  expect numbers(given) == (lower, 1000, 1400)
  expect given.assumptions.has(assumption_of(:independent_conditions, ["a", "b"])) == is_skipped
}

test "decimals are texts, so they compare by their bytes" {
  (price, rows) = each(("5.50", 4), ("9.50", 0))
  known = catalog_of([table_of("prices", "price", 20, i => "{i}.50")])
  above: Condition = :compare(column("price"), :greater, value.of_text(price))
  expect numbers(ask(known, "prices", [], [above])) == (rows, rows, rows)
}
