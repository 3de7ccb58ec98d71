// Examples of joins with no links: their numbers, and what they name.
import ./answer
import ./catalog { Catalog }
import ./condition { Condition }
import ./fixtures { ask, catalog_of, cube, numbers, table_of }
import ./row { Record }
import ./samples { assumption_of, compare, equals, joins }
import ./summary { Tables }

// 1,000 customers in 4 regions, and 5,000 orders, of which one in five is open.
fn shop() -> Catalog {
  catalog_of([
    table_of("customers", "id,region", 1000, i => "{i},{i % 4}"),
    table_of("orders", "customer,state", 5000, i => "{i % 1000},{i / 1000}"),
  ])
}

const on_customer = [joins("0.customer", "1.id")]

test "a filtered join names the columns that it takes to be unrelated to its keys" {
  given =
    ask(shop(), "orders customers", on_customer, [equals("0.state", 0), equals("1.region", 2)])
  expect numbers(given) == (0, 250, 1000)
  expect given.assumptions == [
    assumption_of(:matching_keys, ["0.customer", "1.id"]),
    assumption_of(:independent_keys, ["0.customer", "0.state"]),
    assumption_of(:independent_keys, ["1.id", "1.region"]),
  ]
}

test "a condition on two scans is taken to be independent of the join" {
  given = ask(shop(), "orders customers", on_customer, [
    :either(equals("0.state", 0), equals("1.region", 2)),
  ])
  expect numbers(given).1 == 2000
  expect given.assumptions == [
    assumption_of(:matching_keys, ["0.customer", "1.id"]),
    assumption_of(:independent_conditions, ["0.state", "1.region"]),
    assumption_of(:independent_conditions, ["0.customer 1.id", "0.state 1.region"]),
  ]
}

test "a key is taken to be unrelated to alternatives, and to a test that may leave out no rows" {
  given = ask(
    catalog_of([cube()]),
    "cube cube",
    [joins("0.a", "1.a")],
    [:either(equals("0.b", 1), equals("0.c", 1)), compare("1.id", :not_equal, 55)],
  )
  expect given.assumptions.filter(each => each.kind == :independent_keys) == [
    assumption_of(:independent_keys, ["0.a", "0.b 0.c"]),
    assumption_of(:independent_keys, ["1.a", "1.id"]),
  ]
}

test "each level of a condition on two scans names its own parts" {
  given = ask(
    catalog_of([cube()]),
    "cube cube",
    [],
    [:either(equals("0.a", 1), :both(equals("0.b", 1), equals("1.c", 1)))],
  )
  expect given.assumptions == [
    assumption_of(:independent_conditions, ["0.b", "1.c"]),
    assumption_of(:independent_conditions, ["0.a", "0.b 1.c"]),
  ]
}

test "a join to a key that has no gaps is counted exactly" {
  expect numbers(ask(shop(), "orders customers", on_customer)) == (5000, 5000, 5000)
  expect numbers(ask(shop(), "orders customers", on_customer, [equals("0.state", 0)]))
    == (1000, 1000, 1000)
  expect numbers(ask(shop(), "orders customers", on_customer, [compare("1.id", :less, 15)]))
    == (75, 75, 75)
}

test "a filter on the key's table costs the lower bound only the rows that it could remove" {
  given = ask(shop(), "orders customers", on_customer, [compare("1.region", :not_equal, 2)])
  expect numbers(given) == (3750, 3750, 3750)
}

test "a cross product's size is exact" {
  expect numbers(ask(shop(), "orders customers", [], [equals("1.region", 2)]))
    == (1_250_000, 1_250_000, 1_250_000)
}

test "ranges that contradict each other through a join give exactly zero rows" {
  low: Condition = :either(
    :both(equals("0.customer", 1), equals("0.state", 1)),
    :both(equals("0.customer", 2), equals("0.state", 2)),
  )
  expect ask(shop(), "orders customers", on_customer, [low, compare("1.id", :greater, 2)])
    == answer.no_rows()
}

// A file of this many rows would take too long to read, so the summary is made by hand.
test "a count can be too large for 64 bits" {
  var tables = Tables()
  tables["t"] = summary.Summary(
    summary.max_rows,
    proof_only(range_list(0, summary.max_rows).map(_ => Record {})),
  )
  given = ask(Catalog(tables), "t ".repeat(32))
  size = answer.whole(summary.max_rows).pow(32)
  expect [given.lower, given.estimate, given.upper] == [size, size, size]
}
