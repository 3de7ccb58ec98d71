import ./answer
import ./condition { Condition }
import ./fixtures { ask, catalog_of, numbers, table_of }
import ./samples { assumption_of, column, compare, equals, joins }

// A tenth of the 1,000 customers are in tier 0, and they have half of the 6,000 orders. Those in
// tier 2 have none. Two in three orders are closed, and only those have a courier.
fn shop(pairs: [Text] = []) -> Catalog {
  customers = table_of("customers", "id,tier,zone", 1000, i => {
    tier = if i % 10 == 0 { 0 } else { 1 + i % 2 }
    "{i * 3},{tier},{i / 100}"
  })

  orders = table_of("orders", "customer,state,courier,clerk,zone", 6000, i => {
    customer = if i < 3000 { i % 100 * 10 } else { i % 100 * 10 + 2 + i / 100 % 4 * 2 }
    courier = if i % 3 == 0 { "" } else { "{i % 7 * 2}" }
    "{customer * 3},{i % 3},{courier},{i % 11},{customer / 100}"
  })

  staff = table_of("staff", "id,zone", 20, i => "{i},{i / 10}")
  catalog_of([customers, orders, staff], pairs, [
    "orders:customer=customers:id", "orders:courier=staff:id",
  ])
}

const by_customer = joins("0.customer", "1.id")

test "conditions on different scans are independent among the root's rows" {
  given =
    ask(shop(), "orders customers", [by_customer], [equals("0.state", 0), equals("1.tier", 0)])
  expect given.estimate == answer.whole(1000)
  expect given.assumptions == [assumption_of(:independent_conditions, ["0.state", "1.tier"])]
}

test "reaching a row is one more condition, which is named by the link's columns" {
  given = ask(
    shop(),
    "orders customers staff",
    [by_customer, joins("0.courier", "2.id")],
    [equals("1.tier", 0)],
  )
  expect given.estimate == answer.whole(2000)
  expect given.assumptions == [assumption_of(:independent_conditions, ["1.tier", "0.courier 2.id"])]
}

test "a condition on a link's columns counts once, whichever of them it's written on" {
  sides =
    each("0.customer", "1.id", "0.customer 1.id").words().map(side => compare(side, :less, 1500))
  given = ask(shop(), "orders customers", [by_customer], sides + [equals("0.state", 0)])
  expect given.estimate == answer.whole(1000)
  expect given.assumptions.has(assumption_of(:independent_conditions, [
    "0.customer 1.id", "0.state",
  ]))
}

test "alternatives on two scans go by the root's rows too" {
  given = ask(
    shop(),
    "orders customers",
    [by_customer],
    [:either(equals("0.state", 0), equals("1.tier", 0))],
  )
  expect given.estimate == answer.whole(4000)
  expect given.assumptions == [assumption_of(:independent_conditions, ["0.state", "1.tier"])]
}

test "a star's alternatives are bounded as one table's are" {
  either: Condition = :either(equals("0.state", 0), equals("1.tier", 0))
  given = ask(shop(), "orders customers", [by_customer], [either])
  expect (given.lower, given.upper) == (answer.whole(3000), answer.whole(5000))
}

test "an undeclared join builds on a star, and its key is unrelated to the star's conditions" {
  equalities = [by_customer, joins("0.clerk", "2.id")]
  given = ask(shop(), "orders customers staff", equalities, [equals("1.tier", 0)])
  expect given.estimate == answer.whole(3000)
  expect given.assumptions == [assumption_of(:independent_keys, ["0.clerk", "1.tier"])]
  expect ask(shop(), "orders customers staff", equalities, [equals("1.tier", 2)])
    == answer.no_rows()
}

test "an undeclared join on a linked table goes by the rows that are reached" {
  given = ask(shop(), "orders customers staff", [by_customer, joins("1.tier", "2.zone")], [])
  expect given.estimate == answer.whole(60_000) and given.assumptions.is_empty()
}

const by_courier = joins("0.courier", "1.id")

test "a selected pair counts a condition on a link's column, on either side of the link" {
  (early, first_zones) =
    (compare(each("0.customer", "1.id"), :less, 1500), compare("0.zone", :less, 5))
  by_orders =
    ask(shop(["orders:customer,zone"]), "orders customers", [by_customer], [early, first_zones])
  by_customers = ask(
    shop(["customers:id,zone"]),
    "orders customers",
    [by_customer],
    [early, compare("1.zone", :less, 5)],
  )
  for given in [by_orders, by_customers] {
    expect (given.lower, given.upper) == (answer.whole(3000), answer.whole(3000))
  }
}

test "a selected pair still sees what goes with reaching nothing" {
  conditions = [equals("0.state", 1), equals("1.zone", 0)]
  given = ask(shop(["orders:courier,state"]), "orders staff", [by_courier], conditions)
  expect given.estimate == answer.whole(1429)
}

test "a join's column doesn't take a column from a pair of conditions" {
  pairs: List<Text> = ["orders:courier,zone", "orders:customer,zone"]
  conditions = [compare("0.customer", :less, 1500), compare("0.zone", :less, 5)]
  expect ask(shop(pairs), "orders staff", [by_courier], conditions).estimate == answer.whole(2000)
}

test "a condition counts once if several links share its column" {
  given = ask(
    shop(),
    "orders staff staff",
    [by_courier, joins("0.courier", "2.id")],
    [compare("2.id", :less, 7), equals("0.zone", 0)],
  )
  expect given.estimate == answer.whole(229)
}

test "selected pairs still make one key of two columns if one of them is a link" {
  pairs: List<Text> = ["orders:customer,zone", "customers:id,zone"]
  equalities = [by_customer, joins("0.zone", "1.zone")]
  given = ask(shop(pairs), "orders customers", equalities, [equals("1.tier", 0)])
  expect answer.whole(2900).compare(given.estimate) <= 0
    and given.estimate.compare(answer.whole(3000)) <= 0
  expect given.assumptions.has(assumption_of(:matching_keys, ["0.customer 0.zone", "1.id 1.zone"]))
}

test "links that share a column don't take a column from a pair of conditions" {
  tables = [
    table_of("orders", "customer", 1000, i => "{i % 100}"),
    table_of("customers", "id,city,state", 98, i => "{i},{i % 20},{i % 10}"),
    table_of("accounts", "id", 99, i => "{i + 1}"),
  ]

  known = catalog_of(
    tables,
    ["customers:id,city", "customers:city,state"],
    ["orders:customer=customers:id", "orders:customer=accounts:id"],
  )
  equalities = [by_customer, joins("0.customer", "2.id")]
  conditions = [equals("1.city", 7), equals("1.state", 7)]
  given = ask(known, "orders customers accounts", equalities, conditions)

  // The true count is 50, but reaching an account is taken as one more independent condition.
  expect given.estimate == answer.whole(49)
}

test "two scans that link to the same one still get the true count, but not equal bounds" {
  tables = [
    table_of("people", "id,tier", 10, i => "{i},{i / 5}"),
    table_of("buys", "customer", 200, i => "{i % 5}"),
    table_of("visits", "customer", 100, i => "{i % 10}"),
  ]

  known = catalog_of(tables, links: ["buys:customer=people:id", "visits:customer=people:id"])
  equalities = [by_customer, joins("2.customer", "1.id")]
  given = ask(known, "buys people visits", equalities, [equals("1.tier", 0)])
  expect numbers(given) == (0, 2000, 2000) and given.assumptions.is_empty()
  expect ask(known, "buys people visits", equalities, [equals("1.tier", 1)]) == answer.no_rows()
}
