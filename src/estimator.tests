import random { Rng }
import ./condition { Condition }
import ./link { Link }
import ./load
import ./model { World }
import ./query { Equality, Scan }
import ./row { Record }
import ./samples { assumption_of, column, compare, equals, joins, pick }
import ./summary { Tables }
import ./value

fn numbers(given: Answer) -> (Int, Int, Int) {
  counts = [given.lower, given.estimate, given.upper].map(n => "{n}".to_int() else panic("too big"))
  (counts[0], counts[1], counts[2])
}

// Adds a scan that a link leads to, or now and then one that it leads from, if there's such a link.
fn join_by_link(edit rng: Rng, edit asked: Query, links: [Link], alias: u8) {
  earlier = pick(edit rng, asked.scans)
  turned = links.map(each => Link {
    table_name: each.target,
    column: each.key,
    target: each.table_name,
    key: each.column,
  })

  ways = (if rng.below(6) == 0 { turned } else { copy links }).filter(
    each => each.table_name == earlier.table_name
  )
  way = rng.choice(ways) else return
  scan = Scan { alias, table_name: way.target }
  asked.scans.push(scan)
  asked.equalities.push(Equality {
    left: Column { alias: earlier.alias, name: way.column },
    right: Column { alias, name: way.key },
  })

  if rng.below(3) == 0 {
    asked.conditions.push(
      samples.random_condition(edit rng, model.columns_of([scan]), model.limit, rng.below(3))
    )
  }
}

// Most scans are joined to an earlier one, and most conditions are about one scan, as in real
// queries. The rest make cross products, cycles and conditions on several scans.
fn random_query(edit rng: Rng, links: [Link]) -> Query {
  var asked = Query {}
  for alias in 0..1 + rng.below(if links.is_empty() { 3 } else { 2 }) {
    earlier = model.columns_of(asked.scans)
    scan = Scan { alias: u8(alias * 100), table_name: pick(edit rng, model.table_names) }
    asked.scans.push(scan)
    own = model.columns_of([scan])
    if alias > 0 and rng.below(6) > 0 {
      asked.equalities.push(Equality { left: pick(edit rng, earlier), right: pick(edit rng, own) })
    }

    if rng.below(2) == 0 {
      asked.conditions.push(samples.random_condition(edit rng, own, model.limit, rng.below(4)))
    }
  }

  for number in 0..rng.below(6) {
    join_by_link(edit rng, edit asked, links, u8(250 - number * 41))
  }

  // Some joins are on a second column too, which may be in a pair with the first.
  if rng.below(4) == 0 {
    name = pick<Text>(edit rng, ["b", "c"])
    seconds = asked.equalities.filter(_ => rng.below(3) > 0).map(each => Equality {
      left: Column { alias: each.left.alias, name },
      right: Column { alias: each.right.alias, name },
    })

    asked.equalities.append(seconds)
  }

  columns = model.columns_of(asked.scans)
  while rng.below(4) == 0 {
    asked.equalities.push(Equality {
      left: pick(edit rng, columns),
      right: pick(edit rng, columns),
    })
  }

  while rng.below(4) == 0 {
    asked.conditions.push(samples.random_condition(edit rng, columns, model.limit, 3))
  }

  asked
}

// Asks several queries of a random world that has no links, and of one that has some.
fn try_queries(seed: u32, check: fn(edit Rng, World, Query)) {
  var rng = random.new(seed)
  for has_links in [false, true] {
    world = model.random_world(edit rng, has_links)
    for _ in 0..20 {
      asked = random_query(edit rng, world.catalog.links)
      check(edit rng, world, asked)
    }
  }
}

fn answer_in(world: World, asked: Query) -> Answer {
  estimate(world.catalog, asked) catch refusal { panic("refused: {refusal}") }
}

test "the true count and the estimate are within the bounds" (seed: u32) {
  try_queries(seed, (_, world, asked) => {
    (lower, guess, upper) = numbers(answer_in(world, asked))
    expect lower <= world.true_count(asked) <= upper
    expect lower <= guess <= upper
  })
}

test "an estimate that names no assumption is the true count" (seed: u32) {
  try_queries(seed, (_, world, asked) => {
    given = answer_in(world, asked)
    if given.assumptions.is_empty() { expect numbers(given).1 == world.true_count(asked) }
  })
}

// Keeps the numbers in order, and leaves gaps between them that differ with the layout.
fn spaced(number: Int, layout: Int) -> Int { number * 1000 + (number + 2).pow(3) * layout % 900 }

fn renumbered(written: Condition, renumber: fn(Text, Int) -> Int) -> Condition {
  match written {
    :compare(on, operator, literal) =>
      :compare(on, operator, value.of_number(renumber(on.name, number_in(literal))))
    :one_of(on, literals) =>
      :one_of(on, literals.map(each => value.of_number(renumber(on.name, number_in(each)))))
    :is_null(_) => written
    :negation(inner) => :negation(renumbered(inner, renumber))
    :both(a, b) => :both(renumbered(a, renumber), renumbered(b, renumber))
    :either(a, b) => :either(renumbered(a, renumber), renumbered(b, renumber))
  }
}

fn number_in(literal: Literal) -> Int {
  List.filled_by(model.limit + 2, i => i - 1).first_where(n => value.of_number(n) == literal)
    else panic("it's from a random condition")
}

test "an estimate that changes with the gaps between a column's values names its spread" (
  seed: u32,
) {
  var rng = random.new(seed)
  moved = pick<Str>(edit rng, ["a", "b", "c", "abc"])
  drawn = model.random_world(edit rng, has_links: rng.below(2) == 0)

  // Columns that are joined have to move together.
  world = drawn.with_links(
    drawn.catalog.links.filter(each => moved.contains(each.column) == moved.contains(each.key))
  )
  layouts = [37, 611].map(layout => Map.of(["a", "b", "c"], name => {
    (Text(name), if moved.contains(name) { layout } else { 0 })
  }))

  worlds = layouts.map(layout => world.renumbered((name, n) => spaced(n, layout[name])))
  for _ in 0..40 {
    var asked = random_query(edit rng, world.catalog.links)
    asked.equalities.retain(
      each => moved.contains(each.left.name) == moved.contains(each.right.name)
    )
    [one, other] = [0, 1].map(at => answer_in(worlds[at], Query {
      ..asked,
      conditions: asked.conditions.map(
        each => renumbered(each, (name, n) => spaced(n, layouts[at][name]))
      ),
    })) else panic("there are two")

    if (one.lower, one.upper) != (other.lower, other.upper) { continue }
    spreads = one.assumptions.filter(each => each.kind == :even_spread)
    expect one.estimate == other.estimate
      or spreads.any(each => moved.contains(each.parts[0][0].name))
  }
}

test "a column whose order changes the true count is in a pair, or is named as independent" (
  seed: u32,
) {
  var rng = random.new(seed)
  world = model.random_world(edit rng)
  moved = pick<Text>(edit rng, ["a", "b", "c"])
  other = world.shuffled(edit rng, moved)
  paired =
    world.catalog.tables.filter((_, table) => table.pairs.any(each => each.has(column(moved))))
  for _ in 0..40 {
    asked = random_query(edit rng, [])
    if asked.scans.any(scan => paired.has(scan.table_name)) { continue }
    named = answer_in(world, asked).assumptions
      .filter(each => each.kind is :independent_conditions | :independent_keys)
      .flat_map(each => each.parts.flatten())
    expect world.true_count(asked) == other.true_count(asked)
      or named.any(each => each.name == moved)
  }
}

test "reordering or repeating conditions never changes the answer" (seed: u32) {
  try_queries(seed, (rng, world, asked) => {
    var other = copy asked
    other.conditions.append(asked.conditions.filter(_ => rng.below(2) == 0))
    other.conditions = other.conditions.map(each => samples.rearranged(edit rng, each))
    rng.shuffle(edit other.conditions)
    for each in asked.equalities {
      if rng.below(2) == 0 {
        other.equalities.push(Equality { left: each.right, right: each.left })
      }
    }

    rng.shuffle(edit other.equalities)
    rng.shuffle(edit other.scans)
    expect answer_in(world, other) == answer_in(world, asked)
  })
}

test "reordering or repeating links never changes the answer" (seed: u32) {
  var rng = random.new(seed)
  world = model.random_world(edit rng, has_links: true)
  var links = world.catalog.links + world.catalog.links.filter(_ => rng.below(2) == 0)
  rng.shuffle(edit links)
  other = world.with_links(links)
  for _ in 0..20 {
    asked = random_query(edit rng, links)
    expect answer_in(other, asked) == answer_in(world, asked)
  }
}

fn follows(asked: Query, declared: Link) -> Bool {
  join_classes.of(asked.equalities).any(class => {
    named = asked.scans.flat_map(
      scan => class
        .filter(each => each.alias == scan.alias)
        .map(each => "{scan.table_name}:{each.name}")
    )
    declared.spelled().split('=').all(side => named.has(side))
  })
}

test "links widen no bound, and change nothing for a query that follows none" (seed: u32) {
  try_queries(seed, (_, world, asked) => {
    (linked, plain) = (answer_in(world, asked), answer_in(world.with_links([]), asked))
    expect numbers(plain).0 <= numbers(linked).0 and numbers(linked).2 <= numbers(plain).2
    if not world.catalog.links.any(each => follows(asked, each)) { expect linked == plain }
  })
}

test "assumptions are named by the query's own aliases and columns" (seed: u32) {
  try_queries(seed, (_, world, asked) => {
    named = answer_in(world, asked).assumptions.flat_map(each => each.parts.flatten())
    expect named.all(each => model.columns_of(asked.scans).has(each))
  })
}

// Joins some columns to `ids`, with or without links, in ways that neither drop nor add a row.
fn check_idle_joins(edit rng: Rng, world: World, asked: Query) {
  var joined = copy asked, links = List<Link>()
  for at, on in model.columns_of(asked.scans) {
    scan = asked.scans.first_where(each => each.alias == on.alias) else panic("it's scanned")
    if rng.below(3) > 0
        or world.true_count(Query { scans: [scan], conditions: [:is_null(on)] }) > 0 {
      continue
    }

    key = Column { alias: u8(10 + at), name: "a" }
    joined.scans.push(Scan { alias: key.alias, table_name: "ids" })
    joined.equalities.push(Equality { left: on, right: key })
    if rng.below(2) == 0 {
      links.push(Link { table_name: scan.table_name, column: on.name, target: "ids", key: "a" })
    }
  }

  // A cross product makes the estimates large enough that rounding hides little.
  scale = Scan { alias: 200, table_name: "ids" }
  linked = world.with_ids(links)
  before = numbers(answer_in(linked, Query { ..asked, scans: asked.scans + [scale] }))
  after = numbers(answer_in(linked, Query { ..joined, scans: joined.scans + [scale] }))

  // The two have different bounds, and either estimate may have been moved to one of its own.
  (lower, upper) = (max(before.0, after.0), min(before.2, after.2))
  expect (before.1.clamp(lower, upper) - after.1.clamp(lower, upper)).abs() <= 1
}

// Each is on a column of its own, and leaves out some of the scan's rows.
fn narrowing_conditions(edit rng: Rng, world: World, scan: Scan) -> List<Condition> {
  rows = world.true_count(Query { scans: [scan] })
  model.columns_of([scan])
    .map(on => samples.random_condition(edit rng, [on], model.limit, 0))
    .filter(each => 0 < world.true_count(Query { scans: [scan], conditions: [each] }) < rows)
}

test "joins that neither drop nor add a row leave a filter's estimate as it was" (seed: u32) {
  var rng = random.new(seed)
  world = model.random_world(edit rng)
  for _ in 0..10 {
    scan = Scan { alias: 0, table_name: pick(edit rng, model.table_names) }
    conditions = narrowing_conditions(edit rng, world, scan)
    check_idle_joins(edit rng, world, Query { scans: [scan], conditions })
  }
}

test "contradictory ranges give exactly zero rows, whatever else is asked" (seed: u32) {
  try_queries(seed, (rng, world, asked) => {
    on = pick(edit rng, model.columns_of(asked.scans))
    edge = rng.below(model.limit)
    var other = copy asked
    other.conditions.push(:compare(on, :greater, value.of_number(edge)))
    other.conditions.push(:compare(on, :less, value.of_number(edge + 1 - rng.below(3))))
    rng.shuffle(edit other.conditions)
    expect answer_in(world, other) == answer.no_rows()
  })
}

test "alternatives whose ranges contradict each other give exactly zero rows" (seed: u32) {
  var rng = random.new(seed)
  low: Condition =
    :either(:both(compare("a", :less, 2), equals("b", 1)), :both(equals("a", 3), equals("c", 1)))
  high: Condition =
    :either(:both(compare("a", :greater, 3), equals("b", 1)), :both(equals("a", 2), equals("c", 1)))
  asked = Query { scans: [Scan { alias: 0, table_name: "r" }], conditions: [low, high] }
  expect answer_in(model.random_world(edit rng), asked) == answer.no_rows()
}

// Each scan is of a table that has every combination of a, b and c from 0 to 9. Its `id` has gaps.
fn ask_cube(scans: Size, equalities: [Equality], conditions: [Condition]) -> Answer {
  lines = List.filled_by(1000, i => "{i / 100},{i / 10 % 10},{i % 10},{i * 10}\n").join("")
  var tables = Tables()
  tables["cube"] = load.summarize("a,b,c,id\n{lines}") catch e { panic("{e}") }
  asked = Query {
    scans: List.filled_by(scans, i => Scan { alias: u8(i), table_name: "cube" }),
    conditions,
    equalities,
  }

  estimate(Catalog(tables), asked) catch e { panic("refused: {e}") }
}

test "alternatives that each contradict a different join give exactly zero rows" {
  on_a: Condition = :both(compare("0.a", :less, 3), compare("1.a", :greater, 5))
  on_b: Condition = :both(compare("0.b", :less, 3), compare("1.b", :greater, 5))
  expect ask_cube(2, [joins("0.a", "1.a"), joins("0.b", "1.b")], [:either(on_a, on_b)])
    == answer.no_rows()
}

test "a chain of alternatives that ends in a contradiction gives exactly zero rows" {
  conditions: List<Condition> = [
    compare("a", :less, 3),
    :either(compare("a", :greater, 5), compare("b", :less, 3)),
    :either(compare("b", :greater, 5), compare("c", :less, 3)),
    :either(compare("b", :greater, 5), compare("c", :greater, 5)),
  ]

  expect ask_cube(1, [], conditions) == answer.no_rows()
}

// The claim on contradictions leaves these out, since a value of the other kind would pass.
test "a range beyond all the values of a column's kind gives exactly zero rows" {
  lines = List.filled_by(300, i => "{Int.max_value() - i * 2},\"{"x".repeat(i)}\"\n").join("")
  var tables = Tables()
  tables["t"] = load.summarize("number,text\n{lines}")
  beyond = each(
    compare("number", :greater, Int.max_value()),
    Condition.compare(column("text"), :less, value.of_text("")),
  )

  asked = Query { scans: [Scan { alias: 0, table_name: "t" }], conditions: [beyond] }
  expect estimate(Catalog(tables), asked) == answer.no_rows()
}

// 1,000 customers in 4 regions, and 5,000 orders, of which one in five is open. It scans the orders
// as alias 0, and the customers as alias 1.
fn ask_shop(equalities: [Equality], conditions: [Condition] = []) -> Answer {
  customers = List.filled_by(1000, i => "{i},{i % 4}\n").join("")
  orders = List.filled_by(5000, i => "{i % 1000},{i / 1000}\n").join("")
  var tables = Tables()
  tables["customers"] = load.summarize("id,region\n{customers}") catch e { panic("{e}") }
  tables["orders"] = load.summarize("customer,state\n{orders}") catch e { panic("{e}") }
  scans = [Scan { alias: 0, table_name: "orders" }, Scan { alias: 1, table_name: "customers" }]
  estimate(Catalog(tables), Query { scans, conditions, equalities }) catch e {
    panic("refused: {e}")
  }
}

test "a filtered join names the columns that it takes to be unrelated to its keys" {
  given = ask_shop([joins("0.customer", "1.id")], [equals("0.state", 0), equals("1.region", 2)])
  expect numbers(given) == (0, 250, 1000)
  expect given.assumptions == [
    assumption_of(:matching_keys, ["0.customer", "1.id"]),
    assumption_of(:independent_keys, ["0.customer", "0.state"]),
    assumption_of(:independent_keys, ["1.id", "1.region"]),
  ]
}

test "a condition on two scans is taken to be independent of the join" {
  given =
    ask_shop([joins("0.customer", "1.id")], [:either(equals("0.state", 0), equals("1.region", 2))])
  expect numbers(given).1 == 2000
  expect given.assumptions == [
    assumption_of(:matching_keys, ["0.customer", "1.id"]),
    assumption_of(:independent_conditions, ["0.state", "1.region"]),
    assumption_of(:independent_conditions, ["0.customer 1.id", "0.state 1.region"]),
  ]
}

test "a key is taken to be unrelated to alternatives, and to a test that may leave out no rows" {
  given = ask_cube(
    2,
    [joins("0.a", "1.a")],
    [:either(equals("0.b", 1), equals("0.c", 1)), compare("1.id", :not_equal, 55)],
  )
  expect given.assumptions.filter(each => each.kind == :independent_keys) == [
    assumption_of(:independent_keys, ["0.a", "0.b 0.c"]),
    assumption_of(:independent_keys, ["1.a", "1.id"]),
  ]
}

test "each level of a condition on two scans names its own parts" {
  given = ask_cube(2, [], [:either(equals("0.a", 1), :both(equals("0.b", 1), equals("1.c", 1)))])
  expect given.assumptions == [
    assumption_of(:independent_conditions, ["0.b", "1.c"]),
    assumption_of(:independent_conditions, ["0.a", "0.b 1.c"]),
  ]
}

test "a value that every alternative asks for limits the upper bound" {
  with_b: Condition = :both(equals("a", 1), compare("b", :less, 8))
  with_c: Condition = :both(equals("a", 1), compare("c", :less, 8))
  expect numbers(ask_cube(1, [], [:either(with_b, with_c)])).2 == 100
}

test "a join to a key that has no gaps is counted exactly" {
  on_customer = [joins("0.customer", "1.id")]
  expect numbers(ask_shop(on_customer)) == (5000, 5000, 5000)
  expect numbers(ask_shop(on_customer, [equals("0.state", 0)])) == (1000, 1000, 1000)
  expect numbers(ask_shop(on_customer, [compare("1.id", :less, 15)])) == (75, 75, 75)
}

test "a filter on the key's table costs the lower bound only the rows that it could remove" {
  given = ask_shop([joins("0.customer", "1.id")], [compare("1.region", :not_equal, 2)])
  expect numbers(given) == (3750, 3750, 3750)
}

test "a cross product's size is exact" {
  expect numbers(ask_shop([], [equals("1.region", 2)])) == (1_250_000, 1_250_000, 1_250_000)
}

test "ranges that contradict each other through a join give exactly zero rows" {
  low: Condition = :either(
    :both(equals("0.customer", 1), equals("0.state", 1)),
    :both(equals("0.customer", 2), equals("0.state", 2)),
  )
  expect ask_shop([joins("0.customer", "1.id")], [low, compare("1.id", :greater, 2)])
    == answer.no_rows()
}

test "a count can be too large for 64 bits" {
  var tables = Tables()
  tables["t"] = summary.Summary(
    summary.max_rows,
    proof_only(range_list(0, summary.max_rows).map(_ => Record {})),
  )
  given = estimate(Catalog(tables), Query {
    scans: List.filled_by(32, i => Scan { alias: u8(i), table_name: "t" }),
  })

  size = answer.whole(summary.max_rows).pow(32)
  expect [given.lower, given.estimate, given.upper] == [size, size, size]
}

// Each of 500 parts has 4 of the 50 suppliers, and each such offer has been ordered 3 times.
fn ask_offers(choices: [load.PairChoice]) -> Answer {
  offers = List.filled_by(2000, i => "{i / 4},{i % 50}\n").join("")
  var tables = Tables()
  for (name, times) in [("offers", 1), ("orders", 3)] {
    tables[name] = load.summarize("part,supplier\n{offers.repeat(times)}", choices) catch e {
      panic("{e}")
    }
  }

  scans = [Scan { alias: 0, table_name: "orders" }, Scan { alias: 1, table_name: "offers" }]
  equalities = [joins("0.part", "1.part"), joins("0.supplier", "1.supplier")]
  estimate(Catalog(tables), Query { scans, equalities }) catch e { panic("refused: {e}") }
}

test "a selected pair makes one key of the two columns that a join is on" {
  apart = ask_offers([])
  expect numbers(apart) == (0, 480, 24_000)
  expect apart.assumptions.has(assumption_of(:independent_keys, ["0.part", "0.supplier"]))

  together = ask_offers([load.PairChoice { table_name: "", first: "supplier", second: "part" }])
  expect numbers(together) == (0, 6000, 6000)
  expect together.assumptions
    == [assumption_of(:matching_keys, ["0.part 0.supplier", "1.part 1.supplier"])]
}

// Each of two scans is of a table that has every combination of a, b, c and d from 0 to 2.
fn ask_grid(pairs: [(Text, Text)], equalities: [Equality]) -> Answer {
  lines = List.filled_by(81, i => "{i / 27},{i / 9 % 3},{i / 3 % 3},{i % 3}\n").join("")
  choices = pairs.map(((first, second)) => load.PairChoice { table_name: "grid", first, second })
  var tables = Tables()
  tables["grid"] = load.summarize("a,b,c,d\n{lines}", choices) catch e { panic("{e}") }
  scans = List.filled_by(2, i => Scan { alias: u8(i), table_name: "grid" })
  estimate(Catalog(tables), Query { scans, equalities }) catch e { panic("refused: {e}") }
}

test "two pairs that are matched within one scan are named by their own columns" {
  given = ask_grid([("a", "d"), ("b", "c")], [joins("a", "b"), joins("c", "d")])
  expect given.assumptions == [
    assumption_of(:matching_keys, ["a d", "b c"]),
    assumption_of(:independent_keys, ["a d", "b c"]),
  ]
}

test "a scan's join columns are named as independent, unless they're a selected pair" (seed: u32) {
  var rng = random.new(seed)
  var names: List<Text> = ["a", "b", "c", "d"]
  pairs = names
    .flat_map(first => names.map(second => (copy first, copy second)))
    .filter(((first, second)) => first != second and rng.below(4) == 0)

  // There are two classes, and each scan has the same columns in them.
  rng.shuffle(edit names)
  var equalities = names.map(name => joins("0.{name}", "1.{name}"))
  for name in names[2..] { equalities.push(joins(name, pick(edit rng, names[..2]))) }

  named = ask_grid(pairs, equalities).assumptions.filter(each => each.kind == :independent_keys)
  expect named.size == 2
  for each in named {
    expect each.parts.flatten().map(key => copy key.name).sorted() == names.sorted()
    for part in each.parts {
      if part is [one, other] {
        expect pairs.has((one.name, other.name)) or pairs.has((other.name, one.name))
      }
    }
  }
}
