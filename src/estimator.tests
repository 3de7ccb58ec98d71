// What has to hold of every answer. Each is tried on random tables and queries.
import random { Rng }
import ./condition { Condition }
import ./fixtures { numbers, query_of }
import ./link { Link }
import ./model { World }
import ./query { Equality, Scan }
import ./random_queries { random_query, try_queries }
import ./samples { column, compare, equals, pick }
import ./value

fn answer_in(world: World, asked: Query) -> Answer {
  estimate(world.catalog, asked) catch refusal { panic("refused: {refusal}") }
}

test "the true count and the estimate are within the bounds" (seed: u32) {
  try_queries(seed, (_, world, asked) => {
    (lower, guess, upper) = numbers(answer_in(world, asked))
    expect lower <= world.true_count(asked) <= upper
    expect lower <= guess <= upper
  })
}

test "an estimate that names no assumption is the true count" (seed: u32) {
  try_queries(seed, (_, world, asked) => {
    given = answer_in(world, asked)
    if given.assumptions.is_empty() { expect numbers(given).1 == world.true_count(asked) }
  })
}

// Keeps the numbers in order, and leaves gaps between them that differ with the layout.
fn spaced(number: Int, layout: Int) -> Int { number * 1000 + (number + 2).pow(3) * layout % 900 }

fn renumbered(written: Condition, renumber: fn(Text, Int) -> Int) -> Condition {
  match written {
    :compare(on, operator, literal) =>
      :compare(on, operator, value.of_number(renumber(on.name, number_in(literal))))
    :one_of(on, literals) =>
      :one_of(on, literals.map(each => value.of_number(renumber(on.name, number_in(each)))))
    :is_null(_) => written
    :negation(inner) => :negation(renumbered(inner, renumber))
    :both(a, b) => :both(renumbered(a, renumber), renumbered(b, renumber))
    :either(a, b) => :either(renumbered(a, renumber), renumbered(b, renumber))
  }
}

fn number_in(literal: Literal) -> Int {
  List.filled_by(model.limit + 2, i => i - 1).first_where(n => value.of_number(n) == literal)
    else panic("it's from a random condition")
}

test "an estimate that changes with the gaps between a column's values names its spread" (
  seed: u32,
) {
  var rng = random.new(seed)
  moved = pick<Str>(edit rng, ["a", "b", "c", "abc"])
  drawn = model.random_world(edit rng, has_links: rng.below(2) == 0)

  // Columns that are joined have to move together.
  world = drawn.with_links(
    drawn.catalog.links.filter(each => moved.contains(each.column) == moved.contains(each.key))
  )
  layouts = [37, 611].map(layout => Map.of(["a", "b", "c"], name => {
    (Text(name), if moved.contains(name) { layout } else { 0 })
  }))

  worlds = layouts.map(layout => world.renumbered((name, n) => spaced(n, layout[name])))
  for _ in 0..40 {
    var asked = random_query(edit rng, world.catalog.links)
    asked.equalities.retain(
      each => moved.contains(each.left.name) == moved.contains(each.right.name)
    )
    [one, other] = [0, 1].map(at => answer_in(worlds[at], Query {
      ..asked,
      conditions: asked.conditions.map(
        each => renumbered(each, (name, n) => spaced(n, layouts[at][name]))
      ),
    })) else panic("there are two")

    if (one.lower, one.upper) != (other.lower, other.upper) { continue }
    spreads = one.assumptions.filter(each => each.kind == :even_spread)
    expect one.estimate == other.estimate
      or spreads.any(each => moved.contains(each.parts[0][0].name))
  }
}

test "a column whose order changes the true count is in a pair, or is named as independent" (
  seed: u32,
) {
  var rng = random.new(seed)
  world = model.random_world(edit rng)
  moved = pick<Text>(edit rng, ["a", "b", "c"])
  other = world.shuffled(edit rng, moved)
  paired =
    world.catalog.tables.filter((_, table) => table.pairs.any(each => each.has(column(moved))))
  for _ in 0..40 {
    asked = random_query(edit rng, [])
    if asked.scans.any(scan => paired.has(scan.table_name)) { continue }
    named = answer_in(world, asked).assumptions
      .filter(each => each.kind is :independent_conditions | :independent_keys)
      .flat_map(each => each.parts.flatten())
    expect world.true_count(asked) == other.true_count(asked)
      or named.any(each => each.name == moved)
  }
}

test "reordering or repeating conditions never changes the answer" (seed: u32) {
  try_queries(seed, (rng, world, asked) => {
    var other = copy asked
    other.conditions.append(asked.conditions.filter(_ => rng.below(2) == 0))
    other.conditions = other.conditions.map(each => samples.rearranged(edit rng, each))
    rng.shuffle(edit other.conditions)
    for each in asked.equalities {
      if rng.below(2) == 0 {
        other.equalities.push(Equality { left: each.right, right: each.left })
      }
    }

    rng.shuffle(edit other.equalities)
    rng.shuffle(edit other.scans)
    expect answer_in(world, other) == answer_in(world, asked)
  })
}

test "reordering or repeating links never changes the answer" (seed: u32) {
  var rng = random.new(seed)
  world = model.random_world(edit rng, has_links: true)
  var links = world.catalog.links + world.catalog.links.filter(_ => rng.below(2) == 0)
  rng.shuffle(edit links)
  other = world.with_links(links)
  for _ in 0..20 {
    asked = random_query(edit rng, links)
    expect answer_in(other, asked) == answer_in(world, asked)
  }
}

fn follows(asked: Query, declared: Link) -> Bool {
  join_classes.of(asked.equalities).any(class => {
    named = asked.scans.flat_map(
      scan => class
        .filter(each => each.alias == scan.alias)
        .map(each => "{scan.table_name}:{each.name}")
    )
    declared.spelled().split('=').all(side => named.has(side))
  })
}

test "links widen no bound, and change nothing for a query that follows none" (seed: u32) {
  try_queries(seed, (_, world, asked) => {
    (linked, unlinked) = (answer_in(world, asked), answer_in(world.with_links([]), asked))
    expect numbers(unlinked).0 <= numbers(linked).0 and numbers(linked).2 <= numbers(unlinked).2
    if not world.catalog.links.any(each => follows(asked, each)) { expect linked == unlinked }
  })
}

test "assumptions are named by the query's own aliases and columns" (seed: u32) {
  try_queries(seed, (_, world, asked) => {
    named = answer_in(world, asked).assumptions.flat_map(each => each.parts.flatten())
    expect named.all(each => model.columns_of(asked.scans).has(each))
  })
}

// Joins some columns to `ids`, with or without links, in ways that neither drop nor add a row.
fn check_idle_joins(edit rng: Rng, world: World, asked: Query) {
  var joined = copy asked, links = List<Link>()
  for at, on in model.columns_of(asked.scans) {
    scan = asked.scans.first_where(each => each.alias == on.alias) else panic("it's scanned")
    if rng.below(3) > 0
        or world.true_count(Query { scans: [scan], conditions: [:is_null(on)] }) > 0 {
      continue
    }

    key = Column { alias: u8(10 + at), name: "a" }
    joined.scans.push(Scan { alias: key.alias, table_name: "ids" })
    joined.equalities.push(Equality { left: on, right: key })
    if rng.below(2) == 0 {
      links.push(Link { table_name: scan.table_name, column: on.name, target: "ids", key: "a" })
    }
  }

  // A cross product makes the estimates large enough that rounding hides little.
  scale = Scan { alias: 200, table_name: "ids" }
  linked = world.with_ids(links)
  before = numbers(answer_in(linked, Query { ..asked, scans: asked.scans + [scale] }))
  after = numbers(answer_in(linked, Query { ..joined, scans: joined.scans + [scale] }))

  // The two have different bounds, and either estimate may have been moved to one of its own.
  (lower, upper) = (max(before.0, after.0), min(before.2, after.2))
  expect (before.1.clamp(lower, upper) - after.1.clamp(lower, upper)).abs() <= 1
}

// Each is on a column of its own, and leaves out some of the scan's rows.
fn narrowing_conditions(edit rng: Rng, world: World, scan: Scan) -> List<Condition> {
  rows = world.true_count(Query { scans: [scan] })
  model.columns_of([scan])
    .map(on => samples.random_condition(edit rng, [on], model.limit, 0))
    .filter(each => 0 < world.true_count(Query { scans: [scan], conditions: [each] }) < rows)
}

test "joins that neither drop nor add a row leave a filter's estimate as it was" (seed: u32) {
  var rng = random.new(seed)
  world = model.random_world(edit rng)
  for _ in 0..10 {
    scan = Scan { alias: 0, table_name: pick(edit rng, model.table_names) }
    conditions = narrowing_conditions(edit rng, world, scan)
    check_idle_joins(edit rng, world, Query { scans: [scan], conditions })
  }
}

test "contradictory ranges give exactly zero rows, whatever else is asked" (seed: u32) {
  try_queries(seed, (rng, world, asked) => {
    on = pick(edit rng, model.columns_of(asked.scans))
    edge = rng.below(model.limit)
    var other = copy asked
    other.conditions.push(:compare(on, :greater, value.of_number(edge)))
    other.conditions.push(:compare(on, :less, value.of_number(edge + 1 - rng.below(3))))
    rng.shuffle(edit other.conditions)
    expect answer_in(world, other) == answer.no_rows()
  })
}

test "alternatives whose ranges contradict each other give exactly zero rows" (seed: u32) {
  var rng = random.new(seed)
  low: Condition =
    :either(:both(compare("a", :less, 2), equals("b", 1)), :both(equals("a", 3), equals("c", 1)))
  high: Condition =
    :either(:both(compare("a", :greater, 3), equals("b", 1)), :both(equals("a", 2), equals("c", 1)))
  asked = query_of("r", [], [low, high])
  expect answer_in(model.random_world(edit rng), asked) == answer.no_rows()
}
