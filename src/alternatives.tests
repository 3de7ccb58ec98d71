import random { Rng }
import ./answer { whole }
import ./condition { Column, Condition }
import ./estimator
import ./fixtures { ask, catalog_of, cube, numbers, table_of }
import ./model
import ./query { Equality, Query, Scan }
import ./samples { assumption_of, column, compare, equals, joins, pick }

// Each level has conditions on any columns, and at most one more level, so no two alternatives that
// stand side by side share a column.
fn random_levels(edit rng: Rng, columns: [Column], depth: Size) -> Condition {
  var written = samples.random_condition(edit rng, columns, 4, 0)
  for level in 0..depth {
    added = samples.random_condition(edit rng, columns, 4, 0)
    written = if (level + rng.below(2)) % 2 == 0 {
      :either(added, written)
    } else {
      :both(added, written)
    }
  }

  written
}

// `r` may be joined to `s` and to `t` by one of its columns, and the conditions are on any of them.
fn random_query(edit rng: Rng) -> Query {
  var asked = Query { scans: [Scan { alias: 0, table_name: "r" }] }
  var columns = ["0.a", "0.b"].map(column)
  on = pick<Str>(edit rng, ["0.a", "0.b"])
  for (alias, table_name, own) in [(1, "s", "1.a 1.b"), (2, "t", "2.a")] {
    if rng.below(2) == 0 { continue }
    asked.scans.push(Scan { alias: u8(alias), table_name })
    asked.equalities.push(joins(on, "{alias}.a"))
    columns.extend(own.words().map(column))
  }

  asked.conditions.push(random_levels(edit rng, columns, 1 + rng.below(5)))
  asked
}

test "nested alternatives get the true count if the columns are independent" (seed: u32) {
  var rng = random.new(seed)
  world = model.independent_world(edit rng)
  for _ in 0..10 {
    asked = random_query(edit rng)
    given = estimator.estimate(world.catalog, asked)
    rows = world.true_count(asked)

    // An estimate is only 0 if its upper bound is.
    expect given.estimate == whole(rows) or (rows == 0 and given.estimate == whole(1))

    // No column is named as independent of itself. But a link's also stand for reaching a row.
    if asked.scans.any(scan => world.catalog.links.any(each => each.target == scan.table_name)) {
      continue
    }

    for each in given.assumptions {
      expect Set.of(each.parts.flatten()).size == each.parts.flatten().size
    }
  }
}

test "an alternative is named as independent of the tests on other columns, and not on its own" {
  given = ask(
    catalog_of([cube()]),
    "cube",
    [],
    [compare("a", :less, 4), equals("b", 1), :either(equals("a", 0), equals("c", 0))],
  )
  expect given.assumptions == [
    assumption_of(:independent_conditions, ["a", "b"]),
    assumption_of(:independent_conditions, ["a", "c"]),
    assumption_of(:independent_conditions, ["b", "a c"]),
  ]
}

test "alternatives that share a column with each other are named as independent" {
  shared = ["b", "c"].map(other => Condition.either(equals("0.a", 0), equals(other, 0)))
  expect ask(catalog_of([cube()]), "cube cube", [joins("0.a", "1.a")], shared).assumptions
    .has(assumption_of(:independent_conditions, ["0.a 0.b 1.a", "0.a 0.c 1.a"]))
}

test "an alternative on equal columns counts as one condition" {
  given = ask(
    catalog_of([cube()]),
    "cube cube",
    [joins("0.a", "1.a")],
    [:either(compare("0.a", :less, 3), compare("1.a", :less, 2))],
  )
  expect given.estimate == whole(30_000)
  expect given.assumptions == [assumption_of(:matching_keys, ["0.a", "1.a"])]
}

test "a selected pair still counts within an alternative that's weighed" {
  known = catalog_of([table_of("t", "a,b", 100, i => "{i},{i}")], ["t:a,b"])
  either: Condition = :either(compare("a", :less, 10), compare("b", :less, 15))
  (equalities, conditions) = each<(List<Equality>, List<Condition>)>(
    ([], [compare("a", :less, 20), either]),
    ([joins("0.a", "1.a")], [compare("1.a", :less, 20), either]),
    ([joins("0.a", "1.b")], [compare("b", :less, 50), compare("a", :less, 20), either]),
  )
  tables = if equalities.is_empty() { "t" } else { "t t" }
  expect ask(known, tables, equalities, conditions).estimate == whole(15)
}

test "one value in an alternative keeps its rows, in a column that has gaps" {
  known = catalog_of([table_of("t", "a,b", 3000, i => "{i / 3 * 1000},0")])
  given =
    ask(known, "t", [], [compare("a", :less, 3500), :either(equals("a", 2000), equals("b", 1))])
  expect given.estimate == whole(3)
  expect given.assumptions.has(assumption_of(:even_spread, ["a"]))
}

test "a value that every alternative asks for limits the upper bound" {
  with_b: Condition = :both(equals("a", 1), compare("b", :less, 8))
  with_c: Condition = :both(equals("a", 1), compare("c", :less, 8))
  expect numbers(ask(catalog_of([cube()]), "cube", [], [:either(with_b, with_c)])).2 == 100
}
