import random { Rng }
import ./answer { Answer, whole }
import ./condition { Column, Condition }
import ./estimator
import ./model { World }
import ./query { Query, Scan }
import ./samples { column, joins, pick }

// Each level has conditions on any columns, and at most one more level, so no two alternatives that
// stand side by side share a column.
fn random_levels(edit rng: Rng, columns: [Column], depth: Size) -> Condition {
  var written = samples.random_condition(edit rng, columns, 4, 0)
  for level in 0..depth {
    added = samples.random_condition(edit rng, columns, 4, 0)
    written = if (level + rng.below(2)) % 2 == 0 {
      :either(added, written)
    } else {
      :both(added, written)
    }
  }

  written
}

// `r` may be joined to `s` and to `t` by one of its columns, and the conditions are on any of them.
fn random_query(edit rng: Rng) -> Query {
  var asked = Query { scans: [Scan { alias: 0, table_name: "r" }] }
  var columns = ["0.a", "0.b"].map(column)
  on = pick<Str>(edit rng, ["0.a", "0.b"])
  for (alias, table_name, own) in [(1, "s", "1.a 1.b"), (2, "t", "2.a")] {
    if rng.below(2) == 0 { continue }
    asked.scans.push(Scan { alias: u8(alias), table_name })
    asked.equalities.push(joins(on, "{alias}.a"))
    columns.extend(own.words().map(column))
  }

  asked.conditions.push(random_levels(edit rng, columns, 1 + rng.below(5)))
  asked
}

test "nested alternatives get the true count if the columns are independent" (seed: u32) {
  var rng = random.new(seed)
  world = model.independent_world(edit rng)
  for _ in 0..10 {
    asked = random_query(edit rng)
    given = estimator.estimate(world.catalog, asked)
    rows = world.true_count(asked)

    // An estimate is only 0 if its upper bound is.
    expect given.estimate == whole(rows) or (rows == 0 and given.estimate == whole(1))

    // No column is named as independent of itself. But a link's also stand for reaching a row.
    if asked.scans.any(scan => world.catalog.links.any(each => each.target == scan.table_name)) {
      continue
    }

    for each in given.assumptions {
      expect Set.of(each.parts.flatten()).size == each.parts.flatten().size
    }
  }
}
