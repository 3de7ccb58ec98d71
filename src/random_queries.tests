// Random queries on the model's tables.
import random { Rng }
import ./condition { Column }
import ./link { Link }
import ./model { World }
import ./query { Equality, Query, Scan }
import ./samples { pick }

// Adds a scan that a link leads to, or now and then one that it leads from, if there's such a link.
fn join_by_link(edit rng: Rng, edit asked: Query, links: [Link], alias: u8) {
  earlier = pick(edit rng, asked.scans)
  turned = links.map(each => Link {
    table_name: each.target,
    column: each.key,
    target: each.table_name,
    key: each.column,
  })

  ways = (if rng.below(6) == 0 { turned } else { copy links }).filter(
    each => each.table_name == earlier.table_name
  )
  way = rng.choice(ways) else return
  scan = Scan { alias, table_name: way.target }
  asked.scans.push(scan)
  asked.equalities.push(Equality {
    left: Column { alias: earlier.alias, name: way.column },
    right: Column { alias, name: way.key },
  })

  if rng.below(3) == 0 {
    asked.conditions.push(
      samples.random_condition(edit rng, model.columns_of([scan]), model.limit, rng.below(3))
    )
  }
}

// Most scans are joined to an earlier one, and most conditions are about one scan, as in real
// queries. The rest make cross products, cycles and conditions on several scans.
pub fn random_query(edit rng: Rng, links: [Link]) -> Query {
  var asked = Query {}
  for alias in 0..1 + rng.below(if links.is_empty() { 3 } else { 2 }) {
    earlier = model.columns_of(asked.scans)
    scan = Scan { alias: u8(alias * 100), table_name: pick(edit rng, model.table_names) }
    asked.scans.push(scan)
    own = model.columns_of([scan])
    if alias > 0 and rng.below(6) > 0 {
      asked.equalities.push(Equality { left: pick(edit rng, earlier), right: pick(edit rng, own) })
    }

    if rng.below(2) == 0 {
      asked.conditions.push(samples.random_condition(edit rng, own, model.limit, rng.below(4)))
    }
  }

  for number in 0..rng.below(6) {
    join_by_link(edit rng, edit asked, links, u8(250 - number * 41))
  }

  // Some joins are on a second column too, which may be in a pair with the first.
  if rng.below(4) == 0 {
    name = pick<Text>(edit rng, ["b", "c"])
    seconds = asked.equalities.filter(_ => rng.below(3) > 0).map(each => Equality {
      left: Column { alias: each.left.alias, name },
      right: Column { alias: each.right.alias, name },
    })

    asked.equalities.append(seconds)
  }

  columns = model.columns_of(asked.scans)
  while rng.below(4) == 0 {
    asked.equalities.push(Equality {
      left: pick(edit rng, columns),
      right: pick(edit rng, columns),
    })
  }

  while rng.below(4) == 0 {
    asked.conditions.push(samples.random_condition(edit rng, columns, model.limit, 3))
  }

  asked
}

// Asks several queries of a random world that has no links, and of one that has some.
pub fn try_queries(seed: u32, check: fn(edit Rng, World, Query)) {
  var rng = random.new(seed)
  for has_links in [false, true] {
    world = model.random_world(edit rng, has_links)
    for _ in 0..20 {
      asked = random_query(edit rng, world.catalog.links)
      check(edit rng, world, asked)
    }
  }
}
