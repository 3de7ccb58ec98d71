import random { Rng }
import ./answer { Answer }
import ./condition { Column }
import ./estimator
import ./link { Link }
import ./model { World }
import ./query { Equality, Query, Scan }
import ./samples { pick }

// A star that's being built. A scan's alias is its position.
data Draft { asked: Query, depths: List<Int> = [0] }

fn Draft.new(root: Text) -> Draft {
  Draft { asked: Query { scans: [Scan { alias: 0, table_name: root }] } }
}

fn Draft.follow(edit self, parent: Size, followed: Link) {
  alias = u8(@depths.size)
  @depths.push(@depths[parent] + 1)
  @asked.scans.push(Scan { alias, table_name: followed.target })
  @asked.equalities.push(Equality {
    left: Column { alias: u8(parent), name: followed.column },
    right: Column { alias, name: followed.key },
  })
}

// Follows one of the links from this scan, if it can.
fn Draft.extend(edit self, edit rng: Rng, parent: Size, links: [Link]) {
  ways = links.filter(each => each.table_name == @asked.scans[parent].table_name)
  if @depths[parent] < 4 and rng.choice(ways) is some(way) { @follow(parent, way) }
}

fn is_always_matched(world: World, declared: Link) -> Bool {
  var draft = Draft(declared.table_name)
  rows = world.true_count(draft.asked)
  draft.follow(0, declared)
  world.true_count(draft.asked) == rows
}

test "a chain with conditions on one known column is exact, also beside links that always match" (
  seed: u32,
) {
  var rng = random.new(seed)
  world = model.random_world(edit rng, has_links: true)
  complete = world.catalog.links.filter(each => is_always_matched(world, each))
  for _ in 0..20 {
    var draft = Draft(pick(edit rng, model.table_names))
    for _ in 0..1 + rng.below(4) {
      draft.extend(edit rng, draft.depths.size - 1, world.catalog.links)
    }

    known = world.known_columns(draft.asked.scans[draft.depths.size - 1])
    if rng.below(4) > 0 and rng.choice(known) is some(column) {
      draft.asked.conditions.push(samples.random_condition(edit rng, [column], model.limit, 2))
    }

    for _ in 0..rng.below(4) {
      draft.extend(edit rng, rng.below(draft.depths.size), complete)
    }

    given = estimator.estimate(world.catalog, draft.asked)
    rows = whole(world.true_count(draft.asked))
    expect (given.lower, given.upper) == (rows, rows)
  }
}
