// Finds the links that a query follows, and chooses some that divide its scans into stars.
import ./catalog { Catalog }
import ./condition { Column }
import ./join_classes
import ./link { Link }
import ./plan { Plan }
import ./scope { Scope }

// A link that's followed from one scan to another, which are given by their aliases.
pub data Step { parent: u8, child: u8, link: Link }

pub fn Step.column(self) -> Column { Column { alias: @parent, name: @link.column } }

pub fn Step.key(self) -> Column { Column { alias: @child, name: @link.key } }

pub spec fn Step.is_between(self, tables: Scope) -> Bool {
  tables.has_scan(@parent, @link.table_name) and tables.has_scan(@child, @link.target)
}

pub spec fn are_followed(steps: [Step], tables: Scope, simple: Plan) -> Bool {
  every step in steps {
    step.is_between(tables) and join_classes.are_together(simple.classes, step.column(), step.key())
  }
}

// Whether each step leads to a scan that hasn't been met before.
pub spec fn are_in_order(steps: [Step]) -> Bool {
  every j, step in steps {
    step.child != step.parent and every i in 0..j {
      step.child != steps[i].parent and step.child != steps[i].child
    }
  }
}

// The largest star is taken first, and then the largest of the scans that are left, and so on.
pub fn choose(catalog: Catalog, tables: Scope, simple: Plan) -> List<Step> {
  claim are_followed(result, tables, simple) and are_in_order(result)

  var open = find_followed(catalog, tables, simple), chosen = List<Step>()
  while not open.is_empty() {
    invariant are_followed(open, tables, simple) and are_followed(chosen, tables, simple)
    invariant are_in_order(chosen) and every step in open { not meets(chosen, step.child) }

    chosen.append(largest_star(Search { catalog, tables, filtered: filtered_scans(simple) }, open))
    open.retain(step => not meets(chosen, step.parent) and not meets(chosen, step.child))
  }

  chosen
}

// The steps have to be in order.
pub fn root_of(steps: [Step], alias: u8) -> u8 {
  var root = alias
  for step in reverse steps {
    if step.child == root { root = step.parent }
  }

  root
}

fn meets(steps: [Step], alias: u8) -> Bool {
  steps.any(step => step.parent == alias or step.child == alias)
}

fn find_followed(catalog: Catalog, tables: Scope, simple: Plan) -> List<Step> {
  claim are_followed(result, tables, simple)

  var steps = List<Step>()
  for parent in tables.sources {
    for each in catalog.links {
      if each.table_name != parent.table_name { continue }
      column = Column { alias: parent.alias, name: each.column }
      class = simple.classes.first_where(columns => columns.has(column)) else continue
      for child in tables.sources {
        step = Step { parent: parent.alias, child: child.alias, link: each }
        if child.alias != parent.alias
            and child.table_name == each.target
            and class.has(step.key()) {
          steps.push(step)
        }
      }
    }
  }

  steps
}

// The scans that have conditions on a column that isn't joined.
fn filtered_scans(simple: Plan) -> Set<u8> {
  joined = Set.of(simple.classes.flatten())
  Set.of(
    simple.filter.columns().filter(column => not joined.has(column)).map(column => column.alias)
  )
}

data Search { catalog: read Catalog, tables: read Scope, filtered: Set<u8> }

// A scan may be reached in several ways. A chain through the others knows which rows they lose, so
// that's tried first, but it may leave a later scan more than four links away.
type Route = through_others | shortest

fn largest_star(search: Search, open: [Step]) -> List<Step> {
  claim are_in_order(result) and every step in result { open.has(step) }

  // Of two scans that link to each other, the one with conditions is best at the end of the chain.
  roots = Set.of(open.map(step => step.parent))
    .keys()
    .sorted_by(
      root => (
        search.filtered.has(root) and open.any(step => step.child == root),
        -search.tables.rows_of(root),
        root,
      )
    )

  var largest = List<Step>()
  for root in roots {
    for route in Route.all {
      steps = grow(search, open, root, route)
      if steps.size > largest.size { largest = steps }
    }
  }

  largest
}

// How a scan is reached, and by how many of the root's rows.
data Arrival { chain: List<Link>, rows: Int }

fn grow(search: Search, open: [Step], root: u8, route: Route) -> List<Step> {
  claim are_in_order(result) and every step in result { open.has(step) }

  var steps = List<Step>(), reached = Map<u8, Arrival>()
  reached[root] = Arrival { chain: [], rows: search.tables.rows_of(root) }
  loop {
    invariant are_in_order(steps)
    invariant every step in steps {
      open.has(step) and reached.has(step.parent) and reached.has(step.child)
    }

    next = open[find_next(search, open, reached, route) else return steps]
    chain = (reached.get(next.parent) else panic("a step begins at a scan that's reached")).chain
      + [next.link]
    reached[next.child] = Arrival { rows: search.catalog.summary_of(chain).rows, chain }
    steps.push(next)
  }
}

// Returns the position of the step to take next, if any can be taken.
fn find_next(search: Search, open: [Step], reached: Map<u8, Arrival>, route: Route) -> Size? {
  claim if result is some(at) {
    open.get(at) is some(step) and reached.has(step.parent) and not reached.has(step.child)
  }

  var later_ways = Map<u8, Int>()
  for step in open {
    if not reached.has(step.parent) { later_ways.get_or_insert(step.child, 0) += 1 }
  }

  var ready = List<((Int, Bool, Int, Int), Size)>()
  for at, step in open {
    Arrival { chain, rows } = reached.get(step.parent) else continue
    if chain.size == catalog.max_chain_size or reached.has(step.child) { continue }
    rank = match route {
      :through_others =>
        (later_ways.get(step.child) else 0, search.filtered.has(step.child), rows, Int(chain.size))
      :shortest => (0, false, 0, Int(chain.size))
    }

    ready.push((rank, at))
  }

  (try ready.min_by(each => each.0)).1
}
