// Finds the links that a query follows, and chooses some that divide its scans into stars.
import ./catalog { Catalog, max_chain_size }
import ./condition { Column }
import ./join_classes
import ./link { Link }
import ./plan { Plan }
import ./row { Row }
import ./scope { Scope }

// The search for an exact star gives up after this many chains. Eight scans that each link to the
// others have fewer, and 32 have millions.
const max_chains_tried = 10_000

// A link that's followed from one scan to another, which are given by their aliases.
pub data Step { parent: u8, child: u8, link: Link }

pub fn Step.column(self) -> Column { Column { alias: @parent, name: @link.column } }

pub fn Step.key(self) -> Column { Column { alias: @child, name: @link.key } }

pub spec fn Step.holds(self, row: Row) -> Bool {
  @link.joins(row.record(@parent), row.record(@child))
}

pub spec fn Step.is_between(self, tables: Scope) -> Bool {
  @parent != @child
    and tables.has_scan(@parent, @link.table_name)
    and tables.has_scan(@child, @link.target)
}

pub spec fn are_followed(steps: [Step], tables: Scope, simple: Plan) -> Bool {
  every step in steps {
    step.is_between(tables) and join_classes.are_together(simple.classes, step.column(), step.key())
  }
}

// Whether each step leads to a scan that hasn't been met before.
pub spec fn are_in_order(steps: [Step]) -> Bool {
  every j, step in steps {
    step.child != step.parent and every i in 0..j {
      step.child != steps[i].parent and step.child != steps[i].child
    }
  }
}

// Unless there's an exact star, it takes the largest, then the largest of what's left, and so on.
pub fn choose(catalog: Catalog, tables: Scope, simple: Plan) -> List<Step> {
  claim are_followed(result, tables, simple) and are_in_order(result)
  claim if catalog.links.is_empty() { result.is_empty() }

  var open = find_followed(catalog, tables, simple), chosen = List<Step>()
  if not open.is_empty() and find_exact_star(catalog, tables, simple, open) is some(steps) {
    return steps
  }

  while not open.is_empty() {
    invariant are_followed(open, tables, simple) and are_followed(chosen, tables, simple)
    invariant are_in_order(chosen) and every step in open { not meets(chosen, step.child) }

    chosen.append(largest_star(tables, open))
    open.retain(step => not meets(chosen, step.parent) and not meets(chosen, step.child))
  }

  chosen
}

// The steps have to be in order.
pub fn root_of(steps: [Step], alias: u8) -> u8 {
  var root = alias
  for step in reverse steps {
    if step.child == root { root = step.parent }
  }

  root
}

fn meets(steps: [Step], alias: u8) -> Bool {
  steps.any(step => step.parent == alias or step.child == alias)
}

fn find_followed(catalog: Catalog, tables: Scope, simple: Plan) -> List<Step> {
  claim are_followed(result, tables, simple)
    and every step in result { catalog.links.has(step.link) }

  var steps = List<Step>()
  for parent in tables.sources {
    for each in catalog.links {
      if each.table_name != parent.table_name { continue }
      column = Column { alias: parent.alias, name: each.column }
      class = simple.classes.first_where(columns => columns.has(column)) else continue
      for child in tables.sources {
        step = Step { parent: parent.alias, child: child.alias, link: each }
        if child.alias != parent.alias
            and child.table_name == each.target
            and class.has(step.key()) {
          steps.push(step)
        }
      }
    }
  }

  steps
}

// Ties go to the root that has more rows, and then to the lower alias.
fn largest_star(tables: Scope, open: [Step]) -> List<Step> {
  claim are_in_order(result) and every step in result { open.has(step) }

  var largest = List<Step>()
  for root in Set.of(open.map(step => step.parent))
      .keys()
      .sorted_by(root => (-tables.rows_of(root), root)) {
    steps = grow(root, [], open)
    if steps.size > largest.size { largest = steps }
  }

  largest
}

// Begins with a chain from the root, and reaches each other scan that it can by the fewest links.
fn grow(root: u8, chain: [Step], open: [Step]) -> List<Step> {
  proved require are_in_order(chain)
  claim are_in_order(result) and every step in result { chain.has(step) or open.has(step) }

  var steps = copy chain, depths: [Int?; 256] = [none; 256]
  depths[root] = 0
  for at, step in chain {
    depths[step.parent] = at
    depths[step.child] = at + 1
  }

  for depth in 0..max_chain_size {
    for step in open {
      invariant every done in steps {
        depths[done.parent] is not none and depths[done.child] is not none
      }

      if depths[step.parent] == depth and depths[step.child] is none {
        depths[step.child] = depth + 1
        steps.push(step)
      }
    }
  }

  steps
}

// Looks for a chain that ends where the conditions are, and from which links that always match
// reach all the other scans. Such a star takes nothing to be independent.
fn find_exact_star(catalog: Catalog, tables: Scope, simple: Plan, open: [Step]) -> List<Step>? {
  proved require every step in open { step.child != step.parent }
  claim if result is some(steps) {
    are_in_order(steps) and every step in steps { open.has(step) }
  }

  ends = find_ends(tables, simple)
  if ends.is_empty() { return none }

  complete =
    open.filter(step => catalog.summary_of([step.link]).rows == tables.rows_of(step.parent))
  var chains = open.map(step => [step].list())
  for at in 0..max_chains_tried {
    invariant every chain in chains {
      are_in_order(chain) and every step in chain { open.has(step) }
    }

    chain = copy (try chains.get(at))
    end = chain[chain.size - 1].child
    if ends.has(end) {
      steps = grow(chain[0].parent, chain, complete)
      if steps.size + 1 == tables.sources.size { return steps }
    }

    if chain.size == max_chain_size or chains.size >= max_chains_tried { continue }
    for step in open {
      if step.parent == end and not meets(chain, step.child) { chains.push(chain + [step]) }
    }
  }

  none
}

// Returns the scans that have one column that all the conditions are about.
fn find_ends(tables: Scope, simple: Plan) -> List<u8> {
  if not simple.filter.exclusions.is_empty() { return [] }

  joined = Set.of(simple.classes.flatten())
  alone = simple.filter.columns().filter(column => not joined.has(column))
  tested = alone.map(column => [column].list())
    + simple.classes.filter(class => not simple.only_joined.has(class[0]))
  match tested {
    [] => tables.sources.map(source => source.alias)
    [columns] => columns.map(column => column.alias)
    else => []
  }
}
