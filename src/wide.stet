// A query's stars, seen as wide tables. Each scan is summarized by the rows that its root reaches,
// so the links need no matching, and what's left of the plan is about those rows.
import ./assumption { Assumption }
import ./catalog { Catalog }
import ./condition { Column }
import ./join_classes
import ./join_guess
import ./link { Link }
import ./network { Network }
import ./plan { Plan }
import ./query { Equality }
import ./scope { Scope, Source }
import ./star { Step }

pub type Wide {
  pub readonly tables: Scope,
  pub readonly steps: List<Step>,
  pub readonly groups: List<List<Column>>,  // the columns that the steps make equal
}

pub fn of(catalog: Catalog, own: Scope, steps: [Step]) -> Wide {
  var tables = copy own, chains = own.sources.map(_ => List<Link>())
  for step in steps {
    (parent, child) = (own.place_of(step.column()), own.place_of(step.key()))
    chains[child] = chains[parent] + [step.link]
    tables = tables.with_summary(child, catalog.summary_of(chains[child]))
  }

  groups = join_classes.of(steps.map(step => Equality { left: step.column(), right: step.key() }))
  Wide { tables, steps, groups }
}

// The root of its first star.
pub fn Wide.root(self) -> u8 { @steps[0].parent }

// Whether one root reaches all the other scans, and the plan equates nothing else.
pub fn Wide.is_one_star(self, simple: Plan) -> Bool {
  @groups == simple.classes
    and @tables.sources.all(
      source => source.alias == @root() or @steps.any(step => step.child == source.alias)
    )
}

// At least this many of the root's rows reach all the other scans.
pub fn Wide.fewest_rows(self) -> Int {
  @tables.rows_of(@root())
    - @steps.sum(step => @tables.rows_of(step.parent) - @tables.rows_of(step.child))
}

// The column that stands for a group. The fewest rows reach it, so it has lost the most of those
// that don't join.
fn Wide.narrowest(self, group: [Column]) -> Column {
  claim group.has(result)

  group.min_by(column => (@tables.rows_of(column.alias), @steps.any(step => step.key() == column)))
    else panic("a group has columns")
}

// Whether every row that has a value in the column passes the plan's test on it.
fn Wide.is_implied(self, simple: Plan, column: Column) -> Bool {
  @tables.histogram_of(column).range().is_subset_of(simple.filter.tested_values([column]))
}

// A plan has the same test on each column of a group, which mustn't be counted more than once.
pub fn Wide.rest_of(self, simple: Plan) -> Plan {
  narrowest = @groups.map(group => @narrowest(group))
  tested = narrowest.filter(column => not @is_implied(simple, column))
  linked = @groups.flatten()
  simple.without(
    linked.filter(column => not narrowest.has(column)),
    linked.filter(column => not tested.has(column)),
  )
}

// `rest` is the network for the rest of the plan.
pub fn Wide.guess_rows(self, rest: Network, edit assumed: List<Assumption>) -> F64 {
  rows = join_guess.guess_rows(@tables, rest, @steps, edit assumed)

  // A group's test may have been written on any of its columns.
  for edit each in assumed {
    if each.kind == :independent_conditions {
      each.parts = each.parts.map(part => @with_groups(part))
    }
  }

  rows
}

fn Wide.with_groups(self, columns: [Column]) -> List<Column> {
  var all = columns + @groups.filter(group => group.any(column => columns.has(column))).flatten()
  all.sort()
  all.dedup()
  all
}
