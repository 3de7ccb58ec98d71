// A query's stars, seen as wide tables. Each scan is summarized by the rows that its root reaches,
// so the links need no matching, and what's left of the plan is about those rows.
part lemmas/wide

import ./catalog { Catalog, reached_in }
import ./condition { Column }
import ./counting { is_among }
import ./cross_product { Scanned }
import ./filter
import ./join_classes
import ./join_stats { JoinStats, StandIns, View }
import ./link { Link }
import ./network { Network }
import ./pairing
import ./plan { Plan }
import ./query { Equality }
import ./row { Record, Row, cell, frequency }
import ./scope { Scope }
import ./star { Step, are_in_order }
import ./value

pub type Wide {
  pub readonly tables: Scope,
  pub readonly steps: List<Step>,
  pub readonly groups: List<List<Column>>,  // the columns that the steps make equal
  pub readonly own: ProofOnly<Scope>,       // the scans with their own tables' rows
}
  claim not @steps.is_empty() and are_in_order(@steps) and are_reached(@own, @tables, @steps)
  claim every row: Row {
    join_classes.all_joined(row, @groups) == all_hold(@steps, row)
  }

// Of all the ways to choose a row from each scan, those in which the links hold.
pub spec fn Wide.rows(self) -> [Row] {
  opaque

  cross_product.of(@own.scans()).filter(row => all_hold(@steps, row))
}

pub fn of(catalog: Catalog, own: Scope, steps: [Step]) -> Wide {
  proved require not steps.is_empty(), are_in_order(steps), own.is_from(catalog.tables)
  proved require every step in steps { step.is_between(own) }
  claim identical(result.own, own) and result.steps == steps

  var tables = copy own, chains = own.sources.map(_ => List<Link>())
  for at, step in steps {
    invariant chains.size == own.sources.size and are_reached(own, tables, steps[..at])
    invariant every place, source in own.sources {
      identical(
        tables.records_of(source.alias),
        reached_in(catalog.tables, source.table_name, chains[place]),
      )
    }

    (parent, child) = (own.place_of(step.column()), own.place_of(step.key()))
    chains[child] = chains[parent] + [step.link]
    tables = tables.with_summary(child, catalog.summary_of(chains[child]))
  }

  groups = join_classes.of(steps.map(step => Equality { left: step.column(), right: step.key() }))
  Wide { tables, steps, groups, own: proof_only(own) }
}

// The root of its first star.
pub fn Wide.root(self) -> u8 { @steps[0].parent }

pub spec fn Wide.has_one_root(self) -> Bool {
  every source in @tables.sources {
    source.alias == @root() or any step in @steps { step.child == source.alias }
  }
}

// Whether one root reaches all the other scans, and the plan equates nothing else.
pub fn Wide.is_one_star(self, simple: Plan) -> Bool {
  claim result == (@groups == simple.classes and @has_one_root())

  @groups == simple.classes
    and @tables.sources.all(
      source => source.alias == @root() or @steps.any(step => step.child == source.alias)
    )
}

// At least this many of the root's rows reach all the other scans.
pub fn Wide.fewest_rows(self) -> Int {
  proved require @has_one_root()
  claim result <= @rows().size

  proof first_rows_are_the_roots(self, @steps.size)
  proof all_steps_give_rows(self, _ => true)
  @tables.rows_of(@root())
    - @steps.sum(step => @tables.rows_of(step.parent) - @tables.rows_of(step.child))
}

// The column that stands for a group. The fewest rows reach it, so it has lost the most of those
// that don't join.
fn Wide.narrowest(self, group: [Column]) -> Column {
  claim group.has(result)

  group.min_by(column => (@tables.rows_of(column.alias), @steps.any(step => step.key() == column)))
    else panic("a group has columns")
}

spec fn passes_test(simple: Plan, column: Column, row: Row) -> Bool {
  every test in simple.filter.tests {
    if test.column == column { test.passes(row) }
  }
}

// Whether every row that has a value in the column passes the plan's test on it.
fn Wide.is_implied(self, simple: Plan, column: Column) -> Bool {
  claim every row in @rows() {
    if result and cell(row, column) != value.null { passes_test(simple, column, row) }
  } by {
    rows_are_reached(self)
    prove frequency(@tables.records_of(column.alias), column.name, cell(row, column)) > 0
  }

  @tables.histogram_of(column).range().is_subset_of(simple.filter.tested_values([column]))
}

// Returns the linked columns whose tests a selected pair can count together with another test.
pub fn Wide.paired_columns(self, simple: Plan) -> List<Column> {
  implied = @groups.filter(group => @is_implied(simple, @narrowest(group))).flatten()
  pairing.linked_tests(@tables.sources, simple.filter, @groups.flatten(), implied)
}

// A plan has the same test on each column of a group. It's only kept on those that are `paired`,
// or else on one, since a lower bound takes each test to leave out different rows.
fn Wide.tested_in(self, simple: Plan, group: [Column], paired: [Column]) -> List<Column> {
  claim @keeps_test(simple, group, result)

  tested = group.filter(column => paired.has(column))
  narrowest = @narrowest(group)
  if tested.is_empty() and not @is_implied(simple, narrowest) { [narrowest] } else { tested }
}

// What's left of a plan once the links have been followed.
pub fn Wide.rest_of(self, simple: Plan, paired: [Column]) -> Plan {
  proved require simple.filter != filter.no_rows
  claim result.filter != filter.no_rows
  claim every row: Row {
    if simple.passes(row) { result.passes(row) }
  }

  claim if @groups == simple.classes { result.classes.is_empty() }
  claim if @groups == simple.classes {
    every row in @rows() { result.passes(row) == simple.passes(row) }
  }

  var unjoined = List<Column>(), tested = List<Column>()
  for at, group in @groups {
    invariant every done in @groups[..at] {
      keeps_one(done, unjoined) and @keeps_test(simple, done, tested)
    }

    narrowest = @narrowest(group)
    unjoined.extend(group.filter(column => column != narrowest))
    tested.extend(@tested_in(simple, group, paired))
  }

  untested = @groups.flatten().filter(column => not tested.has(column))
  proof if @groups == simple.classes { tests_follow(self, simple, tested, untested) }
  rest = simple.without(unjoined, untested)
  prove if rest.classes.first() is some(class) { class[0] != class[1] }
  rest
}

// `rest` is the network for the rest of the plan.
pub fn Wide.stats(self, simple: Plan, unlinked: View, rest: Network) -> JoinStats {
  var linked = StandIns()
  for group in @groups {
    narrowest = @narrowest(group)
    for column in group { linked[column] = narrowest }
  }

  reached = View { tables: @tables, joined: rest }
  JoinStats { simple, unlinked, rest: reached, steps: @steps, groups: @groups, linked }
}
