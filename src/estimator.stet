// Answers a query from the tables' summaries.
part lemmas/estimator, lemmas/examples

import ./answer { Answer, Bounds }
import ./catalog { Catalog }
import ./condition { Column, Condition, Literal }
import ./counting
import ./cross_product { Scanned }
import ./filter
import ./join_bounds
import ./join_classes
import ./join_guess
import ./join_stats { View }
import ./network { Network }
import ./plan { Plan }
import ./query { Equality, Query, Refusal, Scan }
import ./row { Row, frequency }
import ./scope { Scope }
import ./star
import ./star_bounds
import ./value { Value }
import ./wide { Wide }

spec fn scanned(catalog: Catalog, scan: Scan) -> Scanned {
  Scanned {
    alias: scan.alias,
    records: if catalog.tables.get(scan.table_name) is some(table) { table.records } else { [] },
  }
}

// Of all the ways to choose a row from each scan, how many pass the conditions and equalities.
pub spec fn true_count(catalog: Catalog, asked: Query) -> Int {
  cross_product.of(asked.scans.map(scan => scanned(catalog, scan))).count(row => asked.passes(row))
}

pub fn estimate(catalog: Catalog, asked: Query) -> Answer fails Refusal {
  proved require asked.has_distinct_aliases()
  claim succeeds == scope.is_valid(catalog.tables, asked)

  // The true count is within the bounds.
  claim if succeeds {
    result.lower.value() <= true_count(catalog, asked) <= result.upper.value()
  }

  // Contradictory ranges give exactly zero rows.
  claim if succeeds and asked.is_contradictory() { result.upper.value() == 0 }

  tables = scope.resolve(catalog.tables, asked)
  simple = plan_for(tables, asked)
  proof plan_has_true_count(catalog, asked, tables, simple)
  answer_plan(catalog, tables, simple)
}

// Reordering or repeating conditions never changes the answer, and nor does reordering the joins.
pub proof fn order_is_ignored(catalog: Catalog, first: Query, second: Query) {
  require first.has_distinct_aliases(), second.has_distinct_aliases()
  require first.includes(second), second.includes(first)
  claim if scope.is_valid(catalog.tables, first) { scope.is_valid(catalog.tables, second) } by {
    prove every tables: Scope {
      if tables.accepts(first) { tables.accepts(second) }
    } by {
      scope.accepts_included(tables, first, second)
    }
  }

  claim if estimate(catalog, first) returns one and estimate(catalog, second) returns other {
    identical(one, other)
  }

  if scope.resolve(catalog.tables, first) returns one
      and scope.resolve(catalog.tables, second) returns other {
    scope.same_scans(catalog.tables, first.scans, one, other)
    filter.rearranging_keeps_form(first.conditions, second.conditions)
    join_classes.rearranging_keeps_classes(first.equalities, second.equalities)
  }
}

// No bound is wider than it is with no links.
pub proof fn links_never_widen(linked: Catalog, unlinked: Catalog, asked: Query) {
  require asked.has_distinct_aliases(),
    identical(linked.tables, unlinked.tables),
    unlinked.links.is_empty()
  claim if estimate(linked, asked) returns one and estimate(unlinked, asked) returns other {
    other.lower.value() <= one.lower.value() and one.upper.value() <= other.upper.value()
  }
}

fn plan_for(tables: Scope, asked: Query) -> Plan {
  claim every row: Row {
    if is_from(tables, row) { result.passes(row) == asked.passes(row) }
  }

  prove every row: Row {
    every source in tables.sources {
      every name: Text {
        if is_from(tables, row) {
          frequency(source.summary.records, name, row.record(source.alias).cell(name)) > 0
        }
      }
    }
  }

  plan.of(asked, column => tables.histogram_of(column).range())
}

fn answer_plan(catalog: Catalog, tables: Scope, simple: Plan) -> Answer {
  proved require tables.is_from(catalog.tables)
  claim result.lower.value() <= planned_rows(tables, simple) <= result.upper.value()
  claim if simple.filter == filter.no_rows { result.upper.value() == 0 }

  if simple.filter == filter.no_rows { return answer.no_rows() }

  joined = network.of(tables, simple)
  steps = star.choose(catalog, tables, simple)
  if not steps.is_empty() {
    return answer_by_links(wide.of(catalog, tables, steps), tables, simple, joined)
  }

  guess = join_guess.of(join_stats.without_links(simple, tables, joined))
  answer.of(join_bounds.of(joined), guess.rows, guess.assumed)
}

// `tables` and `unlinked` are the plan's scope and network with no links.
fn answer_by_links(stars: Wide, tables: Scope, simple: Plan, unlinked: Network) -> Answer {
  proved require simple.filter != filter.no_rows, star.are_followed(stars.steps, stars.own, simple)
  spec rows = planned_rows(stars.own, simple)
  proved require join_bounds.true_count(unlinked) == rows
  claim result.lower.value() <= rows <= result.upper.value()
  claim is_within(result, join_bounds.of(unlinked))

  proof links_keep_rows(stars, simple)
  var bounds = join_bounds.of(unlinked)
  paired = stars.paired_columns(simple)
  rest = network.of(stars.tables, stars.rest_of(simple, paired))
  guess = join_guess.of(stars.stats(simple, View { tables, joined: unlinked }, rest))

  // An estimate can only be zero if its upper bound is.
  proof rest_has_a_row(stars, simple, rest.plan)
  if guess.rows == 0.0 and join_bounds.of(rest).upper.is_zero() { return answer.no_rows() }

  if stars.is_one_star(simple) {
    bounds = bounds.tightened(star_bounds.of(stars, rest))

    // A paired test also leaves out rows that reach nothing, which its lower bound loses twice.
    if not paired.is_empty() {
      unpaired = network.of(stars.tables, stars.rest_of(simple, []))
      bounds = bounds.tightened(star_bounds.of(stars, unpaired))
    }
  }

  answer.of(bounds, guess.rows, guess.assumed)
}
