// Answers a query from the tables' summaries.
import ./answer { Answer }
import ./assumption { Assumption }
import ./filter
import ./join_bounds
import ./join_classes
import ./join_guess
import ./network
import ./plan { Plan }
import ./query { Query, Refusal }
import ./scope { Scope }
import ./summary { Catalog }

pub fn estimate(catalog: Catalog, asked: Query) -> Answer fails Refusal {
  proved require asked.has_distinct_aliases()
  claim succeeds == scope.is_valid(catalog, asked)

  // Contradictory ranges give exactly zero rows.
  claim if succeeds and asked.is_contradictory() { result.upper.value() == 0 }

  tables = scope.resolve(catalog, asked)
  answer_plan(tables, plan_for(tables, asked))
}

// Reordering or repeating conditions never changes the answer, and nor does reordering the joins.
pub proof fn order_is_ignored(catalog: Catalog, first: Query, second: Query) {
  require first.has_distinct_aliases(), second.has_distinct_aliases()
  require first.includes(second), second.includes(first)
  claim if scope.is_valid(catalog, first) { scope.is_valid(catalog, second) } by {
    prove every tables: Scope {
      if tables.accepts(first) { tables.accepts(second) }
    } by {
      scope.accepts_included(tables, first, second)
    }
  }

  claim if estimate(catalog, first) returns one and estimate(catalog, second) returns other {
    identical(one, other)
  }

  if scope.resolve(catalog, first) returns one and scope.resolve(catalog, second) returns other {
    scope.same_scans(catalog, first.scans, one, other)
    filter.rearranging_keeps_form(first.conditions, second.conditions)
    join_classes.rearranging_keeps_classes(first.equalities, second.equalities)
    if plan_for(one, first) returns a and plan_for(other, second) returns b {
      prove identical(a, b)
    }
  }
}

fn plan_for(tables: Scope, asked: Query) -> Plan {
  plan.of(asked, column => tables.histogram_of(column).range())
}

fn answer_plan(tables: Scope, simple: Plan) -> Answer {
  claim if simple.filter == filter.no_rows { result.upper.value() == 0 }

  if simple.filter == filter.no_rows { return answer.no_rows() }

  var assumed = List<Assumption>()
  joined = network.of(tables, simple, edit assumed)
  guess = join_guess.guess_rows(tables, joined, edit assumed)
  answer.of(join_bounds.of(joined), guess, assumed)
}
