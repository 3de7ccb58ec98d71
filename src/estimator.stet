// Answers a query from the tables' summaries.
import ./answer { Answer, Bounds, whole }
import ./assumption { Assumption }
import ./plan
import ./query { Query, Refusal }
import ./scope
import ./selection
import ./simplify
import ./summary { Catalog }

pub fn estimate(catalog: Catalog, asked: Query) -> Answer fails Refusal {
  tables = scope.resolve(catalog, asked)
  simple = plan.of(asked).filter
  var assumed = List<Assumption>()
  var rows = selection.count_rows(tables.sources[0].summary, simple, edit assumed)

  // However the conditions are nested, a row can only pass with a possible value in each column.
  for column in simple.columns() {
    possible = simplify.possible_values(simple, [column])
    rows = rows.at_most(tables.histogram_of(column).count(possible).upper)
  }

  answer.of(Bounds { lower: whole(rows.lower), upper: whole(rows.upper) }, rows.estimate, assumed)
}
