// Answers a query from the tables' summaries.
import ./answer { Answer }
import ./assumption { Assumption }
import ./filter
import ./join_bounds
import ./join_guess
import ./network
import ./plan
import ./query { Query, Refusal }
import ./scope
import ./summary { Catalog }

pub fn estimate(catalog: Catalog, asked: Query) -> Answer fails Refusal {
  tables = scope.resolve(catalog, asked)
  simple = plan.of(asked, column => tables.histogram_of(column).range())
  if simple.filter == filter.no_rows { return answer.no_rows() }

  var assumed = List<Assumption>()
  joined = network.of(tables, simple, edit assumed)
  guess = join_guess.guess_rows(tables, joined, edit assumed)
  answer.of(join_bounds.of(joined), guess, assumed)
}
