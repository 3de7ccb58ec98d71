// The alternatives that no scan can count by itself. A tied one tests a column that's joined, or
// that's also tested around it. A loose one isn't tied, but is on several scans.
import ./assumption { Assumption, note_independence }
import ./condition { Column }
import ./count
import ./filter { Filter, Test }
import ./join_stats { JoinStats }
import ./matching { Matching }
import ./network { Division }
import ./scope { Scope }
import ./selection
import ./weigher { Weigher }

// Each alternative is one of the plan's exclusions.
pub type Alternatives {
  tied: List<Filter>,
  loose: List<read Filter>,
  pub readonly scan_filters: List<Filter>,  // what each scan is left to count
}

pub fn of(stats: JoinStats) -> Alternatives {
  // A plan has a test on each column that's joined.
  tested: List<read Test> = stats.simple.filter.tests.map(test => test)
  tied = stats.simple.filter.exclusions.filter(exclusion => tests_again(exclusion, tested))
  joined = stats.rest.joined
  Alternatives {
    loose: joined.crossing.filter_map(each => if tied.has(each) { none } else { each }),
    scan_filters: joined.inputs.map(input => input.filter.without_exclusions(tied)),
    tied,
  }
}

fn tests_again(given: Filter, around: [read Test]) -> Bool {
  if given.tests.any(test => around.any(outer => outer.column == test.column)) { return true }
  if given.exclusions.is_empty() { return false }

  var inside: List<read Test> = copy around
  for test in given.tests { inside.push(test) }

  given.exclusions.any(exclusion => tests_again(exclusion, inside))
}

// Guesses the share of the joined rows that each one lets through. They're taken as independent of
// each other, and of the rest of the query.
pub fn Alternatives.shares(
  self,
  stats: JoinStats,
  matched: Matching,
  edit assumed: List<Assumption>,
) -> List<F64> {
  if @loose.is_empty() and @tied.is_empty() { return [] }

  tables = stats.rest.tables
  var shares = List<F64>(), parts = List<List<Column>>(), weighed = Set<Column>()
  for exclusion in @loose {
    shares.push(1.0 - share_passing(tables, exclusion, edit assumed))
    parts.push(exclusion.columns())
  }

  if not @tied.is_empty() {
    weighing = Weigher(tables, stats.simple, matched, @tied, edit assumed)
    for exclusion in @tied {
      shares.push(weighing.share_left_by(exclusion, edit assumed))
      columns = weighing.columns_of(exclusion)
      weighed.extend(columns)
      parts.push(columns)
    }
  }

  note_independence(edit assumed, :independent_conditions, [@rest_of_query(stats, weighed)] + parts)
  shares
}

// The scans' filters have a test on every key, so their columns stand for the rest of the query.
// An alternative isn't independent of the tests that it was weighed by.
fn Alternatives.rest_of_query(self, stats: JoinStats, weighed: Set<Column>) -> List<Column> {
  tested = @scan_filters.flat_map(own => own.without_tests(weighed.keys()).columns())
  reaching = stats.steps.filter_map(step => stats.reaching(step))
  tested + reaching.filter(column => not weighed.has(column))
}

// Guesses the share of the joined rows that pass a loose filter, as if the joins had no bearing on
// it.
fn share_passing(tables: Scope, take given: Filter, edit assumed: List<Assumption>) -> F64 {
  Division { local, crossing } = network.divide(tables, given)
  _ = take given  // Otherwise each level of a deep filter would hold a copy of all those below it.
  parts = local.map(own => own.columns()) + crossing.map(exclusion => exclusion.columns())
  var share = 1.0
  for place, own in local {
    summary = tables.sources[place].summary
    passing = selection.count_rows(summary, own, edit assumed)
    share *= count.share(passing.estimate, F64(summary.rows))
  }

  for exclusion in take crossing {
    // allow(may-not-terminate): `divide` only gives back exclusions that are inside `given`.
    share *= 1.0 - share_passing(tables, exclusion, edit assumed)
  }

  note_independence(edit assumed, :independent_conditions, parts)
  share
}
