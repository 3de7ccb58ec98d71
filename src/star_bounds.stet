// Firm bounds on the size of a star. Each of its rows is one of the root's, so it's bounded as a
// filter on one table is.
import ./answer { Bounds, whole }
import ./assumption { Assumption }
import ./filter { Filter }
import ./network { Division, Network }
import ./selection
import ./wide { Wide }

// `rest` is the network for the star's conditions.
pub fn of(star: Wide, rest: Network) -> Bounds {
  sources = star.tables.sources
  var lower = star.fewest_rows(), upper = star.tables.rows_of(star.root())
  for place, input in rest.inputs {
    lower -= sources[place].summary.rows - input.rows.lower
    upper = min(upper, input.usable)
  }

  for exclusion in rest.crossing {
    excluded = most_rows(star, exclusion)
    lower -= excluded.passing
    upper = min(upper, excluded.failing)
  }

  Bounds { lower: whole(max(lower, 0)), upper: whole(upper) }
}

// At most this many of a star's rows pass a filter, and at most this many fail it. Unlike a lower
// bound, neither has to allow for the rows that reach nothing.
data Most { passing: Int, failing: Int }

fn most_rows(star: Wide, take given: Filter) -> Most {
  Division { local, crossing } = network.divide(star.tables, given)
  _ = take given  // Otherwise each level of a deep filter would hold a copy of all those below it.
  var most = Most { passing: star.tables.rows_of(star.root()), failing: 0 }
  for place, own in local {
    summary = star.tables.sources[place].summary
    var assumed = List<Assumption>()
    rows = selection.count_rows(summary, own, edit assumed)
    most.passing = min(most.passing, rows.upper)
    most.failing += summary.rows - rows.lower
  }

  for exclusion in take crossing {
    // allow(may-not-terminate): `divide` only gives back exclusions that are inside `given`.
    excluded = most_rows(star, exclusion)
    most.passing = min(most.passing, excluded.failing)
    most.failing += excluded.passing
  }

  most
}
