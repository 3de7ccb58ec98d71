// Firm bounds on the size of a star. Each of its rows is one of the root's, so it's bounded as a
// filter on one table is.
part lemmas/star_bounds

import ./answer { Bounds, whole }
import ./assumption { Assumption }
import ./filter { Filter }
import ./network { Division, Network }
import ./row { Row }
import ./selection
import ./wide { Wide }

// `rest` is the network for the star's conditions.
pub fn of(star: Wide, rest: Network) -> Bounds {
  proved require star.has_one_root(),
    identical(rest.scans(), star.tables.scans()),
    rest.classes.is_empty()
  claim result.allows(star.rows().count(row => rest.plan.passes(row)))

  spec local = rest.inputs.map(input => input.filter)
  proof wide.count_in_star(star, star.root(), _ => true)
  sources = star.tables.sources
  var lower = star.fewest_rows(), upper = star.tables.rows_of(star.root())
  for place, input in rest.inputs {
    invariant star.rows().count(row => rest.plan.passes(row)) <= upper
    invariant lower <= star.rows().count(row => are_kept(star, local[..place], row))

    proof count_local(star, local, place, input.filter)
    prove identical(input.scan, sources[place].scan())
    prove input.rows.lower
      <= sources[place].summary.records.count(each => input.filter.passes(each.as_row()))
    proof wide.count_in_star(
      star,
      input.scan.alias,
      each => network.can_use(rest.plan, input.scan.alias, each),
    )
    prove star.rows().count(row => rest.plan.passes(row)) <= star.rows()
      .count(row => network.can_use(rest.plan, input.scan.alias, row.record(input.scan.alias)))
    lower -= sources[place].summary.rows - input.rows.lower
    upper = min(upper, input.usable)
  }

  prove every row: Row {
    rest.plan.passes(row) == (are_kept(star, local, row) and escapes(rest.crossing, row))
  }

  for at, exclusion in rest.crossing {
    invariant star.rows().count(row => rest.plan.passes(row)) <= upper
    invariant lower
      <= star.rows().count(row => are_kept(star, local, row) and escapes(rest.crossing[..at], row))

    proof count_crossing(star, local, rest.crossing, at)
    excluded = most_rows(star, exclusion)
    lower -= excluded.passing
    upper = min(upper, excluded.failing)
  }

  Bounds { lower: whole(max(lower, 0)), upper: whole(upper) }
}

// At most this many of a star's rows pass a filter, and at most this many fail it. Unlike a lower
// bound, neither has to allow for the rows that reach nothing.
data Most { passing: Int, failing: Int }

spec fn Most.allows(self, star: Wide, rows: Int) -> Bool {
  star.rows().size - @failing <= rows <= @passing
}

fn most_rows(star: Wide, take given: Filter) -> Most {
  proved require star.has_one_root()
  claim result.allows(star, star.rows().count(row => (old given).passes(row)))

  Division { local, crossing } = network.divide(star.tables, given)
  _ = take given  // Otherwise each level of a deep filter would hold a copy of all those below it.
  var most = Most { passing: star.tables.rows_of(star.root()), failing: 0 }
  proof wide.count_in_star(star, star.root(), _ => true)
  for place, own in local {
    invariant most.allows(star, star.rows().count(row => are_kept(star, local[..place], row)))

    proof count_local(star, local, place, own)
    summary = star.tables.sources[place].summary
    var assumed = List<Assumption>()
    rows = selection.count_rows(summary, own, edit assumed)
    most.passing = min(most.passing, rows.upper)
    most.failing += summary.rows - rows.lower
  }

  spec exclusions = crossing
  prove every row: Row {
    (old given).passes(row) == (are_kept(star, local, row) and escapes(exclusions, row))
  }

  for at, exclusion in take crossing {
    invariant most.allows(
      star,
      star.rows().count(row => are_kept(star, local, row) and escapes(exclusions[..at], row)),
    )

    proof count_crossing(star, local, exclusions, at)

    // allow(may-not-terminate): `divide` only gives back exclusions that are inside `given`.
    excluded = most_rows(star, exclusion)
    most.passing = min(most.passing, excluded.failing)
    most.failing += excluded.passing
  }

  most
}
