// How each part of a filter changes the number of a star's rows that pass.
part of star_bounds

// Whether the row passes the filters of the star's first few scans.
spec fn are_kept(star: Wide, local: [Filter], row: Row) -> Bool {
  every place, source in star.tables.sources {
    if local.get(place) is some(own) { own.passes(row.record(source.alias).as_row()) }
  }
}

spec fn escapes(exclusions: [Filter], row: Row) -> Bool {
  every each in exclusions { not each.passes(row) }
}

// One more scan's filter keeps no more rows than pass it, and loses no more than fail it.
proof fn count_local(star: Wide, local: [Filter], place: Int, own: Filter) {
  require star.has_one_root(), local.size == star.tables.sources.size, 0 <= place < local.size
  require own == local[place]

  spec source = star.tables.sources[place]
  spec passing = source.summary.records.count(each => own.passes(each.as_row()))
  spec before = star.rows().count(row => are_kept(star, local[..place], row))
  claim before - (source.summary.rows - passing)
    <= star.rows().count(row => are_kept(star, local[..place + 1], row))
    <= min(before, passing)

  wide.count_in_star(star, source.alias, each => own.passes(each.as_row()))
  wide.count_in_star(star, source.alias, each => not own.passes(each.as_row()))
  prove every row: Row {
    are_kept(star, local[..place + 1], row)
      == (are_kept(star, local[..place], row) and own.passes(row.record(source.alias).as_row()))
  }

  prove before
    <= star.rows().count(row => are_kept(star, local[..place + 1], row))
      + star.rows().count(row => not own.passes(row.record(source.alias).as_row()))
  prove source.summary.records.count(each => not own.passes(each.as_row()))
    == source.summary.rows - passing
}

proof fn count_crossing(star: Wide, local: [Filter], crossing: [Filter], at: Int) {
  require 0 <= at < crossing.size

  spec excluded = star.rows().count(row => crossing[at].passes(row))
  spec before =
    star.rows().count(row => are_kept(star, local, row) and escapes(crossing[..at], row))
  spec after =
    star.rows().count(row => are_kept(star, local, row) and escapes(crossing[..at + 1], row))
  claim before - excluded <= after <= min(before, star.rows().size - excluded)
}
