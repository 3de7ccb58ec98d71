// Why the rows that a query's links join are those of its wide tables.
part of wide

spec fn all_hold(steps: [Step], row: Row) -> Bool {
  every step in steps { step.holds(row) }
}

// Whether each step's child has the rows that are reached from its parent's, and the other scans
// have their own.
spec fn are_reached(own: Scope, tables: Scope, steps: [Step]) -> Bool {
  tables.sources.size == own.sources.size
    and (every place, source in tables.sources { source.alias == own.sources[place].alias })
    and (every step in steps { step.is_between(own) and is_reached(own, tables, step) })
    and every alias: u8 {
      (any step in steps { step.child == alias })
        or identical(tables.records_of(alias), own.records_of(alias))
    }
}

spec fn is_reached(own: Scope, tables: Scope, step: Step) -> Bool {
  targets = own.records_of(step.child)
  step.link.has_unique_key(targets)
    and identical(
      tables.records_of(step.child),
      step.link.follow(tables.records_of(step.parent), targets),
    )
}

// A joined row only has records that their roots reach.
proof fn rows_are_reached(stars: Wide) {
  claim every row in stars.rows() {
    every source in stars.tables.sources {
      is_among(row.record(source.alias), source.summary.records)
    }
  } by {
    cross_product.rows_come_from(stars.own.scans())
    children_are_reached(stars, row, stars.steps.size)
    prove is_among(row.record(source.alias), stars.own.records_of(source.alias))
  }
}

proof fn children_are_reached(stars: Wide, row: Row, done: Int) {
  require 0 <= done <= stars.steps.size, all_hold(stars.steps, row)
  require every source in stars.own.sources {
    is_among(row.record(source.alias), source.summary.records)
  }

  claim every at in 0..done {
    is_among(row.record(stars.steps[at].child), stars.tables.records_of(stars.steps[at].child))
  }

  if done > 0 {
    children_are_reached(stars, row, done - 1)
    step = stars.steps[done - 1]
    link.reaches_its_target(
      step.link,
      stars.tables.records_of(step.parent),
      stars.own.records_of(step.child),
      row.record(step.parent),
      row.record(step.child),
    )
  }
}

pub proof fn rows_are_in_product(stars: Wide) {
  claim every row in stars.rows() { is_among(row, cross_product.of(stars.tables.scans())) } by {
    rows_are_reached(stars)
    cross_product.keeps_row(stars.own.scans(), stars.tables.scans(), row)
  }
}

spec fn Wide.scan_of(self, alias: u8) -> Scanned {
  Scanned { alias, records: @own.records_of(alias) }
}

// The root, and the children of its first few steps.
spec fn Wide.first_scans(self, done: Int) -> [Scanned] {
  [@scan_of(@root())] + @steps.first_items(max(done, 0)).map(step => @scan_of(step.child))
}

spec fn Wide.first_rows(self, done: Int) -> [Row] {
  opaque

  cross_product.of(@first_scans(done))
    .filter(row => all_hold(@steps.first_items(max(done, 0)), row))
}

// Whether no record is in more of the rows than the scan's summary allows for.
spec fn Wide.covers(self, rows: [Row], alias: u8) -> Bool {
  counting.is_within(rows.map(row => row.record(alias)), @tables.records_of(alias))
}

// A step extends each row in at most one way.
proof fn count_one_more(stars: Wide, done: Int, passes: fn(Row) -> Bool) {
  require 0 <= done < stars.steps.size

  spec step = stars.steps[done]
  spec targets = stars.own.records_of(step.child)
  claim stars.first_rows(done + 1).count(passes) == stars.first_rows(done).count(
    row => step.link.reaches(row.record(step.parent), targets)
      and passes(row.with_record(step.child, step.link.target_of(row.record(step.parent), targets)))
  )

  earlier = stars.steps[..done]
  rows = cross_product.of(stars.first_scans(done))
  scan = stars.scan_of(step.child)
  prove identical(stars.first_scans(done + 1), stars.first_scans(done) + [scan])
  prove every row: Row {
    all_hold(stars.steps[..done + 1], row) == (all_hold(earlier, row) and step.holds(row))
  }

  prove stars.first_rows(done + 1).count(passes) == cross_product.extended(rows, scan)
    .count(row => all_hold(earlier, row) and step.holds(row) and passes(row))
  count_by_step(rows, earlier, step, targets, passes)
  prove identical(stars.first_rows(done), rows.filter(row => all_hold(earlier, row)))
}

proof fn count_by_step(
  rows: [Row],
  earlier: [Step],
  step: Step,
  targets: [Record],
  passes: fn(Row) -> Bool,
) {
  require step.link.has_unique_key(targets), step.child != step.parent
  require every each in earlier { step.child != each.parent and step.child != each.child }

  spec scan = Scanned { alias: step.child, records: targets }
  claim cross_product.extended(rows, scan)
      .count(row => all_hold(earlier, row) and step.holds(row) and passes(row))
    == rows.count(
      row => all_hold(earlier, row)
        and step.link.reaches(row.record(step.parent), targets)
        and passes(
          row.with_record(step.child, step.link.target_of(row.record(step.parent), targets))
        )
    )

  cross_product.count_extended(
    rows,
    scan,
    row => all_hold(earlier, row) and step.holds(row) and passes(row),
  )
  prove every row in rows {
    targets.count(
      each => all_hold(earlier, row.with_record(step.child, each))
        and step.holds(row.with_record(step.child, each))
        and passes(row.with_record(step.child, each))
    )
      == Int(
        all_hold(earlier, row)
          and step.link.reaches(row.record(step.parent), targets)
          and passes(
            row.with_record(step.child, step.link.target_of(row.record(step.parent), targets))
          )
      )
  } by {
    prove every each in targets {
      all_hold(earlier, row.with_record(step.child, each)) == all_hold(earlier, row)
    }

    link.joins_one_target(
      step.link,
      row.record(step.parent),
      targets,
      each => passes(row.with_record(step.child, each)),
    )
  }
}

proof fn step_keeps_cover(stars: Wide, done: Int, step: Step, alias: u8) {
  require stars.steps.get(done) == step
  require stars.covers(
    stars.first_rows(done),
    if alias == step.child { step.parent } else { alias },
  )

  claim stars.covers(stars.first_rows(done + 1), alias)

  (sources, targets) = (stars.tables.records_of(step.parent), stars.own.records_of(step.child))
  prove is_reached(stars.own, stars.tables, step)
  prove every wanted: Record {
    stars.first_rows(done + 1).count(row => identical(row.record(alias), wanted))
      <= stars.tables.records_of(alias).count(record => identical(record, wanted))
  } by {
    count_one_more(stars, done, row => identical(row.record(alias), wanted))
    if alias == step.child {
      count_covered(
        stars,
        stars.first_rows(done),
        step.parent,
        source => step.link.reaches(source, targets)
          and identical(step.link.target_of(source, targets), wanted),
      )
      link.count_followed(step.link, sources, targets, target => identical(target, wanted))
      prove stars.first_rows(done + 1).count(row => identical(row.record(alias), wanted))
        == stars.first_rows(done).count(
          row => step.link.reaches(row.record(step.parent), targets)
            and identical(step.link.target_of(row.record(step.parent), targets), wanted)
        )
    } else {
      count_covered(stars, stars.first_rows(done), alias, record => identical(record, wanted))
      prove stars.first_rows(done + 1).count(row => identical(row.record(alias), wanted))
        <= stars.first_rows(done).count(row => identical(row.record(alias), wanted))
    }
  }
}

proof fn count_covered(stars: Wide, rows: [Row], alias: u8, passes: fn(Record) -> Bool) {
  require stars.covers(rows, alias)
  claim rows.count(row => passes(row.record(alias))) <= stars.tables.records_of(alias).count(passes)

  counting.count_within(rows.map(row => row.record(alias)), stars.tables.records_of(alias), passes)
}

spec fn Wide.lost_by(self, step: Step) -> Int {
  @tables.records_of(step.parent).size - @tables.records_of(step.child).size
}

proof fn step_loses_at_most(stars: Wide, done: Int, step: Step) {
  require stars.steps.get(done) == step
  require stars.covers(stars.first_rows(done), step.parent)

  claim stars.first_rows(done + 1).size >= stars.first_rows(done).size - stars.lost_by(step)

  (sources, targets) = (stars.tables.records_of(step.parent), stars.own.records_of(step.child))
  count_one_more(stars, done, _ => true)
  count_covered(
    stars,
    stars.first_rows(done),
    step.parent,
    source => not step.link.reaches(source, targets),
  )
  link.count_followed(step.link, sources, targets, _ => true)
  prove stars.lost_by(step) == sources.count(source => not step.link.reaches(source, targets))
  prove stars.first_rows(done + 1).size
    == stars.first_rows(done).count(row => step.link.reaches(row.record(step.parent), targets))
}

proof fn first_rows_are_the_roots(star: Wide, done: Int) {
  require star.has_one_root(), 0 <= done <= star.steps.size

  spec rows = star.first_rows(done)
  claim star.covers(rows, star.root())
  claim every at in 0..done { star.covers(rows, star.steps[at].child) }
  claim rows.size
    >= star.tables.records_of(star.root()).size - star.steps[..done].sum(step => star.lost_by(step))

  if done == 0 {
    root_has_its_rows(star)
    return
  }

  first_rows_are_the_roots(star, done - 1)
  last = star.steps[done - 1]
  parent = last.parent
  prove parent == star.root() or any at in 0..done - 1 { star.steps[at].child == parent }
  step_loses_at_most(star, done - 1, last)
  step_keeps_cover(star, done - 1, last, star.root())
  prove every at in 0..done { star.covers(rows, star.steps[at].child) } by {
    step_keeps_cover(star, done - 1, last, star.steps[at].child)
  }
}

proof fn root_has_its_rows(star: Wide) {
  claim star.covers(star.first_rows(0), star.root())
  claim star.first_rows(0).size == star.tables.records_of(star.root()).size

  root = star.root()
  records = star.own.records_of(root)
  prove identical(star.first_rows(0), cross_product.of(star.first_scans(0)))
  prove identical(star.first_rows(0).map(row => row.record(root)), records)
}

proof fn all_steps_give_rows(star: Wide, passes: fn(Row) -> Bool) {
  require star.has_one_root()
  claim star.rows().count(passes) == star.first_rows(star.steps.size).count(passes)

  scans = star.first_scans(star.steps.size)
  prove every source in star.own.sources { identical(source.scan(), star.scan_of(source.alias)) }
  prove every at, step in star.steps { identical(scans[at + 1], star.scan_of(step.child)) }
  cross_product.in_any_order(scans, star.own.scans())
  counting.count_in_any_order(
    cross_product.of(scans),
    cross_product.of(star.own.scans()),
    row => all_hold(star.steps, row) and passes(row),
  )
}

// No more of a star's rows pass a test on one scan than that scan's summary has.
pub proof fn count_in_star(star: Wide, alias: u8, passes: fn(Record) -> Bool) {
  require star.has_one_root(), any source in star.tables.sources { source.alias == alias }
  claim star.rows().count(row => passes(row.record(alias)))
    <= star.tables.records_of(alias).count(passes)

  first_rows_are_the_roots(star, star.steps.size)
  all_steps_give_rows(star, row => passes(row.record(alias)))
  count_covered(star, star.first_rows(star.steps.size), alias, passes)
}

spec fn keeps_one(group: [Column], unjoined: [Column]) -> Bool {
  every one in group {
    every other in group { one == other or unjoined.has(one) or unjoined.has(other) }
  }
}

// Whether the group's test is kept on some column, or can't fail on one.
spec fn Wide.keeps_test(self, simple: Plan, group: [Column], tested: [Column]) -> Bool {
  any column in group {
    tested.has(column) or every row in @rows() {
      cell(row, column) == value.null or passes_test(simple, column, row)
    }
  }
}

// The tests that are dropped follow from the others.
proof fn tests_follow(stars: Wide, simple: Plan, tested: [Column], untested: [Column]) {
  require stars.groups == simple.classes, simple.filter != filter.no_rows
  require every group in stars.groups { stars.keeps_test(simple, group, tested) }
  require every column in untested {
    not tested.has(column) and any group in stars.groups { group.has(column) }
  }

  claim every row in stars.rows() { join_classes.all_joined(row, simple.classes) }
  claim every row in stars.rows() {
    if every test in simple.filter.tests { test.passes(row) or untested.has(test.column) } {
      every test in simple.filter.tests { test.passes(row) }
    }
  } by {
    prove join_classes.all_joined(row, simple.classes)
    prove every group in simple.classes {
      any column in group { simple.filter.allows(column, cell(row, column)) }
    }

    prove every column in untested { simple.filter.allows(column, cell(row, column)) }
  }
}
