// Why a query's plan has the query's true count.
part of estimator

spec fn is_from(tables: Scope, row: Row) -> Bool {
  every source in tables.sources {
    counting.is_among(row.record(source.alias), source.summary.records)
  }
}

spec fn planned_rows(tables: Scope, simple: Plan) -> Int {
  cross_product.of(tables.scans()).count(row => simple.passes(row))
}

proof fn plan_has_true_count(catalog: Catalog, asked: Query, tables: Scope, simple: Plan) {
  require asked.has_distinct_aliases(), tables.is_of(catalog.tables, asked.scans)
  require every row: Row {
    if is_from(tables, row) { simple.passes(row) == asked.passes(row) }
  }

  claim planned_rows(tables, simple) == true_count(catalog, asked)

  scans = asked.scans.map(scan => scanned(catalog, scan))
  cross_product.in_any_order(tables.scans(), scans)
  cross_product.rows_come_from(tables.scans())
  prove every row in cross_product.of(tables.scans()) { is_from(tables, row) }
  counting.count_in_any_order(
    cross_product.of(tables.scans()),
    cross_product.of(scans),
    row => asked.passes(row),
  )
}

spec fn is_within(given: Answer, bounds: Bounds) -> Bool {
  bounds.allows(given.lower.value()) and bounds.allows(given.upper.value())
}

proof fn links_keep_rows(stars: Wide, simple: Plan) {
  require star.are_followed(stars.steps, stars.own, simple)
  claim stars.rows().count(row => simple.passes(row)) == planned_rows(stars.own, simple)

  prove every row: Row {
    every step in stars.steps {
      if simple.passes(row) { step.holds(row) }
    }
  }
}

proof fn rest_has_a_row(stars: Wide, simple: Plan, rest: Plan) {
  require every row: Row {
    if simple.passes(row) { rest.passes(row) }
  }

  claim stars.rows().count(row => simple.passes(row)) == 0 or planned_rows(stars.tables, rest) > 0

  wide.rows_are_in_product(stars)
}
