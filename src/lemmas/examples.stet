// The estimator's claims on some plain cases, to show that their terms mean what they say.
part of estimator

pub proof fn one_scan_counts_its_rows(catalog: Catalog, asked: Query, scan: Scan) {
  require asked.scans == [scan]
  claim true_count(catalog, asked) == scanned(catalog, scan).records
    .count(each => asked.passes(Row {}.with_record(scan.alias, each)))
}

// `x < low` and `y > high`, where y is x or is joined to it, whatever else is asked.
pub proof fn opposite_ranges_are_contradictory(
  asked: Query,
  x: Column,
  y: Column,
  low: Literal,
  high: Literal,
) {
  require low <= high, x == y or asked.equalities.has(Equality { left: x, right: y })
  require asked.conditions.has(:compare(x, :less, low)),
    asked.conditions.has(:compare(y, :greater, high))
  claim asked.is_contradictory()

  columns: List<Column> = if x == y { [x] } else { [x, y] }

  prove query.are_connected(asked.equalities, columns) and asked.leaves_no_value(columns)
}

// "a and (b or c)" is "c or b", "a" and "a".
pub proof fn swaps_and_repeats_are_included(
  asked: Query,
  a: Condition,
  b: Condition,
  c: Condition,
) {
  spec first = Query { ..asked, conditions: [:both(a, :either(b, c))] }
  spec second = Query { ..asked, conditions: [:either(c, b), a, a] }
  claim first.includes(second) and second.includes(first)
}
