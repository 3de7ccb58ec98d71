// Every way to choose one row from each of some scans. A query's true count is defined by these.
import ./counting { is_among }
import ./row { Record, Row, records_go_in_any_order }

// A scan's alias, and its table's rows.
pub spec data Scanned { alias: u8, records: List<Record> }

pub spec fn of(scans: [Scanned]) -> [Row] {
  last = scans.last() else return [Row {}]
  extended(of(scans[..scans.size - 1]), last)
}

pub spec fn extended(rows: [Row], scan: Scanned) -> [Row] {
  opaque

  rows.flat_map(row => scan.records.map(record => row.with_record(scan.alias, record)))
}

pub spec fn are_distinct(scans: [Scanned]) -> Bool { scans.all_distinct(scan => scan.alias) }

pub proof fn count_extended(rows: [Row], scan: Scanned, passes: fn(Row) -> Bool) {
  claim extended(rows, scan).count(passes)
    == rows.sum(row => scan.records.count(record => passes(row.with_record(scan.alias, record))))

  unfold extended(rows, scan)
}

pub proof fn rows_come_from(scans: [Scanned]) {
  require are_distinct(scans)
  claim every row in of(scans) {
    every scan in scans { is_among(row.record(scan.alias), scan.records) }
  }

  if scans.last() is some(last) {
    rows_come_from(scans[..scans.size - 1])
    unfold extended(of(scans[..scans.size - 1]), last)
  }
}

// A row is still there if the scans are given other records, so long as they keep the row's.
pub proof fn keeps_row(first: [Scanned], second: [Scanned], wanted: Row) {
  require are_distinct(first), first.size == second.size, is_among(wanted, of(first))
  require every at, scan in second {
    scan.alias == first[at].alias and is_among(wanted.record(scan.alias), scan.records)
  }

  claim is_among(wanted, of(second))

  if first.last() is some(last) {
    (rest, others) = (first[..first.size - 1], second[..second.size - 1])
    record = wanted.record(last.alias)
    prove any row in of(rest) { identical(row.with_record(last.alias, record), wanted) } by {
      unfold extended(of(rest), last)
    }

    if of(rest).first_where(row => identical(row.with_record(last.alias, record), wanted))
        is some(shorter) {
      keeps_row(rest, others, shorter)
      has_extended(of(others), second[second.size - 1], shorter, record)
    }
  }
}

proof fn has_extended(rows: [Row], scan: Scanned, row: Row, record: Record) {
  require is_among(row, rows), is_among(record, scan.records)
  claim is_among(row.with_record(scan.alias, record), extended(rows, scan))
}

// The order of the scans only changes the order of the rows.
pub proof fn in_any_order(first: [Scanned], second: [Scanned]) {
  require are_distinct(first), are_distinct(second)
  require every scan in first { is_among(scan, second) },
    every scan in second { is_among(scan, first) }
  claim is_permutation(of(first), of(second))

  if first.last() is some(last) and second.find_where(scan => identical(scan, last)) is some(at) {
    rest = first[..first.size - 1]

    in_any_order(rest, second.without(at))
    extend_both(of(rest), of(second.without(at)), last)
    with_one_last(second, at)
  }
}

pub proof fn with_one_last(scans: [Scanned], at: Int) {
  require are_distinct(scans), 0 <= at < scans.size
  claim is_permutation(of(scans), extended(of(scans.without(at)), scans[at]))

  (rest, last) = (scans[..scans.size - 1], scans[scans.size - 1])
  if at < rest.size {
    with_one_last(rest, at)
    extend_both(of(rest), extended(of(rest.without(at)), scans[at]), last)
    swap_last_two(of(rest.without(at)), scans[at], last)
  }
}

proof fn extend_both(first: [Row], second: [Row], scan: Scanned) {
  require is_permutation(first, second)
  claim is_permutation(extended(first, scan), extended(second, scan))

  prove every wanted: Row {
    extended(first, scan).count_of(wanted) == extended(second, scan).count_of(wanted)
  } by {
    count_copies(first, scan, wanted)
  }
}

// How many of the scan's records turn the row into the wanted one.
spec fn copies(row: Row, scan: Scanned, wanted: Row) -> Int {
  scan.records.sum(record => Int(identical(row.with_record(scan.alias, record), wanted)))
}

proof fn count_copies(rows: [Row], scan: Scanned, wanted: Row) {
  claim extended(rows, scan).count_of(wanted) == rows.sum(row => copies(row, scan, wanted))
}

proof fn sum_extended(rows: [Row], scan: Scanned, term: fn(Row) -> Int) {
  claim extended(rows, scan).sum(term)
    == rows.sum(row => scan.records.sum(record => term(row.with_record(scan.alias, record))))
}

spec fn copies_by_two(row: Row, first: Scanned, second: Scanned, wanted: Row) -> Int {
  first.records.sum(record => copies(row.with_record(first.alias, record), second, wanted))
}

proof fn swap_last_two(rows: [Row], first: Scanned, second: Scanned) {
  require first.alias != second.alias

  spec one = extended(extended(rows, first), second)
  spec other = extended(extended(rows, second), first)
  claim is_permutation(one, other)

  prove every wanted: Row { one.count_of(wanted) == other.count_of(wanted) } by {
    count_copies(extended(rows, first), second, wanted)
    sum_extended(rows, first, row => copies(row, second, wanted))
    sum_extended(rows, second, row => copies(row, first, wanted))
    prove every row in rows {
      copies_by_two(row, first, second, wanted) == copies_by_two(row, second, first, wanted)
    } by {
      swap_for_row(row, first, second, wanted)
    }

    prove one.count_of(wanted) == rows.sum(row => copies_by_two(row, first, second, wanted))
    prove other.count_of(wanted) == rows.sum(row => copies_by_two(row, second, first, wanted))
  }
}

proof fn swap_for_row(row: Row, first: Scanned, second: Scanned, wanted: Row) {
  require first.alias != second.alias
  claim copies_by_two(row, first, second, wanted) == copies_by_two(row, second, first, wanted)

  prove every a in first.records {
    every b in second.records {
      identical(
        row.with_record(first.alias, a).with_record(second.alias, b),
        row.with_record(second.alias, b).with_record(first.alias, a),
      )
    }
  }

  sum_by_rows_or_columns(
    first.records,
    second.records,
    (a, b) => Int(identical(row.with_record(first.alias, a).with_record(second.alias, b), wanted)),
    a => copies(row.with_record(first.alias, a), second, wanted),
    b => copies(row.with_record(second.alias, b), first, wanted),
  )
}
