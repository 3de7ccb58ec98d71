// The rows of the inputs that have been added so far, which both bounds reason about.
part of join_bounds

spec fn marks_only(joined: Network, is_added: [Bool], places: [Size]) -> Bool {
  is_added.size == joined.inputs.size
    and every place, each in is_added { each == places.has(place) }
}

spec fn is_fixed_by(class: Class, is_added: [Bool]) -> Bool {
  any place in class.places { is_added.get(place) == true }
}

spec fn are_added(scans: [Scanned], all: [Scanned], is_added: [Bool]) -> Bool {
  (every scan in scans {
    any place, each in all { is_added.get(place) == true and identical(each, scan) }
  })
    and every place, each in all {
      if is_added.get(place) == true { is_among(each, scans) }
    }
}

spec fn added_scans(all: [Scanned], is_added: [Bool]) -> [Scanned] {
  claim are_added(result, all, is_added)
  claim if cross_product.are_distinct(all) { cross_product.are_distinct(result) }

  last = all.last() else return []
  rest = added_scans(all[..all.size - 1], is_added)
  if is_added.get(all.size - 1) == true { rest + [last] } else { rest }
}

spec fn partial_rows(joined: Network, is_added: [Bool]) -> [Row] {
  opaque

  cross_product.of(added_scans(joined.scans(), is_added))
}

proof fn partial_rows_are(joined: Network, is_added: [Bool], scans: [Scanned]) {
  require are_added(scans, joined.scans(), is_added), cross_product.are_distinct(scans)
  claim is_permutation(partial_rows(joined, is_added), cross_product.of(scans))

  cross_product.in_any_order(added_scans(joined.scans(), is_added), scans)
}

proof fn partial_rows_come_from(joined: Network, is_added: [Bool], place: Size) {
  require place < joined.inputs.size, is_added.get(place) == true

  spec scan = joined.inputs[place].scan
  claim every row in partial_rows(joined, is_added) {
    is_among(row.record(scan.alias), scan.records)
  }

  cross_product.rows_come_from(added_scans(joined.scans(), is_added))
}

proof fn no_inputs_give_one_row(joined: Network, is_added: [Bool]) {
  require marks_only(joined, is_added, [])
  claim partial_rows(joined, is_added).size == 1
}

proof fn count_one_input(joined: Network, is_added: [Bool], place: Size, passes: fn(Row) -> Bool) {
  require marks_only(joined, is_added, [place]), place < joined.inputs.size

  spec scan = joined.inputs[place].scan
  claim partial_rows(joined, is_added).count(passes)
    == scan.records.count(each => passes(Row {}.with_record(scan.alias, each)))

  partial_rows_are(joined, is_added, [scan])
  cross_product.count_extended([Row {}], scan, passes)
}

// Whether there's one key for each scan that the class's keys are from.
spec fn stand_for(keys: [JoinKey], all: [JoinKey]) -> Bool {
  keys.all_distinct(key => key.column.alias)
    and (every key in keys { is_among(key, all) })
    and every each in all {
      any key in keys { key.column.alias == each.column.alias }
    }
}

proof fn rows_of_one_class(joined: Network, is_added: [Bool], class: Class, keys: [JoinKey]) {
  require marks_only(joined, is_added, class.places),
    class.describes(joined.inputs),
    stand_for(keys, class.keys)
  claim cross_product.are_distinct(join_key.scans_of(keys))
  claim is_permutation(partial_rows(joined, is_added), cross_product.of(join_key.scans_of(keys)))

  prove every key in class.keys { is_among(key.column.scan(), join_key.scans_of(keys)) }

  partial_rows_are(joined, is_added, join_key.scans_of(keys))
}

proof fn count_one_more(joined: Network, is_added: [Bool], place: Int, passes: fn(Row) -> Bool) {
  require is_added.size == joined.inputs.size, is_added.get(place) == false

  spec scan = joined.inputs[place].scan
  spec after = is_added.with_item_at(place, true)
  claim partial_rows(joined, after).count(passes) == partial_rows(joined, is_added)
    .sum(row => scan.records.count(each => passes(row.with_record(scan.alias, each))))

  rows_with_one_more(joined, is_added, place)
  cross_product.count_extended(partial_rows(joined, is_added), scan, passes)
}

proof fn rows_with_one_more(joined: Network, is_added: [Bool], place: Int) {
  require is_added.size == joined.inputs.size, is_added.get(place) == false

  spec scan = joined.inputs[place].scan
  spec after = is_added.with_item_at(place, true)
  claim is_permutation(
    partial_rows(joined, after),
    cross_product.extended(partial_rows(joined, is_added), scan),
  )

  partial_rows_are(joined, after, added_scans(joined.scans(), is_added) + [scan])
}

proof fn count_all_inputs(joined: Network, is_added: [Bool]) {
  require is_added.size == joined.inputs.size, every each in is_added { each }
  claim true_count(joined) == partial_rows(joined, is_added).count(row => joined.plan.passes(row))

  partial_rows_are(joined, is_added, joined.scans())
}
