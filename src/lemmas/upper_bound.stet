// Why the upper bound holds. It counts the partial rows that could become a row of the result.
part of join_bounds

spec fn completes(joined: Network, is_added: [Bool], full: Row, row: Row) -> Bool {
  joined.plan.passes(full) and every place, input in joined.inputs {
    if is_added.get(place) == true {
      identical(full.record(input.scan.alias), row.record(input.scan.alias))
    }
  }
}

spec fn is_useful(joined: Network, is_added: [Bool], row: Row) -> Bool {
  any full: Row { completes(joined, is_added, full, row) }
}

spec fn useful_rows(joined: Network, is_added: [Bool]) -> Int {
  partial_rows(joined, is_added).count(row => is_useful(joined, is_added, row))
}

spec fn can_match(joined: Network, is_added: [Bool], row: Row, alias: u8, record: Record) -> Bool {
  any full: Row {
    completes(joined, is_added, full, row) and identical(full.record(alias), record)
  }
}

// No partial row matches more than `most` rows of the input at this place.
spec fn matches_at_most(joined: Network, is_added: [Bool], place: Int, most: Int) -> Bool {
  opaque

  joined.inputs.get(place) is some(input) and every row: Row {
    input.scan.records.count(each => can_match(joined, is_added, row, input.scan.alias, each))
      <= most
  }
}

spec fn are_limits(joined: Network, is_added: [Bool], matches: [Int]) -> Bool {
  matches.size == joined.inputs.size
    and every place, most in matches { matches_at_most(joined, is_added, place, most) }
}

// The value that the added inputs give a class in a partial row.
spec fn fixed_value(class: Class, is_added: [Bool], row: Row) -> Value {
  at = class.places.find_where(place => is_added.get(place) == true) else return value.null
  class.keys[at].column.value_in(row)
}

proof fn matches_have_fixed_value(
  joined: Network,
  is_added: [Bool],
  class: Class,
  place: Size,
  row: Row,
) {
  require is_among(class, joined.classes), is_fixed_by(class, is_added), place < joined.inputs.size

  spec scan = joined.inputs[place].scan
  claim every each in scan.records {
    if can_match(joined, is_added, row, scan.alias, each) {
      class.finds(place, each, fixed_value(class, is_added, row))
    }
  }

  prove every full: Row {
    if completes(joined, is_added, full, row) {
      join_key.are_matched(full, class.keys)
        and fixed_value(class, is_added, full) == fixed_value(class, is_added, row)
    }
  }
}

proof fn key_is_a_limit(joined: Network, is_added: [Bool], class: Class, at: Size) {
  require is_among(class, joined.classes), is_fixed_by(class, is_added), at < class.keys.size
  claim matches_at_most(joined, is_added, class.places[at], class.keys[at].heaviest)

  own = class.keys[at].column
  prove every row: Row {
    own.records.count(each => can_match(joined, is_added, row, own.alias, each))
      <= class.keys[at].heaviest
  } by {
    matches_have_fixed_value(joined, is_added, class, class.places[at], row)
    item = fixed_value(class, is_added, row)
    prove every each in own.records {
      if can_match(joined, is_added, row, own.alias, each) {
        own.allowed.has(item) and each.cell(own.name) == item
      }
    }

    prove own.records.count(each => can_match(joined, is_added, row, own.alias, each))
      <= own.frequency(item)
  }
}

proof fn double_key_is_a_limit(joined: Network, is_added: [Bool], key: DoubleKey) {
  require key.limits(joined.inputs, joined.classes)
  require is_fixed_by(joined.classes[key.classes.0], is_added),
    is_fixed_by(joined.classes[key.classes.1], is_added)
  claim matches_at_most(joined, is_added, key.place, key.heaviest)

  (first, second) = (joined.classes[key.classes.0], joined.classes[key.classes.1])
  scan = joined.inputs[key.place].scan
  prove every row: Row {
    scan.records.count(each => can_match(joined, is_added, row, scan.alias, each)) <= key.heaviest
  } by {
    matches_have_fixed_value(joined, is_added, first, key.place, row)
    matches_have_fixed_value(joined, is_added, second, key.place, row)
    (one, other) = (fixed_value(first, is_added, row), fixed_value(second, is_added, row))
    prove scan.records.count(each => can_match(joined, is_added, row, scan.alias, each))
      <= scan.records.count(
        each => first.finds(key.place, each, one) and second.finds(key.place, each, other)
      )
  }
}

proof fn adding_gives_at_most(joined: Network, is_added: [Bool], place: Int, most: Int) {
  require is_added.size == joined.inputs.size, is_added.get(place) == false
  require matches_at_most(joined, is_added, place, most)
  claim useful_rows(joined, is_added.with_item_at(place, true))
    <= most * useful_rows(joined, is_added)

  scan = joined.inputs[place].scan
  after = is_added.with_item_at(place, true)
  count_one_more(joined, is_added, place, row => is_useful(joined, after, row))
  prove every row: Row {
    every each in scan.records {
      if is_useful(joined, after, row.with_record(scan.alias, each)) {
        can_match(joined, is_added, row, scan.alias, each)
      }
    }
  }

  prove every row: Row {
    scan.records.count(each => is_useful(joined, after, row.with_record(scan.alias, each)))
      <= scan.records.count(each => can_match(joined, is_added, row, scan.alias, each))
  }

  counting.sum_at_most(
    partial_rows(joined, is_added),
    row => scan.records.count(each => is_useful(joined, after, row.with_record(scan.alias, each))),
    row => is_useful(joined, is_added, row),
    most,
  )
}

proof fn one_input_gives_at_most(joined: Network, is_added: [Bool], place: Size) {
  require marks_only(joined, is_added, [place]), place < joined.inputs.size
  claim useful_rows(joined, is_added) <= joined.inputs[place].usable

  scan = joined.inputs[place].scan
  count_one_input(joined, is_added, place, row => is_useful(joined, is_added, row))
  prove scan.records.count(
    each => is_useful(joined, is_added, Row {}.with_record(scan.alias, each))
  ) <= scan.records.count(each => network.can_use(joined.plan, scan.alias, each))
}

proof fn one_class_gives_at_most(joined: Network, is_added: [Bool], class: Class, keys: [JoinKey]) {
  require marks_only(joined, is_added, class.places),
    is_among(class, joined.classes),
    stand_for(keys, class.keys)

  spec rows = cross_product.of(join_key.scans_of(keys))
  claim cross_product.are_distinct(join_key.scans_of(keys))
  claim useful_rows(joined, is_added) <= rows.count(row => join_key.are_matched(row, keys))

  rows_of_one_class(joined, is_added, class, keys)
  counting.count_in_any_order(
    partial_rows(joined, is_added),
    rows,
    row => is_useful(joined, is_added, row),
  )
  prove every row in rows {
    every full: Row {
      if completes(joined, is_added, full, row) { join_key.are_matched(row, keys) }
    }
  } by {
    prove join_key.are_matched(full, class.keys)
    prove every key in class.keys { key.column.value_in(row) == key.column.value_in(full) }
  }
}

proof fn all_results_are_useful(joined: Network, is_added: [Bool]) {
  require is_added.size == joined.inputs.size
  claim if every each in is_added { each } {
    true_count(joined) <= useful_rows(joined, is_added)
  } by {
    count_all_inputs(joined, is_added)
  }
}
