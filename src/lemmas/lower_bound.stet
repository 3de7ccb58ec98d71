// Why the lower bound holds. It counts the partial rows that pass all that's asked of their inputs.
part of join_bounds

spec fn only_equates_scans(joined: Network) -> Bool {
  joined.crossing.is_empty()
    and every class in joined.classes { class.places.all_distinct(place => place) }
}

spec fn added_keys_hold(class: Class, is_added: [Bool], row: Row, item: Value) -> Bool {
  every at, key in class.keys {
    if is_added.get(class.places[at]) == true { key.column.value_in(row) == item }
  }
}

spec fn fits(joined: Network, is_added: [Bool], row: Row) -> Bool {
  (every place, input in joined.inputs {
    if is_added.get(place) == true { input.keeps(row.record(input.scan.alias)) }
  })
    and every class in joined.classes {
      every at, key in class.keys {
        if is_added.get(class.places[at]) == true {
          added_keys_hold(class, is_added, row, key.column.value_in(row))
        }
      }
    }
}

spec fn fitting_rows(joined: Network, is_added: [Bool]) -> Int {
  partial_rows(joined, is_added).count(row => fits(joined, is_added, row))
}

spec fn Attachment.attaches(self, joined: Network, is_added: [Bool], place: Int) -> Bool {
  joined.classes.get(@class) is some(class)
    and is_fixed_by(class, is_added)
    and class.places.get(@at) is some(own)
    and own == place
}

spec fn are_attachments_before(
  joined: Network,
  is_added: [Bool],
  attachments: [List<Attachment>],
  class: Int,
  at: Int,
) -> Bool {
  attachments.size == joined.inputs.size and every place, own in attachments {
    every attachment: Attachment {
      own.has(attachment)
        == (attachment.attaches(joined, is_added, place)
          and (attachment.class < class or (attachment.class == class and attachment.at < at)))
    }
  }
}

// Whether the input at this place keeps the record, and its keys agree with the partial row.
spec fn is_match(joined: Network, is_added: [Bool], row: Row, place: Int, record: Record) -> Bool {
  joined.inputs.get(place) is some(input)
    and input.keeps(record)
    and every class in joined.classes {
      every at, key in class.keys {
        if class.places[at] == place {
          added_keys_hold(class, is_added, row, record.cell(key.column.name))
        }
      }
    }
}

spec fn matches_at_least(joined: Network, is_added: [Bool], place: Int, fewest: Int) -> Bool {
  joined.inputs.get(place) is some(input) and every row in partial_rows(joined, is_added) {
    if fits(joined, is_added, row) {
      input.scan.records.count(each => is_match(joined, is_added, row, place, each)) >= fewest
    }
  }
}

proof fn all_match_if_unattached(joined: Network, is_added: [Bool], place: Size) {
  require place < joined.inputs.size,
    every attachment: Attachment { not attachment.attaches(joined, is_added, place) }
  claim matches_at_least(joined, is_added, place, joined.inputs[place].rows.lower)

  prove every number, class in joined.classes {
    every at, own in class.places { own != place or not is_fixed_by(class, is_added) }
  } by {
    prove not Attachment { class: number, at }.attaches(joined, is_added, place)
  }
}

spec fn removed_rows(column: KeyColumn, input: Input) -> Int {
  column.records.count(each => column.keeps(each) and not input.keeps(each))
}

proof fn some_match_by_one_attachment(
  joined: Network,
  is_added: [Bool],
  place: Size,
  attachment: Attachment,
  source: Int,
  fewest: Int,
  removed: Int,
) {
  require attachment.attaches(joined, is_added, place), place < joined.inputs.size
  require every other: Attachment {
    if other.attaches(joined, is_added, place) { other == attachment }
  }

  spec class = joined.classes[attachment.class]

  require 0 <= source < class.keys.size, is_added.get(class.places[source]) == true

  spec (mine, theirs) = (class.keys[attachment.at].column, class.keys[source].column)

  require every each in theirs.records {
    if theirs.keeps(each) { fewest <= mine.frequency(each.cell(theirs.name)) }
  }

  require removed_rows(mine, joined.inputs[place]) <= removed

  claim matches_at_least(joined, is_added, place, fewest - removed)

  input = joined.inputs[place]
  partial_rows_come_from(joined, is_added, class.places[source])
  prove every number, other in joined.classes {
    every at, own in other.places {
      if own == place and is_fixed_by(other, is_added) {
        number == attachment.class and at == attachment.at
      }
    }
  } by {
    prove Attachment { class: number, at }.attaches(joined, is_added, place)
  }

  prove every row in partial_rows(joined, is_added) {
    if fits(joined, is_added, row) {
      mine.records.count(each => is_match(joined, is_added, row, place, each)) >= fewest - removed
    }
  } by {
    item = theirs.value_in(row)
    prove mine.allowed.has(item) and fewest <= mine.frequency(item)
    prove every each in mine.records {
      if each.cell(mine.name) == item and input.keeps(each) {
        is_match(joined, is_added, row, place, each)
      }
    }
  }
}

proof fn adding_gives_at_least(joined: Network, is_added: [Bool], place: Int, fewest: Int) {
  require only_equates_scans(joined),
    is_added.size == joined.inputs.size,
    is_added.get(place) == false
  require matches_at_least(joined, is_added, place, fewest)
  claim fitting_rows(joined, is_added.with_item_at(place, true))
    >= fewest * fitting_rows(joined, is_added)

  scan = joined.inputs[place].scan
  after = is_added.with_item_at(place, true)
  count_one_more(joined, is_added, place, row => fits(joined, after, row))
  prove every row: Row {
    every each in scan.records {
      if fits(joined, is_added, row) and is_match(joined, is_added, row, place, each) {
        fits(joined, after, row.with_record(scan.alias, each))
      }
    }
  } by {
    prove every class in joined.classes {
      every at, key in class.keys {
        key.column.value_in(row.with_record(scan.alias, each))
          == if class.places[at] == place {
            each.cell(key.column.name)
          } else {
            key.column.value_in(row)
          }
      }
    }
  }

  prove every row: Row {
    if fits(joined, is_added, row) {
      scan.records.count(each => fits(joined, after, row.with_record(scan.alias, each)))
        >= scan.records.count(each => is_match(joined, is_added, row, place, each))
    }
  }

  counting.sum_at_least(
    partial_rows(joined, is_added),
    row => scan.records.count(each => fits(joined, after, row.with_record(scan.alias, each))),
    row => fits(joined, is_added, row),
    fewest,
  )
}

proof fn one_input_gives_at_least(joined: Network, is_added: [Bool], place: Size) {
  require only_equates_scans(joined),
    marks_only(joined, is_added, [place]),
    place < joined.inputs.size
  claim fitting_rows(joined, is_added) >= joined.inputs[place].rows.lower

  input = joined.inputs[place]
  count_one_input(joined, is_added, place, row => fits(joined, is_added, row))
  prove every each in input.scan.records {
    fits(joined, is_added, Row {}.with_record(input.scan.alias, each)) == input.keeps(each)
  }
}

spec fn is_kept_match(joined: Network, class: Class, filters: Int, row: Row) -> Bool {
  join_key.are_matched(row, class.keys) and every at, place in class.places {
    if at < filters and joined.inputs.get(place) is some(input) {
      input.keeps(row.record(input.scan.alias))
    }
  }
}

// How many of the rows in which a class's keys match pass the filters of its first few inputs.
spec fn kept_matches(joined: Network, class: Class, filters: Int) -> Int {
  cross_product.of(join_key.scans_of(class.keys))
    .count(row => is_kept_match(joined, class, filters, row))
}

proof fn filter_loses_at_most(
  joined: Network,
  class: Class,
  at: Size,
  removed: Int,
  partners: Nat,
) {
  require class.describes(joined.inputs),
    class.places.all_distinct(place => place),
    at < class.keys.size
  require removed_rows(class.keys[at].column, joined.inputs[class.places[at]]) <= removed
  require every record: Record {
    join_key.partners_of(class.keys, at, record) <= partners.value()
  }

  claim kept_matches(joined, class, at + 1)
    >= kept_matches(joined, class, at) - partners.value() * removed

  (own, input) = (class.keys[at].column, joined.inputs[class.places[at]])
  rows = cross_product.of(join_key.scans_of(class.keys))
  lost = rows.count(
    row => join_key.are_matched(row, class.keys) and not input.keeps(row.record(own.alias))
  )
  prove kept_matches(joined, class, at) <= kept_matches(joined, class, at + 1) + lost
  join_key.count_by_hub(class.keys, at, each => not input.keeps(each))
  counting.sum_at_most(
    own.records,
    each => if not input.keeps(each) { join_key.partners_of(class.keys, at, each) } else { 0 },
    each => own.keeps(each) and not input.keeps(each),
    partners.value(),
  )
}

proof fn one_class_gives_at_least(joined: Network, is_added: [Bool], number: Size) {
  require only_equates_scans(joined), number < joined.classes.size

  spec class = joined.classes[number]

  require marks_only(joined, is_added, class.places), is_only_join(joined, class)

  claim fitting_rows(joined, is_added) >= kept_matches(joined, class, class.keys.size)

  rows = cross_product.of(join_key.scans_of(class.keys))
  own = joined.classes[number]
  rows_of_one_class(joined, is_added, class, class.keys)
  counting.count_in_any_order(
    partial_rows(joined, is_added),
    rows,
    row => fits(joined, is_added, row),
  )
  prove joins_two_of(own, own)
  counting.only_one_counts(joined.classes, other => joins_two_of(other, own))
  prove every at, other in joined.classes {
    at == number or every i, a in other.places {
      every j, b in other.places {
        if own.places.has(a) and own.places.has(b) { i == j }
      }
    }
  } by {
    counting.only_one_counts(other.places, place => own.places.has(place))
  }

  prove every row in rows {
    if is_kept_match(joined, class, class.keys.size, row) { fits(joined, is_added, row) }
  }
}

proof fn all_that_fit_are_results(joined: Network, is_added: [Bool]) {
  require only_equates_scans(joined), is_added.size == joined.inputs.size
  claim if every each in is_added { each } {
    fitting_rows(joined, is_added) <= true_count(joined)
  } by {
    count_all_inputs(joined, is_added)
    prove every row: Row {
      every class in joined.classes {
        if fits(joined, is_added, row) { join_key.are_matched(row, class.keys) }
      }
    }

    prove every row: Row {
      if fits(joined, is_added, row) { joined.plan.passes(row) }
    }
  }
}
