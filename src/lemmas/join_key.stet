// How many rows of a cross product have keys that match.
part of join_key

proof fn covers_more(bands: [Band], added: Band) {
  require every band in bands { band.span.end <= added.span.low }
  claim every item: Value {
    Int(cover(bands + [added], item)) == Int(cover(bands, item)) + Int(added.span.has(item))
  }
}

// How many ways there are to choose a row with this value from each key but the hub.
pub spec fn partners(keys: [JoinKey], hub: Int, item: Value) -> Int {
  claim result >= 0

  last = keys.last() else return 1
  rest = partners(keys[..keys.size - 1], hub, item)
  if keys.size - 1 == hub { rest } else { rest * last.column.frequency(item) }
}

pub spec fn partners_of(keys: [JoinKey], hub: Int, record: Record) -> Int {
  key = keys.get(hub) else return 0
  if key.column.keeps(record) { partners(keys, hub, record.cell(key.column.name)) } else { 0 }
}

spec fn partners_in(keys: [JoinKey], hub: Int, bands: [Band], record: Record) -> Int {
  key = keys.get(hub) else return 0
  item = record.cell(key.column.name)
  if key.column.keeps(record) and cover(bands, item) { partners(keys, hub, item) } else { 0 }
}

spec fn matches_in(keys: [JoinKey], hub: Int, bands: [Band]) -> Int {
  key = keys.get(hub) else return 0
  key.column.records.sum(each => partners_in(keys, hub, bands, each))
}

proof fn matches_between(keys: [JoinKey], hub: Size, band: Band, fewest: Int, most: Int) {
  require hub < keys.size

  spec column = keys[hub].column

  require every item: Value {
    if band.span.has(item) and column.allowed.has(item) {
      fewest <= partners(keys, hub, item) <= most
    }
  }

  claim fewest * column.rows_in(band.span) <= matches_in(keys, hub, [band])
  claim matches_in(keys, hub, [band]) <= most * column.rows_in(band.span)

  own = keys[hub].column
  counting.sum_at_least(
    column.records,
    each => partners_in(keys, hub, [band], each),
    each => own.keeps(each) and band.span.has(each.cell(own.name)),
    fewest,
  )
  counting.sum_at_most(
    column.records,
    each => partners_in(keys, hub, [band], each),
    each => own.keeps(each) and band.span.has(each.cell(own.name)),
    most,
  )
}

// The matched rows can be counted from the rows of any one key.
pub proof fn count_by_hub(keys: [JoinKey], hub: Int, is_wanted: fn(Record) -> Bool) {
  require 0 <= hub < keys.size, allow_the_same(keys), cross_product.are_distinct(scans_of(keys))

  spec column = keys[hub].column
  claim cross_product.of(scans_of(keys))
      .count(row => are_matched(row, keys) and is_wanted(row.record(column.alias)))
    == column.records.sum(each => if is_wanted(each) { partners_of(keys, hub, each) } else { 0 })

  own = keys[hub].column
  others = cross_product.of(scans_of(keys.without(hub)))
  all = cross_product.extended(others, own.scan())
  cross_product.with_one_last(scans_of(keys), hub)
  prove identical(scans_of(keys).without(hub), scans_of(keys.without(hub)))
  counting.count_in_any_order(
    cross_product.of(scans_of(keys)),
    all,
    row => are_matched(row, keys) and is_wanted(row.record(own.alias)),
  )
  cross_product.count_extended(
    others,
    own.scan(),
    row => are_matched(row, keys) and is_wanted(row.record(own.alias)),
  )
  prove every each in own.records {
    others.count(row => are_matched(row.with_record(own.alias, each), keys))
      == partners_of(keys, hub, each)
  } by {
    count_partners_of(keys, hub, each)
  }

  sum_by_rows_or_columns(
    others,
    own.records,
    (row, each) => Int(are_matched(row.with_record(own.alias, each), keys) and is_wanted(each)),
    row => own.records.count(
      each => are_matched(row.with_record(own.alias, each), keys) and is_wanted(each)
    ),
    each => if is_wanted(each) { partners_of(keys, hub, each) } else { 0 },
  )
  prove every row in others {
    own.records.count(
      each => are_matched(row.with_record(own.alias, each), keys)
        and is_wanted(row.with_record(own.alias, each).record(own.alias))
    )
      == own.records.count(
        each => are_matched(row.with_record(own.alias, each), keys) and is_wanted(each)
      )
  }

  counting.same_terms(
    others,
    row => own.records.count(
      each => are_matched(row.with_record(own.alias, each), keys)
        and is_wanted(row.with_record(own.alias, each).record(own.alias))
    ),
    row => own.records.count(
      each => are_matched(row.with_record(own.alias, each), keys) and is_wanted(each)
    ),
  )
  prove all.count(row => are_matched(row, keys) and is_wanted(row.record(own.alias))) == others.sum(
    row => own.records.count(
      each => are_matched(row.with_record(own.alias, each), keys) and is_wanted(each)
    )
  )
}

spec fn all_hold(row: Row, keys: [JoinKey], item: Value) -> Bool {
  every key in keys { key.column.value_in(row) == item }
}

proof fn count_partners_of(keys: [JoinKey], hub: Int, record: Record) {
  require 0 <= hub < keys.size, allow_the_same(keys), cross_product.are_distinct(scans_of(keys))

  spec column = keys[hub].column
  spec others = keys.without(hub)
  claim cross_product.of(scans_of(others))
      .count(row => are_matched(row.with_record(column.alias, record), keys))
    == partners_of(keys, hub, record)

  item = record.cell(column.name)
  prove every at, key in keys {
    at == hub
      or (key.column.alias != column.alias
        and identical(key, others[if at < hub { at } else { at - 1 }]))
  }

  prove every row: Row {
    are_matched(row.with_record(column.alias, record), keys)
      == (column.keeps(record) and all_hold(row, others, item))
  }

  count_holding(others, item)
  partners_without(keys, hub, item)
}

proof fn count_holding(keys: [JoinKey], item: Value) {
  require cross_product.are_distinct(scans_of(keys))
  claim cross_product.of(scans_of(keys)).count(row => all_hold(row, keys, item))
    == partners(keys, -1, item)

  if keys.last() is some(last) {
    rest = keys[..keys.size - 1]
    own = last.column
    rows = cross_product.of(scans_of(rest))
    prove identical(scans_of(keys), scans_of(rest) + [own.scan()])
    count_holding(rest, item)
    cross_product.count_extended(rows, own.scan(), row => all_hold(row, keys, item))
    prove every key in rest { key.column.alias != own.alias }
    prove every row in rows {
      own.records.count(each => all_hold(row.with_record(own.alias, each), keys, item))
        == if all_hold(row, rest, item) { own.frequency(item) } else { 0 }
    } by {
      prove every each in own.records {
        all_hold(row.with_record(own.alias, each), keys, item)
          == (all_hold(row, rest, item) and each.cell(own.name) == item)
      }
    }

    counting.sum_at_least(
      rows,
      row => own.records.count(each => all_hold(row.with_record(own.alias, each), keys, item)),
      row => all_hold(row, rest, item),
      own.frequency(item),
    )
    counting.sum_at_most(
      rows,
      row => own.records.count(each => all_hold(row.with_record(own.alias, each), keys, item)),
      row => all_hold(row, rest, item),
      own.frequency(item),
    )
  }
}

proof fn partners_without(keys: [JoinKey], hub: Int, item: Value) {
  require 0 <= hub
  claim partners(keys, hub, item)
    == partners(if hub < keys.size { keys.without(hub) } else { keys }, -1, item)

  if keys.last() is some(last) {
    rest = keys[..keys.size - 1]
    partners_without(rest, hub, item)
  }
}
