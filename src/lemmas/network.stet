// Why a network's classes and double keys say what its plan does.
part of network

proof fn class_describes_inputs(
  tables: Scope,
  given: Filter,
  columns: [Column],
  class: Class,
  local: [Filter],
  inputs: [Input],
) {
  require class.is_for(tables, given, columns),
    given != filter.no_rows,
    have_tests(tables, local, given.tests)
  require inputs.size == tables.sources.size, local.size == inputs.size
  require every at, input in inputs {
    identical(input.scan, tables.sources[at].scan()) and input.filter == local[at]
  }

  claim class.describes(inputs)

  prove every at, column in columns {
    every record: Record {
      if inputs[class.places[at]].keeps(record) { given.allows(column, record.cell(column.name)) }
    }
  }
}

proof fn class_matches(
  tables: Scope,
  given: Filter,
  columns: List<Column>,
  class: Class,
  row: Row,
) {
  require class.is_for(tables, given, columns),
    simplify.tests_alike(given, columns),
    given.passes(row)
  claim join_key.are_matched(row, class.keys) == join_classes.all_joined(row, [columns])

  prove every at, column in columns {
    class.keys[at].column.value_in(row) == cell(row, column)
      and given.allows(column, cell(row, column))
  }
}

proof fn double_key_limits(
  tables: Scope,
  simple: Plan,
  key: DoubleKey,
  inputs: [Input],
  classes: [Class],
) {
  require key.is_for(tables, simple),
    inputs.size == tables.sources.size,
    classes.size == simple.classes.size
  require every at, input in inputs { identical(input.scan, tables.sources[at].scan()) }
  require every at, class in classes { class.is_for(tables, simple.filter, simple.classes[at]) }
  claim key.limits(inputs, classes)

  source = tables.sources[key.place]
  records = source.summary.records
  (first, second) = (classes[key.classes.0], classes[key.classes.1])
  finds_in_columns(tables, simple.filter, simple.classes[key.classes.0], first, key.place)
  finds_in_columns(tables, simple.filter, simple.classes[key.classes.1], second, key.place)
  if source.summary.pairs.first_where(each => key.is_of_pair(simple, source.alias, each))
      is some(selected) {
    prove every one: Value {
      every other: Value {
        records.count(
          each => first.finds(key.place, each, one) and second.finds(key.place, each, other)
        ) <= key.heaviest
      }
    } by {
      if records.first_where(
        each => first.finds(key.place, each, one) and second.finds(key.place, each, other)
      ) is some(found) {
        (a, b) = (found.cell(selected.first), found.cell(selected.second))
        prove a != value.null and b != value.null
        prove every each in records {
          if first.finds(key.place, each, one) and second.finds(key.place, each, other) {
            each.cell(selected.first) == a and each.cell(selected.second) == b
          }
        }

        prove pair.rows_of_both(selected.joint.tallies, a, b) == records.count(
          each => each.cell(selected.first) == a and each.cell(selected.second) == b
        )
      }
    }
  }
}

proof fn finds_in_columns(
  tables: Scope,
  given: Filter,
  columns: [Column],
  class: Class,
  place: Size,
) {
  require class.is_for(tables, given, columns),
    simplify.tests_alike(given, columns),
    place < tables.sources.size
  claim every column in columns {
    every record: Record {
      every item: Value {
        if column.alias == tables.sources[place].alias and class.finds(place, record, item) {
          record.cell(column.name) == item and item != value.null
        }
      }
    }
  }
}
