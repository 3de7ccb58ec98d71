// A plan with its statistics: the filtered scans, and the keys that join them.
part lemmas/network

import ./assumption { Assumption }
import ./column_pair { ColumnPair }
import ./condition { Column }
import ./count { Count }
import ./cross_product { Scanned }
import ./filter { Filter }
import ./histogram
import ./join_classes
import ./join_key { JoinKey, KeyColumn }
import ./pair
import ./plan { Plan }
import ./row { Record, Row, cell }
import ./scope { Scope }
import ./selection
import ./simplify
import ./summary { SelectedPair }
import ./value { Value }
import ./value_set { ValueSet }

// A scan, with the part of the filter that's about it alone.
pub data Input {
  filter: Filter,
  rows: Count,                // how many rows pass that filter
  assumed: List<Assumption>,  // what the estimate of that assumes
  usable: Int,                // At most this many of those are in the result.
  scan: ProofOnly<Scanned>,
}

pub spec fn Input.keeps(self, record: Record) -> Bool { @filter.passes(record.as_row()) }

pub spec fn can_use(simple: Plan, alias: u8, record: Record) -> Bool {
  any row: Row { simple.passes(row) and identical(row.record(alias), record) }
}

pub spec fn Input.is_counted_for(self, simple: Plan) -> Bool {
  @rows.allows(@scan.records.count(record => @keeps(record)))
    and @scan.records.count(record => can_use(simple, @scan.alias, record)) <= @usable
}

// Columns that are all equal. `places` has each column's input.
pub type Class {
  pub readonly columns: List<Column>,
  pub readonly places: List<Size>,
  pub readonly keys: List<JoinKey>,
}
  claim @keys.size > 1 and @columns.size == @keys.size and @places.size == @keys.size
  claim join_key.allow_the_same(@keys)
  claim every i, one in @keys {
    every j, other in @keys {
      (one.column.alias == other.column.alias) == (@places.get(i) == @places.get(j))
    }
  }

// Whether each key is a column of its input, which only keeps the values that the key allows.
pub spec fn Class.describes(self, inputs: [Input]) -> Bool {
  every at, key in @keys {
    @places.get(at) is some(place)
      and inputs.get(place) is some(input)
      and identical(key.column.scan(), input.scan)
      and every record: Record {
        if input.keeps(record) { key.column.keeps(record) }
      }
  }
}

// A selected pair of an input's columns that are in two different classes, whose positions are
// given in order, as are their columns. No pair of values has more than `heaviest` rows.
pub data DoubleKey { place: Size, classes: (Size, Size), columns: ColumnPair, heaviest: Int }

// Whether the record has this value for each of the class's keys that's from this place.
pub spec fn Class.finds(self, place: Size, record: Record, item: Value) -> Bool {
  every at, key in @keys {
    if @places.get(at) == place {
      key.column.keeps(record) and record.cell(key.column.name) == item
    }
  }
}

pub spec fn DoubleKey.limits(self, inputs: [Input], classes: [Class]) -> Bool {
  inputs.get(@place) is some(input)
    and classes.get(@classes.0) is some(first)
    and classes.get(@classes.1) is some(second)
    and every one: Value {
      every other: Value {
        input.scan.records.count(
          each => first.finds(@place, each, one) and second.finds(@place, each, other)
        ) <= @heaviest
      }
    }
}

// The inputs are in the order of the scope's sources. `crossing` has the exclusions that mention
// several of them.
pub type Network {
  pub readonly inputs: List<Input>,
  pub readonly classes: List<Class>,
  pub readonly double_keys: List<DoubleKey>,
  pub readonly crossing: List<Filter>,
  pub readonly plan: ProofOnly<Plan>,
}
  claim @inputs.all_distinct(input => input.scan.alias)
  claim every input in @inputs { input.is_counted_for(@plan) }
  claim every class in @classes { class.describes(@inputs) }
  claim every key in @double_keys { key.limits(@inputs, @classes) }
  claim every row: Row {
    @plan.passes(row)
      == ((every input in @inputs { input.keeps(row.record(input.scan.alias)) })
        and (every class in @classes { join_key.are_matched(row, class.keys) })
        and every exclusion in @crossing { not exclusion.passes(row) })
  }

pub spec fn Network.scans(self) -> [Scanned] { @inputs.map(input => input.scan) }

// A filter's parts: one for each source, and the exclusions that mention several.
pub data Division { local: List<Filter>, crossing: List<Filter> }

spec fn all_keep(tables: Scope, local: [Filter], row: Row) -> Bool {
  every place, source in tables.sources {
    local.get(place) is some(own) and own.passes(row.record(source.alias).as_row())
  }
}

// Whether each test is in the filter for its own source.
spec fn have_tests(tables: Scope, local: [Filter], tests: [filter.Test]) -> Bool {
  every place, source in tables.sources {
    every test in tests {
      every row: Row {
        if test.column.alias == source.alias and local.get(place) is some(own) and own.passes(row) {
          test.passes(row)
        }
      }
    }
  }
}

pub fn divide(tables: Scope, given: Filter) -> Division {
  claim result.local.size == tables.sources.size and have_tests(tables, result.local, given.tests)
  claim every row: Row {
    given.passes(row)
      == (all_keep(tables, result.local, row)
        and every each in result.crossing { not each.passes(row) })
  }

  var local = List.filled(tables.sources.size, filter.all_rows), crossing = List<Filter>()
  for at, test in given.tests {
    invariant local.size == tables.sources.size and have_tests(tables, local, given.tests[..at])
    invariant every row: Row {
      all_keep(tables, local, row) == every done in given.tests[..at] { done.passes(row) }
    }

    add_part(tables, edit local, test.column, filter.of_test(test.column, test.values))
  }

  for at, exclusion in given.exclusions {
    invariant local.size == tables.sources.size and have_tests(tables, local, given.tests)
    invariant every row: Row {
      (all_keep(tables, local, row) and every each in crossing { not each.passes(row) })
        == ((every test in given.tests { test.passes(row) })
          and every done in given.exclusions[..at] { not done.passes(row) })
    }

    columns = exclusion.columns()
    if columns.first()?.alias is some(alias) and columns.last()?.alias == alias {
      add_part(tables, edit local, columns[0], exclusion.negated())
    } else {
      crossing.push(exclusion)
    }
  }

  Division { local, crossing }
}

// Adds a part that's only about the column's source to that source's filter.
fn add_part(tables: Scope, edit local: List<Filter>, column: Column, take part: Filter) {
  proved require local.size == tables.sources.size
  proved require every row: Row {
    part.passes(row) == part.passes(row.record(column.alias).as_row())
  }

  claim local.size == tables.sources.size
  claim every row: Row {
    all_keep(tables, local, row) == (all_keep(tables, old local, row) and (old part).passes(row))
  }

  claim every place, source in tables.sources {
    every row: Row {
      local[place].passes(row)
        == ((old local)[place].passes(row)
          and (source.alias != column.alias or (old part).passes(row)))
    }
  }

  edit own = local[tables.place_of(column)]
  own = own.and_also(part)
}

pub fn of(tables: Scope, simple: Plan) -> Network {
  proved require simple.filter != filter.no_rows
  claim identical(result.scans(), tables.scans()) and identical(result.plan, simple)
  claim result.classes.size == simple.classes.size

  Division { local, crossing } = divide(tables, simple.filter)
  usable = usable_rows(tables, simple)
  spec filters = local
  var inputs = List<Input>()
  for place, own in take local {
    invariant inputs.size == place
    invariant every at, input in inputs {
      identical(input.scan, tables.sources[at].scan())
        and input.filter == filters[at]
        and input.is_counted_for(simple)
    }

    source = tables.sources[place]
    var assumed = List<Assumption>()
    rows = selection.count_rows(source.summary, own, edit assumed, simple.only_joined)
    prove every record in source.summary.records {
      if can_use(simple, source.alias, record) { own.passes(record.as_row()) }
    }

    inputs.push(Input {
      filter: own,
      rows,
      assumed,
      usable: min(rows.upper, usable[place]),
      scan: proof_only(source.scan()),
    })
  }

  var classes = List<Class>()
  for number, columns in simple.classes {
    invariant classes.size == number
      and every at, class in classes { class.is_for(tables, simple.filter, simple.classes[at]) }

    classes.push(class_of(tables, simple.filter, columns))
  }

  prove every at, class in classes { class.describes(inputs) } by {
    class_describes_inputs(tables, simple.filter, simple.classes[at], class, filters, inputs)
  }

  prove every at, class in classes {
    every row: Row {
      if simple.filter.passes(row) {
        join_key.are_matched(row, class.keys) == join_classes.all_joined(row, [simple.classes[at]])
      }
    }
  } by {
    class_matches(tables, simple.filter, simple.classes[at], class, row)
  }

  prove every row: Row {
    all_keep(tables, filters, row)
      == every input in inputs { input.keeps(row.record(input.scan.alias)) }
  }

  double_keys = find_double_keys(tables, simple)
  prove every key in double_keys { key.limits(inputs, classes) } by {
    double_key_limits(tables, simple, key, inputs, classes)
  }

  Network { inputs, classes, double_keys, crossing, plan: proof_only(simple) }
}

spec fn are_enough(tables: Scope, simple: Plan, usable: [Int]) -> Bool {
  usable.size == tables.sources.size and every place, source in tables.sources {
    source.summary.records.count(record => can_use(simple, source.alias, record)) <= usable[place]
  }
}

// However the conditions are nested, a row is only of use with a possible value in each column.
fn usable_rows(tables: Scope, simple: Plan) -> List<Int> {
  claim are_enough(tables, simple, result)

  var usable = tables.sources.map(source => Int(source.summary.rows))
  for columns in simple.classes { limit_by_values(tables, simple, columns, edit usable) }

  for column in simple.filter.columns() { limit_by_values(tables, simple, [column], edit usable) }

  usable
}

fn limit_by_values(tables: Scope, simple: Plan, columns: [Column], edit usable: List<Int>) {
  proved require are_enough(tables, simple, usable)
  proved require every row: Row {
    every column in columns {
      if simple.passes(row) { simplify.all_hold(row, columns, cell(row, column)) }
    }
  }

  claim are_enough(tables, simple, usable)

  possible = simplify.possible_values(simple.filter, columns)
  for column in columns {
    place = tables.place_of(column)
    table = tables.sources[place].summary
    most = table.histogram_of(column).count(possible).upper
    proof histogram.counts_records(table.histogram_of(column), table.records, column.name, possible)
    prove every record in table.records {
      if can_use(simple, column.alias, record) { possible.has(record.cell(column.name)) }
    }

    usable[place] = min(usable[place], most)
  }
}

spec fn Class.is_for(self, tables: Scope, given: Filter, columns: [Column]) -> Bool {
  @keys.size == columns.size and every at, key in @keys {
    @places.get(at) is some(place)
      and tables.sources.get(place) is some(source)
      and identical(key.column.scan(), source.scan())
      and key.column.alias == columns[at].alias
      and key.column.name == columns[at].name
      and every item: Value {
        key.column.allowed.has(item) == given.allows(columns[at], item)
      }
  }
}

fn class_of(tables: Scope, given: Filter, columns: [Column]) -> Class {
  proved require columns.size > 1, given != filter.no_rows, simplify.tests_alike(given, columns)
  claim result.is_for(tables, given, columns)

  allowed = given.tested_values(columns)
  prove every column in columns {
    every item: Value { allowed.has(item) == given.allows(column, item) }
  }

  Class {
    columns,
    places: columns.map(column => tables.place_of(column)),
    keys: columns.map(column => join_key.of(tables.summary_of(column), column, allowed)),
  }
}

spec fn DoubleKey.is_for(self, tables: Scope, simple: Plan) -> Bool {
  tables.sources.get(@place) is some(source)
    and any selected in source.summary.pairs { @is_of_pair(simple, source.alias, selected) }
}

spec fn DoubleKey.is_of_pair(self, simple: Plan, alias: u8, selected: SelectedPair) -> Bool {
  (first, second) =
    (Column { alias, name: selected.first }, Column { alias, name: selected.second })
  @heaviest == selected.joint.heaviest
    and simple.classes.get(@classes.0) is some(one)
    and simple.classes.get(@classes.1) is some(other)
    and ((one.has(first) and other.has(second)) or (one.has(second) and other.has(first)))
}

fn find_double_keys(tables: Scope, simple: Plan) -> List<DoubleKey> {
  claim every key in result { key.is_for(tables, simple) }

  var found = List<DoubleKey>()
  for place, source in tables.sources {
    for selected in source.summary.pairs {
      columns = selected.columns_in(source.alias)
      one = simple.classes.find_where(class => class.has(columns.first)) else continue
      other = simple.classes.find_where(class => class.has(columns.second)) else continue
      if one == other { continue }

      found.push(DoubleKey {
        place,
        classes: (min(one, other), max(one, other)),
        columns: if one < other { columns } else { columns.swapped() },
        heaviest: selected.joint.heaviest,
      })
    }
  }

  found
}
