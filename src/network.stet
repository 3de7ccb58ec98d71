// A plan with its statistics: the filtered scans, and the keys that link them.
import ./assumption { Assumption }
import ./condition { Column }
import ./count { Count }
import ./filter { Filter }
import ./join_key { JoinKey, KeyColumn }
import ./plan { Plan }
import ./scope { Scope }
import ./selection
import ./simplify
import ./value_set { ValueSet }

// A scan, with the part of the filter that's about it alone.
pub data Input {
  filter: Filter,
  rows: Count,  // how many rows pass that filter
  usable: Int,  // At most this many of those are in the result.
}

// Columns that are all equal. The three lists are parallel, and `places` has each column's input.
pub type Class {
  pub readonly columns: List<Column>,
  pub readonly places: List<Size>,
  pub readonly keys: List<JoinKey>,
}
  claim join_key.allow_the_same(@keys)

// A selected pair of an input's columns that are in two different classes, whose positions are
// given in order. No pair of values has more than `heaviest` rows.
pub data DoubleKey { place: Size, classes: (Size, Size), distinct: F64, heaviest: Int }

// The inputs are in the order of the scope's sources. `crossing` has the exclusions that mention
// several of them.
pub data Network {
  inputs: List<Input>,
  classes: List<Class>,
  double_keys: List<DoubleKey>,
  crossing: List<Filter>,
}

// A filter's parts: one for each source, and the exclusions that mention several.
pub data Division { local: List<Filter>, crossing: List<Filter> }

pub fn divide(tables: Scope, given: Filter) -> Division {
  var parts = Division { local: List.filled(tables.sources.size, filter.all_rows), crossing: [] }
  for test in given.tests {
    edit local = parts.local[tables.place_of(test.column)]
    local = local.and_also(filter.of_test(test.column, test.values))
  }

  for exclusion in given.exclusions {
    columns = exclusion.columns()
    if columns.first()?.alias is some(alias) and columns.last()?.alias == alias {
      edit local = parts.local[tables.place_of(columns[0])]
      local = local.and_also(exclusion.negated())
    } else {
      parts.crossing.push(exclusion)
    }
  }

  parts
}

pub fn of(tables: Scope, simple: Plan, edit assumed: List<Assumption>) -> Network {
  Division { local, crossing } = divide(tables, simple.filter)
  var inputs = List<Input>()
  for place, own in take local {
    rows = selection.count_rows(tables.sources[place].summary, own, edit assumed)
    inputs.push(Input { filter: own, rows, usable: rows.upper })
  }

  // However the conditions are nested, a row is only of use with a possible value in each column.
  for columns in simple.classes + simple.filter.columns().map(column => [column].list()) {
    possible = simplify.possible_values(simple.filter, columns)
    for column in columns {
      edit input = inputs[tables.place_of(column)]
      input.usable = min(input.usable, tables.histogram_of(column).count(possible).upper)
    }
  }

  classes = simple.classes.map(columns => {
    allowed = simple.filter.tested_values(columns)
    Class {
      columns,
      places: columns.map(column => tables.place_of(column)),
      keys: columns.map(
        column => join_key.of(tables.sources[tables.place_of(column)].summary, column, allowed)
      ),
    }
  })

  Network { inputs, classes, double_keys: find_double_keys(tables, simple), crossing }
}

fn find_double_keys(tables: Scope, simple: Plan) -> List<DoubleKey> {
  var found = List<DoubleKey>()
  for place, source in tables.sources {
    for selected in source.summary.pairs {
      first = Column { alias: source.alias, name: selected.first }
      second = Column { alias: source.alias, name: selected.second }
      one = simple.classes.find_where(class => class.has(first)) else continue
      other = simple.classes.find_where(class => class.has(second)) else continue
      if one == other { continue }

      joint = selected.joint
      allowed =
        joint.count(simple.filter.tested_values([first]), simple.filter.tested_values([second]))
      present = joint.count(value_set.not_null(), value_set.not_null())
      distinct = F64(joint.distinct) * count.share(allowed.both.estimate, present.both.estimate)
      found.push(DoubleKey {
        place,
        classes: (min(one, other), max(one, other)),
        distinct: max(distinct, 1.0),
        heaviest: joint.heaviest,
      })
    }
  }

  found
}
