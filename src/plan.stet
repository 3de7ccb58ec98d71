// A query in a normal form. It doesn't depend on the order of the joins or of the conditions, nor
// on which equalities were written and which only follow from the others.
import ./condition { Column }
import ./contradiction
import ./filter { Filter }
import ./join_classes
import ./query { Query }
import ./simplify
import ./value_set { ValueSet }

// `classes` are the groups of columns that the joins make equal, and all the lists are sorted. The
// filter has the same test on each column of a class, and NULL doesn't pass it.
pub data Plan { filter: Filter, classes: List<List<Column>> }

// `range_of` gives a set that has all of a column's values. A row only joins if its key is in the
// other keys' ranges, and writing that as a test lets a selected pair see what goes with it.
pub fn of(asked: Query, range_of: fn(Column) -> ValueSet) -> Plan {
  classes = join_classes.of(asked.equalities)
  var written = filter.of_all(asked.conditions)
  for column in classes.flatten() {
    written = written.and_also(filter.of_test(column, range_of(column)))
  }

  var simple = simplify.with_joins(written, classes)
  if contradiction.is_found(simple, classes) { simple = filter.no_rows }

  // All that `x = x` says is that x isn't NULL.
  Plan { filter: simple, classes: classes.filter(class => class.size > 1) }
}
