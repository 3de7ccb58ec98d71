// Groups the columns that a query's equalities make equal, directly or through other columns.
import graph
import ./condition { Column }
import ./query { Equality, are_equated }
import ./row { Row, cell }
import ./value

// Whether each class's columns are all equal in the row, and aren't NULL.
pub spec fn all_joined(row: Row, classes: [List<Column>]) -> Bool {
  every class in classes {
    every one in class {
      every other in class {
        cell(row, one) == cell(row, other) and cell(row, one) != value.null
      }
    }
  }
}

// Whether no column is there twice.
pub spec fn are_disjoint(classes: [List<Column>]) -> Bool {
  (every class in classes { class.all_distinct(column => column) }) and every i, one in classes {
    every j, other in classes {
      i == j or every column in one { not other.has(column) }
    }
  }
}

pub spec fn are_together(classes: [List<Column>], first: Column, second: Column) -> Bool {
  any class in classes { class.has(first) and class.has(second) }
}

// The classes are sorted, and so are the columns of each.
pub fn of(equalities: [Equality]) -> List<List<Column>> {
  claim every row: Row {
    all_joined(row, result) == every each in equalities { each.holds(row) }
  }

  claim every each in equalities { are_together(result, each.left, each.right) }
  claim are_disjoint(result)

  columns = columns_of(equalities)
  roots = roots_of(columns, equalities)
  classes = grouped(columns, roots)
  prove every each in equalities { are_together(classes, each.left, each.right) }

  classes
}

fn columns_of(equalities: [Equality]) -> List<Column> {
  claim result.strictly_sorted((first, second) => first < second)
  claim every each in equalities { result.has(each.left) and result.has(each.right) }
  claim every column in result {
    any each in equalities { column == each.left or column == each.right }
  }

  var columns = equalities.flat_map(each => [each.left, each.right])
  columns.sort()
  columns.dedup()
  columns
}

fn place_of(columns: [Column], wanted: Column) -> Size {
  proved require columns.strictly_sorted((first, second) => first < second), columns.has(wanted)
  claim columns.get(result) == wanted

  columns.partition_point(column => column < wanted)
}

// Whether each column has a label, and the two sides of each equality have the same one.
spec fn labels_agree(labels: [Size], columns: [Column], equalities: [Equality]) -> Bool {
  labels.size == columns.size and every each in equalities {
    every i, left in columns {
      every j, right in columns {
        if left == each.left and right == each.right { labels[i] == labels[j] }
      }
    }
  }
}

// Returns, for each column, the place of the first one in its class.
fn roots_of(columns: [Column], equalities: [Equality]) -> List<Size> {
  proved require columns.strictly_sorted((first, second) => first < second)
  proved require every each in equalities { columns.has(each.left) and columns.has(each.right) }
  claim labels_agree(result, columns, equalities)
  claim every at, root in result { root <= at }

  // It puts no columns together that needn't be.
  claim every labels: List<Size> {
    if labels_agree(labels, columns, equalities) {
      every at, root in result { labels.get(root) == labels.get(at) }
    }
  }

  claim every row: Row {
    if every each in equalities { each.holds(row) } {
      every at, root in result {
        columns.get(root) is some(first) and cell(row, first) == cell(row, columns[at])
      }
    }
  }

  var sets = graph.UnionFind.new()
  for done, each in equalities {
    invariant every earlier in equalities[..done] {
      every i, left in columns {
        every j, right in columns {
          if left == earlier.left and right == earlier.right {
            sets.smallest_in_set(i) == sets.smallest_in_set(j)
          }
        }
      }
    }

    invariant every labels: List<Size> {
      if labels_agree(labels, columns, equalities) {
        every at in 0..columns.size { labels.get(sets.smallest_in_set(at)) == labels.get(at) }
      }
    }

    invariant every row: Row {
      if every other in equalities { other.holds(row) } {
        every at, column in columns {
          cell(row, columns[sets.smallest_in_set(at)]) == cell(row, column)
        }
      }
    }

    _ = sets.union(place_of(columns, each.left), place_of(columns, each.right))
  }

  var roots = List<Size>()
  spec merged = sets
  for at in 0..columns.size {
    invariant sets.has_same_roots(merged) and roots.size == at

    roots.push(sets.find(at))
  }

  roots
}

fn grouped(columns: [Column], roots: [Size]) -> List<List<Column>> {
  proved require columns.all_distinct(column => column), roots.size == columns.size
  claim are_disjoint(result)
  claim every class in result {
    every column in class { columns.has(column) }
  }

  claim every i, one in columns {
    every j, other in columns { are_together(result, one, other) == (roots[i] == roots[j]) }
  }

  var classes = Map<Size, List<Column>>()
  for at, column in columns {
    invariant every i in 0..at {
      classes.get(roots[i]) is some(class) and class.has(columns[i])
    }

    invariant every _, class in classes { class.all_distinct(each => each) }
    invariant every root, class in classes {
      every each in class {
        any i in 0..at { columns[i] == each and roots[i] == root }
      }
    }

    classes.get_or_insert(roots[at], []).push(column)
  }

  classes.values()
}

// Takes some columns out of their classes, and drops the classes that then join nothing.
pub fn without(classes: [List<Column>], unjoined: [Column]) -> List<List<Column>> {
  proved require are_disjoint(classes)
  claim are_disjoint(result)
  claim every class in result {
    class.size > 1 and any whole in classes {
      every column in class { whole.has(column) and not unjoined.has(column) }
    }
  }

  var kept = List<List<Column>>()
  for at, whole in classes {
    invariant every class in kept {
      class.size > 1 and any i in 0..at {
        every column in class { classes[i].has(column) and not unjoined.has(column) }
      }
    }

    rest = whole.filter(column => not unjoined.has(column))
    if rest.size > 1 { kept.push(rest) }
  }

  kept
}

pub proof fn rearranging_keeps_classes(first: [Equality], second: [Equality]) {
  require every each in first { are_equated(second, each.left, each.right) }
  require every each in second { are_equated(first, each.left, each.right) }
  claim if of(first) returns one and of(second) returns other { one == other }

  if not (of(first) returns _ and of(second) returns _) { return }

  prove columns_of(first) returns _
  if columns_of(first) returns columns and columns_of(second) returns same {
    same_members_sorted(columns, same, (a, b) => a < b)
    if roots_of(columns, first) returns one and roots_of(same, second) returns other {
      prove labels_agree(one, columns, second) and labels_agree(other, columns, first)
    }
  }
}

pub proof fn connected_are_together(
  equalities: [Equality],
  classes: [List<Column>],
  columns: [Column],
) {
  require query.are_connected(equalities, columns), are_disjoint(classes)
  require every each in equalities { are_together(classes, each.left, each.right) }
  claim columns.size <= 1 or any class in classes {
    every column in columns { class.has(column) }
  }

  if columns.size > 1 {
    prove are_together(classes, columns[0], columns[1])
    if classes.first_where(class => class.has(columns[0])) is some(class) {
      prove every one in class {
        every other in columns {
          if are_equated(equalities, one, other) { class.has(other) }
        }
      }

      prove every at in 0..columns.size { class.has(columns[at]) }
    }
  }
}
