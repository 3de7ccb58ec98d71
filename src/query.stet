// What a planner asks, and why it may be refused.
import ./condition { Column, Condition }
import ./row { Row, cell }
import ./value { Value }

// One use of a table. The client chooses the alias, so it doesn't depend on the order of the joins.
pub data Scan { alias: u8, table_name: Text }

pub data Equality { left: Column, right: Column }

// NULL equals nothing, not even itself.
pub spec fn Equality.holds(self, row: Row) -> Bool {
  cell(row, @left) != value.null and cell(row, @left) == cell(row, @right)
}

pub spec fn are_equated(equalities: [Equality], first: Column, second: Column) -> Bool {
  any each in equalities {
    (each.left, each.right) == (first, second) or (each.left, each.right) == (second, first)
  }
}

// Where a condition stood in the request's tree makes no difference to the rows, so it isn't kept.
pub data Query {
  scans: List<Scan> = [],
  conditions: List<Condition> = [],
  equalities: List<Equality> = [],
}

pub spec fn Query.passes(self, row: Row) -> Bool {
  (every each in @conditions { each.truth(row) == :yes })
    and every each in @equalities { each.holds(row) }
}

// Whether its conditions leave no value for some column, or for some columns that are joined.
pub spec fn Query.is_contradictory(self) -> Bool {
  any columns: List<Column> {
    are_connected(@equalities, columns) and @leaves_no_value(columns)
  }
}

// Whether each column after the first is equated with an earlier one.
pub spec fn are_connected(equalities: [Equality], columns: [Column]) -> Bool {
  every at in 1..columns.size {
    any earlier in columns[..at] { are_equated(equalities, earlier, columns[at]) }
  }
}

pub spec fn Query.leaves_no_value(self, columns: [Column]) -> Bool {
  every item: Value {
    any column in columns {
      any each in @conditions { each.rules_out(column, item, true) }
    }
  }
}

// Whether it has all of the other's scans, conditions and equalities, in any order or number.
pub spec fn Query.includes(self, other: Query) -> Bool {
  (every each in other.scans { @scans.has(each) })
    and (every each in other.conditions { each.is_among(@conditions) })
    and every each in other.equalities { are_equated(@equalities, each.left, each.right) }
}

pub spec fn Query.has_distinct_aliases(self) -> Bool { @scans.all_distinct(scan => scan.alias) }

pub table Reason  | status: u8 {
  malformed       | 1
  unknown_version | 2
  too_large       | 3
  unknown_table   | 4
  unknown_column  | 5
  unknown_alias   | 6
  wrong_kind      | 7
  repeated_alias  | 8
}

// `name` is the table or column at fault, if there is one.
pub data Refusal { reason: Reason, name: Text = "" }
