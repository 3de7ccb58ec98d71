// What a planner asks, and why it may be refused.
import ./condition { Column, Condition }

// One use of a table. The client chooses the alias, so it doesn't depend on the order of the joins.
pub data Scan { alias: u8, table_name: Text }

pub data Equality { left: Column, right: Column }

// Where a condition stood in the request's tree makes no difference to the rows, so it isn't kept.
pub data Query {
  scans: List<Scan> = [],
  conditions: List<Condition> = [],
  equalities: List<Equality> = [],
}

pub table Reason  | status: u8 {
  malformed       | 1
  unknown_version | 2
  too_large       | 3
  unknown_table   | 4
  unknown_column  | 5
  unknown_alias   | 6
  wrong_kind      | 7
  repeated_alias  | 8
}

// `name` is the table or column at fault, if there is one.
pub data Refusal { reason: Reason, name: Text = "" }
