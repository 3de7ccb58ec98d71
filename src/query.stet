// What a planner asks, and why it may be refused.

// One use of a table. The client chooses the alias, so it doesn't depend on the order of the joins.
pub data Scan { alias: u8, table_name: Text }

pub data Query { scans: List<Scan> }

pub table Reason  | status: u8 {
  malformed       | 1
  unknown_version | 2
  too_large       | 3
  unknown_table   | 4
}

// `name` is the table or column at fault, if there is one.
pub data Refusal { reason: Reason, name: Text = "" }
