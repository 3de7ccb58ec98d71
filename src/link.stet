// A foreign key that the operator declared.

// Each row of a table reaches the row of the target, if any, whose key is in its column.
pub data Link { table_name: Text, column: Text, target: Text, key: Text }
Link is Ordered

// Reads TABLE:COLUMN=TARGET:KEY.
pub fn Link.parse(spelled: Str) -> Link? {
  (table_name, from_column) = spelled.cut(':')
  (column, from_target) = (try from_column).cut('=')
  (target, key) = (try from_target).cut(':')
  Link { table_name, column, target, key: try key }
}

pub fn Link.spelled(self) -> Text { "{@table_name}:{@column}={@target}:{@key}" }
