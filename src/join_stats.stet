// The statistics that a join's estimate is made from.
import ./condition { Column }
import ./join_key { JoinKey }
import ./network { Network }
import ./plan { Plan }
import ./scope { Scope }
import ./star { Step }

// A network, and the summaries that it was made from.
pub data View { tables: read Scope, joined: read Network }

pub fn View.key_of(self, column: Column) -> read JoinKey {
  for class in @joined.classes {
    if class.columns.find(column) is some(at) { return class.keys[at] }
  }

  panic("the column is joined")
}

// For each column that has been matched, the one whose values are most like the joined rows'.
pub type StandIns = Map<Column, Column>

// In `rest`, the child of each step is summarized by the rows that its root reaches, and the
// network lacks the steps' equalities. A scan that's in no step is a star by itself.
pub data JoinStats {
  simple: read Plan,
  unlinked: View,               // the whole plan, on each scan's own table
  rest: View,                   // what's left of it once the links have been followed
  steps: [Step] = [],           // the links that were followed
  groups: [List<Column>] = [],  // the columns that those make equal
  linked: StandIns = Map(),     // the one that stands for each of those
}

pub fn without_links(simple: Plan, tables: Scope, joined: Network) -> JoinStats {
  JoinStats { simple, unlinked: View { tables, joined }, rest: View { tables, joined } }
}

// If some rows reach nothing by a step, reaching a row is a condition on the link's column.
pub fn JoinStats.reaching(self, step: Step) -> Column? {
  tables = @rest.tables
  if tables.rows_of(step.child) < tables.rows_of(step.parent) { step.column() } else { none }
}
