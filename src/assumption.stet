// What an estimate takes for granted. The bounds never depend on any of these.
import ./condition { Column }

// PROTOCOL.md says what each one means, and what its parts are.
pub table Kind           | code: u8 {
  independent_conditions | 1
  even_spread            | 2
  independent_in_cells   | 3
  independent_keys       | 4
  matching_keys          | 5
  raised_to_minimum      | 6
}

// The place is given by columns, since a position in the request would change with its order.
pub data Assumption { kind: Kind, parts: List<List<Column>> }

pub fn note_spread(edit assumed: List<Assumption>, column: Column) {
  assumed.push(Assumption { kind: :even_spread, parts: [[column]] })
}

// It takes two parts to be independent, and one with no columns isn't a part.
pub fn note_independence(
  edit assumed: List<Assumption>,
  kind: Kind,
  take parts: List<List<Column>>,
) {
  parts.retain(columns => not columns.is_empty())
  if parts.size > 1 { assumed.push(Assumption { kind, parts }) }
}
