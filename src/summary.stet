// The statistics that are kept in place of a table's rows.
import ./histogram { Detail, Histogram }

// With this limit, the product of two counts fits in an Int.
pub const max_rows = 2_000_000_000
pub type Rows = Int where 0 <= it <= max_rows

// How large a summary may be. Tests use a small one, so that small tables aren't known exactly.
pub data Resolution { column: Detail = Detail { common_values: 100, buckets: 100 } }

pub data Summary { rows: Rows, columns: Map<Text, Histogram> }

// The tables' summaries, by name.
pub type Catalog = Map<Text, Summary>
