// The statistics that are kept in place of a table's rows.

pub data Summary { rows: Size }

// The tables' summaries, by name.
pub type Catalog = Map<Text, Summary>
