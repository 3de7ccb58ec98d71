// The statistics that are kept in place of a table's rows.
import ./condition { Column, Row, cell }
import ./filter { Test }
import ./histogram { Detail, Histogram }
import ./pair { Pair }
import ./value_set { ValueSet }

// With this limit, the product of two counts fits in an Int.
pub const max_rows = 2_000_000_000
pub type Rows = Int where 0 <= it <= max_rows

// How large a summary may be. Tests use a small one, so that small tables aren't known exactly.
pub data Resolution {
  column: Detail = Detail { common_values: 100, buckets: 100 },
  common_pairs: Size = 500,
  pair_axis: Detail = Detail { common_values: 6, buckets: 20 },
}

// Two columns that the operator selected, by name.
pub data ColumnPair { first: Text, second: Text, joint: Pair }

pub data Summary { rows: Rows, columns: Map<Text, Histogram>, pairs: List<ColumnPair> }

pub fn Summary.histogram_of(self, column: Column) -> read Histogram {
  claim @columns.get(column.name) is some(found) and identical(result, found)

  @columns.get(column.name) else panic("a query's columns are checked before it's estimated")
}

// Whether the summary was made from these rows, under any alias.
pub spec fn Summary.describes(self, rows: [Row]) -> Bool {
  @rows == rows.size and @describes_columns(rows) and every each in @pairs { each.describes(rows) }
}

spec fn Summary.describes_columns(self, rows: [Row]) -> Bool {
  every column: Column {
    if @columns.get(column.name) is some(found) {
      every set: ValueSet {
        found.true_count(set) == rows.count(row => set.has(cell(row, column)))
      }
    }
  }
}

pub spec fn ColumnPair.describes(self, rows: [Row]) -> Bool {
  every first: Test {
    every second: Test {
      if first.column.name == @first and second.column.name == @second {
        @joint.true_count(first.values, second.values)
          == rows.count(row => first.passes(row) and second.passes(row))
      }
    }
  }
}

// The tables' summaries, by name.
pub type Catalog = Map<Text, Summary>
