// The statistics that are kept in place of a table's rows.
import ./bucket { Tally }
import ./column_pair { ColumnPair }
import ./condition { Column }
import ./filter { Test }
import ./histogram { Detail, Histogram }
import ./pair { Pair, PairTally }
import ./row { Record }

// With this limit, the product of two counts fits in an Int.
pub const max_rows = 2_000_000_000
pub type Rows = Int where 0 <= it <= max_rows

// How large a summary may be. Tests use a small one, so that small tables aren't known exactly.
pub data Resolution {
  column: Detail = Detail { common_values: 100, buckets: 100 },
  common_pairs: Size = 500,
  pair_axis: Detail = Detail { common_values: 6, buckets: 20 },
}

// Two columns that the operator selected, by name.
pub data SelectedPair { first: Text, second: Text, joint: Pair }

pub fn SelectedPair.has(self, column: Column) -> Bool {
  column.name == @first or column.name == @second
}

pub fn SelectedPair.columns_in(self, alias: u8) -> ColumnPair {
  ColumnPair { first: Column { alias, name: @first }, second: Column { alias, name: @second } }
}

pub spec fn SelectedPair.describes(self, records: [Record]) -> Bool {
  pair.are_tallies_of(@joint.tallies, records, @first, @second)
}

pub type Summary {
  pub readonly rows: Rows,
  pub readonly columns: Map<Text, Histogram>,
  pub readonly pairs: List<SelectedPair>,
  pub readonly records: ProofOnly<List<Record>>,  // the table's rows, which only proofs see
}
  // Every summary describes its table's rows.
  claim @rows == @records.size
  claim every name, column in @columns { column.describes(@records, name) }
  claim every each in @pairs { each.describes(@records) }

// A summary that has no columns yet.
pub fn Summary.new(rows: Rows, records: ProofOnly<List<Record>>) -> Summary {
  proved require rows == records.size
  claim identical(result.records, records)

  Summary { rows, columns: Map(), pairs: [], records }
}

pub fn Summary.add_column(
  edit self,
  name: Text,
  take tallies: List<Tally>,
  resolution: Resolution,
) {
  proved require bucket.are_tallies_of(tallies, @records, name)
  claim identical(@records, old @records)
  claim every each: Text {
    @columns.has(each) == (each == name or (old @columns).has(each))
  }

  @columns[name] = histogram.of(bucket.gather(tallies), resolution.column)
}

pub fn Summary.add_pair(
  edit self,
  first: Text,
  second: Text,
  tallies: [PairTally],
  resolution: Resolution,
) {
  proved require pair.are_tallies_of(tallies, @records, first, second), pair.are_distinct(tallies)
  claim identical(@records, old @records)

  joint = pair.of(tallies, resolution.common_pairs, resolution.pair_axis)
  @pairs.push(SelectedPair { first, second, joint })
}

pub fn Summary.histogram_of(self, column: Column) -> read Histogram {
  claim result.describes(@records, column.name)

  @columns.get(column.name) else panic("a query's columns are checked before it's estimated")
}

// Whether the test may leave out any rows.
pub fn Summary.is_narrowed_by(self, test: Test) -> Bool {
  @histogram_of(test.column).count(test.values).lower < @rows
}

// The tables' summaries, by name.
pub type Tables = Map<Text, Summary>

pub spec fn records_of(tables: Tables, name: Text) -> [Record] {
  if tables.get(name) is some(table) { table.records } else { [] }
}
