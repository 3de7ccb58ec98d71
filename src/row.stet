// The rows that claims are about. The server never holds any of these.
import ./condition { Column }
import ./value { Value }

// One row of one table.
pub spec data Record { names: List<Text> = [], values: List<Value> = [] }

pub spec fn Record.cell(self, name: Text) -> Value {
  opaque

  at = @names.find_where(each => each == name) else return value.null
  @values.get(at) else value.null
}

// How many records have this value in the named column.
pub spec fn frequency(records: [Record], name: Text, item: Value) -> Int {
  records.count(record => record.cell(name) == item)
}

// A row of a query, which has a record for each alias.
pub spec data Row { records: List<Record> = [] }

pub spec fn Row.record(self, alias: u8) -> Record {
  opaque

  @records.get(alias) else Record {}
}

pub spec fn Row.with_record(self, alias: u8, record: Record) -> Row {
  opaque

  claim every other: u8 {
    identical(result.record(other), if other == alias { record } else { @record(other) })
  }

  Row {
    records: range_list(0, 256)
      .map(other => if other == alias { record } else { @record(u8.wrap(other)) }),
  }
}

pub proof fn records_go_in_any_order(row: Row, one: u8, first: Record, other: u8, second: Record) {
  require one != other

  spec (a, b) = (row.with_record(one, first), row.with_record(other, second))
  claim identical(a.with_record(other, second), b.with_record(one, first))
}

pub spec fn cell(row: Row, column: Column) -> Value { row.record(column.alias).cell(column.name) }

// The row that has this record under every alias.
pub spec fn Record.as_row(self) -> Row {
  opaque

  claim every alias: u8 { identical(result.record(alias), self) }

  Row { records: range_list(0, 256).map(_ => self) }
}

// A row that has this value in this column.
pub spec fn with_only(column: Column, item: Value) -> Row {
  opaque

  claim cell(result, column) == item

  Record { names: [column.name], values: [item] }.as_row()
}
