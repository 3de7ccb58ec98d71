// The two columns of a selected pair, in one scan.
import ./condition { Column }

pub data ColumnPair { first: Column, second: Column }

pub table Side | other: Side {
  first        | :second
  second       | :first
}

pub fn ColumnPair.on(self, side: Side) -> read Column {
  match side {
    :first => @first
    :second => @second
  }
}

pub fn ColumnPair.both(self) -> [read Column; 2] { [@first, @second] }

pub fn ColumnPair.has_any(self, columns: [Column]) -> Bool {
  columns.has(@first) or columns.has(@second)
}

pub fn ColumnPair.swapped(self) -> ColumnPair { ColumnPair { first: @second, second: @first } }

// As one part of an assumption.
pub fn ColumnPair.together(self) -> List<Column> { [@first, @second] }

// As two parts of an assumption.
pub fn ColumnPair.apart(self) -> List<List<Column>> { [[@first], [@second]] }
