// Finds the tables and columns that a query names, and refuses it if they don't fit.
import ./condition { Column, Condition, Literal }
import ./histogram { Histogram }
import ./query { Equality, Query, Refusal }
import ./summary { Catalog, Summary }

pub data Source { alias: u8, summary: read Summary }

// The sources are in the order of their aliases, whatever order the request had.
pub type Scope { pub readonly sources: List<Source> }

pub fn resolve(catalog: Catalog, asked: Query) -> Scope fails Refusal {
  var sources = List<Source>()
  for scan in asked.scans {
    found = catalog.get(scan.table_name)
      else fail Refusal { reason: :unknown_table, name: scan.table_name }
    sources.push(Source { alias: scan.alias, summary: found })
  }

  sources.sort_by(source => source.alias)
  scope = Scope { sources }
  for each in asked.conditions { scope.check_condition(each) }

  for each in asked.equalities { scope.check_equality(each) }

  scope
}

// Returns the position of the column's source.
pub fn Scope.place_of(self, column: Column) -> Size {
  @sources.find_where(source => source.alias == column.alias)
    else panic("a request is refused if it uses an alias that it doesn't scan")
}

pub fn Scope.histogram_of(self, column: Column) -> read Histogram {
  @sources[@place_of(column)].summary.histogram_of(column)
}

fn Scope.check_condition(self, written: Condition) fails Refusal {
  match written {
    :compare(column, _, literal) => @check_column(column, [literal])
    :one_of(column, literals) => @check_column(column, literals)
    :is_null(column) => @check_column(column, [])
    :negation(inner) => @check_condition(inner)
    :both(left, right) | :either(left, right) => {
      @check_condition(left)
      @check_condition(right)
    }
  }
}

fn Scope.check_equality(self, equality: Equality) fails Refusal {
  @check_column(equality.left, [])
  @check_column(equality.right, [])
  left = @histogram_of(equality.left).kind() else return
  right = @histogram_of(equality.right).kind() else return
  if left != right {
    fail Refusal { reason: :wrong_kind, name: equality.left.name }
  }
}

fn Scope.check_column(self, column: Column, literals: [Literal]) fails Refusal {
  if not @sources[@place_of(column)].summary.columns.has(column.name) {
    fail Refusal { reason: :unknown_column, name: column.name }
  }

  kind = @histogram_of(column).kind() else return
  if literals.any(literal => literal.kind() != kind) {
    fail Refusal { reason: :wrong_kind, name: column.name }
  }
}
