// Finds the tables and columns that a query names, and refuses it if they don't fit.
part lemmas/scope

import ./column_pair { ColumnPair }
import ./condition { Column, Condition, Literal }
import ./cross_product { Scanned }
import ./histogram { Histogram }
import ./query { Equality, Query, Refusal, Scan }
import ./summary { Summary, Tables }
import ./value { Kind }
import ./row { Record }

pub data Source { alias: u8, table_name: Text, summary: read Summary }

// The sources are in the order of their aliases, whatever order the request had.
pub type Scope { pub readonly sources: List<Source> }
  claim @sources.strictly_sorted((first, second) => first.alias < second.alias)

pub fn Source.pairs(self) -> List<ColumnPair> {
  @summary.pairs.map(selected => selected.columns_in(@alias))
}

pub spec fn Source.scan(self) -> Scanned { Scanned { alias: @alias, records: @summary.records } }

pub spec fn Scope.scans(self) -> [Scanned] { @sources.map(source => source.scan()) }

pub spec fn Scope.records_of(self, alias: u8) -> [Record] {
  opaque

  claim every source in @sources {
    if source.alias == alias { identical(result, source.summary.records) }
  }

  claim result.is_empty() or any source in @sources { source.alias == alias }

  place = @sources.find_where(source => source.alias == alias) else return []
  @sources[place].summary.records
}

// Whether each source has its own table's rows.
pub spec fn Scope.is_from(self, summaries: Tables) -> Bool {
  every source in @sources {
    identical(source.summary.records, summary.records_of(summaries, source.table_name))
  }
}

pub spec fn Scope.has_scan(self, alias: u8, table_name: Text) -> Bool {
  any source in @sources { source.alias == alias and source.table_name == table_name }
}

spec fn Source.is_of(self, summaries: Tables, scan: Scan) -> Bool {
  @alias == scan.alias
    and @table_name == scan.table_name
    and summaries.get(scan.table_name) is some(found)
    and identical(@summary, found)
}

pub spec fn Scope.is_of(self, summaries: Tables, scans: [Scan]) -> Bool {
  (every source in @sources {
    any scan in scans { source.is_of(summaries, scan) }
  })
    and every scan in scans {
      any source in @sources { source.is_of(summaries, scan) }
    }
}

pub spec fn is_valid(summaries: Tables, asked: Query) -> Bool {
  any tables: Scope {
    tables.is_of(summaries, asked.scans) and tables.accepts(asked)
  }
}

pub fn resolve(summaries: Tables, asked: Query) -> Scope fails Refusal {
  proved require asked.has_distinct_aliases()
  claim if succeeds { result.is_of(summaries, asked.scans) }
  claim succeeds == is_valid(summaries, asked)

  var sources = List<Source>()
  for at, scan in asked.scans {
    invariant sources.size == at
      and every i, source in sources { source.is_of(summaries, asked.scans[i]) }

    found = summaries.get(scan.table_name)
      else fail Refusal { reason: :unknown_table, name: scan.table_name }
    sources.push(Source { alias: scan.alias, table_name: scan.table_name, summary: found })
  }

  sources.sort_by(source => source.alias)
  scope = Scope { sources }
  prove every other: Scope {
    if other.is_of(summaries, asked.scans) { identical(other, scope) }
  } by {
    same_scans(summaries, asked.scans, other, scope)
  }

  scope.check(asked)
  scope
}

// Returns the position of the column's source.
pub fn Scope.place_of(self, column: Column) -> Size {
  claim every place, source in @sources { (place == result) == (source.alias == column.alias) }
  claim result < @sources.size

  @sources.find_where(source => source.alias == column.alias)
    else panic("a request is refused if it uses an alias that it doesn't scan")
}

pub fn Scope.summary_of(self, column: Column) -> read Summary {
  @sources[@place_of(column)].summary
}

pub fn Scope.with_summary(take self, place: Size, other: Summary) -> Scope {
  proved require place < @sources.size
  claim identical(result.sources, (old @sources).with_item_at(place, Source {
    ..(old @sources)[place],
    summary: other,
  }))

  var sources = take @sources
  sources[place] = Source { ..sources[place], summary: other }
  Scope { sources }
}

pub fn Scope.rows_of(self, alias: u8) -> Int {
  claim result == @records_of(alias).size

  (@sources.first_where(source => source.alias == alias)
    else panic("it's the alias of a scan")).summary.rows
}

pub fn Scope.histogram_of(self, column: Column) -> read Histogram {
  @summary_of(column).histogram_of(column)
}

// Whether its columns are there, and are only compared with their own kind of value.
spec fn Scope.fits(self, written: Condition) -> Bool {
  match written {
    :compare(column, _, literal) => @has_column(column) and @takes(column, literal)
    :one_of(column, literals) => @has_column(column)
      and every each in literals { @takes(column, each) }
    :is_null(column) => @has_column(column)
    :negation(inner) => @fits(inner)
    :both(left, right) | :either(left, right) => @fits(left) and @fits(right)
  }
}

spec fn Scope.find(self, column: Column) -> Histogram? {
  place = try @sources.find_where(source => source.alias == column.alias)
  @sources[place].summary.columns.get(column.name)
}

spec fn Scope.has_column(self, column: Column) -> Bool { @find(column) is not none }

spec fn Scope.kind_of(self, column: Column) -> Kind? { (try @find(column)).kind() }

spec fn Scope.takes(self, column: Column, literal: Literal) -> Bool {
  @kind_of(column) is none or @kind_of(column) == literal.kind()
}

spec fn Scope.can_join(self, left: Column, right: Column) -> Bool {
  @has_column(left)
    and @has_column(right)
    and (@kind_of(left) is none or @kind_of(right) is none or @kind_of(left) == @kind_of(right))
}

pub spec fn Scope.accepts(self, asked: Query) -> Bool {
  (every each in asked.conditions { @fits(each) })
    and every each in asked.equalities { @can_join(each.left, each.right) }
}

fn Scope.check(self, asked: Query) fails Refusal {
  claim succeeds == @accepts(asked)

  for each in asked.conditions { @check_condition(each) }

  for each in asked.equalities { @check_equality(each) }
}

fn Scope.check_condition(self, written: Condition) fails Refusal {
  claim succeeds == @fits(written)

  match written {
    :compare(column, _, literal) => @check_column(column, [literal])
    :one_of(column, literals) => @check_column(column, literals)
    :is_null(column) => @check_column(column, [])
    :negation(inner) => @check_condition(inner)
    :both(left, right) | :either(left, right) => {
      @check_condition(left)
      @check_condition(right)
    }
  }
}

fn Scope.check_equality(self, equality: Equality) fails Refusal {
  claim succeeds == @can_join(equality.left, equality.right)

  @check_column(equality.left, [])
  @check_column(equality.right, [])
  left = @histogram_of(equality.left).kind() else return
  right = @histogram_of(equality.right).kind() else return
  if left != right {
    fail Refusal { reason: :wrong_kind, name: equality.left.name }
  }
}

fn Scope.check_column(self, column: Column, literals: [Literal]) fails Refusal {
  claim succeeds == (@has_column(column) and every each in literals { @takes(column, each) })

  if not @sources[@place_of(column)].summary.columns.has(column.name) {
    fail Refusal { reason: :unknown_column, name: column.name }
  }

  kind = @histogram_of(column).kind() else return
  if literals.any(literal => literal.kind() != kind) {
    fail Refusal { reason: :wrong_kind, name: column.name }
  }
}
