// Counts a table's cells a line at a time, and then summarizes them.
import ./cell_counter { Cell, CellCounter }
import ./counting
import ./pair { PairTally }
import ./row { Record }
import ./summary { Resolution, Rows, Summary }
import ./value { Value }

// Counts the pairs of ids in the columns at two positions.
type PairCounter {
  first: Size,
  second: Size,
  rows: Map<(Size, Size), Int> = Map(),
  history: ProofOnly<List<(Size, Size)>> = proof_only([]),
}
  claim every ids: (Size, Size) {
    (@rows.get(ids) else 0) == @history.count(each => each == ids)
  }

fn PairCounter.is_like(self, other: PairCounter) -> Bool {
  [@first, @second].sorted() == [other.first, other.second].sorted()
}

fn PairCounter.add_latest(edit self, counters: [CellCounter]) {
  ids = (counters[@first].latest, counters[@second].latest)
  @rows.get_or_insert(ids, 0) += 1
  @history = proof_only(@history + [ids])
}

fn PairCounter.tallies(self, first: CellCounter, second: CellCounter) -> List<PairTally> {
  claim pair.are_distinct(result)
  claim every one: Value {
    every other: Value {
      pair.rows_of_both(result, one, other)
        == @history.count(ids => first.value_of(ids.0) == one and second.value_of(ids.1) == other)
    }
  } by {
    counting.tallies_add_up(
      @rows.entry_list(),
      entry => entry.key,
      entry => entry.value,
      @history,
      ids => ids,
      ids => first.value_of(ids.0) == one and second.value_of(ids.1) == other,
    )
  }

  (firsts, seconds) = (first.values(), second.values())
  @rows.map((ids, rows) => PairTally { first: firsts[ids.0], second: seconds[ids.1], rows })
}

// Whether it has seen the same lines as the counters of its two columns.
spec fn PairCounter.follows(self, counters: [CellCounter]) -> Bool {
  counters.get(@first) is some(first)
    and counters.get(@second) is some(second)
    and first.history == @history.map(ids => ids.0)
    and second.history == @history.map(ids => ids.1)
}

pub spec data Line { cells: List<Cell> }

spec fn Line.cell(self, at: Int) -> Cell { @cells.get(at) else :null }

spec fn column_at(lines: [Line], at: Int) -> [Cell] { lines.map(line => line.cell(at)) }

// The row that one of a file's lines stands for.
spec fn Line.record(self, names: [Text], lines: [Line]) -> Record {
  values = range_list(0, names.size).map(at => @cell(at).value_in(column_at(lines, at)))
  Record { names, values }
}

pub type TableCounter {
  names: List<Text>,
  columns: List<CellCounter>,
  pairs: List<PairCounter> = [],
  pub readonly rows: Rows = 0,
  lines: ProofOnly<List<Line>> = proof_only([]),
}
  claim @names.all_distinct(name => name)
  claim @rows == @lines.size and @columns.size == @names.size
  claim every at, column in @columns { column.cells == column_at(@lines, at) }
  claim every each in @pairs { each.follows(@columns) }

pub fn TableCounter.new(names: [Text]) -> TableCounter {
  proved require names.all_distinct(name => name)
  claim result.names == names and result.lines.is_empty()

  TableCounter { names, columns: names.map(_ => CellCounter()) }
}

// A pair that's selected twice is kept once.
pub fn TableCounter.select_pair(edit self, first: Size, second: Size) {
  require @rows == 0, first < @columns.size, second < @columns.size

  counter = PairCounter { first, second }
  if not @pairs.any(earlier => earlier.is_like(counter)) { @pairs.push(counter) }
}

pub fn TableCounter.add(edit self, texts: [Text], nulls: [Bool]) {
  require texts.size == @columns.size, nulls.size == texts.size
  spec line = Line {
    cells: range_list(0, texts.size)
      .map(at => if nulls[at] { Cell.null } else { Cell.written(texts[at]) }),
  }

  claim @lines == old @lines + [line]

  for at, text in texts { @columns[at].add(text, nulls[at]) }
  for edit each in @pairs { each.add_latest(@columns) }
  @rows += 1
  @lines = proof_only(@lines + [line])
}

pub fn TableCounter.summarize(self, resolution: Resolution) -> Summary {
  // The summary describes just the lines that were added.
  spec records = @lines.map(line => line.record(@names, @lines))
  claim identical(result.records, records)
  claim every name in @names { result.columns.has(name) }

  var found = Summary(@rows, proof_only(records))
  for at, column in @columns {
    proof has_values(self, at)
    found.add_column(@names[at], column.tallies(), resolution)
  }

  for each in @pairs {
    proof has_values(self, each.first)
    proof has_values(self, each.second)
    tallies = each.tallies(@columns[each.first], @columns[each.second])
    found.add_pair(@names[each.first], @names[each.second], tallies, resolution)
  }

  found
}

proof fn has_values(counter: TableCounter, at: Int) {
  require 0 <= at < counter.columns.size

  spec column = counter.columns[at]
  claim column.history.size == counter.lines.size
  claim every number, line in counter.lines {
    line.record(counter.names, counter.lines).cell(counter.names[at])
      == column.value_of(column.history[number])
  }
}
