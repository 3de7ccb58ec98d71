// Counts a table's cells a line at a time, and then summarizes them.
import ./bucket { Tally, are_tallies_of, rows_of }
import ./cell_counter { Cell, CellCounter }
import ./counting
import ./link { Link }
import ./pair { PairTally }
import ./row { Record }
import ./summary { Resolution, Rows, Summary }
import ./value { Value }
import ./visits { Visits }

// Counts the pairs of ids in the columns at two positions.
type PairCounter {
  first: Size,
  second: Size,
  rows: Map<(Size, Size), Int> = Map(),
  history: ProofOnly<List<(Size, Size)>> = proof_only([]),
}
  claim every ids: (Size, Size) {
    (@rows.get(ids) else 0) == @history.count(each => each == ids)
  }

fn PairCounter.is_like(self, other: PairCounter) -> Bool {
  [@first, @second].sorted() == [other.first, other.second].sorted()
}

fn PairCounter.add_latest(edit self, counters: [CellCounter]) {
  ids = (counters[@first].latest, counters[@second].latest)
  @rows.get_or_insert(ids, 0) += 1
  @history = proof_only(@history + [ids])
}

fn PairCounter.visited(self, counters: [CellCounter], visits: Visits) -> PairCounter {
  proved require @follows(counters), visits.rows() == @history.size
  claim result.history == visits.pick(@history)

  PairCounter {
    first: @first,
    second: @second,
    rows: visits.count_pairs(counters[@first].kept_ids(), counters[@second].kept_ids()),
    history: proof_only(visits.pick(@history)),
  }
}

fn PairCounter.tallies(self, first: CellCounter, second: CellCounter) -> List<PairTally> {
  claim pair.are_distinct(result)
  claim every one: Value {
    every other: Value {
      pair.rows_of_both(result, one, other)
        == @history.count(ids => first.value_of(ids.0) == one and second.value_of(ids.1) == other)
    }
  } by {
    counting.tallies_add_up(
      @rows.entry_list(),
      entry => entry.key,
      entry => entry.value,
      @history,
      ids => ids,
      ids => first.value_of(ids.0) == one and second.value_of(ids.1) == other,
    )
  }

  (firsts, seconds) = (first.values(), second.values())
  @rows.map((ids, rows) => PairTally { first: firsts[ids.0], second: seconds[ids.1], rows })
}

// Whether it has seen the same lines as the counters of its two columns.
spec fn PairCounter.follows(self, counters: [CellCounter]) -> Bool {
  counters.get(@first) is some(first)
    and counters.get(@second) is some(second)
    and first.history == @history.map(ids => ids.0)
    and second.history == @history.map(ids => ids.1)
}

pub spec data Line { cells: List<Cell> }

spec fn Line.cell(self, at: Int) -> Cell { @cells.get(at) else :null }

spec fn column_at(lines: [Line], at: Int) -> [Cell] { lines.map(line => line.cell(at)) }

// The row that one of a file's lines stands for.
spec fn Line.record(self, names: [Text], lines: [Line]) -> Record {
  values = range_list(0, names.size).map(at => @cell(at).value_in(column_at(lines, at)))
  Record { names, values }
}

pub type TableCounter {
  names: List<Text>,
  columns: List<CellCounter>,
  pairs: List<PairCounter> = [],
  pub readonly rows: Rows = 0,
  lines: ProofOnly<List<Line>> = proof_only([]),
}
  claim @names.all_distinct(name => name)
  claim @rows == @lines.size and @columns.size == @names.size
  claim every at, column in @columns { column.cells == column_at(@lines, at) }
  claim every each in @pairs { each.follows(@columns) }

pub spec fn TableCounter.records(self) -> [Record] {
  @lines.map(line => line.record(@names, @lines))
}

// Only a counter that keeps its rows can be visited.
pub fn TableCounter.new(names: [Text], keeps_rows: Bool) -> TableCounter {
  proved require names.all_distinct(name => name)
  claim result.names == names and result.lines.is_empty()

  TableCounter { names, columns: names.map(_ => CellCounter(keeps_rows)) }
}

// A pair that's selected twice is kept once.
pub fn TableCounter.select_pair(edit self, first: Size, second: Size) {
  require @rows == 0, first < @columns.size, second < @columns.size

  counter = PairCounter { first, second }
  if not @pairs.any(earlier => earlier.is_like(counter)) { @pairs.push(counter) }
}

pub fn TableCounter.add(edit self, texts: [Text], nulls: [Bool]) {
  require texts.size == @columns.size, nulls.size == texts.size
  spec line = Line {
    cells: range_list(0, texts.size)
      .map(at => if nulls[at] { Cell.null } else { Cell.written(texts[at]) }),
  }

  claim @lines == old @lines + [line]

  for at, text in texts { @columns[at].add(text, nulls[at]) }
  for edit each in @pairs { each.add_latest(@columns) }
  @rows += 1
  @lines = proof_only(@lines + [line])
}

// Each row once, or else as often as it's visited.
pub spec fn TableCounter.records_by(self, visits: read Visits?) -> [Record] {
  if visits is some(given) { given.pick(@records()) } else { @records() }
}

// With `visits`, it summarizes a table that has each row as often as it's visited.
pub fn TableCounter.summarize(
  self,
  resolution: Resolution,
  visits: read Visits? = none,
) -> Summary {
  proved require if visits is some(given) { given.rows() == @rows }

  // The summary describes just the lines that were added.
  spec records = @records_by(visits)
  claim identical(result.records, records)
  claim every name in @names { result.columns.has(name) }

  rows = if visits is some(given) { given.total() } else { @rows }
  var found = Summary(rows, proof_only(records))
  for at, name in @names {
    found.add_column(name, @column_tallies(at, visits), resolution)
  }

  for each in @pairs {
    found.add_pair(@names[each.first], @names[each.second], @pair_tallies(each, visits), resolution)
  }

  found
}

fn TableCounter.column_tallies(self, at: Size, visits: read Visits?) -> List<Tally> {
  proved require at < @columns.size, if visits is some(given) { given.rows() == @rows }
  claim are_tallies_of(result, @records_by(visits), @names[at])

  proof has_values(self, at)
  if visits is some(given) { @columns[at].visited_tallies(given) } else { @columns[at].tallies() }
}

fn TableCounter.pair_tallies(self, counter: PairCounter, visits: read Visits?) -> List<PairTally> {
  proved require counter.follows(@columns), if visits is some(given) { given.rows() == @rows }
  claim pair.are_distinct(result)
  claim pair.are_tallies_of(
    result,
    @records_by(visits),
    @names[counter.first],
    @names[counter.second],
  )

  proof has_values(self, counter.first)
  proof has_values(self, counter.second)
  (first, second) = (@columns[counter.first], @columns[counter.second])
  given = visits else return counter.tallies(first, second)
  counter.visited(@columns, given).tallies(first, second)
}

// Returns none if there's no such column.
pub fn TableCounter.tallies(self, name: Text) -> List<Tally>? {
  claim if result is some(tallies) { are_tallies_of(tallies, @records(), name) }

  @column_tallies(try @names.find(name), none)
}

pub fn TableCounter.visited_tallies(self, name: Text, visits: Visits) -> List<Tally> {
  proved require visits.rows() == @rows
  claim are_tallies_of(result, visits.pick(@records()), name)

  @column_tallies(@place_of(name), visits)
}

// Follows a link to this table, from rows that have these tallies in the link's column.
pub fn TableCounter.visits_by(
  self,
  followed: Link,
  tallies: [Tally],
  sources: ProofOnly<List<Record>>,
) -> Visits {
  proved require are_tallies_of(tallies, sources, followed.column),
    followed.has_unique_key(@records())
  claim result.rows() == @rows
  claim identical(result.pick(@records()), followed.follow(sources, @records()))

  at = @place_of(followed.key)
  by_id = rows_joining(tallies, @columns[at].values())
  times = @columns[at].kept_ids().map(id => by_id[id])
  spec places = sources.filter_map(source => followed.place_of(source, @records()))
  prove every place, total in times { total == places.count(each => each == place) } by {
    link.count_places(followed, sources, @records(), place)
  }

  Visits(times, proof_only(places))
}

// Returns how many of the tallied rows join each key.
fn rows_joining(tallies: [Tally], keys: [Value]) -> List<Int> {
  claim result.size == keys.size
  claim every at, key in keys {
    result[at] == if key == value.null { 0 } else { rows_of(tallies, key) }
  }

  var rows = Map<Value, Int>()
  for at, tally in tallies {
    invariant every item: Value { (rows.get(item) else 0) == rows_of(tallies[..at], item) }

    rows.get_or_insert(tally.value, 0) += tally.rows
  }

  keys.map(key => if key == value.null { 0 } else { rows.get(key) else 0 })
}

fn TableCounter.place_of(self, name: Text) -> Size {
  claim @names.get(result) == name

  @names.find(name) else panic("a link's columns are checked before it's followed")
}

proof fn has_values(counter: TableCounter, at: Int) {
  require 0 <= at < counter.columns.size

  spec column = counter.columns[at]
  claim column.history.size == counter.lines.size
  claim every number, line in counter.lines {
    line.record(counter.names, counter.lines).cell(counter.names[at])
      == column.value_of(column.history[number])
  }
}
