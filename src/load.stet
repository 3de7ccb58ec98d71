// Reads CSV files, and summarizes them.
import csv
import io
import ./bucket { Tally }
import ./histogram { Histogram }
import ./pair { PairTally }
import ./summary { Catalog, ColumnPair, Resolution, Rows, Summary }
import ./value { Value }

// Two columns of a table to summarize together.
pub data PairChoice { table_name: Text, first: Text, second: Text }

// Reads TABLE:COLUMN,COLUMN.
pub fn PairChoice.parse(spelled: Str) -> PairChoice? {
  (table_name, columns) = spelled.cut(':')
  (first, rest) = (try columns).cut(',')
  second = try rest
  if first == second { none } else { PairChoice { table_name, first, second } }
}

pub type Problem =
  | no_header
  | repeated_column(Text)
  | wrong_cell_count(line: Int)
  | too_many_rows
  | unknown_column(Text)

Problem is Shown {
  fn text(self) -> LogLine {
    match self {
      :no_header => "it has no header line"
      :repeated_column(name) => "it has two columns called {name}"
      :wrong_cell_count(line) => "line {line} doesn't have one cell for each column"
      :too_many_rows => "it has more than {summary.max_rows} rows"
      :unknown_column(name) => "a pair names the column {name}, which it doesn't have"
    }
  }
}

pub data BadTable { file: Text, problem: LogLine }

BadTable is Shown {
  fn text(self) -> LogLine { "{@file}: {@problem}" }
}

// Summarizes each NAME.csv in the folder as the table NAME.
pub fn read_folder(folder: Path, choices: [PairChoice]) -> Catalog {
  files = io.list_names(folder)
  for choice in choices {
    file = "{choice.table_name}.csv"
    if not files.has(file) {
      fail BadTable { file, problem: "a pair names it, but it's missing" }
    }
  }

  var catalog = Catalog()
  for file in files {
    name = file.strip_suffix(".csv") else continue
    chosen = choices.filter(choice => choice.table_name == name)
    catalog[name] = summarize(io.read_text("{folder}/{file}"), chosen) catch e {
      fail BadTable { file, problem: "{e}" }
    }
  }

  catalog
}

// Counts the cells of one column. Each different cell has an id, which is its place in `rows`.
type CellCounter { ids: Map<Text, Size> = Map(), rows: List<Int> = [0], latest: Size = null_id }

const null_id = 0

fn CellCounter.add(edit self, cell: Str, is_null: Bool) {
  id = if is_null { null_id } else { @ids.get(cell) else @ids.size + 1 }
  if id == @rows.size {
    @ids[cell] = id
    @rows.push(0)
  }

  @rows[id] += 1
  @latest = id
}

// A number has to be written the plain way. Otherwise "007" and "7" would become one value.
fn plain_number(cell: Str) -> Int? {
  number = try cell.to_int()
  if "{number}" == cell { number } else { none }
}

// Returns the value for each id. They're numbers if every cell is one, and otherwise texts.
fn CellCounter.values(self) -> List<Value> {
  var values: List<Value> = [value.null]
  for cell, _ in @ids {
    number =
      plain_number(cell) else return [value.null] + @ids.map((text, _) => value.of_text(text))
    values.push(value.of_number(number))
  }

  values
}

fn CellCounter.tallies(self) -> List<Tally> {
  var tallies = List<Tally>()
  for id, each in take @values() {
    if @rows[id] > 0 { tallies.push(Tally { value: each, rows: @rows[id] }) }
  }

  tallies
}

// Counts the pairs of ids in the columns at two positions.
type PairCounter { first: Size, second: Size, rows: Map<(Size, Size), Int> = Map() }

fn PairCounter.new(names: [Text], choice: PairChoice) -> PairCounter {
  first = names.find(choice.first) else fail Problem.unknown_column(choice.first)
  second = names.find(choice.second) else fail Problem.unknown_column(choice.second)
  PairCounter { first, second }
}

fn PairCounter.is_like(self, other: PairCounter) -> Bool {
  [@first, @second].sorted() == [other.first, other.second].sorted()
}

fn PairCounter.add_latest(edit self, counters: [CellCounter]) {
  @rows.increment((counters[@first].latest, counters[@second].latest))
}

fn PairCounter.tallies(self, counters: [CellCounter]) -> List<PairTally> {
  (firsts, seconds) = (counters[@first].values(), counters[@second].values())
  @rows.map((ids, rows) => PairTally { first: firsts[ids.0], second: seconds[ids.1], rows })
}

fn read_header(edit reader: csv.Reader) -> List<Text> {
  if not reader.next() { fail Problem.no_header }
  var seen = Set<Text>()
  for name in reader.row {
    if not seen.add(name) { fail Problem.repeated_column(name) }
  }

  reader.row
}

pub fn summarize(
  text: Str,
  choices: [PairChoice] = [],
  resolution: Resolution = Resolution {},
) -> Summary {
  // In a table of one column, a blank line is a row that holds NULL.
  var reader = csv.reader_with_blank_lines(text.trim_prefix("\u{feff}"), ',')
  names = read_header(edit reader)
  var pair_counters = List<PairCounter>()
  for choice in choices {
    counter = PairCounter(names, choice)
    if not pair_counters.any(earlier => earlier.is_like(counter)) { pair_counters.push(counter) }
  }

  var counters = names.map(_ => CellCounter {}), nulls = List<Bool>(), rows: Rows = 0
  while reader.next_with_nulls(edit nulls) {
    if names.size > 1 and nulls == [true] { continue }
    if reader.row.size != names.size { fail Problem.wrong_cell_count(reader.line) }
    rows = Rows.of(rows + 1) else fail Problem.too_many_rows
    for at, cell in reader.row { counters[at].add(cell, nulls[at]) }
    for edit counter in pair_counters { counter.add_latest(counters) }
  }

  var columns = Map<Text, Histogram>()
  for at, counter in counters {
    columns[names[at]] = histogram.of(bucket.gather(counter.tallies()), resolution.column)
  }

  pairs = pair_counters.map(counter => ColumnPair {
    first: names[counter.first],
    second: names[counter.second],
    joint: pair.of(counter.tallies(counters), resolution.common_pairs, resolution.pair_axis),
  })

  Summary { rows, columns, pairs }
}
