// Reads CSV files, and summarizes them.
import csv
import io
import ./bucket { Tally }
import ./histogram { Histogram }
import ./summary { Catalog, Resolution, Rows, Summary }
import ./value { Value }

pub type Problem = no_header | repeated_column(Text) | wrong_cell_count(line: Int) | too_many_rows

Problem is Shown {
  fn text(self) -> LogLine {
    match self {
      :no_header => "it has no header line"
      :repeated_column(name) => "it has two columns called {name}"
      :wrong_cell_count(line) => "line {line} doesn't have one cell for each column"
      :too_many_rows => "it has more than {summary.max_rows} rows"
    }
  }
}

pub data BadTable { file: Text, problem: LogLine }

BadTable is Shown {
  fn text(self) -> LogLine { "{@file}: {@problem}" }
}

// Summarizes each NAME.csv in the folder as the table NAME.
pub fn read_folder(folder: Path) -> Catalog {
  var catalog = Catalog()
  for file in io.list_names(folder) {
    name = file.strip_suffix(".csv") else continue
    catalog[name] = summarize(io.read_text("{folder}/{file}")) catch e {
      fail BadTable { file, problem: "{e}" }
    }
  }

  catalog
}

// Counts the cells of one column. Each different cell has an id, which is its place in `rows`.
type CellCounter { ids: Map<Text, Size> = Map(), rows: List<Int> = [0] }

const null_id = 0

fn CellCounter.add(edit self, cell: Str, is_null: Bool) {
  id = if is_null { null_id } else { @ids.get(cell) else @ids.size + 1 }
  if id == @rows.size {
    @ids[cell] = id
    @rows.push(0)
  }

  @rows[id] += 1
}

// A number has to be written the plain way. Otherwise "007" and "7" would become one value.
fn plain_number(cell: Str) -> Int? {
  number = try cell.to_int()
  if "{number}" == cell { number } else { none }
}

// Returns the value for each id. They're numbers if every cell is one, and otherwise texts.
fn CellCounter.values(self) -> List<Value> {
  var values: List<Value> = [value.null]
  for cell, _ in @ids {
    number =
      plain_number(cell) else return [value.null] + @ids.map((text, _) => value.of_text(text))
    values.push(value.of_number(number))
  }

  values
}

fn CellCounter.tallies(self) -> List<Tally> {
  var tallies = List<Tally>()
  for id, each in take @values() {
    if @rows[id] > 0 { tallies.push(Tally { value: each, rows: @rows[id] }) }
  }

  tallies
}

fn read_header(edit reader: csv.Reader) -> List<Text> {
  if not reader.next() { fail Problem.no_header }
  var seen = Set<Text>()
  for name in reader.row {
    if not seen.add(name) { fail Problem.repeated_column(name) }
  }

  reader.row
}

pub fn summarize(text: Str, resolution: Resolution = Resolution {}) -> Summary {
  // In a table of one column, a blank line is a row that holds NULL.
  var reader = csv.reader_with_blank_lines(text.trim_prefix("\u{feff}"), ',')
  names = read_header(edit reader)
  var counters = names.map(_ => CellCounter {}), nulls = List<Bool>(), rows: Rows = 0
  while reader.next_with_nulls(edit nulls) {
    if names.size > 1 and nulls == [true] { continue }
    if reader.row.size != names.size { fail Problem.wrong_cell_count(reader.line) }
    rows = Rows.of(rows + 1) else fail Problem.too_many_rows
    for at, cell in reader.row { counters[at].add(cell, nulls[at]) }
  }

  var columns = Map<Text, Histogram>()
  for at, counter in counters {
    columns[names[at]] = histogram.of(bucket.gather(counter.tallies()), resolution.column)
  }

  Summary { rows, columns }
}
