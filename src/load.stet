// Reads CSV files, and summarizes them.
import csv
import io
import ./catalog { Catalog }
import ./link { Link }
import ./linker { Linker }
import ./summary { Resolution }
import ./table_counter { TableCounter }

// Two columns of a table to summarize together.
pub data PairChoice { table_name: Text, first: Text, second: Text }

// Reads TABLE:COLUMN,COLUMN.
pub fn PairChoice.parse(spelled: Str) -> PairChoice? {
  (table_name, columns) = spelled.cut(':')
  (first, rest) = (try columns).cut(',')
  second = try rest
  if first == second { none } else { PairChoice { table_name, first, second } }
}

pub type Problem =
  | no_header
  | repeated_column(Text)
  | wrong_cell_count(line: Int)
  | too_many_rows
  | unknown_column(Text)

Problem is Shown {
  fn text(self) -> LogLine {
    match self {
      :no_header => "it has no header line"
      :repeated_column(name) => "it has two columns called {name}"
      :wrong_cell_count(line) => "line {line} doesn't have one cell for each column"
      :too_many_rows => "it has more than {summary.max_rows} rows"
      :unknown_column(name) => "a pair names the column {name}, which it doesn't have"
    }
  }
}

pub data BadTable { file: Text, problem: LogLine }

BadTable is Shown {
  fn text(self) -> LogLine { "{@file}: {@problem}" }
}

// Summarizes each NAME.csv in the folder as the table NAME.
pub fn read_folder(folder: Path, choices: [PairChoice], links: [Link]) -> Catalog {
  files = io.list_names(folder)
  for choice in choices {
    file = "{choice.table_name}.csv"
    if not files.has(file) {
      fail BadTable { file, problem: "a pair names it, but it's missing" }
    }
  }

  var linker = Linker(links)
  for file in files {
    name = file.strip_suffix(".csv") else continue
    chosen = choices.filter(choice => choice.table_name == name)
    add_table(edit linker, name, io.read_text("{folder}/{file}"), chosen) catch e {
      fail BadTable { file, problem: "{e}" }
    }
  }

  linker.finish()
}

fn is_blank(nulls: [Bool]) -> Bool { nulls == [true] }

fn read_header(edit reader: csv.Reader) -> List<Text> {
  var nulls = List<Bool>()
  loop {
    if not reader.next_with_nulls(edit nulls) { fail Problem.no_header }
    if not is_blank(nulls) { break }
  }

  var seen = Set<Text>()
  for name in reader.row {
    if not seen.add(name) { fail Problem.repeated_column(name) }
  }

  reader.row
}

pub fn add_table(
  edit linker: Linker,
  name: Text,
  text: Str,
  choices: [PairChoice] = [],
  resolution: Resolution = Resolution {},
) {
  linker.add(name, count_lines(text, choices, linker.is_target(name)), resolution)
}

fn count_lines(text: Str, choices: [PairChoice], keeps_rows: Bool) -> TableCounter {
  var reader = csv.reader_with_blank_lines(text.trim_prefix("\u{feff}"), ',')
  names = read_header(edit reader)
  var counter = TableCounter(names, keeps_rows)
  for choice in choices {
    first = names.find(choice.first) else fail Problem.unknown_column(choice.first)
    second = names.find(choice.second) else fail Problem.unknown_column(choice.second)
    counter.select_pair(first, second)
  }

  var nulls = List<Bool>()
  while reader.next_with_nulls(edit nulls) {
    // In a table of one column, a blank line is a row that holds NULL.
    if names.size > 1 and is_blank(nulls) { continue }
    if reader.row.size != names.size { fail Problem.wrong_cell_count(reader.line) }
    if counter.rows == summary.max_rows { fail Problem.too_many_rows }
    counter.add(reader.row, nulls)
  }

  counter
}
