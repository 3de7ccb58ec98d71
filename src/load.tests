import ./count
import ./fixtures { summary_of }
import ./value_set
import ./histogram
import ./value

fn column_of(text: Str, name: Str) -> histogram.Histogram {
  summary_of(text).columns.get(name) else panic("there's no such column")
}

fn has_exactly(column: histogram.Histogram, wanted: value.Value, rows: Int) -> Bool {
  column.count(value_set.only(wanted)) == count.exactly(rows)
}

test "a column holds numbers only if each cell is plainly one" {
  expect column_of("n\n7\n-12\n\n", "n").kind() == :number
  for cell in ["007", "+7", "-0", "7.0", " 7", "9223372036854775808", `""`] {
    expect column_of("n\n7\n{cell}\n", "n").kind() == :text
  }

  expect column_of("n\n\n", "n").kind() is none
}

test "an empty cell is NULL, unless it's quoted" {
  column = column_of("a,b\n1,\n2,\"\"\n3,\n", "b")
  expect has_exactly(column, value.null, 2) and has_exactly(column, value.of_text(""), 1)
}

test "a column of 200 values is known exactly, even if it has NULLs too" {
  column = column_of("n\n{List.filled_by(200, i => "{i * 10}\n").join("")}\n", "n")
  expect has_exactly(column, value.null, 1)
  expect has_exactly(column, value.of_number(5), 0)
}

test "a blank line is a row only in a table of one column" {
  expect summary_of("a\n1\n\n2\n").rows == 3
  expect summary_of("a,b\n1,2\n\n3,4\n\n").rows == 2
}

test "a blank line isn't the header" {
  expect summary_of("\nid\n1\n2\n").rows == 2
  expect summary_of("\na,b\n1,2\n").rows == 1
  expect summary_of("\n") fails Problem.no_header
}

test "blank lines anywhere leave a table of two columns as it was" (
  blanks: [u8; 4],
  is_crlf: Bool,
  has_mark: Bool,
) {
  ending = if is_crlf { "\r\n" } else { "\n" }
  var text = if has_mark { "\u{feff}" } else { "" }
  for at, line in ["a,b", "1,x", ","] { text += ending.repeat(blanks[at] % 3) + line + ending }

  found = summary_of(text + ending.repeat(blanks[3] % 3))
  expect found.rows == 2 and found.columns.keys() == ["a", "b"]
}

test "a spreadsheet's byte-order mark and line endings aren't data" {
  expect has_exactly(column_of("\u{feff}\"a\"\r\n5\r\n5\r\n", "a"), value.of_number(5), 2)
}

// Each way to write a cell, and its text unless it's NULL.
const spellings: List<(Text, Text?)> = [
  ("", none),
  (`""`, ""),
  ("x", "x"),
  (`"x"`, "x"),
  (" x ", " x "),
  ("X", "X"),
  ("#x", "#x"),
  (`"a,""b"""`, `a,"b"`),
  ("\"one\n\ntwo\"", "one\n\ntwo"),
]

fn spelled_value(choice: Int) -> value.Value {
  spellings[choice].1.map(text => value.of_text(text)) else value.null
}

test "each line of a file is counted, with its cells in their own columns" (
  lines: List<(u8, u8)>,
  has_last_break: Bool,
) {
  rows = lines.map(((a, b)) => (Int(a) % spellings.size, Int(b) % spellings.size))
  text = "a,b" + rows.map(((a, b)) => "\n{spellings[a].0},{spellings[b].0}").join("")
  found = summary_of(if has_last_break { "{text}\n" } else { text }, ["t:b,a"])
  expect found.rows == rows.size

  values = rows.map(((a, b)) => (spelled_value(a), spelled_value(b)))
  for (a, b) in values {
    expect has_exactly(column_of(text, "a"), a, values.count(each => each.0 == a))
    expect has_exactly(column_of(text, "b"), b, values.count(each => each.1 == b))
    expect found.pairs[0].joint.count(value_set.only(b), value_set.only(a)).both
      == count.exactly(values.count(each => each == (a, b)))
  }
}

test "a damaged table is refused, and not counted in part" {
  expect summary_of("") fails Problem.no_header
  expect summary_of("a,a\n") fails Problem.repeated_column("a")
  expect summary_of("a,b\n1,2\n3\n") fails Problem.wrong_cell_count(3)
  expect summary_of("a\n\"1\n") fails csv.ParseError { .. }
}

test "a pair has to name two of the table's columns" {
  choice = PairChoice { table_name: "t", first: "a", second: "z" }
  expect PairChoice.parse("t:a,z") == choice
  expect PairChoice.parse(each("t", "t:a", "t:a,a")) is none
  expect summary_of("a,b\n", ["t:a,z"]) fails Problem.unknown_column("z")
}

test "a pair that's selected twice is kept once" {
  expect summary_of("a,b\n", ["t:a,b", "t:b,a"]).pairs.size == 1
}
