// Counts the cells of one column, and works out which values they stand for.
import ./bucket { Tally, rows_of }
import ./counting
import ./value { Value }
import ./visits { Visits }

// A cell as the file has it.
pub type Cell = null | written(Text)

// A number has to be written the plain way. Otherwise "007" and "7" would become one value.
fn plain_number(cell: Str) -> Int? {
  claim never panics
  claim every number: Int { (result == number) == (cell == signed_decimal(number)) }

  number = try cell.to_int()
  if "{number}" == cell { number } else { none }
}

spec fn are_numbers(column: [Cell]) -> Bool {
  every cell in column {
    if cell is :written(text) { plain_number(text) is not none }
  }
}

// A column holds numbers if every cell that's written is one, and otherwise texts.
pub spec fn Cell.value_in(self, column: [Cell]) -> Value {
  opaque

  :written(text) = self else return value.null
  if are_numbers(column) and plain_number(text) is some(number) {
    value.of_number(number)
  } else {
    value.of_text(text)
  }
}

const null_id = 0

spec fn cell_with_id(ids: Map<Text, Size>, id: Int) -> Cell {
  if ids.entry_list().get(id - 1) is some(entry) { :written(entry.key) } else { :null }
}

// Each different cell has an id, which is its place in `rows`.
pub type CellCounter {
  ids: Map<Text, Size> = Map(),
  rows: List<Int> = [0],
  pub readonly latest: Size = null_id,
  pub readonly kept: List<Size>?,                                // `history`, if it was asked for
  pub readonly cells: ProofOnly<List<Cell>> = proof_only([]),    // all that were added
  pub readonly history: ProofOnly<List<Size>> = proof_only([]),  // and the id of each
}
  claim @rows.size == @ids.size + 1
  claim every at, entry in @ids.entry_list() { entry.value == at + 1 }
  claim every entry in @ids.entry_list() { @cells.has(:written(entry.key)) }
  claim every id, rows in @rows { rows == @history.count(each => each == id) }
  claim @history.size == @cells.size
  claim if @kept is some(kept) { kept == @history }
  claim every at, id in @history { id < @rows.size and @cells.get(at) == cell_with_id(@ids, id) }

pub fn CellCounter.new(keeps_ids: Bool) -> CellCounter {
  CellCounter { kept: if keeps_ids { List<Size>() } else { none } }
}

pub fn CellCounter.add(edit self, cell: Str, is_null: Bool) {
  claim @cells == old @cells + [if is_null { Cell.null } else { Cell.written(cell) }]
  claim @history == old @history + [@latest]

  id = if is_null { null_id } else { @ids.get(cell) else @ids.size + 1 }
  if id == @rows.size {
    @ids[cell] = id
    @rows.push(0)
  }

  @rows[id] += 1
  @latest = id
  if edit @kept is some(kept) { kept.push(@latest) }
  @cells = proof_only(@cells + [if is_null { Cell.null } else { Cell.written(cell) }])
  @history = proof_only(@history + [@latest])
}

pub fn CellCounter.kept_ids(self) -> [Size] {
  claim result == @history

  @kept else panic("a link's target keeps its rows")
}

pub spec fn CellCounter.value_of(self, id: Int) -> Value { cell_with_id(@ids, id).value_in(@cells) }

// Returns the value for each id.
pub fn CellCounter.values(self) -> List<Value> {
  claim result.size == @rows.size
  claim every id, each in result { each == @value_of(id) }
  claim result.all_distinct(each => each)

  var values: List<Value> = [value.null]
  for cell, _ in @ids {
    invariant values.size + _rest.size() == @rows.size and values.size > 0
    invariant _rest.entry_list() == @ids.entry_list()[values.size - 1..]
    invariant every id in 1..values.size {
      plain_number(@ids.entry_list()[id - 1].key) is some(number)
        and values[id] == value.of_number(number)
    }

    prove @cells.has(:written(cell))
    number =
      plain_number(cell) else return [value.null] + @ids.map((text, _) => value.of_text(text))
    values.push(value.of_number(number))
  }

  prove are_numbers(@cells)
  values
}

pub fn CellCounter.tallies(self) -> List<Tally> {
  claim every item: Value {
    rows_of(result, item) == @history.count(id => @value_of(id) == item)
  }

  @tallies_of(@rows, @history)
}

// Counts each row as often as it's visited.
pub fn CellCounter.visited_tallies(self, visits: Visits) -> List<Tally> {
  proved require visits.rows() == @history.size
  claim every item: Value {
    rows_of(result, item) == visits.pick(@history).count(id => @value_of(id) == item)
  }

  @tallies_of(visits.count_ids(@kept_ids(), @rows.size), proof_only(visits.pick(@history)))
}

fn CellCounter.tallies_of(self, rows: [Int], ids: ProofOnly<List<Size>>) -> List<Tally> {
  proved require rows.size == @rows.size, every id in ids { id < rows.size }
  proved require every id, total in rows { total == ids.count(each => each == id) }
  claim every item: Value {
    rows_of(result, item) == ids.count(id => @value_of(id) == item)
  }

  var tallies = List<Tally>()
  for id, each in take @values() {
    invariant every item: Value {
      rows_of(tallies, item) == ids.count(other => other < id and @value_of(other) == item)
    }

    if rows[id] > 0 { tallies.push(Tally { value: each, rows: rows[id] }) }
  }

  tallies
}
