// Small random tables, and a slow, plain way to run a query on their rows.
import random { Rng }
import ./catalog { Catalog }
import ./condition { Column, Condition }
import ./fixtures { Table, catalog_of, link_of }
import ./histogram { Detail }
import ./link { Link }
import ./query { Equality, Query, Scan }
import ./samples { pick }
import ./summary { Resolution }
import ./value

pub const table_names: List<Text> = ["r", "s", "t"]
const column_names: List<Text> = ["a", "b", "c"]
pub const limit = 12

type Record = Map<Text, Int>  // A column that's missing is NULL.

pub type World {
  records: Map<Text, List<Record>>,
  seed: u32,
  details: List<Detail>,
  pub catalog: Catalog,
}

pub fn columns_of(scans: [Scan]) -> List<Column> {
  scans.flat_map(scan => column_names.map(name => Column { alias: scan.alias, name }))
}

type Shape = key | repeated_key | uniform | skewed | with_nulls | follows_first | all_null

fn random_records(edit rng: Rng) -> List<Record> {
  var records = List.filled(rng.below(limit), Record())
  for name in column_names {
    shape = Shape.all[rng.below(Shape.all.size)]
    width = 1 + rng.below(limit)
    for at, edit record in records {
      number: Int? = match shape {
        :key => at
        :repeated_key => at / 2
        :uniform => rng.below(width)
        :skewed => rng.below(1 + rng.below(width)) * 2
        :with_nulls => if rng.below(3) == 0 { none } else { rng.below(width) }
        :follows_first => record.get("a") else at % 3
        :all_null => if width < 4 { none } else { 1 }
      }

      if number is some(present) { record[name] = present }
    }
  }

  records
}

fn as_csv(records: [Record]) -> Text {
  lines = records.map(record => {
    column_names.map(name => record.get(name).map(number => "{number}") else "").join(",") + "\n"
  })

  column_names.join(",") + "\n" + lines.join("")
}

fn random_detail(edit rng: Rng) -> Detail {
  Detail { common_values: u8(rng.below(4)), buckets: u8(1 + rng.below(4)) }
}

// Mostly numbers the rows, with some gaps and NULLs.
fn add_key(edit rng: Rng, edit records: List<Record>) {
  gaps = rng.below(3)
  for at, edit record in records {
    record["a"] = at
    if rng.below(8) < gaps { _ = record.swap_remove("a") }
  }
}

// They may share a column or a target, lead back to the same table, and form cycles.
fn random_links(edit rng: Rng, tables: Map<Text, List<Record>>) -> List<Link> {
  var links = List<Link>()
  for target, records in tables {
    for key in column_names {
      values = records.filter_map(record => record.get(key))
      if Set.of(values).size < values.size { continue }
      for _ in 0..rng.below(if key == "a" { 4 } else { 2 }) {
        (table_name, column) = (pick(edit rng, table_names), pick(edit rng, column_names))
        if (table_name, column) != (target, key) {
          links.push(Link { table_name, column, target, key })
        }
      }
    }
  }

  links
}

pub fn random_world(edit rng: Rng, has_links: Bool = false) -> World {
  var tables = Map.of(table_names, name => (copy name, random_records(edit rng)))
  if not has_links { return world_of(tables, [], u32(rng.below(1 << 32))) }
  for _, edit records in tables { add_key(edit rng, edit records) }

  world_of(tables, random_links(edit rng, tables), u32(rng.below(1 << 32)))
}

// `r` and `s` have every combination of some values of a and b, so those are independent. Some
// values are commoner than others, and all are known exactly. `t` just has a, which is a key.
pub fn independent_world(edit rng: Rng) -> World {
  var tables = Map<Text, List<Record>>()
  for table_name in table_names {
    var records: List<Record> = [Map()]
    for name in if table_name == "t" { column_names[..1] } else { column_names[..2] } {
      var numbers = List.filled_by(1 + rng.below(5), _ => rng.below(5))
      if table_name == "t" { numbers = Set.of(numbers).keys() }
      records = records.flat_map(record => numbers.map(number => {
        var longer = copy record
        if number < 4 { longer[name] = number }
        longer
      }))
    }

    tables[table_name] = records
  }

  links =
    ["r:a=t:a", "r:b=t:a", "s:a=t:a"].filter(_ => rng.below(2) == 0).map(each => link_of(each))
  world_of(tables, links, u32(rng.below(1 << 32)), Resolution {}.column, Resolution {}.common_pairs)
}

// It has the same tables, pairs and resolutions.
pub fn World.with_links(self, links: [Link]) -> World { world_of(@records, links, @seed) }

// It also has the table `ids`, whose column `a` has each number that any other table can have.
// Every histogram is exact, so that a column's count is the same whichever summary it comes from.
pub fn World.with_ids(self, links: [Link]) -> World {
  var tables = copy @records
  tables["ids"] = List.filled_by(2 * limit, id => Map.of_pairs([(Text("a"), id)]))
  world_of(tables, links, @seed, Resolution {}.column)
}

// One column of each table has its cells in another order. It has no links.
pub fn World.shuffled(self, edit rng: Rng, name: Text) -> World {
  var tables = copy @records
  for _, edit records in tables {
    var cells = records.map(record => record.get(name))
    rng.shuffle(edit cells)
    for at, edit record in records {
      if cells[at] is some(number) { record[name] = number } else { _ = record.swap_remove(name) }
    }
  }

  world_of(tables, [], @seed)
}

// It has the same pairs and resolutions, and each cell is replaced, given its column's name.
pub fn World.renumbered(self, renumber: fn(Text, Int) -> Int) -> World {
  var tables = copy @records
  for _, edit records in tables {
    for edit record in records {
      for name, edit number in record { number = renumber(name, number) }
    }
  }

  world_of(tables, @catalog.links, @seed)
}

fn world_of(
  tables: Map<Text, List<Record>>,
  links: [Link],
  seed: u32,
  detail: Detail? = none,
  common_pairs: Size? = none,
) -> World {
  var rng = random.new(seed), files = List<Table>(), pairs = List<Text>()
  for name, records in tables {
    resolution = Resolution {
      column: detail else random_detail(edit rng),
      common_pairs: common_pairs else rng.below(4),
      pair_axis: random_detail(edit rng),
    }

    files.push(Table { name, text: as_csv(records), resolution })
    pairs.extend(["a,b", "c,b", "a,c"].filter(_ => rng.below(2) == 0).map(each => "{name}:{each}"))
  }

  World {
    records: tables,
    seed,
    details: files.map(file => file.resolution.column),
    catalog: catalog_of(files, pairs, links.map(each => each.spelled())) catch e { panic("{e}") },
  }
}

// The scan's columns that have no more values than every histogram has room for. The server's all
// have the same room, so it may count a test on a link in either of the link's columns.
pub fn World.known_columns(self, scan: Scan) -> List<Column> {
  records = @records.get(scan.table_name) else panic("there's no such table")
  columns_of([scan]).filter(column => {
    values = Set.of(records.filter_map(record => record.get(column.name))).size
    @details.all(detail => values <= detail.common_values + detail.buckets)
  })
}

// As in SQL, false is 0, unknown is 1 and true is 2, so that "and" is the least of its sides.
fn truth(written: Condition, row: Map<Column, Int>) -> Int {
  match written {
    :compare(column, operator, literal) => {
      cell = value.of_number(row.get(column) else return 1)
      holds = match operator {
        :equal => cell == literal
        :not_equal => cell != literal
        :less => cell < literal
        :at_most => cell <= literal
        :greater => cell > literal
        :at_least => cell >= literal
      }

      if holds { 2 } else { 0 }
    }
    :one_of(column, literals) => {
      literals.map(literal => truth(:compare(column, :equal, literal), row)).max() else 0
    }
    :is_null(column) => if row.has(column) { 0 } else { 2 }
    :negation(inner) => 2 - truth(inner, row)
    :both(left, right) => min(truth(left, row), truth(right, row))
    :either(left, right) => max(truth(left, row), truth(right, row))
  }
}

// Tries every combination of the scans' rows.
pub fn World.true_count(self, asked: Query) -> Int {
  var row = Map<Column, Int>()
  @count_from(asked, 0, edit row)
}

fn World.count_from(self, asked: Query, next_scan: Size, edit row: Map<Column, Int>) -> Int {
  scan = asked.scans.get(next_scan) else return if is_result(asked, row) { 1 } else { 0 }
  records = @records.get(scan.table_name) else panic("there's no such table")
  var total = 0
  for record in records {
    row.retain((column, _) => column.alias != scan.alias)
    for name, number in record { row[Column { alias: scan.alias, name }] = number }

    if asked.equalities.any(each => is_broken(each, asked.scans[..next_scan + 1], row)) { continue }
    total += @count_from(asked, next_scan + 1, edit row)
  }

  total
}

// Whether the rows of these scans already rule it out, which saves trying the other scans.
fn is_broken(equality: Equality, chosen: [Scan], row: Map<Column, Int>) -> Bool {
  Equality { left, right } = equality
  [left, right].all(side => chosen.any(scan => scan.alias == side.alias))
    and not (row.has(left) and row.get(left) == row.get(right))
}

fn is_result(asked: Query, row: Map<Column, Int>) -> Bool {
  asked.equalities.all(each => row.has(each.left) and row.get(each.left) == row.get(each.right))
    and asked.conditions.all(each => truth(each, row) == 2)
}

// Whether any values of these columns pass the query, whose numbers are from -1 to `highest`.
pub fn can_pass(asked: Query, columns: [Column], highest: Size) -> Bool {
  var rows: List<Map<Column, Int>> = [Map()]
  for column in columns {
    for with_null in copy rows {
      for number in -2..=highest + 1 {
        var row = copy with_null
        row[column] = number
        rows.push(row)
      }
    }
  }

  rows.any(row => is_result(asked, row))
}
