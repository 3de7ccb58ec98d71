// Builds tables and asks about them, for the tests of several modules.
import ./answer { Answer }
import ./catalog { Catalog }
import ./condition { Condition }
import ./estimator
import ./link { Link }
import ./linker { Linker }
import ./load { PairChoice }
import ./query { Equality, Query, Scan }
import ./summary { Resolution, Summary }

// `text` is what its CSV file holds.
pub data Table { name: Text, text: Text, resolution: Resolution = Resolution {} }

// `line` is given each row's number, from 0.
pub fn table_of(name: Str, header: Str, rows: Size, line: fn(Int) -> Text) -> Table {
  Table { name, text: "{header}\n" + List.filled_by(rows, i => line(i) + "\n").join("") }
}

// It has every combination of a, b and c from 0 to 9. Its `id` has gaps.
pub fn cube() -> Table {
  table_of("cube", "a,b,c,id", 1000, i => "{i / 100},{i / 10 % 10},{i % 10},{i * 10}")
}

pub fn link_of(spelled: Str) -> Link { Link.parse(spelled) else panic("it's malformed") }

// The pairs and the links are spelled as they are on the command line.
pub fn catalog_of(tables: [Table], pairs: [Text] = [], links: [Text] = []) -> Catalog {
  choices = pairs.map(each => PairChoice.parse(each) else panic("it's malformed"))
  var linker = Linker(links.map(each => link_of(each)))
  for each in tables {
    own = choices.filter(choice => choice.table_name == each.name)
    load.add_table(edit linker, each.name, each.text, own, each.resolution)
  }

  linker.finish()
}

// For the pairs' sake, the table is called t.
pub fn summary_of(
  text: Str,
  pairs: [Text] = [],
  resolution: Resolution = Resolution {},
) -> Summary {
  catalog_of([Table { name: "t", text, resolution }], pairs).tables["t"]
}

// `tables` has each scan's table, with spaces between them. Their aliases are 0, 1 and so on.
pub fn query_of(tables: Str, equalities: [Equality] = [], conditions: [Condition] = []) -> Query {
  names = tables.words().list()
  scans = List.filled_by(names.size, i => Scan { alias: u8(i), table_name: names[i] })
  Query { scans, conditions, equalities }
}

pub fn ask(
  known: Catalog,
  tables: Str,
  equalities: [Equality] = [],
  conditions: [Condition] = [],
) -> Answer {
  estimator.estimate(known, query_of(tables, equalities, conditions))
}

// Returns the lower bound, the estimate and the upper bound.
pub fn numbers(given: Answer) -> (Int, Int, Int) {
  counts = [given.lower, given.estimate, given.upper].map(n => "{n}".to_int() else panic("too big"))
  (counts[0], counts[1], counts[2])
}
