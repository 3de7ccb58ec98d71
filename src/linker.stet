// Gathers the tables as they're read, and then follows the links between them.
import ./catalog { Catalog }
import ./histogram { Histogram }
import ./link { Link }
import ./summary { Resolution, Tables }
import ./table_counter { TableCounter }

pub type Fault =
  | unknown_table(Text)
  | unknown_column(table_name: Text, name: Text)
  | same_column
  | different_kinds
  | repeated_key

Fault is Shown {
  fn text(self) -> LogLine {
    match self {
      :unknown_table(name) => "there's no table called {name}"
      :unknown_column(table_name, name) => "{table_name} has no column called {name}"
      :same_column => "it links a column to itself"
      :different_kinds => "it links numbers with texts"
      :repeated_key => "a value is repeated in its key"
    }
  }
}

pub data BadLink { link: Link, fault: Fault }

BadLink is Shown {
  fn text(self) -> LogLine { "--link {@link.spelled()}: {@fault}" }
}

pub type Linker { links: List<Link>, tables: Tables = Map() }

pub fn Linker.new(links: [Link]) -> Linker { Linker { links } }

pub fn Linker.add(edit self, name: Text, take counter: TableCounter, resolution: Resolution) {
  require not @tables.has(name)

  @tables[name] = counter.summarize(resolution)
}

pub fn Linker.finish(self) -> Catalog fails BadLink {
  found = Catalog(@tables, @links)
  for each in found.links {
    check(found.tables, each) catch fault { fail BadLink { link: each, fault } }
  }

  found
}

fn check(tables: Tables, declared: Link) fails Fault {
  column = find_column(tables, declared.table_name, declared.column)
  key = find_column(tables, declared.target, declared.key)
  if declared.table_name == declared.target and declared.column == declared.key {
    fail Fault.same_column
  }

  if column.kind() is some(one) and key.kind() is some(other) and one != other {
    fail Fault.different_kinds
  }

  if key.repeats_a_value() { fail Fault.repeated_key }
}

fn find_column(tables: Tables, table_name: Text, name: Text) -> read Histogram fails Fault {
  table = tables.get(table_name) else fail Fault.unknown_table(table_name)
  table.columns.get(name) else fail Fault.unknown_column(table_name, name)
}
