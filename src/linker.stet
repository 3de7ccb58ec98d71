// Gathers the tables as they're read, and then follows the links between them.
import ./bucket { Tally, are_tallies_of }
import ./catalog { Catalog }
import ./histogram { Histogram }
import ./link { Link }
import ./summary { Resolution, Tables, records_of }
import ./table_counter { TableCounter }

pub type Fault =
  | unknown_table(Text)
  | unknown_column(table_name: Text, name: Text)
  | same_column
  | different_kinds
  | repeated_key

Fault is Shown {
  fn text(self) -> LogLine {
    match self {
      :unknown_table(name) => "there's no table called {name}"
      :unknown_column(table_name, name) => "{table_name} has no column called {name}"
      :same_column => "it links a column to itself"
      :different_kinds => "it links numbers with texts"
      :repeated_key => "a value is repeated in its key"
    }
  }
}

pub data BadLink { link: Link, fault: Fault }

BadLink is Shown {
  fn text(self) -> LogLine { "--link {@link.spelled()}: {@fault}" }
}

// A table that links lead to. Its rows are kept until they've all been followed.
data Target { counter: TableCounter, resolution: Resolution }

pub type Linker {
  links: List<Link>,
  tables: Tables = Map(),
  targets: Map<Text, Target> = Map(),
  starts: Map<Link, List<Tally>> = Map(),  // the tallies of each link's column
}
  claim every name, target in @targets {
    @tables.has(name) and identical(target.counter.records(), records_of(@tables, name))
  }
  claim every start, tallies in @starts {
    @links.has(start)
      and @tables.has(start.table_name)
      and are_tallies_of(tallies, records_of(@tables, start.table_name), start.column)
  }

pub fn Linker.new(links: [Link]) -> Linker { Linker { links: Set.of(links).keys() } }

pub fn Linker.is_target(self, name: Text) -> Bool { @links.any(each => each.target == name) }

pub fn Linker.add(edit self, name: Text, take counter: TableCounter, resolution: Resolution) {
  require not @tables.has(name)

  @tables[name] = counter.summarize(resolution)
  for each in @links {
    if each.table_name == name and counter.tallies(each.column) is some(tallies) {
      @starts[each] = tallies
    }
  }

  if @is_target(name) { @targets[name] = Target { counter, resolution } }
}

pub fn Linker.finish(self) -> Catalog fails BadLink {
  claim if succeeds { identical(result.tables, @tables) }

  for each in @links {
    check(@tables, each) catch fault { fail BadLink { link: each, fault } }
  }

  var found = Catalog(@tables, @links)
  for start, tallies in @starts { @follow([], start, tallies, edit found) }

  found
}

// Adds the summary for a chain, and for each longer one that begins with it. The tallies are of
// its last link's column, in the rows that the earlier links reach.
fn Linker.follow(self, earlier: List<Link>, last: Link, tallies: [Tally], edit found: Catalog) {
  proved require @links.has(last), identical(found.tables, @tables)
  spec sources = catalog.reached_in(@tables, last.table_name, earlier)
  proved require are_tallies_of(tallies, sources, last.column)
  proved require every each in @links { each.has_unique_key(records_of(@tables, each.target)) }
  claim identical(found.tables, @tables)

  chain = earlier + [last]
  target = @targets.get(last.target) else panic("a link is checked before it's followed")
  visits = target.counter.visits_by(last, tallies, proof_only(sources))
  found.add_chain(chain, target.counter.summarize(target.resolution, visits))
  if chain.size >= catalog.max_chain_size { return }

  for next in @links.filter(each => each.table_name == last.target) {
    // allow(may-not-terminate): each level has a longer chain.
    @follow(chain, next, target.counter.visited_tallies(next.column, visits), edit found)
  }
}

fn check(tables: Tables, declared: Link) fails Fault {
  claim if succeeds { declared.has_unique_key(records_of(tables, declared.target)) }

  column = find_column(tables, declared.table_name, declared.column)
  key = find_column(tables, declared.target, declared.key)
  if declared.table_name == declared.target and declared.column == declared.key {
    fail Fault.same_column
  }

  if column.kind() is some(one) and key.kind() is some(other) and one != other {
    fail Fault.different_kinds
  }

  if key.repeats_a_value() { fail Fault.repeated_key }
}

fn find_column(tables: Tables, table_name: Text, name: Text) -> read Histogram fails Fault {
  table = tables.get(table_name) else fail Fault.unknown_table(table_name)
  table.columns.get(name) else fail Fault.unknown_column(table_name, name)
}
