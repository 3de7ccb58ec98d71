// All that the server keeps after it has started.
import ./link { Link }
import ./row { Record }
import ./summary { Summary, Tables, records_of }

pub const max_chain_size = 4

// The rows of the table that a chain leads to, each once for every row of the chain's first table
// that reaches it. With no links, those are the table's own rows.
pub spec fn reached_in(tables: Tables, name: Text, chain: [Link]) -> [Record] {
  last = chain.last() else return records_of(tables, name)
  last.follow(
    reached_in(tables, last.table_name, chain[..chain.size - 1]),
    records_of(tables, name),
  )
}

pub type Catalog {
  pub readonly tables: Tables,
  pub readonly links: List<Link>,  // sorted, so that the order they were given in can't matter
  pub readonly chains: Map<List<Link>, Summary> = Map(),
}
  claim every chain, reached in @chains { describes(@tables, chain, reached) }

pub spec fn describes(tables: Tables, chain: [Link], reached: Summary) -> Bool {
  chain.last() is some(last)
    and last.has_unique_key(records_of(tables, last.target))
    and identical(reached.records, reached_in(tables, last.target, chain))
}

pub fn Catalog.new(take tables: Tables, take links: List<Link> = []) -> Catalog {
  claim identical(result.tables, old tables)

  links.sort()
  links.dedup()
  Catalog { tables, links }
}

pub fn Catalog.add_chain(edit self, chain: List<Link>, take reached: Summary) {
  proved require describes(@tables, chain, reached)
  claim identical(@tables, old @tables)

  @chains[chain] = reached
}

pub fn Catalog.summary_of(self, chain: List<Link>) -> read Summary {
  from self
  claim describes(@tables, chain, result)

  @chains.get(chain) else panic("each chain is summarized at startup")
}
