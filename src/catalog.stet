// All that the server keeps after it has started.
import ./link { Link }
import ./summary { Tables }

pub type Catalog {
  pub readonly tables: Tables,
  pub readonly links: List<Link>,  // sorted, so that the order they were given in can't matter
}

pub fn Catalog.new(take tables: Tables, take links: List<Link> = []) -> Catalog {
  links.sort()
  links.dedup()
  Catalog { tables, links }
}
