// Answers a query from the tables' summaries.
import ./answer { Answer }
import ./query { Query, Refusal }
import ./summary { Catalog }

pub fn estimate(catalog: Catalog, asked: Query) -> Answer fails Refusal {
  name = asked.scans[0].table_name
  found = catalog.get(name) else fail Refusal { reason: :unknown_table, name }
  answer.exactly(found.rows)
}
