import ./count
import ./fixtures { Table, catalog_of, link_of }
import ./value
import ./value_set

const people = "id,boss,name,spare,unused\n1,,Ada,,\n2,1,Bo,7,\n3,1,Cy,,\n"

fn link_people(links: [Text]) -> Catalog {
  catalog_of([Table { name: "people", text: people }], [], links)
}

fn fault_of(spelled: Str) -> Fault? {
  _ = link_people(["people:boss=people:id", spelled]) catch BadLink(bad) {
    expect bad.link.spelled() == spelled
    return bad.fault
  }

  none
}

test "a link that doesn't fit the tables is refused with its fault" {
  expect fault_of("staff:boss=people:id") == :unknown_table("staff")
  expect fault_of("people:boss=staff:id") == :unknown_table("staff")
  expect fault_of("people:chief=people:id") == :unknown_column("people", "chief")
  expect fault_of("people:boss=people:Id") == :unknown_column("people", "Id")
  expect fault_of("people:id=people:id") == :same_column
  expect fault_of("people:name=people:id") == :different_kinds
  expect fault_of("people:id=people:name") == :different_kinds
  expect fault_of("people:id=people:boss") == :repeated_key
}

test "a key may repeat NULL, and needn't have the column's values" {
  expect fault_of("people:boss=people:spare") is none
}

test "a column that has no values fits either kind" {
  other = each("id", "name")
  expect fault_of("people:unused=people:{other}") is none
  expect fault_of("people:{other}=people:unused") is none
}

test "a link has four parts" {
  expect Link.parse(each("", "a", "a:b", "a:b=c", "a=c:d", "a:b:c:d")) is none
}

test "a chain's summary has each row as often as it's reached, in columns and in pairs" {
  tables = [
    Table { name: "towns", text: "name,size\nHof,1\n,2\nUlm,3\n,4\nAue,5\n" },
    Table { name: "sales", text: "shop\n1\n1\n\n2\n3\n9\n4\n5\n" },
    Table { name: "shops", text: "code,town\n1,Ulm\n2,Hof\n3,Ulm\n4,\n5,Rom\n6,Aue\n,Aue\n" },
  ]

  links: List<Text> = ["sales:shop=shops:code", "shops:town=towns:name"]
  found = catalog_of(tables, ["towns:name,size"], links)
  chain = links.map(each => link_of(each))
  expect found.summary_of(chain[..1]).rows == 6 and found.summary_of(chain[1..]).rows == 5

  towns = found.summary_of(chain)
  (ulm, large) = (value_set.only(value.of_text("Ulm")), value_set.at_least(value.of_number(2)))
  expect towns.rows == 4
  expect (try towns.columns.get("size")).count(large) == count.exactly(3)
  expect towns.pairs[0].joint.count(ulm, large).both == count.exactly(3)
}

test "links that form cycles are followed four times, and a repeated one counts once" {
  (up, across) = ("people:boss=people:id", "people:id=people:spare")
  found = link_people([across, up, across])
  expect found.links == [link_of(up), link_of(across)]
  expect found.chains.size == 2 + 4 + 8 + 16
}
