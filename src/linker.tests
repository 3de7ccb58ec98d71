import ./count
import ./load
import ./value
import ./value_set

const people = "id,boss,name,spare,unused\n1,,Ada,,\n2,1,Bo,7,\n3,1,Cy,,\n"

fn links_of(spelled: [Str]) -> List<Link> {
  spelled.map(each => Link.parse(each) else panic("it's malformed"))
}

fn link_people(links: [Str]) -> Catalog {
  var linker = Linker(links_of(links))
  load.add_table(edit linker, "people", people)
  linker.finish()
}

fn fault_of(spelled: Str) -> Fault? {
  _ = link_people(["people:boss=people:id", spelled]) catch BadLink(bad) {
    expect bad.link.spelled() == spelled
    return bad.fault
  }

  none
}

test "a link that doesn't fit the tables is refused with its fault" {
  expect fault_of("staff:boss=people:id") == :unknown_table("staff")
  expect fault_of("people:boss=staff:id") == :unknown_table("staff")
  expect fault_of("people:chief=people:id") == :unknown_column("people", "chief")
  expect fault_of("people:boss=people:Id") == :unknown_column("people", "Id")
  expect fault_of("people:id=people:id") == :same_column
  expect fault_of("people:name=people:id") == :different_kinds
  expect fault_of("people:id=people:name") == :different_kinds
  expect fault_of("people:id=people:boss") == :repeated_key
}

test "a key may repeat NULL, and needn't have the column's values" {
  expect fault_of("people:boss=people:spare") is none
}

test "a column that has no values fits either kind" {
  other = each("id", "name")
  expect fault_of("people:unused=people:{other}") is none
  expect fault_of("people:{other}=people:unused") is none
}

test "a link has four parts" {
  expect Link.parse(each("", "a", "a:b", "a:b=c", "a=c:d", "a:b:c:d")) is none
}

test "a chain's summary has each row as often as it's reached, in columns and in pairs" {
  chain = links_of(["sales:shop=shops:code", "shops:town=towns:name"])
  var linker = Linker(chain)
  choice = load.PairChoice { table_name: "towns", first: "name", second: "size" }
  load.add_table(edit linker, "towns", "name,size\nHof,1\n,2\nUlm,3\n,4\nAue,5\n", [choice])
  load.add_table(edit linker, "sales", "shop\n1\n1\n\n2\n3\n9\n4\n5\n")
  load.add_table(edit linker, "shops", "code,town\n1,Ulm\n2,Hof\n3,Ulm\n4,\n5,Rom\n6,Aue\n,Aue\n")
  found = linker.finish()
  expect found.summary_of(chain[..1]).rows == 6 and found.summary_of(chain[1..]).rows == 5

  towns = found.summary_of(chain)
  (ulm, large) = (value_set.only(value.of_text("Ulm")), value_set.at_least(value.of_number(2)))
  expect towns.rows == 4
  expect (try towns.columns.get("size")).count(large) == count.exactly(3)
  expect towns.pairs[0].joint.count(ulm, large).both == count.exactly(3)
}

test "links that form cycles are followed four times, and a repeated one counts once" {
  (up, across) = ("people:boss=people:id", "people:id=people:spare")
  found = link_people([across, up, across])
  expect found.links == links_of([up, across])
  expect found.chains.size == 2 + 4 + 8 + 16
}
