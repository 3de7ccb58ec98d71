import ./load

const people = "id,boss,name,spare,unused\n1,,Ada,,\n2,1,Bo,7,\n3,1,Cy,,\n"

fn link_people(links: [Str]) -> Catalog {
  var linker = Linker(links.map(each => Link.parse(each) else panic("it's malformed")))
  load.add_table(edit linker, "people", people)
  linker.finish()
}

fn fault_of(spelled: Str) -> Fault? {
  _ = link_people(["people:boss=people:id", spelled]) catch BadLink(bad) {
    expect bad.link.spelled() == spelled
    return bad.fault
  }

  none
}

test "a link that doesn't fit the tables is refused with its fault" {
  expect fault_of("staff:boss=people:id") == :unknown_table("staff")
  expect fault_of("people:boss=staff:id") == :unknown_table("staff")
  expect fault_of("people:chief=people:id") == :unknown_column("people", "chief")
  expect fault_of("people:boss=people:Id") == :unknown_column("people", "Id")
  expect fault_of("people:id=people:id") == :same_column
  expect fault_of("people:name=people:id") == :different_kinds
  expect fault_of("people:id=people:name") == :different_kinds
  expect fault_of("people:id=people:boss") == :repeated_key
}

test "a key may repeat NULL, and needn't have the column's values" {
  expect fault_of("people:boss=people:spare") is none
}

test "a column that has no values fits either kind" {
  other = each("id", "name")
  expect fault_of("people:unused=people:{other}") is none
  expect fault_of("people:{other}=people:unused") is none
}

test "a link has four parts" {
  expect Link.parse(each("", "a", "a:b", "a:b=c", "a=c:d", "a:b:c:d")) is none
}
