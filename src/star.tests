import ./fixtures { Table, catalog_of, query_of }
import ./samples { joins }
import ./value_set

const chains: List<Table> = [
  Table { name: "a", text: "id,up\n1,\n2,1\n3,2\n4,3\n5,4\n6,5\n7,6\n" },
  Table { name: "b", text: "id,up\n1,\n2,1\n3,2\n" },
  Table { name: "c", text: "id,up\n1,\n2,1\n" },
]

// Returns the chosen steps, each as its two aliases. Each letter of `scans` is a scan's table.
fn chosen(links: Str, scans: Str, equalities: Str, filtered: [Str] = []) -> Text {
  found = catalog_of(chains, links: links.words().map(each => Text(each)))
  asked = query_of(
    List.filled_by(scans.size, i => scans[i..i + 1]).join(" "),
    equalities.words()
      .map(each => joins(each.cut('=').0, each.cut('=').1 else panic("it has one side"))),
    filtered.map(name => samples.equals(name, 1)),
  )
  tables = scope.resolve(found.tables, asked)
  steps = choose(found, tables, plan.of(asked, _ => value_set.everything()))
  steps.map(step => "{step.parent}>{step.child}").join(" ")
}

test "a link is followed if its two columns are equal, directly or through others" {
  expect chosen("a:up=b:id", "ba", "0.id=1.up") == "1>0"
  expect chosen("a:up=b:id", "abc", "0.up=2.up 2.up=1.id") == "0>1"
  expect chosen("a:up=b:id", "ab", each("0.id=1.id", "0.up=1.up", "0.id=1.up", "")) == ""
  expect chosen("a:up=b:id", each("ac", "cb"), "0.up=1.id") == ""
  expect chosen("a:up=a:id", "a", "0.up=0.id") == ""
}

test "the root is the scan that reaches most, then the largest, and then the lowest alias" {
  links = "a:up=c:id b:up=c:id b:id=c:up"
  expect chosen(links, "abcc", "0.up=2.id 1.up=2.id 1.id=3.up") == "1>3 1>2"
  expect chosen(links, "bac", "0.up=2.id 1.up=2.id") == "1>2"
  expect chosen(links, "aac", "0.up=2.id 1.up=2.id") == "0>2"
}

test "of two scans that link to each other, the one with a condition ends the chain" {
  expect chosen("a:id=b:id b:id=a:id", "ab", "0.id=1.id", ["0.up"]) == "1>0"
  expect chosen("a:id=b:id b:id=a:id", "ab", "0.id=1.id", ["1.up"]) == "0>1"
}

test "a chain is cut after four links, and the rest is a star of its own" {
  equalities = List.filled_by(6, i => "{i}.up={i + 1}.id").join(" ")
  expect chosen("a:up=a:id", "aaaaaaa", equalities) == "0>1 1>2 2>3 3>4 5>6"
}

test "a scan is reached by the fewest links, unless a longer chain is exact" {
  (links, equalities) = ("a:up=b:id a:up=c:id c:id=b:id", "0.up=1.id 0.up=2.id")
  expect chosen(links, "abc", equalities, ["0.id"]) == "0>1 0>2"
  expect chosen(links, "abc", equalities, ["1.up"]) == "0>2 2>1"
}
