import random { Rng }
import ./answer { whole }
import ./catalog { Catalog }
import ./condition { Column, Condition }
import ./fixtures { Table, ask, catalog_of, numbers, table_of }
import ./query { Equality }
import ./samples { assumption_of, column, compare, equals, joins, pick }

const size = 12

// Some pairs of a and b, each with its number of rows in the table `many`. Some values of a go with
// few values of b and others with most, and some values of either are very common.
fn random_pairs(edit rng: Rng) -> List<(Int, Int, Int)> {
  weights = List.filled_by(size, _ => pick(edit rng, [1, 1, 1, 4]))
  var pairs = List<(Int, Int, Int)>()
  for a in 0..size {
    (density, weight) = (pick(edit rng, [0.2, 0.5, 1.0]), pick(edit rng, [1, 1, 2, 9]))
    for b in 0..size {
      if rng.chance(density) { pairs.push((a, b, weight * weights[b])) }
    }
  }

  pairs
}

// The table `few` has each of the pairs once with each c from 0 to 2.
fn pair_tables(pairs: [(Int, Int, Int)]) -> List<Table> {
  many = pairs.map(((a, b, rows)) => "{a},{b}\n".repeat(rows)).join("")
  few = pairs.map(((a, b, _)) => "{a},{b},0\n{a},{b},1\n{a},{b},2\n").join("")
  [Table { name: "many", text: "a,b\n{many}" }, Table { name: "few", text: "a,b,c\n{few}" }]
}

const selected: List<Text> = ["many:a,b", "few:a,b"]

// One value, a range or all of them, as the first value and the one after the last.
fn random_range(edit rng: Rng) -> (Int, Int) {
  low = rng.below(size)
  pick(edit rng, [(low, low + 1), (low, rng.between(low + 1, size)), (0, size)])
}

fn within(column: Str, range: (Int, Int)) -> Condition {
  :both(compare(column, :at_least, range.0), compare(column, :less, range.1))
}

const on_both: List<Equality> = [joins("0.a", "1.a"), joins("0.b", "1.b")]

test "conditions on a two-column key get the true count, if each row has its matches" (seed: u32) {
  var rng = random.new(seed)
  pairs = random_pairs(edit rng)
  known = catalog_of(pair_tables(pairs), selected)
  for _ in 0..10 {
    (on_a, on_b) = (random_range(edit rng), random_range(edit rng))
    rows = pairs.sum(((a, b, each)) => {
      if on_a.0 <= a < on_a.1 and on_b.0 <= b < on_b.1 { each } else { 0 }
    })

    // The condition on c keeps the upper bound from hiding an estimate that's too high.
    conditions = [within("0.a", on_a), within("1.b", on_b), compare("1.c", :less, 1)]
    expect ask(known, "many few", on_both, conditions).estimate == whole(rows)
  }
}

fn ids_table(name: Str, ids: [Int]) -> Table { table_of(name, "id", ids.size, i => "{ids[i]}") }

test "a two-column key keeps its true count with other tables joined to its columns" (seed: u32) {
  var rng = random.new(seed)
  pairs = random_pairs(edit rng)

  // `some` lacks some values, and `twice` repeats each. Only `some` is related to the key's pairs.
  all = List.filled_by(size, id => id)
  kept = all.filter(id => id == 0 or id == size - 1 or rng.below(2) == 0)
  files = pair_tables(pairs)
    + [ids_table("some", kept), ids_table("all", all), ids_table("twice", all + all)]
  links: List<Text> = [
    "many:a=some:id", "many:a=all:id", "many:b=all:id", "few:a=all:id", "few:b=all:id",
  ]

  known = catalog_of(files, selected, links.filter(_ => rng.below(3) == 0))
  for _ in 0..10 {
    var tables = "many few", equalities = copy on_both, copies = 1, has_some = false
    for alias in 2..3 + rng.below(3) {
      name = if has_some {
        pick<Str>(edit rng, ["all", "twice"])
      } else {
        pick<Str>(edit rng, ["all", "twice", "some"])
      }

      on = if name == "some" { "a" } else { pick<Str>(edit rng, ["a", "b"]) }
      tables.add(" {name}")
      equalities.push(joins("{rng.below(2)}.{on}", "{alias}.id"))
      has_some = has_some or name == "some"
      if name == "twice" { copies *= 2 }
    }

    on_a = random_range(edit rng)
    rows = pairs.sum(((a, _, each)) => {
      if on_a.0 <= a < on_a.1 and (kept.has(a) or not has_some) { each } else { 0 }
    })

    conditions = [within("0.a", on_a), compare("1.c", :less, 1)]
    expect ask(known, tables, equalities, conditions).estimate == whole(rows * copies)
  }
}

// Each a from 0 to 9 goes with one b from 0 to 4, and has a + 1 rows in `many`.
fn keyed_tables(links: [Text] = []) -> Catalog {
  many = List.filled_by(10, a => "{a},{a % 5}\n".repeat(a + 1)).join("")
  one = table_of("one", "a,b", 10, a => "{a},{a % 5}")
  (all_ids, some_ids) =
    (ids_table("all", List.filled_by(10, id => id)), ids_table("some", [0, 2, 4, 9]))
  catalog_of(
    [Table { name: "many", text: "a,b\n{many}" }, one, all_ids, some_ids],
    ["many:a,b", "one:a,b"],
    links,
  )
}

test "a pair's columns are only named as independent if further keys leave out values of both" {
  equalities = on_both + [joins("0.a", "2.id"), joins("0.b", "3.id")]
  as_one_key = assumption_of(:matching_keys, ["0.a 0.b", "1.a 1.b"])
  expect ask(keyed_tables(), "many one some all", equalities).assumptions == [as_one_key]
  expect ask(keyed_tables(), "many one some some", equalities).assumptions
    == [as_one_key, assumption_of(:independent_keys, ["0.a", "0.b"])]
}

test "a two-column key that has a link keeps its count with a condition and a third table" {
  known = keyed_tables(["many:a=one:a"])
  equalities = on_both + [joins(each("0.a", "1.a", "0.b", "1.b"), "2.id")]
  expect ask(known, "many one all", equalities).estimate == whole(55)
  expect ask(known, "many one all", equalities, [equals("0.b", 4)]).estimate == whole(15)
}

test "two-column keys that share a column both count" {
  known = catalog_of([table_of("t", "a,b,c", 20, a => "{a},{a % 5},{a % 4}")], ["t:a,b", "t:a,c"])
  equalities = on_both + [joins("0.a", "2.a"), joins("0.c", "2.c")]
  expect ask(known, "t t t", equalities).estimate == whole(20)
}

test "a link that's in many two-column keys of many scans still gets an answer" {
  names: List<Text> = ["b", "c", "d", "e", "f", "g", "h"]
  header = "a,{names.join(",")}"
  tables = ["root", "t"].map(name => table_of(name, header, 50, i => "{"{i},".repeat(7)}{i}"))
  pairs = tables.flat_map(each => names.map(second => "{each.name}:a,{second}"))
  known = catalog_of(tables, pairs, ["root:a=t:a"])
  equalities = (names + ["a"]).flat_map(name => List.filled_by(31, i => Equality {
    left: column(name),
    right: Column { alias: u8(i + 1), name },
  }))

  given = ask(known, "root" + " t".repeat(31), equalities, names.map(name => equals(name, 1)))
  expect given.estimate == whole(1)
}

test "linked two-column keys that only match two at a time give no rows" {
  tables = [
    Table { name: "root", text: "a,b\n0,0\n3,0\n4,0\n9,1\n" },
    Table { name: "left", text: "a,b\n1,0\n3,0\n5,0\n6,0\n8,1\n" },
    Table { name: "right", text: "a,b\n2,0\n4,0\n5,0\n6,0\n7,1\n" },
  ]

  known =
    catalog_of(tables, ["root:a,b", "left:a,b", "right:a,b"], ["root:a=left:a", "root:a=right:a"])
  equalities = on_both + [joins("0.a", "2.a"), joins("0.b", "2.b")]
  expect ask(known, "root left right", equalities, [equals("0.b", 0)]) == answer.no_rows()
}

// Each of 500 parts has 4 of the 50 suppliers, and each such offer has been ordered 3 times.
fn offers(pairs: [Text]) -> Catalog {
  tables = [("offers", 2000), ("orders", 6000)].map(((name, rows)) => {
    table_of(name, "part,supplier", rows, i => "{i % 2000 / 4},{i % 50}")
  })

  catalog_of(tables, pairs)
}

test "a selected pair makes one key of the two columns that a join is on" {
  equalities = [joins("0.part", "1.part"), joins("0.supplier", "1.supplier")]
  apart = ask(offers([]), "orders offers", equalities)
  expect numbers(apart) == (0, 480, 24_000)
  expect apart.assumptions.has(assumption_of(:independent_keys, ["0.part", "0.supplier"]))

  together =
    ask(offers(["offers:supplier,part", "orders:supplier,part"]), "orders offers", equalities)
  expect numbers(together) == (0, 6000, 6000)
  expect together.assumptions
    == [assumption_of(:matching_keys, ["0.part 0.supplier", "1.part 1.supplier"])]
}

// It has every combination of a, b, c and d from 0 to 2.
fn grid(pairs: [(Text, Text)]) -> Catalog {
  catalog_of(
    [table_of("grid", "a,b,c,d", 81, i => "{i / 27},{i / 9 % 3},{i / 3 % 3},{i % 3}")],
    pairs.map(((first, second)) => "grid:{first},{second}"),
  )
}

test "two pairs that are matched within one scan are named by their own columns" {
  given = ask(grid([("a", "d"), ("b", "c")]), "grid grid", [joins("a", "b"), joins("c", "d")])
  expect given.assumptions == [
    assumption_of(:matching_keys, ["a d", "b c"]),
    assumption_of(:independent_keys, ["a d", "b c"]),
  ]
}

test "a scan's join columns are named as independent, unless they're a selected pair" (seed: u32) {
  var rng = random.new(seed)
  var names: List<Text> = ["a", "b", "c", "d"]
  pairs = names
    .flat_map(first => names.map(second => (copy first, copy second)))
    .filter(((first, second)) => first != second and rng.below(4) == 0)

  // There are two classes, and each scan has the same columns in them.
  rng.shuffle(edit names)
  var equalities = names.map(name => joins("0.{name}", "1.{name}"))
  for name in names[2..] { equalities.push(joins(name, pick(edit rng, names[..2]))) }

  named = ask(grid(pairs), "grid grid", equalities).assumptions
    .filter(each => each.kind == :independent_keys)
  expect named.size == 2
  for each in named {
    expect each.parts.flatten().map(key => copy key.name).sorted() == names.sorted()
    for part in each.parts {
      if part is [one, other] {
        expect pairs.has((one.name, other.name)) or pairs.has((other.name, one.name))
      }
    }
  }
}
