// These tests run the real main on a simulated network and clock. They spell datagrams out byte by
// byte, from PROTOCOL.md.
import tasks
import server/scenarios { checkpoint, send_sigterm, udp_connect_to, write_bytes }
import ./fixtures { Table, catalog_of }

with scenarios

const people = "id,city,age\n1,Ulm,30\n2,Ulm,40\n3,Hof,\n"

fn with_server(flags: [Text] = [], scenario: fn()) {
  scenarios.run(
    main,
    settings: ["--listen", "127.0.0.1:8090", "--tables", "tables"] + flags,
    files: [("tables/people.csv", people), ("tables/notes.txt", "not a \"table")],
    scenario,
  )
}

// Returns the datagram that comes back, which is empty if none does.
fn send(datagram: [u8], client: Str = "planner") -> List<u8> {
  udp_connect_to(client, 8090)
  write_bytes(client, datagram, 1s).bytes()
}

// Returns the reply from its status on.
fn ask(plan: [u8]) -> List<u8> {
  received = send(concat(["RQ", [1, 9, 8, 7, 6], plan]))
  expect received.starts_with(['R', 'A', 1, 9, 8, 7, 6])
  copy received[7..]
}

fn name(text: Str) -> List<u8> { concat([[u8(text.size)], text]) }

fn scan(alias: u8, table_name: Str) -> List<u8> { concat([[0x01, alias], name(table_name)]) }

fn refused(status: u8, culprit: Str = "") -> List<u8> { concat([[status], name(culprit)]) }

fn column(alias: u8, column_name: Str) -> List<u8> { concat([[alias], name(column_name)]) }

fn people_where(condition: [u8]) -> List<u8> { concat([[0x02], scan(0, "people"), condition]) }

fn age(tag: u8, years: u8) -> List<u8> { concat([[tag], column(0, "age"), [0x00, years * 2]]) }

fn city_is(city: Str) -> List<u8> { concat([[0x10], column(0, "city"), [0x01], name(city)]) }

fn exactly(rows: u8) -> List<u8> {
  if rows == 0 { [0, 0, 0, 0, 0] } else { [0, 1, rows, 1, rows, 1, rows, 0] }
}

test "a scan gives the table's exact size" {
  with_server(() => { expect ask(scan(0, "people")) == exactly(3) })
}

test "each kind of condition counts the right rows" {
  with_server(() => {
    expect ask(people_where(age(0x10, 30))) == exactly(1)
    expect ask(people_where(age(0x11, 35))) == exactly(2)
    expect ask(people_where(age(0x12, 30))) == exactly(0)
    expect ask(people_where(age(0x13, 30))) == exactly(1)
    expect ask(people_where(age(0x14, 30))) == exactly(1)
    expect ask(people_where(age(0x15, 30))) == exactly(2)
    expect ask(people_where(concat([[0x16], column(0, "id"), [3, 0, 2, 0, 6, 0, 1]]))) == exactly(2)
    expect ask(people_where([0x17] + column(0, "age"))) == exactly(1)
    expect ask(people_where([0x20] + age(0x10, 35))) == exactly(2)
    expect ask(people_where([0x21] + age(0x12, 35) + age(0x14, 35))) == exactly(0)
    expect ask(people_where([0x22] + city_is("Ulm") + city_is("Hof"))) == exactly(3)
  })
}

test "a reply names the columns that were assumed to be independent" {
  with_server(() => {
    expect ask(people_where([0x21] + city_is("Ulm") + age(0x15, 30)))
      == concat([[0, 1, 1, 1, 1, 1, 2], [1, 1, 2], [1], column(0, "age"), [1], column(0, "city")])
  })
}

test "a minimum raises an estimate as far as its upper bound, and leaves other replies alone" {
  with_server(["--min-estimate", each("2", "1000000000")], () => {
    independent = concat([[1, 2], [1], column(0, "age"), [1], column(0, "city")])
    expect ask(people_where([0x21] + city_is("Ulm") + age(0x15, 30)))
      == concat([[0, 1, 2, 1, 1, 1, 2], [2], [6, 0], independent])
    expect ask(people_where(age(0x10, 30))) == exactly(1)
    expect ask(people_where([0x21] + age(0x12, 35) + age(0x14, 35))) == exactly(0)
    expect ask(scan(0, "notes")) == refused(4, "notes")
  })
}

test "a pair that the operator selects needs no assumption" {
  with_server(["--pair", "people:id,age", "--pair", "people:city,age"], () => {
    expect ask(people_where([0x21] + city_is("Ulm") + age(0x15, 30))) == exactly(2)
  })
}

fn join(left: [u8], right: [u8], columns: [List<u8>] = []) -> List<u8> {
  concat([[0x03], left, right, [u8(columns.size / 2)], columns.flatten()])
}

fn people_joined(scans: Size) -> List<u8> {
  var plan = scan(0, "people")
  for alias in 1..scans { plan = join(plan, scan(u8(alias), "people")) }

  plan
}

test "a join's answer doesn't depend on the shape of its tree" {
  with_server(() => {
    cities = [column(0, "city"), column(7, "city")]
    expect ask(join(scan(0, "people"), scan(7, "people"), cities)) == exactly(5)

    below = ask(join(people_where(age(0x15, 30)), scan(7, "people"), cities))
    expect below[0] == 0
    expect below
      == ask([0x02] + join(scan(7, "people"), scan(0, "people"), cities.reversed()) + age(0x15, 30))
  })
}

test "a join that can't be run is refused" {
  with_server(() => {
    (first, second) = (scan(0, "people"), scan(1, "people"))
    expect ask(people_joined(32))[0] == 0
    expect ask(people_joined(33)) == refused(3)
    expect ask(join(first, second, [column(0, "id"), column(1, "name")])) == refused(5, "name")
    expect ask(join(first, [0x02] + second + age(0x10, 30))) == refused(6, "age")
    expect ask(join(first, second, [column(0, "id"), column(1, "city")])) == refused(7, "id")
    expect ask(join(first, first)) == refused(8, "people")
  })
}

test "a damaged request gets an answer or a refusal" (changes: List<(u16, u8)>) {
  catalog = catalog_of([Table { name: "people", text: people }])
  filtered =
    people_where(concat([[0x22], city_is("Ulm"), [0x20, 0x21], age(0x12, 35), age(0x15, 3)]))
  plan = join(filtered, scan(1, "people"), [column(0, "age"), column(1, "id")])
  for (place, byte) in changes {
    var damaged = copy plan
    damaged[place % plan.size] = byte
    for end in [plan.size, place % plan.size] {
      expect reply_to(catalog, 1, concat(["RQ", [1, 0, 0, 0, 0], damaged[..end]])) is not none
    }
  }
}

test "a bad request is refused with its reason" {
  with_server(() => {
    expect ask([]) == refused(1)
    expect ask([0x7f]) == refused(1)
    expect ask([0x01, 0, 1, 0xff]) == refused(1)
    expect ask(scan(0, "people") + [0]) == refused(1)
    expect send(['R', 'Q', 2, 0, 0, 0, 5]) == ['R', 'A', 1, 0, 0, 0, 5, 2, 0]
    expect ask(List.filled(8186, u8(0))) == refused(3)
    expect ask(scan(0, "notes")) == refused(4, "notes")
    expect ask(people_where([0x17] + column(0, "Age"))) == refused(5, "Age")
    expect ask(people_where([0x17] + column(1, "age"))) == refused(6, "age")
    expect ask(people_where(concat([[0x10], column(0, "city"), [0x00, 2]]))) == refused(7, "city")
  })
}

test "a datagram that isn't a request gets no reply" {
  with_server(() => {
    expect send(['R', 'A', 1, 0, 0, 0, 0, 1, 0]).is_empty()
    expect send(['R', 'Q', 1, 0, 0, 0]).is_empty()
  })
}

test "planners that ask at once each get their own reply" {
  with_server(() => {
    replies = simulate(only: [], () => tasks.map_index(3, i => {
      send(concat(["RQ", [1, 0, 0, 0, u8(i)], scan(0, "people")]), client: "planner-{i}")
    }))

    for i, received in replies { expect received[6..] == [u8(i)] + exactly(3) }
  })
}

test "damaged datagrams don't change the answers of planners that ask at the same time" {
  with_server(() => {
    good = concat(["RQ", [1, 0, 0, 0, 0], people_where(age(0x15, 30))])
    datagrams: List<List<u8>> = [good, good + [0], copy good[..9], good, copy good[..1], good]
    replies = simulate(
      only: [],
      () => tasks.map_index(datagrams.size, i => send(datagrams[i], client: "planner-{i}")),
    )
    expect replies.map(each => copy each[min(each.size, 7)..])
      == [exactly(2), refused(1), refused(1), exactly(2), [], exactly(2)]
  })
}

test "the server doesn't start with a bad link, and says which it is" {
  spelled = each("people:id", "people:id=people:city")
  scenarios.run(main, autostart: false, files: [("tables/people.csv", people)], () => {
    ended = scenarios.run_command("--listen 127.0.0.1:8090 --tables tables --link {spelled}")
    expect ended.exit_code == 2 and ended.stderr.contains(spelled)
  })
}

test "the server doesn't start with a bad minimum, and names the option" {
  spelled = each("0", "-5", "2.5", "many", "1000000001", "18446744073709551617", "")
  scenarios.run(main, autostart: false, files: [("tables/people.csv", people)], () => {
    ended =
      scenarios.run_command("--listen 127.0.0.1:8090 --tables tables --min-estimate {spelled}")
    expect ended.exit_code == 2 and ended.stderr.contains("--min-estimate")
  })
}

test "the server doesn't start with a folder that's named as a table is, and names it" {
  files = ["tables/people.csv", "tables/old.csv/people.csv"].map(path => (path, people.bytes))
  scenarios.run(main, autostart: false, files: files, () => {
    ended = scenarios.run_command("--listen 127.0.0.1:8090 --tables tables")
    expect ended.exit_code == 2 and ended.stderr.contains("old.csv")
  })
}

test "the server stops when it's told to" {
  with_server(() => {
    since = checkpoint()
    send_sigterm()
    expect since.exit_codes() == [0]
  })
}
