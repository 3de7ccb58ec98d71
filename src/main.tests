// These tests run the real main on a simulated network and clock. They spell datagrams out byte by
// byte, from PROTOCOL.md.
import tasks
import server/scenarios { checkpoint, send_sigterm, udp_connect_to, write_bytes }

with scenarios

const people = "id,city,age\n1,Ulm,30\n2,Ulm,40\n3,Hof,\n"

fn with_server(scenario: fn()) {
  scenarios.run(
    main,
    settings: ["--listen", "127.0.0.1:8090", "--tables", "tables"],
    files: [("tables/people.csv", people), ("tables/notes.txt", "not a \"table")],
    scenario,
  )
}

// Returns the datagram that comes back, which is empty if none does.
fn send(datagram: [u8], client: Str = "planner") -> List<u8> {
  udp_connect_to(client, 8090)
  write_bytes(client, datagram, 1s).bytes()
}

// Returns the reply from its status on.
fn ask(plan: [u8]) -> List<u8> {
  received = send(concat(["RQ", [1, 9, 8, 7, 6], plan]))
  expect received.starts_with(['R', 'A', 1, 9, 8, 7, 6])
  copy received[7..]
}

fn name(text: Str) -> List<u8> { concat([[u8(text.size)], text]) }

fn scan(alias: u8, table_name: Str) -> List<u8> { concat([[0x01, alias], name(table_name)]) }

fn refused(status: u8, culprit: Str = "") -> List<u8> { concat([[status], name(culprit)]) }

test "a scan gives the table's exact size" {
  with_server(() => { expect ask(scan(0, "people")) == [0, 1, 3, 1, 3, 1, 3] })
}

test "a bad request is refused with its reason" {
  with_server(() => {
    expect ask([]) == refused(1)
    expect ask([0x7f]) == refused(1)
    expect ask([0x01, 0, 1, 0xff]) == refused(1)
    expect ask(scan(0, "people") + [0]) == refused(1)
    expect send(['R', 'Q', 2, 0, 0, 0, 5]) == ['R', 'A', 1, 0, 0, 0, 5, 2, 0]
    expect ask(List.filled(8186, u8(0))) == refused(3)
    expect ask(scan(0, "notes")) == refused(4, "notes")
  })
}

test "a datagram that isn't a request gets no reply" {
  with_server(() => {
    expect send(['R', 'A', 1, 0, 0, 0, 0, 1, 0]).is_empty()
    expect send(['R', 'Q', 1, 0, 0, 0]).is_empty()
  })
}

test "planners that ask at once each get their own reply" {
  with_server(() => {
    replies = simulate(only: [], () => tasks.map_index(3, i => {
      send(concat(["RQ", [1, 0, 0, 0, u8(i)], scan(0, "people")]), client: "planner-{i}")
    }))

    for i, received in replies { expect received[6..14] == [u8(i), 0, 1, 3, 1, 3, 1, 3] }
  })
}

test "the server stops when it's told to" {
  with_server(() => {
    since = checkpoint()
    send_sigterm()
    expect since.exit_codes() == [0]
  })
}
