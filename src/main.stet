// estimator --listen HOST:PORT --tables FOLDER [--pair TABLE:COLUMN,COLUMN]…
//   [--link TABLE:COLUMN=TARGET:KEY]… [--min-estimate N]
//
// Summarizes the CSV files in a folder, and then answers datagrams that ask how many rows a query
// would produce. The summaries never change, so requests share nothing else.
import cli
import io
import net
import serving
import tasks
import ./answer { Minimum }
import ./catalog { Catalog }
import ./estimator
import ./link { Link }
import ./load
import ./query { Query }
import ./reply
import ./request
import ./scope

// Every datagram fits, so that a request that's too large is refused and not just dropped.
const max_datagram_size = 65_535

// A request that needs more than this is stopped, so that it can't take the server down with it.
const request_limits = tasks.Limits { ..tasks.request_limits, memory: 512 << 20 }

claim never uses Udp.reply except [handle_datagram]
claim never uses Udp.send

data Options {
  listen: net.Address,        // where planners send their requests
  tables: cli.File,           // a folder with a NAME.csv for each table
  pairs: List<Text>,          // two columns to summarize together, as TABLE:COLUMN,COLUMN
  links: List<Text>,          // a foreign key to keep statistics across, as TABLE:COLUMN=TARGET:KEY
  min_estimate: Minimum = 1,  // raise an estimate that has assumptions to this, within its bounds
}

Options is cli.Cli { pairs as "--pair", links as "--link" }

data Datagram { sender: net.Peer, bytes: List<u8> }

// Whether the reply is an answer that keeps the spec's rules on bounds and on contradictions.
spec fn is_sound(catalog: Catalog, asked: Query, id: u32, sent: [u8]) -> Bool {
  any counts: reply.Counts {
    counts.are_in(sent, id)
      and counts.allows(estimator.true_count(catalog, asked))
      and counts.allows(big_endian(counts.estimate))
      and if asked.is_contradictory() { big_endian(counts.upper) == 0 }
  }
}

fn reply_to(catalog: Catalog, minimum: Minimum, datagram: [u8]) -> List<u8>? {
  claim (result is none) == (request.read_id(datagram) is none)

  // A query that fits the tables gets a sound answer, and any other request gets a refusal.
  claim if result is some(sent)
      and request.read_id(datagram) is some(id)
      and request.read_query(datagram) returns asked {
    if scope.is_valid(catalog.tables, asked) {
      is_sound(catalog, asked, id, sent)
    } else {
      reply.is_refusal(sent)
    }
  }

  claim if result is some(sent) and request.read_query(datagram) fails _ { reply.is_refusal(sent) }

  // The reply is the estimator's answer, raised once, so what's proved of those holds of it too.
  claim if request.read_id(datagram) is some(id)
      and request.read_query(datagram) returns asked
      and estimator.estimate(catalog, asked) returns given {
    result == reply.of_answer(id, given.raised_to(minimum))
  }

  // A refusal doesn't depend on the minimum.
  claim if request.read_id(datagram) is some(id) and request.read_query(datagram) fails refusal {
    result == reply.of_refusal(id, refusal)
  }

  claim if request.read_id(datagram) is some(id)
      and request.read_query(datagram) returns asked
      and estimator.estimate(catalog, asked) fails refusal {
    result == reply.of_refusal(id, refusal)
  }

  id = try request.read_id(datagram)
  given = estimator.estimate(catalog, request.read_query(datagram)) catch refusal {
    return reply.of_refusal(id, refusal)
  }

  reply.of_answer(id, given.raised_to(minimum))
}

fn handle_datagram(catalog: Catalog, minimum: Minimum, socket: net.Socket, datagram: Datagram) {
  // All that's sent is the reply to this datagram, and it goes to its sender.
  claim before Udp.reply(_, to, sent) {
    identical(to, datagram.sender)
      and reply_to(catalog, minimum, datagram.bytes) is some(wanted)
      and sent == wanted
  }

  bytes = reply_to(catalog, minimum, datagram.bytes) else return
  _ = Udp.reply(socket, datagram.sender, bytes)  // If it's lost, the client asks again.
}

fn next_datagram(socket: net.Socket) -> tasks.Next<Datagram> {
  var bytes = List<u8>()
  match Udp.receive(socket, edit bytes, max_datagram_size) {
    :ok(_, sender) => :ok(Datagram { sender, bytes })
    :refused | :timed_out => :not_yet
    :closed | :canceled | :malformed => :done
  }
}

// Gives each datagram a task, so that a panic loses only that reply. Returns true if it was
// canceled, and false if the socket failed.
fn serve(catalog: Catalog, minimum: Minimum, socket: net.Socket) -> Bool {
  tasks.workers<Datagram>(
    limits: request_limits,
    () => next_datagram(socket),
    datagram => handle_datagram(catalog, minimum, socket, datagram),
  )
  tasks.is_canceled()
}

// The exit code is 2 if the server can't start, and 1 if its socket fails later.
fn main() -> u8 {
  options = cli.read<Options>("estimator") catch e { return cli.report(e) }
  var choices = List<load.PairChoice>()
  for spelled in options.pairs {
    choices.push(
      load.PairChoice.parse(spelled) else return io.report(
        2,
        "estimator: --pair {spelled} isn't TABLE:COLUMN,COLUMN, with two columns",
      )
    )
  }

  var links = List<Link>()
  for spelled in options.links {
    links.push(
      Link.parse(spelled)
        else return io.report(2, "estimator: --link {spelled} isn't TABLE:COLUMN=TARGET:KEY")
    )
  }

  catalog = load.read_folder(options.tables.path(), choices, links) catch e {
    return io.report(2, "estimator: {e}")
  }

  _serving = serving.begin()
  socket = net.listen_udp(options.listen.host, options.listen.port) catch e {
    return io.report(2, "estimator: {e}")
  }

  Console.line("listening on {options.listen}")
  was_told_to_stop = tasks.cancel_when(
    () => serve(catalog, options.min_estimate, socket),
    () => { _ = Signal.wait_for_term() },
  )
  if was_told_to_stop { 0 } else { io.report(1, "estimator: the socket failed") }
}
