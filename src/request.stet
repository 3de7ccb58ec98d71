// Reads a request, as PROTOCOL.md describes it.
import cursor { Cursor }
import ./query { Query, Refusal, Scan }

pub const version: u8 = 1
const header_size = 7
const max_size = 8192

const malformed = Refusal { reason: :malformed }

// Returns none if the datagram isn't a request. That includes a reply, so two servers can't be
// tricked into refusing each other forever.
pub fn read_id(datagram: [u8]) -> u32? {
  if datagram.starts_with("RQ") { datagram.be32(3) } else { none }
}

pub fn read_query(datagram: [u8]) -> Query fails Refusal {
  if datagram.size < header_size { fail malformed }
  if datagram[2] != version { fail Refusal { reason: :unknown_version } }
  if datagram.size > max_size { fail Refusal { reason: :too_large } }

  var input = cursor.new(datagram[header_size..]), asked = Query {}
  read_plan(edit input, edit asked) catch cursor.Error(_) { fail malformed }
  if not input.is_at_end() { fail malformed }
  asked
}

fn read_plan(edit input: Cursor, edit asked: Query) {
  match input.u8() {
    0x01 => asked.scans.push(Scan { alias: input.u8(), table_name: read_name(edit input) })
    else => fail malformed
  }
}

fn read_name(edit input: Cursor) -> Text { input.length_prefixed().utf8() else fail malformed }
