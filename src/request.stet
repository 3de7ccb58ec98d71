// Reads a request, as PROTOCOL.md describes it.
import cursor { Cursor }
import ./condition { Column, Condition, Literal, Operator }
import ./query { Equality, Query, Refusal, Scan }
import ./value

pub const version: u8 = 1
const header_size = 7
const max_size = 8192

// With this many scans of the largest table, a guess still fits in a float.
const max_scans = 32

const malformed = Refusal { reason: :malformed }

// Returns none if the datagram isn't a request. That includes a reply, so two servers can't be
// tricked into refusing each other forever.
pub fn read_id(datagram: [u8]) -> u32? {
  if datagram.starts_with("RQ") { datagram.be32(3) } else { none }
}

pub fn read_query(datagram: [u8]) -> Query fails Refusal {
  claim if succeeds { result.has_distinct_aliases() }

  if datagram.size < header_size { fail malformed }
  if datagram[2] != version { fail Refusal { reason: :unknown_version } }
  if datagram.size > max_size { fail Refusal { reason: :too_large } }

  var input = cursor.new(datagram[header_size..]), asked = Query {}
  read_plan(edit input, edit asked) catch cursor.Error(_) { fail malformed }
  if not input.is_at_end() { fail malformed }
  asked
}

// A plan's conditions can only use the scans below them, which are the ones that it adds to
// `asked`. There's no limit on depth but the request's size, so that regrouping conditions can't
// get a query refused.
fn read_plan(edit input: Cursor, edit asked: Query) {
  claim if (old asked).has_distinct_aliases() { asked.has_distinct_aliases() }

  first_scan = asked.scans.size
  match input.u8() {
    0x01 => read_scan(edit input, edit asked.scans)
    0x02 => {
      // allow(may-not-terminate): each level reads a byte, of at most max_size.
      read_plan(edit input, edit asked)
      asked.conditions.push(read_condition(edit input, asked.scans[first_scan..]))
    }
    0x03 => {
      read_plan(edit input, edit asked)
      read_plan(edit input, edit asked)
      for _ in 0..input.varint_size() {
        left = read_column(edit input, asked.scans[first_scan..])
        right = read_column(edit input, asked.scans[first_scan..])
        asked.equalities.push(Equality { left, right })
      }
    }
    else => fail malformed
  }
}

fn read_scan(edit input: Cursor, edit scans: List<Scan>) {
  scan = Scan { alias: input.u8(), table_name: read_name(edit input) }
  if scans.any(earlier => earlier.alias == scan.alias) {
    fail Refusal { reason: :repeated_alias, name: scan.table_name }
  }

  if scans.size == max_scans { fail Refusal { reason: :too_large } }
  scans.push(scan)
}

fn read_condition(edit input: Cursor, scans: [Scan]) -> Condition {
  match input.u8() {
    0x10 => read_comparison(edit input, scans, :equal)
    0x11 => read_comparison(edit input, scans, :not_equal)
    0x12 => read_comparison(edit input, scans, :less)
    0x13 => read_comparison(edit input, scans, :at_most)
    0x14 => read_comparison(edit input, scans, :greater)
    0x15 => read_comparison(edit input, scans, :at_least)
    0x16 => :one_of(read_column(edit input, scans), read_literals(edit input))
    0x17 => :is_null(read_column(edit input, scans))
    // allow(may-not-terminate): each level reads a byte, of at most max_size.
    0x20 => :negation(read_condition(edit input, scans))
    0x21 => :both(read_condition(edit input, scans), read_condition(edit input, scans))
    0x22 => :either(read_condition(edit input, scans), read_condition(edit input, scans))
    else => fail malformed
  }
}

fn read_comparison(edit input: Cursor, scans: [Scan], operator: Operator) -> Condition {
  :compare(read_column(edit input, scans), operator, read_literal(edit input))
}

fn read_column(edit input: Cursor, scans: [Scan]) -> Column {
  column = Column { alias: input.u8(), name: read_name(edit input) }
  if not scans.any(scan => scan.alias == column.alias) {
    fail Refusal { reason: :unknown_alias, name: column.name }
  }

  column
}

fn read_literals(edit input: Cursor) -> List<Literal> {
  var literals = List<Literal>()
  for _ in 0..input.varint_size() { literals.push(read_literal(edit input)) }

  literals
}

fn read_literal(edit input: Cursor) -> Literal {
  match input.u8() {
    0x00 => value.of_number(input.zigzag_varint())
    0x01 => value.of_text(input.length_prefixed())
    else => fail malformed
  }
}

fn read_name(edit input: Cursor) -> Text { input.length_prefixed().utf8() else fail malformed }
