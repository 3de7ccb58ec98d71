// Writes a reply, as PROTOCOL.md describes it.
import cursor { put_length_prefixed }
import leb128
import ./answer { Answer }
import ./assumption { Assumption }
import ./query { Refusal }
import ./request

const max_size = 16_384

// The three numbers of an answer, as the bytes that a client gets.
pub spec data Counts { estimate: List<u8>, lower: List<u8>, upper: List<u8> }

spec fn with_length(bytes: [u8]) -> [u8] { leb128.encoding(bytes.size) + bytes }

// Whether the datagram is the answer that has this id and these numbers.
pub spec fn Counts.are_in(self, datagram: [u8], id: u32) -> Bool {
  start = ['R', 'A', 1] + big_endian_bytes(id, 4) + [0]
  (start + with_length(@estimate) + with_length(@lower) + with_length(@upper)).is_prefix_of(
    datagram
  )
}

pub spec fn Counts.allows(self, rows: Int) -> Bool {
  big_endian(@lower) <= rows <= big_endian(@upper)
}

pub spec fn Counts.are_of(self, given: Answer) -> Bool {
  big_endian(@estimate) == given.estimate.value()
    and big_endian(@lower) == given.lower.value()
    and big_endian(@upper) == given.upper.value()
}

pub spec fn is_refusal(datagram: [u8]) -> Bool { datagram.get(7) is some(status) and status != 0 }

fn header(id: u32, status: u8) -> List<u8> {
  var out: List<u8> = ['R', 'A', request.version]
  out.put_be32(id)
  out.push(status)
  out
}

pub fn of_answer(id: u32, given: Answer) -> List<u8> {
  claim any counts: Counts { counts.are_in(result, id) and counts.are_of(given) }

  var out = header(id, 0)
  put_length_prefixed(edit out, given.estimate.bytes())
  put_length_prefixed(edit out, given.lower.bytes())
  put_length_prefixed(edit out, given.upper.bytes())
  spec counts = Counts {
    estimate: given.estimate.bytes(),
    lower: given.lower.bytes(),
    upper: given.upper.bytes(),
  }

  prove counts.are_in(out, id) and counts.are_of(given)

  // The total comes first, so a client can tell if some didn't fit.
  leb128.put(edit out, u64(given.assumptions.size))
  for each in given.assumptions {
    bytes = assumption_bytes(each)
    if out.size + bytes.size <= max_size { out.extend(bytes) }
  }

  out
}

fn assumption_bytes(assumed: Assumption) -> List<u8> {
  var out: List<u8> = [assumed.kind.code]
  leb128.put(edit out, u64(assumed.parts.size))
  for columns in assumed.parts {
    leb128.put(edit out, u64(columns.size))
    for column in columns {
      out.push(column.alias)
      put_length_prefixed(edit out, column.name)
    }
  }

  out
}

pub fn of_refusal(id: u32, refusal: Refusal) -> List<u8> {
  claim is_refusal(result)

  var out = header(id, refusal.reason.status)
  put_length_prefixed(edit out, refusal.name)
  out
}
