// Writes a reply, as PROTOCOL.md describes it.
import cursor { put_length_prefixed }
import leb128
import ./answer { Answer }
import ./assumption { Assumption }
import ./query { Refusal }
import ./request

const max_size = 16_384

fn header(id: u32, status: u8) -> List<u8> {
  var out: List<u8> = ['R', 'A', request.version]
  out.put_be32(id)
  out.push(status)
  out
}

pub fn of_answer(id: u32, given: Answer) -> List<u8> {
  var out = header(id, 0)
  put_length_prefixed(edit out, given.estimate.bytes())
  put_length_prefixed(edit out, given.lower.bytes())
  put_length_prefixed(edit out, given.upper.bytes())

  // The total comes first, so a client can tell if some didn't fit.
  leb128.put(edit out, u64(given.assumptions.size))
  for each in given.assumptions {
    bytes = assumption_bytes(each)
    if out.size + bytes.size <= max_size { out.extend(bytes) }
  }

  out
}

fn assumption_bytes(assumed: Assumption) -> List<u8> {
  var out: List<u8> = [assumed.kind.code]
  leb128.put(edit out, u64(assumed.parts.size))
  for columns in assumed.parts {
    leb128.put(edit out, u64(columns.size))
    for column in columns {
      out.push(column.alias)
      put_length_prefixed(edit out, column.name)
    }
  }

  out
}

pub fn of_refusal(id: u32, refusal: Refusal) -> List<u8> {
  var out = header(id, refusal.reason.status)
  put_length_prefixed(edit out, refusal.name)
  out
}
