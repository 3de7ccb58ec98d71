// Writes a reply, as PROTOCOL.md describes it.
import cursor { put_length_prefixed }
import ./answer { Answer }
import ./query { Refusal }
import ./request

fn header(id: u32, status: u8) -> List<u8> {
  var out: List<u8> = ['R', 'A', request.version]
  out.put_be32(id)
  out.push(status)
  out
}

pub fn of_answer(id: u32, given: Answer) -> List<u8> {
  var out = header(id, 0)
  put_length_prefixed(edit out, given.estimate.bytes())
  put_length_prefixed(edit out, given.lower.bytes())
  put_length_prefixed(edit out, given.upper.bytes())
  out
}

pub fn of_refusal(id: u32, refusal: Refusal) -> List<u8> {
  var out = header(id, refusal.reason.status)
  put_length_prefixed(edit out, refusal.name)
  out
}
