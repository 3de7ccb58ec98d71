// The proofs start from the query that's read, so these tests write requests of their own.
import leb128
import random { Rng }
import ./samples { pick }

fn with_length(bytes: [u8]) -> List<u8> {
  var out = List<u8>()
  leb128.put(edit out, u64(bytes.size))
  out + bytes
}

fn random_name(edit rng: Rng) -> Text {
  pick<Text>(edit rng, ["", "a", "A", " a ", "größe", "n".repeat(130)])
}

fn random_column(edit rng: Rng, scans: [Scan], edit out: List<u8>) -> Column {
  column = Column { alias: pick(edit rng, scans).alias, name: random_name(edit rng) }
  out += [column.alias] + with_length(column.name)
  column
}

const numbers: List<(Int, List<u8>)> = [
  (0, [0]),
  (-1, [1]),
  (64, [0x80, 1]),
  (Int.max_value(), [0xfe] + List.filled(8, u8(0xff)) + [1]),
  (Int.min_value(), List.filled(9, u8(0xff)) + [1]),
]

fn random_literal(edit rng: Rng, edit out: List<u8>) -> Literal {
  if rng.below(2) == 0 {
    (number, bytes) = pick(edit rng, numbers)
    out += [0x00] + bytes
    return value.of_number(number)
  }

  text = List.filled_by(rng.below(4), _ => pick<u8>(edit rng, [0, ' ', '7', 'A', 0xff]))
  out += [0x01] + with_length(text)
  value.of_text(text)
}

const operators: List<Operator> = [:equal, :not_equal, :less, :at_most, :greater, :at_least]

fn random_condition(edit rng: Rng, scans: [Scan], depth: Size, edit out: List<u8>) -> Condition {
  if depth > 0 and rng.below(2) == 0 {
    tag = u8(0x20 + rng.below(3))
    out.push(tag)
    left = random_condition(edit rng, scans, depth - 1, edit out)
    if tag == 0x20 { return :negation(left) }
    right = random_condition(edit rng, scans, depth - 1, edit out)
    return if tag == 0x21 { :both(left, right) } else { :either(left, right) }
  }

  tag = u8(0x10 + rng.below(8))
  out.push(tag)
  column = random_column(edit rng, scans, edit out)
  if tag == 0x17 { return :is_null(column) }
  if tag < 0x16 {
    return :compare(column, operators[tag - 0x10], random_literal(edit rng, edit out))
  }

  size = rng.below(4)
  out.push(u8(size))
  :one_of(column, List.filled_by(size, _ => random_literal(edit rng, edit out)))
}

fn random_plan(edit rng: Rng, edit aliases: List<u8>, depth: Size, edit out: List<u8>) -> Query {
  if depth == 0 or rng.below(4) == 0 {
    scan = Scan {
      alias: aliases.remove(rng.below(aliases.size)),
      table_name: random_name(edit rng),
    }

    out += [0x01, scan.alias] + with_length(scan.table_name)
    return Query { scans: [scan] }
  }

  is_filter = rng.below(2) == 0
  out.push(if is_filter { 0x02 } else { 0x03 })
  var asked = random_plan(edit rng, edit aliases, depth - 1, edit out)
  if is_filter {
    asked.conditions.push(random_condition(edit rng, asked.scans, 3, edit out))
    return asked
  }

  other = random_plan(edit rng, edit aliases, depth - 1, edit out)
  asked.scans += other.scans
  asked.conditions += other.conditions
  asked.equalities += other.equalities
  pairs = rng.below(3)
  out.push(u8(pairs))
  for _ in 0..pairs {
    left = random_column(edit rng, asked.scans, edit out)
    asked.equalities.push(Equality { left, right: random_column(edit rng, asked.scans, edit out) })
  }

  asked
}

test "a request is read as the query that was written" (seed: u32) {
  var rng = random.new(seed), aliases = List.filled_by(256, i => u8(i))
  var datagram = concat(["RQ", [1, 0xf0, 2, 3, 4]])
  asked = random_plan(edit rng, edit aliases, 3, edit datagram)
  expect read_id(datagram) == 0xf002_0304
  expect read_query(datagram) == asked
}
