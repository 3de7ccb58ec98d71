// A cell's value. All values are in one order: NULL, then the numbers, and then the texts by their
// bytes. Each has a next one, so a range with any kind of ends can be written as a half-open span.

const null_rank = 0
const number_rank = 1
const text_rank = 2

// It's a record and not a variant, because only a record can be ordered.
pub type Value { rank: Int, number: Int = 0, text: List<u8> = [] }
  where null_rank <= rank <= text_rank,
    rank == number_rank or number == 0,
    rank == text_rank or text.is_empty()
Value is Ordered

pub const null = Value { rank: null_rank }

pub fn of_number(number: Int) -> Value { Value { rank: number_rank, number } }

pub fn of_text(text: [u8]) -> Value { Value { rank: text_rank, text } }

pub fn Value.next(self) -> Value {
  claim self < result
  claim every other: Value { (self < other) == (result <= other) }

  if @rank == null_rank { return of_number(Int.min_value()) }
  if @rank == number_rank {
    return if @number == Int.max_value() { of_text("") } else { of_number(@number + 1) }
  }

  proof nothing_between(@text)
  of_text(@text + [0])
}

proof fn nothing_between(text: [u8]) {
  claim text.less(text + [0])
  claim every other: List<u8> { text.less(other) == not other.less(text + [0]) }
}
