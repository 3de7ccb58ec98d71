// A cell's value. All values are in one order: NULL, then the numbers, and then the texts by their
// bytes. Each has a next one, so a range with any kind of ends can be written as a half-open span.

const null_rank = 0
const number_rank = 1
const text_rank = 2

// It's a record and not a variant, because only a record can be ordered.
pub type Value { rank: Int, number: Int = 0, pub readonly text: List<u8> = [] }
  where null_rank <= rank <= text_rank,
    rank == number_rank or number == 0,
    rank == text_rank or text.is_empty()

Value is Ordered

pub const null = Value { rank: null_rank }

pub fn of_number(number: Int) -> Value { Value { rank: number_rank, number } }

pub fn of_text(text: [u8]) -> Value { Value { rank: text_rank, text } }

// Numbers compare as numbers, texts compare by their bytes, and neither is NULL.
pub proof fn order_is_the_usual_one(a: Int, b: Int, first: List<u8>, second: List<u8>) {
  claim (of_number(a) < of_number(b)) == (a < b)
  claim (of_text(first) < of_text(second)) == (first < second)
  claim null < of_number(a) < of_text(first)
  claim of_number(a).kind() == :number and of_text(first).kind() == :text
}

pub type Kind = number | text

// NULL has no kind.
pub fn Value.kind(self) -> Kind? {
  if @rank == number_rank { :number } else if @rank == text_rank { :text } else { none }
}

pub fn Value.next(self) -> Value {
  claim self < result
  claim every other: Value { (self < other) == (result <= other) }

  if @rank == null_rank { return of_number(Int.min_value()) }
  if @rank == number_rank {
    return if @number == Int.max_value() { of_text("") } else { of_number(@number + 1) }
  }

  proof nothing_between(@text)
  of_text(@text + [0])
}

proof fn nothing_between(text: [u8]) {
  claim text.less(text + [0])
  claim every other: List<u8> { text.less(other) == not other.less(text + [0]) }
}

// The values from `low` up to but not including `end`.
pub data Span { low: Value, end: Value }

pub spec fn Span.has(self, item: Value) -> Bool { @low <= item < @end }

// How many values of the span come before this one, if the span has a capacity.
pub spec fn Span.index_of(self, item: Value) -> Int { item.number - @low.number }

// Each of the span's values has an index of its own, which is below `capacity`.
pub spec fn Span.fits_in(self, capacity: Int) -> Bool {
  (every item: Value {
    if @has(item) { 0 <= @index_of(item) < capacity }
  })
    and every first: Value {
      every second: Value {
        if @has(first) and @has(second) and first < second { @index_of(first) < @index_of(second) }
      }
    }
}

// Returns how many values there are in the span, or none if they're too many to count.
pub fn Span.capacity(self) -> Size? {
  claim if result is some(capacity) { @fits_in(capacity) }

  if @low.rank == number_rank and @end.rank == number_rank {
    return Size.of(try @end.number.checked_sub(@low.number))
  }

  if @low.next() == @end { 1 } else { none }
}

// Guesses what share of the span a piece of it is.
pub fn Span.share_taken_by(self, piece: Span) -> F64 {
  @position_of(piece.end) - @position_of(piece.low)
}

// Guesses how far along the span one of its values lies, from 0 at `low` to 1 at `end`.
fn Span.position_of(self, item: Value) -> F64 {
  if item == @end { return 1.0 }
  if @low.rank == number_rank {
    // The span of the largest number ends at the first text.
    end = if @end.rank == number_rank { i128(@end.number) } else { i128(Int.max_value()) + 1 }
    return F64(i128(item.number) - @low.number) / F64(end - @low.number)
  }

  skipped = @low.text.common_prefix(@end.text).size
  start = as_fraction(@low.text[skipped..])
  length = as_fraction(@end.text[skipped..]) - start
  if length > 0.0 { (as_fraction(item.text[skipped..]) - start) / length } else { 0.0 }
}

// Reads the first few bytes as the digits after a point, in base 256.
fn as_fraction(text: [u8]) -> F64 {
  var fraction = 0.0
  for byte in reverse text.first_items(6) { fraction = (fraction + F64(byte)) / 256.0 }

  fraction
}
