// Dates, times and codes use few of the byte strings in their range. A form numbers those that they
// can use, in the order of their bytes, so that a range can be measured by how many of them it has.
import time

const max_digits = 18
type Digits = Int where 0 <= it <= max_digits

pub const date_size = "2020-03-09".size
const time_size = "2020-03-09 14:00:00".size

pub type Form =
  | date
  // A fraction's first `places` digits vary. The rest of it is in the ending, along with any Z.
  | time(separator: u8, places: Digits, ending: List<u8>)
  // A prefix can be long, so only its size is kept, and the form is only for texts that have it.
  | code(prefix_size: Size, digits: Digits)

// Returns a form that all of the texts have, if there is one.
pub fn of(texts: [[u8]]) -> Form? {
  require not texts.is_empty()

  // The dates of one month are codes too, so the calendar comes first.
  proposals = [some(Form.date), propose_time(texts), propose_code(texts)]
  proposals.filter_map(each => each).first_where(each => texts.all(text => each.has(text)))
}

fn propose_time(texts: [[u8]]) -> Form? {
  first = texts[0]
  separator = try separator_of(first)
  var ending = first[time_size..]
  for text in texts { ending = ending.common_suffix(text) }

  places = max(first.size - ending.size - time_size - ".".size, 0)
  :time(separator, try Digits.of(places), ending)
}

fn propose_code(texts: [[u8]]) -> Form? {
  first = texts[0]
  digits = min(first.size - first.trim_end_chars(digit_bytes).size, max_digits)
  prefix = first[..first.size - digits]
  if digits == 0 or not texts.all(text => text.starts_with(prefix)) { return none }
  :code(prefix.size, digits)
}

const digit_bytes = ascii_set("0123456789")

// Returns the space or the T in a time of any spelling, or none if the text isn't a time.
pub fn separator_of(text: [u8]) -> u8? {
  separator = try text.get(date_size)
  var reader = Reader { rest: text.strip_suffix("Z") else text }
  _ = reader.minutes(separator)
  _ = reader.field(':', 0, 60)  // It may be a leap second.
  has_fraction = reader.rest is ['.', _, ..] and reader.rest[1..].all(byte => byte.is_digit())
  is_whole = reader.side == :level and (reader.rest.is_empty() or has_fraction)
  if is_whole and separator is ' ' | 'T' { separator } else { none }
}

// Times of any spelling that have this separator fall close to their place in this form.
pub fn finest_time(separator: u8) -> Form { :time(separator, max_digits, []) }

fn Form.has(self, text: [u8]) -> Bool { @nearest(text).1 == :level }

// Returns the number of the form's first text that isn't before this one, which can be any bytes.
pub fn Form.first_from(self, text: [u8]) -> i128 {
  require if self is :code(prefix_size, _) { text.size >= prefix_size }

  (number, side) = @nearest(text)
  if side == :after { number + 1 } else { number }
}

// Where a text is, compared with one of a form's. No other text of the form is between the two.
type Side = before | level | after

// Returns the number of one of the form's texts, and which side of it this text is on.
fn Form.nearest(self, text: [u8]) -> (i128, Side) {
  var reader = Reader { rest: text }
  number: i128 = match self {
    :date => reader.days()
    :time(separator, places, ending) => {
      minutes = reader.minutes(separator)
      seconds = minutes * 60 + reader.field(':', 0, 59)
      if places > 0 { reader.literal(".") }
      fraction = reader.digits(places)
      reader.literal(ending)
      i128(seconds) * Int(10).pow(places) + fraction
    }
    :code(prefix_size, digits) => {
      reader.rest = text[prefix_size..]
      reader.digits(digits)
    }
  }

  (number, if reader.side == :level and not reader.rest.is_empty() { :after } else { reader.side })
}

// Reads any text as if it had a form. Once the text has gone before or after what the form allows,
// each later field is read as its lowest or its highest value. So "2020-04" is just before
// 2020-04-01, and "2021-02-31" is just after 2021-02-28.
type Reader { rest: [u8], side: Side = :level }

inline fn Reader.literal(edit self, wanted: [u8]) {
  if @side != :level { return }
  if @rest.starts_with(wanted) {
    @rest = @rest[wanted.size..]
  } else {
    @side = if @rest.less(wanted) { :before } else { :after }
  }
}

inline fn Reader.digit(edit self) -> Int {
  if @side == :level {
    if @rest.first() is some(byte) and byte.is_digit() {
      @rest = @rest[1..]
      return byte - '0'
    }

    @side = if @rest.less("0") { :before } else { :after }
  }

  if @side == :before { 0 } else { 9 }
}

inline fn Reader.digits(edit self, size: Digits) -> Int {
  var number = 0
  for _ in 0..size { number = number * 10 + @digit() }

  number
}

// Reads a mark and two digits.
inline fn Reader.field(edit self, mark: u8, lowest: Int, highest: Int) -> Int {
  @literal([mark])
  number = @digits(2)
  if number < lowest { @side = :before }
  if number > highest { @side = :after }
  number.clamp(lowest, highest)
}

inline fn Reader.days(edit self) -> Int {
  year = @digits(4)
  month = @field('-', 1, 12)
  day = @field('-', 1, time.days_in_month(year, month))
  time.Date { year, month, day }.day_number()
}

inline fn Reader.minutes(edit self, separator: u8) -> Int {
  days = @days()
  hours = days * 24 + @field(separator, 0, 23)
  hours * 60 + @field(':', 0, 59)
}
