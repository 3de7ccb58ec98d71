// What a bucket's rows are taken to be spread evenly over. Only estimates depend on it.
import ./count
import ./form { Form }
import ./value { Span, Value }

pub type Spread =
  | plain  // all the numbers, or all the byte strings
  | over(Form)
  // Times that aren't spelled alike. Within a day, all that have a space come before all that have
  // a T, so each separator has a run of its own.
  | mixed_times(List<Run>)

// Some values that are spread evenly from one of a form's numbers up to but not including another.
pub type Run { form: Form, values: Size, low: i128, end: i128 }

// The values are a bucket's, in order. A bucket of one is never divided, so it needs no form.
pub fn of(values: [read Value]) -> Spread {
  if values.size < 2 or values[0].kind() != :text { return :plain }
  texts = values.map(each => each.text[..])
  if form.of(texts) is some(found) { return :over(found) }
  if not texts.all(text => form.separator_of(text) is not none) { return :plain }
  :mixed_times(" T".bytes.filter_map(separator => run_of(texts, separator)))
}

fn run_of(times: [[u8]], separator: u8) -> Run? {
  own = times.filter(text => form.separator_of(text) == separator)
  finest = form.finest_time(separator)
  (low, last) = (finest.first_from(try own.first()), finest.first_from(try own.last()))
  Run { form: finest, values: own.size, low, end: last + 1 }
}

fn Run.values_in(self, span: Span) -> F64 {
  low = max(@form.first_from(span.low.text), @low)
  end = min(@form.first_from(span.end.text), @end)
  if low < end { F64(@values) * F64(end - low) / F64(@end - @low) } else { 0.0 }
}

// Guesses what share of a span a piece of it is. The span has to be within the bucket's.
pub fn Spread.share(self, span: Span, piece: Span) -> F64 {
  match self {
    :plain => span.share_taken_by(piece)
    :over(found) => count.share(room_in(found, piece), room_in(found, span))
    :mixed_times(runs) =>
      count.share(runs.sum(run => run.values_in(piece)), runs.sum(run => run.values_in(span)))
  }
}

// Returns how many of the form's texts are in the span.
fn room_in(found: Form, span: Span) -> F64 {
  F64(found.first_from(span.end.text) - found.first_from(span.low.text))
}

// Guesses what share of a span's different values are in a piece. It assumes that a piece which
// someone asks about holds at least one, unless the form leaves no room for it there.
pub fn Spread.share_of_values(self, span: Span, piece: Span, distinct: F64) -> F64 {
  share = @share(span, piece)
  if share == 0.0 and self is :over(_) { 0.0 } else { max(share, 1.0 / distinct) }
}
