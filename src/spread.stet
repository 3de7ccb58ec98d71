// What a bucket's rows are taken to be spread evenly over. Only estimates depend on it.
import ./count
import ./form { Form }
import ./value { Span, Value }

pub type Spread =
  | formless  // all the numbers, or all the byte strings
  | over(Form)
  // Times that aren't spelled alike. Within a day, all that have a space come before all that have
  // a T, so each separator has a run of its own.
  | mixed_times(List<Run>)

// Some values that are spread evenly from one of a form's numbers up to but not including another.
pub type Run { form: Form, values: Size, low: i128, end: i128 }

// The values are a bucket's, in order. A bucket of one is never divided, so it needs no form.
pub fn of(values: [read Value]) -> Spread {
  if values.size < 2 or values[0].kind() != :text { return :formless }
  texts = values.map(each => each.text[..])
  if form.of(texts) is some(found) { return :over(found) }
  if not texts.all(text => form.separator_of(text) is not none) { return :formless }
  :mixed_times(" T".bytes.filter_map(separator => run_of(texts, separator)))
}

fn run_of(times: [[u8]], separator: u8) -> Run? {
  own = times.filter(text => text[form.date_size] == separator)
  finest = form.finest_time(separator)
  (low, last) = (finest.first_from(try own.first()), finest.first_from(try own.last()))
  Run { form: finest, values: own.size, low, end: last + 1 }
}

fn Run.values_in(self, span: Span) -> F64 {
  low = max(@form.first_from(span.low.text), @low)
  end = min(@form.first_from(span.end.text), @end)
  if low < end { F64(@values) * F64(end - low) / F64(@end - @low) } else { 0.0 }
}

// What share some pieces have of a span's width, and of its different values.
pub data Share { of_width: F64 = 0.0, of_values: F64 = 0.0 }

// The span has to be within the bucket's. A piece that someone asks about is assumed to hold at
// least one of its `distinct` values, unless the form leaves no room for one there.
pub fn Spread.share(self, span: Span, pieces: [Span], distinct: F64) -> Share {
  whole = @width_of(span)
  var total = Share {}
  for piece in pieces {
    share = if whole is some(width) and @width_of(piece) is some(part) {
      count.share(part, width)
    } else {
      span.share_taken_by(piece)
    }

    total.of_width += share
    if share > 0.0 or @may_hide_value(piece) { total.of_values += max(share, 1.0 / distinct) }
  }

  total
}

// A formless span is only measured against another.
fn Spread.width_of(self, span: Span) -> F64? {
  match self {
    :formless => none
    :over(found) => F64(found.first_from(span.end.text) - found.first_from(span.low.text))
    :mixed_times(runs) => runs.sum(run => run.values_in(span))
  }
}

// Whether a piece that has no width may still hold a value.
fn Spread.may_hide_value(self, piece: Span) -> Bool {
  match self {
    :formless => true
    :over(_) => false
    :mixed_times(_) => form.separator_of(piece.low.text) is not none
  }
}
