// What a bucket's rows are taken to be spread evenly over. Only estimates depend on it.
import ./count
import ./form { Form }
import ./value { Span, Value }

pub type Spread =
  | plain  // all the numbers, or all the byte strings
  | over(Form)

// A bucket of one value is never divided, so it needs no form.
pub fn of(values: [read Value]) -> Spread {
  if values.size < 2 or values[0].kind() != :text { return :plain }
  :over(form.of(values.map(each => each.text[..])) else return :plain)
}

// Guesses what share of a span a piece of it is. The span has to be within the bucket's.
pub fn Spread.share(self, span: Span, piece: Span) -> F64 {
  match self {
    :plain => span.share_taken_by(piece)
    :over(found) => share_in(found, span, piece)
  }
}

fn share_in(found: Form, span: Span, piece: Span) -> F64 {
  count.share(
    F64(found.count_between(piece.low.text, piece.end.text)),
    F64(found.count_between(span.low.text, span.end.text)),
  )
}

// Guesses what share of a span's different values are in a piece. It assumes that a piece which
// someone asks about holds at least one, unless the form leaves no room for it there.
pub fn Spread.share_of_values(self, span: Span, piece: Span, distinct: F64) -> F64 {
  share = @share(span, piece)
  if share == 0.0 and self is :over(_) { 0.0 } else { max(share, 1.0 / distinct) }
}
