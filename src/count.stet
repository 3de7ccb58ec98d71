// What's known of how many of one table's rows pass some test.

pub type Count { pub readonly lower: Int, pub readonly upper: Int, pub readonly estimate: F64 }

// A guess that the bounds rule out is moved to the nearer of them.
pub fn within(lower: Int, upper: Int, guess: F64) -> Count {
  claim result.lower == lower and result.upper == upper

  Count { lower, upper, estimate: min(max(guess, F64(lower)), F64(upper)) }
}

pub fn exactly(rows: Int) -> Count { within(rows, rows, F64(rows)) }

pub spec fn Count.allows(self, rows: Int) -> Bool { @lower <= rows <= @upper }

pub fn Count.is_exact(self) -> Bool { @lower == @upper }

// Takes the tighter bounds of two counts of the same rows.
pub fn Count.tightened(self, other: Count, guess: F64) -> Count {
  within(max(@lower, other.lower), min(@upper, other.upper), guess)
}

// Adds the count for some other rows.
pub fn Count.plus(self, other: Count) -> Count {
  within(@lower + other.lower, @upper + other.upper, @estimate + other.estimate)
}

// The count of the table's other rows.
pub fn Count.complement(self, total: Int) -> Count {
  within(total - @upper, total - @lower, F64(total) - @estimate)
}

// The count of the rows that pass two tests. The bounds hold however the tests are related, and
// the estimate assumes that they're independent.
pub fn Count.overlap(self, other: Count, total: Int) -> Count {
  lower = max(@lower + other.lower - total, 0)
  within(lower, min(@upper, other.upper), @estimate * share(other.estimate, F64(total)))
}

// No rows are no share of anything, even of an empty table.
pub fn share(part: F64, whole: F64) -> F64 {
  if part == 0.0 { 0.0 } else { part / whole }
}
