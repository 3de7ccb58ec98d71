// What's known of how many of one table's rows pass some test.

pub type Count { pub readonly lower: Int, pub readonly upper: Int, pub readonly estimate: F64 }

// A guess that the bounds rule out is moved to the nearer of them.
pub fn within(lower: Int, upper: Int, guess: F64) -> Count {
  claim result.lower == lower and result.upper == upper

  Count { lower, upper, estimate: min(max(guess, F64(lower)), F64(upper)) }
}

pub fn exactly(rows: Int) -> Count { within(rows, rows, F64(rows)) }

pub spec fn Count.allows(self, rows: Int) -> Bool { @lower <= rows <= @upper }

pub fn Count.is_exact(self) -> Bool { @lower == @upper }

// Adds the count for some other rows.
pub fn Count.plus(self, other: Count) -> Count {
  within(@lower + other.lower, @upper + other.upper, @estimate + other.estimate)
}
