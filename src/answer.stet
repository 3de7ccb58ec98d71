// What a planner is told.
import big { Integer, Nat }
import ./assumption { Assumption }

// The counts have no size limit, since a few joins can produce more than 2^64 rows.
pub data Bounds { lower: Nat, upper: Nat }

pub spec fn Bounds.allows(self, rows: Int) -> Bool { @lower.value() <= rows <= @upper.value() }

// Takes the tighter of two pairs of bounds on the same rows.
pub fn Bounds.tightened(self, other: Bounds) -> Bounds {
  Bounds { lower: larger(@lower, other.lower), upper: smaller(@upper, other.upper) }
}

pub fn whole(rows: Int) -> Nat { Nat.from_u64(u64(rows)) }

// The operator's minimum estimate. A minimum of 1 raises nothing.
pub type Minimum = Int where 1 <= it <= 1_000_000_000

pub type Answer {
  pub readonly estimate: Nat,
  pub readonly lower: Nat,
  pub readonly upper: Nat,
  pub readonly assumptions: List<Assumption>,
}
  claim @lower.value() <= @estimate.value() <= @upper.value()
  // A planner can take an estimate of zero as a fact.
  claim (@estimate.value() == 0) == (@upper.value() == 0)

// Rounds the guess to the nearest whole number that the bounds allow.
pub fn of(bounds: Bounds, guess: F64, assumed: [Assumption]) -> Answer {
  require bounds.lower.compare(bounds.upper) <= 0
  proved require bounds.lower.value() <= bounds.upper.value()
  claim result.lower == bounds.lower and result.upper == bounds.upper

  Bounds { lower, upper } = bounds
  rounded = Integer.from_float(guess.round()) else panic("a guess is finite")
  Answer {
    estimate: smaller(larger(larger(rounded.magnitude, whole(1)), lower), upper),
    lower,
    upper,
    assumptions: if lower == upper { [] } else { Set.of(assumed).keys() },
  }
}

pub fn no_rows() -> Answer { of(Bounds { lower: whole(0), upper: whole(0) }, 0.0, []) }

// Raises an estimate that has assumptions to the minimum, or to the upper bound if that's less.
pub fn Answer.raised_to(take self, minimum: Minimum) -> Answer {
  claim result.lower == @lower and result.upper == @upper
  claim result.estimate.value()
    == if @assumptions.is_empty() {
      @estimate.value()
    } else {
      max(@estimate.value(), min(minimum, @upper.value()))
    }

  // The estimate went up and the answer says so first, or else nothing changed.
  claim if result.estimate.value() > @estimate.value() {
    result.assumptions == [Assumption { kind: :raised_to_minimum, parts: [] }] + @assumptions
  } else {
    identical(result, self)
  }

  claim if minimum == 1 { identical(result, self) }

  estimate = smaller(whole(minimum), @upper)
  if @assumptions.is_empty() or estimate.compare(@estimate) <= 0 { return self }

  note = Assumption { kind: :raised_to_minimum, parts: [] }
  Answer { ..self, estimate, assumptions: [note] + @assumptions }
}

pub fn smaller(a: Nat, b: Nat) -> Nat {
  if a.compare(b) <= 0 { a } else { b }
}

pub fn larger(a: Nat, b: Nat) -> Nat {
  if a.compare(b) >= 0 { a } else { b }
}
