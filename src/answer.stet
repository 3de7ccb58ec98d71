// What a planner is told.
import big { Nat }

// The counts have no size limit, since a few joins can produce more than 2^64 rows.
pub data Answer { estimate: Nat, lower: Nat, upper: Nat }

pub fn exactly(rows: Size) -> Answer {
  count = Nat.from_u64(u64(rows))
  Answer { estimate: count, lower: count, upper: count }
}
