// A summary of how two columns vary together. Each common pair of values has a cell to itself, and
// the other pairs are in the cells of a grid.
import ./bucket { Bucket, Tally, rows_in }
import ./count { Count }
import ./histogram { Detail, Histogram }
import ./counting
import ./row { Record }
import ./value { Value }
import ./value_set { ValueSet }

// How many rows have one pair of values.
pub data PairTally { first: Value, second: Value, rows: Int } where rows > 0

pub spec fn rows_of_both(tallies: [PairTally], first: Value, second: Value) -> Int {
  tallies.sum(tally => if tally.first == first and tally.second == second { tally.rows } else { 0 })
}

// Whether the tallies have the right number of rows for each pair of values in the named columns.
pub spec fn are_tallies_of(
  tallies: [PairTally],
  records: [Record],
  first: Text,
  second: Text,
) -> Bool {
  every one: Value {
    every other: Value {
      rows_of_both(tallies, one, other)
        == records.count(record => record.cell(first) == one and record.cell(second) == other)
    }
  }
}

pub spec fn rows_in_both(tallies: [PairTally], first: ValueSet, second: ValueSet) -> Int {
  tallies.sum(tally => if first.has(tally.first) and second.has(tally.second) {
    tally.rows
  } else {
    0
  })
}

fn firsts(tallies: [PairTally]) -> List<Tally> {
  tallies.map(tally => Tally { value: tally.first, rows: tally.rows })
}

fn seconds(tallies: [PairTally]) -> List<Tally> {
  tallies.map(tally => Tally { value: tally.second, rows: tally.rows })
}

// The same rows, seen by each of the columns. They have `distinct` different pairs of values.
type Cell { first: Bucket, second: Bucket, distinct: Int, tallies: ProofOnly<List<PairTally>> }
  claim @first.rows == @tallies.sum(tally => tally.rows)
  claim every set: ValueSet {
    rows_in(@first.tallies, set)
      == @tallies.sum(tally => if set.has(tally.first) { tally.rows } else { 0 })
  }
  claim every set: ValueSet {
    rows_in(@second.tallies, set)
      == @tallies.sum(tally => if set.has(tally.second) { tally.rows } else { 0 })
  }

fn Cell.of(tallies: [PairTally]) -> Cell {
  claim result.tallies == tallies

  first = bucket.of(bucket.gather(firsts(tallies)))
  spec any_value = value_set.everything()
  prove rows_in(first.tallies, any_value) == first.rows
  Cell {
    first,
    second: bucket.of(bucket.gather(seconds(tallies))),
    distinct: tallies.size,
    tallies: proof_only(tallies),
  }
}

// `heaviest` is for joins, so it leaves out the pairs that have a NULL.
pub type Pair {
  cells: List<Cell>,
  pub readonly heaviest: Int,
  pub readonly tallies: ProofOnly<List<PairTally>>,
}
  claim every first: ValueSet {
    every second: ValueSet {
      @cells.sum(cell => rows_in_both(cell.tallies, first, second))
        == rows_in_both(@tallies, first, second)
    }
  }
  claim @heaviest >= 0
  claim every first: Value {
    every second: Value {
      if first != value.null and second != value.null {
        rows_of_both(@tallies, first, second) <= @heaviest
      }
    }
  }

pub spec fn are_distinct(tallies: [PairTally]) -> Bool {
  tallies.all_distinct(tally => (tally.first, tally.second))
}

proof fn one_tally_each(tallies: [PairTally], first: Value, second: Value) {
  require are_distinct(tallies)

  spec rows = rows_of_both(tallies, first, second)
  claim rows == 0 or any tally in tallies {
    tally.first == first and tally.second == second and tally.rows == rows
  }

  if tallies.size > 0 { one_tally_each(tallies[..tallies.size - 1], first, second) }
}

pub proof fn counts_records(
  joint: Pair,
  records: [Record],
  first: Text,
  second: Text,
  in_first: ValueSet,
  in_second: ValueSet,
) {
  require are_tallies_of(joint.tallies, records, first, second)
  claim rows_in_both(joint.tallies, in_first, in_second)
    == records.count(each => in_first.has(each.cell(first)) and in_second.has(each.cell(second)))

  counting.tallies_add_up(
    joint.tallies,
    tally => (tally.first, tally.second),
    tally => tally.rows,
    records,
    record => (record.cell(first), record.cell(second)),
    both => in_first.has(both.0) and in_second.has(both.1),
  )
}

type Place = alone(Value, Value) | grid(Size, Size)

// The grid's lines are those of a coarse histogram of each column.
pub fn of(tallies: [PairTally], common_pairs: Size, axis: Detail) -> Pair {
  proved require are_distinct(tallies)
  claim result.tallies == tallies

  threshold = histogram.common_threshold(tallies.map(tally => tally.rows), common_pairs)
  across = histogram.of(bucket.gather(firsts(tallies)), axis)
  down = histogram.of(bucket.gather(seconds(tallies)), axis)
  groups = tallies.group_by(tally => place_of(tally, threshold, across, down))
  prove every first: ValueSet {
    every second: ValueSet {
      groups.entry_list().sum(entry => rows_in_both(entry.value, first, second))
        == rows_in_both(tallies, first, second)
    }
  } by {
    sum_by_groups(
      tallies,
      tally => place_of(tally, threshold, across, down),
      groups,
      tally => if first.has(tally.first) and second.has(tally.second) { tally.rows } else { 0 },
    )
  }

  var cells = List<Cell>()
  for _, group in groups {
    invariant every first: ValueSet {
      every second: ValueSet {
        cells.sum(cell => rows_in_both(cell.tallies, first, second))
            + _rest.entry_list().sum(entry => rows_in_both(entry.value, first, second))
          == rows_in_both(tallies, first, second)
      }
    }

    cells.push(Cell.of(group))
  }

  joinable = tallies.filter_map(tally => {
    if tally.first == value.null or tally.second == value.null { none } else { tally.rows }
  })

  prove every first: Value {
    every second: Value {
      if first != value.null and second != value.null {
        rows_of_both(tallies, first, second) <= (joinable.max() else 0)
      }
    }
  } by {
    one_tally_each(tallies, first, second)
  }

  Pair { cells, heaviest: joinable.max() else 0, tallies: proof_only(tallies) }
}

fn place_of(tally: PairTally, threshold: Int, across: Histogram, down: Histogram) -> Place {
  if tally.rows > threshold { return :alone(tally.first, tally.second) }
  :grid(across.place_of(tally.first), down.place_of(tally.second))
}

// The count of the rows that are in both sets, and those for each set by itself.
pub data Joint {
  both: Count,
  first: Count,
  second: Count,
  distinct: F64 = 0.0,  // a guess at how many different pairs of values are in both
  squares: F64 = 0.0,   // and at the sum of the square of each one's rows
}

pub fn Pair.count(self, first: ValueSet, second: ValueSet) -> Joint {
  claim result.both.allows(rows_in_both(@tallies, first, second))

  var joint = Joint { both: count.exactly(0), first: count.exactly(0), second: count.exactly(0) }
  for at, cell in @cells {
    invariant joint.both.allows(@cells[..at].sum(done => rows_in_both(done.tallies, first, second)))

    (in_first, in_second) = (cell.first.count(first), cell.second.count(second))
    in_both = in_first.overlap(in_second, cell.first.rows)
    prove in_both.allows(rows_in_both(cell.tallies, first, second))
    joint.both = joint.both.plus(in_both)
    joint.first = joint.first.plus(in_first)
    joint.second = joint.second.plus(in_second)
    joint.distinct += F64(cell.distinct) * in_both.estimate / F64(cell.first.rows)
    joint.squares += F64(cell.first.rows) * in_both.estimate / F64(cell.distinct)
  }

  joint
}
