// Counts the rows of one table that pass a filter.
import ./assumption { Assumption, note_independence, note_spread }
import ./column_pair { ColumnPair }
import ./condition { Column }
import ./row { Row }
import ./count { Count }
import ./filter { Filter, Test }
import ./histogram
import ./pair
import ./pairing
import ./summary { SelectedPair, Summary }

// Adds what the estimate assumes to `assumed`. An exact count assumes nothing. `only_joined` has
// the columns whose tests come from a join, and not from a condition.
pub fn count_rows(
  source: Summary,
  given: Filter,
  edit assumed: List<Assumption>,
  only_joined: [Column] = [],
) -> Count {
  claim result.allows(source.records.count(record => given.passes(record.as_row())))

  assumed_before = assumed.size
  tested = count_tests(source, given.tests, only_joined)
  assumed.append(take tested.assumed)
  var passing = tested.rows, parts = take tested.parts
  for at, exclusion in given.exclusions {
    invariant passing.allows(
      source.records.count(record => passes_up_to(given, at, record.as_row()))
    )

    part = count_rows(source, exclusion, edit assumed).complement(source.rows)
    passing = passing.overlap(part, source.rows)
    if part.lower < source.rows { parts.push(exclusion.columns()) }
  }

  note_independence(edit assumed, :independent_conditions, parts)
  if passing.is_exact() { assumed.truncate(assumed_before) }
  passing
}

spec fn passes_up_to(given: Filter, exclusions: Int, row: Row) -> Bool {
  (every test in given.tests { test.passes(row) })
    and every at, exclusion in given.exclusions { at >= exclusions or not exclusion.passes(row) }
}

// The rows that pass some tests. Those are counted in parts of one or two, which are taken as
// independent. `parts` has the columns of those that may leave out rows, and `assumed` has what was
// assumed within each.
data Passing { rows: Count, parts: List<List<Column>> = [], assumed: List<Assumption> = [] }

fn Passing.narrow(edit self, part: Count, take columns: List<Column>, total: Int) {
  @rows = @rows.overlap(part, total)
  if part.lower < total { @parts.push(columns) }
}

spec fn Passing.counts(self, source: Summary, tests: [Test]) -> Bool {
  @rows.allows(source.records.count(record => every test in tests { test.passes(record.as_row()) }))
}

// The estimate goes by the pairs that are preferred. If the operator gave them in another order,
// that may give tighter bounds.
fn count_tests(source: Summary, tests: [Test], only_joined: [Column]) -> Passing {
  claim result.counts(source, tests)

  preferred = pairing.by_preference(source, tests, only_joined)
  var passing = count_in_order(source, tests, preferred)
  if not preferred.is_sorted() {
    as_given = count_in_order(source, tests, preferred.sorted()).rows
    passing.rows = passing.rows.tightened(as_given, passing.rows.estimate)
  }

  passing
}

// Counts two tests together if their columns are a pair. A test can only be in one such part, so
// the pair whose position is first in `order` wins.
fn count_in_order(source: Summary, tests: [Test], order: [Int]) -> Passing {
  claim result.counts(source, tests)

  var passing = Passing { rows: count.exactly(source.rows) }
  var is_counted = List.filled(tests.size, false)
  for place in order {
    invariant passing.rows.allows(
      source.records.count(record => passes_counted(tests, is_counted, record.as_row()))
    )

    selected = source.pairs[place]
    first = tests.find_where(test => test.column.name == selected.first) else continue
    second = tests.find_where(test => test.column.name == selected.second) else continue
    if is_counted[first] or is_counted[second] { continue }
    part = count_pair(source, selected, tests[first], tests[second], edit passing.assumed)
    passing.narrow(part, [tests[first].column, tests[second].column], source.rows)
    is_counted[first] = true
    is_counted[second] = true
  }

  for at, test in tests {
    invariant is_counted.size == tests.size and every i in 0..at { is_counted[i] }
    invariant passing.rows.allows(
      source.records.count(record => passes_counted(tests, is_counted, record.as_row()))
    )

    if is_counted[at] { continue }
    part = count_test(source, test, edit passing.assumed)
    passing.narrow(part, [test.column], source.rows)
    is_counted[at] = true
  }

  passing
}

spec fn passes_counted(tests: [Test], is_counted: [Bool], row: Row) -> Bool {
  every at, test in tests { is_counted.get(at) != true or test.passes(row) }
}

fn count_pair(
  source: Summary,
  selected: SelectedPair,
  first: Test,
  second: Test,
  edit assumed: List<Assumption>,
) -> Count {
  proved require first.column.name == selected.first and second.column.name == selected.second
  proved require selected.describes(source.records)
  claim result.allows(
    source.records.count(record => first.passes(record.as_row()) and second.passes(record.as_row()))
  )

  assumed_before = assumed.size
  in_first = count_test(source, first, edit assumed)
  in_second = count_test(source, second, edit assumed)
  joint = selected.joint.count(first.values, second.values)
  proof pair.counts_records(
    selected.joint, source.records, selected.first, selected.second, first.values, second.values,
  )

  // The pair and the two histograms each bound the same rows.
  spec rows =
    source.records.count(record => first.passes(record.as_row()) and second.passes(record.as_row()))
  prove joint.both.allows(rows)
  prove in_first.lower + in_second.lower - source.rows
    <= rows
    <= min(in_first.upper, in_second.upper)

  // The grid is coarser than the histograms, so it only says how much the columns go together.
  affinity = count.share(joint.both.estimate, joint.first.estimate * joint.second.estimate)
  guess = in_first.estimate * in_second.estimate * affinity
  passing = joint.both.tightened(in_first.overlap(in_second, source.rows), guess)

  // A cell can have many values, even of a column that its histogram counts exactly.
  if in_first.is_exact() and not joint.first.is_exact() { note_spread(edit assumed, first.column) }
  if in_second.is_exact() and not joint.second.is_exact() {
    note_spread(edit assumed, second.column)
  }

  note_independence(edit assumed, :independent_in_cells, [[first.column], [second.column]])
  if passing.is_exact() { assumed.truncate(assumed_before) }
  passing
}

// How many different pairs of values some rows have, and the chance that two have the same one.
pub data Variety { distinct: F64, concentration: F64 }

// Guesses the variety of the rows that pass the filter's tests on a selected pair's columns, which
// may be given in either order.
pub fn variety(
  source: Summary,
  columns: ColumnPair,
  given: Filter,
  edit assumed: List<Assumption>,
) -> Variety {
  selected = source.pairs.first_where(each => each.has(columns.first) and each.has(columns.second))
    else panic("the columns are a selected pair")
  own = selected.columns_in(columns.first.alias)
  (first, second) = (given.test_on(own.first), given.test_on(own.second))
  joint = selected.joint.count(first.values, second.values)
  if not joint.first.is_exact() { note_spread(edit assumed, first.column) }
  if not joint.second.is_exact() { note_spread(edit assumed, second.column) }
  if not joint.both.is_exact() {
    note_independence(edit assumed, :independent_in_cells, own.apart())
  }

  // The histograms can tell a common value from the others in its cell, so their rows set limits.
  rows = count_pair(source, selected, first, second, edit assumed).estimate
  fewest = max(count.share(rows, F64(selected.joint.heaviest)), 1.0)
  Variety {
    distinct: max(min(joint.distinct, rows), fewest),
    concentration: count.share(joint.squares, joint.both.estimate * joint.both.estimate),
  }
}

fn count_test(source: Summary, test: Test, edit assumed: List<Assumption>) -> Count {
  claim result.allows(source.records.count(record => test.passes(record.as_row())))

  passing = source.histogram_of(test.column).count(test.values)
  proof histogram.counts_records(
    source.histogram_of(test.column),
    source.records,
    test.column.name,
    test.values,
  )
  if not passing.is_exact() { note_spread(edit assumed, test.column) }

  passing
}
