// Weighs the alternatives that are tied to the rest of a query, since they test a column that's
// joined or that's also tested around them. Each test is weighed among the values that those allow.
import ./assumption { Assumption, note_independence }
import ./column_pair { ColumnPair }
import ./condition { Column }
import ./count
import ./filter { Filter, Test }
import ./join_key { JoinedValues }
import ./matching { Matching }
import ./plan { Plan }
import ./scope { Scope }
import ./selection
import ./value_set { ValueSet }

// Each of a pair's counts costs as much as its sets have ends, and every test may need some. Past
// this product of the two, which is a fraction of a second, the columns are taken as independent.
const max_pair_work = 100_000

// Columns that are equal count as one, and the first of their class is the subject of their tests.
pub type Weigher {
  tables: read Scope,
  simple: read Plan,
  classes: Map<Column, Size>,                 // the position of each joined column's class
  joined: Map<Column, JoinedValues> = Map(),  // by subject
  pairs: List<ColumnPair> = [],
  test_count: Size = 0,  // in all the tied alternatives
}

pub fn Weigher.new(
  tables: Scope,
  simple: Plan,
  matched: Matching,
  tied: [Filter],
  edit assumed: List<Assumption>,
) -> Weigher {
  from tables, simple

  var weigher = Weigher { tables, simple, classes: Map() }
  for number, class in simple.classes {
    for column in class { weigher.classes[column] = number }
  }

  var tests = List<Test>()
  for exclusion in tied { add_tests(exclusion, edit tests) }

  weigher.test_count = tests.size
  for subject, own in tests.group_by(test => weigher.subject_of(test.column)) {
    class = weigher.class_of(subject)
    if class.size == 1 { continue }
    cuts = value_set.cut_by(own.map(test => test.values) + [simple.filter.tested_values(class)])
    weigher.joined[subject] = matched.values_of(tables, class, cuts, edit assumed)
  }

  // Of the pairs for the same subjects, the one whose scan is most like the joined rows is used.
  selected = tables.sources.flat_map(source => source.pairs())
  for _, alike in selected.group_by(
    pair => pair.both().map(column => weigher.subject_of(column)).sorted()
  ) {
    weigher.pairs.push(
      alike.min_by(pair => pair.both().count(column => matched.stand_in(column) != column))
        else panic("a group has pairs")
    )
  }

  weigher
}

fn add_tests(given: Filter, edit tests: List<Test>) {
  tests.extend(given.tests)
  for exclusion in given.exclusions { add_tests(exclusion, edit tests) }
}

fn Weigher.subject_of(self, column: Column) -> Column {
  if @classes.get(column) is some(number) { @simple.classes[number][0] } else { column }
}

fn Weigher.class_of(self, column: Column) -> List<Column> {
  if @classes.get(column) is some(number) { @simple.classes[number] } else { [column] }
}

// The filter's columns, and those that they're joined to.
pub fn Weigher.columns_of(self, given: Filter) -> List<Column> {
  subjects = Set.of(given.columns().map(column => @subject_of(column)))
  subjects.keys().flat_map(subject => @class_of(subject)).sorted()
}

// Guesses the share of the rows that a tied exclusion lets through, of those that are joined and
// pass the plan's tests. It always names something, since the bounds don't follow this guess.
pub fn Weigher.share_left_by(self, exclusion: Filter, edit assumed: List<Assumption>) -> F64 {
  columns = @columns_of(exclusion)
  if columns == @class_of(columns[0]) {
    assumed.push(Assumption { kind: :matching_keys, parts: columns.map(each => [each].list()) })
  }

  1.0 - @share_passing(exclusion, [], edit assumed)
}

// The last of the `known` tests on a subject has the values that the levels around this one allow.
fn Weigher.share_passing(
  self,
  given: Filter,
  known: [read Test],
  edit assumed: List<Assumption>,
) -> F64 {
  Weighed { share: of_tests, narrowed, groups } = @weigh_tests(given.tests, known, edit assumed)
  var share = of_tests, inside: List<read Test> = copy known
  for test in narrowed { inside.push(test) }

  for exclusion in given.exclusions {
    share *= 1.0 - @share_passing(exclusion, inside, edit assumed)
  }

  // An exclusion isn't independent of the tests on its own columns, since it was weighed by them.
  nested = given.exclusions.map(exclusion => @columns_of(exclusion))
  shared = Set.of(nested.flatten())
  others = groups.map(group => group.filter(column => not shared.has(column)))
  if others != groups {
    note_independence(edit assumed, :independent_conditions, groups)
  }

  note_independence(edit assumed, :independent_conditions, others + nested)
  share
}

// The share that some tests let through, the values that they leave each subject, and the groups of
// columns that were taken as independent.
data Weighed { share: F64 = 1.0, narrowed: List<Test> = [], groups: List<List<Column>> = [] }

// The values that a subject may have without some tests and with them, and the share that's left.
data Narrowing { subject: Column, before: ValueSet, after: ValueSet, share: F64 }

fn Weigher.weigh_tests(
  self,
  tests: [Test],
  known: [read Test],
  edit assumed: List<Assumption>,
) -> Weighed {
  var open = List<Narrowing>(), weighed = Weighed {}
  for subject, own in tests.group_by(test => @subject_of(test.column)) {
    before = known.last_where(test => test.column == subject)?.values
      else @simple.filter.tested_values([subject])
    var after = copy before
    for test in own { after = after.intersection(test.values) }

    open.push(Narrowing {
      subject,
      before,
      after,
      share: @share_of(subject, before, after, edit assumed),
    })

    weighed.narrowed.push(Test { column: subject, values: after })
  }

  for pair in @pairs {
    if open.size < 2 { break }
    subjects = pair.both().map(column => @subject_of(column))
    both = subjects.filter_map(subject => open.find_where(each => each.subject == subject))
    if both.size < 2 or both[0] == both[1] { continue }
    if both.sum(at => open[at].before.ends() + open[at].after.ends()) * @test_count
        > max_pair_work {
      continue
    }

    weighed.share *= @share_by_pair(pair, open[both[0]], open[both[1]], edit assumed)
    weighed.groups.push(subjects.flat_map(subject => @class_of(subject)))
    open.retain(each => not subjects.has(each.subject))
  }

  for each in open {
    weighed.share *= each.share
    weighed.groups.push(@class_of(each.subject))
  }

  weighed
}

// It goes by the side with fewer rows, so that `x = 5` and `x != 5` add up.
fn Weigher.share_of(
  self,
  subject: Column,
  before: ValueSet,
  after: ValueSet,
  edit assumed: List<Assumption>,
) -> F64 {
  [all, inside, outside] = [before, after, before.without(after)].map(values => {
    match @joined.get(subject) {
      some(joined) => joined.weight_of(values)
      none => @rows_passing([Test { column: subject, values }], edit assumed)
    }
  }) else panic("there are three")

  smaller = min(count.share(min(inside, outside), all), 1.0)
  if inside <= outside { smaller } else { 1.0 - smaller }
}

// Corrects two shares by how much their columns go together.
fn Weigher.share_by_pair(
  self,
  pair: ColumnPair,
  first: Narrowing,
  second: Narrowing,
  edit assumed: List<Assumption>,
) -> F64 {
  note_independence(edit assumed, :independent_in_cells, pair.apart())
  joined = [first, second].count(each => @joined.has(each.subject))
  if joined == 1 {
    note_independence(edit assumed, :independent_keys, pair.apart())
  }

  before = @affinity(pair, first.before, second.before, edit assumed)
  if before == 0.0 { return 0.0 }
  together = count.share(@affinity(pair, first.after, second.after, edit assumed), before)
  share = min(first.share * second.share * together, 1.0)
  if joined < 2 { return share }

  // Neither share is from the pair's own table, so together they could exceed one of them.
  first_alone = count.share(@affinity(pair, first.after, second.before, edit assumed), before)
  second_alone = count.share(@affinity(pair, first.before, second.after, edit assumed), before)
  min(share, min(first.share * first_alone, second.share * second_alone))
}

// The rows that have both sets, over the product of those that have each.
fn Weigher.affinity(
  self,
  pair: ColumnPair,
  first: ValueSet,
  second: ValueSet,
  edit assumed: List<Assumption>,
) -> F64 {
  tests = [Test { column: pair.first, values: first }, Test { column: pair.second, values: second }]
  apart = @rows_passing(tests[..1], edit assumed) * @rows_passing(tests[1..], edit assumed)
  count.share(@rows_passing(tests, edit assumed), apart)
}

// The tests have to be on one scan.
fn Weigher.rows_passing(self, tests: [Test], edit assumed: List<Assumption>) -> F64 {
  var given = filter.all_rows
  for test in tests {
    given = given.and_also(filter.of_test(test.column, test.values))
  }

  selection.count_rows(@tables.summary_of(tests[0].column), given, edit assumed).estimate
}
