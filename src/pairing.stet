// Decides which selected pair counts a test that several of them could.
//
// A test that only comes from a join gives way to the query's own conditions. That's decided at two
// points, which know different things about where a test comes from:
// - `linked_tests` is asked first, and only with links. It says which of a link's columns keep
//   their test for a pair. It goes by `Wide.is_implied`, which asks whether following the links
//   already leaves only rows that pass the test.
// - `by_preference` is asked whenever a scan is counted, and ranks the pairs of the tests that it
//   has. It goes by `Plan.only_joined`, which asks whether the test is no more than the ranges that
//   the joined columns have in their own tables.
//
// Neither can stand in for the other. A written condition is implied, but not only joined, if the
// links just reach rows that pass it. A test is only joined, but not implied, if its column is also
// joined to a narrower one without a link.
import ./condition { Column }
import ./filter { Filter, Test }
import ./scope { Source }
import ./summary { Summary }

// Returns those of the `linked` columns whose tests a pair can count together with another test.
pub fn linked_tests(
  sources: [Source],
  given: Filter,
  linked: [Column],
  implied: [Column],
) -> List<Column> {
  var paired = List<Column>()
  for source in sources {
    var pairs = source.pairs()
    pairs.retain(pair => pair.both().all(column => given.has_test_on(column)))
    if not pairs.any(pair => pair.has_any(linked)) { continue }
    pairs.retain(
      pair => pair.both().all(each => source.summary.is_narrowed_by(given.test_on(each)))
    )

    // A pair with an implied test only counts if the pairs of conditions leave both its columns.
    taken = pairs.filter(pair => not pair.has_any(implied)).flat_map(pair => pair.together())
    left = pairs.filter(pair => not pair.has_any(taken)).flat_map(pair => pair.together())
    paired.extend(taken + left)
  }

  linked.filter(column => paired.has(column))
}

// Returns the positions of the pairs that the tests could use. Those with no test that's only
// joined are first, and those with one that leaves out no rows are last. Ties keep their order.
pub fn by_preference(source: Summary, tests: [Test], only_joined: [Column]) -> List<Int> {
  var ranks = List<(Bool, Int, Int)>()
  for place, selected in source.pairs {
    own: List<read Test> =
      tests.filter_map(test => if selected.has(test.column) { test } else { none })
    if own.size < 2 { continue }
    joins = own.filter(test => only_joined.has(test.column))
    is_idle = not joins.all(test => source.is_narrowed_by(test))
    ranks.push((is_idle, joins.size, place))
  }

  ranks.sorted().map(((_, _, place)) => place)
}
