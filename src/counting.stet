// Facts about counting that aren't tied to any of the program's types.

// Tallies that have the right weight for each wanted key have the right total for those keys.
pub proof fn tallies_add_up<T: Exact, R: Exact, K: Exact>(
  tallies: [T],
  key_of_tally: fn(T) -> K,
  weight: fn(T) -> Int,
  rows: [R],
  key_of_row: fn(R) -> K,
  is_wanted: fn(K) -> Bool,
) {
  require every key in tallies.map(key_of_tally) + rows.map(key_of_row) {
    if is_wanted(key) {
      tallies.sum(tally => if identical(key_of_tally(tally), key) { weight(tally) } else { 0 })
        == rows.count(row => identical(key_of_row(row), key))
    }
  }

  claim tallies.sum(tally => if is_wanted(key_of_tally(tally)) { weight(tally) } else { 0 })
    == rows.count(row => is_wanted(key_of_row(row)))

  keys = (tallies.map(key_of_tally) + rows.map(key_of_row)).filter(is_wanted)
  listed_tallies_add_up(tallies, key_of_tally, weight, rows, key_of_row, keys)
  prove every tally in tallies {
    is_among(key_of_tally(tally), keys) == is_wanted(key_of_tally(tally))
  }

  prove every row in rows {
    is_among(key_of_row(row), keys) == is_wanted(key_of_row(row))
  }
}

pub spec fn is_among<T: Exact>(item: T, items: [T]) -> Bool {
  any each in items { identical(each, item) }
}

proof fn listed_tallies_add_up<T: Exact, R: Exact, K: Exact>(
  tallies: [T],
  key_of_tally: fn(T) -> K,
  weight: fn(T) -> Int,
  rows: [R],
  key_of_row: fn(R) -> K,
  keys: [K],
) {
  require every key in keys {
    tallies.sum(tally => if identical(key_of_tally(tally), key) { weight(tally) } else { 0 })
      == rows.count(row => identical(key_of_row(row), key))
  }

  claim tallies.sum(tally => if is_among(key_of_tally(tally), keys) { weight(tally) } else { 0 })
    == rows.count(row => is_among(key_of_row(row), keys))

  if keys.last() is some(last) {
    rest = keys[..keys.size - 1]
    listed_tallies_add_up(tallies, key_of_tally, weight, rows, key_of_row, rest)
    prove every tally in tallies {
      is_among(key_of_tally(tally), keys)
        == (is_among(key_of_tally(tally), rest) or identical(key_of_tally(tally), last))
    }

    prove every row in rows {
      is_among(key_of_row(row), keys)
        == (is_among(key_of_row(row), rest) or identical(key_of_row(row), last))
    }

    tallied =
      tallies.sum(tally => if is_among(key_of_tally(tally), keys) { weight(tally) } else { 0 })
    tallied_before =
      tallies.sum(tally => if is_among(key_of_tally(tally), rest) { weight(tally) } else { 0 })
    counted = rows.count(row => is_among(key_of_row(row), keys))
    counted_before = rows.count(row => is_among(key_of_row(row), rest))
    if is_among(last, rest) {
      prove tallied == tallied_before
      prove counted == counted_before
    } else {
      prove tallied
        == tallied_before + tallies.sum(tally => if identical(key_of_tally(tally), last) {
          weight(tally)
        } else {
          0
        })

      prove counted == counted_before + rows.count(row => identical(key_of_row(row), last))
    }
  }
}

// A total is at least the number of items that count, times the least that one of them adds.
pub proof fn sum_at_least<T: Exact>(
  items: [T],
  term: fn(T) -> Int,
  counts: fn(T) -> Bool,
  least: Int,
) {
  require every item in items {
    term(item) >= if counts(item) { least } else { 0 }
  }

  claim items.sum(term) >= least * items.count(counts)
}

pub proof fn sum_at_most<T: Exact>(
  items: [T],
  term: fn(T) -> Int,
  counts: fn(T) -> Bool,
  most: Int,
) {
  require every item in items {
    term(item) <= if counts(item) { most } else { 0 }
  }

  claim items.sum(term) <= most * items.count(counts)
}

pub proof fn same_terms<T: Exact>(items: [T], first: fn(T) -> Int, second: fn(T) -> Int) {
  require every item in items { first(item) == second(item) }
  claim items.sum(first) == items.sum(second)
}

pub proof fn count_in_any_order<T: Exact>(first: [T], second: [T], counts: fn(T) -> Bool) {
  require is_permutation(first, second)
  claim first.count(counts) == second.count(counts)
}

pub proof fn only_one_counts<T: Exact>(items: [T], counts: fn(T) -> Bool) {
  claim if items.count(counts) <= 1 {
    every i, one in items {
      every j, other in items {
        if counts(one) and counts(other) { i == j }
      }
    }
  }
}

// Whether no item is in the part more often than it's in the whole.
pub spec fn is_within<T: Exact>(part: [T], whole: [T]) -> Bool {
  opaque

  every item in part {
    part.count(each => identical(each, item)) <= whole.count(each => identical(each, item))
  }
}

pub proof fn count_within<T: Exact>(part: [T], whole: [T], counts: fn(T) -> Bool) {
  require is_within(part, whole)
  claim part.count(counts) <= whole.count(counts)

  if part.last() is some(last) {
    if whole.find_where(each => identical(each, last)) is some(at) {
      count_within(part[..part.size - 1], whole.without(at), counts)
    }
  }
}
