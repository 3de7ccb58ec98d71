// Firm bounds on the size of a join. They start from a bound on one input, or on the inputs of one
// class, and add the other inputs one by one. Every start gives a true bound, so the best is kept.
part lemmas/partial_join, lemmas/upper_bound

import big { Nat }
import ./answer { Bounds, larger, smaller, whole }
import ./counting { is_among }
import ./cross_product { Scanned }
import ./join_key { JoinKey }
import ./network { Class, DoubleKey, Network }
import ./row { Record, Row }
import ./value { Value }

pub spec fn true_count(joined: Network) -> Int {
  cross_product.of(joined.scans()).count(row => joined.plan.passes(row))
}

pub fn of(joined: Network) -> Bounds {
  claim true_count(joined) <= result.upper.value()

  Bounds { lower: lower_bound(joined), upper: upper_bound(joined) }
}

// Returns whether each input is at one of these places.
fn marked(joined: Network, places: [Size]) -> List<Bool> {
  claim marks_only(joined, result, places)

  List.filled_by(joined.inputs.size, place => places.has(place))
}

fn waiting(is_added: [Bool]) -> List<Int> {
  claim every place in result { 0 <= place < is_added.size and not is_added[place] }
  claim if result.is_empty() {
    every each in is_added { each }
  }

  List.filled_by(is_added.size, place => place).filter(place => not is_added[place])
}

fn upper_bound(joined: Network) -> Nat {
  claim true_count(joined) <= result.value()

  nothing = marked(joined, [])
  proof no_inputs_give_one_row(joined, nothing)
  var best = upper_from(joined, nothing, whole(1))
  for place, input in joined.inputs {
    invariant true_count(joined) <= best.value()

    start = marked(joined, [place])
    proof one_input_gives_at_most(joined, start, place)
    best = smaller(best, upper_from(joined, start, whole(input.usable)))
  }

  for class in joined.classes {
    invariant true_count(joined) <= best.value()

    start = marked(joined, class.places)
    keys = one_key_each(class)
    proof one_class_gives_at_most(joined, start, class, keys)
    best = smaller(best, upper_from(joined, start, join_key.joined_rows(keys).upper))
  }

  best
}

// Leaving out an equality can only add rows, so one key for each input is enough.
fn one_key_each(class: Class) -> List<JoinKey> {
  claim stand_for(result, class.keys)

  var keys = List<JoinKey>()
  for at, key in class.keys {
    invariant stand_for(keys, class.keys[..at])

    if not class.places[..at].has(class.places[at]) { keys.push(key) }
  }

  keys
}

// Given a bound on the rows that the added inputs join into, returns one on the whole join.
fn upper_from(joined: Network, take is_added: List<Bool>, take rows: Nat) -> Nat {
  proved require is_added.size == joined.inputs.size, useful_rows(joined, is_added) <= rows.value()
  claim true_count(joined) <= result.value()

  loop {
    invariant is_added.size == joined.inputs.size and useful_rows(joined, is_added) <= rows.value()

    matches = most_matches(joined, is_added)
    proof all_results_are_useful(joined, is_added)
    next = waiting(is_added).min_by(place => matches[place]) else return rows
    proof adding_gives_at_most(joined, is_added, next, matches[next])
    rows = rows.mul(whole(matches[next]))
    is_added[next] = true
  }
}

// Once an input has fixed a class's value, another input's key limits how many of its rows can
// match. Returns that limit for each input.
fn most_matches(joined: Network, is_added: [Bool]) -> List<Int> {
  proved require is_added.size == joined.inputs.size
  claim are_limits(joined, is_added, result)

  var matches = joined.inputs.map(input => input.usable)
  prove every place, most in matches { matches_at_most(joined, is_added, place, most) } by {
    usable_is_a_limit(joined, is_added, place)
  }

  is_fixed = joined.classes.map(class => has_added(class, is_added))
  for key in joined.double_keys {
    invariant are_limits(joined, is_added, matches)

    if is_fixed[key.classes.0] and is_fixed[key.classes.1] {
      proof double_key_is_a_limit(joined, is_added, key)
      matches[key.place] = min(matches[key.place], key.heaviest)
    }
  }

  for number, class in joined.classes {
    invariant are_limits(joined, is_added, matches)

    if not is_fixed[number] { continue }
    for at, place in class.places {
      invariant are_limits(joined, is_added, matches)

      proof key_is_a_limit(joined, is_added, class, at)
      matches[place] = min(matches[place], class.keys[at].heaviest)
    }
  }

  matches
}

fn has_added(class: Class, is_added: [Bool]) -> Bool {
  claim result == is_fixed_by(class, is_added)

  class.places.any(place => is_added[place])
}

fn lower_bound(joined: Network) -> Nat {
  // Nothing in the statistics promises that a row passes a condition on several scans, or has two
  // columns that are equal.
  has_inner_equality = joined.classes.any(class => Set.of(class.places).size < class.places.size)
  if has_inner_equality or not joined.crossing.is_empty() { return whole(0) }

  var best = whole(0)
  for place, input in joined.inputs {
    best = larger(best, lower_from(joined, [place], whole(input.rows.lower)))
  }

  for class in joined.classes {
    if is_only_link(joined, class) {
      best = larger(best, lower_from(joined, class.places, lower_of_class(joined, class)))
    }
  }

  best
}

fn is_only_link(joined: Network, class: Class) -> Bool {
  joined.classes.count(other => other.places.count(place => class.places.has(place)) > 1) == 1
}

// Of the rows that a key allows, at most this many fail their input's other conditions.
fn most_removed(joined: Network, class: Class, at: Size) -> Int {
  class.keys[at].rows.upper - joined.inputs[class.places[at]].rows.lower
}

// At worst, each row that a filter removes had the most common value of every other key.
fn lower_of_class(joined: Network, class: Class) -> Nat {
  var rows = join_key.joined_rows(class.keys).lower
  for at in 0..class.keys.size {
    var lost = whole(most_removed(joined, class, at))
    for other, key in class.keys {
      if other != at { lost = lost.mul(whole(key.heaviest)) }
    }

    rows = rows.checked_sub(lost) else return whole(0)
  }

  rows
}

// A class that ties the input of its key `at` to the inputs that have been added.
data Link { class: read Class, at: Size }

// Given that the inputs at `start` join into at least `rows` rows, returns a bound on the whole
// join.
fn lower_from(joined: Network, start: [Size], take rows: Nat) -> Nat {
  var is_added = List.filled_by(joined.inputs.size, place => start.has(place))
  while not rows.is_zero() {
    var links = joined.inputs.map(_ => List<Link>())
    for class in joined.classes {
      if not class.places.any(place => is_added[place]) { continue }
      for at, place in class.places { links[place].push(Link { class, at }) }
    }

    next = waiting(is_added).max_by(place => links[place].size) else break
    matches = match links[next][..] {
      [] => joined.inputs[next].rows.lower
      [link] => fewest_matches(joined, link, is_added)
      else => 0  // The rows that match on one key may never be those that match on another.
    }

    rows = rows.mul(whole(matches))
    is_added[next] = true
  }

  rows
}

// The class's value is one that every added key has, so any of them will do. The one with the
// fewest values asks the least.
fn fewest_matches(joined: Network, link: Link, is_added: [Bool]) -> Int {
  Link { class, at } = link
  added =
    List.filled_by(class.keys.size, other => other).filter(other => is_added[class.places[other]])
  source = added.min_by(other => class.keys[other].distinct) else panic("a link has an added input")
  max(class.keys[at].fewest_matches(class.keys[source]) - most_removed(joined, class, at), 0)
}
