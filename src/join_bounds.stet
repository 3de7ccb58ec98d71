// Firm bounds on the size of a join. They start from a bound on one input, or on the inputs of one
// class, and add the other inputs one by one. Every start gives a true bound, so the best is kept.
import big { Nat }
import ./answer { Bounds, larger, smaller, whole }
import ./join_key { JoinKey }
import ./network { Class, Network }

pub fn of(joined: Network) -> Bounds {
  Bounds { lower: lower_bound(joined), upper: upper_bound(joined) }
}

fn upper_bound(joined: Network) -> Nat {
  var best = upper_from(joined, [], whole(1))
  for place, input in joined.inputs {
    best = smaller(best, upper_from(joined, [place], whole(input.usable)))
  }

  for class in joined.classes {
    best = smaller(best, upper_from(joined, class.places, upper_of_class(class)))
  }

  best
}

// Leaving out an equality can only add rows, so one key for each input is enough.
fn upper_of_class(class: Class) -> Nat {
  var keys = List<JoinKey>()
  for at, key in class.keys {
    invariant every each in keys { class.keys.any(other => identical(each, other)) }

    if at == 0 or class.places[at] != class.places[at - 1] { keys.push(key) }
  }

  join_key.joined_rows(keys).upper
}

// Given that the inputs at `start` join into at most `rows` rows, returns a bound on the whole
// join. Once an input has fixed a class's value, another input's key limits how many of its rows
// can match.
fn upper_from(joined: Network, start: [Size], take rows: Nat) -> Nat {
  var is_added = List.filled_by(joined.inputs.size, place => start.has(place))
  loop {
    var matches = joined.inputs.map(input => input.usable)
    is_fixed = joined.classes.map(class => class.places.any(place => is_added[place]))
    for key in joined.double_keys {
      if is_fixed[key.classes.0] and is_fixed[key.classes.1] {
        matches[key.place] = min(matches[key.place], key.heaviest)
      }
    }

    for number, class in joined.classes {
      if not is_fixed[number] { continue }
      for at, place in class.places {
        matches[place] = min(matches[place], class.keys[at].heaviest)
      }
    }

    next = waiting(is_added).min_by(place => matches[place]) else return rows
    rows = rows.mul(whole(matches[next]))
    is_added[next] = true
  }
}

fn waiting(is_added: [Bool]) -> List<Int> {
  List.filled_by(is_added.size, place => place).filter(place => not is_added[place])
}

fn lower_bound(joined: Network) -> Nat {
  // Nothing in the statistics promises that a row passes a condition on several scans, or has two
  // columns that are equal.
  has_inner_equality = joined.classes.any(class => Set.of(class.places).size < class.places.size)
  if has_inner_equality or not joined.crossing.is_empty() { return whole(0) }

  var best = whole(0)
  for place, input in joined.inputs {
    best = larger(best, lower_from(joined, [place], whole(input.rows.lower)))
  }

  for class in joined.classes {
    if is_only_link(joined, class) {
      best = larger(best, lower_from(joined, class.places, lower_of_class(joined, class)))
    }
  }

  best
}

fn is_only_link(joined: Network, class: Class) -> Bool {
  joined.classes.count(other => other.places.count(place => class.places.has(place)) > 1) == 1
}

// Of the rows that a key allows, at most this many fail their input's other conditions.
fn most_removed(joined: Network, class: Class, at: Size) -> Int {
  class.keys[at].rows.upper - joined.inputs[class.places[at]].rows.lower
}

// At worst, each row that a filter removes had the most common value of every other key.
fn lower_of_class(joined: Network, class: Class) -> Nat {
  var rows = join_key.joined_rows(class.keys).lower
  for at in 0..class.keys.size {
    var lost = whole(most_removed(joined, class, at))
    for other, key in class.keys {
      if other != at { lost = lost.mul(whole(key.heaviest)) }
    }

    rows = rows.checked_sub(lost) else return whole(0)
  }

  rows
}

// A class that ties the input of its key `at` to the inputs that have been added.
data Link { class: read Class, at: Size }

// Given that the inputs at `start` join into at least `rows` rows, returns a bound on the whole
// join.
fn lower_from(joined: Network, start: [Size], take rows: Nat) -> Nat {
  var is_added = List.filled_by(joined.inputs.size, place => start.has(place))
  while not rows.is_zero() {
    var links = joined.inputs.map(_ => List<Link>())
    for class in joined.classes {
      if not class.places.any(place => is_added[place]) { continue }
      for at, place in class.places { links[place].push(Link { class, at }) }
    }

    next = waiting(is_added).max_by(place => links[place].size) else break
    matches = match links[next][..] {
      [] => joined.inputs[next].rows.lower
      [link] => fewest_matches(joined, link, is_added)
      else => 0  // The rows that match on one key may never be those that match on another.
    }

    rows = rows.mul(whole(matches))
    is_added[next] = true
  }

  rows
}

// The class's value is one that every added key has, so any of them will do. The one with the
// fewest values asks the least.
fn fewest_matches(joined: Network, link: Link, is_added: [Bool]) -> Int {
  Link { class, at } = link
  added =
    List.filled_by(class.keys.size, other => other).filter(other => is_added[class.places[other]])
  source = added.min_by(other => class.keys[other].distinct) else panic("a link has an added input")
  max(class.keys[at].fewest_matches(class.keys[source]) - most_removed(joined, class, at), 0)
}
