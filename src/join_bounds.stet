// Firm bounds on the size of a join. They start from a bound on one input, or on the inputs of one
// class, and add the other inputs one by one. Every start gives a true bound, so the best is kept.
import big { Nat }
import ./answer { Bounds, smaller, whole }
import ./join_key { JoinKey }
import ./network { Class, Network }

pub fn of(joined: Network) -> Bounds {
  is_cross_product = joined.classes.is_empty() and joined.crossing.is_empty()
  var lower = whole(if is_cross_product { 1 } else { 0 })
  for input in joined.inputs { lower = lower.mul(whole(input.rows.lower)) }

  Bounds { lower, upper: upper_bound(joined) }
}

fn upper_bound(joined: Network) -> Nat {
  var best = upper_from(joined, [], whole(1))
  for place, input in joined.inputs {
    best = smaller(best, upper_from(joined, [place], whole(input.usable)))
  }

  for class in joined.classes {
    best = smaller(best, upper_from(joined, class.places, upper_of_class(class)))
  }

  best
}

// Leaving out an equality can only add rows, so one key for each input is enough.
fn upper_of_class(class: Class) -> Nat {
  var keys = List<JoinKey>()
  for at, key in class.keys {
    if at == 0 or class.places[at] != class.places[at - 1] { keys.push(key) }
  }

  join_key.most_joined_rows(keys)
}

// Given that the inputs at `start` join into at most `rows` rows, returns a bound on the whole
// join. Once an input has fixed a class's value, another input's key limits how many of its rows
// can match.
fn upper_from(joined: Network, start: [Size], take rows: Nat) -> Nat {
  var is_added = List.filled_by(joined.inputs.size, place => start.has(place))
  loop {
    var matches = joined.inputs.map(input => input.usable)
    for class in joined.classes {
      if not class.places.any(place => is_added[place]) { continue }
      for at, place in class.places {
        matches[place] = min(matches[place], class.keys[at].heaviest)
      }
    }

    waiting = List.filled_by(is_added.size, place => place).filter(place => not is_added[place])
    next = waiting.min_by(place => matches[place]) else return rows
    rows = rows.mul(whole(matches[next]))
    is_added[next] = true
  }
}
