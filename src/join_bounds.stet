// Firm bounds on the size of a join. They start from a bound on one input, or on the inputs of one
// class, and add the other inputs one by one. Every start gives a true bound, so the best is kept.
part lemmas/partial_join, lemmas/upper_bound, lemmas/lower_bound

import big { Nat }
import ./answer { Bounds, larger, smaller, whole }
import ./counting { is_among }
import ./cross_product { Scanned }
import ./join_key { JoinKey, KeyColumn }
import ./network { Class, DoubleKey, Input, Network }
import ./row { Record, Row }
import ./value { Value }

pub spec fn true_count(joined: Network) -> Int {
  cross_product.of(joined.scans()).count(row => joined.plan.passes(row))
}

pub fn of(joined: Network) -> Bounds {
  claim result.allows(true_count(joined))

  Bounds { lower: lower_bound(joined), upper: upper_bound(joined) }
}

// Returns whether each input is at one of these places.
fn marked(joined: Network, places: [Size]) -> List<Bool> {
  claim marks_only(joined, result, places)

  List.filled_by(joined.inputs.size, place => places.has(place))
}

fn waiting(is_added: [Bool]) -> List<Int> {
  claim every place in result { 0 <= place < is_added.size and not is_added[place] }
  claim if result.is_empty() {
    every each in is_added { each }
  }

  List.filled_by(is_added.size, place => place).filter(place => not is_added[place])
}

fn upper_bound(joined: Network) -> Nat {
  claim true_count(joined) <= result.value()

  nothing = marked(joined, [])
  proof no_inputs_give_one_row(joined, nothing)
  var best = upper_from(joined, nothing, whole(1))
  for place, input in joined.inputs {
    start = marked(joined, [place])
    proof one_input_gives_at_most(joined, start, place)
    best = smaller(best, upper_from(joined, start, whole(input.usable)))
  }

  for class in joined.classes {
    invariant true_count(joined) <= best.value()

    start = marked(joined, class.places)
    keys = one_key_each(class)
    proof one_class_gives_at_most(joined, start, class, keys)
    best = smaller(best, upper_from(joined, start, join_key.joined_rows(keys).upper))
  }

  best
}

// Leaving out an equality can only add rows, so one key for each input is enough.
fn one_key_each(class: Class) -> List<JoinKey> {
  claim stand_for(result, class.keys)

  var keys = List<JoinKey>()
  for at, key in class.keys {
    invariant stand_for(keys, class.keys[..at])

    if not class.places[..at].has(class.places[at]) { keys.push(key) }
  }

  keys
}

// Given a bound on the rows that the added inputs join into, returns one on the whole join.
fn upper_from(joined: Network, take is_added: List<Bool>, take rows: Nat) -> Nat {
  proved require is_added.size == joined.inputs.size, useful_rows(joined, is_added) <= rows.value()
  claim true_count(joined) <= result.value()

  loop {
    invariant is_added.size == joined.inputs.size and useful_rows(joined, is_added) <= rows.value()

    matches = most_matches(joined, is_added)
    proof all_results_are_useful(joined, is_added)
    next = waiting(is_added).min_by(place => matches[place]) else return rows
    proof adding_gives_at_most(joined, is_added, next, matches[next])
    rows = rows.mul(whole(matches[next]))
    is_added[next] = true
  }
}

// Once an input has fixed a class's value, another input's key limits how many of its rows can
// match. Returns that limit for each input.
fn most_matches(joined: Network, is_added: [Bool]) -> List<Int> {
  proved require is_added.size == joined.inputs.size
  claim are_limits(joined, is_added, result)

  var matches = joined.inputs.map(input => input.usable)
  prove every place, most in matches { matches_at_most(joined, is_added, place, most) }

  is_fixed = joined.classes.map(class => has_added(class, is_added))
  for key in joined.double_keys {
    if is_fixed[key.classes.0] and is_fixed[key.classes.1] {
      proof double_key_is_a_limit(joined, is_added, key)
      matches[key.place] = min(matches[key.place], key.heaviest)
    }
  }

  for number, class in joined.classes {
    if not is_fixed[number] { continue }
    for at, place in class.places {
      proof key_is_a_limit(joined, is_added, class, at)
      matches[place] = min(matches[place], class.keys[at].heaviest)
    }
  }

  matches
}

fn has_added(class: Class, is_added: [Bool]) -> Bool {
  claim result == is_fixed_by(class, is_added)

  class.places.any(place => is_added[place])
}

fn lower_bound(joined: Network) -> Nat {
  claim result.value() <= true_count(joined)

  // Nothing in the statistics promises that a row passes a condition on several scans, or has two
  // columns that are equal.
  if joined.classes.any(has_inner_equality) or not joined.crossing.is_empty() { return whole(0) }

  var best = whole(0)
  for place, input in joined.inputs {
    start = marked(joined, [place])
    proof one_input_gives_at_least(joined, start, place)
    best = larger(best, lower_from(joined, start, whole(input.rows.lower)))
  }

  for number, class in joined.classes {
    if not is_only_join(joined, class) { continue }
    start = marked(joined, class.places)
    proof one_class_gives_at_least(joined, start, number)
    best = larger(best, lower_from(joined, start, lower_of_class(joined, class)))
  }

  best
}

fn has_inner_equality(class: Class) -> Bool {
  claim result or class.places.all_distinct(place => place)

  any at, place in class.places { class.places[..at].has(place) }
}

// Whether no other class joins two of its inputs.
fn is_only_join(joined: Network, class: Class) -> Bool {
  joined.classes.count(other => joins_two_of(other, class)) == 1
}

fn joins_two_of(other: Class, class: Class) -> Bool {
  other.places.count(place => class.places.has(place)) > 1
}

// Of the rows that a key allows, at most this many fail their input's other conditions.
fn most_removed(joined: Network, class: Class, at: Size) -> Int {
  proved require class.describes(joined.inputs), at < class.keys.size
  claim removed_rows(class.keys[at].column, joined.inputs[class.places[at]]) <= result

  class.keys[at].rows.upper - joined.inputs[class.places[at]].rows.lower
}

// At worst, each row that a filter removes had the most common value of every other key.
fn lower_of_class(joined: Network, class: Class) -> Nat {
  proved require class.describes(joined.inputs), class.places.all_distinct(place => place)
  claim result.value() <= kept_matches(joined, class, class.keys.size)

  var rows = join_key.joined_rows(class.keys).lower
  for at in 0..class.keys.size {
    invariant rows.value() <= kept_matches(joined, class, at)

    removed = most_removed(joined, class, at)
    partners = join_key.most_partners(class.keys, at)
    proof filter_loses_at_most(joined, class, at, removed, partners)
    rows = rows.checked_sub(partners.mul(whole(removed))) else return whole(0)
  }

  rows
}

// Given a bound on the rows that the added inputs join into, returns one on the whole join.
fn lower_from(joined: Network, take is_added: List<Bool>, take rows: Nat) -> Nat {
  proved require only_equates_scans(joined)
  proved require is_added.size == joined.inputs.size, rows.value() <= fitting_rows(joined, is_added)
  claim result.value() <= true_count(joined)

  while not rows.is_zero() {
    invariant is_added.size == joined.inputs.size and rows.value() <= fitting_rows(joined, is_added)

    attachments = find_attachments(joined, is_added)
    proof all_that_fit_are_results(joined, is_added)
    next = waiting(is_added).max_by(place => attachments[place].size) else break
    matches = fewest_matches(joined, is_added, next, attachments[next])
    proof adding_gives_at_least(joined, is_added, next, matches)
    rows = rows.mul(whole(matches))
    is_added[next] = true
  }

  rows
}

// A class that joins the input of its key `at` to the inputs that have been added.
data Attachment { class: Size, at: Size }

// Returns each input's attachments.
fn find_attachments(joined: Network, is_added: [Bool]) -> List<List<Attachment>> {
  claim result.size == joined.inputs.size
  claim every place, own in result {
    every attachment: Attachment {
      own.has(attachment) == attachment.attaches(joined, is_added, place)
    }
  }

  var attachments = joined.inputs.map(_ => List<Attachment>())
  for number, class in joined.classes {
    if not has_added(class, is_added) { continue }
    for at, place in class.places {
      invariant are_attachments_before(joined, is_added, attachments, number, at)

      attachments[place].push(Attachment { class: number, at })
    }
  }

  attachments
}

// Each row of the added inputs matches at least this many rows of the input at this place.
fn fewest_matches(
  joined: Network,
  is_added: [Bool],
  place: Size,
  attachments: [Attachment],
) -> Int {
  proved require place < joined.inputs.size, is_added.size == joined.inputs.size
  proved require every attachment: Attachment {
    attachments.has(attachment) == attachment.attaches(joined, is_added, place)
  }

  claim matches_at_least(joined, is_added, place, result)

  if attachments.is_empty() {
    proof all_match_if_unattached(joined, is_added, place)
    return joined.inputs[place].rows.lower
  }

  // The rows that match on one key may never be those that match on another.
  [attachment] = attachments else return 0

  // The class's value is one that every added key has, so any of them will do. The one with the
  // fewest values asks the least.
  prove attachment.attaches(joined, is_added, place)
  class = joined.classes[attachment.class]
  added =
    List.filled_by(class.keys.size, other => other).filter(other => is_added[class.places[other]])
  source = added.min_by(other => class.keys[other].formless_distinct)
    else panic("an attachment has an added input")
  fewest = class.keys[attachment.at].fewest_matches(class.keys[source])
  removed = most_removed(joined, class, attachment.at)
  proof some_match_by_one_attachment(joined, is_added, place, attachment, source, fewest, removed)
  max(fewest - removed, 0)
}
