import random { Rng }
import ./condition { Condition }
import ./model { World }
import ./query { Scan }
import ./samples { compare, equals }
import ./value

fn numbers(given: Answer) -> (Int, Int, Int) {
  counts = [given.lower, given.estimate, given.upper].map(n => "{n}".to_int() else panic("too big"))
  (counts[0], counts[1], counts[2])
}

fn random_query(edit rng: Rng) -> Query {
  scans: List<Scan> = [Scan { alias: 0, table_name: samples.pick(edit rng, model.table_names) }]
  columns = model.columns_of(scans)
  conditions =
    List.filled_by(rng.below(3), _ => samples.random_condition(edit rng, columns, model.limit, 3))
  Query { scans, conditions }
}

// Asks several queries of one random world.
fn try_queries(seed: u32, check: fn(edit Rng, World, Query)) {
  var rng = random.new(seed)
  world = model.random_world(edit rng)
  for _ in 0..20 {
    asked = random_query(edit rng)
    check(edit rng, world, asked)
  }
}

fn answer_in(world: World, asked: Query) -> Answer {
  estimate(world.catalog, asked) catch refusal { panic("refused: {refusal}") }
}

test "the true count and the estimate are within the bounds" (seed: u32) {
  try_queries(seed, (_, world, asked) => {
    (lower, guess, upper) = numbers(answer_in(world, asked))
    expect lower <= world.true_count(asked) <= upper
    expect lower <= guess <= upper
  })
}

test "an estimate that names no assumption is the true count" (seed: u32) {
  try_queries(seed, (_, world, asked) => {
    given = answer_in(world, asked)
    if given.assumptions.is_empty() { expect numbers(given).1 == world.true_count(asked) }
  })
}

test "reordering or repeating conditions never changes the answer" (seed: u32) {
  try_queries(seed, (rng, world, asked) => {
    var other = copy asked
    other.conditions.append(asked.conditions.filter(_ => rng.below(2) == 0))
    other.conditions = other.conditions.map(each => samples.rearranged(edit rng, each))
    rng.shuffle(edit other.conditions)
    expect answer_in(world, other) == answer_in(world, asked)
  })
}

test "contradictory ranges give exactly zero rows, whatever else is asked" (seed: u32) {
  try_queries(seed, (rng, world, asked) => {
    on = samples.pick(edit rng, model.columns_of(asked.scans))
    edge = rng.below(model.limit)
    var other = copy asked
    other.conditions.push(:compare(on, :greater, value.of_number(edge)))
    other.conditions.push(:compare(on, :less, value.of_number(edge + 1 - rng.below(3))))
    rng.shuffle(edit other.conditions)
    expect answer_in(world, other) == answer.no_rows()
  })
}

test "alternatives whose ranges contradict each other give exactly zero rows" (seed: u32) {
  var rng = random.new(seed)
  low: Condition =
    :either(:both(compare("a", :less, 2), equals("b", 1)), :both(equals("a", 3), equals("c", 1)))
  high: Condition =
    :either(:both(compare("a", :greater, 3), equals("b", 1)), :both(equals("a", 2), equals("c", 1)))
  asked = Query { scans: [Scan { alias: 0, table_name: "r" }], conditions: [low, high] }
  expect answer_in(model.random_world(edit rng), asked) == answer.no_rows()
}
