import random { Rng }
import ./answer
import ./condition { Column, Condition }
import ./fixtures { ask, catalog_of, cube, table_of }
import ./model
import ./plan
import ./query { Equality, Query }
import ./samples { column, compare, equals, joins, pick }
import ./value
import ./value_set

fn has_no_rows(asked: Query) -> Bool {
  plan.of(asked, _ => value_set.everything()).filter == filter.no_rows
}

fn random_alternatives(edit rng: Rng, columns: [Column], size: Size) -> Query {
  var asked = Query {}
  for _ in 0..size {
    sides = List.filled_by(
      2,
      _ => Condition.compare(
        pick(edit rng, columns),
        pick(edit rng, condition.Operator.all),
        value.of_number(rng.below(2)),
      ),
    )

    asked.conditions.push(:either(sides[0], sides[1]))
  }

  while rng.below(2) == 0 {
    asked.equalities.push(Equality {
      left: pick(edit rng, columns),
      right: pick(edit rng, columns),
    })
  }

  asked
}

test "a query of a dozen comparisons has no rows just when no values could pass it" (seed: u32) {
  var rng = random.new(seed)
  columns = ["0.a", "0.b", "1.a"].map(column)
  asked = random_alternatives(edit rng, columns, 6)
  expect has_no_rows(asked) == not model.can_pass(asked, columns, 2)
}

test "a nested query has no rows just when no values could pass it" (seed: u32) {
  var rng = random.new(seed)
  columns = ["0.a", "0.b", "1.a"].map(column)
  asked = Query {
    conditions: List.filled_by(3, _ => samples.random_condition(edit rng, columns, 2, 3)),
    equalities: List.filled(rng.below(2), joins("0.a", "1.a")),
  }

  expect has_no_rows(asked) == not model.can_pass(asked, columns, 2)
}

test "alternatives on other columns don't hide a small contradiction" {
  var asked = Query {}
  for on_x in [compare("x", :less, 3), compare("x", :greater, 5)] {
    for on_y in [compare("y", :less, 3), compare("y", :greater, 5)] {
      asked.conditions.push(:either(on_x, on_y))
    }
  }

  expect has_no_rows(asked)
  for i in 0..8 {
    asked.conditions.push(:either(equals("a{i}", 1), equals("b{i}", 1)))
  }

  expect has_no_rows(asked)
}

// Each seat's column says who sits there, and there's one guest too many.
fn seating(seats: Size) -> Query {
  var asked = Query {}
  for guest in 0..=seats {
    var is_seated = equals("seat0", guest)
    for seat in 1..seats { is_seated = :either(is_seated, equals("seat{seat}", guest)) }

    asked.conditions.push(is_seated)
  }

  asked
}

test "the search gives up on a puzzle that has too many cases" {
  expect has_no_rows(seating(4))
  expect not has_no_rows(seating(12))
}

fn random_part(edit rng: Rng, alias: u8) -> Query {
  columns = List.filled_by(40, i => Column { alias, name: "c{i}" })
  neighbors = columns.chunks(2).map(two => Equality { left: two[0], right: two[1] })
  match rng.below(8) {
    0 => Query { equalities: neighbors }
    1 => Query {
      conditions: [:one_of(columns[0], List.filled_by(1000, i => value.of_number(i * 2)))],
    }
    2 | 3 => Query {
      conditions: neighbors.map(two => Condition.either(:is_null(two.left), :is_null(two.right))),
    }
    else => random_alternatives(edit rng, columns[..4], 12)
  }
}

test "parts that share no columns have no rows just when one has none by itself" (seed: u32) {
  var rng = random.new(seed)
  parts = List.filled_by(3, i => random_part(edit rng, u8(i)))
  whole = Query {
    conditions: parts.flat_map(each => each.conditions),
    equalities: parts.flat_map(each => each.equalities),
  }

  expect has_no_rows(whole) == parts.any(has_no_rows)
}

test "alternatives that each contradict a different join give exactly zero rows" {
  on_a: Condition = :both(compare("0.a", :less, 3), compare("1.a", :greater, 5))
  on_b: Condition = :both(compare("0.b", :less, 3), compare("1.b", :greater, 5))
  expect ask(
    catalog_of([cube()]),
    "cube cube",
    [joins("0.a", "1.a"), joins("0.b", "1.b")],
    [:either(on_a, on_b)],
  ) == answer.no_rows()
}

test "a chain of alternatives that ends in a contradiction gives exactly zero rows" {
  conditions: List<Condition> = [
    compare("a", :less, 3),
    :either(compare("a", :greater, 5), compare("b", :less, 3)),
    :either(compare("b", :greater, 5), compare("c", :less, 3)),
    :either(compare("b", :greater, 5), compare("c", :greater, 5)),
  ]

  expect ask(catalog_of([cube()]), "cube", [], conditions) == answer.no_rows()
}

// The claim on contradictions leaves these out, since a value of the other kind would pass.
test "a range beyond all the values of a column's kind gives exactly zero rows" {
  ends = table_of("t", "number,text", 300, i => "{Int.max_value() - i * 2},\"{"x".repeat(i)}\"")
  beyond = each(
    compare("number", :greater, Int.max_value()),
    Condition.compare(column("text"), :less, value.of_text("")),
  )

  expect ask(catalog_of([ends]), "t", [], [beyond]) == answer.no_rows()
}
