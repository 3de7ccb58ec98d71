// Shorthand for conditions, and random ones, for the tests of several modules.
import random { Rng }
import ./assumption { Assumption }
import ./condition { Column, Condition, Operator }
import ./query { Equality }
import ./value

// "2.b" is column b of alias 2, and "b" is short for "0.b".
pub fn column(spelled: Str) -> Column {
  match spelled.cut('.') {
    (alias, some(name)) => Column { alias: alias[0] - '0', name }
    (name, none) => Column { alias: 0, name }
  }
}

pub fn compare(spelled: Str, operator: Operator, number: Int) -> Condition {
  :compare(column(spelled), operator, value.of_number(number))
}

pub fn equals(spelled: Str, number: Int) -> Condition { compare(spelled, :equal, number) }

pub fn joins(left: Str, right: Str) -> Equality {
  Equality { left: column(left), right: column(right) }
}

// Each part is the columns' names, with spaces between them.
pub fn assumption_of(kind: assumption.Kind, parts: [Str]) -> Assumption {
  Assumption { kind, parts: parts.map(part => part.words().map(column)) }
}

pub fn pick<T: Copy>(edit rng: Rng, choices: [T]) -> T { choices[rng.below(choices.size)] }

// Its numbers are from -1 to `limit`.
pub fn random_condition(edit rng: Rng, columns: [Column], limit: Size, depth: Size) -> Condition {
  if depth > 0 and rng.below(4) > 0 {
    left = random_condition(edit rng, columns, limit, depth - 1)
    right = random_condition(edit rng, columns, limit, depth - 1)
    return pick<Condition>(edit rng, [:both(left, right), :either(left, right), :negation(left)])
  }

  chosen = pick(edit rng, columns)
  match rng.below(8) {
    0 => :is_null(chosen)
    1 => :one_of(
      chosen,
      List.filled_by(rng.below(4), _ => value.of_number(rng.below(limit + 2) - 1)),
    )
    else =>
      :compare(chosen, pick(edit rng, Operator.all), value.of_number(rng.below(limit + 2) - 1))
  }
}

// Swaps, regroups and repeats the parts of a condition, at every level.
pub fn rearranged(edit rng: Rng, written: Condition) -> Condition {
  changed: Condition = match written {
    :both(:both(a, b), c) if rng.below(2) == 0 => rearranged(edit rng, :both(b, :both(c, a)))
    :either(:either(a, b), c) if rng.below(2) == 0 =>
      rearranged(edit rng, :either(b, :either(c, a)))
    :both(a, b) if rng.below(4) == 0 => :both(:both(rearranged(edit rng, a), b), a)
    :either(a, b) if rng.below(4) == 0 => :either(:either(rearranged(edit rng, a), b), a)
    :both(a, b) => :both(rearranged(edit rng, b), rearranged(edit rng, a))
    :either(a, b) => :either(rearranged(edit rng, b), rearranged(edit rng, a))
    :negation(inner) => :negation(rearranged(edit rng, inner))
    :one_of(on, literals) => :one_of(on, literals.reversed() + literals)
    :compare(_, _, _) | :is_null(_) => written
  }

  match rng.below(8) {
    0 => :both(changed, written)
    1 => :either(written, changed)
    else => changed
  }
}
