// A condition as the planner wrote it, and what it means.
import ./row { Row, cell, with_only }
import ./value { Value }

// A column of the scan that has this alias.
pub data Column { alias: u8, name: Text }
Column is Ordered

pub type Operator = equal | not_equal | less | at_most | greater | at_least

pub type Literal = Value where it != value.null

pub type Condition =
  | compare(Column, Operator, Literal)
  | one_of(Column, List<Literal>)
  | is_null(Column)
  | negation(Condition)
  | both(Condition, Condition)
  | either(Condition, Condition)

pub type Truth = yes | no | unknown

spec fn truth_of(is_true: Bool) -> Truth {
  if is_true { :yes } else { :no }
}

pub spec fn compares(left: Value, operator: Operator, right: Value) -> Bool {
  match operator {
    :equal => left == right
    :not_equal => left != right
    :less => left < right
    :at_most => left <= right
    :greater => left > right
    :at_least => left >= right
  }
}

// SQL's three-valued logic.
pub spec fn Condition.truth(self, row: Row) -> Truth {
  match self {
    :compare(column, operator, literal) => {
      if cell(row, column) == value.null { return :unknown }
      truth_of(compares(cell(row, column), operator, literal))
    }
    :one_of(column, literals) => {
      if cell(row, column) == value.null and not literals.is_empty() { return :unknown }
      truth_of(any literal in literals { literal == cell(row, column) })
    }
    :is_null(column) => truth_of(cell(row, column) == value.null)
    :negation(inner) => match inner.truth(row) {
      :yes => :no
      :no => :yes
      :unknown => :unknown
    }
    :both(left, right) => match (left.truth(row), right.truth(row)) {
      (:no, _) | (_, :no) => :no
      (:yes, :yes) => :yes
      else => :unknown
    }
    :either(left, right) => match (left.truth(row), right.truth(row)) {
      (:yes, _) | (_, :yes) => :yes
      (:no, :no) => :no
      else => :unknown
    }
  }
}

pub spec fn Condition.is_only_about(self, column: Column) -> Bool {
  match self {
    :compare(own, _, _) | :one_of(own, _) | :is_null(own) => own == column
    :negation(inner) => inner.is_only_about(column)
    :both(left, right) | :either(left, right) =>
      left.is_only_about(column) and right.is_only_about(column)
  }
}

// Whether a part that's only about the column keeps the whole from having the wanted truth, when
// the column has this value.
pub spec fn Condition.rules_out(self, column: Column, item: Value, wanted: Bool) -> Bool {
  if @is_only_about(column) { return @truth(with_only(column, item)) != truth_of(wanted) }
  match self {
    :negation(inner) => inner.rules_out(column, item, not wanted)
    :both(left, right) | :either(left, right) => (self is :both(_, _)) == wanted
      and (left.rules_out(column, item, wanted) or right.rules_out(column, item, wanted))
    else => false
  }
}

// Whether one step turns it into the other. A step swaps, regroups or repeats parts at any depth,
// or the items of a list. Any reordering or repetition is some number of steps, forward or back.
pub spec fn Condition.rearranges_to(self, other: Condition) -> Bool {
  if self == other { return true }
  if other is :both(a, b) | :either(a, b) and a == self and b == self { return true }
  match (self, other) {
    (:both(:both(a, b), c), :both(x, :both(y, z))) if (a, b, c) == (x, y, z) => true
    (:either(:either(a, b), c), :either(x, :either(y, z))) if (a, b, c) == (x, y, z) => true
    (:both(a, b), :both(x, y)) | (:either(a, b), :either(x, y)) =>
      (a.rearranges_to(x) and b.rearranges_to(y)) or (a == y and b == x)
    (:negation(a), :negation(x)) => a.rearranges_to(x)
    (:one_of(column, items), :one_of(other_column, other_items)) => column == other_column
      and items.all(x => other_items.has(x))
      and other_items.all(x => items.has(x))
    else => false
  }
}

// Whether the part is this condition, or one of those that its "and"s connect, give or take a step.
pub spec fn Condition.includes(self, part: Condition) -> Bool {
  @rearranges_to(part)
    or part.rearranges_to(self)
    or (self is :both(left, right) and (left.includes(part) or right.includes(part)))
}

// Whether the list includes it, either whole or as the sides of its "and"s.
pub spec fn Condition.is_among(self, conditions: [Condition]) -> Bool {
  (any each in conditions { each.includes(self) })
    or (self is :both(left, right) and left.is_among(conditions) and right.is_among(conditions))
}
