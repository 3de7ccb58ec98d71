// A condition as the planner wrote it, and what it means.
import ./row { Row, cell }
import ./value { Value }

// A column of the scan that has this alias.
pub data Column { alias: u8, name: Text }
Column is Ordered

pub type Operator = equal | not_equal | less | at_most | greater | at_least

pub type Literal = Value where it != value.null

pub type Condition =
  | compare(Column, Operator, Literal)
  | one_of(Column, List<Literal>)
  | is_null(Column)
  | negation(Condition)
  | both(Condition, Condition)
  | either(Condition, Condition)

pub type Truth = yes | no | unknown

spec fn truth_of(is_true: Bool) -> Truth {
  if is_true { :yes } else { :no }
}

pub spec fn compares(left: Value, operator: Operator, right: Value) -> Bool {
  match operator {
    :equal => left == right
    :not_equal => left != right
    :less => left < right
    :at_most => left <= right
    :greater => left > right
    :at_least => left >= right
  }
}

// SQL's three-valued logic.
pub spec fn Condition.truth(self, row: Row) -> Truth {
  match self {
    :compare(column, operator, literal) => {
      if cell(row, column) == value.null { return :unknown }
      truth_of(compares(cell(row, column), operator, literal))
    }
    :one_of(column, literals) => {
      if cell(row, column) == value.null and not literals.is_empty() { return :unknown }
      truth_of(any literal in literals { literal == cell(row, column) })
    }
    :is_null(column) => truth_of(cell(row, column) == value.null)
    :negation(inner) => match inner.truth(row) {
      :yes => :no
      :no => :yes
      :unknown => :unknown
    }
    :both(left, right) => match (left.truth(row), right.truth(row)) {
      (:no, _) | (_, :no) => :no
      (:yes, :yes) => :yes
      else => :unknown
    }
    :either(left, right) => match (left.truth(row), right.truth(row)) {
      (:yes, _) | (_, :yes) => :yes
      (:no, :no) => :no
      else => :unknown
    }
  }
}
