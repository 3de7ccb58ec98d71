import ./samples { column, compare, joins }

test "equalities that follow from each other make one class" {
  chain = of(Query { equalities: [joins("2.x", "1.x"), joins("1.y", "0.y"), joins("0.x", "1.x")] })
  expect chain.classes
    == [[column("0.x"), column("1.x"), column("2.x")], [column("0.y"), column("1.y")]]
  expect chain
    == of(Query { equalities: [joins("0.y", "1.y"), joins("0.x", "2.x"), joins("1.x", "0.x")] })
}

test "a condition on one side of a join holds for the other" {
  equalities: List<Equality> = [joins("0.x", "1.x")]
  small = compare("0.x", :less, 3)
  expect of(Query { equalities, conditions: [small] })
    == of(Query { equalities, conditions: [compare("1.x", :less, 3)] })
  expect of(Query { equalities, conditions: [small, compare("1.x", :greater, 5)] }).filter
    == filter.no_rows
}

test "NULL joins nothing, not even itself" {
  asked = Query { equalities: [joins("x", "x")], conditions: [:is_null(column("x"))] }
  expect of(asked) == Plan { filter: filter.no_rows, classes: [] }
}
