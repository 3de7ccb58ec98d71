import tasks
import ./condition { Condition }
import ./query { Equality }
import ./samples { column, compare, joins }

fn plan_of(asked: Query) -> Plan { of(asked, _ => value_set.everything()) }

test "equalities that follow from each other make one class" {
  chain =
    plan_of(Query { equalities: [joins("2.x", "1.x"), joins("1.y", "0.y"), joins("0.x", "1.x")] })
  expect chain.classes
    == [[column("0.x"), column("1.x"), column("2.x")], [column("0.y"), column("1.y")]]
  expect chain == plan_of(Query {
    equalities: [joins("0.y", "1.y"), joins("0.x", "2.x"), joins("1.x", "0.x")],
  })
}

test "a condition on one side of a join holds for the other" {
  equalities: List<Equality> = [joins("0.x", "1.x")]
  small = compare("0.x", :less, 3)
  expect plan_of(Query { equalities, conditions: [small] })
    == plan_of(Query { equalities, conditions: [compare("1.x", :less, 3)] })
  expect plan_of(Query { equalities, conditions: [small, compare("1.x", :greater, 5)] }).filter
    == filter.no_rows
}

test "NULL joins nothing, not even itself" {
  asked = Query { equalities: [joins("x", "x")], conditions: [:is_null(column("x"))] }
  expect plan_of(asked) == Plan { filter: filter.no_rows, classes: [] }
}

test "a key is limited to the range of the keys that it's joined to" {
  asked = Query { equalities: [joins("0.x", "1.x")] }
  limited = of(asked, key => value_set.at_least(value.of_number(key.alias * 5)))
  written = plan_of(Query { ..asked, conditions: [compare("0.x", :at_least, 5)] })
  expect (limited.filter, limited.classes) == (written.filter, written.classes)
  expect limited.only_joined == [column("0.x"), column("1.x")] and written.only_joined.is_empty()
}

test "a long list on a key of many scans isn't copied for each level of a deep condition" {
  var deep = compare("y", :less, 5)
  for level in 0..100 {
    deep = :either(compare("a{level}", :less, 5), :both(compare("b{level}", :less, 5), deep))
  }

  asked = Query {
    equalities: List.filled_by(31, i => {
      Equality { left: column("x"), right: Column { alias: u8(i + 1), name: "x" } }
    }),
    conditions: [:one_of(column("x"), List.filled_by(1000, i => value.of_number(i * 2))), deep],
  }

  limits = tasks.Limits { memory: 32 << 20 }
  expect tasks.isolated(limits, () => plan_of(asked).filter.tests.size) == 32
}
