import ./fixtures { summary_of }
import ./histogram { Detail }
import ./samples
import ./summary { Resolution }

fn key_of(numbers: [Int], allowed: ValueSet = value_set.not_null()) -> JoinKey {
  resolution = Resolution { column: Detail { common_values: 2, buckets: 7 } }
  source = summary_of("n\n" + numbers.map(n => "{n}\n").join(""), [], resolution) catch e {
    panic("{e}")
  }

  of(source, samples.column("n"), allowed)
}

fn guessed_rows(keys: [JoinKey]) -> F64 {
  var rows = selectivity(keys.map(key => key))
  for key in keys { rows *= key.rows.estimate }

  rows.round()
}

fn ids(start: Int = 0) -> List<Int> { List.filled_by(100, i => start + i) }

test "keys whose values are all known give the true size" {
  keys = [key_of([1, 1, 2, 3]), key_of([1, 2, 2, 2, 9]), key_of([1, 1, 1, 2])]
  expect keys.all(key => key.is_known())
  expect guessed_rows(keys) == 2.0 * 1.0 * 3.0 + 1.0 * 3.0 * 1.0
}

test "each row of a foreign key matches one row of a primary key" {
  foreign = key_of(List.filled_by(1000, i => i * i % 97))
  expect not foreign.is_known()
  expect guessed_rows([key_of(ids()), foreign]) == 1000.0
}

test "only the overlap of two ranges joins" {
  expect guessed_rows([key_of(ids()), key_of(ids(start: 70))]) == 30.0
  expect guessed_rows([key_of(ids()), key_of(ids(start: 100))]) == 0.0
}

test "a common value on both sides multiplies, unless the query rules it out" {
  skewed = ids() + List.filled(99, 5)
  expect guessed_rows([key_of(skewed), key_of(skewed)]) == 100.0 * 100.0 + 99.0

  rest = key_of(skewed, value_set.at_least(value.of_number(6)))
  expect rest.heaviest == 1 and guessed_rows([rest, rest]) == 94.0
}
