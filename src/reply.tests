import ./answer { Bounds, whole }
import ./condition { Column }

test "assumptions that don't fit are left out whole, but still counted" {
  assumed = List.filled_by(100, i => {
    Assumption { kind: :even_spread, parts: [[Column { alias: u8(i), name: "x".repeat(994) }]] }
  })

  bytes = of_answer(0, answer.of(Bounds { lower: whole(0), upper: whole(9) }, 5.0, assumed))
  expect bytes[8..14] == [1, 5, 0, 1, 9, 100]
  expect bytes.size == 14 + 16 * 1000
}

test "a raised reply says so first, and still fits" {
  (lengths, size) = each(([8000, 8356], 16_384), ([8000, 8357], 8022))
  assumed = lengths.map(length => {
    Assumption { kind: :even_spread, parts: [[Column { alias: 0, name: "x".repeat(length) }]] }
  })

  given = answer.of(Bounds { lower: whole(0), upper: whole(9) }, 5.0, assumed)
  bytes = of_answer(0, given.raised_to(7))
  expect bytes[8..17] == [1, 7, 0, 1, 9, 3, 6, 0, 2]
  expect bytes.size == size
}

test "each kind of assumption has its own code, and spells out its parts" {
  kinds: List<assumption.Kind> = [
    :independent_conditions,
    :even_spread,
    :independent_in_cells,
    :independent_keys,
    :matching_keys,
  ]
  (x, yz) = (Column { alias: 200, name: "x" }, Column { alias: 7, name: "yz" })
  for at, kind in kinds {
    given = answer.of(Bounds { lower: whole(0), upper: whole(9) }, 5.0, [
      Assumption { kind, parts: [[x, yz], [yz]] },
    ])
    expect of_answer(0, given)[13..]
      == [1, u8(at + 1), 2, 2, 200, 1, 'x', 7, 2, 'y', 'z', 1, 7, 2, 'y', 'z']
  }
}
