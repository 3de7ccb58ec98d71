import ./answer { Bounds, whole }
import ./condition { Column }

test "assumptions that don't fit are left out whole, but still counted" {
  assumed = List.filled_by(100, i => {
    Assumption { kind: :even_spread, parts: [[Column { alias: u8(i), name: "x".repeat(994) }]] }
  })

  bytes = of_answer(0, answer.of(Bounds { lower: whole(0), upper: whole(9) }, 5.0, assumed))
  expect bytes[8..14] == [1, 5, 0, 1, 9, 100]
  expect bytes.size == 14 + 16 * 1000
}
