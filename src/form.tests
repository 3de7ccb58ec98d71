fn form_of(texts: [Str]) -> Form? { of(texts.map(text => text.bytes)) }

fn clock(separator: u8, places: Digits, ending: Str) -> Form {
  :time(separator, places, ending.bytes)
}

test "texts have a form if all are dates, times that are spelled alike, or codes" {
  expect form_of(["2020-02-28", "2020-02-29"]) == :date
  expect form_of(["2020-03-09 14:00:00", "2021-01-01 00:00:01"]) == clock(' ', 0, "")
  expect form_of(["2020-03-09T14:00:00Z", "2021-01-01T00:00:01Z"]) == clock('T', 0, "Z")
  expect form_of(["2020-03-09T14:00:00.000Z", "2021-01-01T00:00:00.000Z"]) == clock('T', 0, ".000Z")
  expect form_of(["2020-03-09 14:00:00.250", "2021-01-01 00:00:01.500"]) == clock(' ', 2, "0")
  expect form_of(["C004310", "C100000"]) == :code(1, 6)
  expect form_of(["00731", "99999"]) == :code(0, 5)
  expect form_of(["77000000000000000000", "77999999999999999999"]) == :code(2, 18)
}

test "other texts have no form" {
  expect form_of(["2021-02-29", "2021-03-01"]) is none
  expect form_of(["2020-03-09", "2020-03-09 14:00:00"]) is none
  expect form_of(["C1", each("C10", "C", "Cx", "D1", "")]) is none
  expect form_of(["0000000000000000000", "1000000000000000000"]) is none
  expect form_of(["", "a"]) is none
}

fn count(found: Form, low: Str, end: Str) -> Int {
  Int(found.first_from(end) - found.first_from(low))
}

test count {
  :date, "2021-12-31", "2022-01-02"                   => 2
  :date, "2020-02", "2020-03"                         => 29
  :date, "1900-02", "1900-03"                         => 28
  :date, "2021-02-22", "2021-02-31"                   => 7
  :date, "2021-02-29", "2021-03"                      => 0
  :date, "2020-03-09 00:00:00", "2020-03-10T"         => 1
  :date, "", "z"                                      => 3_652_425
  clock(' ', 0, ""), "2020-03-09", "2020-03-10"       => 86_400
  clock(' ', 0, ""), "2020-03-09T00", "2020-03-09T12" => 0
  clock('T', 0, "Z"), "2020-03-09T23:59:58", "2020-03-09T23:59:58Z" => 0
  clock('T', 0, "Z"), "2020-03-09T23:59:58", "2020-03-09T24" => 2
  clock('T', 3, "Z"), "2020-03-09T23:59:59.25", "2020-03-10" => 750
  clock('T', 18, ""), "9999-12-31T23:59:59", "z"      => 1_000_000_000_000_000_000
  :code(1, 6), "C00431", "C0044"                      => 90
  :code(0, 18), "", "z"                               => 1_000_000_000_000_000_000
}

// Each has a form, and a run of its texts that has no gaps.
fn runs() -> List<(Form, List<Text>)> {
  days = (time.Date { year: 2019, month: 12, day: 1 }).through(time.Date {
    year: 2020,
    month: 3,
    day: 9,
  })

  tenths = List.filled_by(200, i => {
    second = time.format(Moment.from_seconds(i / 10 - 10))
    "{second[..time_size]}.{i % 10}0Z"
  })

  [
    (:date, days.map(day => "{day}")),
    (clock('T', 1, "0Z"), tenths),
    (:code(2, 3), List.filled_by(200, i => "A1{i.zero_pad(3)}")),
  ]
}

test "any bytes come after just as many of a form's texts as are counted" (
  choice: u8,
  kept: u8,
  added: List<u8>,
) {
  for (found, texts) in runs() {
    near = texts[choice % texts.size].bytes
    literal = near[..kept % (near.size + 1)] + added
    if texts[0].bytes.less(literal) and literal.less(texts[texts.size - 1]) {
      expect found.first_from(literal) - found.first_from(texts[0])
        == texts.count(text => text.bytes.less(literal))
      expect found.has(literal) == texts.any(text => text.bytes == literal)
    }
  }
}

fn is_time(text: Str) -> Bool { separator_of(text) is not none }

test is_time {
  "2020-03-09 14:00:00"                         => true
  "2020-03-09T14:00:00.1234567890123456789012Z" => true
  "2016-12-31T23:59:60Z"                        => true
  "2020-03-09"                                  => false
  "2020-03-09 14:00"                            => false
  "2020-03-09_14:00:00"                         => false
  "2020-03-09 14:00:00."                        => false
  "2020-03-09T14:00:00+01:00"                   => false
  "2021-02-29 14:00:00"                         => false
}
