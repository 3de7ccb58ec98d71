// Dates, times and codes are estimated about as well as the whole numbers that they stand for. Each
// table here has the same values as texts and as numbers, and each query is asked of both.
import random { Rng }
import time
import ./answer { Answer }
import ./catalog { Catalog }
import ./condition { Condition, Operator }
import ./fixtures { Table, ask, catalog_of, numbers, table_of }
import ./histogram { Detail }
import ./samples { column, compare, joins, pick }
import ./summary { Resolution }
import ./value

type Spelling = date | time(separator: Text, ending: Text) | code(prefix: Text, digits: Size)

fn Spelling.write(self, number: Int) -> Text {
  match self {
    :date => "{time.Date.from_day_number(number)}"
    :time(separator, ending) => {
      written = time.format(Moment.from_seconds(number))
      written[..10] + separator + written[11..19] + ending
    }
    :code(prefix, digits) => prefix + number.zero_pad(digits)
  }
}

// The values are `step` apart, and are on both sides of `middle`, where many digits change at once.
data Series { spelling: Spelling, middle: Int, step: Int }

const reach = 300  // No value is more steps than this from the middle.

fn random_series(edit rng: Rng) -> Series {
  year = pick(edit rng, [100, 1900, 1970, 2000, 2020, 2021, 9900])
  day = time.Date { year, month: pick(edit rng, [1, 3, 10]), day: 1 }.day_number()
  match rng.below(3) {
    0 => Series { spelling: :date, middle: day, step: pick(edit rng, [1, 1, 7]) }
    1 => {
      separator = pick<Text>(edit rng, [" ", "T"])
      ending = pick<Text>(edit rng, ["", "Z", ".5", ".000Z", ".123456789"])
      step = pick(edit rng, [1, 1, 60, 3600, 86_400])
      Series { spelling: :time(separator, ending), middle: Int(day) * 86_400, step }
    }
    else => {
      digits = rng.between(6, 18)
      prefix = pick<Text>(edit rng, ["", "C", "A7-", "Süd 9", "2020-03-"])
      middle = Int(10).pow(rng.between(4, digits - 2))
      Series { spelling: :code(prefix, digits), middle, step: pick(edit rng, [1, 1, 10]) }
    }
  }
}

fn Series.at(self, steps: Int) -> Int { @middle + steps * @step }

// Returns the first number whose text isn't before the literal, as far as the values reach.
fn Series.first_from(self, literal: [u8]) -> Int {
  var low = @at(-reach), end = @at(reach)
  while low < end {
    half = low + (end - low) / 2
    if @spelling.write(half).bytes.less(literal) { low = half + 1 } else { end = half }
  }

  low
}

// Half are cut short, or have a byte changed or added.
fn Series.random_literal(self, edit rng: Rng, steps: Int) -> List<u8> {
  var literal = @spelling.write(@at(steps)).into_bytes()
  at = literal.size - 1 - rng.below(1 + rng.below(literal.size))
  byte = pick<u8>(edit rng, [0, ' ', '-', '.', '0', '3', '6', '9', ':', 'T', 'Z', 255])
  match rng.below(6) {
    0 => literal.truncate(at)
    1 => literal[at] = byte
    2 => literal.push(byte)
    else => {}
  }

  literal
}

// The same comparison of the texts and of the numbers, and the numbers that it lets through.
data Comparison { of_texts: Condition, of_numbers: Condition, low: Int, end: Int }

fn Series.comparison(self, operator: Operator, literal: [u8]) -> Comparison {
  (from, after) = (@first_from(literal), @first_from(literal + [0]))
  (low, end) = match operator {
    :less => (Int.min_value(), from)
    :at_most => (Int.min_value(), after)
    :greater => (after, Int.max_value())
    :at_least => (from, Int.max_value())
    :equal | :not_equal => (from, after)
  }

  Comparison {
    of_texts: :compare(column("text"), operator, value.of_text(literal)),
    of_numbers: :both(compare("number", :at_least, low), compare("number", :less, end)),
    low,
    end,
  }
}

fn Series.random_range(self, edit rng: Rng) -> List<Comparison> {
  start = rng.between(-100, 100)
  first = @random_literal(edit rng, start)
  last = @random_literal(edit rng, start + rng.below(1 + rng.below(80)))
  match rng.below(6) {
    0 => []
    1 => [@comparison(:equal, first)]
    else => [
      @comparison(pick<Operator>(edit rng, [:greater, :at_least]), first),
      @comparison(pick<Operator>(edit rng, [:less, :at_most]), last),
    ]
  }
}

// Texts in letters have no form, but they're in the same order and their bytes are as far apart.
fn in_letters(text: Str) -> Text {
  text.bytes.map(byte => if byte.is_digit() { byte - '0' + 'a' } else { byte }).utf8_lossy()
}

// Has the numbers in each table's rows. A row's `turn` is its position, modulo 4.
data World { series: Series, tables: List<List<Int>>, catalog: Catalog }

// Each table has up to `extras` more rows, whose values are picked from its others.
fn random_world(edit rng: Rng, extras: Size = 0) -> World {
  series = random_series(edit rng)
  var tables = List<List<Int>>(), files = List<Table>()
  for name in 0..3 {
    (start, stride, repeats) = (-rng.between(20, 90), rng.between(1, 2), rng.between(1, 4))
    size = rng.between(100, 150) * repeats
    even = List.filled_by(size, i => series.at(start + i / repeats * stride))
    cells = even + List.filled_by(rng.below(extras + 1), _ => pick(edit rng, even))
    var lines = "text,letters,number,turn\n,,,\n"
    for i, number in cells {
      text = series.spelling.write(number)
      lines += "{text},{in_letters(text)},{number},{i % 4}\n"
    }

    detail = Detail { common_values: 2, buckets: u8(rng.between(1, 6)) }
    resolution = Resolution { column: detail, common_pairs: 2, pair_axis: detail }
    files.push(Table { name: "{name}", text: lines, resolution })
    tables.push(cells)
  }

  pairs = files.flat_map(file => ["text", "number"].map(first => "{file.name}:{first},turn"))
  World { series, tables, catalog: catalog_of(files, pairs) }
}

// Joins the first few tables on one column.
fn joined_on(known: Catalog, scans: Size, name: Str, conditions: [Condition]) -> Answer {
  tables = List.filled_by(scans, i => "{i}").join(" ")
  equalities = List.filled_by(scans - 1, i => joins("{i}.{name}", "{i + 1}.{name}"))
  ask(known, tables, equalities, conditions)
}

fn World.true_count(self, scans: Size, range: [Comparison], turns: Int) -> Int {
  var total = 0
  for i, number in @tables[0] {
    if i % 4 >= turns or not range.all(each => each.low <= number < each.end) { continue }
    var matches = 1
    for other in @tables[1..scans] { matches *= other.count(each => each == number) }

    total += matches
  }

  total
}

test "ranges, pairs and joins are estimated about as well as on the whole numbers" (seed: u32) {
  var rng = random.new(seed)
  world = random_world(edit rng)
  for _ in 0..20 {
    (scans, turns) = (rng.between(1, 3), pick(edit rng, [2, 4]))
    range = world.series.random_range(edit rng)
    on_turn = [compare("turn", :less, turns)].list()
    of_texts = joined_on(world.catalog, scans, "text", range.map(each => each.of_texts) + on_turn)
    of_numbers =
      joined_on(world.catalog, scans, "number", range.map(each => each.of_numbers) + on_turn)

    truth = world.true_count(scans, range, turns)
    (lower, guess, upper) = numbers(of_texts)
    expect lower <= truth <= upper and lower <= guess <= upper
    expect (guess - truth).abs() <= (numbers(of_numbers).1 - truth).abs() + truth / 10 + 1
    if scans == 1 and lower < upper and turns == 4 {
      expect of_texts.assumptions.any(each => each.kind == :even_spread)
    }
  }
}

// The bounds on a join depend on which key they start from, and that's chosen by a guess.
test "having a form never widens a bound" (seed: u32) {
  var rng = random.new(seed)
  world = random_world(edit rng, extras: 300)
  for _ in 0..20 {
    (scans, start) = (rng.between(1, 3), rng.between(-100, 100))
    ends = [start, start + rng.below(80)].map(
      steps => world.series.spelling.write(world.series.at(steps))
    )
    formed = numbers(joined_on(world.catalog, scans, "text", between("text", ends)))
    formless =
      numbers(joined_on(world.catalog, scans, "letters", between("letters", ends.map(in_letters))))
    expect formless.0 <= formed.0 and formed.2 <= formless.2
  }
}

fn between(name: Str, ends: [Text]) -> List<Condition> {
  [
    :compare(column(name), :at_least, value.of_text(ends[0])),
    :compare(column(name), :at_most, value.of_text(ends[1])),
  ]
}

// Such times aren't quite in order by their bytes, so they're compared with the true count. As with
// numbers that have gaps, a value can be missed at each end of the range and at a bucket's edges.
test "times that aren't spelled alike are estimated to within a tenth and four values" (seed: u32) {
  var rng = random.new(seed)
  (step, spaced) = (pick(edit rng, [250, 1000, 1234, 600_000]), rng.between(0, 3))
  texts = List.filled_by(3000, i => {
    written = time.format_ms(Moment.from_ms((i - 1500) * step))
    fraction = written[19..23].trim_end_chars("0").trim_suffix(".")
    separator = if i % 3 < spaced { " " } else { "T" }
    written[..10] + separator + written[11..19] + fraction + if i % 2 == 0 { "Z" } else { "" }
  })

  times = table_of("times", "text", texts.size, i => texts[i])
  known = catalog_of([("0", 7), ("1", 10)].map(((name, buckets)) => Table {
    ..times,
    name,
    resolution: Resolution { column: Detail { common_values: 2, buckets: u8(buckets) } },
  }))

  in_order = texts.sorted()
  for _ in 0..20 {
    (start, truth) = (rng.below(2500), rng.between(1, 1 + rng.below(500)))
    range = between("text", [in_order[start], in_order[start + truth - 1]])
    (lower, guess, upper) = numbers(joined_on(known, rng.between(1, 2), "text", range))
    expect lower <= truth <= upper
    expect (guess - truth).abs() <= truth / 10 + 4
  }
}
