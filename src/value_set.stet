// Sets of values, which is what all the conditions on one column come down to.
import ./value { Span, Value }

// Going up through the values, each cut switches between outside the set and inside it. So a set
// has only one form, however it was built.
pub type ValueSet { cuts: List<Value> }
  claim is_rising(@cuts)

ValueSet is Ordered

spec fn is_rising(cuts: [Value]) -> Bool {
  every j in 0..cuts.size {
    every i in 0..j { cuts[i] < cuts[j] }
  }
}

spec fn is_inside(cuts: [Value], item: Value) -> Bool { cuts.count(cut => cut <= item) % 2 == 1 }

pub spec fn ValueSet.has(self, item: Value) -> Bool { is_inside(@cuts, item) }

// A set has only one form.
pub proof fn same_members(first: ValueSet, second: ValueSet) {
  claim if every item: Value { first.has(item) == second.has(item) } { first == second }

  if every item: Value { first.has(item) == second.has(item) } {
    same_cuts(first.cuts, second.cuts)
  }
}

proof fn same_cuts(first: [Value], second: [Value]) {
  require is_rising(first), is_rising(second)
  require every item: Value { is_inside(first, item) == is_inside(second, item) }
  claim first == second

  prove if first.size > 0 { is_inside(first, first[0]) }
  prove if second.size > 0 { is_inside(second, second[0]) }

  if first.size > 0 and second.size > 0 {
    prove first[0] == second[0]
    same_cuts(first[1..], second[1..])
  }
}

pub fn everything() -> ValueSet {
  claim every item: Value { result.has(item) }

  at_least(value.null)
}

pub fn at_least(low: Value) -> ValueSet {
  claim every item: Value { result.has(item) == (low <= item) }

  ValueSet { cuts: [low] }
}

// The values from `low` up to but not including `end`.
pub fn between(low: Value, end: Value) -> ValueSet {
  claim every item: Value { result.has(item) == (low <= item < end) }

  ValueSet { cuts: if low < end { [low, end] } else { [] } }
}

pub fn only(member: Value) -> ValueSet {
  claim every item: Value { result.has(item) == (item == member) }

  between(member, member.next())
}

pub fn not_null() -> ValueSet {
  claim every item: Value { result.has(item) == (item != value.null) }

  at_least(value.null.next())
}

// Works by halves, so that a long list isn't merged once for each member.
pub fn of(members: [Value]) -> ValueSet {
  claim terminates
  claim every item: Value { result.has(item) == members.has(item) }

  if members.is_empty() { return ValueSet { cuts: [] } }
  if members.size == 1 { return only(members[0]) }
  half = members.size / 2
  of(members[..half]).union(of(members[half..]))  // allow(deep-input): each level halves the list.
}

// Returns a set that begins or ends wherever any of these does, and so splits a span as they all
// do.
pub fn cut_by(sets: [ValueSet]) -> ValueSet {
  var cuts = sets.flat_map(set => set.cuts)
  cuts.sort()
  cuts.dedup()
  ValueSet { cuts }
}

pub fn ValueSet.contains(self, item: Value) -> Bool {
  claim result == @has(item)

  @rank(item) % 2 == 1
}

pub fn ValueSet.is_empty(self) -> Bool {
  claim result == every item: Value { not @has(item) }

  prove if @cuts.size > 0 { @has(@cuts[0]) }
  @cuts.is_empty()
}

// How many ends its ranges have, which is what the cost of using it goes by.
pub fn ValueSet.ends(self) -> Size { @cuts.size }

pub fn ValueSet.is_subset_of(self, other: ValueSet) -> Bool {
  claim result == every item: Value {
    if @has(item) { other.has(item) }
  }

  @without(other).is_empty()
}

pub fn ValueSet.complement(self) -> ValueSet {
  claim every item: Value { result.has(item) == not @has(item) }

  starts_at_null = @cuts.size > 0 and @cuts[0] == value.null
  ValueSet { cuts: if starts_at_null { copy @cuts[1..] } else { [value.null] + @cuts } }
}

pub fn ValueSet.intersection(self, other: ValueSet) -> ValueSet {
  claim every item: Value { result.has(item) == (@has(item) and other.has(item)) }

  var cuts = List<Value>(), mine = 0, theirs = 0
  while mine < @cuts.size or theirs < other.cuts.size {
    invariant 0 <= mine <= @cuts.size and 0 <= theirs <= other.cuts.size
    invariant is_rising(cuts)
    invariant (cuts.size % 2 == 1) == (mine % 2 == 1 and theirs % 2 == 1)
    invariant all_before(cuts, @cuts, mine) and all_before(cuts, other.cuts, theirs)
    invariant all_before(@cuts[..mine], other.cuts, theirs)
    invariant all_before(other.cuts[..theirs], @cuts, mine)
    invariant every item: Value {
      is_inside(cuts, item)
        == (is_inside(@cuts[..mine], item) and is_inside(other.cuts[..theirs], item))
    }

    is_mine = theirs == other.cuts.size or (mine < @cuts.size and @cuts[mine] <= other.cuts[theirs])
    cut = if is_mine { @cuts[mine] } else { other.cuts[theirs] }
    if is_mine { mine += 1 }
    if theirs < other.cuts.size and other.cuts[theirs] == cut { theirs += 1 }
    is_in_both = mine % 2 == 1 and theirs % 2 == 1
    if is_in_both != (cuts.size % 2 == 1) { cuts.push(cut) }
  }

  ValueSet { cuts }
}

// Whether everything in `done` comes before `cuts[next]`, if there is such a cut.
spec fn all_before(done: [Value], cuts: [Value], next: Int) -> Bool {
  not (0 <= next < cuts.size) or every cut in done { cut < cuts[next] }
}

pub fn ValueSet.union(self, other: ValueSet) -> ValueSet {
  claim every item: Value { result.has(item) == (@has(item) or other.has(item)) }

  @complement().without(other).complement()
}

pub fn ValueSet.without(self, other: ValueSet) -> ValueSet {
  claim every item: Value { result.has(item) == (@has(item) and not other.has(item)) }

  @intersection(other.complement())
}

// Returns how many cuts are at or before the item.
fn ValueSet.rank(self, item: Value) -> Size {
  claim result <= @cuts.size
  claim result == @cuts.count(cut => cut <= item)
  claim every at, cut in @cuts { (cut <= item) == (at < result) }

  @cuts.partition_point(cut => cut <= item)
}

// The parts of a span that are in a set, and the parts that aren't.
pub data Pieces { inside: List<Span> = [], outside: List<Span> = [] }

// Whether the pieces are between these limits, with the lowest first and the highest last.
pub spec fn are_within(pieces: [Span], low: Value, end: Value) -> Bool {
  every piece in pieces {
    low <= pieces[0].low <= piece.low < piece.end <= pieces[pieces.size - 1].end <= end
  }
}

pub fn ValueSet.split(self, span: Span) -> Pieces {
  claim every item: Value {
    if span.has(item) and @has(item) {
      any piece in result.inside { piece.has(item) }
    }
  }

  claim every item: Value {
    if span.has(item) and not @has(item) {
      any piece in result.outside { piece.has(item) }
    }
  }

  claim are_within(result.inside, span.low, span.end)
  claim if span.low < span.end and @is_empty() { result.inside.is_empty() }

  var pieces = Pieces {}, low = span.low, next = @rank(span.low)
  while low < span.end {
    invariant next >= 0 and (low >= span.end or next == @rank(low))
    invariant span.low <= low
      and (low == span.low or low <= span.end)
      and are_within(pieces.inside, span.low, low)
    invariant every item: Value {
      if span.low <= item < low and @has(item) {
        any piece in pieces.inside { piece.has(item) }
      }
    }

    invariant every item: Value {
      if span.low <= item < low and not @has(item) {
        any piece in pieces.outside { piece.has(item) }
      }
    }

    end = if next < @cuts.size and @cuts[next] < span.end { @cuts[next] } else { span.end }
    edit side = if next % 2 == 1 { pieces.inside } else { pieces.outside }
    side.push(Span { low, end })
    low = end
    next += 1
  }

  pieces
}
