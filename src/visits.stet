// How often each row of a table is reached from the rows of another. It's only kept during startup.

pub type Visits {
  times: List<Int>,
  pub readonly places: ProofOnly<List<Int>>,  // the position of the row, for each visit
}
  claim every place in @places { 0 <= place < @times.size }
  claim every place, times in @times { times == @places.count(each => each == place) }

pub fn Visits.new(take times: List<Int>, places: ProofOnly<List<Int>>) -> Visits {
  proved require every place in places { 0 <= place < times.size }
  proved require every place, total in times { total == places.count(each => each == place) }
  claim result.places == places and result.rows() == (old times).size

  Visits { times, places }
}

// How many rows the table has.
pub spec fn Visits.rows(self) -> Int { @times.size }

pub fn Visits.total(self) -> Int {
  claim result == @places.size

  var total = 0
  for at, times in @times {
    invariant total == @places.count(place => place < at)

    total += times
  }

  total
}

// Given an item for each row, it has one for each visit.
pub spec fn Visits.pick<T: Exact>(self, items: [T]) -> [T] {
  if items.size == @rows() { @places.map(place => items[place]) } else { [] }
}

// Given an id for each row, counts the visits to each id below the limit.
pub fn Visits.count_ids(self, ids: [Size], limit: Size) -> List<Int> {
  proved require ids.size == @rows()
  claim result.size == limit
  claim every id, total in result { total == @pick(ids).count(each => each == id) }

  var totals = List.filled(limit, 0)
  for at, times in @times {
    invariant totals.size == limit and every id, total in totals {
      total == @places.count(place => place < at and ids[place] == id)
    }

    totals[ids[at]] += times
  }

  totals
}

// Given two ids for each row, counts the visits to each pair of them that has any.
pub fn Visits.count_pairs(self, firsts: [Size], seconds: [Size]) -> Map<(Size, Size), Int> {
  proved require firsts.size == @rows(), seconds.size == @rows()
  claim every ids: (Size, Size) {
    (result.get(ids) else 0) == @places.count(place => (firsts[place], seconds[place]) == ids)
  }

  var totals = Map<(Size, Size), Int>()
  for at, times in @times {
    invariant every ids: (Size, Size) {
      (totals.get(ids) else 0)
        == @places.count(place => place < at and (firsts[place], seconds[place]) == ids)
    }

    if times > 0 { totals.get_or_insert((firsts[at], seconds[at]), 0) += times }
  }

  totals
}
