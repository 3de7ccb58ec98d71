// A foreign key that the operator declared.
import ./counting { is_among }
import ./row { Record, frequency }
import ./value { Value }

// Each row of a table reaches the row of the target, if any, whose key is in its column.
pub data Link { table_name: Text, column: Text, target: Text, key: Text }
Link is Ordered

// Reads TABLE:COLUMN=TARGET:KEY.
pub fn Link.parse(spelled: Str) -> Link? {
  (table_name, from_column) = spelled.cut(':')
  (column, from_target) = (try from_column).cut('=')
  (target, key) = (try from_target).cut(':')
  Link { table_name, column, target, key: try key }
}

pub fn Link.spelled(self) -> Text { "{@table_name}:{@column}={@target}:{@key}" }

pub spec fn Link.has_unique_key(self, targets: [Record]) -> Bool {
  every item: Value { item == value.null or frequency(targets, @key, item) <= 1 }
}

pub spec fn Link.joins(self, source: Record, target: Record) -> Bool {
  source.cell(@column) != value.null and source.cell(@column) == target.cell(@key)
}

// The position of the target that the source reaches.
pub spec fn Link.place_of(self, source: Record, targets: [Record]) -> Int? {
  targets.find_where(target => @joins(source, target))
}

pub spec fn Link.reaches(self, source: Record, targets: [Record]) -> Bool {
  opaque

  @place_of(source, targets) is not none
}

pub spec fn Link.target_of(self, source: Record, targets: [Record]) -> Record {
  opaque

  at = @place_of(source, targets) else return Record {}
  targets[at]
}

// Has a target once for each of the sources that reach it.
pub spec fn Link.follow(self, sources: [Record], targets: [Record]) -> [Record] {
  sources.filter_map(source => @place_of(source, targets)).map(at => targets.get(at) else Record {})
}

pub proof fn count_followed(
  followed: Link,
  sources: [Record],
  targets: [Record],
  passes: fn(Record) -> Bool,
) {
  claim followed.follow(sources, targets).count(passes) == sources.count(
    source => followed.reaches(source, targets) and passes(followed.target_of(source, targets))
  )

  if sources.size > 0 {
    count_followed(followed, sources[..sources.size - 1], targets, passes)
  }
}

proof fn has_one_place(followed: Link, source: Record, targets: [Record]) {
  require followed.has_unique_key(targets)
  claim every at, target in targets {
    followed.joins(source, target) == (followed.place_of(source, targets) == at)
  }
}

pub proof fn joins_one_target(
  followed: Link,
  source: Record,
  targets: [Record],
  passes: fn(Record) -> Bool,
) {
  require followed.has_unique_key(targets)
  claim targets.count(each => followed.joins(source, each) and passes(each))
    == Int(followed.reaches(source, targets) and passes(followed.target_of(source, targets)))

  has_one_place(followed, source, targets)
}

pub proof fn reaches_its_target(
  followed: Link,
  sources: [Record],
  targets: [Record],
  source: Record,
  target: Record,
) {
  require followed.has_unique_key(targets), followed.joins(source, target)
  require is_among(source, sources), is_among(target, targets)
  claim is_among(target, followed.follow(sources, targets))
}

// A target is reached once for each source that has its key.
pub proof fn count_places(followed: Link, sources: [Record], targets: [Record], at: Int) {
  require followed.has_unique_key(targets), 0 <= at < targets.size

  spec key = targets[at].cell(followed.key)
  claim sources.filter_map(source => followed.place_of(source, targets)).count(each => each == at)
    == if key == value.null { 0 } else { frequency(sources, followed.column, key) }

  if sources.last() is some(last) {
    count_places(followed, sources[..sources.size - 1], targets, at)
    has_one_place(followed, last, targets)
  }
}
