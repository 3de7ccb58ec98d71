// A foreign key that the operator declared.
import ./row { Record, frequency }
import ./value { Value }

// Each row of a table reaches the row of the target, if any, whose key is in its column.
pub data Link { table_name: Text, column: Text, target: Text, key: Text }
Link is Ordered

// Reads TABLE:COLUMN=TARGET:KEY.
pub fn Link.parse(spelled: Str) -> Link? {
  (table_name, from_column) = spelled.cut(':')
  (column, from_target) = (try from_column).cut('=')
  (target, key) = (try from_target).cut(':')
  Link { table_name, column, target, key: try key }
}

pub fn Link.spelled(self) -> Text { "{@table_name}:{@column}={@target}:{@key}" }

pub spec fn Link.has_unique_key(self, targets: [Record]) -> Bool {
  every item: Value { item == value.null or frequency(targets, @key, item) <= 1 }
}

pub spec fn Link.joins(self, source: Record, target: Record) -> Bool {
  source.cell(@column) != value.null and source.cell(@column) == target.cell(@key)
}

// The position of the target that the source reaches.
pub spec fn Link.place_of(self, source: Record, targets: [Record]) -> Int? {
  targets.find_where(target => @joins(source, target))
}

// Has a target once for each of the sources that reach it.
pub spec fn Link.follow(self, sources: [Record], targets: [Record]) -> [Record] {
  sources.filter_map(source => @place_of(source, targets)).map(at => targets.get(at) else Record {})
}
