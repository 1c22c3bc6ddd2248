// A slow model of a map, and ways to get a map and its entries to compare with that.

import ../yfast { PredecessorMap }

// A sorted list of entries, which is what a map is compared with.
pub data Model { entries: List<(u64, Text)> = [] }

pub fn Model.position(self, key: u64) -> Int { @entries.partition_point(entry => entry.0 < key) }

pub fn Model.put(edit self, key: u64, value: Str) -> Text? {
  at = @position(key)
  if @entries.get(at)?.0 == key { return replace(edit @entries[at].1, value) }
  @entries.insert(at, (key, value))
  none
}

pub fn Model.remove(edit self, key: u64) -> Text? {
  at = @position(key)
  if @entries.get(at)?.0 == key { @entries.remove(at).1 } else { none }
}

pub fn Model.keys(self) -> List<u64> { @entries.map(entry => entry.0) }

// Stores each key in turn, with its position in the list as its value.
pub fn stored(keys: [u64], seed: u64 = 0) -> (PredecessorMap<Text>, Model) {
  var map = PredecessorMap<Text>.new(seed), model = Model {}
  for i, key in keys { expect map.put(key, "{i}") == model.put(key, "{i}") }
  (map, model)
}

pub fn copied<V: Copy + Owned>(entry: (u64, read V)?) -> (u64, V)? {
  (key, value) = try entry
  (key, copy value)
}

pub fn walked_up<V: Copy + Owned>(map: PredecessorMap<V>, low: u64, high: u64) -> List<(u64, V)> {
  map.range(low, high).map(((key, value)) => (key, copy value))
}

pub fn walked_down<V: Copy + Owned>(map: PredecessorMap<V>, low: u64, high: u64) -> List<(u64, V)> {
  map.range_descending(low, high).map(((key, value)) => (key, copy value))
}

// A value of this type can't be copied or compared, and has no default.
pub unique type Ticket { pub number: Int }
