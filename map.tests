// A sorted list of entries, which is what a map is compared with.
type Model { entries: List<(u64, Text)> = [] }

fn Model.position(self, key: u64) -> Int { @entries.partition_point(entry => entry.0 < key) }

fn Model.put(edit self, key: u64, value: Str) -> Text? {
  at = @position(key)
  if @entries.get(at)?.0 == key { return replace(edit @entries[at].1, value) }
  @entries.insert(at, (key, value))
  none
}

fn Model.keys(self) -> List<u64> { @entries.map(entry => entry.0) }

// Checks the set's rules, and that the map holds these entries and no other value.
fn expect_entries(map: PredecessorMap<Text>, model: Model) {
  expect_sound(map.set, model.keys())
  expect map.size == model.entries.size and map.is_empty() == model.entries.is_empty()
  for (key, value) in model.entries { expect map.has(key) and map.get(key) == value }

  ids = block_ids(map.set)
  expect rows.count(map.rows) == ids.size
  expect ids.sum(id => map.rows.at(id).size) + Int(map.largest_value is not none) == map.size
}

test "an empty map has nothing" {
  map = PredecessorMap<Text>.new()
  key = each(0, 7, largest)
  expect not map.has(key) and map.get(key) is none
  expect_entries(map, Model {})
}

test "storing a value gives back the one that it replaces" {
  var map = PredecessorMap<Text>.new()
  key = each(0, 5, largest)
  expect map.put(key, "a") is none and map.put(key, "b") == "a"
  expect_entries(map, Model { entries: [(key, "b")] })
}

test "a value is changed in place, and a copy of the map keeps its own" {
  var map = PredecessorMap<List<Int>>.new()
  key = each(10, largest)
  map.put(key, [1])
  if edit map.get(key) is some(list) { list.push(2) }
  other = copy map
  if edit map.get(key) is some(list) { list.push(3) }
  expect map.get(key) == [1, 2, 3] and other.get(key) == [1, 2]
}

test "a missing key can't be changed in place, and isn't added" {
  var map = PredecessorMap<List<Int>>.new(), was_found = false
  map.put(10, [1])
  if edit map.get(each(9, 11, largest)) is some(list) {
    list.push(2)
    was_found = true
  }

  expect not was_found and map.size == 1 and map.get(10) == [1]
}

test "a value that's none isn't mistaken for a missing one" {
  var map = PredecessorMap<Int?>.new()
  key = each(5, largest)
  expect map.put(key, none) is none and map.get(key) is some(none)
  expect map.put(key, 1) is some(none) and map.get(key) is some(some(1)) and map.size == 1
}

test "values stay with their keys when a narrow block takes a key that it can't hold" {
  var map = PredecessorMap<Text>.new(), model = Model {}
  keys = List.filled_by(each(29..=57), i => 0x7_0000_0000 + u64(i))
  for key in keys + [each(5, 0x6_ffff_ffff, 0x7_ffff_ffff, 0x8_0000_0005)] {
    expect map.put(key, "{key}") == model.put(key, "{key}")
  }

  expect_entries(map, model)
}

test "each key has its last value, whatever the keys' shape and order" {
  keys = in_order(keys_of(each(Shape.all), 1000, 1), each(Order.all))
  var map = PredecessorMap<Text>.new(), model = Model {}
  for i, key in keys + keys[..300] { expect map.put(key, "{i}") == model.put(key, "{i}") }
  expect_entries(map, model)
  for key in keys { expect (map.get(key +% 1) is not none) == map.has(key +% 1) }
}
