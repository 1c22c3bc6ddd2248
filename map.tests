// A sorted list of entries, which is what a map is compared with.
type Model { entries: List<(u64, Text)> = [] }

fn Model.position(self, key: u64) -> Int { @entries.partition_point(entry => entry.0 < key) }

fn Model.put(edit self, key: u64, value: Str) -> Text? {
  at = @position(key)
  if @entries.get(at)?.0 == key { return replace(edit @entries[at].1, value) }
  @entries.insert(at, (key, value))
  none
}

fn Model.remove(edit self, key: u64) -> Text? {
  at = @position(key)
  if @entries.get(at)?.0 == key { @entries.remove(at).1 } else { none }
}

fn Model.keys(self) -> List<u64> { @entries.map(entry => entry.0) }

// Checks the set's rules, and that the map holds these entries and no other value.
fn expect_entries(map: PredecessorMap<Text>, model: Model) {
  expect_sound(map.set, model.keys())
  expect map.size == model.entries.size and map.is_empty() == model.entries.is_empty()
  for (key, value) in model.entries { expect map.has(key) and map.get(key) == value }

  ids = block_ids(map.set)
  expect rows.count(map.rows) == ids.size
  expect ids.sum(id => map.rows.at(id).size) + Int(map.largest_value is not none) == map.size
}

// Stores each key in turn, with its position in the list as its value.
fn stored(keys: [u64], seed: u64 = 0) -> (PredecessorMap<Text>, Model) {
  var map = PredecessorMap<Text>.new(seed), model = Model {}
  for i, key in keys { expect map.put(key, "{i}") == model.put(key, "{i}") }
  (map, model)
}

test "an empty map has nothing" {
  map = PredecessorMap<Text>.new()
  key = each(0, 7, largest)
  expect not map.has(key) and map.get(key) is none
  expect_entries(map, Model {})
}

test "storing a value gives back the one that it replaces" {
  var map = PredecessorMap<Text>.new()
  key = each(0, 5, largest)
  expect map.put(key, "a") is none and map.put(key, "b") == "a"
  expect_entries(map, Model { entries: [(key, "b")] })
}

test "a value is changed in place, and a copy of the map keeps its own" {
  var map = PredecessorMap<List<Int>>.new()
  key = each(10, largest)
  map.put(key, [1])
  if edit map.get(key) is some(list) { list.push(2) }
  other = copy map
  if edit map.get(key) is some(list) { list.push(3) }
  expect map.get(key) == [1, 2, 3] and other.get(key) == [1, 2]
}

test "a missing key can't be changed in place, and isn't added" {
  var map = PredecessorMap<List<Int>>.new(), was_found = false
  map.put(10, [1])
  if edit map.get(each(9, 11, largest)) is some(list) {
    list.push(2)
    was_found = true
  }

  expect not was_found and map.size == 1 and map.get(10) == [1]
}

test "a value that's none isn't mistaken for a missing one" {
  var map = PredecessorMap<Int?>.new()
  key = each(5, largest)
  expect map.put(key, none) is none and map.get(key) is some(none)
  expect map.put(key, 1) is some(none) and map.get(key) is some(some(1)) and map.size == 1
}

test "values stay with their keys when a narrow block takes a key that it can't hold" {
  keys = List.filled_by(each(29..=57), i => 0x7_0000_0000 + u64(i))
  (map, model) = stored(keys + [each(5, 0x6_ffff_ffff, 0x7_ffff_ffff, 0x8_0000_0005)])
  expect_entries(map, model)
}

test "each key has its last value, whatever the keys' shape and order" {
  keys = in_order(keys_of(each(Shape.all), 1000, 1), each(Order.all))
  (map, model) = stored(keys + keys[..300])
  expect_entries(map, model)
  for key in keys { expect (map.get(key +% 1) is not none) == map.has(key +% 1) }
}

test "removing a key gives back its value, once" {
  var map = PredecessorMap<Text>.new()
  key = each(0, 5, largest)
  expect map.put(key, "a") is none and map.put(key, "b") == "a" and map.size == 1
  expect map.remove(8) is none and map.remove(key) == "b" and map.remove(key) is none
  expect_entries(map, Model {})
  expect map.put(key, "c") is none
}

test "values stay with their keys as a map is emptied, and none is left behind" {
  keys = keys_of(each(Shape.all), 500, 3)
  var (map, model) = stored(keys)
  for key in in_order(keys, each(Order.all)) {
    may_merge = block_keys(map.set, map.set.core.trie.find(key)).size == 7
    expect map.remove(key) == model.remove(key)
    if may_merge { expect_entries(map, model) }
  }

  expect_entries(map, Model {})
}

test "any mix of changes to a map agrees with a sorted list, and with a set" (
  shape: Shape,
  seed: u64,
  steps: Steps,
) {
  pool = sorted_once(keys_of(shape, 400, seed))
  start = pool.filter(key => key % 3 == 0)
  var (map, model) = stored(start, seed)
  var set = inserted(start)
  for number, step in steps {
    run = pool[pool.size * step.start / 16..].first_items(25 * step.length + 1)
    for i, key in run {
      if step.is_every_other and i % 2 == 1 { continue }
      if step.is_insert {
        expect map.put(key, "{number}.{i}") == model.put(key, "{number}.{i}")
        set.insert(key)
      } else {
        expect map.remove(key) == model.remove(key)
        set.remove(key)
      }
    }

    expect_entries(map, model)
  }

  expect map.set.range().list() == set.range().list()
}

// A value of this type can't be copied or compared, and has no default.
unique type Ticket { number: Int }

test "a value only has to be movable" {
  var map = PredecessorMap<Ticket>.new()
  for number in 0..200 { expect map.put(u64(number), Ticket { number }) is none }
  for number in 0..200 { expect map.remove(u64(number))?.number == number }
}
