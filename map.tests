import sim
import ./tests/keys { Order, Shape, Steps, in_order, keys_of, sorted_once }
import ./tests/model { Model, Ticket, copied, stored, walked_down, walked_up }

fn expect_walks(map: PredecessorMap<Text>, model: Model, low: u64, high: u64) {
  expected = model.entries.filter(entry => low <= entry.0 <= high)
  expect walked_up(map, low, high) == expected
  expect walked_down(map, low, high) == expected.reversed()
}

test "an empty map has nothing" {
  map = PredecessorMap<Text>.new()
  key = each(0, 7, largest)
  expect not map.has(key) and map.get(key) is none
  expect_entries(map, Model {})
  expect_nearest_entries(map, Model {})
}

test "storing a value gives back the one that it replaces" {
  var map = PredecessorMap<Text>.new()
  key = each(0, 5, largest)
  expect map.put(key, "a") is none and map.put(key, "b") == "a"
  expect_entries(map, Model { entries: [(key, "b")] })
}

test "a value is changed in place, and a copy of the map keeps its own" {
  var map = PredecessorMap<List<Int>>.new()
  key = each(10, largest)
  map.put(key, [1])
  if edit map.get(key) is some(list) { list.push(2) }
  other = copy map
  if edit map.get(key) is some(list) { list.push(3) }
  expect map.get(key) == [1, 2, 3] and other.get(key) == [1, 2]
}

test "a missing key can't be changed in place, and isn't added" {
  var map = PredecessorMap<List<Int>>.new(), was_found = false
  map.put(10, [1])
  if edit map.get(each(9, 11, largest)) is some(list) {
    list.push(2)
    was_found = true
  }

  expect not was_found and map.size == 1 and map.get(10) == [1]
}

test "a value that's none isn't mistaken for a missing one" {
  var map = PredecessorMap<Int?>.new()
  key = each(5, largest)
  expect map.put(key, none) is none and map.get(key) is some(none)
  expect map.put(key, 1) is some(none) and map.get(key) is some(some(1)) and map.size == 1
}

test "values stay with their keys when a narrow block takes a key that it can't hold" {
  keys = List.filled_by(each(29..=57), i => 0x7_0000_0000 + u64(i))
  (map, model) = stored(keys + [each(5, 0x6_ffff_ffff, 0x7_ffff_ffff, 0x8_0000_0005)])
  expect_entries(map, model)
}

test "each key has its last value, whatever the keys' shape and order" {
  keys = in_order(keys_of(each(Shape.all), 1000, 1), each(Order.all))
  (map, model) = stored(keys + keys[..300])
  expect_entries(map, model)
  for key in keys { expect (map.get(key +% 1) is not none) == map.has(key +% 1) }
}

test "removing a key gives back its value, once" {
  var map = PredecessorMap<Text>.new()
  key = each(0, 5, largest)
  expect map.put(key, "a") is none and map.put(key, "b") == "a" and map.size == 1
  expect map.remove(8) is none and map.remove(key) == "b" and map.remove(key) is none
  expect_entries(map, Model {})
  expect map.first() is none and map.last() is none and map.put(key, "c") is none
}

test "values stay with their keys as a map is emptied, and none is left behind" {
  keys = keys_of(each(Shape.all), 500, 3)
  var (map, model) = stored(keys)
  for key in in_order(keys, each(Order.all)) {
    may_merge = block_keys(map.set, map.set.core.trie.find(key)).size == 7
    expect map.remove(key) == model.remove(key)
    if may_merge { expect_entries(map, model) }
  }

  expect_entries(map, Model {})
}

test "any mix of changes to a map agrees with a sorted list, and with a set" (
  shape: Shape,
  seed: u64,
  steps: Steps,
) {
  pool = sorted_once(keys_of(shape, 400, seed))
  start = pool.filter(key => key % 3 == 0)
  var (map, model) = stored(start, seed)
  var set = inserted(start)
  for number, step in steps {
    for i, key in step.keys_in(pool, 400) {
      if step.is_insert {
        expect map.put(key, "{number}.{i}") == model.put(key, "{number}.{i}")
        set.insert(key)
      } else {
        expect map.remove(key) == model.remove(key)
        set.remove(key)
      }
    }

    expect_entries(map, model)
  }

  expect_nearest_entries(map, model)
  expect_walks(map, model, pool[pool.size / 4], pool[pool.size * 3 / 4])
  expect map.range().map(entry => entry.0) == set.range().list()
}

test "a value only has to be movable" {
  var map = PredecessorMap<Ticket>.new()
  for number in 0..200 { expect map.put(u64(number), Ticket { number }) is none }
  for number in 0..200 { expect map.remove(u64(number))?.number == number }
}

test "a neighbor comes with its value" {
  var map = PredecessorMap<Text>.new()
  map.put(4096, "main")
  map.put(4608, "parse")
  map.put(6400, "render")
  expect map.floor(4660) is some((4608, "parse")) and map.predecessor(4608) is some((4096, "main"))
  expect map.ceiling(4609) is some((6400, "render"))
  expect map.floor(4095) is none and map.successor(6400) is none and map.get(4660) is none
}

test "zero and the largest integer have values like any other key" {
  var map = PredecessorMap<Int>.new()
  map.put(0, 7)
  map.put(largest, 9)
  expect map.put(largest, 10) == 9
  expect copied(map.first()) == (0, 7) and copied(map.last()) == (largest, 10)
  expect copied(map.successor(0)) == (largest, 10) and copied(map.predecessor(largest)) == (0, 7)
  expect map.range_descending().map(((key, value)) => (key, copy value)) == [(largest, 10), (0, 7)]
  expect map.range(largest, 0).count() == 0 and map.range_descending(largest, 0).count() == 0
  expect map.remove(largest) == 10 and map.ceiling(1) is none
}

test "a small map's neighbors match a sorted list's" (keys: List<u64>) {
  (map, model) = stored(keys)
  expect_nearest_entries(map, model)
}

test "a map's neighbors match a sorted list's across blocks" {
  (map, model) = stored(keys_of(each(Shape.all), 600, 2))
  expect_nearest_entries(map, model)
}

test "the few keys that are left of many keep their values" {
  var map = PredecessorMap<u64>.new()
  keys = List.filled_by(10_000, k => u64(k))
  for key in reverse keys { map.put(key, 3 * key) }
  for key in keys {
    if key % 100 != 0 { expect map.remove(key) == 3 * key }
  }

  expect map.size == 100 and copied(map.floor(9999)) == (9900, 29_700)
  expect map.range().map(entry => copy entry.1).sum() == 1_485_000
  expect walked_up(map, 150, 400) == [(200, 600), (300, 900), (400, 1200)]
}

test "a walk crosses from one top half of the keys to another" {
  var map = PredecessorMap<Int>.new()
  for i in 0..50 { map.put(4_294_967_246 + u64(i), i) }
  map.put(9_223_372_036_854_775_808, 51)
  map.put(4_294_967_296, 50)
  expect map.range_descending().map(entry => copy entry.1) == List.filled_by(52, i => 51 - i)
  expect copied(map.successor(4_294_967_295)) == (4_294_967_296, 50)
}

test "a map's walk that has ended stays ended" {
  (map, _) = stored([1, 2, 3])
  var up = map.range(2, 2), down = map.range_descending(low: 3)
  expect up.next() is some((2, "1")) and up.next() is none and up.next() is none
  expect down.next() is some((3, "2")) and down.next() is none and down.next() is none
}

test "a small map's walks match a sorted list's" (keys: List<u64>, low: u64, high: u64) {
  (map, model) = stored(keys)
  expect_walks(map, model, low, high)
}

test "a map's walks of every length cross the edges of blocks and batches" {
  (map, model) = stored(keys_of(each(Shape.all), 400, 7) + [largest])
  keys = model.keys()
  for count in 1..keys.size by 7 {
    expect_walks(map, model, keys[3], keys[min(3 + count, keys.size - 1)])
    expect_walks(map, model, keys[keys.size - count] -% 1, largest)
  }
}

test "reading a value doesn't copy what it holds" {
  var map = PredecessorMap<List<Int>>.new(), total = 0
  for key in keys_of(:to_largest, 200, 1) { map.put(key, [1, 2, 3]) }
  middle = largest - 100
  bytes = sim.bytes_allocated(() => {
    if map.get(middle) is some(list) { total += list.size }
    for entry in [map.first(), map.last(), map.floor(middle), map.ceiling(middle)] {
      if entry is some((_, list)) { total += list.size }
    }

    for entry in [map.predecessor(middle), map.successor(middle)] {
      if entry is some((_, list)) { total += list.size }
    }

    for (_, list) in map.range() { total += list.size }
    for (_, list) in map.range_descending() { total += list.size }
  })

  expect bytes == 0 and total == 3 * 407
}

test "a key's last pair in a list wins" {
  map = PredecessorMap<Text>.of([(3, "x"), (1, "y"), (3, "z"), (2, "y"), (3, "w")])
  expect walked_up(map, 0, largest) == [(1, "y"), (2, "y"), (3, "w")]
}

test "a key's last pair wins in a very long list" {
  map = PredecessorMap.of(List.filled_by(1_200_000, i => (u64(i % 1000), i)))
  expect map.size == 1000 and map.get(0) == 1_199_000 and map.get(999) == 1_199_999
  expect walked_up(map, 0, largest) == List.filled_by(1000, i => (u64(i), 1_199_000 + i))
}

test "a list gives the same map as storing its pairs in turn, whatever the seed" {
  once = in_order(keys_of(each(Shape.all), 600, 8), each(Order.all))
  keys = [largest, 0] + once + once[100..300] + [0, largest]
  (_, model) = stored(keys)
  pairs = List.filled_by(keys.size, i => (keys[i], "{i}"))
  expect_entries(PredecessorMap.of(pairs, each(0, 949)), model)
}

test "a map hashes its prefixes by its own seed" {
  (seed, codes) = (u64(each(0, 1, 0x1234_5678)), List.filled_by(100, i => u64(i + 1)))
  map: PredecessorMap<Int> = if each(false, true) {
    PredecessorMap.of([], seed)
  } else {
    PredecessorMap.new(seed)
  }

  expect trie.homes_of(map.set.core.trie, codes)
    == trie.homes_of(PredecessorSet.new(seed).core.trie, codes)
}

test "a map of numbers takes at most 65 bytes an entry, and gives memory back as it shrinks" {
  keys = in_order(keys_of(each(Shape.all), 4000, 6), each(Order.all))
  var map = PredecessorMap<u64>.new()
  for chunk in keys.chunks(200) {
    for key in chunk { map.put(key, key) }
    expect_room_in_proportion(edit map, 65)
  }

  for chunk in keys.chunks(200) {
    for key in chunk { map.remove(key) }
    expect_room_in_proportion(edit map, 200)
  }
}

test "rows give back their room even if no blocks merge" {
  keys = keys_of(each(Shape.all), 2000, 6)
  var map = PredecessorMap.of(keys.map(key => (key, key)))
  runs = block_ids(map.set).map(id => block_keys(map.set, id))
  for key in runs.flat_map(run => copy run[7..]) { map.remove(key) }
  expect map.set.core.blocks.count() == runs.size
  expect_room_in_proportion(edit map, 200)
}

test "a list that repeats its keys leaves no room for the repeats" {
  var map = PredecessorMap.of(List.filled_by(20_000, i => (u64(i % 100), u64(i))))
  expect_room_in_proportion(edit map, 65)
}

test "a map that slides over timestamps doesn't grow" {
  var map = PredecessorMap<u64>.new()
  for tick in 0..10_000 {
    map.put(u64(tick) * 1_000_003, u64(tick))
    if map.size > 200 {
      expect map.remove(u64(tick - 200) * 1_000_003) == u64(tick - 200)
    }
  }

  expect_room_in_proportion(edit map, 65)
}
