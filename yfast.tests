// The checks that the tests share, and then the set's tests. The others are in map.tests and
// moves.tests.
//
// A check that looks inside a set or a map has to be here for those files to see it. The helpers
// that don't are in tests/.

import random
import sim
import ./tests/keys { Order, Shape, Steps, in_order, keys_of, sorted_once }
import ./tests/model { Model, copied }

// ---- The shared checks ----

fn inserted(keys: [u64]) -> PredecessorSet {
  var set = PredecessorSet.new()
  for key in keys { set.insert(key) }
  set
}

// Returns the ids of the blocks, in order.
fn block_ids(set: PredecessorSet) -> List<BlockId> {
  var ids: List<BlockId> = [set.core.trie.find(0)]
  while set.core.blocks.span(ids[ids.size - 1]).high.checked_add(1) is some(low) {
    ids.push(set.core.trie.find(low))
  }

  ids
}

fn block_keys(set: PredecessorSet, id: BlockId) -> List<u64> { blocks.keys_in(set.core.blocks, id) }

// Returns the neighbor, if a block with these keys could hold it.
fn fence(id: BlockId, keys: [u64], neighbor: u64?) -> u64? {
  key = try neighbor
  fits_narrow = key >> 32 == keys[0] >> 32 and key & 0xffff_ffff != 0xffff_ffff
  if fits_narrow or not blocks.is_narrow(id) { key } else { none }
}

// Checks every rule about the set's layout, and that it holds exactly these sorted keys.
fn expect_sound(set: PredecessorSet, keys: [u64]) {
  ids = block_ids(set)
  runs = ids.map(id => block_keys(set, id))
  for at, id in ids {
    span = set.core.blocks.span(id)
    expect span.low == if at > 0 { set.core.blocks.span(ids[at - 1]).high + 1 } else { 0 }
    expect set.core.trie.find(span.low) == id and set.core.trie.find(span.high) == id
    expect runs[at].all(key => span.low <= key <= span.high)
    expect runs[at].size <= if blocks.is_narrow(id) { 57 } else { 28 }
    expect runs[at].size >= 7 or ids.size == 1
    expect set.core.blocks.before(id) == fence(id, runs[at], runs.get(at - 1)?.last())
    expect set.core.blocks.after(id) == fence(id, runs[at], runs.get(at + 1)?.first())
  }

  expect runs.flatten() + List.filled(Int(set.has_largest), largest) == keys
  expect set.size == keys.size and set.is_empty() == keys.is_empty()
  expect set.core.blocks.count() == ids.size
  expect set.core.trie.ends.first == ids[0] and set.core.trie.ends.last == ids[ids.size - 1]
  trie.expect_prefixes(set.core.trie, ids.map(id => set.core.blocks.span(id).low))
}

// Checks every answer about one query against a sorted list.
fn expect_neighbors(set: PredecessorSet, keys: [u64], query: u64) {
  below = keys.partition_point(key => key < query)
  up_to = keys.partition_point(key => key <= query)
  expect set.has(query) == (below < up_to)
  expect set.predecessor(query) == keys[..below].last()
  expect set.floor(query) == keys[..up_to].last()
  expect set.ceiling(query) == keys[below..].first()
  expect set.successor(query) == keys[up_to..].first()
}

// Returns the ends of the number line, and both sides of every key and every representative.
fn queries_for(set: PredecessorSet, keys: [u64]) -> List<u64> {
  representatives = block_ids(set).map(id => set.core.blocks.span(id).low)
  sorted_once(keys + representatives + [largest]).flat_map(point => [point -% 1, point, point +% 1])
}

fn expect_all_neighbors(set: PredecessorSet, keys: [u64]) {
  expect set.first() == keys.first() and set.last() == keys.last()
  for query in queries_for(set, keys) { expect_neighbors(set, keys, query) }
}

fn expect_range(set: PredecessorSet, keys: [u64], low: u64, high: u64) {
  expected = keys.filter(key => low <= key <= high)
  expect set.range(low, high).list() == expected
  expect set.range_descending(low, high).list() == expected.reversed()
}

// Returns the bytes that a set's lists really hold, counting their spare room.
fn measured_bytes(edit set: PredecessorSet) -> Int {
  blocks.measured_bytes(edit set.core.blocks) + trie.measured_bytes(edit set.core.trie)
}

// Checks the set's rules, and that the map holds these entries and no other value.
fn expect_entries(map: PredecessorMap<Text>, model: Model) {
  expect_sound(map.set, model.keys())
  expect map.size == model.entries.size and map.is_empty() == model.entries.is_empty()
  for (key, value) in model.entries { expect map.has(key) and map.get(key) == value }

  ids = block_ids(map.set)
  expect rows.count(map.rows) == ids.size
  expect ids.sum(id => map.rows.at(id).size) + Int(map.largest_value is not none) == map.size
}

fn expect_nearest_entries(map: PredecessorMap<Text>, model: Model) {
  entries = model.entries
  expect copied(map.first()) == entries.first() and copied(map.last()) == entries.last()
  for query in queries_for(map.set, model.keys()) {
    (below, up_to) = (model.position(query), entries.partition_point(entry => entry.0 <= query))
    expect copied(map.predecessor(query)) == entries[..below].last()
    expect copied(map.floor(query)) == entries[..up_to].last()
    expect copied(map.ceiling(query)) == entries[below..].first()
    expect copied(map.successor(query)) == entries[up_to..].first()
    expect (map.get(query) is not none) == (below < up_to) and map.has(query) == (below < up_to)
  }
}

// A row's first allocation has room for four values.
fn expect_room_in_proportion(edit map: PredecessorMap<u64>, bytes_per_entry: Int) {
  var bytes = measured_bytes(edit map.set) + rows.measured_bytes(edit map.rows)
  for id in block_ids(map.set) {
    room = rows.room(edit map.rows, id)
    expect room <= 4 * max(map.rows.at(id).size, 1)
    bytes += 8 * room
  }

  expect bytes <= 2048 + bytes_per_entry * map.size
}

// ---- The set's tests ----

test "an empty set has nothing" {
  set = PredecessorSet.new()
  expect_sound(set, [])
  expect_all_neighbors(set, [])
}

test "a key is only inserted once" {
  var set = PredecessorSet.new()
  key = each(0, 7, largest)
  expect set.insert(key) and not set.insert(key) and set.has(key)
  expect_sound(set, [key])
}

test "a full block splits for a new key at any position, and not for a repeated one" {
  (capacity, shift) = each((57, 0), (28, 32))
  keys = List.filled_by(capacity, i => u64(2 * i + 1) << shift)
  var set = inserted(keys)
  expect not set.insert(keys[0]) and set.core.blocks.count() == 1

  key = u64(2 * each(0..=capacity)) << shift
  expect set.insert(key) and set.core.blocks.count() == 2
  expect_sound(set, sorted_once(keys + [key]))
}

test "a narrow block takes a key that it can't hold, at any size" {
  keys = List.filled_by(each(29..=57), i => 0x7_0000_0000 + u64(i))
  var set = inserted(keys)
  expect blocks.is_narrow(set.core.trie.ends.first) and set.core.blocks.count() == 1

  key: u64 = each(5, 0x6_ffff_ffff, 0x7_ffff_ffff, 0x8_0000_0005)
  expect not set.has(key) and not set.remove(key) and set.insert(key)
  expect_sound(set, sorted_once(keys + [key]))
}

test "inserted keys are kept, whatever their shape and order" {
  keys = in_order(keys_of(each(Shape.all), 1500, 1), each(Order.all))
  set = inserted(keys)
  expect_sound(set, sorted_once(keys))

  model = Set.of(keys)
  for key in keys {
    expect set.has(key) and set.has(key +% 1) == model.has(key +% 1)
  }
}

test "a list loads to the same keys, whatever its shape and order" {
  keys = in_order(keys_of(each(Shape.all), 2500, 8), each(Order.all))
  expect_sound(PredecessorSet.of(keys + keys[..100]), sorted_once(keys))
}

test "a list of any length loads" {
  keys = keys_of(each(:from_zero, :to_largest, :scattered), 150, 9)
  for count in 0..=keys.size {
    expect_sound(PredecessorSet.of(keys[..count]), sorted_once(keys[..count]))
  }
}

test "batches may overlap, repeat keys and come in any order" {
  keys = sorted_once(keys_of(each(Shape.all), 600, 10))
  var set = PredecessorSet.new(), added = List<u64>()
  for (start, end, step) in [(100, 300, 3), (250, 400, 2), (0, 0, 1), (200, 450, 1), (0, 600, 1)] {
    var batch = List<u64>()
    for at in start..min(end, keys.size) by step { batch.push(keys[at]) }
    added.extend(batch)
    set.add_batch(edit batch)
    expect_sound(set, sorted_once(added))
  }
}

test "slices cover every key, however odd the sample" {
  keys = keys_of(:every_scale, 300, 11) + [0, 5, largest]
  var set = PredecessorSet.new()
  set.load_in_slices(keys, each([0, 0, 0, 0], [5, 5, 5, largest], [largest; 4], [1, 5, 6, 999]))
  expect_sound(set, sorted_once(keys))
}

test "floor and ceiling may return the query, and predecessor and successor don't" {
  set = PredecessorSet.of([30, 10, 20])
  expect set.floor(20) == 20 and set.ceiling(20) == 20
  expect set.predecessor(20) == 10 and set.successor(20) == 30
  expect set.floor(25) == 20 and set.ceiling(25) == 30
  expect set.floor(9) is none and set.ceiling(31) is none
}

test "neighbors don't wrap around at zero or the largest integer" {
  set = PredecessorSet.of([0, largest])
  expect set.predecessor(0) is none and set.successor(largest) is none
  expect set.floor(0) == 0 and set.ceiling(largest) == largest
  expect set.successor(0) == largest and set.predecessor(largest) == 0
}

test "a small set's neighbors match a sorted list's" (keys: List<u64>, query: u64) {
  set = PredecessorSet.of(keys)
  expect_neighbors(set, sorted_once(keys), query)
  expect_all_neighbors(set, sorted_once(keys))
}

test "neighbors match a sorted list's across blocks" {
  keys = keys_of(each(Shape.all), 1500, 2)
  expect_all_neighbors(PredecessorSet.of(keys), sorted_once(keys))
}

test "a key is only removed once" {
  key = each(0, 7, largest)
  var set = PredecessorSet.of([key])
  expect not set.remove(8) and set.remove(key) and not set.remove(key)
  expect_sound(set, [])
  expect_all_neighbors(set, [])
}

// Returns a set of two blocks: the numbers from 0 to 31, and `upper_size` of them from 32 on.
fn two_blocks(upper_size: Int) -> PredecessorSet {
  set = inserted(List.filled_by(32 + upper_size, i => u64(i)))
  expect set.core.blocks.count() == 2 and set.core.blocks.span(set.core.trie.ends.last).low == 32
  set
}

test "a block that gets too small merges, or shares the keys of a large neighbor" {
  upper_size = each(26..=57)
  var set = two_blocks(upper_size)
  for key in 0..25 { set.remove(u64(key)) }
  expect block_keys(set, set.core.trie.ends.first).size == 7

  set.remove(25)
  expect set.core.blocks.count() == if upper_size <= 51 { 1 } else { 2 }
  expect_sound(set, List.filled_by(6 + upper_size, i => u64(26 + i)))
}

test "a representative outlasts the key that equals it" {
  var set = two_blocks(26)
  set.remove(32)
  expect set.core.blocks.span(set.core.trie.ends.last).low == 32
  expect set.floor(32) == 31 and set.ceiling(32) == 33 and not set.has(32)
}

test "the rules hold as a set is emptied, and nothing is left behind" {
  var keys = sorted_once(keys_of(each(Shape.all), 1000, 3)), rng = random.new(3)
  var doomed = copy keys
  rng.shuffle(edit doomed)
  var set = PredecessorSet.of(doomed)
  for key in in_order(doomed, each(Order.all)) {
    was_smallest_allowed = block_keys(set, set.core.trie.find(key)).size == 7
    expect set.remove(key)
    keys.remove(keys.partition_point(other => other < key))
    expect_neighbors(set, keys, key)
    if was_smallest_allowed { expect_sound(set, keys) }
  }

  expect_sound(set, [])
  expect set.core.blocks.count() == 1 and blocks.measured_bytes(edit set.core.blocks) <= 512
}

test "any mix of changes agrees with a sorted list" (shape: Shape, seed: u64, steps: Steps) {
  pool = sorted_once(keys_of(shape, 800, seed))
  var model = pool.filter(key => key % 3 == 0)
  var set = PredecessorSet.of(model, seed)
  for step in steps {
    for key in step.keys_in(pool, 800) {
      at = model.partition_point(other => other < key)
      is_stored = model.get(at) == key
      if step.is_insert {
        expect set.insert(key) == not is_stored
        if not is_stored { model.insert(at, key) }
      } else {
        expect set.remove(key) == is_stored
        if is_stored { model.remove(at) }
      }
    }

    expect_sound(set, model)
  }

  expect_all_neighbors(set, model)
  expect_range(set, model, pool[pool.size / 4], pool[pool.size * 3 / 4])
}

test "a range includes both of its ends" {
  set = PredecessorSet.of([0, 10, 20, largest])
  expect set.range(10, 20).list() == [10, 20] and set.range_descending(10, 20).list() == [20, 10]
  expect set.range().list() == [0, 10, 20, largest]
  expect set.range_descending().list() == [largest, 20, 10, 0]
  expect set.range(11, 19).count() == 0 and set.range(20, 10).count() == 0
}

test "a walk that has ended stays ended" {
  set = PredecessorSet.of([1, 2, 3])
  var up = set.range(low: 3), down = set.range_descending(2, 2)
  expect up.next() == 3 and up.next() is none and up.next() is none
  expect down.next() == 2 and down.next() is none and down.next() is none
}

test "a small set's ranges match a sorted list's" (keys: List<u64>, low: u64, high: u64) {
  expect_range(PredecessorSet.of(keys), sorted_once(keys), low, high)
}

test "ranges match a sorted list's when they start or end at the edge of a block" {
  keys = sorted_once(keys_of(each(Shape.all), 300, 4))
  set = PredecessorSet.of(keys)
  var edges = List<u64>()
  for id in block_ids(set) {
    (span, first, last) =
      (set.core.blocks.span(id), try set.core.blocks.first(id), try set.core.blocks.last(id))
    edges.extend([span.low, first, first +% 1, last -% 1, last, span.high])
  }

  for low in edges {
    for high in edges { expect_range(set, keys, low, high) }
  }
}

test "ranges of every length cross the edges of batches" {
  keys = sorted_once(keys_of(each(Shape.all), 500, 7) + [largest])
  set = inserted(keys)
  for count in 1..keys.size by 7 {
    expect_range(set, keys, keys[3], keys[min(3 + count, keys.size - 1)])
    expect_range(set, keys, keys[keys.size - count], largest)
  }
}

test "a copy of a set is independent of it" {
  keys = sorted_once(keys_of(:scattered, 500, 5))
  original = PredecessorSet.of(keys)
  var emptied = copy original
  for key in original.range() { emptied.remove(key) }
  expect_sound(original, keys)
  expect_sound(emptied, [])
}

// This measures after every change. The next two set tighter limits, and measure less often.
test "memory follows the number of keys up and down, however they're scattered" {
  keys = keys_of(each(Shape.all), 4000, 6)
  var set = PredecessorSet.new()
  for key in keys {
    set.insert(key)
    expect measured_bytes(edit set) <= 2048 + 256 * set.size
  }

  for key in keys {
    set.remove(key)
    expect measured_bytes(edit set) <= 2048 + 256 * set.size
  }
}

test "common shapes take at most 50 bytes a key, and give memory back as they shrink" {
  keys = in_order(keys_of(each(Shape.all), 4000, 6), each(Order.all))
  var set = PredecessorSet.new()
  for chunk in keys.chunks(100) {
    for key in chunk { set.insert(key) }
    expect measured_bytes(edit set) <= 2048 + 50 * set.size
  }

  // Blocks empty before they merge, and their list waits until it's a quarter full.
  for chunk in keys.chunks(100) {
    for key in chunk { set.remove(key) }
    expect measured_bytes(edit set) <= 2048 + 175 * set.size
  }
}

// Short runs that are far apart need the most prefixes, since each has a representative inside it.
// Removing keys without merging any blocks then leaves the fewest keys to share the cost.
test "short runs take at most 125 bytes a key as they grow, and 600 as they shrink" {
  var rng = random.new(1)
  (length, count) = (each(15, 29, 30, 58), each(100, 800))
  starts = List.filled_by(count, _ => (rng.next() >> 8) << 8)
  keys = starts.flat_map(start => List.filled_by(length, i => start + u64(i)))
  var set = PredecessorSet.new()
  for chunk in in_order(keys, each(Order.all)).chunks(count) {
    for key in chunk { set.insert(key) }
    expect measured_bytes(edit set) <= 2048 + 125 * set.size
  }

  runs = block_ids(set).map(id => block_keys(set, id))
  doomed = runs.flat_map(run => copy run[7..]) + runs.flat_map(run => copy run[..7])
  for chunk in doomed.chunks(count / 2) {
    for key in chunk { set.remove(key) }
    expect measured_bytes(edit set) <= 2048 + 600 * set.size
  }
}

// Each run would take a node of several kilobytes, if the trie waited for its next regular review.
test "runs that are added to a large dense set take little memory, even briefly" {
  var set = PredecessorSet.of(List.filled_by(600_000, i => u64(i)))
  var runs = List.filled_by(120_000, i => u64(((i / 60 + 1) << 20) + i % 60))
  (count, is_loaded) = (runs.size, each(false, true))
  bytes = sim.bytes_allocated(() => {
    if is_loaded {
      set.add_batch(edit runs)
    } else {
      for key in runs { set.insert(key) }
    }
  })

  expect set.size == 600_000 + count and bytes <= 120 * count
}

// A review lists every block, so the bytes that are allocated show how long reviews take in all.
test "reviews get rarer as a set grows, so that a change takes constant time on average" {
  keys = keys_of(each(Shape.all), 40_000, 6)
  var set = PredecessorSet.new()
  bytes = sim.bytes_allocated(() => {
    for key in keys { set.insert(key) }
    for key in keys { set.remove(key) }
  })

  expect bytes <= 100 * keys.size
}

test "a window that slides over timestamps doesn't grow" {
  var set = PredecessorSet.new()
  for tick in 0..10_000 {
    set.insert(u64(tick) * 1_000_003)
    if set.size > 200 { set.remove(try set.first()) }
    expect measured_bytes(edit set) <= 2048 + 256 * set.size
  }

  expect_sound(set, List.filled_by(200, i => u64(9800 + i) * 1_000_003))
}

fn expect_one_probe_is_usual(set: PredecessorSet, keys: [u64]) {
  expect keys.count(key => set.core.trie.probe(key) != trie.divided) * 100 >= keys.size * 95
}

test "one probe usually finds the block, whether keys are inserted or loaded" {
  shape: Shape = each(:scattered, :from_zero, :to_largest, :across_middle, :addresses, :sparse)
  keys = in_order(keys_of(shape, 4000, 6), each(Order.all))
  expect_one_probe_is_usual(inserted(keys), keys)
  expect_one_probe_is_usual(PredecessorSet.of(keys), keys)
}

test "one probe usually finds the block, after the keys that the trie suited are removed" {
  (dense, scattered) = (keys_of(:from_zero, 8000, 1), keys_of(:scattered, 1000, 1))
  var set = inserted(dense + scattered)
  expect_one_probe_is_usual(set, dense)
  for key in dense { set.remove(key) }
  expect_one_probe_is_usual(set, scattered)
}

test "a list that's loaded in small batches suits the trie too" {
  keys = keys_of(:addresses, 4000, 1).sorted()
  var set = PredecessorSet.new()
  for chunk in keys.chunks(5) {
    var batch = copy chunk
    set.add_batch(edit batch)
  }

  expect_one_probe_is_usual(set, keys)
}

// Returns a set that's been made in one of the ways that take a seed. With enough keys, its trie
// has started again with a new table.
fn seeded(keys: [u64], seed: u64, is_loaded: Bool) -> PredecessorSet {
  if is_loaded { return PredecessorSet.of(keys, seed) }
  var set = PredecessorSet.new(seed)
  for key in keys { set.insert(key) }
  set
}

test "prefixes that were chosen to collide under one seed are spread out under another" {
  (keys, is_loaded) = (keys_of(:addresses, each(0, 2000), 1), each(false, true))
  (known, secret) = (seeded(keys, 0, is_loaded), seeded(keys, each(1, 0x1234_5678), is_loaded))
  codes = List.filled_by(8000, i => u64(i + 1))
  homes = trie.homes_of(known.core.trie, codes)
  chosen = codes.filter(code => homes[code - 1] == 0)
  expect chosen.size >= 20
  expect Set.of(trie.homes_of(secret.core.trie, chosen)).size > chosen.size / 2
}

// Returns 200 runs of 60 consecutive keys, such as the timestamps of a job that runs on a timer.
fn bursts(spacing: u64) -> List<u64> {
  List.filled_by(200 * 60, i => 1_800_000_000_000_000_000 + u64(i / 60) * spacing + u64(i % 60))
}

test "bursts of keys at regular intervals don't pile up in the table" {
  (spacing, seed) = each((1_000_000_000, 949), (646 * 4096, 0), (1_134_903_170 * 256, 0))
  keys = bursts(u64(spacing))
  expect_sound(seeded(keys, u64(seed), each(false, true)), keys)
}
