import random

const largest = u64.max_value()

// Checks every rule about the set's layout, and that it holds exactly these sorted keys.
fn expect_sound(set: PredecessorSet, keys: [u64]) {
  var stored = List<u64>(), representatives = List<u64>()
  var current: BlockId? = 0, previous: BlockId? = none
  while current is some(id) {
    leaf = set.leaves.at(id)
    expect leaf.previous == previous
    expect leaf.span.low
      == if previous is some(other) { set.leaves.at(other).span.high + 1 } else { 0 }
    expect (leaf.next is none) == (leaf.span.high == largest)
    expect set.trie.find(leaf.span.low) == id and set.trie.find(leaf.span.high) == id
    expect leaf.block.keys().all(key => leaf.span.low <= key <= leaf.span.high)
    expect leaf.block.size <= 128 and (leaf.block.size >= 32 or set.leaves.size() == 1)

    stored.extend(leaf.block.keys())
    representatives.push(leaf.span.low)
    (previous, current) = (id, leaf.next)
  }

  expect stored == keys and set.size == keys.size and set.is_empty() == keys.is_empty()
  expect set.leaves.size() == representatives.size
  trie.expect_prefixes(set.trie, representatives)
}

// Checks every answer about one query against a sorted list.
fn expect_neighbors(set: PredecessorSet, keys: [u64], query: u64) {
  below = keys.partition_point(key => key < query)
  up_to = keys.partition_point(key => key <= query)
  expect set.has(query) == (below < up_to)
  expect set.predecessor(query) == keys[..below].last()
  expect set.floor(query) == keys[..up_to].last()
  expect set.ceiling(query) == keys[below..].first()
  expect set.successor(query) == keys[up_to..].first()
}

// Tries the ends of the number line, and both sides of every key and every representative.
fn expect_all_neighbors(set: PredecessorSet, keys: [u64]) {
  expect set.first() == keys.first() and set.last() == keys.last()
  representatives = List.filled_by(set.leaves.size(), id => set.leaves.at(u32(id)).span.low)
  for point in sorted_once(keys + representatives + [largest]) {
    for query in [point -% 1, point, point +% 1] { expect_neighbors(set, keys, query) }
  }
}

type Shape = scattered | from_zero | to_largest | across_middle | clusters | every_scale | addresses

// Returns keys in no particular order. Some shapes repeat a few.
fn keys_of(shape: Shape, count: Size, seed: u64) -> List<u64> {
  var rng = random.new(seed)
  centers = List.filled_by(count / 100 + 1, _ => rng.next())
  var keys = List.filled_by(count, i => match shape {
    :scattered => rng.next()
    :from_zero => u64(i)
    :to_largest => largest - u64(i)
    :across_middle => (u64(1) << 63) - u64(count / 2) + u64(i)
    :clusters => centers[i / 100] +% u64(i % 100)
    :every_scale => rng.next() >> rng.below(64)
    :addresses => 0x7fff_0000_0000 + 4096 * u64(i)
  })

  rng.shuffle(edit keys)
  keys
}

type Order = shuffled | ascending | descending

fn in_order(keys: [u64], order: Order) -> List<u64> {
  match order {
    :shuffled => keys
    :ascending => keys.sorted()
    :descending => keys.sorted().reversed()
  }
}

fn sorted_once(keys: [u64]) -> List<u64> {
  var sorted = keys.sorted()
  sorted.dedup()
  sorted
}

test "an empty set has nothing" {
  set = PredecessorSet.new()
  expect_sound(set, [])
  expect_all_neighbors(set, [])
}

test "a key is only inserted once" {
  var set = PredecessorSet.new()
  key = each(0, 7, largest)
  expect set.insert(key) and not set.insert(key) and set.has(key)
  expect_sound(set, [key])
}

test "a full block splits for a new key at any position, and not for a repeated one" {
  keys = List.filled_by(128, i => u64(2 * i + 1))
  var set = PredecessorSet.of(keys)
  expect not set.insert(1) and set.leaves.size() == 1

  key = u64(2 * each(0..=128))
  expect set.insert(key) and set.leaves.size() == 2
  expect_sound(set, sorted_once(keys + [key]))
}

test "inserted keys are kept, whatever their shape and order" {
  keys = in_order(keys_of(each(Shape.all), 1500, 1), each(Order.all))
  set = PredecessorSet.of(keys)
  expect_sound(set, sorted_once(keys))

  model = Set.of(keys)
  for key in keys {
    expect set.has(key) and set.has(key +% 1) == model.has(key +% 1)
  }
}

test "floor and ceiling may return the query, and predecessor and successor don't" {
  set = PredecessorSet.of([30, 10, 20])
  expect set.floor(20) == 20 and set.ceiling(20) == 20
  expect set.predecessor(20) == 10 and set.successor(20) == 30
  expect set.floor(25) == 20 and set.ceiling(25) == 30
  expect set.floor(9) is none and set.ceiling(31) is none
}

test "neighbors don't wrap around at zero or the largest integer" {
  set = PredecessorSet.of([0, largest])
  expect set.predecessor(0) is none and set.successor(largest) is none
  expect set.floor(0) == 0 and set.ceiling(largest) == largest
  expect set.successor(0) == largest and set.predecessor(largest) == 0
}

test "a small set's neighbors match a sorted list's" (keys: List<u64>, query: u64) {
  set = PredecessorSet.of(keys)
  expect_neighbors(set, sorted_once(keys), query)
  expect_all_neighbors(set, sorted_once(keys))
}

test "neighbors match a sorted list's across blocks" {
  keys = keys_of(each(Shape.all), 1500, 2)
  expect_all_neighbors(PredecessorSet.of(keys), sorted_once(keys))
}
