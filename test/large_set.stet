// Checks a built program against a sorted list, at a size where block ids pass 16 bits and the
// table and lists are resized many times.

import random
import yfast { PredecessorSet }

const key_count = 3_000_000

data Mismatch { what: Text }

fn check(set: PredecessorSet, keys: [u64], queries: [u64]) {
  if set.size != keys.size or set.range().list() != keys { fail Mismatch { what: "keys" } }
  if set.range_descending().list() != keys.reversed() { fail Mismatch { what: "descending keys" } }
  for query in queries {
    below = keys.partition_point(key => key < query)
    up_to = keys.partition_point(key => key <= query)
    is_right = set.predecessor(query) == keys[..below].last()
      and set.floor(query) == keys[..up_to].last()
      and set.ceiling(query) == keys[below..].first()
      and set.successor(query) == keys[up_to..].first()
    end = min(below + Int(query % 300), keys.size)
    if query % 8 == 0 and below < end {
      (low, high) = (keys[below], keys[end - 1])
      is_walked = set.range(low, high).list() == keys[below..end]
        and set.range_descending(low, high).list() == keys[below..end].reversed()
      if not is_walked { fail Mismatch { what: "range from {query}" } }
    }

    if not is_right { fail Mismatch { what: "neighbors of {query}" } }
  }
}

fn main() {
  // The keys come in runs that start anywhere, and are spaced at any scale.
  var rng = random.new(1), keys: List<u64> = [0, u64.max_value()]
  while keys.size < key_count {
    (start, spacing) = (rng.next(), u64(1) << rng.below(56))
    for i in 0..rng.below(200) { keys.push(start +% u64(i) * spacing) }
  }

  keys.sort()
  keys.dedup()
  rng.shuffle(edit keys)
  queries = keys[..30_000].flat_map(key => [key -% 1, key, key +% 1, rng.next()])

  check(PredecessorSet.of(keys), keys.sorted(), queries)
  check(PredecessorSet.of(keys.sorted()), keys.sorted(), queries)

  var set = PredecessorSet.new()
  for key in keys { set.insert(key) }
  check(set, keys.sorted(), queries)

  // Replaces a third of the keys with others that are just like them.
  for edit key in keys[..keys.size / 3] {
    if set.insert(key ^ 0x5555) {
      set.remove(key)
      key ^= 0x5555
    }
  }

  check(set, keys.sorted(), queries)
  while not keys.is_empty() {
    for key in keys.split_off(keys.size / 20) { set.remove(key) }
    check(set, keys.sorted(), queries)
  }
}
