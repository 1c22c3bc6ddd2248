// Checks a built program against a sorted list, at a size where block ids pass 16 bits and the
// table and lists are resized many times.

import random
import yfast { PredecessorSet }
import ./common { Mismatch, queries_around, varied_keys }

const key_count = 3_000_000

fn check(set: PredecessorSet, keys: [u64], queries: [u64]) {
  if set.size != keys.size or set.range().list() != keys { fail Mismatch { what: "keys" } }
  if set.range_descending().list() != keys.reversed() { fail Mismatch { what: "descending keys" } }
  for query in queries {
    below = keys.partition_point(key => key < query)
    up_to = keys.partition_point(key => key <= query)
    is_right = set.predecessor(query) == keys[..below].last()
      and set.floor(query) == keys[..up_to].last()
      and set.ceiling(query) == keys[below..].first()
      and set.successor(query) == keys[up_to..].first()
    end = min(below + Int(query % 300), keys.size)
    if query % 8 == 0 and below < end {
      (low, high) = (keys[below], keys[end - 1])
      is_walked = set.range(low, high).list() == keys[below..end]
        and set.range_descending(low, high).list() == keys[below..end].reversed()
      if not is_walked { fail Mismatch { what: "range from {query}" } }
    }

    if not is_right { fail Mismatch { what: "neighbors of {query}" } }
  }
}

fn main() {
  var rng = random.new(1)
  var keys = varied_keys(edit rng, key_count)
  queries = queries_around(edit rng, keys[..30_000])

  check(PredecessorSet.of(keys), keys.sorted(), queries)
  check(PredecessorSet.of(keys.sorted()), keys.sorted(), queries)

  var set = PredecessorSet.new()
  for key in keys { set.insert(key) }
  check(set, keys.sorted(), queries)

  // Replaces a third of the keys with others that are just like them.
  for edit key in keys[..keys.size / 3] {
    if set.insert(key ^ 0x5555) {
      set.remove(key)
      key ^= 0x5555
    }
  }

  check(set, keys.sorted(), queries)
  while not keys.is_empty() {
    for key in keys.split_off(keys.size / 20) { set.remove(key) }
    check(set, keys.sorted(), queries)
  }
}
