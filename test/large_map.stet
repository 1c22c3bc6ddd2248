// Checks a built program's map against a sorted list, at a size where block ids pass 16 bits and
// the lists of rows are resized many times. The values are text, so that each owns some memory.

import random
import yfast { PredecessorMap }
import ./common { Mismatch, queries_around, varied_keys }

const key_count = 2_000_000

// A key's value says which key it was given to, and in which round.
fn value_for(key: u64, round: Int) -> Text { "{key.hex(16)} from round {round}" }

fn is_entry(entry: (u64, read Text)?, expected: u64?, round: Int) -> Bool {
  (key, value) = entry else return expected is none
  key == expected and value == value_for(key, round)
}

fn is_walked(map: PredecessorMap<Text>, keys: [u64], low: u64, high: u64, round: Int) -> Bool {
  var up = map.range(low, high), down = map.range_descending(low, high)
  for key in keys {
    if not is_entry(up.next(), key, round) { return false }
  }

  for key in reverse keys {
    if not is_entry(down.next(), key, round) { return false }
  }

  up.next() is none and down.next() is none
}

fn check(map: PredecessorMap<Text>, keys: [u64], queries: [u64], round: Int) {
  if map.size != keys.size or not is_walked(map, keys, 0, u64.max_value(), round) {
    fail Mismatch { what: "entries" }
  }

  for query in queries {
    below = keys.partition_point(key => key < query)
    up_to = keys.partition_point(key => key <= query)
    is_right = is_entry(map.predecessor(query), keys[..below].last(), round)
      and is_entry(map.floor(query), keys[..up_to].last(), round)
      and is_entry(map.ceiling(query), keys[below..].first(), round)
      and is_entry(map.successor(query), keys[up_to..].first(), round)
      and (map.get(query) is not none) == (below < up_to)
    if not is_right { fail Mismatch { what: "neighbors of {query}" } }

    part = keys[below..].first_items(Int(query % 300))
    if query % 64 == 0
        and part.last() is some(high)
        and not is_walked(map, part, query, high, round) {
      fail Mismatch { what: "range from {query}" }
    }
  }
}

fn main() {
  var rng = random.new(1)
  var keys = varied_keys(edit rng, key_count)
  queries = queries_around(edit rng, keys[..20_000])

  // Each key is listed twice.
  pairs = [0, 1].flat_map(round => keys.map(key => (key, value_for(key, round))))
  check(PredecessorMap.of(pairs), keys.sorted(), queries, 1)

  var map = PredecessorMap<Text>.new()
  for key in keys { map.put(key, value_for(key, 2)) }
  for key in keys {
    if map.put(key, value_for(key, 3)) != value_for(key, 2) { fail Mismatch { what: "put {key}" } }
  }

  check(map, keys.sorted(), queries, 3)
  while not keys.is_empty() {
    for key in keys.split_off(keys.size / 20) {
      if map.remove(key) != value_for(key, 3) { fail Mismatch { what: "remove {key}" } }
    }

    check(map, keys.sorted(), queries, 3)
  }
}
