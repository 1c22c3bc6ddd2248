// What the programs in this folder share.

import random

// A program fails with this, to say what was wrong.
pub data Mismatch { what: Text }

// Returns about `count` different keys in a random order, including zero and the largest integer.
// They come in runs that start anywhere, and are spaced at any scale.
pub fn varied_keys(edit rng: random.Rng, count: Size) -> List<u64> {
  var keys: List<u64> = [0, u64.max_value()]
  while keys.size < count {
    (start, spacing) = (rng.next(), u64(1) << rng.below(56))
    for i in 0..rng.below(200) { keys.push(start +% u64(i) * spacing) }
  }

  keys.sort()
  keys.dedup()
  rng.shuffle(edit keys)
  keys
}

// Returns each of these keys, both of its sides, and a query that may be anywhere.
pub fn queries_around(edit rng: random.Rng, keys: [u64]) -> List<u64> {
  keys.flat_map(key => [key -% 1, key, key +% 1, rng.next()])
}
