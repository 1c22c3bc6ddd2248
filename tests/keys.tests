// The keys that the tests use, and the steps that generated tests take with them.

import random
import ../src/prefix { largest }

pub type Shape =
  | scattered
  | from_zero
  | to_largest
  | across_middle
  | clusters
  | every_scale
  | addresses
  | half_edges
  | sparse

// Returns keys in no particular order. Some shapes repeat a few. The last two mix narrow blocks
// with wide ones.
pub fn keys_of(shape: Shape, count: Size, seed: u64) -> List<u64> {
  var rng = random.new(seed)
  centers = List.filled_by(count / 100 + 1, _ => rng.next())
  var keys = List.filled_by(count, i => match shape {
    :scattered => rng.next()
    :from_zero => u64(i)
    :to_largest => largest - u64(i)
    :across_middle => (u64(1) << 63) - u64(count / 2) + u64(i)
    :clusters => centers[i / 100] +% u64(i % 100)
    :every_scale => rng.next() >> rng.below(64)
    :addresses => 0x7fff_0000_0000 + 4096 * u64(i)
    :half_edges => (u64(i / 90 + 1) << 32) - 45 + u64(i % 90)
    :sparse => u64(rng.below(count << 27))
  })

  rng.shuffle(edit keys)
  keys
}

pub type Order = shuffled | ascending | descending

pub fn in_order(keys: [u64], order: Order) -> List<u64> {
  match order {
    :shuffled => keys
    :ascending => keys.sorted()
    :descending => keys.sorted().reversed()
  }
}

pub fn sorted_once(keys: [u64]) -> List<u64> {
  var sorted = keys.sorted()
  sorted.dedup()
  sorted
}

// A step adds or removes a run of a pool's keys, since single keys would seldom split or merge a
// block.
pub type Sixteenths = Int where 0 <= it < 16
pub data Step { is_insert: Bool, start: Sixteenths, length: Sixteenths, is_every_other: Bool }
pub type Steps = List<Step> where it.size <= 16

// Returns the keys that a step adds or removes, of a pool that was drawn as `pool_count` keys. That
// may have fewer, once its repeats are gone.
pub fn Step.keys_in(self, pool: [u64], pool_count: Size) -> List<u64> {
  run = pool[pool.size * @start / 16..].first_items(pool_count * @length / 16 + 1)
  run.chunks(if @is_every_other { 2 } else { 1 }).map(chunk => chunk[0])
}
