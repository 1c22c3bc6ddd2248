// A small sorted run of keys, in four cache lines.

import ./lanes { Lane }

pub type BlockId = u32

// The keys from `low` to `high`. It includes both, so that it can end at the largest key.
pub data Span { low: u64, high: u64 } where low <= high

pub fn Span.is_longer_than(self, other: Span) -> Bool { @high - @low > other.high - other.low }

// What a block is made from. `keys` are sorted and all in `span`, whose lowest key is the block's
// representative. `before` and `after` are the set's nearest keys outside the span.
pub data Contents { keys: [u64], span: Span, before: u64?, after: u64? }

// Returns the parts below `representative` and from it on. Each has to get some of the keys.
pub inline fn Contents.split_at(self, representative: u64) -> (Contents, Contents) {
  cut = @keys.partition_point(key => key < representative)
  (lower, upper) =
    (Span { ..@span, high: representative - 1 }, Span { ..@span, low: representative })
  (
    Contents { keys: @keys[..cut], span: lower, before: @before, after: @keys[cut] },
    Contents { keys: @keys[cut..], span: upper, before: @keys[cut - 1], after: @after },
  )
}

// A block with fewer keys than this is merged with a neighbor, if it has one.
pub const min_block_size = 7

// The lanes have the keys and then padding, up to `capacity()`. Next come the two fences, and then
// the span. A fence is a copy of the nearest key in the block before or after, or padding if
// there's none. It saves a query that falls past the block's keys from waiting for a second block.
//
// Everything is in one array, so that each cache line is one vector. A key that equals the padding
// can't be stored.
pub type Block<T: Lane, n> { lanes: [T; n] }

pub type Wide = Block<u64, 32>

pub const wide_capacity = 28

inline fn Block.capacity(self) -> Int { n - 4 }
inline fn Block.before_lane(self) -> Int { @capacity() }
inline fn Block.after_lane(self) -> Int { @capacity() + 1 }
inline fn Block.span_lane(self) -> Int { @capacity() + 2 }

pub inline fn Block.new() -> Block<T, n> { Block { lanes: [T.padding; n] } }

pub inline fn Block.fill(edit self, contents: Contents) {
  require contents.keys.size <= @capacity()

  @lanes = [T.padding; n]
  for at, key in contents.keys { @lanes[at] = T.wrap(key) }
  if contents.before is some(key) { @set_before(key) }
  if contents.after is some(key) { @set_after(key) }
  @lanes[@span_lane()] = T.wrap(contents.span.low)
  @lanes[@span_lane() + 1] = T.wrap(contents.span.high)
}

pub inline fn Block.span(self) -> Span {
  Span { low: @lanes[@span_lane()].widen(), high: @lanes[@span_lane() + 1].widen() }
}

inline fn Block.can_hold(self, key: u64) -> Bool { key < T.padding.widen() }

inline fn Block.key_of(self, lane: T) -> u64? {
  if lane == T.padding { none } else { lane.widen() }
}

pub inline fn Block.before(self) -> u64? { @key_of(@lanes[@before_lane()]) }
pub inline fn Block.after(self) -> u64? { @key_of(@lanes[@after_lane()]) }
pub inline fn Block.set_before(edit self, key: u64) { @lanes[@before_lane()] = T.wrap(key) }
pub inline fn Block.set_after(edit self, key: u64) { @lanes[@after_lane()] = T.wrap(key) }

pub inline fn Block.size(self) -> Int { lanes.rank(@lanes, @capacity(), T.padding) }
pub inline fn Block.is_too_small(self) -> Bool { @lanes[min_block_size - 1] == T.padding }
pub inline fn Block.first(self) -> u64? { @key_of(@lanes[0]) }

pub inline fn Block.last(self) -> u64? {
  @key_of(lanes.nearest_down(@lanes, @capacity(), T.padding.minus(T.wrap(1))))
}

// Returns the largest of the keys and fences that's at most `query`, which has to be in the span.
pub inline fn Block.floor(self, query: u64) -> u64? {
  if not @can_hold(query) { return none }
  @key_of(lanes.nearest_down(@lanes, @span_lane(), T.wrap(query)))
}

// Returns the smallest of the keys and fences that's at least `query`, which has to be in the span.
pub inline fn Block.ceiling(self, query: u64) -> u64? {
  @key_of(lanes.nearest_up(@lanes, @span_lane(), T.wrap(query)))
}

// Returns the lanes of the keys from `low` to `high`, which is below the largest integer.
pub inline fn Block.between(self, low: u64, high: u64) -> [T] {
  @lanes[@rank(low)..@rank(high + 1)]
}

inline fn Block.rank(self, key: u64) -> Int { lanes.rank(@lanes, @capacity(), T.wrap(key)) }

// Copies the keys to the start of `out`, and returns how many there are. It writes past them too.
pub inline fn Block.copy_keys(self, edit out: [u64]) -> Int {
  require out.size >= n

  for k in 0..n { out[k] = @lanes[k].widen() }
  @size()
}

pub inline fn Block.has_room_for(self, key: u64) -> Bool {
  @can_hold(key) and @lanes[@capacity() - 1] == T.padding
}

// Adds a new key that there's room for.
pub inline fn Block.insert(edit self, key: u64) {
  lanes.insert(edit @lanes, @capacity(), T.wrap(key))
}

// Removes a key that's here.
pub inline fn Block.remove(edit self, key: u64) {
  lanes.remove(edit @lanes, @capacity(), T.wrap(key))
}

// The ids of the blocks at the two ends of a set, which have no fence to keep up on that side.
pub data Ends { first: BlockId, last: BlockId }

// Adds a key, unless it's already here or would affect another block. Returns whether it did.
pub inline fn Block.insert_if_simple(edit self, key: u64, id: BlockId, ends: Ends) -> Bool {
  if not @has_room_for(key) { return false }
  lane = T.wrap(key)
  next = lanes.nearest_up(@lanes, @span_lane(), lane)
  if next == lane { return false }

  // The ids are tested first, since that's predictable for keys that arrive nearly in order.
  if id != ends.first and lane < @lanes[0] { return false }
  if id != ends.last and next == @lanes[@after_lane()] { return false }
  @insert(key)
  true
}

// Removes a key, unless it isn't here or would affect another block. Returns whether it did.
pub inline fn Block.remove_if_simple(edit self, key: u64, id: BlockId, ends: Ends) -> Bool {
  if not @can_hold(key) or @lanes[min_block_size] == T.padding { return false }
  lane = T.wrap(key)
  at = @rank(key)
  if at == @capacity() or @lanes[at] != lane { return false }
  if id != ends.first and at == 0 { return false }
  if id != ends.last and (at + 1 == @capacity() or @lanes[at + 1] == T.padding) { return false }
  @remove(key)
  true
}
