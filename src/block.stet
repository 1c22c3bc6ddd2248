// A small sorted run of keys, in four cache lines.

import ./lanes { Lane }

pub type BlockId = u32

// The keys from `low` to `high`. It includes both, so that it can end at the largest key.
pub data Span { low: u64, high: u64 } where low <= high

pub fn Span.is_longer_than(self, other: Span) -> Bool { @high - @low > other.high - other.low }

// What a block is made from. `keys` are sorted and all in `span`, whose lowest key is the block's
// representative. `before` and `after` are the set's nearest keys outside the span.
pub data Contents { keys: [u64], span: Span, before: u64?, after: u64? }

// Returns the parts below `representative` and from it on. `cut` is how many keys are below it, and
// each part has to get some.
pub inline fn Contents.split_at(self, representative: u64, cut: Int) -> (Contents, Contents) {
  (lower, upper) =
    (Span { ..@span, high: representative - 1 }, Span { ..@span, low: representative })
  (
    Contents { keys: @keys[..cut], span: lower, before: @before, after: @keys[cut] },
    Contents { keys: @keys[cut..], span: upper, before: @keys[cut - 1], after: @after },
  )
}

// A block with fewer keys than this is merged with a neighbor, if it has one.
pub const min_block_size = 7

// The lanes have the keys and then padding, up to `capacity()`. Next come the two fences, and then
// the span. A fence is a copy of the nearest key in the block before or after, or padding if this
// block can't hold that key. It saves a query that's past the block's keys from reading another.
//
// Everything is in one array, so that each cache line is one vector. A key whose lane would equal
// the padding can't be stored.
pub type Block<T: Lane, n> { lanes: [T; n] }

// A wide block stores whole keys. A narrow one's keys all have the same top half, which is in its
// last lane, so it only stores their bottom halves.
pub type Wide = Block<u64, 32>
pub type Narrow = Block<u32, 64>

pub const wide_capacity = 28
pub const narrow_capacity = 57
pub const max_lanes = 64

inline fn Block.is_narrow(self) -> Bool { n == 64 }

inline fn Block.capacity(self) -> Int {
  if @is_narrow() { narrow_capacity } else { wide_capacity }
}

inline fn Block.before_lane(self) -> Int { @capacity() }
inline fn Block.after_lane(self) -> Int { @capacity() + 1 }
inline fn Block.span_lane(self) -> Int { @capacity() + 2 }

internal inline fn Block.new() -> Block<T, n> { Block { lanes: [T.padding; n] } }

// Whether one narrow block can hold these sorted keys.
pub inline fn fits_narrow(keys: [u64]) -> Bool {
  0 < keys.size <= narrow_capacity
    and lane_beside<u32>(keys[0], keys[keys.size - 1]) != u32.max_value()
}

// Returns the lane for `key` in a block that has `member`, or padding if it can't hold both.
inline fn lane_beside<T: Lane>(member: u64, key: u64) -> T {
  if (member ^ key) <= T.padding.widen() { T.wrap(key) } else { T.padding }
}

// Replaces everything in the block. The keys have to fit.
internal inline fn Block.fill(edit self, contents: Contents) {
  require contents.keys.size <= @capacity()

  @lanes = [T.padding; n]
  for at, key in contents.keys { @lanes[at] = T.wrap(key) }
  member = contents.keys.first() else 0
  if contents.before is some(key) { @set_before(member, key) }
  if contents.after is some(key) { @set_after(member, key) }
  @set_bound(0, contents.span.low)
  @set_bound(1, contents.span.high)
  if @is_narrow() { @lanes[n - 1] = T.wrap(member >> 32) }
}

internal inline fn Block.span(self) -> Span { Span { low: @bound(0), high: @bound(1) } }

// Returns the span's low bound for side 0, or its high one for side 1.
inline fn Block.bound(self, side: Int) -> u64 {
  if not @is_narrow() { return @lanes[@span_lane() + side].widen() }
  at = @span_lane() + 2 * side
  @lanes[at].widen() | (@lanes[at + 1].widen() <<% 32)
}

inline fn Block.set_bound(edit self, side: Int, key: u64) {
  if @is_narrow() {
    @lanes[@span_lane() + 2 * side] = T.wrap(key)
    @lanes[@span_lane() + 2 * side + 1] = T.wrap(key >> 32)
  } else {
    @lanes[@span_lane() + side] = T.wrap(key)
  }
}

// Returns the bits of every key that its lane leaves out.
inline fn Block.base(self) -> u64 {
  if @is_narrow() { @lanes[n - 1].widen() <<% 32 } else { 0 }
}

inline fn Block.shares_base(self, key: u64) -> Bool {
  not @is_narrow() or T.wrap(key >> 32) == @lanes[n - 1]
}

inline fn Block.can_hold(self, key: u64) -> Bool { @shares_base(key) and T.wrap(key) != T.padding }

inline fn Block.key_of(self, lane: T) -> u64? {
  if lane == T.padding { none } else { @base() | lane.widen() }
}

internal inline fn Block.before(self) -> u64? { @key_of(@lanes[@before_lane()]) }
internal inline fn Block.after(self) -> u64? { @key_of(@lanes[@after_lane()]) }

// These two take one of the block's own keys, so that they needn't wait to read the block.
internal inline fn Block.set_before(edit self, member: u64, key: u64) {
  @lanes[@before_lane()] = lane_beside<T>(member, key)
}

internal inline fn Block.set_after(edit self, member: u64, key: u64) {
  @lanes[@after_lane()] = lane_beside<T>(member, key)
}

internal inline fn Block.size(self) -> Int { lanes.rank(@lanes, @capacity(), T.padding) }
internal inline fn Block.is_too_small(self) -> Bool { @lanes[min_block_size - 1] == T.padding }
internal inline fn Block.first(self) -> u64? { @key_of(@lanes[0]) }

internal inline fn Block.last(self) -> u64? {
  top = T.padding.minus(T.wrap(1))
  @key_of(top.minus(lanes.distance_down(@lanes, @capacity(), top)))
}

// Returns the largest of the keys and fences that's at most `query`, which has to be in the span.
// Returns none if there isn't one, and may also if the block couldn't hold the query.
internal inline fn Block.floor(self, query: u64) -> u64? {
  if not @shares_base(query) { return none }

  // This only wraps around if it ends at padding.
  key = query -% lanes.distance_down(@lanes, @span_lane(), T.wrap(query)).widen()
  if T.wrap(key) == T.padding { none } else { key }
}

// The same, for the smallest that's at least `query`.
internal inline fn Block.ceiling(self, query: u64) -> u64? {
  if not @shares_base(query) { return none }
  key = query +% lanes.distance_up(@lanes, @span_lane(), T.wrap(query)).widen()
  if T.wrap(key) == T.padding { none } else { key }
}

// Returns how many keys are less than `key`.
internal inline fn Block.rank(self, key: u64) -> Int {
  lane = T.wrap(min(key.saturating_sub(@base()), T.padding.widen()))
  lanes.rank(@lanes, @capacity(), lane)
}

// Copies the keys to the start of `out`, and returns how many there are. It writes past them too.
internal inline fn Block.copy_keys(self, edit out: [u64]) -> Int {
  require out.size >= n

  base = @base()
  for k in 0..n { out[k] = base | @lanes[k].widen() }
  @size()
}

internal inline fn Block.has_room_for(self, key: u64) -> Bool {
  @can_hold(key) and @lanes[@capacity() - 1] == T.padding
}

// Adds a new key that there's room for.
internal inline fn Block.insert(edit self, key: u64) {
  lanes.insert(edit @lanes, @capacity(), T.wrap(key))
}

// Removes a key that's here.
internal inline fn Block.remove(edit self, key: u64) {
  lanes.remove(edit @lanes, @capacity(), T.wrap(key))
}

// The ids of the blocks at the two ends of a set, which have no fence to keep up on that side.
pub data Ends { first: BlockId, last: BlockId }

// Adds a key, unless it's already here or would affect another block. Returns whether it did.
internal inline fn Block.insert_if_simple(edit self, key: u64, id: BlockId, ends: Ends) -> Bool {
  if not @has_room_for(key) { return false }
  lane = T.wrap(key)
  next = lane.plus(lanes.distance_up(@lanes, @span_lane(), lane))
  if next == lane { return false }

  // The ids are tested first, since that's predictable for keys that arrive nearly in order.
  if id != ends.first and lane < @lanes[0] { return false }
  if id != ends.last and next == @lanes[@after_lane()] { return false }
  @insert(key)
  true
}

// Removes a key, unless it isn't here or would affect another block. Returns whether it did.
internal inline fn Block.remove_if_simple(edit self, key: u64, id: BlockId, ends: Ends) -> Bool {
  if not @can_hold(key) or @lanes[min_block_size] == T.padding { return false }
  lane = T.wrap(key)
  if id != ends.first and lane == @lanes[0] { return false }
  unwanted = if id == ends.last { lane } else { T.padding }
  if not lanes.has_not_before(@lanes, @capacity(), lane, unwanted) { return false }
  @remove(key)
  true
}
