// A small sorted run of keys, in four cache lines.

must only panic explicitly

part proofs/block

import ./lanes { Lane }
import ./prefix { largest }

pub type BlockId = u32

// The keys from `low` to `high`. It includes both, so that it can end at the largest key.
pub data Span { low: u64, high: u64 } where low <= high

pub fn Span.is_longer_than(self, other: Span) -> Bool { @high - @low > other.high - other.low }

// What a block is made from. `keys` are sorted and all in `span`, whose lowest key is the block's
// representative. `before` and `after` are the set's nearest keys outside the span.
pub data Contents { keys: [u64], span: Span, before: u64?, after: u64? }

// Returns the parts below `representative` and from it on. `cut` is how many keys are below it, and
// each part has to get some.
pub inline fn Contents.split_at(self, representative: u64, cut: Int) -> (Contents, Contents) {
  proved require @span.low < representative <= @span.high, 0 < cut < @keys.size

  (lower, upper) =
    (Span { ..@span, high: representative - 1 }, Span { ..@span, low: representative })
  (
    Contents { keys: @keys[..cut], span: lower, before: @before, after: @keys[cut] },
    Contents { keys: @keys[cut..], span: upper, before: @keys[cut - 1], after: @after },
  )
}

// What a block holds, for claims. `before` and `after` are its fences.
pub spec data View { keys: List<u64>, low: u64, high: u64, before: u64?, after: u64? }

pub spec fn View.covers(self, key: u64) -> Bool { @low <= key <= @high }

// Whether `key` is one of the keys or fences.
pub spec fn View.knows(self, key: u64) -> Bool { @keys.has(key) or @before == key or @after == key }

// Whether the fences are on their proper sides of `key`.
pub spec fn View.encloses(self, key: u64) -> Bool {
  (if @before is some(before) { before < key }) and (if @after is some(after) { key < after })
}

// Whether the keys are all on one side of `query`.
pub spec fn View.is_clear_of(self, query: u64) -> Bool {
  (every key in @keys { key < query }) or (every key in @keys { key > query })
}

pub spec fn View.has_floor(self, query: u64, floor: u64) -> Bool {
  @knows(floor) and floor <= query and every key: u64 { not (@knows(key) and floor < key <= query) }
}

pub spec fn View.has_ceiling(self, query: u64, ceiling: u64) -> Bool {
  @knows(ceiling)
    and query <= ceiling
    and every key: u64 { not (@knows(key) and query <= key < ceiling) }
}

// Whether this is `was` with just `key` added.
pub spec fn View.adds(self, was: View, key: u64) -> Bool {
  self == View { ..was, keys: @keys }
    and @keys.size == was.keys.size + 1
    and not was.keys.has(key)
    and every other: u64 { @keys.has(other) == (other == key or was.keys.has(other)) }
}

// Whether this has the contents' keys and span. It may leave out a fence.
pub spec fn View.shows(self, contents: Contents) -> Bool {
  @keys == contents.keys
    and @low == contents.span.low
    and @high == contents.span.high
    and (@before is none or @before == contents.before)
    and (@after is none or @after == contents.after)
}

// Whether these can be a block's keys. The largest integer never is.
pub spec fn is_rising(keys: [u64]) -> Bool {
  every later in 0..keys.size {
    keys[later] < largest and every earlier in 0..later { keys[earlier] < keys[later] }
  }
}

// A block with fewer keys than this is merged with a neighbor, if it has one.
pub const min_block_size = 7

// The lanes have the keys and then padding, up to `capacity()`. Next come the two fences, and then
// the span. A fence is a copy of the nearest key in the block before or after, or padding if this
// block can't hold that key. It saves a query that's past the block's keys from reading another.
//
// Everything is in one array, so that each cache line is one vector. A key whose lane would equal
// the padding can't be stored.
pub type Block<T: Lane, n> { lanes: [T; n] }
  // The keys are in order, and so are the ends of the span.
  claim (n == 32 or n == 64) and is_in_order(@lanes) and bound_in(@lanes, 0) <= bound_in(@lanes, 1)

// A wide block stores whole keys. A narrow one's keys all have the same top half, which is in its
// last lane, so it only stores their bottom halves.
pub type Wide = Block<u64, 32>
pub type Narrow = Block<u32, 64>

pub const wide_capacity = 28
pub const narrow_capacity = 57
pub const max_lanes = 64

inline fn Block.is_narrow(self) -> Bool { n == 64 }

inline fn Block.capacity(self) -> Int {
  if @is_narrow() { narrow_capacity } else { wide_capacity }
}

inline fn Block.before_lane(self) -> Int { @capacity() }
inline fn Block.after_lane(self) -> Int { @capacity() + 1 }
inline fn Block.span_lane(self) -> Int { @capacity() + 2 }

internal inline fn Block.new() -> Block<T, n> {
  claim result.view().keys.is_empty()
    and result.view().before is none
    and result.view().after is none

  Block { lanes: [T.padding; n] }
}

// Whether one narrow block can hold these sorted keys.
pub inline fn fits_narrow(keys: [u64]) -> Bool {
  claim if is_rising(keys) { result == spec_fits_narrow(keys) }

  0 < keys.size <= narrow_capacity
    and lane_beside<u32>(keys[0], keys[keys.size - 1]) != u32.max_value()
}

// The twin of `fits_narrow`, since a `proved require` can't call code (see yfast.stet). These keys
// needn't be sorted.
pub spec fn spec_fits_narrow(keys: [u64]) -> Bool {
  0 < keys.size <= narrow_capacity and every key in keys { fits_beside(keys[0], key) }
}

// Returns the lane for `key` in a block that has `member`, or padding if it can't hold both.
inline fn lane_beside<T: Lane>(member: u64, key: u64) -> T {
  if (member ^ key) <= T.padding.widen() { T.wrap(key) } else { T.padding }
}

// Replaces everything in the block. The keys have to fit.
internal inline fn Block.fill(edit self, contents: Contents) {
  require contents.keys.size <= @capacity()
  proved require is_rising(contents.keys)
  proved require n != 64 or every key in contents.keys { fits_beside(contents.keys[0], key) }
  claim @view().shows(contents)

  @lanes = [T.padding; n]
  for at, key in contents.keys {
    invariant every k in 0..n {
      @lanes[k] == if k < at { T.wrap(contents.keys[k]) } else { T.padding }
    }

    @lanes[at] = T.wrap(key)
  }

  member = contents.keys.first() else 0
  if contents.before is some(key) { @set_before(member, key) }
  if contents.after is some(key) { @set_after(member, key) }
  @set_bound(0, contents.span.low)
  @set_bound(1, contents.span.high)
  if @is_narrow() { @lanes[n - 1] = T.wrap(member >> 32) }
  proof has_keys(@lanes, contents.keys)
  prove @lanes[capacity_of(n)]
    == if contents.before is some(key) { lane_beside<T>(member, key) } else { T.padding }
  prove @lanes[capacity_of(n) + 1]
    == if contents.after is some(key) { lane_beside<T>(member, key) } else { T.padding }
  proof if contents.before is some(key) { is_kept_or_dropped(@lanes, member, key) }
  proof if contents.after is some(key) { is_kept_or_dropped(@lanes, member, key) }
}

internal inline fn Block.span(self) -> Span {
  claim result.low == @view().low and result.high == @view().high

  Span { low: @bound(0), high: @bound(1) }
}

// Returns the span's low bound for side 0, or its high one for side 1.
inline fn Block.bound(self, side: Int) -> u64 {
  require 0 <= side <= 1
  claim result == bound_in(@lanes, side)

  if not @is_narrow() { return @lanes[@span_lane() + side].widen() }
  at = @span_lane() + 2 * side
  @lanes[at].widen() | (@lanes[at + 1].widen() <<% 32)
}

inline fn Block.set_bound(edit self, side: Int, key: u64) {
  proved require if side == 0 {
    key <= bound_in(@lanes, 1)
  } else {
    side == 1 and bound_in(@lanes, 0) <= key
  }

  claim bound_in(@lanes, side) == key
    and bound_in(@lanes, 1 - side) == bound_in(old @lanes, 1 - side)
  claim every k in 0..n { capacity_of(n) + 2 <= k < 63 or @lanes[k] == (old @lanes)[k] }

  if @is_narrow() {
    at = @span_lane() + 2 * side
    @lanes[at] = T.wrap(key)
    @lanes[at + 1] = T.wrap(key >> 32)
  } else {
    @lanes[@span_lane() + side] = T.wrap(key)
  }
}

// Returns the bits of every key that its lane leaves out.
inline fn Block.base(self) -> u64 {
  claim result == base_of(@lanes)

  if @is_narrow() { @lanes[n - 1].widen() <<% 32 } else { 0 }
}

inline fn Block.shares_base(self, key: u64) -> Bool {
  claim result == (0 <= key - base_of(@lanes) <= T.padding.widen())
  claim if result { T.wrap(key).widen() == key - base_of(@lanes) }

  not @is_narrow() or T.wrap(key >> 32) == @lanes[n - 1]
}

inline fn Block.can_hold(self, key: u64) -> Bool { @shares_base(key) and T.wrap(key) != T.padding }

inline fn Block.key_of(self, lane: T) -> u64? {
  claim result == key_in(@lanes, lane)

  if lane == T.padding { none } else { @base() | lane.widen() }
}

internal inline fn Block.before(self) -> u64? {
  claim result == @view().before

  @key_of(@lanes[@before_lane()])
}

internal inline fn Block.after(self) -> u64? {
  claim result == @view().after

  @key_of(@lanes[@after_lane()])
}

// These two take one of the block's own keys, so that they needn't wait to read the block.
internal inline fn Block.set_before(edit self, member: u64, key: u64) {
  claim @view() == View { ..(old self).view(), before: @view().before }
  claim if @shares_base(member) {
    @view().before == if @can_hold(key) { some(key) } else { none }
  }

  @lanes[@before_lane()] = lane_beside<T>(member, key)
}

internal inline fn Block.set_after(edit self, member: u64, key: u64) {
  claim @view() == View { ..(old self).view(), after: @view().after }
  claim if @shares_base(member) {
    @view().after == if @can_hold(key) { some(key) } else { none }
  }

  @lanes[@after_lane()] = lane_beside<T>(member, key)
}

internal inline fn Block.size(self) -> Int {
  claim result == @view().keys.size

  lanes.rank(@lanes, @capacity(), T.padding)
}

internal inline fn Block.is_too_small(self) -> Bool {
  claim result == (@view().keys.size < min_block_size)

  @lanes[min_block_size - 1] == T.padding
}

internal inline fn Block.first(self) -> u64? {
  claim result == @view().keys.first()

  @key_of(@lanes[0])
}

internal inline fn Block.last(self) -> u64? {
  claim result == @view().keys.last()

  top = T.padding.minus(T.wrap(1))
  @key_of(top.minus(lanes.distance_down(@lanes, @capacity(), top)))
}

internal inline fn Block.key_at(self, at: Int) -> u64? {
  claim result == @view().keys.get(at)

  if 0 <= at < @capacity() { @key_of(@lanes[at]) } else { none }
}

// Returns the largest of the keys and fences that's at most `query`, which has to be in the span.
// Returns none if there isn't one, and may also if the block couldn't hold the query.
internal inline fn Block.floor(self, query: u64) -> u64? {
  proved require @view().encloses(query)
  claim if result is some(key) {
    @view().has_floor(query, key) and query < largest
  } else {
    @view().is_clear_of(query)
  }

  if not @shares_base(query) { return none }

  // This only wraps around if it ends at padding.
  key = query -% lanes.distance_down(@lanes, @span_lane(), T.wrap(query)).widen()
  if T.wrap(key) == T.padding { none } else { key }
}

// The same, for the smallest that's at least `query`.
internal inline fn Block.ceiling(self, query: u64) -> u64? {
  proved require @view().encloses(query)
  claim if result is some(key) {
    @view().has_ceiling(query, key)
  } else {
    @view().is_clear_of(query)
  }

  if not @shares_base(query) { return none }
  key = query +% lanes.distance_up(@lanes, @span_lane(), T.wrap(query)).widen()
  if T.wrap(key) == T.padding { none } else { key }
}

// Returns how many keys are less than `key`.
internal inline fn Block.rank(self, key: u64) -> Int {
  claim 0 <= result <= @view().keys.size
  claim every at, other in @view().keys { (other < key) == (at < result) }

  lane = T.wrap(min(key.saturating_sub(@base()), T.padding.widen()))
  lanes.rank(@lanes, @capacity(), lane)
}

// Copies the keys to the start of `out`, and returns how many there are. It writes past them too.
internal inline fn Block.copy_keys(self, edit out: [u64]) -> Int {
  require out.size >= n
  claim result == @view().keys.size and out[..result] == @view().keys

  base = @base()
  for k in 0..n { out[k] = base | @lanes[k].widen() }
  @size()
}

// Whether the key has a lane that isn't padding, and there's a free place for it.
internal inline fn Block.has_room_for(self, key: u64) -> Bool {
  claim result == @spec_has_room_for(key)

  @can_hold(key) and @lanes[@capacity() - 1] == T.padding
}

// The twin of `has_room_for`.
internal spec fn Block.spec_has_room_for(self, key: u64) -> Bool {
  0 <= key - base_of(@lanes) < T.padding.spec_widen() and @view().keys.size < capacity_of(n)
}

// Adds a new key that there's room for.
internal inline fn Block.insert(edit self, key: u64) {
  proved require @spec_has_room_for(key), not @view().keys.has(key)
  claim @view().adds((old self).view(), key)

  spec (was, at) = (@view().keys, @rank(key))
  lanes.insert(edit @lanes, @capacity(), T.wrap(key))
  proof has_keys(@lanes, was[..at] + [key] + was[at..])
}

// Removes a key that's here.
internal inline fn Block.remove(edit self, key: u64) {
  proved require @view().keys.has(key)
  claim (old self).view().adds(@view(), key)

  lanes.remove(edit @lanes, @capacity(), T.wrap(key))
}

// The ids of the blocks at the two ends of a set, which have no fence to keep up on that side.
pub data Ends { first: BlockId, last: BlockId }

// Adds a key, unless it's already here or would affect another block. Returns whether it did.
internal inline fn Block.insert_if_simple(edit self, key: u64, id: BlockId, ends: Ends) -> Bool {
  spec was = (old self).view()

  proved require was.encloses(key), every other in was.keys { was.encloses(other) }
  claim if result { @view().adds(was, key) } else { @view() == was }
  claim if result and id != ends.first {
    any other in was.keys { other < key }
  }

  claim if result and id != ends.last {
    any other in was.keys { other > key }
  }

  if not @has_room_for(key) { return false }
  lane = T.wrap(key)
  next = lane.plus(lanes.distance_up(@lanes, @span_lane(), lane))
  if next == lane { return false }

  // The ids are tested first, since that's predictable for keys that arrive nearly in order.
  if id != ends.first and lane < @lanes[0] { return false }
  if id != ends.last and next == @lanes[@after_lane()] { return false }
  @insert(key)
  true
}

// Removes a key, unless it isn't here or would affect another block. Returns whether it did.
internal inline fn Block.remove_if_simple(edit self, key: u64, id: BlockId, ends: Ends) -> Bool {
  spec was = (old self).view()

  claim if result {
    was.adds(@view(), key) and @view().keys.size >= min_block_size
  } else {
    @view() == was
  }

  claim if result and id != ends.first {
    any other in was.keys { other < key }
  }

  claim if result and id != ends.last {
    any other in was.keys { other > key }
  }

  if not @can_hold(key) or @lanes[min_block_size] == T.padding { return false }
  lane = T.wrap(key)
  if id != ends.first and lane == @lanes[0] { return false }
  unwanted = if id == ends.last { lane } else { T.padding }
  if not lanes.has_not_before(@lanes, @capacity(), lane, unwanted) { return false }
  @remove(key)
  true
}
