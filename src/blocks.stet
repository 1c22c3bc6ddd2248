// All of a set's blocks, by their ids.

must only panic explicitly

import ./block {
  BlockId, Contents, Ends, Narrow, Span, View, Wide, fits_narrow, is_rising, max_lanes,
  min_block_size, narrow_capacity, spec_fits_narrow, wide_capacity,
}
import ./dense_list { DenseList }
import ./prefix { largest }

// A narrow block's id is its index, and a wide one's is its index with this bit set.
internal const wide_bit: BlockId = 1 << 31

// For a narrow block's id, this is past the end of any list.
internal inline fn wide_index(id: BlockId) -> u32 {
  claim result == if id < wide_bit { id + wide_bit } else { id - wide_bit }

  id ^ wide_bit
}

// How many blocks there are of each kind, which says what ids they have.
pub spec data Census { narrow: Int, wide: Int }

pub spec fn Census.has(self, id: BlockId) -> Bool {
  if id < wide_bit { id < @narrow } else { id - wide_bit < @wide }
}

pub spec fn Census.is_within(self, other: Census) -> Bool {
  @narrow <= other.narrow and @wide <= other.wide
}

// Returns what's left once a block has been removed.
pub spec fn Census.without(self, id: BlockId) -> Census {
  Census { narrow: @narrow - Int(id < wide_bit), wide: @wide - Int(id >= wide_bit) }
}

// Returns the id that a block has now, if `gone` may have been removed. The last block of the same
// kind takes over that id, and it's the only one that loses its own.
pub spec fn Census.id_after(self, gone: BlockId, id: BlockId) -> BlockId {
  if @has(id) { id } else { gone }
}

// Each block that's left after a removal is one of the others that there were.
pub proof fn had_an_id(was: Census, gone: BlockId, id: BlockId) {
  spec left = was.without(gone)

  require was.has(gone), left.has(id), was.narrow < wide_bit, was.wide < wide_bit

  claim any old_id: BlockId {
    was.has(old_id) and old_id != gone and left.id_after(gone, old_id) == id
  }

  spec last = u32(if gone < wide_bit { left.narrow } else { wide_bit + left.wide })
  prove left.id_after(gone, if id == gone { last } else { id }) == id
}

pub type Blocks {
  narrow: DenseList<Narrow> = DenseList.new(),
  wide: DenseList<Wide> = DenseList.new(),
}
  claim @narrow.items.size < wide_bit and @wide.items.size < wide_bit

pub spec fn Blocks.census(self) -> Census {
  Census { narrow: @narrow.items.size, wide: @wide.items.size }
}

pub spec fn Blocks.has(self, id: BlockId) -> Bool { @census().has(id) }

// Returns what a block holds.
pub spec fn Blocks.view(self, id: BlockId) -> View {
  claim is_rising(result.keys) and result.keys.size <= narrow_capacity and result.low <= result.high

  if not @has(id) {
    return View { keys: [], low: 0, high: 0, before: none, after: none }
  }

  if id < wide_bit { @narrow.items[id].view() } else { @wide.items[id - wide_bit].view() }
}

// Whether the blocks are as they were, except perhaps for what this one holds.
pub spec fn Blocks.changes_only(self, was: Blocks, id: BlockId) -> Bool {
  @census() == was.census() and every other: BlockId {
    @has(other) == was.has(other) and (other == id or @view(other) == was.view(other))
  }
}

// Whether these are the blocks of `was`, without `gone`.
pub spec fn Blocks.removes(self, was: Blocks, gone: BlockId) -> Bool {
  @census() == was.census().without(gone) and every id: BlockId {
    new_id = @census().id_after(gone, id)
    if was.has(id) and id != gone { @has(new_id) and @view(new_id) == was.view(id) }
  }
}

pub fn Blocks.new() -> Blocks {
  claim every id: BlockId { not result.has(id) }

  Blocks {}
}

pub fn Blocks.count(self) -> Size { @narrow.size() + @wide.size() }

// Returns the numbers of narrow and wide blocks.
pub fn Blocks.counts(self) -> (u32, u32) {
  claim result.0 == @census().narrow and result.1 == @census().wide

  (u32(@narrow.size()), u32(@wide.size()))
}

pub proof fn has_another(blocks: Blocks, id: BlockId) {
  require blocks.has(id)
  claim (blocks.count() > 1) == any other: BlockId { blocks.has(other) and other != id }

  prove blocks.count() <= 1
    or [0, 1, wide_bit, wide_bit + 1].any(other => blocks.has(u32(other)) and other != id)
}

// Whether one block can hold these sorted keys.
pub inline fn fits_in_block(keys: [u64]) -> Bool {
  claim if is_rising(keys) { result == spec_fits_in_block(keys) }

  keys.size <= wide_capacity or fits_narrow(keys)
}

// The twin of `fits_in_block`, since a `proved require` can't call code (see yfast.stet).
spec fn spec_fits_in_block(keys: [u64]) -> Bool {
  keys.size <= wide_capacity or spec_fits_narrow(keys)
}

// Returns the most of these sorted keys that one block can hold, starting with the first.
pub inline fn longest_fit(keys: [u64]) -> Int {
  require keys.size >= narrow_capacity
  proved require keys.size > narrow_capacity, is_rising(keys)
  claim wide_capacity <= result <= narrow_capacity
  claim every count in 0..=result { fits_in_block(keys[..count]) }

  if fits_narrow(keys[..narrow_capacity]) { return narrow_capacity }
  var count = wide_capacity
  while fits_narrow(keys[..count + 1]) { count += 1 }
  count
}

// Makes a block, and returns its id. It takes the place of `spare` if that's of the right kind.
pub inline fn Blocks.put(edit self, contents: Contents, spare: BlockId?) -> BlockId {
  proved require is_rising(contents.keys), spec_fits_in_block(contents.keys)
  proved require if spare is some(id) { @has(id) }
  claim result == spare or not (old self).has(result)
  claim (old self).census().is_within(@census())
  claim @has(result) and @view(result).shows(contents)
  claim every other: BlockId {
    other == result
      or (@has(other) == (old self).has(other) and @view(other) == (old self).view(other))
  }

  if fits_narrow(contents.keys) {
    id = if spare is some(id) and id < wide_bit { id } else { checked(@narrow.push(Narrow.new())) }
    @narrow.at(id).fill(contents)
    id
  } else {
    id = if spare is some(id) and id >= wide_bit {
      id
    } else {
      checked(@wide.push(Wide.new())) | wide_bit
    }

    @wide.at(wide_index(id)).fill(contents)
    id
  }
}

// An index has to leave room for `wide_bit`, and for the id that the trie reserves.
fn checked(index: u32) -> u32 {
  if index >= wide_bit - 1 { panic("a set has at most 2^31 blocks of one kind") }
  index
}

// Removes a block. Returns true if another has taken over its id.
pub fn Blocks.swap_remove(edit self, id: BlockId) -> Bool {
  proved require @has(id)
  claim result == @has(id) and @removes(old self, id)

  if id < wide_bit { @narrow.swap_remove(id) } else { @wide.swap_remove(wide_index(id)) }
}

// Starts to fetch a block from memory. The id needn't be a block's.
pub inline fn Blocks.prefetch(self, id: BlockId) {
  if id < wide_bit { @narrow.prefetch(id) } else { @wide.prefetch(wide_index(id)) }
}

// The rest call a Block's method of the same name. The first four take an id that may not be a
// block's, and then they do nothing.

pub inline fn Blocks.floor(self, id: BlockId, query: u64) -> u64? {
  proved require @view(id).encloses(query)
  claim if result is some(key) {
    @has(id) and @view(id).has_floor(query, key) and query < largest
  } else {
    @view(id).is_clear_of(query)
  }

  if @narrow.get(id) is some(block) { return block.floor(query) }
  (try @wide.get(wide_index(id))).floor(query)
}

pub inline fn Blocks.ceiling(self, id: BlockId, query: u64) -> u64? {
  proved require @view(id).encloses(query)
  claim if result is some(key) {
    @has(id) and @view(id).has_ceiling(query, key)
  } else {
    @view(id).is_clear_of(query)
  }

  if @narrow.get(id) is some(block) { return block.ceiling(query) }
  (try @wide.get(wide_index(id))).ceiling(query)
}

pub inline fn Blocks.insert_if_simple(edit self, id: BlockId, key: u64, ends: Ends) -> Bool {
  spec was = (old self).view(id)

  proved require was.encloses(key), every other in was.keys { was.encloses(other) }
  claim @changes_only(old self, id)
  claim if result { @has(id) and @view(id).adds(was, key) } else { @view(id) == was }
  claim if result and id != ends.first {
    any other in was.keys { other < key }
  }

  claim if result and id != ends.last {
    any other in was.keys { other > key }
  }

  if edit @narrow.get(id) is some(block) { return block.insert_if_simple(key, id, ends) }
  edit block = @wide.get(wide_index(id)) else return false
  block.insert_if_simple(key, id, ends)
}

pub inline fn Blocks.remove_if_simple(edit self, id: BlockId, key: u64, ends: Ends) -> Bool {
  spec was = (old self).view(id)

  claim @changes_only(old self, id)
  claim if result {
    @has(id) and was.adds(@view(id), key) and @view(id).keys.size >= min_block_size
  } else {
    @view(id) == was
  }

  claim if result and id != ends.first {
    any other in was.keys { other < key }
  }

  claim if result and id != ends.last {
    any other in was.keys { other > key }
  }

  if edit @narrow.get(id) is some(block) { return block.remove_if_simple(key, id, ends) }
  edit block = @wide.get(wide_index(id)) else return false
  block.remove_if_simple(key, id, ends)
}

pub inline fn Blocks.span(self, id: BlockId) -> Span {
  proved require @has(id)
  claim result.low == @view(id).low and result.high == @view(id).high

  if id < wide_bit { @narrow.at(id).span() } else { @wide.at(wide_index(id)).span() }
}

pub inline fn Blocks.before(self, id: BlockId) -> u64? {
  proved require @has(id)
  claim result == @view(id).before

  if id < wide_bit { @narrow.at(id).before() } else { @wide.at(wide_index(id)).before() }
}

pub inline fn Blocks.after(self, id: BlockId) -> u64? {
  proved require @has(id)
  claim result == @view(id).after

  if id < wide_bit { @narrow.at(id).after() } else { @wide.at(wide_index(id)).after() }
}

pub inline fn Blocks.set_before(edit self, id: BlockId, member: u64, key: u64) {
  proved require @has(id), @view(id).keys.has(member)
  claim @changes_only(old self, id)
  claim @view(id) == View { ..(old self).view(id), before: @view(id).before }
  claim @view(id).before is none or @view(id).before == key

  if id < wide_bit {
    @narrow.at(id).set_before(member, key)
  } else {
    @wide.at(wide_index(id)).set_before(member, key)
  }
}

pub inline fn Blocks.set_after(edit self, id: BlockId, member: u64, key: u64) {
  proved require @has(id), @view(id).keys.has(member)
  claim @changes_only(old self, id)
  claim @view(id) == View { ..(old self).view(id), after: @view(id).after }
  claim @view(id).after is none or @view(id).after == key

  if id < wide_bit {
    @narrow.at(id).set_after(member, key)
  } else {
    @wide.at(wide_index(id)).set_after(member, key)
  }
}

pub inline fn Blocks.is_too_small(self, id: BlockId) -> Bool {
  proved require @has(id)
  claim result == (@view(id).keys.size < min_block_size)

  if id < wide_bit {
    @narrow.at(id).is_too_small()
  } else {
    @wide.at(wide_index(id)).is_too_small()
  }
}

pub inline fn Blocks.first(self, id: BlockId) -> u64? {
  proved require @has(id)
  claim result == @view(id).keys.first()

  if id < wide_bit { @narrow.at(id).first() } else { @wide.at(wide_index(id)).first() }
}

pub inline fn Blocks.last(self, id: BlockId) -> u64? {
  proved require @has(id)
  claim result == @view(id).keys.last()

  if id < wide_bit { @narrow.at(id).last() } else { @wide.at(wide_index(id)).last() }
}

pub inline fn Blocks.key_at(self, id: BlockId, at: Int) -> u64? {
  proved require @has(id)
  claim result == @view(id).keys.get(at)

  if id < wide_bit { @narrow.at(id).key_at(at) } else { @wide.at(wide_index(id)).key_at(at) }
}

pub inline fn Blocks.copy_keys(self, id: BlockId, edit out: [u64]) -> Int {
  proved require @has(id), out.size >= max_lanes
  claim result == @view(id).keys.size and out[..result] == @view(id).keys

  if id < wide_bit {
    @narrow.at(id).copy_keys(edit out)
  } else {
    @wide.at(wide_index(id)).copy_keys(edit out)
  }
}

pub inline fn Blocks.has_room_for(self, id: BlockId, key: u64) -> Bool {
  proved require @has(id)
  claim result == @spec_has_room_for(id, key)

  if id < wide_bit {
    @narrow.at(id).has_room_for(key)
  } else {
    @wide.at(wide_index(id)).has_room_for(key)
  }
}

// The twin of `has_room_for`.
pub spec fn Blocks.spec_has_room_for(self, id: BlockId, key: u64) -> Bool {
  @has(id)
    and if id < wide_bit {
      @narrow.items[id].spec_has_room_for(key)
    } else {
      @wide.items[id - wide_bit].spec_has_room_for(key)
    }
}

pub inline fn Blocks.insert(edit self, id: BlockId, key: u64) {
  proved require @spec_has_room_for(id, key), not @view(id).keys.has(key)
  claim @changes_only(old self, id)
  claim @view(id).adds((old self).view(id), key)

  if id < wide_bit { @narrow.at(id).insert(key) } else { @wide.at(wide_index(id)).insert(key) }
}

pub inline fn Blocks.remove(edit self, id: BlockId, key: u64) {
  proved require @has(id), @view(id).keys.has(key)
  claim @changes_only(old self, id)
  claim (old self).view(id).adds(@view(id), key)

  if id < wide_bit { @narrow.at(id).remove(key) } else { @wide.at(wide_index(id)).remove(key) }
}

pub inline fn Blocks.size(self, id: BlockId) -> Int {
  proved require @has(id)
  claim result == @view(id).keys.size

  if id < wide_bit { @narrow.at(id).size() } else { @wide.at(wide_index(id)).size() }
}

pub inline fn Blocks.rank(self, id: BlockId, key: u64) -> Int {
  proved require @has(id)
  claim 0 <= result <= @view(id).keys.size
  claim every at, other in @view(id).keys { (other < key) == (at < result) }

  if id < wide_bit { @narrow.at(id).rank(key) } else { @wide.at(wide_index(id)).rank(key) }
}
