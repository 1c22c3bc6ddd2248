// All of a set's blocks, by their ids.

import ./block {
  BlockId, Contents, Ends, Narrow, Span, Wide, fits_narrow, narrow_capacity, wide_capacity,
}
import ./dense_list { DenseList }

// A narrow block's id is its index, and a wide one's is its index with this bit set.
const wide_bit: BlockId = 1 << 31

pub type Blocks {
  narrow: DenseList<Narrow> = DenseList.new(),
  wide: DenseList<Wide> = DenseList.new(),
}

pub fn Blocks.new() -> Blocks { Blocks {} }

pub fn Blocks.count(self) -> Size { @narrow.size() + @wide.size() }

// Whether one block can hold these sorted keys.
pub inline fn fits_in_block(keys: [u64]) -> Bool { keys.size <= wide_capacity or fits_narrow(keys) }

// Returns the most of these sorted keys that one block can hold, starting with the first.
pub inline fn longest_fit(keys: [u64]) -> Int {
  require keys.size >= narrow_capacity

  if fits_narrow(keys[..narrow_capacity]) { return narrow_capacity }
  var count = wide_capacity
  while fits_narrow(keys[..count + 1]) { count += 1 }
  count
}

// Makes a block, and returns its id. It takes the place of `spare` if that's of the right kind.
pub inline fn Blocks.put(edit self, contents: Contents, spare: BlockId?) -> BlockId {
  if fits_narrow(contents.keys) {
    id = if spare is some(id) and id < wide_bit { id } else { checked(@narrow.push(Narrow.new())) }
    @narrow.at(id).fill(contents)
    id
  } else {
    id = if spare is some(id) and id >= wide_bit {
      id
    } else {
      checked(@wide.push(Wide.new())) | wide_bit
    }

    @wide.at(id ^ wide_bit).fill(contents)
    id
  }
}

// An index has to leave room for `wide_bit`, and for the id that the trie reserves.
fn checked(index: u32) -> u32 {
  require index < wide_bit - 1

  index
}

// Removes a block. Returns true if another has taken over its id.
pub fn Blocks.swap_remove(edit self, id: BlockId) -> Bool {
  if id < wide_bit { @narrow.swap_remove(id) } else { @wide.swap_remove(id ^ wide_bit) }
}

// Starts to fetch a block from memory. The id needn't be a block's.
pub inline fn Blocks.prefetch(self, id: BlockId) {
  if id < wide_bit { @narrow.prefetch(id) } else { @wide.prefetch(id ^ wide_bit) }
}

// The rest call a Block's method of the same name. The first four take an id that may not be a
// block's, and then they do nothing.

pub inline fn Blocks.floor(self, id: BlockId, query: u64) -> u64? {
  if @narrow.get(id) is some(block) { return block.floor(query) }
  (try @wide.get(id ^ wide_bit)).floor(query)
}

pub inline fn Blocks.ceiling(self, id: BlockId, query: u64) -> u64? {
  if @narrow.get(id) is some(block) { return block.ceiling(query) }
  (try @wide.get(id ^ wide_bit)).ceiling(query)
}

pub inline fn Blocks.insert_if_simple(edit self, id: BlockId, key: u64, ends: Ends) -> Bool {
  if edit @narrow.get(id) is some(block) { return block.insert_if_simple(key, id, ends) }
  edit block = @wide.get(id ^ wide_bit) else return false
  block.insert_if_simple(key, id, ends)
}

pub inline fn Blocks.remove_if_simple(edit self, id: BlockId, key: u64, ends: Ends) -> Bool {
  if edit @narrow.get(id) is some(block) { return block.remove_if_simple(key, id, ends) }
  edit block = @wide.get(id ^ wide_bit) else return false
  block.remove_if_simple(key, id, ends)
}

pub inline fn Blocks.span(self, id: BlockId) -> Span {
  if id < wide_bit { @narrow.at(id).span() } else { @wide.at(id ^ wide_bit).span() }
}

pub inline fn Blocks.before(self, id: BlockId) -> u64? {
  if id < wide_bit { @narrow.at(id).before() } else { @wide.at(id ^ wide_bit).before() }
}

pub inline fn Blocks.after(self, id: BlockId) -> u64? {
  if id < wide_bit { @narrow.at(id).after() } else { @wide.at(id ^ wide_bit).after() }
}

pub inline fn Blocks.set_before(edit self, id: BlockId, member: u64, key: u64) {
  if id < wide_bit {
    @narrow.at(id).set_before(member, key)
  } else {
    @wide.at(id ^ wide_bit).set_before(member, key)
  }
}

pub inline fn Blocks.set_after(edit self, id: BlockId, member: u64, key: u64) {
  if id < wide_bit {
    @narrow.at(id).set_after(member, key)
  } else {
    @wide.at(id ^ wide_bit).set_after(member, key)
  }
}

pub inline fn Blocks.is_too_small(self, id: BlockId) -> Bool {
  if id < wide_bit { @narrow.at(id).is_too_small() } else { @wide.at(id ^ wide_bit).is_too_small() }
}

pub inline fn Blocks.first(self, id: BlockId) -> u64? {
  if id < wide_bit { @narrow.at(id).first() } else { @wide.at(id ^ wide_bit).first() }
}

pub inline fn Blocks.last(self, id: BlockId) -> u64? {
  if id < wide_bit { @narrow.at(id).last() } else { @wide.at(id ^ wide_bit).last() }
}

pub inline fn Blocks.copy_keys(self, id: BlockId, edit out: [u64]) -> Int {
  if id < wide_bit {
    @narrow.at(id).copy_keys(edit out)
  } else {
    @wide.at(id ^ wide_bit).copy_keys(edit out)
  }
}

pub inline fn Blocks.has_room_for(self, id: BlockId, key: u64) -> Bool {
  if id < wide_bit {
    @narrow.at(id).has_room_for(key)
  } else {
    @wide.at(id ^ wide_bit).has_room_for(key)
  }
}

pub inline fn Blocks.insert(edit self, id: BlockId, key: u64) {
  if id < wide_bit { @narrow.at(id).insert(key) } else { @wide.at(id ^ wide_bit).insert(key) }
}

pub inline fn Blocks.remove(edit self, id: BlockId, key: u64) {
  if id < wide_bit { @narrow.at(id).remove(key) } else { @wide.at(id ^ wide_bit).remove(key) }
}

pub inline fn Blocks.size(self, id: BlockId) -> Int {
  if id < wide_bit { @narrow.at(id).size() } else { @wide.at(id ^ wide_bit).size() }
}

pub inline fn Blocks.rank(self, id: BlockId, key: u64) -> Int {
  if id < wide_bit { @narrow.at(id).rank(key) } else { @wide.at(id ^ wide_bit).rank(key) }
}
