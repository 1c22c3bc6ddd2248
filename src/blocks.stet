// All of a set's blocks, by their ids.

import ./block { BlockId, Contents, Ends, Span, Wide, wide_capacity }
import ./dense_list { DenseList }

pub type Blocks { wide: DenseList<Wide> = DenseList.new() }

// Some of one block's keys, in order.
pub data Run { wide: [u64] = [] }

pub inline fn Run.pop_first(edit self) -> u64? {
  key = try @wide.first()
  @wide = @wide[1..]
  key
}

pub inline fn Run.pop_last(edit self) -> u64? {
  key = try @wide.last()
  @wide = @wide[..@wide.size - 1]
  key
}

pub fn Blocks.new() -> Blocks { Blocks {} }

pub fn Blocks.count(self) -> Size { @wide.size() }

// Whether one block can hold these sorted keys.
pub inline fn fits_in_block(keys: [u64]) -> Bool { keys.size <= wide_capacity }

// Makes a block, and returns its id. It takes the place of the block `spare` if it can.
pub inline fn Blocks.put(edit self, contents: Contents, spare: BlockId?) -> BlockId {
  id = spare else @wide.push(Wide.new())
  @wide.at(id).fill(contents)
  id
}

// Removes a block. Returns true if another has taken over its id.
pub fn Blocks.swap_remove(edit self, id: BlockId) -> Bool { @wide.swap_remove(id) }

// These four take an id that may not be a block's, and then they do nothing.

pub inline fn Blocks.floor(self, id: BlockId, query: u64) -> u64? {
  (try @wide.get(id)).floor(query)
}

pub inline fn Blocks.ceiling(self, id: BlockId, query: u64) -> u64? {
  (try @wide.get(id)).ceiling(query)
}

pub inline fn Blocks.insert_if_simple(edit self, id: BlockId, key: u64, ends: Ends) -> Bool {
  edit block = @wide.get(id) else return false
  block.insert_if_simple(key, id, ends)
}

pub inline fn Blocks.remove_if_simple(edit self, id: BlockId, key: u64, ends: Ends) -> Bool {
  edit block = @wide.get(id) else return false
  block.remove_if_simple(key, id, ends)
}

// The rest do what a Block's methods of the same names do.

pub inline fn Blocks.span(self, id: BlockId) -> Span { @wide.at(id).span() }
pub inline fn Blocks.before(self, id: BlockId) -> u64? { @wide.at(id).before() }
pub inline fn Blocks.after(self, id: BlockId) -> u64? { @wide.at(id).after() }
pub inline fn Blocks.set_before(edit self, id: BlockId, key: u64) { @wide.at(id).set_before(key) }
pub inline fn Blocks.set_after(edit self, id: BlockId, key: u64) { @wide.at(id).set_after(key) }
pub inline fn Blocks.is_too_small(self, id: BlockId) -> Bool { @wide.at(id).is_too_small() }
pub inline fn Blocks.first(self, id: BlockId) -> u64? { @wide.at(id).first() }
pub inline fn Blocks.last(self, id: BlockId) -> u64? { @wide.at(id).last() }

pub inline fn Blocks.between(self, id: BlockId, low: u64, high: u64) -> Run {
  Run { wide: @wide.at(id).between(low, high) }
}

pub inline fn Blocks.copy_keys(self, id: BlockId, edit out: [u64]) -> Int {
  @wide.at(id).copy_keys(edit out)
}

pub inline fn Blocks.has_room_for(self, id: BlockId, key: u64) -> Bool {
  @wide.at(id).has_room_for(key)
}

pub inline fn Blocks.insert(edit self, id: BlockId, key: u64) { @wide.at(id).insert(key) }
pub inline fn Blocks.remove(edit self, id: BlockId, key: u64) { @wide.at(id).remove(key) }
