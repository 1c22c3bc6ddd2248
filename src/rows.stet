// A map's values. Each block has a row, with the values of its keys in the same order.
//
// A row is a list of its own, since a value's type has no default to fill a block's spare places.

must only panic explicitly

import ./block { BlockId }
import ./blocks { Blocks, wide_bit, wide_index }
import ./dense_list { DenseList }

// A row has the same place in its list as its block does, so one id finds both.
pub type Rows<V: Owned> { narrow: DenseList<List<V>>, wide: DenseList<List<V>> }

// Returns an empty row for each block.
pub fn Rows.new(blocks: Blocks) -> Rows<V> {
  var rows = Rows<V> { narrow: DenseList.new(), wide: DenseList.new() }
  rows.grow_to(blocks)
  rows
}

pub fn Rows.has(self, id: BlockId) -> Bool {
  if id < wide_bit { id < @narrow.size() } else { id - wide_bit < @wide.size() }
}

pub inline fn Rows.at(self, id: BlockId) -> edit List<V> {
  if id < wide_bit { @narrow.at(id) } else { @wide.at(wide_index(id)) }
}

// Starts to fetch a row's size and address from memory. The id needn't be a row's.
pub inline fn Rows.prefetch(self, id: BlockId) {
  if id < wide_bit { @narrow.prefetch(id) } else { @wide.prefetch(wide_index(id)) }
}

// Starts to fetch its values. That's all of them, if each takes at most eight bytes.
pub inline fn Rows.prefetch_values(self, id: BlockId) {
  row = @at(id)
  for at in 0..row.size by 8 { row.prefetch(at) }
  row.prefetch(row.size - 1)
}

// Takes a value out of a row. The row gives back its spare room each time that it halves, since a
// value may be large.
pub inline fn Rows.remove(edit self, id: BlockId, at: Int) -> V {
  edit row = @at(id)
  value = row.remove(at)
  if row.size.count_ones() <= 1 { row.shrink_to_fit() }
  value
}

// Catches up after block `old_id` has been packed again. Its row has to be empty, and so are those
// of the new blocks.
pub fn Rows.follow(edit self, blocks: Blocks, old_id: BlockId) {
  if @narrow.size() > blocks.narrow.size() or @wide.size() > blocks.wide.size() {
    @swap_remove(old_id)
  }

  @grow_to(blocks)
}

// Joins two rows and removes one of them, as their blocks will be. Returns the id of what's left.
pub fn Rows.merge(
  edit self,
  lower_id: BlockId,
  upper_id: BlockId,
  absorbed_id: BlockId,
) -> BlockId {
  var values = @at(lower_id).take()
  values.append(@at(upper_id).take())
  kept_id = if absorbed_id == upper_id { lower_id } else { upper_id }
  @at(kept_id) = values
  @swap_remove(absorbed_id)
  if @has(kept_id) { kept_id } else { absorbed_id }
}

// Removes a row. Another takes over its id, just as when a block is removed.
fn Rows.swap_remove(edit self, id: BlockId) {
  _ = if id < wide_bit { @narrow.swap_remove(id) } else { @wide.swap_remove(wide_index(id)) }
}

fn Rows.grow_to(edit self, blocks: Blocks) {
  while @narrow.size() < blocks.narrow.size() { _ = @narrow.push([]) }
  while @wide.size() < blocks.wide.size() { _ = @wide.push([]) }
}
