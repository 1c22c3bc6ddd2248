// A map's values. Each block has a row, with the values of its keys in the same order.
//
// A row is a list of its own, since a value's type has no default to fill a block's spare places.

must only panic explicitly

import ./block { BlockId }
import ./blocks { Blocks, Census, wide_bit, wide_index }
import ./dense_list { DenseList }

// A row has the same place in its list as its block does, so one id finds both.
pub type Rows<V: Owned> { narrow: DenseList<List<V>>, wide: DenseList<List<V>> }
  claim @narrow.items.size < wide_bit and @wide.items.size < wide_bit

pub spec fn Rows.census(self) -> Census {
  Census { narrow: @narrow.items.size, wide: @wide.items.size }
}

// Returns a row's values, for claims.
pub spec fn Rows.row(self, id: BlockId) -> [V] {
  if not @census().has(id) { return [] }
  if id < wide_bit { @narrow.items[id] } else { @wide.items[id - wide_bit] }
}

// Whether the rows are as they were, except perhaps for what this one holds.
pub spec fn Rows.changes_only(self, was: Rows<V>, id: BlockId) -> Bool {
  @census() == was.census()
    and every other: BlockId { other == id or identical(@row(other), was.row(other)) }
}

// Returns an empty row for each block.
pub fn Rows.new(blocks: Blocks) -> Rows<V> {
  claim result.census() == blocks.census() and every id: BlockId { result.row(id).is_empty() }

  var rows = Rows<V> { narrow: DenseList.new(), wide: DenseList.new() }
  rows.grow_to(blocks)
  rows
}

pub inline fn Rows.has(self, id: BlockId) -> Bool {
  if id < wide_bit { id < @narrow.size() } else { id - wide_bit < @wide.size() }
}

pub inline fn Rows.at(self, id: BlockId) -> edit List<V> {
  require @has(id)

  if id < wide_bit { @narrow.at(id) } else { @wide.at(wide_index(id)) }
}

// Returns none for an id that isn't a block's.
pub inline fn Rows.get(self, id: BlockId) -> read List<V>? {
  claim (result is not none) == @census().has(id)
  claim if result is some(row) { identical(row, @row(id)) }

  if @narrow.get(id) is some(row) { return row }
  @wide.get(wide_index(id))
}

// Starts to fetch a row's size and address from memory. The id needn't be a row's.
pub inline fn Rows.prefetch(self, id: BlockId) {
  if id < wide_bit { @narrow.prefetch(id) } else { @wide.prefetch(wide_index(id)) }
}

// Starts to fetch its values. That's all of them, if each takes at most eight bytes.
pub inline fn Rows.prefetch_values(self, id: BlockId) {
  proved require @census().has(id)

  row = @at(id)
  for at in 0..row.size by 8 { row.prefetch(at) }
  row.prefetch(row.size - 1)
}

pub inline fn Rows.insert(edit self, id: BlockId, at: Int, take value: V) {
  spec was = (old self).row(id)

  proved require @census().has(id), 0 <= at <= was.size
  claim @changes_only(old self, id) and identical(@row(id), was[..at] + [old value] + was[at..])

  @at(id).insert(at, value)
}

// Takes a value out of a row. The row gives back its spare room each time that it halves, since a
// value may be large.
pub inline fn Rows.remove(edit self, id: BlockId, at: Int) -> V {
  spec was = (old self).row(id)

  proved require @census().has(id), 0 <= at < was.size
  claim @changes_only(old self, id) and identical(@row(id), was[..at] + was[at + 1..])
  claim identical(result, was[at])

  edit row = @at(id)
  value = row.remove(at)
  if row.size.count_ones() <= 1 { row.shrink_to_fit() }
  value
}

// Gives a row other values, and returns those that it had.
pub fn Rows.exchange(edit self, id: BlockId, take values: List<V>) -> List<V> {
  proved require @census().has(id)
  claim @changes_only(old self, id) and identical(@row(id), old values)
  claim identical(result, (old self).row(id))

  replace(edit @at(id), values)
}

// Catches up after block `old_id` has been packed again. The new blocks get empty rows.
pub fn Rows.follow(edit self, blocks: Blocks, old_id: BlockId) {
  spec was = old self

  proved require @census().has(old_id), @census().without(old_id).is_within(blocks.census())
  claim @census() == blocks.census() and @has_rows_of(was, old_id)

  if @narrow.size() > blocks.narrow.size() or @wide.size() > blocks.wide.size() {
    @swap_remove(old_id)
  }

  @grow_to(blocks)
}

// Whether this has all the rows of `was`, except perhaps for the one of `gone`.
pub spec fn Rows.has_rows_of(self, was: Rows<V>, gone: BlockId) -> Bool {
  every id: BlockId {
    if was.census().has(id) and id != gone {
      identical(@row(@census().id_after(gone, id)), was.row(id))
    }
  }
}

// Joins two rows and removes one of them, as their blocks were. Returns the id of what's left.
pub fn Rows.merge(
  edit self,
  lower_id: BlockId,
  upper_id: BlockId,
  absorbed_id: BlockId,
) -> BlockId {
  proved require @census().has(lower_id), @census().has(upper_id), lower_id != upper_id
  proved require absorbed_id == lower_id or absorbed_id == upper_id
  claim @has_merged(old self, lower_id, upper_id, absorbed_id, result)

  var values = @exchange(lower_id, [])
  values.append(@exchange(upper_id, []))
  kept_id = if absorbed_id == upper_id { lower_id } else { upper_id }
  _ = @exchange(kept_id, values)
  @swap_remove(absorbed_id)
  if @has(kept_id) { kept_id } else { absorbed_id }
}

// Whether this is `was` with those two rows joined as `kept_id`, and all its others.
pub spec fn Rows.has_merged(
  self,
  was: Rows<V>,
  lower_id: BlockId,
  upper_id: BlockId,
  absorbed_id: BlockId,
  kept_id: BlockId,
) -> Bool {
  @census() == was.census().without(absorbed_id)
    and @census().has(kept_id)
    and kept_id
      == @census().id_after(absorbed_id, if absorbed_id == upper_id { lower_id } else { upper_id })
    and identical(@row(kept_id), was.row(lower_id) + was.row(upper_id))
    and every id: BlockId {
      if was.census().has(id) and id != lower_id and id != upper_id {
        identical(@row(@census().id_after(absorbed_id, id)), was.row(id))
      }
    }
}

// Removes a row. Another takes over its id, just as when a block is removed.
fn Rows.swap_remove(edit self, id: BlockId) {
  proved require @census().has(id)
  claim @census() == (old self).census().without(id) and @has_rows_of(old self, id)

  _ = if id < wide_bit { @narrow.swap_remove(id) } else { @wide.swap_remove(wide_index(id)) }
}

fn Rows.grow_to(edit self, blocks: Blocks) {
  spec was = old self

  proved require @census().is_within(blocks.census())
  claim @census() == blocks.census() and every id: BlockId { identical(@row(id), was.row(id)) }

  while @narrow.size() < blocks.narrow.size() {
    invariant @census().is_within(blocks.census())
    invariant every id: BlockId { identical(@row(id), was.row(id)) }

    _ = @narrow.push([])
  }

  while @wide.size() < blocks.wide.size() {
    invariant @census().is_within(blocks.census())
      and @narrow.items.size == blocks.narrow.items.size
    invariant every id: BlockId { identical(@row(id), was.row(id)) }

    _ = @wide.push([])
  }
}
