// A map's values. Each block has a row, with the values of its keys in the same order.
//
// A row is a list of its own, since a value's type has no default to fill a block's spare places.
//
// An importer's release has to prove the indexes in generic code again, so these are tested
// instead. The claims show that the tests never fail.

must only panic explicitly

import ./block { BlockId }
import ./blocks { Blocks, Census, wide_bit, wide_index }
import ./dense_list { DenseList }

// A row has the same place in its list as its block does, so one id finds both.
pub type Rows<V: Owned> { narrow: DenseList<List<V>>, wide: DenseList<List<V>> }
  claim @narrow.items.size < wide_bit and @wide.items.size < wide_bit

pub spec fn Rows.census(self) -> Census {
  Census { narrow: @narrow.items.size, wide: @wide.items.size }
}

// Returns a row's values, for claims.
pub spec fn Rows.row(self, id: BlockId) -> [V] {
  if not @census().has(id) { return [] }
  if id < wide_bit { @narrow.items[id] } else { @wide.items[id - wide_bit] }
}

// Claims use this in place of an index. If a program's values hold a function, the prover doesn't
// see that equal lists and indexes give identical values, but it does see that of two calls of
// this.
pub spec fn item<V: Owned>(values: [V], at: Int) -> V? {
  opaque

  values.get(at)
}

// Whether the rows are as they were, except perhaps for what this one holds.
pub spec fn Rows.changes_only(self, was: Rows<V>, id: BlockId) -> Bool {
  @census() == was.census()
    and every other: BlockId { other == id or identical(@row(other), was.row(other)) }
}

// Returns an empty row for each block.
pub fn Rows.new(blocks: Blocks) -> Rows<V> {
  claim result.census() == blocks.census() and every id: BlockId { result.row(id).is_empty() }

  var rows = Rows<V> { narrow: DenseList.new(), wide: DenseList.new() }
  rows.grow_to(blocks)
  rows
}

pub fn out_of_step() -> never {
  panic("a map has a row for each block, and a value for each key")
}

inline fn Rows.has(self, id: BlockId) -> Bool {
  if id < wide_bit { id < @narrow.size() } else { wide_index(id) < @wide.size() }
}

pub inline fn Rows.at(self, id: BlockId) -> edit List<V> {
  if id < @narrow.size() { return @narrow.at(id) }
  @wide.get(wide_index(id)) else out_of_step()
}

pub inline fn Rows.value(self, id: BlockId, at: Size) -> edit V {
  @at(id).get(at) else out_of_step()
}

// The same, for a caller that only reads it. A place function can't have a claim.
pub inline fn Rows.read(self, id: BlockId, at: Size) -> read V {
  proved require at < @row(id).size
  claim identical(some(result), item(@row(id), at))
  claim never panics

  read_item(@at(id), at)
}

// These two take the row itself, so that the code and the claim index the very same list.
inline fn read_item<V: Owned>(row: [V], at: Size) -> read V {
  claim identical(some(result), item(row, at))

  row.get(at) else out_of_step()
}

inline fn replace_item<V: Owned>(edit row: [V], at: Size, take value: V) -> V {
  claim identical(some(result), item(old row, at))
  claim every k: Int {
    identical(item(row, k), if k == at { some(old value) } else { item(old row, k) })
  }

  replace(edit (row.get(at) else out_of_step()), value)
}

// Returns the values before one of a row's, that value, and those after it.
pub inline fn Rows.around(self, id: BlockId, at: Size) -> ([V], read V, [V]) {
  spec values = @row(id)

  proved require at < values.size
  claim identical(result.0, values[..at])
    and identical(some(result.1), item(values, at))
    and identical(result.2, values[at + 1..])
  claim never panics

  row = @at(id)
  if at >= row.size { out_of_step() }
  (row[..at], read_item(row, at), row[at + 1..])
}

// Starts to fetch the sizes and addresses of some rows from memory. An id needn't be a row's.
pub fn Rows.prefetch(self, ids: [BlockId]) {
  for id in ids {
    if id < wide_bit { @narrow.prefetch(id) } else { @wide.prefetch(wide_index(id)) }
  }
}

// Starts to fetch a row's values. That's all of them, if each takes at most eight bytes.
pub inline fn Rows.prefetch_values(self, id: BlockId) {
  proved require @census().has(id)
  claim never panics

  row = @at(id)
  for at in 0..row.size by 8 { row.prefetch(at) }
  row.prefetch(row.size - 1)
}

pub inline fn Rows.insert(edit self, id: BlockId, at: Size, take value: V) {
  spec was = (old self).row(id)

  proved require @census().has(id), at <= was.size
  claim @changes_only(old self, id) and identical(@row(id), was[..at] + [old value] + was[at..])
  claim never panics

  edit row = @at(id)
  if at > row.size { out_of_step() }
  row.insert(at, value)
}

// Returns the value that was there.
pub inline fn Rows.replace(edit self, id: BlockId, at: Size, take value: V) -> V {
  spec was = (old self).row(id)

  proved require at < was.size
  claim @changes_only(old self, id) and @row(id).size == was.size
  claim identical(some(result), item(was, at))
  claim every k: Int {
    identical(item(@row(id), k), if k == at { some(old value) } else { item(was, k) })
  }

  claim never panics

  replace_item(edit @at(id), at, value)
}

// Takes a value out of a row. The row gives back its spare room each time that it halves, since a
// value may be large.
pub inline fn Rows.remove(edit self, id: BlockId, at: Size) -> V {
  spec was = (old self).row(id)

  proved require @census().has(id), at < was.size
  claim @changes_only(old self, id) and identical(@row(id), was[..at] + was[at + 1..])
  claim identical(result, was[at])
  claim never panics

  edit row = @at(id)
  if at >= row.size { out_of_step() }
  value = row.remove(at)
  if row.size.count_ones() <= 1 { row.shrink_to_fit() }
  value
}

// Gives a row other values, and returns those that it had.
pub fn Rows.exchange(edit self, id: BlockId, take values: List<V>) -> List<V> {
  proved require @census().has(id)
  claim @changes_only(old self, id) and identical(@row(id), old values)
  claim identical(result, (old self).row(id))
  claim never panics

  replace(edit @at(id), values)
}

// Moves the last `count` of these values to a row.
pub fn Rows.fill(edit self, id: BlockId, edit values: List<V>, count: Size) {
  spec all = old values

  proved require @census().has(id), count <= values.size
  claim @changes_only(old self, id) and identical(@row(id), all[all.size - count..])
  claim identical(values, all[..all.size - count])
  claim never panics

  if count > values.size { out_of_step() }
  _ = @exchange(id, values.split_off(values.size - count))
}

// Catches up after block `old_id` has been packed again. The new blocks get empty rows.
pub fn Rows.follow(edit self, blocks: Blocks, old_id: BlockId) {
  spec was = old self

  proved require @census().has(old_id), @census().without(old_id).is_within(blocks.census())
  claim @census() == blocks.census() and @has_rows_of(was, old_id)

  (narrow_count, wide_count) = blocks.counts()
  if @narrow.size() > narrow_count or @wide.size() > wide_count { @swap_remove(old_id) }
  @grow_to(blocks)
}

// Whether this has all the rows of `was`, except perhaps for the one of `gone`.
pub spec fn Rows.has_rows_of(self, was: Rows<V>, gone: BlockId) -> Bool {
  every id: BlockId {
    if was.census().has(id) and id != gone {
      identical(@row(@census().id_after(gone, id)), was.row(id))
    }
  }
}

// Joins two rows and removes one of them, as their blocks were. Returns the id of what's left.
pub fn Rows.merge(
  edit self,
  lower_id: BlockId,
  upper_id: BlockId,
  absorbed_id: BlockId,
) -> BlockId {
  proved require @census().has(lower_id), @census().has(upper_id), lower_id != upper_id
  proved require absorbed_id == lower_id or absorbed_id == upper_id
  claim @has_merged(old self, lower_id, upper_id, absorbed_id, result)

  var values = @exchange(lower_id, [])
  values.append(@exchange(upper_id, []))
  kept_id = if absorbed_id == upper_id { lower_id } else { upper_id }
  _ = @exchange(kept_id, values)
  @swap_remove(absorbed_id)
  if @has(kept_id) { kept_id } else { absorbed_id }
}

// Whether this is `was` with those two rows joined as `kept_id`, and all its others.
pub spec fn Rows.has_merged(
  self,
  was: Rows<V>,
  lower_id: BlockId,
  upper_id: BlockId,
  absorbed_id: BlockId,
  kept_id: BlockId,
) -> Bool {
  @census() == was.census().without(absorbed_id)
    and @census().has(kept_id)
    and kept_id
      == @census().id_after(absorbed_id, if absorbed_id == upper_id { lower_id } else { upper_id })
    and identical(@row(kept_id), was.row(lower_id) + was.row(upper_id))
    and every id: BlockId {
      if was.census().has(id) and id != lower_id and id != upper_id {
        identical(@row(@census().id_after(absorbed_id, id)), was.row(id))
      }
    }
}

// Removes a row. Another takes over its id, just as when a block is removed.
fn Rows.swap_remove(edit self, id: BlockId) {
  proved require @census().has(id)
  claim @census() == (old self).census().without(id) and @has_rows_of(old self, id)
  claim never panics

  if not @has(id) { out_of_step() }
  _ = if id < wide_bit { @narrow.swap_remove(id) } else { @wide.swap_remove(wide_index(id)) }
}

fn Rows.grow_to(edit self, blocks: Blocks) {
  spec was = old self

  proved require @census().is_within(blocks.census())
  claim @census() == blocks.census() and every id: BlockId { identical(@row(id), was.row(id)) }

  (narrow_count, wide_count) = blocks.counts()
  while @narrow.size() < narrow_count {
    invariant @census().is_within(blocks.census())
    invariant every id: BlockId { identical(@row(id), was.row(id)) }
    decreases narrow_count - @narrow.size()

    _ = @narrow.push([])
  }

  while @wide.size() < wide_count {
    invariant @census().is_within(blocks.census()) and @narrow.size() == narrow_count
    invariant every id: BlockId { identical(@row(id), was.row(id)) }
    decreases wide_count - @wide.size()

    _ = @wide.push([])
  }
}
