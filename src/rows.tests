import ./memory { room_in }

pub fn count<V: Owned>(rows: Rows<V>) -> Int { rows.narrow.size() + rows.wide.size() }

// Returns how many values a row really has room for.
pub fn room<V: Owned>(edit rows: Rows<V>, id: BlockId) -> Int { room_in(edit rows.at(id)) }

// Returns the bytes that the lists of rows really hold, without their values.
pub fn measured_bytes<V: Owned>(edit rows: Rows<V>) -> Int {
  24 * (dense_list.room(edit rows.narrow) + dense_list.room(edit rows.wide))
}
