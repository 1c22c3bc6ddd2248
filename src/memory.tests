// Measures the memory that lists really hold, including their spare room.

import sim

// Returns how many items a list has room for. Only asking for more than that allocates, and the
// list is then given back the room that it had.
pub fn room_in<T: Owned>(edit list: List<T>) -> Int {
  var spare = 0
  while sim.bytes_allocated(() => list.reserve_exact(spare + 1)) == 0 { spare += 1 }
  list.shrink_to_fit()
  list.reserve_exact(spare)
  list.size + spare
}

test "measuring a list's room doesn't change it" {
  var list = List.filled(100, u64(0))
  list.truncate(30)
  expect room_in(edit list) == 100 and room_in(edit list) == 100
  list.shrink_to_fit()
  expect room_in(edit list) == 30
}
