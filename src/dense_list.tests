import ./memory { room_in }

// Returns how many items the list really has room for.
pub fn room<T: Owned>(edit list: DenseList<T>) -> Int { room_in(edit list.items) }

test "removal says whether the last item has moved" {
  var list = DenseList<Text>.new()
  expect list.push("a") == 0 and list.push("b") == 1 and list.push("c") == 2
  expect list.swap_remove(0) and list.at(0) == "c"
  expect not list.swap_remove(1) and list.items == ["c"]
}

test "spare room is released once three quarters of the items are gone" {
  var list = DenseList<Int>.new()
  for n in 0..100 { _ = list.push(n) }
  while list.size() > 1 {
    _ = list.swap_remove(0)
    expect list.size() <= list.peak_size < 4 * list.size()
    expect room(edit list) <= max(2 * list.peak_size, 4)
  }
}
