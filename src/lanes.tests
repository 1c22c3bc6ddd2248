// The last lane isn't counted, and has to be left alone.
fn lanes_of(values: [u32]) -> [u32; 16] {
  var lanes = [u32.padding; 16]
  lanes[..values.size].copy_from(values)
  lanes[15] = 4
  lanes
}

test "a search agrees with a sorted list, at every size and position" {
  for size in 1..15 {
    values = List.filled_by(size, i => u32(2 * i + 1))
    lanes = lanes_of(values)
    for target in 0..=2 * size {
      below = rank(lanes, 15, u32(target))
      expect below == target / 2
      expect u32(target) + distance_up(lanes, 15, u32(target))
        == (values.get(below) else u32.padding)
      expect u32(target) -% distance_down(lanes, 15, u32(target))
        == (values.last_where(value => value <= target) else u32.padding)
      expect has_not_before(lanes, 15, u32(target), u32(target)) == values.has(u32(target))
      expect has_not_before(lanes, 15, u32(target), u32.padding)
        == values[..size - 1].has(u32(target))
    }
  }
}

test "the lanes agree with a sorted list as values come and go" (toggled: List<u8>) {
  var lanes = lanes_of([]), model = List<u32>()
  for byte in toggled {
    value = u32(byte) % 15
    if model.has(value) {
      remove(edit lanes, 15, value)
      model.retain(other => other != value)
    } else {
      insert(edit lanes, 15, value)
      model.push(value)
      model.sort()
    }

    expect lanes == lanes_of(model)
  }
}

test "the smallest and largest 64-bit values are told apart" {
  var lanes = [u64.padding; 8]
  for value in [u64.padding - 1, 0, u64(1) << 63] { insert(edit lanes, 4, value) }
  expect lanes[..4] == [0, u64(1) << 63, u64.padding - 1, u64.padding]
  expect distance_up(lanes, 4, 1) == (u64(1) << 63) - 1 and distance_down(lanes, 4, 1) == 1
  expect distance_up(lanes, 4, u64.padding - 2) == 1
}
