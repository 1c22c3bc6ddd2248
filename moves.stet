// Moves a range of keys to another place.
//
// A move is checked before anything changes. Then all its keys are taken out before any is stored
// again, so its new place may overlap its old one.

part of yfast

// A key would pass the largest integer, or would land on this stored key, which isn't moving.
pub type MoveRefusal = past_largest | occupied(u64)

data Move { low: u64, high: u64, destination: u64 }

fn Move.new_key(self, key: u64) -> u64 {
  proved require @low <= key, key - @low + @destination <= largest

  key - @low + @destination
}

// Moves each key from `low` to `high`, including both, to `destination` plus its distance from
// `low`. Returns how many keys were in that range. If the move is refused, nothing changes.
pub fn PredecessorSet.move_range(edit self, low: u64, high: u64, destination: u64) -> ignorable Size
    fails MoveRefusal {
  move = Move { low, high, destination }
  keys = @keys_to_move(move)
  if destination == low { return keys.size }

  for key in keys { @remove(key) }
  for key in keys { @insert(move.new_key(key)) }
  keys.size
}

// Moves the keys that a set would, and each takes its value along.
pub fn PredecessorMap.move_range(edit self, low: u64, high: u64, destination: u64) -> ignorable Size
    fails MoveRefusal {
  move = Move { low, high, destination }
  keys = @set.keys_to_move(move)
  if destination == low { return keys.size }

  var entries = List<(u64, V)>()
  entries.reserve_exact(keys.size)
  for key in keys {
    entries.push((move.new_key(key), @remove(key) else rows.out_of_step()))
  }

  for (key, value) in take entries { _ = @put(key, value) }
  keys.size
}

// Returns the keys in a move's range, in order, unless the move can't be made.
fn PredecessorSet.keys_to_move(self, move: Move) -> List<u64> fails MoveRefusal {
  keys = @range(move.low, move.high).list()
  if keys.last() is some(last) and last - move.low > largest - move.destination {
    fail :past_largest
  }

  // One query clears all the new keys up to the next stored one, which is often all of them.
  var next_stored: u64 = 0
  for key in keys {
    new_key = move.new_key(key)
    if new_key < next_stored or move.low <= new_key <= move.high { continue }
    next_stored = @ceiling(new_key) else break
    if next_stored == new_key { fail :occupied(new_key) }
  }

  keys
}
