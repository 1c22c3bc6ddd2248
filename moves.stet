// Moves a range of keys to another place.
//
// A move is checked before anything changes or is allocated. Then all its keys are taken out before
// any is stored again, so its new place may overlap its old one.

part of yfast

// A key would pass the largest integer, or would land on this stored key, which isn't moving.
pub type MoveRefusal = past_largest | occupied(u64)

// The arguments of a move. It's public so that an importer's claims can use the terms below.
pub data Move { low: u64, high: u64, destination: u64 }

pub spec fn Move.covers(self, key: Int) -> Bool { @low <= key <= @high }

// Returns the one of these keys that lands on `place`, if any does.
pub spec fn Move.source_of(self, keys: SpecSet<u64>, place: u64) -> u64? {
  key = @low + (place - @destination)
  if @covers(key) and keys.has(u64(key)) { u64(key) } else { none }
}

// Whether this is a true reason to refuse the move, in a set of these keys.
pub spec fn Move.is_refused_for(self, keys: SpecSet<u64>, refusal: MoveRefusal) -> Bool {
  match refusal {
    :past_largest => any key: u64 {
      keys.has(key) and @covers(key) and @destination + (key - @low) > largest
    }
    :occupied(key) => keys.has(key) and not @covers(key) and @source_of(keys, key) is not none
  }
}

// Whether there's no such reason.
pub spec fn Move.is_possible(self, keys: SpecSet<u64>) -> Bool {
  not @is_refused_for(keys, :past_largest)
    and every key: u64 { not @is_refused_for(keys, :occupied(key)) }
}

// Whether the move takes the keys `before` to those `after`, and `count` of them are in its range.
pub spec fn Move.gives(self, before: SpecSet<u64>, after: SpecSet<u64>, count: Int) -> Bool {
  count == before.filter(key => @covers(key)).size() and every key: u64 {
    after.has(key)
      == (@source_of(before, key) is not none or (before.has(key) and not @covers(key)))
  }
}

// Whether each key of `after` has the value that it had in `before`, at the place that it came
// from.
pub spec fn Move.keeps_values<V: Owned>(
  self,
  before: PredecessorMap<V>,
  after: PredecessorMap<V>,
) -> Bool {
  every key: u64 {
    if after.keys().has(key) {
      identical(after.value_of(key), before.value_of(@source_of(before.keys(), key) else key))
    }
  }
}

fn Move.new_key(self, key: u64) -> u64 {
  proved require @low <= key, key - @low + @destination <= largest

  key - @low + @destination
}

// Moves each key from `low` to `high`, including both, to `destination` plus its distance from
// `low`. Returns how many keys were in that range. If the move is refused, nothing changes.
pub fn PredecessorSet.move_range(edit self, low: u64, high: u64, destination: u64) -> ignorable Size
    fails MoveRefusal {
  spec was = old self
  spec asked = Move { low, high, destination }

  claim succeeds == asked.is_possible(was.keys())
  claim if fails refusal { asked.is_refused_for(was.keys(), refusal) }
  claim if succeeds { asked.gives(was.keys(), @keys(), result) }
  claim if fails or destination == low { identical(self, was) }
  claim @size == was.size
  claim terminates

  if destination == low { return @count_range(low, high) }

  move = Move { low, high, destination }
  keys = @keys_to_move(move)
  for _at, key in keys {
    invariant @size == was.size - _at
    invariant every other: u64 {
      @keys().has(other) == (was.keys().has(other) and not keys[.._at].has(other))
    }

    @remove(key)
  }

  for _at, key in keys {
    invariant @size == was.size - keys.size + _at
    invariant move.has_stored(was.keys(), keys[.._at], @keys())

    @insert(move.new_key(key))
  }

  keys.size
}

// Moves the keys that a set would, and each takes its value along.
pub fn PredecessorMap.move_range(edit self, low: u64, high: u64, destination: u64) -> ignorable Size
    fails MoveRefusal {
  spec was = old self
  spec asked = Move { low, high, destination }

  claim succeeds == asked.is_possible(was.keys())
  claim if fails refusal { asked.is_refused_for(was.keys(), refusal) }
  claim if succeeds { asked.gives(was.keys(), @keys(), result) }
  claim if succeeds { asked.keeps_values(was, self) }
  claim if fails or destination == low { identical(self, was) }
  claim @size == was.size
  claim terminates

  if destination == low { return @set.count_range(low, high) }

  move = Move { low, high, destination }
  keys = @set.keys_to_move(move)
  entries = @take_out(keys, move)
  for _at, (key, value) in take entries {
    invariant @size == was.size - keys.size + _at
    invariant move.has_stored(was.keys(), keys[.._at], @keys())
    invariant move.keeps_values(was, self)

    spec before = self
    _ = @put(key, value)
    proof stores_key(move, was.keys(), keys, _at, before.keys(), @keys())
  }

  keys.size
}

// Removes these keys, and returns their values, each with its new key.
fn PredecessorMap.take_out(edit self, keys: [u64], move: Move) -> List<(u64, V)> {
  spec was = old self

  proved require move.is_planned(@keys(), keys)
  claim @size == was.size - keys.size and result.size == keys.size
  claim every key: u64 {
    @keys().has(key) == (was.keys().has(key) and not keys.has(key))
      and (keys.has(key) or identical(@value_of(key), was.value_of(key)))
  }

  claim move.has_entries(was, keys, result)

  var entries = List<(u64, V)>()
  entries.reserve_exact(keys.size)
  for _at, key in keys {
    invariant @size == was.size - _at and move.has_entries(was, keys[.._at], entries)
    invariant every other: u64 {
      @keys().has(other) == (was.keys().has(other) and not keys[.._at].has(other))
        and (keys[.._at].has(other) or identical(@value_of(other), was.value_of(other)))
    }

    proof has_row(@set.core, @rows, key)
    value = @remove(key)

    // So the panic below can't happen.
    prove value is not none
    entries.push((move.new_key(key), value else rows.out_of_step()))
  }

  entries
}

// Returns the keys in a move's range, in order, unless the move can't be made.
fn PredecessorSet.keys_to_move(self, move: Move) -> List<u64> fails MoveRefusal {
  claim succeeds == move.is_possible(@keys())
  claim if fails refusal { move.is_refused_for(@keys(), refusal) }
  claim if succeeds { move.is_planned(@keys(), result) }
  claim if succeeds {
    result.size == @keys().filter(key => move.covers(key)).size()
  }

  @check_move(move)
  keys = @list_range(move.low, move.high)
  proof counts_keys(keys, @keys().filter(key => move.covers(key)))
  keys
}

// Fails if a move can't be made.
fn PredecessorSet.check_move(self, move: Move) fails MoveRefusal {
  claim succeeds == move.is_possible(@keys())
  claim if fails refusal { move.is_refused_for(@keys(), refusal) }
  claim if succeeds {
    every key: u64 {
      if @keys().has(key) and move.covers(key) { move.has_room(@keys(), key) }
    }
  }

  claim never allocates

  Move { low, high, destination } = move
  width = high.checked_sub(low) else return
  room = largest - destination
  if width > room and @floor(high) is some(last) and last >= low and last - low > room {
    fail :past_largest
  }

  // One query clears all the new keys up to the next one that stays, which is often all of them.
  var staying = @first_staying(move, destination) else return
  if staying - destination > width { return }
  for key in @range(low + (staying - destination), high) {
    invariant destination <= staying and @keys().has(staying) and not move.covers(staying)
    invariant every other: u64 {
      if _rest.will_visit(other) { @keys().has(other) and move.covers(other) }
    }

    invariant every other: u64 {
      if @keys().has(other)
          and move.covers(other)
          and (not _rest.will_visit(other) or other - low + destination < staying) {
        move.has_room(@keys(), other)
      }
    }

    new_key = move.new_key(key)
    if staying < new_key { staying = @first_staying(move, new_key) else return }
    if staying == new_key { fail :occupied(new_key) }
  }
}

// Returns the smallest key that's at least `query`, of those outside a move's range.
inline fn PredecessorSet.first_staying(self, move: Move, query: u64) -> u64? {
  claim is_ceiling(@keys().filter(key => not move.covers(key)), query, result)

  key = try @ceiling(query)
  if move.low <= key <= move.high { @successor(move.high) } else { key }
}

// Does what `range(low, high).count()` does, in a way that a proof can follow.
fn PredecessorSet.count_range(self, low: u64, high: u64) -> Size {
  claim result == @keys().filter(key => low <= key <= high).size()
  claim never allocates

  var count: Size = 0
  spec var left = @keys().filter(key => low <= key <= high)
  for key in @range(low, high) {
    invariant every other: u64 { left.has(other) == _rest.will_visit(other) }
    invariant count + left.size() == @keys().filter(other => low <= other <= high).size()

    count += 1
    spec left = left.without(key)
  }

  prove left == SpecSet<u64>()
  count
}

// Does what `range(low, high).list()` does, in a way that a proof can follow.
fn PredecessorSet.list_range(self, low: u64, high: u64) -> List<u64> {
  claim lists_keys(result, @keys(), low, high)

  var keys = List<u64>(), walk = @range(low, high)
  spec var from = Int(low)
  while walk.next() is some(key) {
    invariant low <= from
      and (from == low or from <= high + 1)
      and lists_keys(keys, @keys(), low, from - 1)
    invariant every other: u64 {
      walk.will_visit(other) == (@keys().has(other) and from <= other <= high)
    }

    decreases largest + 1 - from

    keys.push(key)
    spec from = key + 1
  }

  keys
}
