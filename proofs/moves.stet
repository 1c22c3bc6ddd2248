// Why a move keeps every key and value.

part of yfast

// Whether a key's new place exists, and is free once the range has been emptied.
spec fn Move.has_room(self, keys: SpecSet<u64>, key: u64) -> Bool {
  place = key - @low + @destination
  0 <= place <= largest and (@covers(place) or not keys.has(u64(place)))
}

// Whether each key in the range has room, if it's below `from` or would land below `clear_below`.
spec fn Move.is_cleared(self, keys: SpecSet<u64>, from: Int, clear_below: u64) -> Bool {
  every key: u64 {
    if keys.has(key) and @covers(key) and (key < from or key - @low + @destination < clear_below) {
      @has_room(keys, key)
    }
  }
}

// Whether this lists the keys in the range, and each has room.
spec fn Move.is_planned(self, keys: SpecSet<u64>, list: [u64]) -> Bool {
  lists_keys(list, keys, @low, @high) and every key in list { @has_room(keys, key) }
}

// Whether this counts these keys, and has them all if there are few enough.
spec fn Survey.describes(self, list: [u64]) -> Bool {
  @count == list.size and (@count > max_surveyed_keys or @keys[..@count] == list)
}

// Whether the survey is of the keys in the range, and each has room.
spec fn Move.is_surveyed(self, keys: SpecSet<u64>, survey: Survey) -> Bool {
  survey.count == keys.filter(key => @covers(key)).size()
    and (survey.count > max_surveyed_keys
      or lists_keys(survey.keys[..survey.count], keys, @low, @high))
    and every key: u64 {
      if keys.has(key) and @covers(key) { @has_room(keys, key) }
    }
}

// Whether the entries have these keys' new places, and their values in `map`.
spec fn Move.has_entries<V: Owned>(
  self,
  map: PredecessorMap<V>,
  keys: [u64],
  entries: [(u64, V)],
) -> Bool {
  entries.size == keys.size and every at, entry in entries {
    entry.0 == keys[at] - @low + @destination and identical(some(entry.1), map.value_of(keys[at]))
  }
}

// Whether `now` has the keys of `was` that stay, and the new keys of those that are `done`.
spec fn Move.has_stored(self, was: SpecSet<u64>, done: [u64], now: SpecSet<u64>) -> Bool {
  every key: u64 {
    now.has(key)
      == if @source_of(was, key) is some(source) {
        done.has(source)
      } else {
        was.has(key) and not @covers(key)
      }
  }
}

// The next key's new place is free, so storing it takes the move one key further.
proof fn stores_key(
  move: Move,
  was: SpecSet<u64>,
  list: [u64],
  at: Int,
  before: SpecSet<u64>,
  after: SpecSet<u64>,
) {
  spec place = u64(list[at] - move.low + move.destination)

  require 0 <= at < list.size, move.is_planned(was, list), move.has_stored(was, list[..at], before)
  require after == before.with_key(place)

  claim not before.has(place) and move.source_of(was, place) == list[at]
  claim move.has_stored(was, list[..at + 1], after)
}

proof fn counts_keys(list: [u64], keys: SpecSet<u64>) {
  require is_increasing(list), every key: u64 { list.has(key) == keys.has(key) }
  decreases list.size
  claim list.size == keys.size()

  if list.size > 0 { counts_keys(list[1..], keys.without(list[0])) }
}
