// Moves a range of keys to another place.
//
// A move begins with a survey, which is one walk of its range that changes and allocates nothing.
// It counts the keys, keeps the first few, and stops at any that has no room. Then all the keys are
// taken out before any is stored again, so the range's new place may overlap its old one.

part of yfast

// A key would pass the largest integer, or would land on this stored key, which isn't moving.
pub type MoveRefusal = past_largest | occupied(u64)

// The arguments of a move. It's public so that an importer's claims can use the terms below.
pub data Move { low: u64, high: u64, destination: u64 }

pub spec fn Move.covers(self, key: Int) -> Bool { @low <= key <= @high }

// Returns the one of these keys that lands on `place`, if any does.
pub spec fn Move.source_of(self, keys: SpecSet<u64>, place: u64) -> u64? {
  key = @low + (place - @destination)
  if @covers(key) and keys.has(u64(key)) { u64(key) } else { none }
}

// Whether this is a true reason to refuse the move, in a set of these keys.
pub spec fn Move.is_refused_for(self, keys: SpecSet<u64>, refusal: MoveRefusal) -> Bool {
  match refusal {
    :past_largest => any key: u64 {
      keys.has(key) and @covers(key) and @destination + (key - @low) > largest
    }
    :occupied(key) => keys.has(key) and not @covers(key) and @source_of(keys, key) is not none
  }
}

// Whether there's no such reason.
pub spec fn Move.is_possible(self, keys: SpecSet<u64>) -> Bool {
  not @is_refused_for(keys, :past_largest)
    and every key: u64 { not @is_refused_for(keys, :occupied(key)) }
}

// Whether the move takes the keys `before` to those `after`, and `count` of them are in its range.
pub spec fn Move.gives(self, before: SpecSet<u64>, after: SpecSet<u64>, count: Int) -> Bool {
  count == before.filter(key => @covers(key)).size() and every key: u64 {
    after.has(key)
      == (@source_of(before, key) is not none or (before.has(key) and not @covers(key)))
  }
}

// Whether each key of `after` has the value that it had in `before`, at the place that it came
// from.
pub spec fn Move.keeps_values<V: Owned>(
  self,
  before: PredecessorMap<V>,
  after: PredecessorMap<V>,
) -> Bool {
  every key: u64 {
    if after.keys().has(key) {
      identical(after.value_of(key), before.value_of(@source_of(before.keys(), key) else key))
    }
  }
}

fn Move.passes_largest(self, key: u64) -> Bool {
  proved require @low <= key

  key - @low > largest - @destination
}

fn Move.new_key(self, key: u64) -> u64 {
  proved require @low <= key, key - @low + @destination <= largest

  key - @low + @destination
}

// Moves each key from `low` to `high`, including both, to `destination` plus its distance from
// `low`. Returns how many keys were in that range. If the move is refused, nothing changes.
pub fn PredecessorSet.move_range(edit self, low: u64, high: u64, destination: u64) -> ignorable Size
    fails MoveRefusal {
  spec was = old self
  spec asked = Move { low, high, destination }

  claim succeeds == asked.is_possible(was.keys())
  claim if fails refusal { asked.is_refused_for(was.keys(), refusal) }
  claim if succeeds { asked.gives(was.keys(), @keys(), result) }
  claim if fails or destination == low { identical(self, was) }
  claim @size == was.size
  claim terminates

  move = Move { low, high, destination }
  survey = @survey_move(move)
  if destination == low { return survey.count }

  keys = @keys_to_move(move, survey)
  for _at, key in keys {
    invariant @size == was.size - _at
    invariant every other: u64 {
      @keys().has(other) == (was.keys().has(other) and not keys[.._at].has(other))
    }

    @remove(key)
  }

  for _at, key in keys {
    invariant @size == was.size - keys.size + _at
    invariant move.has_stored(was.keys(), keys[.._at], @keys())

    @insert(move.new_key(key))
  }

  keys.size
}

// Moves the keys that a set would, and each takes its value along.
pub fn PredecessorMap.move_range(edit self, low: u64, high: u64, destination: u64) -> ignorable Size
    fails MoveRefusal {
  spec was = old self
  spec asked = Move { low, high, destination }

  claim succeeds == asked.is_possible(was.keys())
  claim if fails refusal { asked.is_refused_for(was.keys(), refusal) }
  claim if succeeds { asked.gives(was.keys(), @keys(), result) }
  claim if succeeds { asked.keeps_values(was, self) }
  claim if fails or destination == low { identical(self, was) }
  claim @size == was.size
  claim terminates

  move = Move { low, high, destination }
  survey = @set.survey_move(move)
  if destination == low { return survey.count }

  keys = @set.keys_to_move(move, survey)
  entries = @take_out(keys, move)
  for _at, (key, value) in take entries {
    invariant @size == was.size - keys.size + _at
    invariant move.has_stored(was.keys(), keys[.._at], @keys())
    invariant move.keeps_values(was, self)

    spec before = self
    _ = @put(key, value)
    proof stores_key(move, was.keys(), keys, _at, before.keys(), @keys())
  }

  keys.size
}

// Removes these keys, and returns their values, each with its new key.
fn PredecessorMap.take_out(edit self, keys: [u64], move: Move) -> List<(u64, V)> {
  spec was = old self

  proved require move.is_planned(@keys(), keys)
  claim @size == was.size - keys.size and result.size == keys.size
  claim every key: u64 {
    @keys().has(key) == (was.keys().has(key) and not keys.has(key))
      and (keys.has(key) or identical(@value_of(key), was.value_of(key)))
  }

  claim move.has_entries(was, keys, result)

  var entries = List<(u64, V)>()
  entries.reserve_exact(keys.size)
  for _at, key in keys {
    invariant @size == was.size - _at and move.has_entries(was, keys[.._at], entries)
    invariant every other: u64 {
      @keys().has(other) == (was.keys().has(other) and not keys[.._at].has(other))
        and (keys[.._at].has(other) or identical(@value_of(other), was.value_of(other)))
    }

    proof has_row(@set.core, @rows, key)
    value = @remove(key)

    // So the panic below can't happen.
    prove value is not none
    entries.push((move.new_key(key), value else rows.out_of_step()))
  }

  entries
}

const max_surveyed_keys = 16

// How many keys are in a move's range, and the first of them. Those save a small move from walking
// its range twice.
type Survey { count: Size = 0, keys: [u64; max_surveyed_keys] = [0; max_surveyed_keys] }

inline fn Survey.add(edit self, key: u64) {
  if @count < max_surveyed_keys { @keys[@count] = key }
  @count += 1
}

// Surveys a move's range, or fails if one of its keys has no room. That's all done in one walk,
// since starting a walk takes much of a small move's time.
fn PredecessorSet.survey_move(self, move: Move) -> Survey fails MoveRefusal {
  claim succeeds == move.is_possible(@keys())
  claim if fails refusal { move.is_refused_for(@keys(), refusal) }
  claim if succeeds { move.is_surveyed(@keys(), result) }
  claim never allocates

  Move { low, high, .. } = move

  // No place is known to be clear yet.
  var survey = Survey {}, clear_below: u64 = 0
  spec var seen = List<u64>(), from = Int(low)
  for key in @range(low, high) {
    invariant low <= from and (from == low or from <= high + 1)
    invariant lists_keys(seen, @keys(), low, from - 1) and survey.describes(seen)
    invariant every other: u64 {
      _rest.will_visit(other) == (@keys().has(other) and from <= other <= high)
    }

    invariant move.is_cleared(@keys(), from, clear_below)

    if not @finds_room(move, key, edit clear_below) { fail @refusal(move, key) }
    survey.add(key)
    spec seen = seen + [key]
    spec from = key + 1
  }

  proof counts_keys(seen, @keys().filter(key => move.covers(key)))
  survey
}

// Whether a move's next key has room at its new place. Places below `clear_below` need no query,
// and each query raises that to the next stored key, which often clears all the rest.
inline fn PredecessorSet.finds_room(self, move: Move, key: u64, edit clear_below: u64) -> Bool {
  proved require @keys().has(key), move.covers(key), move.is_cleared(@keys(), key, clear_below)
  claim result == move.has_room(@keys(), key)
  claim if result { move.is_cleared(@keys(), key + 1, clear_below) }

  if move.passes_largest(key) { return false }
  place = move.new_key(key)
  if place < clear_below or move.low <= place <= move.high { return true }
  next_stored = @ceiling(place)
  clear_below = next_stored else largest
  next_stored != place
}

// Returns why a move is refused, given its first key that has no room. Passing the largest integer
// comes first, even if it's a later key that would.
fn PredecessorSet.refusal(self, move: Move, key: u64) -> MoveRefusal {
  proved require @keys().has(key), move.covers(key), not move.has_room(@keys(), key)
  claim move.is_refused_for(@keys(), result)
  claim (result is :past_largest) == move.is_refused_for(@keys(), :past_largest)

  if move.passes_largest(key) or (@floor(move.high) is some(last) and move.passes_largest(last)) {
    :past_largest
  } else {
    :occupied(move.new_key(key))
  }
}

// Returns the keys in a move's range, in order.
fn PredecessorSet.keys_to_move(self, move: Move, survey: Survey) -> List<u64> {
  proved require move.is_surveyed(@keys(), survey)
  claim move.is_planned(@keys(), result) and result.size == survey.count

  if survey.count <= max_surveyed_keys { return copy survey.keys[..survey.count] }

  var keys = List<u64>()
  keys.reserve_exact(survey.count)
  spec var from = Int(move.low)
  for key in @range(move.low, move.high) {
    invariant move.low <= from and (from == move.low or from <= move.high + 1)
    invariant lists_keys(keys, @keys(), move.low, from - 1)
    invariant every other: u64 {
      _rest.will_visit(other) == (@keys().has(other) and from <= other <= move.high)
    }

    keys.push(key)
    spec from = key + 1
  }

  proof counts_keys(keys, @keys().filter(key => move.covers(key)))
  keys
}
