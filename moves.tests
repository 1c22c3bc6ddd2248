// The tests of moves, in a set and in a map.

import sim
import ./tests/keys { Shape, Sixteenths, keys_of, sorted_once }
import ./tests/model { Model, Ticket, copied, stored, walked_down, walked_up }

// Returns what each of these sorted keys becomes, or fails if there's no move that keeps them all.
fn keys_after_move(keys: [u64], low: u64, high: u64, destination: u64) -> List<u64> {
  after = keys.map(key => {
    if not low <= key <= high { return copy key }
    u64.of(i128(destination) + i128(key) - i128(low)) else fail MoveRefusal.past_largest
  })

  sorted = after.sorted()
  for at in 1..sorted.size {
    if sorted[at - 1] == sorted[at] { fail MoveRefusal.occupied(sorted[at]) }
  }

  after
}

// Checks a move that `make` makes, in a set or a map that has these sorted keys, and returns what
// each key should have become. A move that changes nothing mustn't allocate.
fn expect_move(
  keys: [u64],
  move: Move,
  make: fn(u64, u64, u64) -> Size fails MoveRefusal,
) -> List<u64> {
  Move { low, high, destination } = move
  var count = 0, refusal: MoveRefusal? = none
  bytes = sim.bytes_allocated(() => {
    count = make(low, high, destination) catch reason {
      refusal = reason
      0
    }
  })

  after = keys_after_move(keys, low, high, destination) catch expected {
    expect refusal == expected and bytes == 0
    return keys
  }

  expect refusal is none and count == keys.count(key => low <= key <= high)
  expect bytes == 0 or (count > 0 and destination != low)
  after
}

// These two make a move both in the real thing and in its sorted list.
fn move_in_set(edit set: PredecessorSet, edit keys: List<u64>, move: Move) {
  keys = expect_move(keys, move, (low, high, to) => set.move_range(low, high, to)).sorted()
}

fn move_in_map(edit map: PredecessorMap<Text>, edit model: Model, move: Move) {
  after = expect_move(model.keys(), move, (low, high, to) => map.move_range(low, high, to))
  for at, key in after { model.entries[at].0 = key }
  model.entries.sort_by(entry => entry.0)
}

const edge_keys: List<u64> = [0, 1, 2, largest - 2, largest - 1, largest]

// Returns each list of the keys at the two ends of the number line.
fn edge_subsets() -> List<List<u64>> {
  var subsets: List<List<u64>> = [[]]
  for key in edge_keys { subsets += subsets.map(subset => subset + [key]) }
  subsets
}

fn edge_moves() -> List<Move> {
  edge_keys.flat_map(low => {
    edge_keys.flat_map(high => edge_keys.map(destination => Move { low, high, destination }))
  })
}

// A step moves a run of the stored keys, since a range that's drawn at random would seldom have any
// or meet others. It's aimed at a stored key or at an end of the number line, and may just miss.
type Aim = at_key(Sixteenths) | in_place | to_zero | to_largest | anywhere(u64)
type Miss = Int where -2 <= it <= 2
data MoveStep { start: Sixteenths, length: Sixteenths, margin: Miss, aim: Aim, miss: Miss }
type MoveSteps = List<MoveStep> where it.size <= 8

fn MoveStep.move_among(self, keys: [u64]) -> Move {
  run = keys[keys.size * @start / 16..].first_items(keys.size * @length / 15 + 1)
  (low, high) = (run[0] -% u64.wrap(@margin), run[run.size - 1] +% u64.wrap(@margin))
  aim = match @aim {
    :at_key(place) => keys[keys.size * place / 16] -% u64.wrap(@margin)
    :in_place => low
    :to_zero => 0
    :to_largest => largest -% (run[run.size - 1] -% low)
    :anywhere(key) => key
  }

  Move { low, high, destination: aim +% u64.wrap(@miss) }
}

fn million_keys_and_one() -> List<u64> {
  List.filled_by(1_000_000, k => 1000 * u64(k)) + [2_000_000_000]
}

// ---- A set's moves ----

test "a set's keys move, and a range with none moves nothing" {
  var set = PredecessorSet.of([10, 20, 30])
  expect set.move_range(15, 100, 1015) == 2
  expect_sound(set, [10, 1020, 1030])
  expect set.move_range(40, 50, 500) == 0 and set.move_range(1030, 10, 7) == 0
  expect set.move_range(0, largest, 0) == 3
  expect_sound(set, [10, 1020, 1030])
}

test "only a stored key can take a set's move past the largest integer" {
  var set = PredecessorSet.of([0, 5])
  expect set.move_range(0, 100, largest - 5) == 2
  expect_sound(set, [largest - 5, largest])
  expect set.move_range(largest - 5, largest, largest - 4) fails :past_largest
  expect_sound(set, [largest - 5, largest])
  expect set.move_range(1, 100, largest) == 0 and set.move_range(largest - 5, largest, 0) == 2
  expect_sound(set, [0, 5])
}

test "keys may land between those that stay, but not on one" {
  var set = PredecessorSet.of([10, 20, 30, 115, 130])
  expect set.move_range(10, 30, 110) fails :occupied(130)
  expect set.move_range(115, 130, 15) fails :occupied(30)
  expect_sound(set, [10, 20, 30, 115, 130])
  expect set.move_range(10, 30, 111) == 3
  expect_sound(set, [111, 115, 121, 130, 131])
}

test "passing the largest integer is the reason given, even if a lower key is blocked too" {
  var set = PredecessorSet.of([0, 10, largest - 5])
  expect set.move_range(0, 10, largest - 5) fails :past_largest
  expect set.move_range(0, 9, largest - 5) fails :occupied(key) and key == largest - 5
  expect_sound(set, [0, 10, largest - 5])
}

test "a refusal names the lowest key that's in the way" {
  var set = PredecessorSet.of([10, 20, 30, 120, 130])
  expect set.move_range(10, 30, 110) fails :occupied(120)
  expect set.move_range(120, 130, 20) fails :occupied(20)
}

test "every move at the ends of the number line agrees with a sorted list" {
  for start in edge_subsets() {
    for move in edge_moves() {
      var set = PredecessorSet.of(start), keys = copy start
      move_in_set(edit set, edit keys, move)
      expect set.range().list() == keys and set.size == keys.size
    }
  }
}

test "a move of any length agrees with a sorted list, if only its last key may be refused" {
  count = each(1..=40)
  var keys = List.filled_by(count, k => 10 * u64(k)) + [1000]
  var set = PredecessorSet.of(keys)
  high = keys[count - 1]
  for destination in [0, 1000 - high, largest -% high +% 1, 1001 - high] {
    move_in_set(edit set, edit keys, Move { low: 0, high, destination })
    expect_sound(set, keys)
  }
}

test "any mix of a set's moves agrees with a sorted list" (
  shape: Shape,
  seed: u64,
  steps: MoveSteps,
) {
  var keys = sorted_once(keys_of(shape, 400, seed))
  var set = PredecessorSet.of(keys, seed)
  for step in steps {
    move_in_set(edit set, edit keys, step.move_among(keys))
    expect_sound(set, keys)
  }

  expect_all_neighbors(set, keys)
}

test "a set's move of a million keys takes little memory if it only counts or is refused" {
  var set = PredecessorSet.of(million_keys_and_one())
  bytes = sim.bytes_allocated(() => {
    expect set.move_range(0, 999_999_000, 0) == 1_000_000
    expect set.move_range(0, 999_999_000, largest - 5) fails :past_largest
    expect set.move_range(0, 999_999_000, 1_000_001_000) fails :occupied(2_000_000_000)
    expect set.move_range(1000, 999_999_000, 0) fails :occupied(0)
  })

  expect bytes <= 4096 and set.size == 1_000_001
  expect set.move_range(0, 999_999_000, 7) == 1_000_000
  expect set.first() == 7 and set.predecessor(2_000_000_000) == 999_999_007
}

// ---- A map's moves ----

test "a library's symbols move to its new address" {
  var map =
    PredecessorMap<Text>.of([(4096, "main"), (4608, "parse"), (6400, "render"), (20_000, "plugin")])
  expect map.move_range(4096, 8191, 65_536) == 3
  expect walked_up(map, 0, largest)
    == [(20_000, "plugin"), (65_536, "main"), (66_048, "parse"), (67_840, "render")]
  expect map.floor(66_100) is some((66_048, "parse")) and map.floor(4660) is none
}

test "a range's new place may overlap its old one, in either direction" {
  entries = List.filled_by(10_000, k => (10 * u64(k), k))
  var map = PredecessorMap.of(entries)
  expect map.move_range(0, 99_990, 10) == 10_000 and map.size == 10_000
  expect copied(map.first()) == (10, 0) and copied(map.last()) == (100_000, 9999)
  expect map.get(5000) == 499
  expect map.move_range(10, 100_000, 0) == 10_000 and walked_up(map, 0, largest) == entries
}

test "a value moves to the largest integer and back, but not past it" {
  var map = PredecessorMap<Text>.of([(0, "a"), (5, "b")])
  at_top = Model { entries: [(largest - 5, "a"), (largest, "b")] }
  expect map.move_range(0, 100, largest - 5) == 2
  expect_entries(map, at_top)
  expect map.move_range(largest - 5, largest, largest - 4) fails :past_largest
  expect_entries(map, at_top)
  expect map.move_range(largest - 5, largest, 0) == 2
  expect_entries(map, Model { entries: [(0, "a"), (5, "b")] })
}

test "a range moves across the edge between two top halves" {
  var map = PredecessorMap.of(List.filled_by(100, i => (1000 + u64(i), i)))
  expect map.move_range(1000, 1099, 4_294_967_246) == 100
  expect copied(map.successor(4_294_967_295)) == (4_294_967_296, 50)
  expect map.floor(4_294_967_245) is none
  expect map.range_descending().map(entry => copy entry.1) == List.filled_by(100, i => 99 - i)
}

test "a move overwrites no value, even if only its last key would land on one" {
  keys = List.filled_by(500, i => u64(i)) + [1499]
  var (map, model) = stored(keys)
  expect map.move_range(0, 499, 1000) fails :occupied(1499)
  expect_entries(map, model)
}

// A survey keeps 16 keys, so the second move has to walk its range again.
test "a map moves 16 keys, and then 17" {
  var map = PredecessorMap.of(List.filled_by(17, i => (10 * u64(i), i)))
  expect map.move_range(0, 150, 5) == 16 and map.move_range(0, 160, 1000) == 17
  expect copied(map.first()) == (1005, 0) and copied(map.floor(1159)) == (1155, 15)
  expect copied(map.last()) == (1160, 16) and map.size == 17
}

test "a move in a copy of a map leaves the original alone" {
  original = PredecessorMap<Text>.of([(1, "a"), (2, "b")])
  var moved = copy original
  expect moved.move_range(1, 2, largest - 1) == 2
  expect walked_down(moved, 0, largest) == [(largest, "b"), (largest - 1, "a")]
  expect walked_down(original, 0, largest) == [(2, "b"), (1, "a")]
}

test "a value that's a set moves with what was inserted in it" {
  var map = PredecessorMap<PredecessorSet>.new()
  map.put(7, PredecessorSet.of([100, 200]))
  if edit map.get(7) is some(set) { set.insert(150) }
  expect map.move_range(7, 7, 9) == 1 and not map.has(7)
  expect map.floor(10) is some((9, set)) and set.floor(199) == 150
}

test "every move of a map at the ends of the number line agrees with a sorted list" {
  for start in edge_subsets() {
    for move in edge_moves() {
      var (map, model) = stored(start)
      move_in_map(edit map, edit model, move)
      expect walked_up(map, 0, largest) == model.entries and map.size == start.size
    }
  }
}

test "any mix of a map's moves agrees with a sorted list" (
  shape: Shape,
  seed: u64,
  steps: MoveSteps,
) {
  var (map, model) = stored(keys_of(shape, 300, seed), seed)
  for step in steps {
    move_in_map(edit map, edit model, step.move_among(model.keys()))
    expect_entries(map, model)
  }

  expect_nearest_entries(map, model)
}

test "values that can't be copied can be moved" {
  var map = PredecessorMap<Ticket>.new()
  for number in 0..200 { expect map.put(u64(number), Ticket { number }) is none }
  expect map.move_range(0, 199, 50) == 200
  for number in 0..200 { expect map.remove(u64(number + 50))?.number == number }
}

test "a value that's none moves like any other" {
  var map = PredecessorMap<Int?>.of([(1, none), (2, 7)])
  expect map.move_range(1, 2, 2) == 2 and map.get(1) is none
  expect map.get(2) is some(none) and map.get(3) is some(some(7))
}

test "a move doesn't copy what a value holds" {
  value_size = 100_000
  var map = PredecessorMap.of(List.filled_by(100, i => (u64(i), List.filled(value_size, u8(i)))))
  bytes = sim.bytes_allocated(() => { expect map.move_range(0, 99, 1000) == 100 })
  expect bytes < value_size and map.get(1099) == List.filled(value_size, u8(99))
}

test "a map that keeps moving doesn't grow" {
  var map = PredecessorMap.of(List.filled_by(500, i => (u64(i) * 1_000_003, u64(i))))
  for _ in 0..40 {
    first = (try map.first()).0
    expect map.move_range(first, largest, 2 * first + 1_000_000) == 500
    expect_room_in_proportion(edit map, 65)
  }
}

test "a map's move of a million keys takes little memory if it only counts or is refused" {
  var map = PredecessorMap.of(million_keys_and_one().map(key => (key, key)))
  bytes = sim.bytes_allocated(() => {
    expect map.move_range(0, 999_999_000, 0) == 1_000_000
    expect map.move_range(0, 999_999_000, largest - 5) fails :past_largest
    expect map.move_range(0, 999_999_000, 1_000_001_000) fails :occupied(2_000_000_000)
    expect map.move_range(1000, 999_999_000, 0) fails :occupied(0)
  })

  expect bytes <= 4096 and map.size == 1_000_001
  expect map.move_range(0, 999_999_000, 7) == 1_000_000 and copied(map.first()) == (7, 0)
  expect copied(map.predecessor(2_000_000_000)) == (999_999_007, 999_999_000)
}
