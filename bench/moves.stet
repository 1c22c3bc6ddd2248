// Times moves against doing the same by hand, which is to list the keys, remove each one and store
// each one again: `moves SHAPE NUMBER_OF_KEYS`. The figures are nanoseconds for each moved key.

import random
import yfast { Move, PredecessorMap, PredecessorSet }
import ./report { Columns }
import ./workloads { Shape, arrivals }

const round_count = 3
const quarter = u64(1) << 62
const columns = Columns { title: 36, cell: 10 }

fn move_set_by_hand(edit set: PredecessorSet, move: Move) {
  keys = set.range(move.low, move.high).list()
  for key in keys { set.remove(key) }
  for key in keys { set.insert(key - move.low + move.destination) }
}

fn move_map_by_hand(edit map: PredecessorMap<u64>, move: Move) {
  keys = map.range(move.low, move.high).map(entry => entry.0)
  values = keys.map(key => map.remove(key) else panic("it was just listed"))
  for at, key in keys { map.put(key - move.low + move.destination, values[at]) }
}

// The keys are even. Those in the first quarter of the number line stay, and those in the second
// move.
type Route = nearby | to_empty_space | among_others

// Moves each key once, in runs that are taken in a random order.
fn moves_of(keys: [u64], length: Size, route: Route) -> List<Move> {
  var moves = List<Move>(), rng = random.new(2)
  for run in keys.chunks(length) {
    destination = match route {
      :nearby => run[0] + 1
      :to_empty_space => run[0] + quarter
      :among_others => run[0] - quarter + 1
    }

    moves.push(Move { low: run[0], high: run[run.size - 1], destination })
  }

  rng.shuffle(edit moves)
  moves
}

// Returns the best time that it takes to make these moves in a copy of `start`.
fn best_seconds<S: Copy + Owned>(start: S, moves: [Move], make: fn(edit S, Move)) -> F64 {
  var best = F64.infinity()
  for _ in 0..round_count {
    var store = copy start
    began = Clock.monotonic()
    for move in moves { make(edit store, move) }
    best = min(best, (Clock.monotonic() - began).float_seconds())
  }

  best
}

fn move_set(edit set: PredecessorSet, move: Move) {
  _ = set.move_range(move.low, move.high, move.destination) catch _ { panic("there's room") }
}

fn move_map(edit map: PredecessorMap<u64>, move: Move) {
  _ = map.move_range(move.low, move.high, move.destination) catch _ { panic("there's room") }
}

fn compare(title: Str, set: PredecessorSet, map: PredecessorMap<u64>, moves: [Move]) {
  moved_count = moves.sum(move => set.range(move.low, move.high).count())
  times = [
    best_seconds(set, moves, move_set),
    best_seconds(set, moves, move_set_by_hand),
    best_seconds(map, moves, move_map),
    best_seconds(map, moves, move_map_by_hand),
  ]

  Console.print(
    columns.row(title, times.map(seconds => (seconds * 1e9 / F64(moved_count)).to_fixed(0)))
  )
}

fn measure(shape: Shape, count: Size) {
  staying = PredecessorSet.of(arrivals(shape, count / 2 + 1).map(key => 2 *% key % quarter))
  moving = staying.range().map(key => key + quarter)
  set = PredecessorSet.of(staying.range().list() + moving)
  map = PredecessorMap.of(set.range().map(key => (key, key)))
  Console.print(columns.row("", ["set", "by hand", "map", "by hand"]))
  for route in Route.all {
    for length in [1, 100, moving.size] {
      compare("{route.name}, {length} at a time", set, map, moves_of(moving, length, route))
    }
  }

  compare("every key", set, map, [Move { low: 0, high: u64.max_value(), destination: 2 * quarter }])
}

fn main() -> u8 {
  if Env.args() is [name, number]
      and Shape.from_name(name) is some(shape)
      and Size.of(number.to_int() else -1) is some(count) {
    measure(shape, count)
    return 0
  }

  Log.line("usage: moves SHAPE NUMBER_OF_KEYS")
  2
}
