// Times each stage of a set's life: loading it, asking for neighbors, walking ranges, replacing
// every key and emptying it. With no arguments it runs the three common shapes of keys at two
// sizes. `life_cycle SHAPE NUMBER_OF_KEYS` runs just one set, so that its memory can be measured.
//
// The times go to standard error, and a checksum of every answer to standard output, so that two
// builds' outputs can be compared.

import io
import random
import yfast { PredecessorSet }
import ./report { Columns, fold }
import ./workloads { Shape, arrivals, common_shapes, draw_queries, draw_ranges }

const query_count = 10_000_000
const walk_count = 100_000
const columns = Columns { title: 24, cell: 9 }

// A smaller set is run again until it has loaded this many keys, or has run `max_rounds` times.
const keys_per_run = 2_000_000
const max_rounds = 20

// `keys` are loaded, and then `replacements` take their places.
data Workload {
  keys: List<u64>,
  replacements: List<u64>,
  queries: List<u64>,
  ranges: List<(u64, u64)>,
}

fn workload(shape: Shape, count: Size) -> Workload {
  var keys = arrivals(shape, 2 * count), rng = random.new(2)
  replacements = keys.split_off(count)
  sorted = keys.sorted()
  queries = draw_queries(edit rng, sorted, query_count)
  ranges = draw_ranges(edit rng, sorted, walk_count)
  Workload { keys, replacements, queries, ranges }
}

type Stage = insert | of | query | walk | replace | remove

type Tally { seconds: [F64; 6] = [0.0; 6], checksum: u64 = 0 }

// Times `work`, which returns a checksum of its answers.
fn Tally.time(edit self, stage: Stage, work: fn() -> u64) {
  start = Clock.monotonic()
  @checksum = fold(@checksum, work())
  @seconds[Int(stage)] += (Clock.monotonic() - start).float_seconds()
}

fn insert_all(edit set: PredecessorSet, keys: [u64]) -> u64 {
  for key in keys { set.insert(key) }
  u64(set.size)
}

fn ask_all(set: PredecessorSet, queries: [u64]) -> u64 {
  var checksum: u64 = 0
  for i, query in queries {
    answer = match i % 4 {
      0 => set.floor(query)
      1 => set.ceiling(query)
      2 => set.predecessor(query)
      else => set.successor(query)
    }

    checksum = fold(checksum, answer else 0)
  }

  checksum
}

fn walk_all(set: PredecessorSet, ranges: [(u64, u64)]) -> u64 {
  var checksum: u64 = 0
  for i, (low, high) in ranges {
    if i % 2 == 0 {
      for key in set.range(low, high) { checksum = fold(checksum, key) }
    } else {
      for key in set.range_descending(low, high) { checksum = fold(checksum, key) }
    }
  }

  checksum
}

// Each query is near a key that's halfway through its stay.
fn replace_all(edit set: PredecessorSet, keys: [u64], replacements: [u64]) -> u64 {
  var checksum: u64 = 0
  half = keys.size / 2
  for i, key in keys {
    set.remove(key)
    near = if i + half < keys.size { keys[i + half] } else { replacements[i + half - keys.size] }
    checksum = fold(checksum, set.floor(near +% 7) else 0)
    set.insert(replacements[i])
  }

  checksum
}

fn remove_all(edit set: PredecessorSet, keys: [u64]) -> u64 {
  for key in keys { set.remove(key) }
  u64(set.size)
}

fn Tally.run(edit self, load: Workload) {
  @time(:of, () => u64(PredecessorSet.of(load.keys).size))
  var set = PredecessorSet.new()
  @time(:insert, () => insert_all(edit set, load.keys))
  @time(:query, () => ask_all(set, load.queries))
  @time(:walk, () => walk_all(set, load.ranges))
  @time(:replace, () => replace_all(edit set, load.keys, load.replacements))
  @time(:remove, () => remove_all(edit set, load.replacements))
}

// Logs the nanoseconds that each stage took for a key, a query or a walk, and the total seconds.
fn measure(shape: Shape, count: Size) {
  load = workload(shape, count)
  rounds = (keys_per_run / count).clamp(1, max_rounds)
  var tally = Tally {}
  for _ in 0..rounds { tally.run(load) }

  cells = Stage.all.map(stage => {
    calls = match stage {
      :query => query_count
      :walk => walk_count
      :insert | :of | :replace | :remove => count
    }

    (tally.seconds[Int(stage)] * 1e9 / F64(calls * rounds)).to_fixed(1)
  })

  io.print_error(columns.row("{shape.name} {count}", cells + [tally.seconds.sum().to_fixed(2)]))
  Console.print("{shape.name} {count} {tally.checksum.hex(16)}")
}

fn requested_sets() -> List<(Shape, Size)>? {
  if Env.args().is_empty() {
    return [100_000, 10_000_000].flat_map(count => common_shapes.map(shape => (shape, count)))
  }

  [name, number] = Env.args() else return none
  count = try Size.of(try number.to_int())
  if count == 0 { return none }
  [(try Shape.from_name(name), count)]
}

fn main() -> u8 {
  sets = requested_sets() else {
    Log.line("usage: life_cycle [SHAPE NUMBER_OF_KEYS]")
    return 2
  }

  io.print_error(columns.row("ns", Stage.all.map(stage => "{stage.name}") + ["total s"]))
  for (shape, count) in sets { measure(shape, count) }
  0
}
