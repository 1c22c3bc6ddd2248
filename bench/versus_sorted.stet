// Times the set beside the standard SortedSet and a binary search of a sorted list, and checks that
// all three give the same answers. Its one argument is the number of keys.

import random
import sorted { SortedSet }
import yfast { PredecessorSet }
import ./report { Columns, fold }
import ./workloads { Shape, arrivals, draw_queries }

const query_count = 2_000_000
const columns = Columns { title: 16, cell: 9 }

// Clusters are the worst case for memory, since their representatives have long, unshared prefixes.
const shapes: List<Shape> = [:scattered, :timestamps, :clusters]

data Workload { keys: List<u64>, queries: List<u64> }

// The nanoseconds that an operation took on average, and a checksum of its answers.
data Timing { nanoseconds: F64, checksum: u64 }

data Timings { insert: Timing, floor: Timing, walk: Timing, remove: Timing }

fn workload(shape: Shape, count: Size) -> Workload {
  var keys = arrivals(shape, count), rng = random.new(2)

  // Keys that arrive strictly in order are SortedSet's best case, and shuffled clusters a bad one
  // for this set.
  if shape is :timestamps { keys.sort() }
  if shape is :clusters { rng.shuffle(edit keys) }
  queries = draw_queries(edit rng, keys.sorted(), query_count)
  Workload { keys, queries }
}

// Times `work`, which does `count` operations and returns a checksum.
fn timed(count: Int, work: fn() -> u64) -> Timing {
  start = Clock.monotonic()
  checksum = work()
  Timing { nanoseconds: (Clock.monotonic() - start).float_seconds() * 1e9 / F64(count), checksum }
}

fn time_each(inputs: [u64], operation: fn(u64) -> u64) -> Timing {
  timed(inputs.size, () => {
    var checksum: u64 = 0
    for input in inputs { checksum = fold(checksum, operation(input)) }
    checksum
  })
}

fn time_yfast(load: Workload) -> Timings {
  var set = PredecessorSet.new()
  insert = time_each(load.keys, key => u64(set.insert(key)))
  floor = time_each(load.queries, query => set.floor(query) else 0)
  walk = timed(set.size, () => {
    var checksum: u64 = 0
    for key in set.range() { checksum = fold(checksum, key) }
    checksum
  })

  Timings { insert, floor, walk, remove: time_each(load.keys, key => u64(set.remove(key))) }
}

fn time_sorted_set(load: Workload) -> Timings {
  var set = SortedSet<u64>.new()
  insert = time_each(load.keys, key => u64(set.add(key)))
  floor = time_each(load.queries, query => set.iter().at_most(query).descending().first() else 0)
  walk = timed(set.size(), () => {
    var checksum: u64 = 0
    for key in set.iter() { checksum = fold(checksum, key) }
    checksum
  })

  Timings { insert, floor, walk, remove: time_each(load.keys, key => u64(set.remove(key))) }
}

fn time_binary_search(load: Workload) -> Timing {
  keys = load.keys.sorted()
  time_each(load.queries, query => keys[..keys.partition_point(key => key <= query)].last() else 0)
}

fn Timings.all(self) -> List<Timing> { [@insert, @floor, @walk, @remove] }

fn Timing.cell(self) -> Text { @nanoseconds.to_fixed(1) }

// Prints a table for one shape of keys. Returns whether the answers agreed.
fn compare(shape: Shape, count: Size) -> Bool {
  load = workload(shape, count)
  (ours, tree, search) = (time_yfast(load), time_sorted_set(load), time_binary_search(load))

  Console.print(columns.row("{shape.name} (ns)", ["insert", "floor", "walk", "remove"]))
  Console.print(columns.row("  yfast", ours.all().map(timing => timing.cell())))
  Console.print(columns.row("  SortedSet", tree.all().map(timing => timing.cell())))
  Console.print(columns.row("  sorted list", ["", search.cell()]))

  ours.floor.checksum == search.checksum
    and ours.all().map(timing => timing.checksum) == tree.all().map(timing => timing.checksum)
}

fn requested_count() -> Size? {
  [argument] = Env.args() else return none
  count = try Size.of(try argument.to_int())
  if count > 0 { count } else { none }
}

fn main() -> u8 {
  count = requested_count() else {
    Log.line("usage: versus_sorted NUMBER_OF_KEYS")
    return 2
  }

  for shape in shapes {
    if not compare(shape, count) {
      Log.line("the answers differ")
      return 1
    }
  }

  0
}
