// Times the map, or a set with a hash map beside it, with 64-bit values. Each run builds just one
// of them, so that its peak memory can be measured: `map SHAPE NUMBER_OF_KEYS map`, or `… pair`.
// Add `of` to load it from a list, and not key by key.
//
// The figures go to standard error, and a checksum of every answer to standard output, so that the
// two outputs can be compared.

import io
import random
import unix { Process }
import yfast { PredecessorMap, PredecessorSet }
import ./report { Columns, fold }
import ./workloads { Shape, arrivals, draw_queries, draw_ranges, walk_length }

const query_count = 2_000_000
const walk_count = 50_000
const columns = Columns { title: 20, cell: 8 }

// A walk returns a checksum of its entries.
trait Store {
  load(edit self, take pairs: List<(u64, u64)>)
  put(edit self, key: u64, value: u64)
  remove(edit self, key: u64) -> u64?
  floor(self, query: u64) -> (u64, u64)?
  ceiling(self, query: u64) -> (u64, u64)?
  walk_up(self, low: u64, high: u64) -> u64
  walk_down(self, low: u64, high: u64) -> u64
}

type Single { map: PredecessorMap<u64> = PredecessorMap.new() }

Single is Store {
  fn load(edit self, take pairs: List<(u64, u64)>) { @map = PredecessorMap.of(pairs) }
  fn put(edit self, key: u64, value: u64) { @map.put(key, value) }
  fn remove(edit self, key: u64) -> u64? { @map.remove(key) }

  fn floor(self, query: u64) -> (u64, u64)? {
    (key, value) = try @map.floor(query)
    (key, value)
  }

  fn ceiling(self, query: u64) -> (u64, u64)? {
    (key, value) = try @map.ceiling(query)
    (key, value)
  }

  fn walk_up(self, low: u64, high: u64) -> u64 {
    var checksum: u64 = 0
    for (key, value) in @map.range(low, high) { checksum = fold(checksum, key ^ value) }
    checksum
  }

  fn walk_down(self, low: u64, high: u64) -> u64 {
    var checksum: u64 = 0
    for (key, value) in @map.range_descending(low, high) { checksum = fold(checksum, key ^ value) }
    checksum
  }
}

type Pair { keys: PredecessorSet = PredecessorSet.new(), values: Map<u64, u64> = Map() }

fn Pair.entry(self, key: u64) -> (u64, u64) { (key, @values[key]) }

Pair is Store {
  fn load(edit self, take pairs: List<(u64, u64)>) {
    @keys = PredecessorSet.of(pairs.map(pair => pair.0))
    @values = Map.of_pairs(pairs)
  }

  fn put(edit self, key: u64, value: u64) {
    @keys.insert(key)
    @values[key] = value
  }

  fn remove(edit self, key: u64) -> u64? {
    @keys.remove(key)
    @values.swap_remove(key)
  }

  fn floor(self, query: u64) -> (u64, u64)? { @entry(try @keys.floor(query)) }
  fn ceiling(self, query: u64) -> (u64, u64)? { @entry(try @keys.ceiling(query)) }

  fn walk_up(self, low: u64, high: u64) -> u64 {
    var checksum: u64 = 0
    for key in @keys.range(low, high) { checksum = fold(checksum, key ^ @values[key]) }
    checksum
  }

  fn walk_down(self, low: u64, high: u64) -> u64 {
    var checksum: u64 = 0
    for key in @keys.range_descending(low, high) { checksum = fold(checksum, key ^ @values[key]) }
    checksum
  }
}

fn peak_bytes() -> Int {
  :ok(_, _, bytes) = Process.resource_usage() else panic("the system reports peak memory")
  bytes
}

// Reports the nanoseconds that each of `count` operations takes, and the checksum of `work`.
fn timed(title: Str, count: Int, work: fn() -> u64) {
  start = Clock.monotonic()
  checksum = work()
  nanoseconds = (Clock.monotonic() - start).float_seconds() * 1e9 / F64(count)
  io.print_error(columns.row(title, [nanoseconds.to_fixed(1)]) + " ns")
  Console.print("{title} {checksum.hex(16)}")
}

// The peak includes a list of pairs that's loaded, but not the list of keys.
fn measure_loading<S: Store>(edit store: S, keys: [u64], is_listed: Bool) {
  before = peak_bytes()
  timed("load", keys.size, () => {
    if is_listed {
      store.load(List.filled_by(keys.size, i => (keys[i], u64(i))))
    } else {
      for i, key in keys { store.put(key, u64(i)) }
    }

    0
  })

  io.print_error(columns.row("peak", ["{(peak_bytes() - before) >> 20}"]) + " MiB")
}

fn measure_reading<S: Store>(store: S, sorted: [u64]) {
  var rng = random.new(2)
  queries = draw_queries(edit rng, sorted, query_count)
  timed("neighbor", query_count, () => {
    var checksum: u64 = 0
    for i, query in queries {
      answer = if i % 2 == 0 { store.floor(query) } else { store.ceiling(query) }
      (key, value) = answer else (0, 0)
      checksum = fold(checksum, key ^ value)
    }

    checksum
  })

  timed("whole walk up", sorted.size, () => store.walk_up(0, u64.max_value()))
  timed("whole walk down", sorted.size, () => store.walk_down(0, u64.max_value()))

  ranges = draw_ranges(edit rng, sorted, walk_count)
  timed("short walks", walk_count * walk_length, () => {
    var checksum: u64 = 0
    for i, (low, high) in ranges {
      checksum +%= if i % 2 == 0 { store.walk_up(low, high) } else { store.walk_down(low, high) }
    }

    checksum
  })
}

fn measure<S: Store>(take empty: S, keys: [u64], is_listed: Bool) {
  var store = empty
  measure_loading(edit store, keys, is_listed)

  var sorted = keys.sorted()
  sorted.dedup()
  measure_reading(store, sorted)

  timed("remove", keys.size, () => {
    var checksum: u64 = 0
    for key in keys { checksum = fold(checksum, key ^ (store.remove(key) else 0)) }
    checksum
  })
}

type Kind = map | pair

data Request { shape: Shape, count: Size, kind: Kind, is_listed: Bool }

fn requested() -> Request? {
  args = Env.args()
  [shape, number, kind, ..] = args else return none
  count = try Size.of(try number.to_int())
  is_listed = args.size == 4 and args[3] == "of"
  if count == 0 or args.size > 3 + Int(is_listed) { return none }
  Request { shape: try Shape.from_name(shape), count, kind: try Kind.from_name(kind), is_listed }
}

fn main() -> u8 {
  request = requested() else {
    Log.line("usage: map SHAPE NUMBER_OF_KEYS map|pair [of]")
    return 2
  }

  keys = arrivals(request.shape, request.count)
  match request.kind {
    :map => measure(Single {}, keys, request.is_listed)
    :pair => measure(Pair {}, keys, request.is_listed)
  }

  0
}
