// Why a map's walk gives each key with its own value.

part of yfast

// A walk has yet to visit the stored keys from `low` to `high`. `run` has the keys of the values
// that it has found, which are all those from where it is to `run_end`.
spec data Progress { low: Int, high: Int, run: List<u64> = [], run_end: Int = 0 }

spec fn Progress.awaits(self, keys: SpecSet<u64>, key: u64) -> Bool {
  keys.has(key) and @low <= key <= @high
}

// Whether there are no values, or they belong to `run`, which lists the keys from `low` to `high`.
spec fn PredecessorMap.has_run(self, run: [u64], values: [V], low: Int, high: Int) -> Bool {
  values.is_empty()
    or (run.size == values.size
      and lists_keys(run, @keys(), low, high)
      and every at, key in run { identical(@value_of(key), some(values[at])) })
}

// The smallest key that's left is the first of the run.
proof fn takes_first<V: Owned>(map: PredecessorMap<V>, progress: Progress, values: [V], key: u64) {
  spec run = progress.run

  require map.has_run(run, values, progress.low, progress.run_end), values.size > 0
  require progress.awaits(map.keys(), key)
  require every other: u64 {
    if progress.awaits(map.keys(), other) { key <= other }
  }

  claim run.size == values.size and identical(map.value_of(key), some(values[0]))
  claim map.has_run(run[1..], values[1..], key + 1, progress.run_end)

  prove key == run[0]
}

// The largest is the last.
proof fn takes_last<V: Owned>(map: PredecessorMap<V>, progress: Progress, values: [V], key: u64) {
  spec (run, last) = (progress.run, values.size - 1)

  require map.has_run(run, values, progress.run_end, progress.high), values.size > 0
  require progress.awaits(map.keys(), key)
  require every other: u64 {
    if progress.awaits(map.keys(), other) { key >= other }
  }

  claim run.size == values.size and identical(map.value_of(key), some(values[last]))
  claim map.has_run(run[..last], values[..last], progress.run_end, key - 1)

  prove key == run[last]
}

// A row has a run on each side of one of its values.
proof fn splits_row<V: Owned>(map: PredecessorMap<V>, id: BlockId, at: Int) {
  spec core = map.set.core
  spec (view, row) = (core.blocks.view(id), map.rows.row(id))
  spec keys = view.keys

  require 0 <= at < row.size

  claim keys.size == row.size
  claim map.has_run(keys[..at], row[..at], keys[0], keys[at] - 1)
  claim map.has_run(keys[at + 1..], row[at + 1..], keys[at] + 1, keys[keys.size - 1])

  prove every k, key in keys { identical(map.value_of(key), some(row[k])) } by {
    has_entry(core, map.rows, id, k)
  }

  has_entry(core, map.rows, id, at)
  lists_block(core, keys[at])
}
