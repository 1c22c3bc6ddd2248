import random
import ./memory { room_in }

// Returns the bytes that the slots really hold.
pub fn measured_bytes(edit prefixes: PrefixTable) -> Int { 16 * room_in(edit prefixes.slots) }

// Returns the slots that these codes would start at, if the table had 256.
pub fn homes_of(prefixes: PrefixTable, codes: [u64]) -> List<Int> {
  var resized = copy prefixes
  resized.resize(256)
  codes.map(code => resized.home(code))
}

// A lookup reads on until it meets a vacant slot. If codes are spread as if at random, a third-full
// table has a longer run of used ones than this less than once in ten billion slots.
const max_run = 48

pub fn expect_short_runs(prefixes: PrefixTable) {
  runs = prefixes.slots.split_where(slot => slot.code == vacant).map(run => run.size)
  around_end = runs[0] + runs[runs.size - 1]
  expect max(runs.max() else 0, around_end) <= max_run
}

// Few codes, so that steps often name the same one.
type Code = u64 where 1 <= it <= 40
type Step = put(Code, Size) | remove(Code)

test "the table agrees with a Map" (seed: u64, steps: List<Step>) {
  var prefixes = PrefixTable.new(seed, 5), model = Map<u64, Size>()
  for step in steps {
    match step {
      :put(code, node) => {
        prefixes.put(code, node)
        model[code] = node
      }
      :remove(code) => expect prefixes.remove(code) == model.swap_remove(code)
    }

    expect prefixes.size == model.size
    for code in 1..=40 { expect prefixes.get(u64(code)) == model.get(u64(code)) }
  }
}

test "removal keeps colliding codes findable, across the end of the table" {
  var prefixes = PrefixTable.new(0, 0)
  prefixes.resize(32)

  // Three codes start at the last slot, and two at the first.
  candidates = List.filled_by(1000, i => u64(i + 1))
  at_end = candidates.filter(code => prefixes.home(code) == 31)
  at_start = candidates.filter(code => prefixes.home(code) == 0)
  codes = [at_end[0], at_start[0], at_end[1], at_start[1], at_end[2]]
  for node, code in codes { prefixes.put(code, node) }

  removed = each(0..5)
  expect prefixes.remove(codes[removed]) == removed
  for node, code in codes {
    expect prefixes.get(code) == if node == removed { none } else { some(node) }
  }
}

test "the table grows and shrinks with its contents" {
  var prefixes = PrefixTable.new(0, 0), rng = random.new(1)
  codes = List.filled_by(3000, _ => rng.next() | 1)
  for node, code in codes { prefixes.put(code, node) }
  for node, code in codes {
    expect prefixes.size * 3 <= prefixes.slot_count() <= prefixes.size * 8
    expect prefixes.remove(code) == node
  }

  expect prefixes.slots.size == fewest_slots and prefixes.slots.all(slot => slot.code == vacant)
}

// Timestamps and addresses come at regular intervals, which a weak hash would pile up.
test "evenly spaced codes stay close to their home slots" {
  shift = each(0..=48)
  var prefixes = PrefixTable.new(0, 0)
  codes = List.filled_by(1000, i => u64(i + 1) << shift)
  for code in codes { prefixes.put(code, 0) }
  extra_probes = codes.sum(code => prefixes.wrap(prefixes.position(code) - prefixes.home(code)))
  expect extra_probes < codes.size
}

type Spacing = one | power_of_two | decimal | fibonacci | any_size

fn Spacing.draw(self, edit rng: random.Rng) -> u64 {
  match self {
    :one => 1
    :power_of_two => u64(1) << rng.below(54)
    :decimal => u64(rng.between(1, 999) * 10.pow(rng.below(13)))
    :fibonacci => {
      var step: u64 = 1, next: u64 = 2
      for _ in 0..rng.below(70) { (step, next) = (next, step + next) }
      step
    }
    :any_size => (rng.next() >> rng.between(11, 63)) + 1
  }
}

// A weak hash may fail for just one pair of a seed and a spacing in hundreds, so this tries many.
test "evenly spaced codes leave only short runs of used slots, whatever the spacing and the seed" {
  (spacing, has_seed) = (each(Spacing.all), each(false, true))
  var rng = random.new(1)
  for _ in 0..1000 {
    (start, step) = ((rng.next() >> rng.between(2, 63)) + 1, spacing.draw(edit rng))
    var prefixes = PrefixTable.new(if has_seed { rng.next() } else { 0 }, 0)
    prefixes.set_min_slots(1024)
    for i in 0..1024 / 3 { prefixes.put(start + u64(i) * step, 0) }
    expect_short_runs(prefixes)
  }
}

test "a table that shrinks doesn't press its codes into a long run" {
  var prefixes = PrefixTable.new(0, 0)
  prefixes.set_min_slots(4096)

  // These have every other slot, and would have no gaps in a table of half the size.
  candidates = List.filled_by(50_000, i => u64(i + 1))
  for at in 0..200 by 2 {
    prefixes.put(try candidates.first_where(code => prefixes.home(code) == at), 0)
  }

  prefixes.min_slots = fewest_slots
  expect prefixes.remove(prefixes.slots[0].code) == 0 and prefixes.slot_count() == 2048
  expect_short_runs(prefixes)
}

test "codes that were chosen to collide under every multiplier that's tried are still kept" {
  var prefixes = PrefixTable.new(0, 0), codes = List<u64>()
  prefixes.set_min_slots(2048)
  var future = copy prefixes
  for group in 0..=max_rehashes {
    candidates = List.filled_by(150_000, i => u64(((group + 1) << 20) + i))
    codes.extend(candidates.filter(code => future.home(code) == 0)[..max_run_length + 1])
    future.multiplier = next_multiplier(future.multiplier)
  }

  // Those for the first multiplier go in last, so that the last of all sets off every rehash.
  for node, code in reverse codes { prefixes.put(code, node) }
  expect prefixes.run_length(0) > max_run_length
  for node, code in codes { expect prefixes.get(code) == node }
}

test "a favored code takes its home slot from another, even after the table is resized" {
  var prefixes = PrefixTable.new(0, 12)
  prefixes.set_min_slots(32)
  rivals = List.filled_by(4000, i => u64(i + 1)).filter(code => prefixes.home(code) == 3)
  (ordinary, favored) = (rivals[0], rivals[rivals.size - 1])
  prefixes.put(ordinary, 1)
  prefixes.put(favored, 2)
  expect prefixes.get_if_home(ordinary) is none and prefixes.get(ordinary) == 1

  for count in [32, 8, 500] {
    prefixes.set_min_slots(count)
    expect count <= prefixes.slot_count() <= 2 * count
    expect prefixes.get_if_home(favored) == 2 and prefixes.get(ordinary) == 1
  }
}

test "favored codes that collide are hashed again" {
  var prefixes = PrefixTable.new(0, 12)
  prefixes.set_min_slots(128)
  rivals = List.filled_by(2048, i => u64(2048 + i)).filter(code => prefixes.home(code) == 3)[..4]
  for code in rivals { prefixes.put(code, Int(code)) }
  expect rivals.count(code => prefixes.get_if_home(code) is not none) == 1

  prefixes.avoid_collisions()
  expect rivals.all(code => prefixes.get_if_home(code) == Int(code))
}
