// A flat hash table from a prefix's code to where its trie node starts. It uses linear probing.

must only panic explicitly

part proofs/prefix_table

import splitmix

const fewest_slots = 8
const max_rehashes = 8

// Every multiplier piles some spacings of codes into long runs of used slots, which lookups have to
// read through. Chance hardly ever makes a longer run than this, so one calls for a new multiplier.
const max_run_length = 48

// No prefix has this code.
const vacant: u64 = 0

// How far a hash is shifted, so that its top bits pick a slot.
type Shift = Int where 0 < it < 64

type SlotCount = Size where it >= fewest_slots

fn shift_for(slot_count: Size) -> Shift {
  proved require is_slot_count(slot_count)
  claim slot_count == 1 << (64 - result) by bits

  65 - slot_count.bit_width()
}

fn next_multiplier(multiplier: u64) -> u64 { splitmix.mix(multiplier) | 1 }

type Slot { code: u64 = vacant, node: Size = 0 }

// The number of slots is a power of two. At most a third of them are used, because about half of
// a search's probes are for prefixes that aren't here, and those run until they meet a vacant slot.
//
// Codes that are `favored_width` bits wide are the ones that nearly every search asks for. One of
// those takes its home slot from any other code, and `min_slots` keeps them apart from each other.
//
// `entries` is a plain map for claims to use. In a valid table, the slots have just what it has.
pub type PrefixTable {
  slots: List<Slot>,
  pub readonly size: Size,
  multiplier: u64,
  shift: Shift,
  favored_width: Int,
  min_slots: SlotCount,
  pub readonly entries: ProofOnly<SpecMap<u64, Size>> = proof_only(SpecMap<u64, Size>()),
}

pub fn PrefixTable.new(seed: u64, favored_width: Int) -> PrefixTable {
  claim result.is_valid() and result.entries.is_empty()

  PrefixTable {
    slots: List.filled(fewest_slots, Slot {}),
    size: 0,
    multiplier: (splitmix.increment ^ splitmix.mix(seed)) | 1,
    shift: shift_for(fewest_slots),
    favored_width,
    min_slots: fewest_slots,
  }
}

pub fn PrefixTable.slot_count(self) -> Size { @slots.size }

pub inline fn PrefixTable.get(self, code: u64) -> Size? {
  proved require @is_valid()
  claim result == @entries.get(code)

  slot = @slots[@position(code)]
  if slot.code == vacant { none } else { slot.node }
}

// Looks only in the code's home slot, so it may miss a prefix that's here.
pub inline fn PrefixTable.get_if_home(self, code: u64) -> Size? {
  proved require @is_valid(), code != vacant
  claim result is none or result == @entries.get(code)

  slot = @slots[@home(code)]
  if slot.code == code { slot.node } else { none }
}

// Keeps at least this many slots from now on.
pub fn PrefixTable.set_min_slots(edit self, count: Size) {
  proved require @is_valid(), count <= 1 << 48
  claim @is_valid() and identical(@entries, old @entries)

  @min_slots = max(count, fewest_slots)
  var slot_count = fewest_slots
  while slot_count < max(@min_slots, @size * 3) { slot_count *= 2 }

  if not slot_count <= @slots.size <= 2 * slot_count { @resize(slot_count) }
}

// Tries a few other hash functions, until nearly every favored code is at home. Even one that isn't
// can slow down a large share of the searches, since there may be only a handful.
pub fn PrefixTable.avoid_collisions(edit self) {
  proved require @is_valid()
  claim @is_valid() and identical(@entries, old @entries)

  for _ in 0..max_rehashes {
    var favored = 0, displaced = 0
    for at, slot in @slots {
      if not @is_favored(slot.code) { continue }
      favored += 1
      displaced += Int(at != @home(slot.code))
    }

    // In a crowded table, no function would do.
    if displaced * 128 <= favored or favored * 16 > @slots.size { return }
    @multiplier = next_multiplier(@multiplier)
    @resize(@slots.size)
  }
}

// Files a prefix, or changes its node if it's already here.
pub fn PrefixTable.put(edit self, code: u64, node: Size) {
  require code != vacant
  proved require @is_valid()
  claim @is_valid() and identical(@entries, (old @entries).with_entry(code, node))

  at = @position(code)
  if @slots[at].code == vacant { @size += 1 }
  @place(at, Slot { code, node })
  @entries = proof_only(@entries.with_entry(code, node))
  proof can_double_or_halve(@slots.size)
  if @size * 3 > @slots.size {
    @resize(@slots.size * 2)
  } else if @run_length(at) > max_run_length {
    @resize(@slots.size)
  }
}

// Removes a prefix, and returns its node.
pub fn PrefixTable.remove(edit self, code: u64) -> Size? {
  proved require @is_valid()
  claim result == (old @entries).get(code)
  claim @is_valid()
    and identical(
      @entries,
      if result is none { old @entries } else { (old @entries).without(code) },
    )

  at = @position(code)
  removed = @slots[at]
  if removed.code == vacant { return none }

  @close_gap(at)
  @size -= 1
  @entries = proof_only(@entries.without(code))
  proof can_double_or_halve(@slots.size)
  if @size * 8 < @slots.size and @slots.size / 2 >= @min_slots { @resize(@slots.size / 2) }
  removed.node
}

// Returns the slot that has this code, or else the vacant one where it would go.
inline fn PrefixTable.position(self, code: u64) -> Int {
  proved require @is_searchable(), used_in(@slots) < @slots.size
  claim @is_position(code, result)
  claim terminates

  spec free = a_vacancy(@slots)
  var at = @home(code)
  while @slots[at].code != code and @slots[at].code != vacant {
    invariant every k in 0..@slots.size {
      if is_between(@spec_home(code), k, at) { @slots[k].code != vacant and @slots[k].code != code }
    }

    decreases if at <= free { free - at } else { free - at + @slots.size }

    at = @wrap(at + 1)
  }

  at
}

// Fills the slot at a code's position, and then moves it home if it's favored.
fn PrefixTable.place(edit self, at: Int, slot: Slot) {
  spec was = old @slots

  proved require @is_searchable(), @is_position(slot.code, at), slot.code != vacant
  claim @is_searchable() and @slots.size == was.size
  claim used_in(@slots) == used_in(was) + Int(was[at].code == vacant)
  claim every other: Slot {
    if other.code != vacant {
      @slots.has(other) == if other.code == slot.code { other == slot } else { was.has(other) }
    }
  }

  @slots[at] = slot
  home = @home(slot.code)
  if @is_favored(slot.code) and not @is_favored(@slots[home].code) { @slots.swap(at, home) }
}

// Returns how many used slots are in a row with the one at `at`.
inline fn PrefixTable.run_length(self, at: Int) -> Int {
  proved require @is_shaped(), 0 <= at < @slots.size

  @used_beside(at, -1) + 1 + @used_beside(at, 1)
}

inline fn PrefixTable.used_beside(self, start: Int, step: Int) -> Size {
  proved require @is_shaped(), 0 <= start < @slots.size, -1 <= step <= 1

  var at = start
  for count in 0..@slots.size {
    at = @wrap(at + step)
    if @slots[at].code == vacant { return count }
  }

  @slots.size
}

fn PrefixTable.is_favored(self, code: u64) -> Bool { code.bit_width() == @favored_width }

// Returns the slot where the search for a code begins.
inline fn PrefixTable.home(self, code: u64) -> Int {
  proved require @is_shaped()
  claim result == @spec_home(code) and 0 <= result < @slots.size

  Int((code *% @multiplier) >> @shift)
}

// The twin of `home`, since a `proved require` can't call code (see yfast.stet).
spec fn PrefixTable.spec_home(self, code: u64) -> Int { hash(code, @multiplier, @shift) }

inline fn PrefixTable.wrap(self, at: Int) -> Int {
  proved require @is_shaped(), -@slots.size <= at <= @slots.size
  claim result == if at < 0 { at + @slots.size } else if at == @slots.size { 0 } else { at }

  proof mask_wraps(at, @slots.size)
  at & (@slots.size - 1)
}

// Vacates a slot, and moves back the entries that had probed past it. Marking it as deleted instead
// would leave searches to slow down as prefixes come and go.
fn PrefixTable.close_gap(edit self, start: Int) {
  spec was = old @slots

  proved require @is_searchable(), used_in(@slots) < @slots.size
  proved require 0 <= start < @slots.size, @slots[start].code != vacant
  claim @is_searchable() and @slots.size == was.size and used_in(@slots) == used_in(was) - 1
  claim every slot: Slot {
    if slot.code != vacant {
      @slots.has(slot) == (was.has(slot) and slot.code != was[start].code)
    }
  }

  claim terminates

  spec free = a_vacancy(@slots)
  var gap = start, at = @wrap(start + 1)
  while @slots[at].code != vacant {
    invariant @slots.size == was.size and 0 <= gap < was.size and 0 <= at < was.size and gap != at
    invariant every k in 0..was.size { (@slots[k].code == vacant) == (was[k].code == vacant) }
    invariant used_in(@slots) == used_in(was) and @has_unbroken_paths()

    // None of the entries that have been passed needs the gap.
    invariant every k in 0..was.size {
      if is_between(gap, k, at) {
        @slots[k].code != vacant and not is_between(@spec_home(@slots[k].code), gap, k)
      }
    }

    decreases if at <= free { free - at } else { free - at + was.size }

    if @wrap(at - @home(@slots[at].code)) >= @wrap(at - gap) {
      @slots[gap] = @slots[at]
      gap = at
    }

    at = @wrap(at + 1)
  }

  @slots[gap] = Slot {}
}

// Files everything again, with another multiplier if this one leaves a long run.
fn PrefixTable.resize(edit self, slot_count: Size) {
  proved require @has_its_entries(), is_slot_count(slot_count), @size * 3 <= slot_count
  claim @is_valid() and @slots.size == slot_count

  old_slots = replace(edit @slots, [])
  for _ in 0..max_rehashes {
    if @refill(old_slots, slot_count, max_run_length) { return }
    @multiplier = next_multiplier(@multiplier)
  }

  // Only codes that were chosen to collide get this far, and they only cost time.
  _ = @refill(old_slots, slot_count, none)
}

// Makes new slots that have the old ones' entries. Gives up, and returns false, as soon as a run is
// longer than `limit`.
fn PrefixTable.refill(edit self, old_slots: [Slot], slot_count: Size, limit: Int?) -> Bool {
  proved require has_no_repeats(old_slots), is_slot_count(slot_count)
  proved require used_in(old_slots) < slot_count
  claim result or limit is not none
  claim if result {
    @is_searchable()
      and @slots.size == slot_count
      and used_in(@slots) == used_in(old_slots)
      and every slot: Slot {
        slot.code == vacant or @slots.has(slot) == old_slots.has(slot)
      }
  }

  @shift = shift_for(slot_count)
  @slots = List.filled(slot_count, Slot {})
  for _done, slot in old_slots {
    invariant @is_searchable() and @slots.size == slot_count
    invariant used_in(@slots) == used_in(old_slots[.._done])
    invariant every other: Slot {
      other.code == vacant or @slots.has(other) == old_slots[.._done].has(other)
    }

    if slot.code == vacant { continue }
    at = @position(slot.code)
    @place(at, slot)
    if limit is some(longest) and @run_length(at) > longest { return false }
  }

  true
}
