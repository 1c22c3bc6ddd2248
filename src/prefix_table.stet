// A flat hash table from a prefix's code to where its trie node starts. It uses linear probing.

import splitmix

const fewest_slots = 8
const max_rehashes = 8

// No prefix has this code.
const vacant: u64 = 0

// How far a hash is shifted, so that its top bits pick a slot.
type Shift = Int where 0 < it < 64

fn shift_for(slot_count: Size) -> Shift { 65 - slot_count.bit_width() }

type Slot { code: u64 = vacant, node: Size = 0 }

// The number of slots is a power of two. At most a third of them are used, because about half of
// a search's probes are for prefixes that aren't here, and those run until they meet a vacant slot.
//
// Codes that are `favored_width` bits wide are the ones that nearly every search asks for. One of
// those takes its home slot from any other code, and `min_slots` keeps them apart from each other.
pub type PrefixTable {
  slots: List<Slot>,
  pub readonly size: Size,
  multiplier: u64,
  shift: Shift,
  favored_width: Int,
  min_slots: Size,
}

pub fn PrefixTable.new(seed: u64, favored_width: Int) -> PrefixTable {
  PrefixTable {
    slots: List.filled(fewest_slots, Slot {}),
    size: 0,
    multiplier: (splitmix.increment ^ splitmix.mix(seed)) | 1,
    shift: shift_for(fewest_slots),
    favored_width,
    min_slots: fewest_slots,
  }
}

pub fn PrefixTable.slot_count(self) -> Size { @slots.size }

pub inline fn PrefixTable.get(self, code: u64) -> Size? {
  slot = @slots[@position(code)]
  if slot.code == vacant { none } else { slot.node }
}

// Looks only in the code's home slot, so it may miss a prefix that's here.
pub inline fn PrefixTable.get_if_home(self, code: u64) -> Size? {
  slot = @slots[@home(code)]
  if slot.code == code { slot.node } else { none }
}

// Keeps at least this many slots from now on.
pub fn PrefixTable.set_min_slots(edit self, count: Size) {
  @min_slots = max(count, fewest_slots)
  var slot_count = fewest_slots
  while slot_count < max(@min_slots, @size * 3) { slot_count *= 2 }
  if not slot_count <= @slots.size <= 2 * slot_count { @resize(slot_count) }
}

// Tries a few other hash functions, until nearly every favored code is at home. Even one that isn't
// can slow down a large share of the searches, since there may be only a handful.
pub fn PrefixTable.avoid_collisions(edit self) {
  for _ in 0..max_rehashes {
    var favored = 0, displaced = 0
    for at, slot in @slots {
      if not @is_favored(slot.code) { continue }
      favored += 1
      displaced += Int(at != @home(slot.code))
    }

    // In a crowded table, no function would do.
    if displaced * 128 <= favored or favored * 16 > @slots.size { return }
    @multiplier = splitmix.mix(@multiplier) | 1
    @resize(@slots.size)
  }
}

// Files a prefix, or changes its node if it's already here.
pub fn PrefixTable.put(edit self, code: u64, node: Size) {
  require code != vacant

  at = @position(code)
  if @slots[at].code == vacant { @size += 1 }
  @place(at, Slot { code, node })
  if @size * 3 > @slots.size { @resize(@slots.size * 2) }
}

// Removes a prefix, and returns its node.
pub fn PrefixTable.remove(edit self, code: u64) -> Size? {
  at = @position(code)
  removed = @slots[at]
  if removed.code == vacant { return none }

  @close_gap(at)
  @size -= 1
  if @size * 8 < @slots.size and @slots.size / 2 >= @min_slots { @resize(@slots.size / 2) }
  removed.node
}

// Returns the slot that has this code, or else the vacant one where it would go.
inline fn PrefixTable.position(self, code: u64) -> Int {
  var at = @home(code)
  while @slots[at].code != code and @slots[at].code != vacant { at = @wrap(at + 1) }
  at
}

// Fills the slot at a code's position, and then moves it home if it's favored.
fn PrefixTable.place(edit self, at: Int, slot: Slot) {
  @slots[at] = slot
  home = @home(slot.code)
  if @is_favored(slot.code) and not @is_favored(@slots[home].code) { @slots.swap(at, home) }
}

fn PrefixTable.is_favored(self, code: u64) -> Bool { code.bit_width() == @favored_width }

// Returns the slot where the search for a code begins.
inline fn PrefixTable.home(self, code: u64) -> Int { Int((code *% @multiplier) >> @shift) }

inline fn PrefixTable.wrap(self, at: Int) -> Int { at & (@slots.size - 1) }

// Vacates a slot, and moves back the entries that had probed past it. Marking it as deleted instead
// would leave searches to slow down as prefixes come and go.
fn PrefixTable.close_gap(edit self, start: Int) {
  var gap = start, at = @wrap(start + 1)
  while @slots[at].code != vacant {
    if @wrap(at - @home(@slots[at].code)) >= @wrap(at - gap) {
      @slots[gap] = @slots[at]
      gap = at
    }

    at = @wrap(at + 1)
  }

  @slots[gap] = Slot {}
}

fn PrefixTable.resize(edit self, slot_count: Size) {
  @shift = shift_for(slot_count)
  for slot in replace(edit @slots, List.filled(slot_count, Slot {})) {
    if slot.code != vacant { @place(@position(slot.code), slot) }
  }
}
