// What makes a table valid.

part of prefix_table

pub spec fn PrefixTable.is_valid(self) -> Bool {
  opaque

  @is_searchable() and @has_its_entries() and @size * 3 <= @slots.size
}

spec fn PrefixTable.is_searchable(self) -> Bool {
  @is_shaped() and has_no_repeats(@slots) and @has_unbroken_paths()
}

spec fn PrefixTable.is_shaped(self) -> Bool {
  is_slot_count(@slots.size) and @slots.size == 1 << (64 - @shift)
}

spec fn PrefixTable.has_its_entries(self) -> Bool {
  has_no_repeats(@slots)
    and @size == used_in(@slots)
    and not @entries.has(vacant)
    and (every slot in @slots { slot.code == vacant or @entries.get(slot.code) == slot.node })
    and every code, node in @entries { @slots.has(Slot { code, node }) }
}

// No slot is vacant from an entry's home up to where it is.
spec fn PrefixTable.has_unbroken_paths(self) -> Bool {
  every at, slot in @slots {
    every k in 0..@slots.size {
      if slot.code != vacant and is_between(@spec_home(slot.code), k, at) {
        @slots[k].code != vacant
      }
    }
  }
}

// Whether this is the slot that has the code, or else the vacant one where it would go.
spec fn PrefixTable.is_position(self, code: u64, at: Int) -> Bool {
  0 <= at < @slots.size
    and (@slots[at].code == code
      or (@slots[at].code == vacant and every slot in @slots { slot.code != code }))
    and every k in 0..@slots.size {
      if is_between(@spec_home(code), k, at) { @slots[k].code != vacant }
    }
}

spec fn hash(code: u64, multiplier: u64, shift: Shift) -> Int {
  opaque

  claim 0 <= result < 1 << (64 - shift) by { hash_is_in_range(code *% multiplier, shift) }

  (code *% multiplier) >> shift
}

// Whether a search that goes from `start` to `end` passes `at` on the way. It may wrap around.
spec fn is_between(start: Int, at: Int, end: Int) -> Bool {
  if start <= end { start <= at < end } else { start <= at or at < end }
}

spec fn has_no_repeats(slots: [Slot]) -> Bool {
  every i, a in slots {
    every j, b in slots { i == j or a.code == vacant or a.code != b.code }
  }
}

spec fn used_in(slots: [Slot]) -> Int { slots.count(slot => slot.code != vacant) }

spec fn a_vacancy(slots: [Slot]) -> Int {
  require used_in(slots) < slots.size
  claim 0 <= result < slots.size and slots[result].code == vacant

  slots.find_where(slot => slot.code == vacant) else 0
}

spec fn is_slot_count(count: Int) -> Bool {
  opaque

  claim if result { fewest_slots <= count <= 1 << 56 }

  fewest_slots <= count <= 1 << 56 and count & (count - 1) == 0
}

proof fn can_double_or_halve(count: Size) {
  require is_slot_count(count)
  claim count > 1 << 55 or is_slot_count(count * 2) by bits
  claim count == fewest_slots or is_slot_count(count / 2) by bits
}

proof fn hash_is_in_range(product: u64, shift: Shift) {
  claim product >> shift < 1 << (64 - shift) by bits
}

proof fn mask_wraps(at: Int, count: Size) {
  require is_slot_count(count), -count <= at <= count
  claim at & (count - 1) == if at < 0 { at + count } else if at == count { 0 } else { at } by bits
}
