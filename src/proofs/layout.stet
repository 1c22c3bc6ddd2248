// How the levels of a layout relate to each other.

part of layout

proof fn suffixes_shrink(layout: Layout, upper: Int, lower: Int) {
  require layout.is_valid(), 0 <= upper <= lower
  decreases lower - upper
  claim layout.suffix_bits(lower) <= layout.suffix_bits(upper)
  claim upper == lower
    or upper >= layout.size
    or layout.suffix_bits(lower) < layout.suffix_bits(upper)

  if upper < lower { suffixes_shrink(layout, upper + 1, lower) }
}

// A lower level's prefix has some of the keys of an upper one's.
pub proof fn nests(layout: Layout, upper: Int, lower: Int, key: u64) {
  require layout.is_valid(), 0 <= upper <= lower
  claim layout.start(upper, key) <= layout.start(lower, key)
    and layout.end(lower, key) <= layout.end(upper, key)

  prefix.is_nested(key, layout.suffix_bits(lower), layout.suffix_bits(upper))
}

pub proof fn codes_differ(layout: Layout, at: Int, key: u64, other_at: Int, other: u64) {
  require layout.is_valid(), 0 <= at < layout.size, 0 <= other_at < layout.size
  claim (layout.levels[at].length() == layout.levels[other_at].length()) == (at == other_at)
  claim (layout.levels[at].spec_code(key) == layout.levels[other_at].spec_code(other))
    == (at == other_at and layout.shares(at, key, other))

  suffixes_shrink(layout, min(at, other_at), max(at, other_at))
  prefix.codes_are_distinct(key, layout.levels[at], other, layout.levels[other_at])
}
