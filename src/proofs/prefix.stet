// Facts about bits, so that the trie's proofs only have to compare keys.

part of prefix

spec fn marked_prefix(key: u64, length: Bits) -> u64 {
  ((key >> 1) | (u64(1) << 63)) >> (63 - length)
}

// It doesn't matter how the bits after a prefix are divided.
proof fn code_depends_on_length(key: u64, digit_bits: DigitBits, low_bits: Bits) {
  require digit_bits + low_bits <= 64
  claim (((key >> low_bits) >> digit_bits) | (u64(1) << (64 - digit_bits - low_bits)))
    == marked_prefix(key, 64 - digit_bits - low_bits) by bits
}

proof fn marked_prefixes_are_distinct(a: u64, a_length: Bits, b: u64, b_length: Bits) {
  spec suffix = largest >> a_length

  claim marked_prefix(a, a_length) != 0 by bits
  claim (marked_prefix(a, a_length) == marked_prefix(b, b_length))
    == (a_length == b_length and (a & ~suffix) <= b <= (a | suffix)) by bits
}

// Keys between the same start and end have the same start and end.
pub proof fn shares_ends(key: u64, other: u64, bits: Int) {
  require start_of(key, bits) <= other <= end_of(key, bits)
  claim start_of(other, bits) == start_of(key, bits) and end_of(other, bits) == end_of(key, bits)

  if 0 < bits < 64 { masks_agree(key, other, bits) }
}

proof fn masks_agree(key: u64, other: u64, bits: Bits) {
  spec mask = low_mask(bits)

  require key & ~mask <= other <= key | mask

  claim other & ~mask == key & ~mask and other | mask == key | mask by bits
}

// A longer prefix's keys are among a shorter one's.
pub proof fn is_nested(key: u64, fewer: Int, more: Int) {
  require fewer <= more
  claim start_of(key, more) <= start_of(key, fewer) and end_of(key, fewer) <= end_of(key, more)
}

// What the masks in the trie's code work out.
pub proof fn masks_find_ends(key: u64, bits: Bits) {
  claim (key & low_mask(bits) == 0) == (start_of(key, bits) == key)
  claim (key & low_mask(bits) == low_mask(bits)) == (end_of(key, bits) == key)

  claim key & ~low_mask(bits) == start_of(key, bits)
}

// Among keys that share a prefix, digits rise with the keys.
pub proof fn digits_rise(level: Level, a: u64, b: u64) {
  require start_of(a, level.suffix_bits()) <= b <= end_of(a, level.suffix_bits())
  claim (level.spec_digit(a) < level.spec_digit(b)) == (end_of(a, level.low_bits) < b)
  claim (level.spec_digit(b) < level.spec_digit(a)) == (b < start_of(a, level.low_bits))

  masked_digits_rise(a, b, level.digit_bits, level.low_bits)
}

proof fn masked_digits_rise(a: u64, b: u64, digit_bits: DigitBits, low_bits: Bits) {
  spec a_digit = (a >> low_bits) & low_mask(digit_bits)
  spec b_digit = (b >> low_bits) & low_mask(digit_bits)

  require digit_bits + low_bits <= 64
  require digit_bits + low_bits == 64
    or a & ~low_mask(digit_bits + low_bits) <= b <= a | low_mask(digit_bits + low_bits)

  claim (a_digit < b_digit) == (a | low_mask(low_bits) < b) by bits
  claim (b_digit < a_digit) == (b < a & ~low_mask(low_bits)) by bits
}

// The keys that continue a prefix with each digit follow on from each other, and fill its span.
pub proof fn digits_tile(level: Level, lowest: u64, digit: Int) {
  spec key = lowest + (digit << level.low_bits)
  spec highest = end_of(lowest, level.suffix_bits())

  require start_of(lowest, level.suffix_bits()) == lowest, 0 <= digit < 1 << level.digit_bits

  claim key <= highest and key == lowest | u64(digit << level.low_bits)
  claim level.spec_digit(u64(key)) == digit and start_of(u64(key), level.low_bits) == key
  claim end_of(u64(key), level.low_bits) + 1 == lowest + ((digit + 1) << level.low_bits)
  claim highest + 1 == lowest + ((1 << level.digit_bits) << level.low_bits)

  masked_digits_tile(lowest, u64(digit), level.digit_bits, level.low_bits)
}

proof fn masked_digits_tile(lowest: u64, digit: u64, digit_bits: DigitBits, low_bits: Bits) {
  spec bits = digit_bits + low_bits
  spec key = lowest | (digit <<% low_bits)
  spec highest = if bits == 64 { largest } else { lowest | low_mask(bits) }

  require bits <= 64, digit < 1 << digit_bits
  require if bits == 64 { lowest == 0 } else { lowest & ~low_mask(bits) == lowest }

  claim digit <<% low_bits == digit << low_bits
    and key == lowest + (digit << low_bits)
    and key <= highest by bits
  claim (key >> low_bits) & low_mask(digit_bits) == digit
    and key & ~low_mask(low_bits) == key by bits
  claim (key | low_mask(low_bits)) + 1 == lowest + ((digit + 1) << low_bits) by bits
  claim highest + 1 == lowest + ((1 << digit_bits) << low_bits) by bits
}
