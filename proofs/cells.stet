part of cells

proof fn field_is_in_word(bytes: [u8], start: Int, width: Width) {
  require 0 <= start, start / 8 + 8 <= bytes.size
  claim number_at(bytes, start, width) == field(bytes.load_le64(start / 8), start % 8, width)

  low_bits.field_is_number(bytes.load_le64(start / 8), bytes, 8 * (start / 8), start % 8, width)
}

// Whether `after` is `before` with this word stored over the field at `start`.
spec fn is_field_stored(before: [u8], after: [u8], start: Int, width: Width, word: u64) -> Bool {
  0 <= start
    and after.size == before.size
    and has_le64(after, start / 8, word)
    and differ_only_in_field(before.load_le64(start / 8), word, start % 8, width)
    and every at in 0..before.size { start / 8 <= at < start / 8 + 8 or after[at] == before[at] }
}

proof fn other_bit_is_same(
  before: [u8],
  after: [u8],
  start: Int,
  width: Width,
  word: u64,
  bit: Int,
) {
  require is_field_stored(before, after, start, width, word)
  require bit < start or start + width <= bit
  claim bit_at(after, bit) == bit_at(before, bit)

  at = start / 8
  if 8 * at <= bit < 8 * at + 64 {
    low_bits.load_matches(before, at)
    low_bits.stored_word_matches(word, after, at)
  }
}

proof fn other_field_is_same(
  before: [u8],
  after: [u8],
  start: Int,
  width: Width,
  word: u64,
  other: Int,
) {
  require is_field_stored(before, after, start, width, word)
  require other + width <= start or start + width <= other
  claim number_at(after, other, width) == number_at(before, other, width)

  prove every bit in other..other + width { bit_at(after, bit) == bit_at(before, bit) } by {
    other_bit_is_same(before, after, start, width, word, bit)
  }
}

proof fn one_cell_changed(before: Cells, after: Cells, index: u32, word: u64) {
  require index < before.size, after.size == before.size, after.width == before.width
  require is_field_stored(before.bytes, after.bytes, index * before.width, before.width, word)
  claim after.values()
    == before.values().with_item_at(index, field(word, index * before.width % 8, before.width))

  width = before.width
  start = index * width
  low_bits.stored_word_matches(word, after.bytes, start / 8)
  low_bits.field_is_number(word, after.bytes, 8 * (start / 8), start % 8, width)
  prove every other in 0..Int(before.size) {
    if other != index { after.values()[other] == before.values()[other] }
  } by {
    other_field_is_same(before.bytes, after.bytes, start, width, word, other * width)
  }
}

// An amount that's at most one too large for a field flips the bit above exactly when it doesn't
// fit.
proof fn flip_shows_overflow(word: u64, shift: Shift, width: Width, amount: u64) {
  require amount <= u64(1) <<% width

  spec sum = word +% (amount <<% shift)
  spec fits = amount <= mask(width) -% field(word, shift, width)
  claim ((word ^ sum) & ((u64(1) <<% width) <<% shift) == 0) == fits by bits
  claim if fits {
    field(sum, shift, width) == field(word, shift, width) +% amount
  } by bits

  claim if fits { differ_only_in_field(word, sum, shift, width) } by bits
}

spec fn is_clear_from(bytes: [u8], start: Int) -> Bool {
  opaque

  every bit in start..8 * bytes.size { bit_at(bytes, bit) == 0 }
}

proof fn spare_bits_stay_clear(before: Cells, after: [u8], index: u32, word: u64) {
  spec start = index * before.width
  spec end = before.size * before.width

  require index < before.size, is_field_stored(before.bytes, after, start, before.width, word)

  claim is_clear_from(after, end)

  prove every bit in end..8 * after.size { bit_at(after, bit) == 0 } by {
    other_bit_is_same(before.bytes, after, start, before.width, word, bit)
  }
}

proof fn clear_bits_are_clear_byte(bytes: [u8], at: Int, shift: Shift) {
  require 0 <= at < bytes.size
  claim (bytes[at] >> shift == 0) == every k in shift..8 { bit_at(bytes, 8 * at + k) == 0 }
}

proof fn clear_bits_are_clear_bytes(bytes: [u8], start: Int) {
  require 0 <= start < 8 * bytes.size
  claim is_clear_from(bytes, start)
    == (bytes[start / 8] >> (start % 8) == 0
      and every at in start / 8 + 1..bytes.size { bytes[at] == 0 })

  clear_bits_are_clear_byte(bytes, start / 8, start % 8)
  if is_clear_from(bytes, start) {
    prove every at in start / 8 + 1..bytes.size { bytes[at] == 0 } by {
      clear_bits_are_clear_byte(bytes, at, 0)
    }
  }
}

proof fn same_number_has_same_bits(a: [u8], b: [u8], start: Int, width: Int, bit: Int) {
  require number_at(a, start, width) == number_at(b, start, width), start <= bit < start + width
  decreases width
  claim bit_at(a, bit) == bit_at(b, bit)

  if bit > start { same_number_has_same_bits(a, b, start + 1, width - 1, bit) }
}

pub proof fn same_values_are_identical(a: Cells, b: Cells) {
  require a.width == b.width, a.values() == b.values()
  claim identical(a, b)

  prove every bit in 0..8 * a.bytes.size { bit_at(a.bytes, bit) == bit_at(b.bytes, bit) } by {
    if bit < a.size * a.width {
      index = bit / a.width
      prove index < a.size and a.values()[index] == b.values()[index]
      same_number_has_same_bits(a.bytes, b.bytes, index * a.width, a.width, bit)
    }
  }

  prove every at in 0..a.bytes.size { a.bytes[at] == b.bytes[at] } by {
    low_bits.same_bits_give_same_number(a.bytes, 8 * at, b.bytes, 8 * at, 8)
  }
}
