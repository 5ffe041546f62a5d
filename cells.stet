// A row of small numbers of one width, packed end to end with no bits between them.

part proofs/cells

import cursor/low_bits { bit_at, number_at }

// A cell is reached by one load of eight bytes, and may start at the last bit of the first of them.
pub type Width = Int where 1 <= it <= 56

pub type Cells { bytes: List<u8>, pub readonly size: u32, pub readonly width: Width }
  // The spare bytes let the last cell be loaded like any other.
  where bytes.size == Int(size) * width / 8 + 8

// The numbers in the row.
pub spec fn Cells.values(self) -> [Int] {
  opaque

  claim result.size == @size
  claim every value in result { 0 <= value < 1 << @width }

  range_list(0, @size).map(index => number_at(@bytes, index * @width, @width))
}

// Returns a row of zeros.
pub fn Cells.new(size: u32, width: Width) -> Cells {
  claim result.size == size and result.width == width
  claim every value in result.values() { value == 0 }

  Cells { bytes: List.filled(Int(size) * width / 8 + 8, u8(0)), size, width }
}

pub inline fn Cells.get(self, index: u32) -> Int {
  require index < @size
  claim result == @values()[index]

  start = Int(index) * @width
  proof field_is_in_word(@bytes, start, @width)
  Int(field(@bytes.load_le64(start >> 3), start & 7, @width))
}

pub inline fn Cells.set(edit self, index: u32, value: Int) {
  require index < @size, 0 <= value < 1 << @width
  claim @values() == (old self).values().with_item_at(index, value)
  claim @size == old @size and @width == old @width

  start = Int(index) * @width
  word = with_field(@bytes.load_le64(start >> 3), start & 7, @width, u64(value))
  @bytes.store_le64(start >> 3, word)
  proof one_cell_changed(old self, self, index, word)
}

// A faster `set`, for a sum that's known to fit.
pub inline fn Cells.increase(edit self, index: u32, amount: Size) {
  require index < @size
  proved require @values()[index] + amount < 1 << @width
  claim @values() == (old self).values().with_item_at(index, (old self).values()[index] + amount)
  claim @size == old @size and @width == old @width

  start = Int(index) * @width
  proof field_is_in_word(@bytes, start, @width)
  word = with_field_increased(@bytes.load_le64(start >> 3), start & 7, @width, u64(amount))
  @bytes.store_le64(start >> 3, word)
  proof one_cell_changed(old self, self, index, word)
}

pub const most_increases = 768

// How many increases ahead their bytes are asked for.
const lookahead = 64

// Increases that are worked out ahead, so that making one takes only a few instructions. Each adds
// to the word at an offset, and doesn't fit if that flips the bit above its cell.
pub type Increases {
  offsets: [u64; most_increases + lookahead] = [0; most_increases + lookahead],
  addends: [u64; most_increases] = [0; most_increases],
  bits_above: [u64; most_increases] = [0; most_increases],
}

pub fn Increases.new() -> Increases { Increases {} }

// Sets eight increases for cells of this width, in a form that compiles to vector instructions.
pub inline fn Increases.set_eight(
  edit self,
  at: Size,
  width: Width,
  indexes: [u64; 8],
  amounts: [u64; 8],
) {
  require at + 8 <= most_increases

  // Any amount from here up flips the bit above, as this one does.
  too_large = u64(1) << width
  var starts = [u64(0); 8]
  for k in 0..8 { starts[k] = u64(u32.wrap(indexes[k])) * u64(width) }
  for k in 0..8 { @offsets[at + k] = starts[k] >> 3 }
  for k in 0..8 {
    @addends[at + k] = min(amounts[k], too_large) <<% Int(starts[k] & 7)
  }

  for k in 0..8 { @bits_above[at + k] = too_large <<% Int(starts[k] & 7) }
}

// Makes the increases from `from` on, and returns the position of the first that doesn't fit.
pub fn Cells.increase_while_fitting(edit self, increases: Increases, from: Size) -> Size? {
  edit bytes = @bytes[..]
  if from == 0 {
    for at in 0..lookahead { bytes.prefetch(Int.wrap(increases.offsets[at])) }
  }

  for at in from..most_increases {
    bytes.prefetch(Int.wrap(increases.offsets[at + lookahead]))
    offset = Int.wrap(increases.offsets[at])
    word = bytes.load_le64(offset)
    sum = word +% increases.addends[at]
    if ((word ^ sum) & increases.bits_above[at]) != 0 { return at }
    bytes.store_le64(offset, sum)
  }

  none
}

pub fn Cells.size_in_bytes(self) -> Size { @bytes.size }

// Where a cell starts in its first byte.
type Shift = Int where 0 <= it < 8

inline fn mask(width: Width) -> u64 { (u64(1) <<% width) -% 1 }

inline fn field(word: u64, shift: Shift, width: Width) -> u64 { (word >> shift) & mask(width) }

spec fn differ_only_in_field(a: u64, b: u64, shift: Shift, width: Width) -> Bool {
  (a ^ b) & ~(mask(width) <<% shift) == 0
}

inline fn with_field(word: u64, shift: Shift, width: Width, value: u64) -> u64 {
  proved require value <= mask(width)
  claim field(result, shift, width) == value by bits
  claim differ_only_in_field(word, result, shift, width) by bits

  (word & ~(mask(width) <<% shift)) | (value <<% shift)
}

inline fn with_field_increased(word: u64, shift: Shift, width: Width, amount: u64) -> u64 {
  proved require amount <= mask(width) -% field(word, shift, width)
  claim field(result, shift, width) == field(word, shift, width) +% amount by bits
  claim differ_only_in_field(word, result, shift, width) by bits

  word +% (amount <<% shift)
}
