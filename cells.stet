// A row of small numbers of one width, packed end to end with no bits between them.

must only panic explicitly

part proofs/cells

import cursor/low_bits { bit_at, number_at }
import ./events { Event, total_of, true_count }

// A cell is reached by one load of eight bytes, and may start at the last bit of the first of them.
pub type Width = Int where 1 <= it <= 56

pub type Cells { bytes: List<u8>, pub readonly size: u32, pub readonly width: Width }
  // The spare bytes let the last cell be loaded like any other.
  where bytes.size == Int(size) * width / 8 + 8
  // So two rows with the same numbers have the same bytes.
  claim is_clear_from(@bytes, @size * @width)

// The numbers in the row.
pub spec fn Cells.values(self) -> [Int] {
  opaque

  claim result.size == @size
  claim every value in result { 0 <= value < 1 << @width }

  range_list(0, @size).map(index => number_at(@bytes, index * @width, @width))
}

// Returns a row of zeros.
pub fn Cells.new(size: u32, width: Width) -> Cells {
  claim result.size == size and result.width == width
  claim every value in result.values() { value == 0 }

  Cells { bytes: List.filled(Int(size) * width / 8 + 8, u8(0)), size, width }
}

pub inline fn Cells.get(self, index: u32) -> Int {
  require index < @size
  claim result == @values()[index]

  start = Int(index) * @width
  proof field_is_in_word(@bytes, start, @width)
  Int(field(@bytes.load_le64(start >> 3), start & 7, @width))
}

pub inline fn Cells.set(edit self, index: u32, value: Int) {
  require index < @size, 0 <= value < 1 << @width
  claim @values() == (old self).values().with_item_at(index, value)
  claim @size == old @size and @width == old @width

  start = Int(index) * @width
  word = with_field(@bytes.load_le64(start >> 3), start & 7, @width, u64(value))
  @bytes.store_le64(start >> 3, word)
  proof spare_bits_stay_clear(old self, @bytes, index, word)
  proof one_cell_changed(old self, self, index, word)
}

// A faster `set`, for a sum that's known to fit.
pub inline fn Cells.increase(edit self, index: u32, amount: Size) {
  require index < @size
  proved require @values()[index] + amount < 1 << @width
  claim @values() == (old self).values().with_item_at(index, (old self).values()[index] + amount)
  claim @size == old @size and @width == old @width

  start = Int(index) * @width
  proof field_is_in_word(@bytes, start, @width)
  word = with_field_increased(@bytes.load_le64(start >> 3), start & 7, @width, u64(amount))
  @bytes.store_le64(start >> 3, word)
  proof spare_bits_stay_clear(old self, @bytes, index, word)
  proof one_cell_changed(old self, self, index, word)
}

pub const most_increases = 768

// How many increases ahead their bytes are asked for.
const lookahead = 64

// Increases that are worked out ahead, so that making one takes only a few instructions. Each adds
// to the word at an offset, and doesn't fit if that flips the bit above its cell.
pub type Increases {
  offsets: [u64; most_increases + lookahead] = [0; most_increases + lookahead],
  addends: [u64; most_increases] = [0; most_increases],
  bits_above: [u64; most_increases] = [0; most_increases],
  indexes: [u32; most_increases] = [0; most_increases],
}

// Whether the increase at this position adds the amount to the cell at that index.
pub spec fn Increases.has(self, at: Int, width: Width, index: Int, amount: Int) -> Bool {
  opaque

  0 <= at < most_increases
    and @indexes[at] == index
    and amount >= 0
    and @offsets[at] == index * width / 8
    and @addends[at] == u64(min(amount, 1 << width)) <<% (index * width % 8)
    and @bits_above[at] == (u64(1) <<% width) <<% (index * width % 8)
}

pub spec fn Increases.agrees_with(self, other: Increases, at: Int) -> Bool {
  require 0 <= at < most_increases

  @indexes[at] == other.indexes[at]
    and @offsets[at] == other.offsets[at]
    and @addends[at] == other.addends[at]
    and @bits_above[at] == other.bits_above[at]
}

// Whether these are the planned increases, each of whose keys is the index of one of the cells.
pub spec fn Increases.are(self, planned: [Event], size: Int, width: Width) -> Bool {
  planned.size == most_increases and every at, increase in planned {
    increase.key < size and @has(at, width, increase.key, increase.amount)
  }
}

pub fn Increases.new() -> Increases { Increases {} }

// The index of the cell that the increase at this position is for.
pub inline fn Increases.index(self, at: Size) -> u32 {
  require at < most_increases

  @indexes[at]
}

// Sets eight increases for cells of this width, in a form that compiles to vector instructions.
pub inline fn Increases.set_eight(
  edit self,
  at: Size,
  width: Width,
  indexes: [u64; 8],
  amounts: [u64; 8],
) {
  require at + 8 <= most_increases
  proved require every index in indexes { index < 1 << 32 }
  claim every k in 0..8 { @has(at + k, width, indexes[k], amounts[k]) }
  claim every other in 0..most_increases { at <= other < at + 8 or @agrees_with(old self, other) }

  // Any amount from here up flips the bit above, as this one does.
  too_large = u64(1) << width
  var starts = [u64(0); 8]
  for k in 0..8 { starts[k] = indexes[k] *% u64(width) }
  for k in 0..8 { @indexes[at + k] = u32.wrap(indexes[k]) }
  for k in 0..8 { @offsets[at + k] = starts[k] >> 3 }
  for k in 0..8 {
    @addends[at + k] = min(amounts[k], too_large) <<% Int(starts[k] & 7)
  }

  for k in 0..8 { @bits_above[at + k] = too_large <<% Int(starts[k] & 7) }
}

// Makes the increases from `from` on, and returns the position of the first that doesn't fit.
pub fn Cells.increase_while_fitting(
  edit self,
  increases: Increases,
  from: Size,
  planned: ProofOnly<List<Event>>,
) -> Size? {
  require from <= most_increases
  proved require increases.are(planned, @size, @width)
  claim @size == old @size and @width == old @width
  claim if result is some(full) {
    from <= full < most_increases
      and @values()[planned[full].key] + planned[full].amount >= 1 << @width
  }

  claim are_increased((old self).values(), @values(), planned[from..(result else most_increases)])

  if from == 0 {
    for at in 0..lookahead { @bytes.prefetch(Int.wrap(increases.offsets[at])) }
  }

  for at in from..most_increases {
    invariant are_increased((old self).values(), @values(), planned[from..at])

    @prefetch_after(increases, at)
    if not @increase_if_fitting(increases, at, proof_only(planned[at])) { return at }
  }

  none
}

// Asks for the bytes of an increase that's some way after this one.
pub inline fn Cells.prefetch_after(self, increases: Increases, at: Size) {
  require at < most_increases

  @bytes.prefetch(Int.wrap(increases.offsets[at + lookahead]))
}

// Whether each value has had its events added to it, and nothing else.
pub spec fn are_increased(before: [Int], after: [Int], events: [Event]) -> Bool {
  after.size == before.size
    and after.sum() == before.sum() + total_of(events)
    and every index, value in after { value == before[index] + true_count(events, index) }
}

inline fn Cells.increase_if_fitting(
  edit self,
  increases: Increases,
  at: Size,
  planned: ProofOnly<Event>,
) -> Bool {
  require at < most_increases
  proved require planned.key < @size and increases.has(at, @width, planned.key, planned.amount)
  spec before = (old self).values()
  spec wanted = before[planned.key] + planned.amount
  claim @size == old @size and @width == old @width
  claim result == (wanted < 1 << @width)
  claim @values() == if result { before.with_item_at(planned.key, wanted) } else { before }

  spec start = planned.key * @width
  prove increases.offsets[at] == start / 8 and start / 8 + 8 <= @bytes.size
  offset = Int.wrap(increases.offsets[at])
  word = @bytes.load_le64(offset)
  sum = word +% increases.addends[at]
  proof field_is_in_word(@bytes, start, @width)
  proof flip_shows_overflow(word, start % 8, @width, u64(min(planned.amount, 1 << @width)))
  if ((word ^ sum) & increases.bits_above[at]) != 0 { return false }
  @bytes.store_le64(offset, sum)
  proof spare_bits_stay_clear(old self, @bytes, u32(planned.key), sum)
  proof one_cell_changed(old self, self, u32(planned.key), sum)
  true
}

pub fn Cells.size_in_bytes(self) -> Size { @bytes.size }

// The number of bytes that a row's bits reach.
pub fn packed_size(size: u32, width: Width) -> Size { (Int(size) * width + 7) / 8 }

// The row without its spare bytes, lowest bit first.
pub fn Cells.packed(self) -> [u8] { @bytes[..packed_size(@size, @width)] }

// Undoes `packed`. Returns none if a bit after the last cell is set.
pub fn Cells.unpack(size: u32, width: Width, packed: [u8]) -> Cells? {
  require packed.size == packed_size(size, width)
  claim every row: Cells {
    if row.size == size and row.width == width and row.packed() == packed {
      result is some(unpacked) and identical(unpacked, row)
    }
  }

  bits = Int(size) * width
  var bytes = List.filled(bits / 8 + 8, u8(0))
  bytes[..packed.size].copy_from(packed)
  prove every row: Cells {
    if row.size == size and row.width == width and row.packed() == packed { row.bytes == bytes }
  } by {
    clear_bits_are_clear_bytes(row.bytes, bits)
  }

  if (bytes[bits / 8] >> (bits % 8)) != 0 { return none }
  Cells { bytes, size, width }
}

// Where a cell starts in its first byte.
type Shift = Int where 0 <= it < 8

inline fn mask(width: Width) -> u64 { (u64(1) <<% width) -% 1 }

inline fn field(word: u64, shift: Shift, width: Width) -> u64 { (word >> shift) & mask(width) }

spec fn differ_only_in_field(a: u64, b: u64, shift: Shift, width: Width) -> Bool {
  (a ^ b) & ~(mask(width) <<% shift) == 0
}

inline fn with_field(word: u64, shift: Shift, width: Width, value: u64) -> u64 {
  proved require value <= mask(width)
  claim field(result, shift, width) == value by bits
  claim differ_only_in_field(word, result, shift, width) by bits

  (word & ~(mask(width) <<% shift)) | (value <<% shift)
}

inline fn with_field_increased(word: u64, shift: Shift, width: Width, amount: u64) -> u64 {
  proved require amount <= mask(width) -% field(word, shift, width)
  claim field(result, shift, width) == field(word, shift, width) +% amount by bits
  claim differ_only_in_field(word, result, shift, width) by bits

  word +% (amount <<% shift)
}
