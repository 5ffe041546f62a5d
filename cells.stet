// A row of small numbers of one width, packed end to end with no bits between them.

// A cell is reached by one load of eight bytes, and may start at the last bit of the first of them.
pub type Width = Int where 1 <= it <= 56

pub type Cells { bytes: List<u8>, pub readonly size: u32, pub readonly width: Width }
  // The spare bytes let the last cell be loaded like any other.
  where bytes.size == Int(size) * width / 8 + 8

// Returns a row of zeros.
pub fn Cells.new(size: u32, width: Width) -> Cells {
  Cells { bytes: List.filled(Int(size) * width / 8 + 8, u8(0)), size, width }
}

pub inline fn Cells.get(self, index: u32) -> Int {
  require index < @size

  read_bits(@bytes, Int(index) * @width, @width)
}

pub inline fn Cells.set(edit self, index: u32, value: Int) {
  require index < @size, 0 <= value < 1 << @width

  write_bits(edit @bytes, Int(index) * @width, @width, u64(value))
}

// A faster `set`, for a sum that's known to fit.
pub inline fn Cells.increase(edit self, index: u32, amount: Size) {
  require index < @size

  start = Int(index) * @width
  @bytes.store_le64(start >> 3, @bytes.load_le64(start >> 3) +% (u64(amount) <<% (start & 7)))
}

pub fn Cells.size_in_bytes(self) -> Size { @bytes.size }

inline fn mask(width: Width) -> u64 { (u64(1) << width) - 1 }

inline fn read_bits(bytes: [u8], start: Size, width: Width) -> Int {
  Int((bytes.load_le64(start >> 3) >> (start & 7)) & mask(width))
}

inline fn write_bits(edit bytes: [u8], start: Size, width: Width, value: u64) {
  shift = start & 7
  others = bytes.load_le64(start >> 3) & ~(mask(width) <<% shift)
  bytes.store_le64(start >> 3, others | (value <<% shift))
}
