// A row of small numbers of one width, packed end to end with no bits between them.

// A cell is reached by one load of eight bytes, and may start at the last bit of the first of them.
pub type Width = Int where 1 <= it <= 56

pub type Cells { bytes: List<u8>, pub readonly size: u32, pub readonly width: Width }

// Returns a row of zeros.
pub fn Cells.new(size: u32, width: Width) -> Cells {
  // The spare bytes let the last cell be loaded like any other.
  Cells { bytes: List.filled(Int(size) * width / 8 + 8, u8(0)), size, width }
}

pub inline fn Cells.get(self, index: u32) -> Int {
  require index < @size

  read_bits(@bytes, Int(index) * @width, @width)
}

pub inline fn Cells.set(edit self, index: u32, value: Int) {
  require index < @size, 0 <= value < 1 << @width

  write_bits(edit @bytes, Int(index) * @width, @width, u64(value))
}

pub fn Cells.size_in_bytes(self) -> Size { @bytes.size }

inline fn mask(width: Width) -> u64 { (u64(1) << width) - 1 }

inline fn read_bits(bytes: [u8], start: Size, width: Width) -> Int {
  Int((bytes.load_le64(start / 8) >> (start % 8)) & mask(width))
}

inline fn write_bits(edit bytes: [u8], start: Size, width: Width, value: u64) {
  shift = start % 8
  others = bytes.load_le64(start / 8) & ~(mask(width) <<% shift)
  bytes.store_le64(start / 8, others | (value <<% shift))
}
