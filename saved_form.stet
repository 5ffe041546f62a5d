// A braid's saved form. README.md gives the layout, which later releases must still read.

must only panic explicitly

import crc
import ./bounds { Count }
import ./cells { Cells, Width, packed_size }
import ./stack { Stack, max_layers }

const mark = "CNTBRAID"
const version: u32 = 1

const seed_at = 12
const total_at = 20
const layer_count_at = 28
const header_size = 29
const shape_size = 5
const check_size = 8

pub fn write(seed: u64, stack: Stack) -> List<u8> {
  proved require stack.layouts().size <= max_layers

  var out = List<u8>()

  // A layer's spare bytes in memory are more than its shape takes here.
  out.reserve(header_size + stack.size_in_bytes() + check_size)
  out.extend(mark)
  out.put_le32(version)
  out.put_le64(seed)
  out.put_le64(u64(stack.layer.total))
  out.push(u8(stack.layer_count()))
  write_layers(edit out, stack)

  // A hash would only nearly always notice one changed byte. A CRC always does.
  out.put_le64(crc.crc64(0, out))
  out
}

fn write_layers(edit out: List<u8>, stack: Stack) {
  out.put_le32(stack.layer.cells.size)
  out.push(u8(stack.layer.cells.width))
  out.extend(stack.layer.cells.packed())
  if stack.above is some(above) { write_layers(edit out, above) }
}

// None of these holds anything from the bytes, which might be the seed.
pub type LoadError = not_a_braid | unknown_version | damaged

LoadError is Shown {
  fn text(self) -> Text {
    match self {
      :not_a_braid => "the bytes aren't a saved braid"
      :unknown_version => "the braid was saved in a version that this release doesn't know"
      :damaged => "the saved braid is damaged"
    }
  }
}

// Returns the seed and the layers.
pub fn read(bytes: [u8]) -> (u64, Stack) fails LoadError {
  claim if succeeds { result.1.layouts().size <= max_layers }

  if not bytes.starts_with(mark) { fail :not_a_braid }

  // This comes before the check, which another version may make differently.
  if (bytes.le32(mark.size) else fail :damaged) != version { fail :unknown_version }

  end = bytes.size - check_size
  if end < header_size or bytes.le64(end) != crc.crc64(0, bytes[..end]) { fail :damaged }

  seed = bytes.load_le64(seed_at)
  total = Count.of(bytes.load_le64(total_at)) else fail :damaged
  layer_count = bytes[layer_count_at]
  if not (1 <= layer_count <= max_layers) { fail :damaged }

  var rest = bytes[header_size..end], rows = List<Cells>()
  for _ in 0..layer_count {
    row = read_row(rest) else fail :damaged
    rest = rest[shape_size + row.packed().size..]
    rows.push(row)
  }

  if not rest.is_empty() { fail :damaged }
  (seed, Stack.restore(rows, seed, total) else fail :damaged)
}

// Reads the layer that these bytes begin with. No memory is taken until its counters are all there.
fn read_row(bytes: [u8]) -> Cells? {
  size = try bytes.le32(0)
  width = try Width.of(try bytes.get(4))
  Cells.unpack(size, width, try bytes.slice(shape_size, shape_size + packed_size(size, width)))
}
