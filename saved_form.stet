// A braid's saved form. README.md gives the layout, which later releases must still read.

must only panic explicitly

import crc
import ./bounds { Count }
import ./cells { Cells, Width, packed_size }
import ./layout { bytes_for }
import ./stack { Stack, are_seeded_by, max_layers }

const mark = "CNTBRAID"
const version: u32 = 1

const seed_at = 12
const total_at = 20
const layer_count_at = 28
const header_size = 29
const shape_size = 5
const check_size = 8

// Whether these bytes are the saved form of those layers.
pub spec fn is_form_of(bytes: [u8], seed: u64, stack: Stack) -> Bool {
  opaque

  end = bytes.size - check_size
  end >= header_size
    and bytes[..mark.size] == mark.bytes
    and bytes.le32(mark.size) == version
    and bytes.le64(seed_at) == seed
    and bytes.le64(total_at) == u64(stack.layer.total)
    and bytes[layer_count_at] == stack.rows().size
    and bytes[header_size..end] == stack.rows().flat_map(row_bytes)
    and bytes.le64(end) == crc.crc64_of(0, bytes[..end])
}

spec fn row_bytes(row: Cells) -> [u8] { row.size.le_bytes() + [u8(row.width)] + row.packed() }

pub fn write(seed: u64, stack: Stack) -> List<u8> {
  proved require stack.layouts().size <= max_layers
  claim is_form_of(result, seed, stack)
    and result.size <= header_size + bytes_for(stack.layouts()) + check_size

  var out = List<u8>()

  // A layer's spare bytes in memory are more than its shape takes here.
  out.reserve(header_size + stack.size_in_bytes() + check_size)
  out.extend(mark)
  out.put_le32(version)
  out.put_le64(seed)
  out.put_le64(u64(stack.layer.total))
  out.push(u8(stack.layer_count()))
  write_layers(edit out, stack)

  // A hash would only nearly always notice one changed byte. A CRC always does.
  out.put_le64(crc.crc64(0, out))
  out
}

fn write_layers(edit out: List<u8>, stack: Stack) {
  claim out == old out + stack.rows().flat_map(row_bytes)
  claim out.size <= old out.size + bytes_for(stack.layouts())

  out.put_le32(stack.layer.cells.size)
  out.push(u8(stack.layer.cells.width))
  out.extend(stack.layer.cells.packed())
  if stack.above is some(above) { write_layers(edit out, above) }
}

// None of these holds anything from the bytes, which might be the seed.
pub type LoadError = not_a_braid | unknown_version | damaged

LoadError is Shown {
  fn text(self) -> Text {
    match self {
      :not_a_braid => "the bytes aren't a saved braid"
      :unknown_version => "the braid was saved in a version that this release doesn't know"
      :damaged => "the saved braid is damaged"
    }
  }
}

// Returns the seed and the layers.
pub fn read(bytes: [u8]) -> (u64, Stack) fails LoadError {
  claim if succeeds {
    result.1.layouts().size <= max_layers and are_seeded_by(result.1.layouts(), result.0)
  }

  claim every seed: u64, saved: Stack {
    if is_form_of(bytes, seed, saved)
        and are_seeded_by(saved.layouts(), seed)
        and saved.layouts().size <= max_layers {
      succeeds and result.0 == seed and identical(result.1, saved)
    }
  }

  if not bytes.starts_with(mark) { fail :not_a_braid }

  // This comes before the check, which another version may make differently.
  if (bytes.le32(mark.size) else fail :damaged) != version { fail :unknown_version }

  end = bytes.size - check_size
  if end < header_size or bytes.le64(end) != crc.crc64(0, bytes[..end]) { fail :damaged }

  seed = bytes.load_le64(seed_at)
  total = Count.of(bytes.load_le64(total_at)) else fail :damaged
  layer_count = bytes[layer_count_at]
  if not (1 <= layer_count <= max_layers) { fail :damaged }

  rows = read_rows(bytes[header_size..end], layer_count) else fail :damaged
  (seed, Stack.restore(rows, seed, total) else fail :damaged)
}

// Returns none unless the bytes are just that many layers.
fn read_rows(bytes: [u8], count: u8) -> List<Cells>? {
  claim if result is some(rows) { rows.size == count }
  claim every saved: Stack {
    if saved.rows().size == count and bytes == saved.rows().flat_map(row_bytes) {
      result is some(rows) and identical(rows, saved.rows())
    }
  }

  var rest = bytes, rows = List<Cells>()
  for at in 0..Int(count) {
    invariant every saved: Stack {
      if saved.rows().size == count and bytes == saved.rows().flat_map(row_bytes) {
        identical(rows, saved.rows()[..at]) and rest == saved.rows()[at..].flat_map(row_bytes)
      }
    }

    prove every saved: Stack {
      if saved.rows().size == count {
        saved.rows()[at..].flat_map(row_bytes)
          == row_bytes(saved.rows()[at]) + saved.rows()[at + 1..].flat_map(row_bytes)
      }
    }

    row = try read_row(rest)
    rest = rest[shape_size + row.packed().size..]
    rows.push(row)
  }

  if rest.is_empty() { rows } else { none }
}

// Reads the layer that these bytes begin with. No memory is taken until its counters are all there.
fn read_row(bytes: [u8]) -> Cells? {
  claim if result is some(row) { row_bytes(row).size <= bytes.size }
  claim every saved: Cells {
    if row_bytes(saved).is_prefix_of(bytes) { result is some(row) and identical(row, saved) }
  }

  size = try bytes.le32(0)
  width = try Width.of(try bytes.get(4))
  Cells.unpack(size, width, try bytes.slice(shape_size, shape_size + packed_size(size, width)))
}
