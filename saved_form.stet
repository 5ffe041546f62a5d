// A braid's saved form. README.md gives the layout, which later releases must still read.

must only panic explicitly

import crc
import ./stack { Stack }

const mark = "CNTBRAID"
const version: u32 = 1

const header_size = 29
const check_size = 8

pub fn write(seed: u64, stack: Stack) -> List<u8> {
  var out = List<u8>()

  // A layer's spare bytes in memory are more than its shape takes here.
  out.reserve(header_size + stack.size_in_bytes() + check_size)
  out.extend(mark)
  out.put_le32(version)
  out.put_le64(seed)
  out.put_le64(u64(stack.layer.total))
  out.push(u8(stack.layer_count()))
  write_layers(edit out, stack)

  // A hash would only nearly always notice one changed byte. A CRC always does.
  out.put_le64(crc.crc64(0, out))
  out
}

fn write_layers(edit out: List<u8>, stack: Stack) {
  out.put_le32(stack.layer.cells.size)
  out.push(u8(stack.layer.cells.width))
  out.extend(stack.layer.cells.packed())
  if stack.above is some(above) { write_layers(edit out, above) }
}
