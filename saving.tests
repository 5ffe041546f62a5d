// Saves and loads braids, through public calls alone.

import codec
import ./braid { Bits, Braid, LayerShape, LoadError }
import ./helpers { exactly, first_keys }

test "the bytes don't depend on the events' order, or on which of them are still waiting" {
  var first = Braid.sized_for(100_000, 1_000_000, seed: 7)
  var second = Braid.sized_for(100_000, 1_000_000, seed: 7)
  for _ in 0..1000 {
    for key in 0..10 { first.add(u64(key)) }
  }

  for key in reverse 0..10 { second.add(u64(key), 1000) }

  bytes = first.save()
  expect bytes == second.save() and bytes.size <= 151_796

  loaded = Braid.load(bytes)
  expect loaded.total() == 10_000 and loaded.save() == bytes
  expect loaded.decode(first_keys(10)).all_bounds() == List.filled(10, exactly(1000))
}

test "saving leaves a braid as it was" {
  var counted = Braid.sized_for(100_000, 1_000_000, seed: 7)
  counted.add(1, 5)
  expect counted.save() == counted.save()
  counted.add(1, 2)
  expect counted.total() == 7 and counted.decode([1]).bounds(1) == exactly(7)
}

// Up to as many layers as a braid can have, each with 1 to 256 counters.
type DeepLayers = List<(u8, Bits)> where 1 <= it.size <= braid.max_layers

fn empty_braid(layers: DeepLayers, seed: u64) -> Braid {
  Braid.new(layers.map(((extra, bits)) => LayerShape { counters: 1 + extra, bits }), seed)
}

test "the bytes are at most 256 longer than the braid's size" (layers: DeepLayers) {
  counted = empty_braid(layers, 0)
  expect counted.save().size <= counted.size_in_bytes() + 256
}

fn saved_views() -> List<u8> {
  var views = Braid.sized_for(keys: 1000, total: 1_000_000, seed: 7)
  views.add(views.key_of("/home"), 2)
  views.add(views.key_of("/news"), 500)
  views.save()
}

test "a loaded braid answers as the saved one did, and goes on counting" {
  var views = Braid.load(saved_views())
  keys = ["/home", "/news", "/about"].map(page => views.key_of(page))
  expect views.total() == 502 and views.size_in_bytes() == 5464
  expect views.decode(keys).all_bounds() == [exactly(2), exactly(500), exactly(0)]
  views.add(views.key_of("/home"), 3)
  expect views.decode(keys).all_bounds() == [exactly(5), exactly(500), exactly(0)]
}

// The first release to save wrote these: a header, two layers and a check. Never change them.
const version_1 = [
  "434e54425241494401000000efcdab8967452301430200000000000002",
  "1500000005827600000000d80e80000000da01",
  "0f000000090306f0001062400800213c840030208407",
  "633f650720563574",
]

test "bytes that version 1 saved still load, with the same keys and counts" {
  bytes = codec.from_hex(version_1.join("")) else panic("they're hex")
  views = Braid.load(bytes)
  expect views.decode([views.key_of("/home"), views.key_of("/news"), 42]).all_bounds()
    == [exactly(2), exactly(500), exactly(77)]
}

test "any layers load as they were saved" (
  layers: DeepLayers,
  seed: u64,
  events: List<(u64, u32)>,
) {
  var counted = empty_braid(layers, seed)
  for (key, amount) in events { counted.add(key, amount) }

  loaded = Braid.load(counted.save())
  expect loaded.save() == counted.save() and loaded.key_of("a") == counted.key_of("a")
  expect loaded.total() == counted.total() and loaded.size_in_bytes() == counted.size_in_bytes()
  expect loaded.has_overflowed() == counted.has_overflowed()
}

test "bytes that are cut short, or have more after their end, are refused" {
  bytes = saved_views()
  for size in 0..8 { expect Braid.load(bytes[..size]) fails :not_a_braid }
  for size in 8..bytes.size { expect Braid.load(bytes[..size]) fails :damaged }
  expect Braid.load(bytes + [0]) fails :damaged
  expect Braid.load(bytes + bytes) fails :damaged
}

// The mark has the first eight bytes, and the version the next four.
fn error_for_damage(at: Int) -> LoadError {
  if at < 8 { :not_a_braid } else if at < 12 { :unknown_version } else { :damaged }
}

test "bytes with any one bit flipped are refused" {
  set_time_limit(120s)
  var bytes = saved_views()
  flip = u8(1) << each(0..8)
  for at in 0..bytes.size {
    bytes[at] ^= flip
    expect Braid.load(bytes) fails found and found == error_for_damage(at)
    bytes[at] ^= flip
  }
}

test "bytes with any one byte changed to any other are refused" {
  var counted = Braid.new(List.filled(2, LayerShape { counters: 9, bits: 5 }), 7)
  counted.add(1, 100)
  var bytes = counted.save()
  for at, was in counted.save() {
    for change in 1..=255 {
      bytes[at] = was ^ u8(change)
      expect Braid.load(bytes) fails found and found == error_for_damage(at)
    }

    bytes[at] = was
  }
}

expect Braid.load("hello, this is not a braid at all") fails :not_a_braid
