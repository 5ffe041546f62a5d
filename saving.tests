// Saves and loads braids, through public calls alone.

import ./braid { Bits, Bounds, Braid, LayerShape }

fn exactly(count: Int) -> Bounds { Bounds { lower: count, upper: count } }

test "the bytes don't depend on the events' order, or on which of them are still waiting" {
  var first = Braid.sized_for(100_000, 1_000_000, seed: 7)
  var second = Braid.sized_for(100_000, 1_000_000, seed: 7)
  for _ in 0..1000 {
    for key in 0..10 { first.add(u64(key)) }
  }

  for key in reverse 0..10 { second.add(u64(key), 1000) }

  bytes = first.save()
  expect bytes == second.save() and bytes.size <= 151_796
}

test "saving leaves a braid as it was" {
  var counted = Braid.sized_for(100_000, 1_000_000, seed: 7)
  counted.add(1, 5)
  expect counted.save() == counted.save()
  counted.add(1, 2)
  expect counted.total() == 7 and counted.decode([1]).bounds(1) == exactly(7)
}

type Shapes = List<(u8, Bits)> where 1 <= it.size <= braid.max_layers

test "the bytes are at most 256 longer than the braid's size" (shapes: Shapes) {
  counted = Braid.new(shapes.map(((extra, bits)) => LayerShape { counters: 1 + extra, bits }), 0)
  expect counted.save().size <= counted.size_in_bytes() + 256
}
