// Every key has all three counters of this layer.
const tiny = LayerShape { counters: 3, bits: 4 }

test "one layer overflows when a counter passes its largest value, and that's never forgotten" {
  var braid = Braid.new([tiny])
  braid.add(1, 15)
  expect not braid.has_overflowed()
  for _ in 0..40 {
    braid.add(1)
    expect braid.has_overflowed()
  }

  expect braid.total() == 55
}

test "a carry that a layer above can hold isn't an overflow" {
  // Each counter below carries at 16, 24, 32 and so on. Their sixth carries make 18 above.
  var braid = Braid.new([tiny, tiny])
  braid.add(1, 55)
  expect not braid.has_overflowed()
  braid.add(1)
  expect braid.has_overflowed()
}

test "an amount is the same as that many single events" (events: List<(u8, u8)>, seed: u64) {
  shapes = [LayerShape { counters: 9, bits: 3 }, LayerShape { counters: 6, bits: 5 }, tiny]
  var at_once = Braid.new(shapes, seed), singly = Braid.new(shapes, seed)
  for (key, amount) in events {
    at_once.add(key, amount)
    for _ in 0..amount { singly.add(key) }
  }

  expect at_once == singly
}

test "an amount that would take the total past an Int is refused, and counts nothing" {
  var braid = Braid.new(List.filled(each(1, max_layers), LayerShape { counters: 3, bits: 3 }))
  braid.add(1, Int.max_value() - 1)
  before = copy braid
  expect braid.add(2, 2) fails TotalTooLarge {}
  expect braid == before
  braid.add(2)
  expect braid.total() == Int.max_value()
}

test "a braid takes the bits of its counters, and eight bytes for each layer" {
  shapes = [LayerShape { counters: 1200, bits: 6 }, LayerShape { counters: 120, bits: 10 }]
  expect Braid.new(shapes).size_in_bytes() == 900 + 150 + 16
}
