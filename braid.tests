// Counts events, and looks at the layers and the backlog that they leave.

import ./helpers { state_of, tiny }

test "one layer overflows when a counter passes its largest value, and that's never forgotten" {
  var braid = Braid.new([tiny], 0)
  braid.add(1, 15)
  expect not braid.has_overflowed()
  for _ in 0..40 {
    braid.add(1)
    expect braid.has_overflowed()
  }

  expect braid.total() == 55
}

test "a carry that a layer above can hold isn't an overflow" {
  // Each counter below carries at 16, 24, 32 and so on. Their sixth carries make 18 above.
  var braid = Braid.new([tiny, tiny], 0)
  braid.add(1, 55)
  expect not braid.has_overflowed()
  braid.add(1)
  expect braid.has_overflowed()
}

test "an amount is the same as that many single events" (events: List<(u8, u8)>, seed: u64) {
  shapes = [LayerShape { counters: 9, bits: 3 }, LayerShape { counters: 6, bits: 5 }, tiny]
  var at_once = Braid.new(shapes, seed), singly = Braid.new(shapes, seed)
  for (key, amount) in events {
    at_once.add(key, amount)
    for _ in 0..amount { singly.add(key) }
  }

  expect state_of(at_once.stack) == state_of(singly.stack)
}

test "an amount that would take the total past an Int is refused, and counts nothing" {
  var braid = Braid.new(List.filled(each(1, max_layers), LayerShape { counters: 3, bits: 3 }), 0)
  braid.add(1, Int.max_value() - 1)
  before = state_of(braid.stack)
  expect braid.add(2, 2) fails TotalTooLarge {}
  expect state_of(braid.stack) == before
  braid.add(2)
  expect braid.total() == Int.max_value()
}

test "a braid takes the bits of its counters, and eight bytes for each layer" {
  shapes = [LayerShape { counters: 1200, bits: 6 }, LayerShape { counters: 120, bits: 10 }]
  expect Braid.new(shapes, 0).size_in_bytes() == 900 + 150 + 16
}

test "another seed separates keys that shared all their counters" {
  outcomes = List.filled_by(40, seed => {
    var braid = Braid.new([LayerShape { counters: 6, bits: 8 }], u64(seed))
    braid.add(1, 2)
    braid.add(2, 3)
    "{braid.decode([1, 2]).all_bounds()}"
  })

  expect Set.of(outcomes) == Set.of(["[2, 3]", "[0 to 5, 0 to 5]"])
}

fn wirings_of(upper: Stack) -> List<wirings.Wiring> {
  [upper.layer.wiring] + if upper.above is some(above) { wirings_of(above) } else { [] }
}

test "a sized braid's seed decides which counters a key has in every layer" {
  first = Braid.sized_for(100_000, 1 << 40, seed: each(0, 1))
  second = Braid.sized_for(100_000, 1 << 40, seed: each(2, 1 << 63))
  expect wirings_of(first.stack).size > 1
  for level, wiring in wirings_of(first.stack) {
    expect wiring.counters_of(1) != wirings_of(second.stack)[level].counters_of(1)
  }
}

test "a merged or loaded braid has a backlog while it's within its safe total" {
  var braid = Braid.new([LayerShape { counters: 30_000, bits: 8 }], 7)
  var other = copy braid
  other.add(1, 255)
  braid.merge(other)
  expect braid.backlog?.allowance == 0 and Braid.load(braid.save()).backlog?.allowance == 0
  braid.merge(other)
  expect braid.backlog is none and Braid.load(braid.save()).backlog is none
}
