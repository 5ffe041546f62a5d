test "a counter of 4 bits goes from 15 back to 8, and carries" {
  var layer = Layer.new(LayerShape { counters: 3, bits: 4 }, 0)
  expect layer.add(7, 15).map(carry => carry.amount) == [0, 0, 0] and layer.cells.get(0) == 15
  expect layer.add(7, 1).map(carry => carry.amount) == [1, 1, 1] and layer.cells.get(0) == 8
  expect layer.add(7, 27).map(carry => carry.amount) == [3, 3, 3] and layer.cells.get(0) == 11
  expect layer.total == 43 and layer.carried == 12
}

test "a reading and its carries account for all that a counter got" (
  bits: Bits,
  seed: u64,
  events: List<(u8, u32)>,
) {
  var layer = Layer.new(LayerShape { counters: 12, bits }, seed)
  var added = List.filled(12, 0), carried = List.filled(12, 0)
  for (key, amount) in events {
    for counter in layer.wiring.counters_of(key) { added[counter] += amount }
    for carry in layer.add(key, amount) { carried[carry.key] += carry.amount }
  }

  half = 1 << (bits - 1)
  for counter in 0..12 {
    reading = layer.cells.get(u32(counter))
    expect reading + half * carried[counter] == added[counter]
    expect reading >= half or carried[counter] == 0
  }

  expect layer.carried == carried.sum()
}

test "the number of counters is rounded up to fill three strands" {
  expect Layer.new(LayerShape { counters: each(7, 8, 9), bits: 4 }, 0).cells.size == 9
}

// All of a layer that exists at run time.
fn Layer.state(self) -> (Wiring, Cells, Count, Count) { (@wiring, @cells, @total, @carried) }

test "the fast path does what add does, and declines exactly when a counter would carry" (
  seed: u64,
  events: List<(u8, Count)>,
) {
  var layer = Layer.new(LayerShape { counters: 12, bits: each(3, 7, 56) }, seed)
  for (key, amount) in events {
    if amount > Int.max_value() - layer.total { continue }

    before = copy layer
    var fast = copy layer
    has_carried = layer.add(key, amount).any(carry => carry.amount > 0)
    expect fast.add_without_carrying(key, amount) == not has_carried
    expect fast.state() == if has_carried { before.state() } else { layer.state() }
  }
}
