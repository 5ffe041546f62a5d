import random
import ./helpers { state_of }
import ./layer { Bits }
import ./sizing

type FewBits = List<Bits> where 1 <= it.size <= 4

test "the safe total doesn't overflow even layers whose keys all share their counters" (
  widths: FewBits,
) {
  var stack = Stack.new(widths.map(bits => LayerShape { counters: 3, bits }), 0)
  stack.add(1, stack.safe_total())
  expect not stack.has_overflowed()
}

test "layers that are sized for a total are known to be safe for it" (keys: u8, total: Count) {
  expect Stack.new(sizing.shapes_for(keys, total), 0).safe_total() >= total
}

test "a batch leaves the counters as its events would singly" (
  bits: Bits,
  events: List<(u64, Count)>,
  seed: u64,
) {
  shapes = [LayerShape { counters: 30, bits }, LayerShape { counters: 9, bits: 56 }]
  var at_once = Stack.new(shapes, seed), singly = Stack.new(shapes, seed), batch = EventBatch {}
  for at in 0..events_per_batch {
    (key, amount) = events.get(at % (events.size + 1)) else (u64(at), 1)
    batch.keys[at] = key
    batch.amounts[at] = amount % (Int.max_value() / events_per_batch)
    singly.add(key, batch.amounts[at])
  }

  at_once.add_batch(batch)
  expect at_once.layer.cells == singly.layer.cells and at_once.layer.carried == singly.layer.carried
  expect at_once.above?.layer.cells == singly.above?.layer.cells
}

test "any number of events leave every layer as they would singly, however many of them carry" {
  size = each(
    0,
    1,
    least_batch - 1,
    least_batch,
    events_per_batch,
    events_per_batch + 1,
    3 * least_batch,
    768,
  )
  limit = each(2, 10, 100, 1 << 50)
  shapes = [7, 4, 3, each(3, 56)].map(bits => LayerShape { counters: 600, bits })
  var at_once = Stack.new(shapes, 7), singly = Stack.new(shapes, 7), rng = random.new(size)
  for _ in 0..4 {
    events = List.filled_by(size, _ => Event { key: u64(rng.below(500)), amount: rng.below(limit) })
    at_once.add_all(events)
    for event in events { singly.add(event.key, event.amount) }
    expect state_of(at_once) == state_of(singly)
  }
}
