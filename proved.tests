type FewCounters = Int where 1 <= it <= 40
type Shapes = List<(FewCounters, braid.Bits)> where 1 <= it.size <= 4

test "the promise holds over whole runs with a complete list" (
  shapes: Shapes,
  seed: u64,
  counted: List<(u8, u32)>,
  stages: List<u8>,
) {
  events = counted.map(((key, amount)) => Event { key, amount })
  keys = Set.of([u64(0)] + events.map(event => event.key)).keys()
  layers = shapes.map(((counters, bits)) => LayerShape { counters, bits })
  rounds = stages.map(stage => Count(stage % 4))
  expect count_and_decode(layers, seed, events, keys, rounds, keys[keys.size - 1]) is not none
}
