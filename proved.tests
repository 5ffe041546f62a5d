import ./helpers { SmallLayers, shapes_of }

test "the promise holds over whole runs with a complete list" (
  drawn: SmallLayers,
  seed: u64,
  counted: List<(u8, u32)>,
  stages: List<u8>,
) {
  events = counted.map(((key, amount)) => Event { key, amount })
  keys = Set.of([u64(0)] + events.map(event => event.key)).keys()
  layers = shapes_of(drawn)
  rounds = stages.map(stage => Count(stage % 4))
  expect count_and_decode(layers, seed, events, keys, rounds, keys[keys.size - 1]) is not none
}

test "a count with too many bits isn't decoded, and a small one is" {
  shapes = [LayerShape { counters: 30, bits: 4 }, LayerShape { counters: 30, bits: 5 }]
  expect not is_decoded(shapes, 0, [Event { key: 1, amount: 1 << 9 }], [1], 1)
  expect is_decoded(shapes, 0, [Event { key: 1, amount: 20 }], [1], 1)
}

test "a sized braid holds its total, and can overflow past it" {
  expect not overflows_when_sized(100, 255, 0, [Event { key: 1, amount: 255 }])
  expect overflows_when_sized(100, 255, 0, [Event { key: 1, amount: 256 }])
}

test "a name keeps its key through an overflow and a refused event" (name: List<u8>, seed: u64) {
  events = [Event { key: 1, amount: Int.max_value() }, Event { key: 2, amount: 1 }]
  shapes = [LayerShape { counters: 30, bits: 4 }]
  (sized, counted) = keys_in_two_braids(name, seed, 100, 255, shapes, events)
  expect sized == counted
}

test "parts that are saved, loaded and merged save as the braid that counted them all" (
  drawn: SmallLayers,
  seed: u64,
  counted: List<List<(u8, u32)>>,
) {
  parts = counted.map(part => part.map(((key, amount)) => Event { key, amount }))
  layers = shapes_of(drawn)
  (merged, whole) = count_in_parts(layers, seed, parts)
  expect merged.save() == whole.save()
}

test "a braid that's asked after each event saves as one that's never asked" (
  drawn: SmallLayers,
  seed: u64,
  counted: List<(u8, u32)>,
  key: u8,
) {
  events = counted.map(((counted_key, amount)) => Event { key: counted_key, amount })
  layers = shapes_of(drawn)
  (asked, never_asked, ceilings) = count_and_ask(layers, seed, events, key)
  expect asked.save() == never_asked.save() and ceilings.size == events.size
}
