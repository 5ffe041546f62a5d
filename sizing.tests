test "a million keys with ten events each take under 12 bits a key" {
  expect bits_in(shapes_for(1_000_000, 10_000_000)) < 12_000_000
}

test "a few events get one layer that's just wide enough" {
  expect shapes_for(100, 255) == [LayerShape { counters: 1125, bits: 8 }]
  expect shapes_for(100, 256) == [LayerShape { counters: 1125, bits: 9 }]
}

test "the smallest and the largest requests get layers" {
  expect 1 <= shapes_for(each(0, 1, 3_000_000_000), each(0, 1, Int.max_value())).size <= 4
}

test "a fifth layer would save less than 1%" {
  keys = each(10_000, 1_000_000, 1_000_000_000)
  events = keys * each(1, 10)
  expect cheapest(keys, events, 5) is some(deeper)
    and bits_in(shapes_for(keys, events)) * 99 < bits_in(deeper) * 100
}
