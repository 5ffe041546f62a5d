// Decodes braids, through public calls alone.

import random
import ./braid { Bounds, Braid, Count, LayerShape, TotalTooLarge }
import ./helpers { FewCounters, SmallKey, SmallLayers, exactly, first_keys, shapes_of, tiny }

const roomy = [LayerShape { counters: 300, bits: 4 }, LayerShape { counters: 90, bits: 20 }]

test "counts are recovered through the layers, and an uncounted key gets 0" {
  var braid = Braid.new(roomy, 0)
  braid.add(10)
  braid.add(20, 100_000)
  braid.add(10, 2)
  decoding = braid.decode([30, 20, 10])
  expect decoding.all_bounds() == [exactly(0), exactly(100_000), exactly(3)]
  expect decoding.bounds(10) == exactly(3) and decoding.bounds(40) is none
  expect decoding.is_settled() and not decoding.has_overflowed
}

test "an empty braid decodes with no keys" {
  expect Braid.new(roomy, 0).decode([]).all_bounds() == []
}

test "an overflowed braid is decoded only on request, and its light keys are still exact" {
  var braid = Braid.new(roomy, 0)
  braid.add(1, 5)
  braid.add(2, 1 << 40)
  expect braid.decode([1, 2]) fails :overflowed

  decoding = braid.decode_despite_overflow([1, 2])
  expect decoding.has_overflowed and decoding.bounds(1) == exactly(5)
  expect decoding.bounds(2) is some(heavy) and heavy.lower < 1 << 40 <= heavy.upper
}

test "a key that's listed twice is refused" {
  expect Braid.new(roomy, 0).decode([1, 2, 3, 2]) fails :repeated_key(2)
}

test "a missing key is noticed where the listed ones can't explain the counters" {
  var braid = Braid.new(roomy, 0)
  for key in 0..150 { braid.add(u64(key), 1 + key % 3) }
  missing = each(0..150)
  keys = first_keys(150).filter(key => key != missing)
  expect braid.decode(keys) fails :missing_keys
}

test "a missing key goes unnoticed if a listed key has the same counters" {
  var braid = Braid.new([tiny], 0)
  braid.add(1, 2)
  braid.add(2, 3)
  expect braid.decode([1]).bounds(1) == exactly(5)
}

test "whatever the layers, each round's bounds hold the true counts and are no wider" (
  drawn: SmallLayers,
  events: List<(SmallKey, Count)>,
  seed: u64,
) {
  // The wider counters seldom fill, so each case is also tried with narrow ones.
  widest = each(3, 5, 56)
  var braid = Braid.new(shapes_of(drawn, widest), seed)

  var truth = List.filled(12, 0)
  for (key, amount) in events {
    if truth.sum().checked_add(amount) is none {
      expect braid.add(key, amount) fails TotalTooLarge {}
      continue
    }

    braid.add(key, amount)
    truth[key] += amount
  }

  keys = first_keys(12)
  var decoding = braid.decode_despite_overflow(keys, max_rounds: 0)
  expect decoding.has_overflowed == braid.has_overflowed()
  while not decoding.is_settled() {
    before = decoding.all_bounds()
    decoding.tighten(1)
    for key, now in decoding.all_bounds() {
      expect before[key].lower <= now.lower <= truth[key] <= now.upper <= before[key].upper
    }
  }

  if braid.has_overflowed() {
    expect braid.decode(keys) fails :overflowed
  } else {
    expect braid.decode(keys).all_bounds() == decoding.all_bounds()
  }
}

test "settled bounds don't depend on the list's order, and more rounds don't move them" (
  counters: FewCounters,
  events: List<(SmallKey, u8)>,
  seed: u64,
) {
  var braid = Braid.new(
    [LayerShape { counters, bits: 5 }, LayerShape { counters: 9, bits: each(4, 30) }],
    seed,
  )
  for (key, amount) in events { braid.add(key, amount) }

  keys = first_keys(12)
  var shuffled = copy keys, rng = random.new(seed)
  rng.shuffle(edit shuffled)
  in_order = braid.decode_despite_overflow(keys, Int.max_value())
  var reordered = braid.decode_despite_overflow(shuffled, Int.max_value())
  expect in_order.is_settled() and reordered.is_settled()

  reordered.tighten()
  expect reordered.is_settled()
  for key in keys { expect reordered.bounds(key) == in_order.bounds(key) }
}

test "a round that narrows the last open key doesn't settle a decoding, and the next one does" {
  var braid = Braid.new(roomy, 0)
  braid.add(1, 100)
  var decoding = braid.decode([1], max_rounds: 0)
  expect decoding.bounds(1) == Bounds { lower: 0, upper: 100 } and not decoding.is_settled()
  decoding.tighten(1)
  expect decoding.bounds(1) == exactly(100) and not decoding.is_settled()
  decoding.tighten(1)
  expect decoding.is_settled()
}

test "a nearly full layer settles within the default rounds" {
  var braid = Braid.new([LayerShape { counters: 24_900, bits: 16 }], 0)
  for key in 0..20_400 { braid.add(u64(key), 1 + key % 7) }

  decoding = braid.decode(first_keys(20_400))
  expect decoding.is_settled()
  expect decoding.all_bounds() == List.filled_by(20_400, key => exactly(1 + key % 7))
}

test "every way to decode runs 1,000 rounds unless it's told otherwise" {
  // With this seed and the last key left out, the bounds creep in each round.
  var braid = Braid.new([LayerShape { counters: 9, bits: 30 }], 45)
  for key in 0..8 { braid.add(u64(key), 10_000_000 + key) }
  keys = first_keys(7)
  expected = braid.decode(keys, 1000).all_bounds()
  for rounds in [999, 1001] { expect braid.decode(keys, rounds).all_bounds() != expected }

  var tightened = braid.decode(keys, max_rounds: 0)
  tightened.tighten()
  expect tightened.all_bounds() == expected
  expect braid.decode(keys).all_bounds() == expected
  expect braid.decode_despite_overflow(keys).all_bounds() == expected
}

test "an upper layer with only just enough counters is decoded in full, whatever `max_rounds` is" {
  // About 26,000 counters carry, and the layer above needs over a dozen rounds to recover them.
  shapes = [LayerShape { counters: 30_000, bits: 4 }, LayerShape { counters: 31_900, bits: 20 }]
  var braid = Braid.new(shapes, 0)
  for key in 0..20_000 { braid.add(u64(key), 1000) }

  var decoding = braid.decode(first_keys(20_000), max_rounds: 0)
  decoding.tighten()
  expect decoding.all_bounds() == List.filled(20_000, exactly(1000))
}

test "an upper layer that needs over 30 rounds gets them all" {
  shapes = [LayerShape { counters: 30_000, bits: 4 }, LayerShape { counters: 31_800, bits: 20 }]
  var braid = Braid.new(shapes, 0)
  for key in 0..20_000 { braid.add(u64(key), 1000) }

  decoding = braid.decode(first_keys(20_000))
  expect decoding.all_bounds() == List.filled(20_000, exactly(1000))
}

test "a decoding isn't changed by later counting" {
  var braid = Braid.new(roomy, 0)
  braid.add(1, 100)
  var earlier = braid.decode([1], max_rounds: 0)
  braid.add(1, 100)
  earlier.tighten()
  expect earlier.bounds(1) == exactly(100) and braid.decode([1]).bounds(1) == exactly(200)
}
