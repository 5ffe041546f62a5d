// Pins the answers and saved bytes of some whole runs, which no change to the code should move.

import ./braid { Bounds, Braid, Count, LayerShape }
import ./helpers { exactly, first_keys }

const seed: u64 = 7

fn with_layers(layers: [(Int, Int)]) -> Braid {
  Braid.new(layers.map(((counters, bits)) => LayerShape { counters, bits }), seed)
}

fn expect_saved_as(counted: Braid, size: Size, check: u64) {
  bytes = counted.save()
  expect bytes.size == size and bytes.le64(size - 8) == check
}

test "a count that carries through eight layers is recovered" {
  var counted = with_layers(List.filled(7, (90, 4)) + [(90, 8)])
  keys: List<u64> = [1, 2, u64.max_value(), 0]
  for position, count in [1_000_000, 5, 300] { counted.add(keys[position], count) }

  expect not counted.has_overflowed() and counted.size_in_bytes() == 469
  expect counted.decode(keys).all_bounds() == [1_000_000, 5, 300, 0].map(exactly)
  expect keys.map(key => counted.ceiling(key)) == [1_000_304, 5, 300, 0]
  expect_saved_as(counted, size: 482, check: 0xa613_c12b_0f59_b3c5)
}

test "amounts of 0 leave a braid as one that was given nothing" {
  empty = Braid.sized_for(100_000, 1_000_000, seed)
  var counted = copy empty
  for key in first_keys(1000) { counted.add(key, 0) }

  expect counted.total() == 0 and counted.ceiling(5) == 0
  expect counted.decode([]).is_settled()
  expect counted.save() == empty.save()
}

test "a list is refused for an overflow, then for a repeat, and then for a missing key" {
  var counted = with_layers([(300, 8)])
  counted.add(1, 256)
  counted.add(2, 5)

  expect counted.decode([1, 1]) fails :overflowed
  expect counted.decode_despite_overflow([1, 1]) fails :repeated_key(1)
  expect counted.decode_despite_overflow([1]) fails :missing_keys
  expect counted.decode_despite_overflow([1, 2]).all_bounds()
    == [Bounds { lower: 128, upper: 256 }, exactly(5)]
}

test "a braid that's copied just after a question goes its own way, and can be merged back" {
  var original = with_layers([(30_000, 8), (3000, 24)])
  for i in 0..5000 { original.add(u64(i % 20), 1 + i % 7) }
  expect original.ceiling(3) == 997

  for key in first_keys(3) { original.add(key, 1000) }
  var copied = copy original
  original.add(3, 50)
  original.merge(copied)

  counts = [4006, 4002, 3998, 2044, 1990]
  expect original.total() == 46_040
  expect first_keys(5).map(key => original.ceiling(key)) == counts
  expect original.decode(first_keys(20)).all_bounds()[..5] == counts.map(exactly)
  expect_saved_as(original, size: 39_047, check: 0x3b34_dc1f_9756_270d)
  expect copied.total() == 22_995 and copied.ceiling(0) == 2003 and copied.ceiling(3) == 997
}

test "batches that carry through four narrow layers lose nothing" {
  var counted = with_layers([4, 3, 3, 40].map(bits => (30_000, bits)))
  var counts = List.filled(1000, 0), ceilings = List<Count>()
  for i in 0..20_000 {
    (key, amount) = (i % 1000, 40 + i % 1461)
    counted.add(u64(key), amount)
    counts[key] += amount
    if (i + 1) % 5000 == 0 { ceilings.push(counted.ceiling(0)) }
  }

  expect ceilings == [2895, 5953, 10_635, 14_019] and counted.total() == 15_171_411
  expect counted.decode(first_keys(1000)).all_bounds() == counts.map(exactly)
  expect_saved_as(counted, size: 187_557, check: 0xda7a_6afa_587d_abf6)
}

test "a braid that's sized for nothing holds a count of 7, and overflows at 8" {
  var counted = Braid.sized_for(0, 0, seed)
  expect counted.size_in_bytes() == 383 and counted.decode([]).all_bounds() == []

  counted.add(1, 7)
  expect not counted.has_overflowed() and counted.decode([1]).bounds(1) == exactly(7)

  counted.add(1)
  expect counted.has_overflowed() and counted.ceiling_despite_overflow(1) == 8
  expect counted.decode_despite_overflow([1]).bounds(1) == Bounds { lower: 4, upper: 8 }
}
