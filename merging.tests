// Merges braids, through public calls alone.

import ./braid { Bounds, Braid, Count, LayerShape, MergeError }
import ./helpers { exactly, first_keys, tiny }

// Returns a braid that has counted this much for key 1.
fn braid_with(count: Count, shapes: [LayerShape], seed: u64) -> Braid {
  var counted = Braid.new(shapes, seed)
  counted.add(1, count)
  counted
}

test "a merge adds the other braid's events, with those that are waiting, and leaves it alone" {
  var mine = Braid.sized_for(100_000, 1_000_000, seed: 7)
  var other = copy mine
  mine.add(1, 2)
  mine.add(2, 30_000)
  other.add(2, 40_000)
  other.add(3, 5)

  mine.merge(other)
  mine.add(3)
  expect mine.total() == 70_008 and other.total() == 40_005
  expect mine.decode([1, 2, 3]).all_bounds() == [exactly(2), exactly(70_000), exactly(6)]
  expect other.decode([1, 2, 3]).all_bounds() == [exactly(0), exactly(40_000), exactly(5)]
}

test "a braid that's merged into itself counts its events twice" {
  var counted = Braid.sized_for(100_000, 1_000_000, seed: 7)
  counted.add(1, 300)
  counted.merge(counted)
  expect counted.decode([1]).bounds(1) == exactly(600)
}

test "a sum that just fits the layers isn't an overflow" {
  var counted = braid_with(30, [tiny, tiny], 0)
  counted.merge(braid_with(25, [tiny, tiny], 0))
  expect not counted.has_overflowed()
  expect counted.decode([1]).bounds(1) == Bounds { lower: 15, upper: 55 }
}

fn expect_overflow_at_56(counted: Braid) {
  expect counted.total() == 56 and counted.has_overflowed()
  expect counted.decode([1]) fails :overflowed
  expect counted.decode_despite_overflow([1]).bounds(1) == Bounds { lower: 8, upper: 56 }
}

test "an overflow that a merge causes is reported, and saving, loading and merging keep it" {
  var counted = braid_with(30, [tiny, tiny], 0), empty = Braid.new([tiny, tiny], 0)
  counted.merge(braid_with(26, [tiny, tiny], 0))
  expect_overflow_at_56(counted)
  expect_overflow_at_56(Braid.load(counted.save()))
  counted.merge(empty)
  expect_overflow_at_56(counted)
  empty.merge(counted)
  expect_overflow_at_56(empty)
}

test "a merged or loaded braid with a backlog reports an overflow at the very event" {
  shapes = [LayerShape { counters: 30_000, bits: 8 }]
  var counted = braid_with(200, shapes, 7)
  counted.merge(braid_with(55, shapes, 7))
  if each(false, true) { counted = Braid.load(counted.save()) }
  expect not counted.has_overflowed() and counted.decode([1]).bounds(1) == exactly(255)
  counted.add(1)
  expect counted.has_overflowed()
}

// Returns a braid that has counted this many times 1 + k mod 50, for each key k.
fn shares(times: Int) -> Braid {
  var counted = Braid.sized_for(20_000, 10_000_000, seed: 7)
  for key in 0..20_000 { counted.add(u64(key), times * (1 + key % 50)) }
  counted
}

test "four braids, two of them loaded, merge in any order as one that counted it all" {
  set_time_limit(120s)
  var parts = List.filled_by(4, at => shares(at + 1))
  for at in [1, 3] { parts[at] = Braid.load(parts[at].save()) }
  var merged = parts.remove(each(0..4))
  while not parts.is_empty() { merged.merge(parts.remove(each(0..parts.size))) }

  expect merged.total() == 5_100_000 and merged.save() == shares(10).save()
  expect merged.decode(first_keys(20_000)).all_bounds()
    == List.filled_by(20_000, key => exactly(10 * (1 + key % 50)))
}

const thirty = LayerShape { counters: 30, bits: 4 }

fn expect_refused(other: Braid, reason: MergeError) {
  var counted = braid_with(1 << 62, [thirty], 7)
  before = counted.save()
  expect counted.merge(other) fails found and found == reason
  expect counted.total() == 1 << 62 and counted.save() == before
}

test "a merge is refused for the seeds, then the layers, and then the total" {
  count = each(0, 1 << 62)
  expect_refused(braid_with(count, [thirty], 8), :different_seeds)
  expect_refused(braid_with(1 << 62, [thirty], 7), :total_too_large)

  others: List<List<LayerShape>> = [
    [LayerShape { counters: 33, bits: 4 }],
    [LayerShape { counters: 30, bits: 5 }],
    [thirty, tiny],
  ]
  for shapes in others {
    expect_refused(braid_with(count, shapes, 8), :different_seeds)
    expect_refused(braid_with(count, shapes, 7), :different_layers)
  }
}

test "a difference in an upper layer refuses a merge, in either direction" {
  uppers: List<List<LayerShape>> = [
    [],
    [tiny],
    [thirty],
    [LayerShape { counters: 3, bits: 5 }],
    [tiny, tiny],
  ]
  (first, second) = (each(0..uppers.size), each(0..uppers.size))
  var counted = Braid.new([thirty] + uppers[first], 7)
  other = Braid.new([thirty] + uppers[second], 7)
  if first == second {
    counted.merge(other)
  } else {
    expect counted.merge(other) fails :different_layers
  }
}

test "layers are compared after rounding, and the total may reach 2^63 - 1" {
  var counted = braid_with(1 << 62, [thirty], 7)
  counted.merge(braid_with((1 << 62) - 1, [LayerShape { counters: 28, bits: 4 }], 7))
  expect counted.total() == Int.max_value()
}
