// Compares the package with the plain braid, through public calls alone.

import random
import ./braid { Braid, DecodeError, Event, LayerShape }
import ./helpers { SmallKey, SmallLayers, first_keys, shapes_of }
import ./plain { PlainBraid, PlainError }

// Both kinds of braid, which get the same events.
type Twins { fast: Braid, plain: PlainBraid, accepted: List<Event> = [] }

fn Twins.new(shapes: [LayerShape], seed: u64) -> Twins {
  Twins { fast: Braid.new(shapes, seed), plain: PlainBraid.new(shapes, seed) }
}

fn Twins.add(edit self, key: u64, amount: Int) {
  if @plain.total().checked_add(amount) is none {
    expect @fast.add(key, amount) fails
  } else {
    @fast.add(key, amount)
    @plain.add(key, amount)
    @accepted.push(Event { key, amount })
  }

  expect @fast.total() == @plain.total() and @fast.has_overflowed() == @plain.has_overflowed()
}

// Bounds can creep for very many rounds if a key is missing.
const most_rounds = 40

fn Twins.expect_same_decoding(self, keys: [u64]) {
  var plain = @plain.start_decoding(keys) catch e {
    match e {
      :repeated_key(key) =>
        expect @fast.decode_despite_overflow(keys, 0) fails :repeated_key(found) and found == key
      :missing_keys => expect @fast.decode_despite_overflow(keys, 0) fails :missing_keys
    }

    return
  }

  var fast = @fast.decode_despite_overflow(keys, max_rounds: 0)
  for _ in 0..most_rounds {
    expect fast.all_bounds() == plain.bounds and fast.is_settled() == plain.is_settled
    if plain.is_settled { break }

    plain.run_round() catch _ {
      expect fast.tighten(1) fails :missing_keys
      expect fast.all_bounds() == plain.bounds and not fast.is_settled()
      expect @fast.decode_despite_overflow(keys) fails :missing_keys
      return
    }

    fast.tighten(1)
  }

  at_once = @fast.decode_despite_overflow(keys, most_rounds)
  for position, key in keys { expect at_once.bounds(key) == plain.bounds[position] }
}

test "tiny braids agree, whether the list is complete, short of keys or has repeats" (
  drawn: SmallLayers,
  events: List<(SmallKey, braid.Count)>,
  listed: List<SmallKey>,
  seed: u64,
) {
  widest = each(4, 56)
  var twins = Twins.new(shapes_of(drawn, widest), seed)

  for (key, amount) in events { twins.add(key, amount) }
  twins.expect_same_decoding(first_keys(12))
  twins.expect_same_decoding(listed.map(key => u64(key)))
  twins.expect_same_decoding(Set.of(listed).map(key => u64(key)))
}

// The early keys get most of the events, and each amount is below `limit`.
fn Twins.add_skewed(edit self, keys: [u64], events: Int, limit: Int, edit rng: random.Rng) {
  for _ in 0..events {
    @add(keys[rng.below(min(2 << rng.below(12), keys.size))], rng.below(limit))
  }
}

test "braids of many keys agree, with sums on both sides of 32 bits, crowded or not" {
  limit = each(3, 1500, 1 << 28, 1 << 50)
  counters = each(600, 1200)
  bits = min(limit.bit_width() + 3, 56)
  var twins = Twins.new([LayerShape { counters, bits }, LayerShape { counters: 900, bits: 20 }], 7)
  var rng = random.new(limit)
  keys = List.filled_by(800, _ => rng.next())
  twins.add_skewed(keys, 4000, limit, edit rng)
  twins.expect_same_decoding(keys)
  twins.expect_same_decoding(keys[..keys.size - 5])
}

// This is just large enough to have a backlog.
fn large_layer(bits: braid.Bits) -> LayerShape { LayerShape { counters: 132_000 / bits, bits } }

test "braids with a backlog agree, whenever they're decoded" {
  set_time_limit(120s)
  (bits, limit) = each((6, 2), (10, 3), (13, 1500), (21, 1 << 23), (56, 1 << 50))
  var twins = Twins.new([large_layer(bits), LayerShape { counters: 900, bits: 30 }], 7)
  var rng = random.new(bits)
  keys = List.filled_by(300, key => if key == 0 { 0 } else { rng.next() })
  for events in [100, 4000] {
    twins.add_skewed(keys, events, limit, edit rng)
    twins.expect_same_decoding(keys)
  }
}

test "generated braids with a backlog agree, across the end of their safe total" (
  bits: braid.Bits,
  top: braid.Bits,
  amount_bits: braid.Bits,
  seed: u64,
) {
  // Wide counters keep the plain braid short.
  shapes = [large_layer(max(bits, 24)), LayerShape { counters: 30, bits: top }]
  var twins = Twins.new(shapes, seed), rng = random.new(seed)
  keys = List.filled_by(200, _ => rng.next())
  twins.add_skewed(keys, 1000, 1 << amount_bits, edit rng)
  twins.expect_same_decoding(keys[..keys.size - rng.below(2)])
}

test "a braid with a backlog reports an overflow at the very event that causes it" {
  shapes = [large_layer(10), LayerShape { counters: 3, bits: 7 }]
  var twins = Twins.new(shapes[..each(1, 2)], 7), rng = random.new(1)
  key_count = each(1, 300)
  keys = first_keys(key_count)
  while not twins.plain.has_overflowed() { twins.add_skewed(keys, 100, 6, edit rng) }
  twins.expect_same_decoding(keys)
}

test "a braid with a backlog refuses too large a total, and loses nothing" {
  var twins = Twins.new([large_layer(56), LayerShape { counters: 30, bits: each(3, 56) }], 7)
  for amount in [5, Int.max_value(), Int.max_value() - 6, 2, 1, 0] {
    twins.add(u64(amount), amount)
  }

  twins.expect_same_decoding([5, u64(Int.max_value() - 6), 1])
}

type Loaded = neither | mine | other | both

// Counts these events in another braid, and merges that in, perhaps after saving and loading either
// braid. The plain braid just counts them.
fn Twins.merge_in(edit self, shapes: [LayerShape], seed: u64, events: [Event], loaded: Loaded) {
  var part = Twins.new(shapes, seed)
  for event in events { part.add(event.key, event.amount) }
  if loaded is :mine | :both { @fast = Braid.load(@fast.save()) }
  if loaded is :other | :both { part.fast = Braid.load(part.fast.save()) }

  if @plain.total().checked_add(part.plain.total()) is none {
    expect @fast.merge(part.fast) fails :total_too_large
  } else {
    @fast.merge(part.fast)
    for event in part.accepted { @plain.add(event.key, event.amount) }
    @accepted.append(part.accepted)
  }

  expect @fast.total() == @plain.total() and @fast.has_overflowed() == @plain.has_overflowed()
}

test "tiny braids agree, however their events are split, saved, loaded and merged" (
  drawn: SmallLayers,
  parts: List<(Loaded?, List<(SmallKey, braid.Count)>)>,
  listed: List<SmallKey>,
  seed: u64,
) {
  (widest, limit) = each((4, 10), (7, 1000), (56, Int.max_value()))
  shapes = shapes_of(drawn, widest)
  var twins = Twins.new(shapes, seed)
  for (merge, counted) in parts {
    events = counted.map(((key, amount)) => Event { key, amount: amount % limit })
    if merge is some(loaded) {
      twins.merge_in(shapes, seed, events, loaded)
    } else {
      for event in events { twins.add(event.key, event.amount) }
    }
  }

  expect twins.fast.save() == twins.plain.save()
  twins.expect_same_decoding(first_keys(12))
  twins.expect_same_decoding(Set.of(listed).map(key => u64(key)))
}

test "braids with a backlog agree when they're loaded and merged, within their safe total and past it" {
  set_time_limit(120s)
  (bits, limit) = each((10, 3), (13, 1500), (56, 1 << 50))
  shapes = [large_layer(bits), LayerShape { counters: 90, bits: each(5, 30) }]
  var twins = Twins.new(shapes, 7), rng = random.new(bits)
  keys = List.filled_by(300, _ => rng.next())
  for (size, loaded) in [(100, Loaded.neither), (300, :mine), (700, :other), (2000, :both)] {
    twins.add_skewed(keys, size, limit, edit rng)
    events = List.filled_by(size, _ => Event {
      key: keys[rng.below(rng.below(keys.size) + 1)],
      amount: rng.below(limit),
    })

    twins.merge_in(shapes, 7, events, loaded)
  }

  twins.add_skewed(keys, 500, limit, edit rng)
  expect twins.fast.save() == twins.plain.save()
  twins.expect_same_decoding(keys)
}

fn Twins.expect_same_ceilings(edit self, keys: [u64]) {
  var counts = Map<u64, Int>()
  for event in @accepted { counts.get_or_insert(event.key, 0) += event.amount }

  for position, ceiling in @plain.ceilings(keys) {
    key = keys[position]
    if @plain.has_overflowed() {
      expect @fast.ceiling(key) fails :overflowed
    } else {
      expect @fast.ceiling(key) == ceiling
    }

    expect @fast.ceiling_despite_overflow(key) == ceiling
    limits = @plain.ceiling_limits(key)
    expect (counts.get(key) else 0) <= limits.lower <= ceiling <= limits.upper
  }
}

test "tiny braids agree on ceilings between any events, loads and merges" (
  drawn: SmallLayers,
  steps: List<(Loaded?, SmallKey, braid.Count)>,
  seed: u64,
) {
  (widest, limit) = each((4, 10), (7, 100), (56, Int.max_value()))
  shapes = shapes_of(drawn, widest)
  keys = first_keys(14)
  var twins = Twins.new(shapes, seed)
  for (merge, key, amount) in steps {
    if merge is some(loaded) {
      twins.merge_in(shapes, seed, [Event { key, amount: amount % limit }], loaded)
    } else {
      twins.add(key, amount % limit)
    }

    twins.expect_same_ceilings(keys)
  }

  expect twins.fast.save() == twins.plain.save()
  twins.expect_same_decoding(keys)
}

test "braids with a backlog agree on ceilings, whatever is waiting, and asking changes nothing" {
  set_time_limit(120s)
  (bits, limit) = each((6, 3), (13, 1500), (21, 1500), (56, 1 << 50))
  shapes = [large_layer(bits), LayerShape { counters: 90, bits: 5 }, large_layer(30)]
  var twins = Twins.new(shapes[..each(1, 2, 3)], 7), rng = random.new(bits)
  keys = List.filled_by(300, key => if key == 0 { 0 } else { rng.next() })
  for events in [1, 100, 0, 2000, 255, 256, 2000] {
    twins.add_skewed(keys[..250], events, limit, edit rng)
    twins.expect_same_ceilings(keys)
  }

  twins.add_skewed(keys, 100, limit, edit rng)
  expect twins.fast.save() == twins.plain.save()
  twins.expect_same_decoding(keys)
}
