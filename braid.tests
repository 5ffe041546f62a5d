import random
import xxh
import ./helpers {
  FewCounters, SmallKey, SmallLayers, exactly, first_keys, shapes_of, state_of, tiny,
}

test "one layer overflows when a counter passes its largest value, and that's never forgotten" {
  var braid = Braid.new([tiny], 0)
  braid.add(1, 15)
  expect not braid.has_overflowed()
  for _ in 0..40 {
    braid.add(1)
    expect braid.has_overflowed()
  }

  expect braid.total() == 55
}

test "a carry that a layer above can hold isn't an overflow" {
  // Each counter below carries at 16, 24, 32 and so on. Their sixth carries make 18 above.
  var braid = Braid.new([tiny, tiny], 0)
  braid.add(1, 55)
  expect not braid.has_overflowed()
  braid.add(1)
  expect braid.has_overflowed()
}

test "an amount is the same as that many single events" (events: List<(u8, u8)>, seed: u64) {
  shapes = [LayerShape { counters: 9, bits: 3 }, LayerShape { counters: 6, bits: 5 }, tiny]
  var at_once = Braid.new(shapes, seed), singly = Braid.new(shapes, seed)
  for (key, amount) in events {
    at_once.add(key, amount)
    for _ in 0..amount { singly.add(key) }
  }

  expect state_of(at_once.stack) == state_of(singly.stack)
}

test "an amount that would take the total past an Int is refused, and counts nothing" {
  var braid = Braid.new(List.filled(each(1, max_layers), LayerShape { counters: 3, bits: 3 }), 0)
  braid.add(1, Int.max_value() - 1)
  before = state_of(braid.stack)
  expect braid.add(2, 2) fails TotalTooLarge {}
  expect state_of(braid.stack) == before
  braid.add(2)
  expect braid.total() == Int.max_value()
}

test "a braid takes the bits of its counters, and eight bytes for each layer" {
  shapes = [LayerShape { counters: 1200, bits: 6 }, LayerShape { counters: 120, bits: 10 }]
  expect Braid.new(shapes, 0).size_in_bytes() == 900 + 150 + 16
}

const roomy = [LayerShape { counters: 300, bits: 4 }, LayerShape { counters: 90, bits: 20 }]

test "counts are recovered through the layers, and an uncounted key gets 0" {
  var braid = Braid.new(roomy, 0)
  braid.add(10)
  braid.add(20, 100_000)
  braid.add(10, 2)
  decoding = braid.decode([30, 20, 10])
  expect decoding.all_bounds() == [exactly(0), exactly(100_000), exactly(3)]
  expect decoding.bounds(10) == exactly(3) and decoding.bounds(40) is none
  expect decoding.is_settled() and not decoding.has_overflowed
}

test "an empty braid decodes with no keys" {
  expect Braid.new(roomy, 0).decode([]).all_bounds() == []
}

test "an overflowed braid is decoded only on request, and its light keys are still exact" {
  var braid = Braid.new(roomy, 0)
  braid.add(1, 5)
  braid.add(2, 1 << 40)
  expect braid.decode([1, 2]) fails :overflowed

  decoding = braid.decode_despite_overflow([1, 2])
  expect decoding.has_overflowed and decoding.bounds(1) == exactly(5)
  expect decoding.bounds(2) is some(heavy) and heavy.lower < 1 << 40 <= heavy.upper
}

test "a key that's listed twice is refused" {
  expect Braid.new(roomy, 0).decode([1, 2, 3, 2]) fails :repeated_key(2)
}

test "a missing key is noticed where the listed ones can't explain the counters" {
  var braid = Braid.new(roomy, 0)
  for key in 0..150 { braid.add(u64(key), 1 + key % 3) }
  missing = each(0..150)
  keys = first_keys(150).filter(key => key != missing)
  expect braid.decode(keys) fails :missing_keys
}

test "a missing key goes unnoticed if a listed key has the same counters" {
  var braid = Braid.new([tiny], 0)
  braid.add(1, 2)
  braid.add(2, 3)
  expect braid.decode([1]).bounds(1) == exactly(5)
}

test "whatever the layers, each round's bounds hold the true counts and are no wider" (
  drawn: SmallLayers,
  events: List<(SmallKey, Count)>,
  seed: u64,
) {
  // The wider counters seldom fill, so each case is also tried with narrow ones.
  widest = each(3, 5, 56)
  var braid = Braid.new(shapes_of(drawn, widest), seed)

  var truth = List.filled(12, 0)
  for (key, amount) in events {
    if truth.sum().checked_add(amount) is none {
      expect braid.add(key, amount) fails TotalTooLarge {}
      continue
    }

    braid.add(key, amount)
    truth[key] += amount
  }

  keys = first_keys(12)
  var decoding = braid.decode_despite_overflow(keys, max_rounds: 0)
  expect decoding.has_overflowed == braid.has_overflowed()
  while not decoding.is_settled() {
    before = decoding.all_bounds()
    decoding.tighten(1)
    for key, now in decoding.all_bounds() {
      expect before[key].lower <= now.lower <= truth[key] <= now.upper <= before[key].upper
    }
  }

  if braid.has_overflowed() {
    expect braid.decode(keys) fails :overflowed
  } else {
    expect braid.decode(keys).all_bounds() == decoding.all_bounds()
  }
}

test "settled bounds don't depend on the list's order, and more rounds don't move them" (
  counters: FewCounters,
  events: List<(SmallKey, u8)>,
  seed: u64,
) {
  var braid = Braid.new(
    [LayerShape { counters, bits: 5 }, LayerShape { counters: 9, bits: each(4, 30) }],
    seed,
  )
  for (key, amount) in events { braid.add(key, amount) }

  keys = first_keys(12)
  var shuffled = copy keys, rng = random.new(seed)
  rng.shuffle(edit shuffled)
  in_order = braid.decode_despite_overflow(keys, Int.max_value())
  var reordered = braid.decode_despite_overflow(shuffled, Int.max_value())
  expect in_order.is_settled() and reordered.is_settled()

  reordered.tighten()
  expect reordered.is_settled()
  for key in keys { expect reordered.bounds(key) == in_order.bounds(key) }
}

test "a round that narrows the last open key doesn't settle a decoding, and the next one does" {
  var braid = Braid.new(roomy, 0)
  braid.add(1, 100)
  var decoding = braid.decode([1], max_rounds: 0)
  expect decoding.bounds(1) == Bounds { lower: 0, upper: 100 } and not decoding.is_settled()
  decoding.tighten(1)
  expect decoding.bounds(1) == exactly(100) and not decoding.is_settled()
  decoding.tighten(1)
  expect decoding.is_settled()
}

test "a nearly full layer settles within the default rounds" {
  var braid = Braid.new([LayerShape { counters: 24_900, bits: 16 }], 0)
  for key in 0..20_400 { braid.add(u64(key), 1 + key % 7) }

  decoding = braid.decode(first_keys(20_400))
  expect decoding.is_settled()
  expect decoding.all_bounds() == List.filled_by(20_400, key => exactly(1 + key % 7))
}

test "every way to decode runs 1,000 rounds unless it's told otherwise" {
  // With this seed and the last key left out, the bounds creep in each round.
  var braid = Braid.new([LayerShape { counters: 9, bits: 30 }], 45)
  for key in 0..8 { braid.add(u64(key), 10_000_000 + key) }
  keys = first_keys(7)
  expected = braid.decode(keys, 1000).all_bounds()
  for rounds in [999, 1001] { expect braid.decode(keys, rounds).all_bounds() != expected }

  var tightened = braid.decode(keys, max_rounds: 0)
  tightened.tighten()
  expect tightened.all_bounds() == expected
  expect braid.decode(keys).all_bounds() == expected
  expect braid.decode_despite_overflow(keys).all_bounds() == expected
}

type Spread = even | one_key | harmonic | a_tenth

fn share(spread: Spread, key: Int, keys: Int, total: Int) -> Int {
  match spread {
    :even => total / keys
    :one_key => if key == 0 { total } else { 0 }
    :harmonic => total / 10 / (key + 1)
    :a_tenth => if key % 10 == 0 { total / (keys / 10) } else { 0 }
  }
}

test "a braid that's sized for its work recovers every count, however they're spread" {
  total = each(5000, 100_000, Int.max_value())
  spread = each(Spread.all)
  counts = List.filled_by(5000, key => share(spread, key, 5000, total))
  var braid = Braid.sized_for(5000, total, 0)
  for key, count in counts { braid.add(u64(key), count) }

  decoding = braid.decode(first_keys(5000))
  expect decoding.all_bounds() == counts.map(count => exactly(count))
}

test "an upper layer with only just enough counters is decoded in full, whatever `max_rounds` is" {
  // About 26,000 counters carry, and the layer above needs over a dozen rounds to recover them.
  shapes = [LayerShape { counters: 30_000, bits: 4 }, LayerShape { counters: 31_900, bits: 20 }]
  var braid = Braid.new(shapes, 0)
  for key in 0..20_000 { braid.add(u64(key), 1000) }

  var decoding = braid.decode(first_keys(20_000), max_rounds: 0)
  decoding.tighten()
  expect decoding.all_bounds() == List.filled(20_000, exactly(1000))
}

test "an upper layer that needs over 30 rounds gets them all" {
  shapes = [LayerShape { counters: 30_000, bits: 4 }, LayerShape { counters: 31_800, bits: 20 }]
  var braid = Braid.new(shapes, 0)
  for key in 0..20_000 { braid.add(u64(key), 1000) }

  decoding = braid.decode(first_keys(20_000))
  expect decoding.all_bounds() == List.filled(20_000, exactly(1000))
}

test "a braid never overflows within the total that it's sized for" (
  keys: u16,
  events: List<(u64, Count)>,
) {
  kept = events.map(((key, amount)) => (key, amount / events.size))
  var braid = Braid.sized_for(keys, kept.sum(event => event.1), 0)
  for (key, amount) in kept { braid.add(key, amount) }
  expect not braid.has_overflowed()
}

// These come from another SipHash-2-4, which is Rust's `SipHasher::new_with_keys(seed, 0)`.
expect Braid.new([tiny], 0).key_of("") == 0x1e92_4b9d_7377_00d7
expect Braid.new([tiny], 7).key_of("/home") == 0x6bb5_6652_18f5_5730

expect Braid.new([tiny], 0x0123_4567_89ab_cdef).key_of("/news/today.html?page=2")
  == 0x150b_2f3f_0380_aae2

test "braids with one seed agree on a name's key, whatever their layers or counts" {
  home = Braid.sized_for(10, 1000, seed: 7).key_of("/home")
  var large = Braid.sized_for(100_000, 1_000_000, seed: 7)
  expect large.key_of("/home") == home
  large.add(home, each(3, Int.max_value()))
  expect large.key_of("/home") == home
  expect Braid.sized_for(10, 1000, seed: each(8, 7 + (1 << 63))).key_of("/home") != home
}

test "empty, zero and very long names have different keys" {
  long = List.filled(1_000_000, u8('a'))
  var ends_in_b = copy long
  ends_in_b[999_999] = 'b'
  names: List<List<u8>> = [[], [0], [0, 0], long, ends_in_b]
  braid = Braid.new([tiny], seed: 7)
  expect Set.of(names.map(name => braid.key_of(name))).size == 5
}

test "a name that's listed twice is refused by its key" {
  var views = Braid.sized_for(keys: 1000, total: 1_000_000, seed: 7)
  for _ in 0..2 { views.add(views.key_of("/home")) }
  keys = ["/home", "/news", "/home"].map(page => views.key_of(page))
  expect views.decode(keys) fails :repeated_key(key) and key == views.key_of("/home")
}

test "the failure for a repeated name holds its key, and its message doesn't show it" {
  var views = Braid.sized_for(keys: 1000, total: 1_000_000, seed: 7)
  views.add(views.key_of("/home"), 2)
  keys = ["/home", "/news", "/home"].map(page => views.key_of(page))
  refusal = DecodeError.repeated_key(7_761_222_035_635_001_136)
  expect views.decode(keys) fails found and found == refusal
  expect views.decode_despite_overflow(keys) fails found and found == refusal
  expect "{refusal}" == "a key is listed twice"
}

test "a made-up name doesn't spoil the counts" {
  var views = Braid.sized_for(keys: 1000, total: 1_000_000, seed: u64(each(1..=20)))
  keys = ["/news/today.html", "/home", "/00495902XRKkPJH"].map(page => views.key_of(page))
  for position, count in [500, 2, 1] { views.add(keys[position], count) }
  expect views.decode(keys).all_bounds() == [exactly(500), exactly(2), exactly(1)]
}

// XXH64 multiplies a word by a constant, which takes this step to bit 32, and then rotates that to
// the top bit. So one step up or down is undone by flipping the top bit of the word 32 bytes later.
const xxh64_step: u64 = 0x168d_4baf_0000_0000

// A name, and two others that are made from it with no knowledge of any seed.
fn with_forgeries(word: u64, rest: [u8]) -> List<List<u8>> {
  [(word, 0), (word +% xxh64_step, 0x80), (word -% xxh64_step, 0x80)].map(((first, top)) => {
    var name = concat([first.le_bytes(), [u8(0); 56], rest])
    name[39] = u8(top)
    name
  })
}

test "names that are made to collide under any seed of a fast hash are counted apart" (
  word: u64,
  rest: List<u8>,
  seed: u64,
) {
  names = with_forgeries(word, rest)
  expect Set.of(names.map(name => xxh.xxh64(name, seed))).size == 2

  var views = Braid.sized_for(keys: 1000, total: 1_000_000, seed: seed)
  keys = names.map(name => views.key_of(name))
  for position, count in [500, 2, 1] { views.add(keys[position], count) }
  expect views.decode(keys).all_bounds() == [exactly(500), exactly(2), exactly(1)]
}

test "every bit of the seed changes a name's key, and how it differs from another's" (
  name: List<u8>,
  other: List<u8>,
  seed: u64,
) {
  first = Braid.new([tiny], seed)
  for bit in 0..64 {
    second = Braid.new([tiny], seed ^ (u64(1) << bit))
    expect first.key_of(name) != second.key_of(name)
    if other != name {
      expect first.key_of(name) ^ first.key_of(other) != second.key_of(name) ^ second.key_of(other)
      expect first.key_of(name) -% first.key_of(other)
        != second.key_of(name) -% second.key_of(other)
    }
  }
}

test "changing any byte of a name, or adding one, changes its key" (
  name: List<u8>,
  byte: u8,
  seed: u64,
) {
  braid = Braid.new([tiny], seed)
  expect braid.key_of(name + [byte]) != braid.key_of(name)
  for at, was in name {
    var changed = copy name
    changed[at] = byte
    expect (braid.key_of(changed) == braid.key_of(name)) == (byte == was)
  }
}

test "another seed separates keys that shared all their counters" {
  outcomes = List.filled_by(40, seed => {
    var braid = Braid.new([LayerShape { counters: 6, bits: 8 }], u64(seed))
    braid.add(1, 2)
    braid.add(2, 3)
    "{braid.decode([1, 2]).all_bounds()}"
  })

  expect Set.of(outcomes) == Set.of(["[2, 3]", "[0 to 5, 0 to 5]"])
}

fn wirings_of(upper: Stack) -> List<wirings.Wiring> {
  [upper.layer.wiring] + if upper.above is some(above) { wirings_of(above) } else { [] }
}

test "a sized braid's seed decides which counters a key has in every layer" {
  first = Braid.sized_for(100_000, 1 << 40, seed: each(0, 1))
  second = Braid.sized_for(100_000, 1 << 40, seed: each(2, 1 << 63))
  expect wirings_of(first.stack).size > 1
  for level, wiring in wirings_of(first.stack) {
    expect wiring.counters_of(1) != wirings_of(second.stack)[level].counters_of(1)
  }
}

test "a decoding isn't changed by later counting" {
  var braid = Braid.new(roomy, 0)
  braid.add(1, 100)
  var earlier = braid.decode([1], max_rounds: 0)
  braid.add(1, 100)
  earlier.tighten()
  expect earlier.bounds(1) == exactly(100) and braid.decode([1]).bounds(1) == exactly(200)
}

expect "{DecodeError.overflowed}" == "the braid's top layer overflowed"
expect "{DecodeError.repeated_key(7)}" == "a key is listed twice"
expect "{DecodeError.missing_keys}" == "a key that was counted isn't in the list"
expect "{TotalTooLarge {}}" == "a braid can't count more than 2^63 - 1 in all"

test "a merged or loaded braid has a backlog while it's within its safe total" {
  var braid = Braid.new([LayerShape { counters: 30_000, bits: 8 }], 7)
  var other = copy braid
  other.add(1, 255)
  braid.merge(other)
  expect braid.backlog?.allowance == 0 and Braid.load(braid.save()).backlog?.allowance == 0
  braid.merge(other)
  expect braid.backlog is none and Braid.load(braid.save()).backlog is none
}

const messages: List<Text> = [
  "a braid can't count more than 2^63 - 1 in all",
  "the braid's top layer overflowed",
  "the bytes aren't a saved braid",
  "the braid was saved in a version that this release doesn't know",
  "the saved braid is damaged",
  "the braids have different seeds",
  "the braids have different layers",
  "the braids have counted more than 2^63 - 1 between them",
  "a key is listed twice",
  "a key that was counted isn't in the list",
]

test "whatever a failure holds, its message is a fixed sentence, and so shows no seed or key" (
  adding: TotalTooLarge,
  asking: CeilingError,
  loading: LoadError,
  merging: MergeError,
  decoding: DecodeError,
) {
  for message in ["{adding}", "{asking}", "{loading}", "{merging}", "{decoding}"] {
    expect messages.has(message)
  }
}
