// Turns names into keys, through public calls alone.

import xxh
import ./braid { Braid, DecodeError }
import ./helpers { exactly, tiny }

// These come from another SipHash-2-4, which is Rust's `SipHasher::new_with_keys(seed, 0)`.
expect Braid.new([tiny], 0).key_of("") == 0x1e92_4b9d_7377_00d7
expect Braid.new([tiny], 7).key_of("/home") == 0x6bb5_6652_18f5_5730

expect Braid.new([tiny], 0x0123_4567_89ab_cdef).key_of("/news/today.html?page=2")
  == 0x150b_2f3f_0380_aae2

test "braids with one seed agree on a name's key, whatever their layers or counts" {
  home = Braid.sized_for(10, 1000, seed: 7).key_of("/home")
  var large = Braid.sized_for(100_000, 1_000_000, seed: 7)
  expect large.key_of("/home") == home
  large.add(home, each(3, Int.max_value()))
  expect large.key_of("/home") == home
  expect Braid.sized_for(10, 1000, seed: each(8, 7 + (1 << 63))).key_of("/home") != home
}

test "empty, zero and very long names have different keys" {
  long = List.filled(1_000_000, u8('a'))
  var ends_in_b = copy long
  ends_in_b[999_999] = 'b'
  names: List<List<u8>> = [[], [0], [0, 0], long, ends_in_b]
  braid = Braid.new([tiny], seed: 7)
  expect Set.of(names.map(name => braid.key_of(name))).size == 5
}

test "the failure for a repeated name holds its key, and its message doesn't show it" {
  var views = Braid.sized_for(keys: 1000, total: 1_000_000, seed: 7)
  views.add(views.key_of("/home"), 2)
  keys = ["/home", "/news", "/home"].map(page => views.key_of(page))
  refusal = DecodeError.repeated_key(7_761_222_035_635_001_136)
  expect views.decode(keys) fails found and found == refusal
  expect views.decode_despite_overflow(keys) fails found and found == refusal
  expect "{refusal}" == "{DecodeError.repeated_key(7)}"
}

test "a made-up name doesn't spoil the counts" {
  var views = Braid.sized_for(keys: 1000, total: 1_000_000, seed: u64(each(1..=20)))
  keys = ["/news/today.html", "/home", "/00495902XRKkPJH"].map(page => views.key_of(page))
  for position, count in [500, 2, 1] { views.add(keys[position], count) }
  expect views.decode(keys).all_bounds() == [exactly(500), exactly(2), exactly(1)]
}

// XXH64 multiplies a word by a constant, which takes this step to bit 32, and then rotates that to
// the top bit. So one step up or down is undone by flipping the top bit of the word 32 bytes later.
const xxh64_step: u64 = 0x168d_4baf_0000_0000

// A name, and two others that are made from it with no knowledge of any seed.
fn with_forgeries(word: u64, rest: [u8]) -> List<List<u8>> {
  [(word, 0), (word +% xxh64_step, 0x80), (word -% xxh64_step, 0x80)].map(((first, top)) => {
    var name = concat([first.le_bytes(), [u8(0); 56], rest])
    name[39] = u8(top)
    name
  })
}

test "names that are made to collide under any seed of a fast hash are counted apart" (
  word: u64,
  rest: List<u8>,
  seed: u64,
) {
  names = with_forgeries(word, rest)
  expect Set.of(names.map(name => xxh.xxh64(name, seed))).size == 2

  var views = Braid.sized_for(keys: 1000, total: 1_000_000, seed: seed)
  keys = names.map(name => views.key_of(name))
  for position, count in [500, 2, 1] { views.add(keys[position], count) }
  expect views.decode(keys).all_bounds() == [exactly(500), exactly(2), exactly(1)]
}

test "every bit of the seed changes a name's key, and how it differs from another's" (
  name: List<u8>,
  other: List<u8>,
  seed: u64,
) {
  first = Braid.new([tiny], seed)
  for bit in 0..64 {
    second = Braid.new([tiny], seed ^ (u64(1) << bit))
    expect first.key_of(name) != second.key_of(name)
    if other != name {
      expect first.key_of(name) ^ first.key_of(other) != second.key_of(name) ^ second.key_of(other)
      expect first.key_of(name) -% first.key_of(other)
        != second.key_of(name) -% second.key_of(other)
    }
  }
}

test "changing any byte of a name, or adding one, changes its key" (
  name: List<u8>,
  byte: u8,
  seed: u64,
) {
  braid = Braid.new([tiny], seed)
  expect braid.key_of(name + [byte]) != braid.key_of(name)
  for at, was in name {
    var changed = copy name
    changed[at] = byte
    expect (braid.key_of(changed) == braid.key_of(name)) == (byte == was)
  }
}
