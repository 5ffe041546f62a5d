// Finds a key's position in a list. It takes about 6 bytes a key, since the list itself has the
// keys.
//
// A key has one bucket of 16 slots, which are all compared at once. The one key in 200 whose bucket
// is full goes in a Map, which takes far more room. The seed keeps others from choosing such keys.

must only panic explicitly

part proofs/positions

import masks
import splitmix
import ./events { has_no_repeats }

const bucket_size = 16
const keys_per_bucket = 10

// How far ahead in the list a key's bucket is asked for.
const lookahead = 32

// A slot has 0, or one more than a position in its low bits and some of the key's hash in the rest.
type Bucket = [u32; bucket_size]

pub type Positions { seed: u64, buckets: List<Bucket>, position_mask: u32, others: Map<u64, Size> }
  where buckets.size > 0

// Whether these are the positions of just these keys.
pub spec fn Positions.are_for(self, keys: [u64]) -> Bool {
  opaque

  has_no_repeats(keys) and @are_for_first(keys, keys.size)
}

// This is the first key in the list that's the same as an earlier one.
pub data Repeated { key: u64 }

pub simd fn Positions.of(keys: [u64], seed: u64) -> Positions fails Repeated {
  claim succeeds == has_no_repeats(keys)
  claim if succeeds { result.are_for(keys) }
  claim if fails Repeated { key } {
    any at, listed in keys {
      listed == key and keys[..at].has(key) and has_no_repeats(keys[..at])
    }
  }

  var positions = Positions {
    seed,
    buckets: List.filled(keys.size / keys_per_bucket + 1, [u32(0); bucket_size]),
    position_mask: u32((1 << min(keys.size.bit_width(), 32)) - 1),
    others: Map(),
  }

  for position, key in keys {
    invariant has_no_repeats(keys[..position]) and positions.are_for_first(keys, position)

    positions.prefetch(keys, position + lookahead)
    positions.put(keys, position, key)
  }

  positions
}

inline fn Positions.put(edit self, keys: [u64], position: Size, key: u64) fails Repeated {
  proved require @are_for_first(keys, position) and keys.get(position) == key
  claim fails == keys[..position].has(key)
  claim if fails Repeated { key: repeat } {
    repeat == key
  } else {
    @are_for_first(keys, position + 1)
  }

  hash = @hash(key)
  prove if keys[..position].has(key) { @can_find(keys, key, position) }
  if @find_in_bucket(keys, key, hash) is not none { fail Repeated { key } }
  if @put_in_bucket(position, hash) {
    prove not @others.has(key)
    prove every lane in 0..bucket_size {
      if (old self).has_filled(self, @bucket_for(hash), lane, position, hash) {
        @are_for_first(keys, position + 1)
      }
    } by {
      filling_keeps_keys(old self, self, keys, position, lane)
    }
  } else {
    @put_in_others(key, position)
  }
}

// `keys` is the list that these positions were made from.
pub inline fn Positions.find(self, keys: [u64], key: u64) -> Size? {
  proved require @are_for(keys)
  claim if result is some(found) {
    found < keys.size and keys[found] == key
  } else {
    not keys.has(key)
  }

  position = @find_in_bucket(keys, key, @hash(key)) else return @find_in_others(key)

  // Callers often go through the list in order.
  @prefetch(keys, position + lookahead)
  position
}

inline fn Positions.find_in_bucket(self, keys: [u64], key: u64, hash: u64) -> Size? {
  proved require @slots_are_below(keys.size)
  claim if result is some(found) {
    found < keys.size
      and keys[found] == key
      and any slot in @buckets[@bucket_for(hash)] { slot & @position_mask == found + 1 }
  } else {
    every slot in @buckets[@bucket_for(hash)] { not @leads_to(slot, keys, key, hash) }
  }

  (bucket, tag, mask) = (@bucket_for(hash), @tag_for(hash), @position_mask)
  var matches = u64(masks.bitmask_x16(slot => (@buckets[bucket][slot] ^ tag) -% 1 < mask))
  while matches != 0 {
    invariant every k in 0..64 {
      if has_bit(matches, k) { k < bucket_size and @has_tag(@buckets[bucket][k], hash) }
    }

    invariant every k in 0..bucket_size {
      if @leads_to(@buckets[bucket][k], keys, key, hash) { has_bit(matches, k) }
    }

    position = Int(@buckets[bucket][masks.first_set_bit(matches)] & mask) - 1
    if keys[position] == key { return position }
    matches = masks.clear_first_set_bit(matches)
  }

  none
}

// Returns false if the bucket is full, or the position is too large for a slot.
inline fn Positions.put_in_bucket(edit self, position: Size, hash: u64) -> Bool {
  spec home = (old self).bucket_for(hash)
  spec slots = (old @buckets)[home]
  proved require @has_low_mask()
  claim if result {
    any lane in 0..bucket_size { (old self).has_filled(self, home, lane, position, hash) }
  } else {
    identical(self, old self) and (position >= @position_mask or every slot in slots { slot != 0 })
  }

  bucket = @bucket_for(hash)
  free = masks.bitmask_x16(slot => @buckets[bucket][slot] == 0)
  if free == 0 or position >= @position_mask { return false }

  @buckets[bucket][free.trailing_zeros()] = @tag_for(hash) | u32(position + 1)
  true
}

fn Positions.find_in_others(self, key: u64) -> Size? { @others.get(key) }

fn Positions.put_in_others(edit self, key: u64, position: Size) fails Repeated {
  if @others.put(key, position) is not none { fail Repeated { key } }
}

inline fn Positions.prefetch(self, keys: [u64], position: Int) {
  if keys.get(position) is some(key) { @buckets.prefetch(@bucket_for(@hash(key))) }
}

inline fn Positions.hash(self, key: u64) -> u64 { splitmix.mix(key ^ @seed) }

inline fn Positions.bucket_for(self, hash: u64) -> Int {
  claim 0 <= result < @buckets.size

  Int(hash.mul_high(u64(@buckets.size)))
}

inline fn Positions.tag_for(self, hash: u64) -> u32 { u32.wrap(hash) & ~@position_mask }
