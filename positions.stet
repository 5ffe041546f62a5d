// Finds a key's position in a list. It takes about 6 bytes a key, since the list itself has the
// keys.
//
// A key has one bucket of 16 slots, which are all compared at once. The one key in 200 whose bucket
// is full goes in a Map. Keys that an attacker has chosen to share a bucket just go there too.

import masks
import splitmix
import ./events { has_no_repeats }

const bucket_size = 16
const keys_per_bucket = 10

// How far ahead in the list a key's bucket is asked for.
const lookahead = 32

// A slot has 0, or one more than a position in its low bits and some of the key's hash in the rest.
type Bucket = [u32; bucket_size]

pub type Positions { buckets: List<Bucket>, position_mask: u32, others: Map<u64, Size> }

// This is the first key in the list that's the same as an earlier one.
pub data Repeated { key: u64 }

pub simd fn Positions.of(keys: [u64]) -> Positions fails Repeated {
  tested claim succeeds == has_no_repeats(keys)

  var positions = Positions {
    buckets: List.filled(keys.size / keys_per_bucket + 1, [u32(0); bucket_size]),
    position_mask: u32((1 << min(keys.size.bit_width(), 32)) - 1),
    others: Map(),
  }

  for position, key in keys {
    positions.prefetch(keys, position + lookahead)
    hash = splitmix.mix(key)
    if positions.find_in_bucket(keys, key, hash) is not none { fail Repeated { key } }
    if not positions.put_in_bucket(position, hash) { positions.put_in_others(key, position) }
  }

  positions
}

// `keys` is the list that these positions were made from.
pub inline fn Positions.find(self, keys: [u64], key: u64) -> Size? {
  position = @find_in_bucket(keys, key, splitmix.mix(key)) else return @find_in_others(key)

  // Callers often go through the list in order.
  @prefetch(keys, position + lookahead)
  position
}

inline fn Positions.find_in_bucket(self, keys: [u64], key: u64, hash: u64) -> Size? {
  (bucket, tag, mask) = (@bucket_for(hash), @tag_for(hash), @position_mask)
  var matches = u64(masks.bitmask_x16(slot => (@buckets[bucket][slot] ^ tag) -% 1 < mask))
  while matches != 0 {
    position = Int(@buckets[bucket][masks.first_set_bit(matches)] & mask) - 1
    if keys[position] == key { return position }
    matches = masks.clear_first_set_bit(matches)
  }

  none
}

// Returns false if the bucket is full, or the position is too large for a slot.
inline fn Positions.put_in_bucket(edit self, position: Size, hash: u64) -> Bool {
  bucket = @bucket_for(hash)
  free = masks.bitmask_x16(slot => @buckets[bucket][slot] == 0)
  if free == 0 or position >= @position_mask { return false }

  @buckets[bucket][free.trailing_zeros()] = @tag_for(hash) | u32(position + 1)
  true
}

fn Positions.find_in_others(self, key: u64) -> Size? { @others.get(key) }

fn Positions.put_in_others(edit self, key: u64, position: Size) fails Repeated {
  if @others.put(key, position) is not none { fail Repeated { key } }
}

inline fn Positions.prefetch(self, keys: [u64], position: Int) {
  if keys.get(position) is some(key) { @buckets.prefetch(@bucket_for(splitmix.mix(key))) }
}

inline fn Positions.bucket_for(self, hash: u64) -> Int { Int(hash.mul_high(u64(@buckets.size))) }
inline fn Positions.tag_for(self, hash: u64) -> u32 { u32.wrap(hash) & ~@position_mask }
