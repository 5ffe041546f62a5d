fn expect_like_a_map(keys: [u64], unlisted: [u64], seed: u64 = 0) {
  var model = Map<u64, Int>()
  for position, key in keys {
    if model.put(key, position) is not none {
      expect Positions.of(keys, seed) fails Repeated { key: found } and found == key
      return
    }
  }

  positions = Positions.of(keys, seed)
  for key in keys + unlisted { expect positions.find(keys, key) == model.get(key) }
}

test "positions are a Map's, and the first repeat is the one reported" (
  keys: List<u64>,
  unlisted: List<u64>,
  seed: u64,
) {
  expect_like_a_map(keys, unlisted, seed)
  expect_like_a_map(Set.of(keys).keys(), unlisted, seed)
}

test "the last key is found on both sides of a power of two" {
  size = each(0, 1, 2, 1023, 1024, 1025)
  expect_like_a_map(List.filled_by(size, i => u64(i)), List.filled_by(500, i => u64(size + i)))
}

test "keys that were chosen to share a bucket are found, and so is a repeat among them" {
  crowd = List.filled_by(4000, i => u64(i)).filter(key => splitmix.mix(key) >> 60 == 0)[..100]
  expect Positions.of(crowd, seed: 0).others.size == crowd.size - bucket_size
  expect Positions.of(crowd, seed: 1 << 40).others.size < 5
  expect_like_a_map(crowd[..90], crowd[90..])
  expect_like_a_map(crowd + [crowd[each(0, 15, 16, 99)]], [])
}

test "a key with a listed key's bucket and tag isn't taken for it" {
  keys: List<u64> = [1, 2, 3]
  positions = Positions.of(keys, seed: 0)
  expect positions.find_in_bucket(keys, 4, splitmix.mix(2)) is none
}
