part of positions

// Whether the mask is some number of low bits.
spec fn Positions.has_low_mask(self) -> Bool { @position_mask & (@position_mask +% 1) == 0 }

// Whether a slot is in use, and has this hash's tag.
spec fn Positions.has_tag(self, slot: u32, hash: u64) -> Bool {
  slot & ~@position_mask == @tag_for(hash) and slot & @position_mask > 0
}

// Whether a search for the key would stop at this slot.
spec fn Positions.leads_to(self, slot: u32, keys: [u64], key: u64, hash: u64) -> Bool {
  @has_tag(slot, hash) and keys.get((slot & @position_mask) - 1) == key
}

spec fn Positions.slots_are_below(self, limit: Int) -> Bool {
  @has_low_mask() and every bucket in @buckets {
    every slot in bucket { slot & @position_mask <= limit }
  }
}

// A key only goes in the Map if a repeat of it would have to go there too.
spec fn Positions.can_find(self, keys: [u64], key: u64, done: Int) -> Bool {
  hash = @hash(key)
  bucket = @buckets[@bucket_for(hash)]
  (any slot in bucket { @leads_to(slot, keys, key, hash) })
    or (@others.has(key) and (done >= @position_mask or every slot in bucket { slot != 0 }))
}

spec fn Positions.are_for_first(self, keys: [u64], done: Int) -> Bool {
  0 <= done <= keys.size
    and @slots_are_below(done)
    and (every key, position in @others { position < done and keys[position] == key })
    and every position in 0..done { @can_find(keys, keys[position], done) }
}

// Whether `after` differs only in having this position in a slot that was free.
spec fn Positions.has_filled(
  self,
  after: Positions,
  bucket: Int,
  lane: Int,
  position: Int,
  hash: u64,
) -> Bool {
  0 <= bucket < @buckets.size
    and 0 <= lane < bucket_size
    and after.buckets.size == @buckets.size
    and after.seed == @seed
    and after.position_mask == @position_mask
    and identical(after.others, @others)
    and @buckets[bucket][lane] == 0
    and @has_tag(after.buckets[bucket][lane], hash)
    and after.buckets[bucket][lane] & @position_mask == position + 1
    and every b in 0..@buckets.size {
      every k in 0..bucket_size {
        (b == bucket and k == lane) or after.buckets[b][k] == @buckets[b][k]
      }
    }
}

proof fn filling_keeps_keys(
  before: Positions,
  after: Positions,
  keys: [u64],
  done: Int,
  lane: Int,
) {
  require 0 <= done < keys.size, before.are_for_first(keys, done)

  spec hash = before.hash(keys[done])

  require before.has_filled(after, before.bucket_for(hash), lane, done, hash)

  claim after.are_for_first(keys, done + 1)

  prove after.leads_to(after.buckets[after.bucket_for(hash)][lane], keys, keys[done], hash)
  prove every position in 0..done { after.can_find(keys, keys[position], done + 1) } by {
    other = before.hash(keys[position])
    prove before.can_find(keys, keys[position], done)
    prove every k in 0..bucket_size {
      if before.leads_to(before.buckets[before.bucket_for(other)][k], keys, keys[position], other) {
        after.leads_to(after.buckets[after.bucket_for(other)][k], keys, keys[position], other)
      }
    }
  }
}
