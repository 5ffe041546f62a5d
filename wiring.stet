// Which counters a key has. A layer has three equal strands, and each key has a counter in each.

must only panic explicitly

part proofs/wiring

import splitmix
import ./bounds { Bounds }
import ./events { Event, have_same_counts, total_of, true_count }

// A counter's position is a u32.
pub type CounterCount = Int where 1 <= it <= 0xffff_ffff

pub type Wiring { pub readonly strand_size: StrandSize, pub readonly seed: u64 }

type StrandSize = Int where 1 <= it <= 0xffff_ffff / 3

// The number of counters is rounded up to fill three strands.
pub fn Wiring.new(counters: CounterCount, seed: u64) -> Wiring {
  Wiring { strand_size: counters.ceil_div(3), seed }
}

// The number of counters.
pub fn Wiring.size(self) -> Int { 3 * @strand_size }

pub inline fn Wiring.counters_of(self, key: u64) -> [u32; 3] {
  claim result[0] < @strand_size <= result[1] < 2 * @strand_size <= result[2] < 3 * @strand_size

  hash = @hash(key)
  [
    u32(@place(hash)),
    u32(@strand_size + @place(hash *% strand_factors[1])),
    u32(2 * @strand_size + @place(hash *% strand_factors[2])),
  ]
}

pub inline fn Wiring.hash(self, key: u64) -> u64 { splitmix.mix(key ^ @seed) }

const strand_factors: [u64; 3] = [1, 0xd6e8_feb8_6659_fd93, 0xa076_1d64_78bd_642f]

// One of `counters_of`, from the key's hash. Vectors have no `mul_high`, so this works by halves.
pub inline fn Wiring.counter_in(self, strand: Int, hash: u64) -> u64 {
  require 0 <= strand < 3
  claim result == strand * @strand_size + @place(hash *% strand_factors[strand])
  claim every key: u64 {
    if hash == @hash(key) { result == @counters_of(key)[strand] }
  }

  size = u64(u32(@strand_size))
  spread = hash *% strand_factors[strand]
  place = ((spread >> 32) * size + (((spread & 0xffff_ffff) * size) >> 32)) >> 32
  u64(strand) * size + place
}

inline fn Wiring.place(self, hash: u64) -> Int {
  claim 0 <= result < @strand_size

  Int(hash.mul_high(u64(@strand_size)))
}

pub spec fn is_among(counter: Int, counters: [u32; 3]) -> Bool {
  counter == counters[0] or counter == counters[1] or counter == counters[2]
}

// What a counter would hold if it had no limit.
pub spec fn Wiring.true_sum(self, events: [Event], counter: Int) -> Int {
  claim 0 <= result <= total_of(events)

  events.sum(event => if is_among(counter, @counters_of(event.key)) { event.amount } else { 0 })
}

// The least that any of the key's counters was given.
pub spec fn Wiring.least_sum(self, events: [Event], key: u64) -> Int {
  claim true_count(events, key) <= result

  [a, b, c] = @counters_of(key)
  min(@true_sum(events, a), min(@true_sum(events, b), @true_sum(events, c)))
}

// Whether each counter's true sum is within its bounds.
pub spec fn Wiring.has_sums(self, events: [Event], sums: [Bounds]) -> Bool {
  every counter, sum in sums { sum.has(@true_sum(events, counter)) }
}
