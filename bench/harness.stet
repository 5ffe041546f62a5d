// What the benchmarks share.
import braid { KeyCount }
import random

// Returns the numbers of keys and of events, if the arguments are just those and both are above 0.
pub fn sizes_from_arguments() -> (KeyCount, Int)? {
  [first, second] = Env.args() else return none
  keys = try KeyCount.of(try first.to_int())
  events = try second.to_int()
  if keys > 0 and events > 0 { (keys, events) } else { none }
}

// Does the work, and adds the time that it takes to `spent`.
pub fn timed<E>(edit spent: Duration, work: fn() fails E) fails E {
  start = Clock.monotonic()
  work()
  spent += Clock.monotonic() - start
}

// What a meter counts.
pub type Unit = packets | bytes

const shortest_packet = 40
const longest_packet = 1500

pub fn Unit.amount_of(self, length: Int) -> Int {
  if self is :packets { 1 } else { length }
}

// The most that this many packets can add up to.
pub fn Unit.most_in(self, packets: Int) -> Int { packets * @amount_of(longest_packet) }

pub fn any_length(edit rng: random.Rng) -> Int {
  shortest_packet + rng.below(longest_packet - shortest_packet + 1)
}

// The flow of rank n gets packets in proportion to about 1 / n.
pub fn skewed_rank(edit rng: random.Rng, flows: Int) -> Int {
  F64(flows + 1).pow(rng.float()).to_int_clamped(1, flows) - 1
}
