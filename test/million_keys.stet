// Counts ten million events for a million keys in under 12 bits a key, and recovers every count.
import braid { Braid }
import random

const key_count = 1_000_000
const event_count = 10_000_000

data NotRecovered { key: Int }
data TooLarge { bytes: Size }

fn main() {
  var counted = Braid.sized_for(key_count, event_count, seed: 0)
  var truth = List.filled(key_count, 0), rng = random.new(2008)
  for _ in 0..event_count {
    // The count of key n falls off about as 1 / n, so the first keys carry through every layer.
    key = rng.below(min(2 << rng.below(20), key_count))
    counted.add(u64(key))
    truth[key] += 1
  }

  bytes = counted.size_in_bytes()
  if bytes * 8 > key_count * 12 { fail TooLarge { bytes } }

  decoding = counted.decode(List.filled_by(key_count, key => u64(key)))
  for key, bounds in decoding.all_bounds() {
    if bounds.exact() != truth[key] { fail NotRecovered { key } }
  }
}
