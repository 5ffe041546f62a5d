// A braid from `sized_for` has room for 2% more keys, and a large one loses much just beyond that.
import braid { Braid, KeyCount }

data OutsideBounds { key: Int }
data Unexpected { sized_for: Int, listed: Int, intervals: Int }

// Counts 1 + k mod 50 for each listed key k.
fn expect_intervals(sized_for: KeyCount, listed: Int, seed: u64, expected: Int) {
  var counted = Braid.sized_for(sized_for, 40 * sized_for, seed)
  keys = List.filled_by(listed, key => u64(key))
  for position, key in keys { counted.add(key, 1 + position % 50) }

  var intervals = 0
  for key, bounds in counted.decode(keys).all_bounds() {
    if not (bounds.lower <= 1 + key % 50 <= bounds.upper) { fail OutsideBounds { key } }
    if bounds.exact() is none { intervals += 1 }
  }

  if intervals != expected { fail Unexpected { sized_for, listed, intervals } }
}

fn main() {
  expect_intervals(2_000_000, 2_040_000, seed: 7, expected: 0)
  expect_intervals(2_000_000, 2_050_000, seed: 7, expected: 815_653)

  for keys in [100, 3000, 30_000, 300_000] {
    for seed in 0..5 {
      expect_intervals(KeyCount(keys), keys + keys / 50, u64(seed), expected: 0)
    }
  }
}
