import ./braid { Braid }
import ./helpers { exactly, first_keys }

test "a million keys with ten events each take under 12 bits a key" {
  expect bits_in(shapes_for(1_000_000, 10_000_000)) < 12_000_000
}

test "a few events get one layer that's just wide enough" {
  expect shapes_for(100, 255) == [LayerShape { counters: 1125, bits: 8 }]
  expect shapes_for(100, 256) == [LayerShape { counters: 1125, bits: 9 }]
}

test "the smallest and the largest requests get layers" {
  expect 1 <= shapes_for(each(0, 1, 3_000_000_000), each(0, 1, Int.max_value())).size <= 4
}

test "a fifth layer would save less than 1%" {
  keys = each(10_000, 1_000_000, 1_000_000_000)
  total = keys * each(1, 10)
  expect cheapest(keys, total, 5) is some(deeper)
    and bits_in(shapes_for(keys, total)) * 99 < bits_in(deeper) * 100
}

type Spread = even | one_key | harmonic | a_tenth

fn share(spread: Spread, key: Int, keys: Int, total: Int) -> Int {
  match spread {
    :even => total / keys
    :one_key => if key == 0 { total } else { 0 }
    :harmonic => total / 10 / (key + 1)
    :a_tenth => if key % 10 == 0 { total / (keys / 10) } else { 0 }
  }
}

test "a braid that's sized for its work recovers every count, however they're spread" {
  total = each(5000, 100_000, Int.max_value())
  spread = each(Spread.all)
  counts = List.filled_by(5000, key => share(spread, key, 5000, total))
  var braid = Braid.sized_for(5000, total, 0)
  for key, count in counts { braid.add(u64(key), count) }

  decoding = braid.decode(first_keys(5000))
  expect decoding.all_bounds() == counts.map(count => exactly(count))
}

test "a braid never overflows within the total that it's sized for" (
  keys: u16,
  events: List<(u64, Count)>,
) {
  kept = events.map(((key, amount)) => (key, amount / events.size))
  var braid = Braid.sized_for(keys, kept.sum(event => event.1), 0)
  for (key, amount) in kept { braid.add(key, amount) }
  expect not braid.has_overflowed()
}
