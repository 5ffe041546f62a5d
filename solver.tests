// Each key in these tests is its own position in the list.
fn keys_for(counts: [Int]) -> List<u64> { List.filled_by(counts.size, i => u64(i)) }

// What each counter would hold, give or take `blur`.
fn sums_for(wiring: Wiring, size: Size, counts: [Int], blur: Int = 0) -> List<Bounds> {
  var sums = List.filled(size, 0)
  for key, count in counts {
    for counter in wiring.counters_of(u64(key)) { sums[counter] += count }
  }

  sums.map(sum => Bounds { lower: max(sum - blur, 0), upper: sum + blur })
}

fn list_of(sums: [Bounds]) -> BoundsList {
  var packed = BoundsList.new(sums.size)
  for counter, sum in sums { packed.set(counter, sum) }
  packed
}

fn start(wiring: Wiring, sums: [Bounds], keys: [u64]) -> Solver {
  Solver.new(wiring, list_of(sums), keys)
}

fn Solver.run(edit self, max_rounds: Count) {
  @tighten(List.filled_by(@key_bounds.size(), i => u64(i)), max_rounds)
}

// The paper's decoder, in which each key sends each of its counters what the other two told it.
fn plain_decode(wiring: Wiring, sums: [Bounds], keys: [u64]) -> List<Bounds> {
  counters = keys.map(key => wiring.counters_of(key))
  var to_keys = counters.map(own => own.map(counter => (0, Int(sums[counter].upper))))
  loop {
    before = copy to_keys
    for key, own in counters {
      for strand, counter in own {
        var low = Int(sums[counter].lower), high = Int(sums[counter].upper)
        for other, told in before {
          if other == key or counters[other][strand] != counter { continue }
          (a, b) = (told[(strand + 1) % 3], told[(strand + 2) % 3])
          low -= min(a.1, b.1)
          high -= max(a.0, b.0)
        }

        to_keys[key][strand] = (max(low, 0), high)
      }
    }

    if to_keys == before { break }
  }

  to_keys.map(told => Bounds {
    lower: max(told[0].0, max(told[1].0, told[2].0)),
    upper: min(told[0].1, min(told[1].1, told[2].1)),
  })
}

type Blur = Int where 0 <= it <= 2

test "it settles on the same bounds as the paper's decoder" (few: List<u8>, blur: Blur, seed: u64) {
  counts = few.map(count => Int(count))
  size: Size = each(6, 12, 30)
  wiring = Wiring.new(size, seed)
  sums = sums_for(wiring, size, counts, blur)
  var solver = start(wiring, sums, keys_for(counts))
  solver.run(1000)
  expect solver.is_settled
  expect solver.all_bounds() == plain_decode(wiring, sums, keys_for(counts))
}

test "each round keeps the true counts, and widens nothing" (
  few: List<u32>,
  blur: Blur,
  seed: u64,
) {
  counts = few.map(count => Int(count))
  wiring = Wiring.new(12, seed)
  var solver = start(wiring, sums_for(wiring, 12, counts, blur), keys_for(counts))
  while not solver.is_settled {
    before = solver.all_bounds()
    solver.run(1)
    for key, now in solver.all_bounds() {
      expect before[key].lower <= now.lower <= counts[key] <= now.upper <= before[key].upper
    }
  }
}

test "keys that share all their counters can't be told apart" {
  wiring = Wiring.new(3, 0)
  var solver = start(wiring, sums_for(wiring, 3, [4, 5]), [0, 1])
  solver.run(1000)
  expect solver.all_bounds().map(bounds => "{bounds}") == ["0 to 9", "0 to 9"]
}

test "upper bounds may add up to more than an Int" {
  counts = [Int.max_value(), 0, 0, 0, 0]
  wiring = Wiring.new(3, 0)
  var solver = start(wiring, sums_for(wiring, 3, counts), keys_for(counts))
  solver.run(1000)
  expect solver.all_bounds().all(bounds => bounds == Bounds { lower: 0, upper: Int.max_value() })
}

test "a sum that no key explains is a contradiction" {
  wiring = Wiring.new(3, 0)
  expect start(wiring, sums_for(wiring, 3, [1]), []) fails Contradiction {}
}

test "bounds that would cross are a contradiction" {
  sums = [5, 5, 6].map(sum => Bounds { lower: sum, upper: sum })
  var solver = start(Wiring.new(3, 0), sums, [0, 1])
  expect solver.run(1000) fails Contradiction {}
  expect not solver.is_settled
}

test "bounds that creep toward a distant contradiction stop at the round limit, unsettled" {
  sums = [1 << 50, 1 << 50, (1 << 50) + 1].map(sum => Bounds { lower: sum, upper: sum })
  var solver = start(Wiring.new(3, 0), sums, [0, 1])
  solver.run(1000)
  expect not solver.is_settled
}

// The claims would allow fast loops that left every key to the general steps.
test "the fast loops take every key whose numbers are small, and stop at one that isn't" {
  (count, stop) = each((7, 100), (1 << 40, 0))
  counts = List.filled(100, count)
  wiring = Wiring.new(300, 0)
  sums = sums_for(wiring, 300, counts)
  var solver = start(wiring, sums, keys_for(counts)), batch = KeyBatch {}
  _ = batch.gather(keys_for(counts), solver.open, 0)
  batch.find_counters(wiring, solver.slacks.words)

  var padded = first_slacks(list_of(sums)), key_bounds = BoundsList.new(100)
  expect start_small(edit padded, edit key_bounds, batch, 0, 0, solver.puzzle) == stop
  expect narrow_small(
    edit solver.slacks,
    edit solver.key_bounds,
    edit solver.open,
    batch,
    0,
    solver.puzzle,
  ).0 == stop
}
