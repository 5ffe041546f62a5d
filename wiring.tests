test "a key has one counter in each strand" (wiring: Wiring, key: u64) {
  for strand, counter in wiring.counters_of(key) { expect counter / wiring.strand_size == strand }
}

test "keys in a pattern are spread evenly, and the strands are independent" {
  stride: u64 = each(1, 1 << 8, 1 << 32, 1 << 48)
  wiring = Wiring { strand_size: 4, seed: 0 }
  var keys_with = Map<[u32; 3], Int>()
  for i in 0..25_600 { keys_with.increment(wiring.counters_of(u64(i) * stride)) }

  // Each of the 64 choices should get 400 keys, with a standard deviation of 20.
  expect keys_with.size == 64 and keys_with.all((_, keys) => 320 <= keys <= 480)
}

test "the form for vectors finds the same counters" (wiring: Wiring, key: u64) {
  for strand, counter in wiring.counters_of(key) {
    expect wiring.counter_in(strand, wiring.hash(key)) == counter
  }
}
