part of wiring

proof fn sum_without_key(wiring: Wiring, events: [Event], key: u64, counter: Int) {
  claim wiring.true_sum(events, counter)
    == wiring.true_sum(events.filter(event => event.key != key), counter)
      + if is_among(counter, wiring.counters_of(key)) { true_count(events, key) } else { 0 }
}

// This is why events can be counted in any order, and a key's amounts can be summed first.
pub proof fn same_counts_give_same_sums(wiring: Wiring, a: [Event], b: [Event]) {
  require have_same_counts(a, b)
  decreases a.size + b.size
  claim every counter in 0..wiring.size() {
    wiring.true_sum(a, counter) == wiring.true_sum(b, counter)
  }

  if a.size + b.size > 0 {
    key = if a.size > 0 { a[0].key } else { b[0].key }
    (rest_of_a, rest_of_b) =
      (a.filter(event => event.key != key), b.filter(event => event.key != key))

    same_counts_give_same_sums(wiring, rest_of_a, rest_of_b)
    prove every counter in 0..wiring.size() {
      wiring.true_sum(a, counter) == wiring.true_sum(b, counter)
    } by {
      sum_without_key(wiring, a, key, counter)
      sum_without_key(wiring, b, key, counter)
    }
  }
}

pub proof fn same_counts_give_same_total(a: [Event], b: [Event]) {
  require have_same_counts(a, b)
  claim total_of(a) == total_of(b)

  // Every key has each counter of the smallest layer.
  smallest = Wiring { strand_size: 1, seed: 0 }
  same_counts_give_same_sums(smallest, a, b)
}

// Each event goes to three counters.
pub proof fn sums_add_up(wiring: Wiring, events: [Event]) {
  decreases events.size
  claim range_list(0, wiring.size()).sum(counter => wiring.true_sum(events, counter))
    == 3 * total_of(events)

  if events.last() is some(last) {
    earlier = events[..events.size - 1]
    [a, b, c] = wiring.counters_of(last.key)
    sums_add_up(wiring, earlier)
    all = range_list(0, wiring.size())
    sum_differs_at(
      all,
      a,
      counter => wiring.true_sum(earlier, counter),
      counter => wiring.true_sum(earlier, counter) + if counter == a { last.amount } else { 0 },
    )
    sum_differs_at(
      all,
      b,
      counter => wiring.true_sum(earlier, counter) + if counter == a { last.amount } else { 0 },
      counter => wiring.true_sum(earlier, counter)
        + if counter == a or counter == b { last.amount } else { 0 },
    )
    sum_differs_at(
      all,
      c,
      counter => wiring.true_sum(earlier, counter)
        + if counter == a or counter == b { last.amount } else { 0 },
      counter => wiring.true_sum(events, counter),
    )
  }
}
