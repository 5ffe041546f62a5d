part of solver

spec data Unknown { counters: [u32; 3], bounds: Bounds, truth: Int }

spec fn Solver.unknowns(self) -> [Unknown] {
  range_list(0, @keys.size).map(position => Unknown {
    counters: @wiring.counters_of(@keys[position]),
    bounds: @key_bounds.bounds(position),
    truth: true_count(@events, @keys[position]),
  })
}

// There are none once the solver has settled.
spec fn Solver.all_slacks(self) -> [Pair] {
  range_list(0, @slacks.words.size).map(counter => @slacks.get(counter))
}

// How far a counter's keys truly are above their lower bounds, in all.
spec fn above_lower(unknowns: [Unknown], counter: Int) -> Int {
  unknowns.sum(unknown => if is_among(counter, unknown.counters) {
    unknown.truth - unknown.bounds.lower
  } else {
    0
  })
}

// How far they are below their upper bounds.
spec fn below_upper(unknowns: [Unknown], counter: Int) -> Int {
  unknowns.sum(unknown => if is_among(counter, unknown.counters) {
    unknown.bounds.upper - unknown.truth
  } else {
    0
  })
}

spec fn are_sound(unknowns: [Unknown], slacks: [Pair]) -> Bool {
  (every unknown in unknowns { unknown.bounds.has(unknown.truth) })
    and every counter, slack in slacks {
      above_lower(unknowns, counter) <= slack.first
        and below_upper(unknowns, counter) <= slack.second
    }
}

// What the listed keys added to a counter.
spec fn listed_sum(wiring: Wiring, keys: [u64], events: [Event], counter: Int) -> Int {
  keys.sum(key => if is_among(counter, wiring.counters_of(key)) {
    true_count(events, key)
  } else {
    0
  })
}

// This is why the list has to be complete.
pub proof fn listed_sum_is_true_sum(wiring: Wiring, keys: [u64], events: [Event], counter: Int) {
  require is_complete(keys, events), has_no_repeats(keys)
  decreases events.size
  claim listed_sum(wiring, keys, events, counter) == wiring.true_sum(events, counter)

  if events.last() is some(last) and keys.find(last.key) is some(position) {
    earlier = events[..events.size - 1]
    listed_sum_is_true_sum(wiring, keys, earlier, counter)
    sum_differs_at(
      keys,
      position,
      key => if is_among(counter, wiring.counters_of(key)) { true_count(events, key) } else { 0 },
      key => if is_among(counter, wiring.counters_of(key)) { true_count(earlier, key) } else { 0 },
    )
  }
}

pub proof fn count_is_at_most_sums(wiring: Wiring, events: [Event], key: u64) {
  claim every counter in wiring.counters_of(key) {
    true_count(events, key) <= wiring.true_sum(events, counter)
  }
}
