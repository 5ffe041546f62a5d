part of solver

spec fn are_in_order(counters: [u32; 3], size: Int) -> Bool {
  counters[0] < counters[1] < counters[2] < size
}

// How far a counter's keys truly are above their lower bounds, in all.
spec fn above_lower(unknowns: [Unknown], counter: Int) -> Int {
  unknowns.sum(unknown => if is_among(counter, unknown.counters) {
    unknown.truth.count - unknown.bounds.lower
  } else {
    0
  })
}

// How far they are below their upper bounds.
spec fn below_upper(unknowns: [Unknown], counter: Int) -> Int {
  unknowns.sum(unknown => if is_among(counter, unknown.counters) {
    unknown.bounds.upper - unknown.truth.count
  } else {
    0
  })
}

spec fn are_sound(unknowns: [Unknown], slacks: [Slack]) -> Bool {
  (every unknown in unknowns { unknown.bounds.has(unknown.truth.count) })
    and every counter, slack in slacks {
      above_lower(unknowns, counter) <= slack.room
        and below_upper(unknowns, counter) <= slack.excess
    }
}

spec fn fits_slack(unknown: Unknown, slack: Slack) -> Bool {
  unknown.bounds.upper - slack.excess <= unknown.truth.count <= unknown.bounds.lower + slack.room
}

spec fn fits_slacks(unknown: Unknown, slacks: [Slack]) -> Bool {
  are_in_order(unknown.counters, slacks.size)
    and fits_slack(unknown, slacks[unknown.counters[0]])
    and fits_slack(unknown, slacks[unknown.counters[1]])
    and fits_slack(unknown, slacks[unknown.counters[2]])
}

spec fn is_shifted(
  before: [Slack],
  after: [Slack],
  counters: [u32; 3],
  lower_change: Int,
  upper_change: Int,
) -> Bool {
  after.size == before.size and every counter, slack in after {
    if is_among(counter, counters) {
      slack.room == before[counter].room - lower_change
        and slack.excess == before[counter].excess + upper_change
    } else {
      slack == before[counter]
    }
  }
}

// What the listed keys added to a counter.
spec fn listed_sum(wiring: Wiring, keys: [u64], events: [Event], counter: Int) -> Int {
  keys.sum(key => if is_among(counter, wiring.counters_of(key)) {
    true_count(events, key)
  } else {
    0
  })
}

// This is why the list has to be complete.
proof fn listed_sum_is_true_sum(wiring: Wiring, keys: [u64], events: [Event], counter: Int) {
  require is_complete(keys, events), has_no_repeats(keys)
  decreases events.size
  claim listed_sum(wiring, keys, events, counter) == wiring.true_sum(events, counter)

  if events.last() is some(last) and keys.find(last.key) is some(position) {
    earlier = events[..events.size - 1]
    listed_sum_is_true_sum(wiring, keys, earlier, counter)
    sum_differs_at(
      keys,
      position,
      key => if is_among(counter, wiring.counters_of(key)) { true_count(events, key) } else { 0 },
      key => if is_among(counter, wiring.counters_of(key)) { true_count(earlier, key) } else { 0 },
    )
  }
}

proof fn count_is_at_most_sums(wiring: Wiring, events: [Event], key: u64) {
  claim every counter in wiring.counters_of(key) {
    true_count(events, key) <= wiring.true_sum(events, counter)
  }
}
