part of rounds

// What the listed keys added to a counter.
spec fn listed_sum(wiring: Wiring, keys: [u64], events: [Event], counter: Int) -> Int {
  keys.sum(key => if is_among(counter, wiring.counters_of(key)) {
    true_count(events, key)
  } else {
    0
  })
}

// This is why the list has to be complete.
proof fn listed_sum_is_true_sum(wiring: Wiring, keys: [u64], events: [Event], counter: Int) {
  require is_complete(keys, events), has_no_repeats(keys)
  decreases events.size
  claim listed_sum(wiring, keys, events, counter) == wiring.true_sum(events, counter)

  if events.last() is some(last) and keys.find(last.key) is some(position) {
    earlier = events[..events.size - 1]
    listed_sum_is_true_sum(wiring, keys, earlier, counter)
    sum_differs_at(
      keys,
      position,
      key => if is_among(counter, wiring.counters_of(key)) { true_count(events, key) } else { 0 },
      key => if is_among(counter, wiring.counters_of(key)) { true_count(earlier, key) } else { 0 },
    )
  }
}

// How far a counter's keys truly are above their lower bounds, and below their upper ones, in all.
spec fn above_lower(puzzle: Puzzle, events: [Event], bounds: [Bounds], counter: Int) -> Int {
  require bounds.size == puzzle.keys.size

  range_list(0, bounds.size).sum(at => if is_among(counter, puzzle.counters(at)) {
    true_count(events, puzzle.keys[at]) - bounds[at].lower
  } else {
    0
  })
}

spec fn below_upper(puzzle: Puzzle, events: [Event], bounds: [Bounds], counter: Int) -> Int {
  require bounds.size == puzzle.keys.size

  range_list(0, bounds.size).sum(at => if is_among(counter, puzzle.counters(at)) {
    bounds[at].upper - true_count(events, puzzle.keys[at])
  } else {
    0
  })
}

proof fn slacks_cover_gaps(puzzle: Puzzle, events: [Event], bounds: [Bounds], counter: Int) {
  require puzzle.is_made_by(events),
    are_true(bounds, puzzle.keys, events),
    0 <= counter < puzzle.sums.size
  claim 0 <= above_lower(puzzle, events, bounds, counter) <= puzzle.room(bounds, counter)
  claim 0 <= below_upper(puzzle, events, bounds, counter) <= puzzle.excess(bounds, counter)

  listed_sum_is_true_sum(puzzle.wiring, puzzle.keys, events, counter)
  prove every at, key in puzzle.keys { puzzle.counters(at) == puzzle.wiring.counters_of(key) }
  sum = range_list(0, bounds.size).sum(at => if is_among(counter, puzzle.counters(at)) {
    true_count(events, puzzle.keys[at])
  } else {
    0
  })

  prove sum == listed_sum(puzzle.wiring, puzzle.keys, events, counter)
  prove above_lower(puzzle, events, bounds, counter) == sum - puzzle.lowers(bounds, counter)
  prove below_upper(puzzle, events, bounds, counter) == puzzle.uppers(bounds, counter) - sum
}

// A key's distance from its bounds is part of each of its counters' totals, so it's no larger.
proof fn count_fits_slacks(
  puzzle: Puzzle,
  events: [Event],
  bounds: [Bounds],
  position: Int,
  counter: Int,
) {
  require puzzle.is_made_by(events), are_true(bounds, puzzle.keys, events)
  require 0 <= position < bounds.size, is_among(counter, puzzle.counters(position))

  spec count = true_count(events, puzzle.keys[position])
  claim count - bounds[position].lower <= puzzle.room(bounds, counter)
  claim bounds[position].upper - count <= puzzle.excess(bounds, counter)

  slacks_cover_gaps(puzzle, events, bounds, counter)
  prove count - bounds[position].lower <= above_lower(puzzle, events, bounds, counter)
}
