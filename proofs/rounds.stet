part of rounds

// What the listed keys added to a counter.
spec fn listed_sum(wiring: Wiring, keys: [u64], events: [Event], counter: Int) -> Int {
  keys.sum(key => if is_among(counter, wiring.counters_of(key)) {
    true_count(events, key)
  } else {
    0
  })
}

// This is why the list has to be complete.
proof fn listed_sum_is_true_sum(wiring: Wiring, keys: [u64], events: [Event], counter: Int) {
  require is_complete(keys, events), has_no_repeats(keys)
  decreases events.size
  claim listed_sum(wiring, keys, events, counter) == wiring.true_sum(events, counter)

  if events.last() is some(last) and keys.find(last.key) is some(position) {
    earlier = events[..events.size - 1]
    listed_sum_is_true_sum(wiring, keys, earlier, counter)
    sum_differs_at(
      keys,
      position,
      key => if is_among(counter, wiring.counters_of(key)) { true_count(events, key) } else { 0 },
      key => if is_among(counter, wiring.counters_of(key)) { true_count(earlier, key) } else { 0 },
    )
  }
}

// How far a counter's keys truly are above their lower bounds, and below their upper ones, in all.
spec fn above_lower(puzzle: Puzzle, events: [Event], bounds: [Bounds], counter: Int) -> Int {
  require bounds.size == puzzle.keys.size

  range_list(0, bounds.size).sum(at => if is_among(counter, puzzle.counters(at)) {
    true_count(events, puzzle.keys[at]) - bounds[at].lower
  } else {
    0
  })
}

spec fn below_upper(puzzle: Puzzle, events: [Event], bounds: [Bounds], counter: Int) -> Int {
  require bounds.size == puzzle.keys.size

  range_list(0, bounds.size).sum(at => if is_among(counter, puzzle.counters(at)) {
    bounds[at].upper - true_count(events, puzzle.keys[at])
  } else {
    0
  })
}

proof fn slacks_cover_gaps(puzzle: Puzzle, events: [Event], bounds: [Bounds], counter: Int) {
  require puzzle.is_made_by(events),
    are_true(bounds, puzzle.keys, events),
    0 <= counter < puzzle.sums.size
  claim 0 <= above_lower(puzzle, events, bounds, counter) <= puzzle.room(bounds, counter)
  claim 0 <= below_upper(puzzle, events, bounds, counter) <= puzzle.excess(bounds, counter)

  listed_sum_is_true_sum(puzzle.wiring, puzzle.keys, events, counter)
  prove every at, key in puzzle.keys { puzzle.counters(at) == puzzle.wiring.counters_of(key) }
  sum = range_list(0, bounds.size).sum(at => if is_among(counter, puzzle.counters(at)) {
    true_count(events, puzzle.keys[at])
  } else {
    0
  })

  prove sum == listed_sum(puzzle.wiring, puzzle.keys, events, counter)
  prove above_lower(puzzle, events, bounds, counter) == sum - puzzle.lowers(bounds, counter)
  prove below_upper(puzzle, events, bounds, counter) == puzzle.uppers(bounds, counter) - sum
}

// A key's distance from its bounds is part of each of its counters' totals, so it's no larger.
proof fn count_fits_slacks(
  puzzle: Puzzle,
  events: [Event],
  bounds: [Bounds],
  position: Int,
  counter: Int,
) {
  require puzzle.is_made_by(events), are_true(bounds, puzzle.keys, events)
  require 0 <= position < bounds.size, is_among(counter, puzzle.counters(position))

  spec count = true_count(events, puzzle.keys[position])
  claim count - bounds[position].lower <= puzzle.room(bounds, counter)
  claim bounds[position].upper - count <= puzzle.excess(bounds, counter)

  slacks_cover_gaps(puzzle, events, bounds, counter)
  prove count - bounds[position].lower <= above_lower(puzzle, events, bounds, counter)
}

pub proof fn start_is_true(puzzle: Puzzle, events: [Event]) {
  require puzzle.is_made_by(events)
  claim are_true(puzzle.start(), puzzle.keys, events)

  prove every position, key in puzzle.keys {
    puzzle.first_bounds(position).has(true_count(events, key))
  }
}

pub proof fn true_bounds_leave_no_shortfall(puzzle: Puzzle, events: [Event], bounds: [Bounds]) {
  require puzzle.is_made_by(events), are_true(bounds, puzzle.keys, events)
  claim every counter in 0..puzzle.sums.size { puzzle.excess(bounds, counter) >= 0 } by {
    slacks_cover_gaps(puzzle, events, bounds, counter)
  }
}

pub proof fn narrowing_keeps_truth(
  puzzle: Puzzle,
  events: [Event],
  bounds: [Bounds],
  position: Int,
) {
  require puzzle.is_made_by(events), are_true(bounds, puzzle.keys, events)
  claim not puzzle.would_cross(bounds, position)
  claim are_true(puzzle.narrow(bounds, position), puzzle.keys, events)

  if 0 <= position < bounds.size {
    [a, b, c] = puzzle.counters(position)
    count_fits_slacks(puzzle, events, bounds, position, a)
    count_fits_slacks(puzzle, events, bounds, position, b)
    count_fits_slacks(puzzle, events, bounds, position, c)
  }
}

pub proof fn start_is_sound(puzzle: Puzzle) {
  claim puzzle.are_sound(puzzle.start())
  claim if puzzle.is_solvable() {
    every counter in 0..puzzle.sums.size { puzzle.excess(puzzle.start(), counter) >= 0 }
  }

  prove every history: History {
    if puzzle.is_made_by(history.events) {
      are_true(puzzle.start(), puzzle.keys, history.events)
        and every counter in 0..puzzle.sums.size { puzzle.excess(puzzle.start(), counter) >= 0 }
    }
  } by {
    // The first bounds are true, and true bounds leave no counter short.
    start_is_true(puzzle, history.events)
    true_bounds_leave_no_shortfall(puzzle, history.events, puzzle.start())
  }
}

pub proof fn narrowing_is_sound(puzzle: Puzzle, bounds: [Bounds], position: Int) {
  require puzzle.are_sound(bounds)
  claim puzzle.are_sound(puzzle.narrow(bounds, position))
  claim if puzzle.is_solvable() { not puzzle.would_cross(bounds, position) }

  prove every history: History {
    if puzzle.is_made_by(history.events) {
      are_true(puzzle.narrow(bounds, position), puzzle.keys, history.events)
        and not puzzle.would_cross(bounds, position)
    }
  } by {
    narrowing_keeps_truth(puzzle, history.events, bounds, position)
  }
}

pub proof fn narrowing_each_is_sound(puzzle: Puzzle, bounds: [Bounds], positions: [Int]) {
  require puzzle.are_sound(bounds)
  decreases positions.size
  claim puzzle.are_sound(puzzle.narrow_each(bounds, positions))

  if positions.last() is some(last) {
    earlier = positions[..positions.size - 1]
    narrowing_each_is_sound(puzzle, bounds, earlier)
    narrowing_is_sound(puzzle, puzzle.narrow_each(bounds, earlier), last)
  }
}

// Keys that are all tight stay as they are, whatever order they're narrowed in.
pub proof fn tight_keys_stay(puzzle: Puzzle, bounds: [Bounds], positions: [Int]) {
  require every position in positions { puzzle.is_tight(bounds, position) }
  decreases positions.size
  claim puzzle.narrow_each(bounds, positions) == bounds

  if positions.last() is some(last) {
    tight_keys_stay(puzzle, bounds, positions[..positions.size - 1])
  }
}

// Once bounds have settled, further rounds change nothing.
pub proof fn settled_bounds_stay(puzzle: Puzzle, bounds: [Bounds], done: Int, rounds: Int) {
  require 0 <= done <= rounds, puzzle.is_settled(puzzle.after_rounds(bounds, done))
  decreases rounds
  claim puzzle.after_rounds(bounds, rounds) == puzzle.after_rounds(bounds, done)

  if rounds > done {
    settled_bounds_stay(puzzle, bounds, done, rounds - 1)
    settled = puzzle.after_rounds(bounds, done)
    tight_keys_stay(puzzle, settled, range_list(0, settled.size))
  }
}
