// What decoding one layer means, stated as plainly as it can be. None of this is built: solver.stet
// is proved to take exactly these steps, and they're proved here to keep every true count.

part proofs/rounds

import ./bounds { Bounds, are_within }
import ./events { Event, History, are_true, has_no_repeats, is_complete, true_count }
import ./wiring { Wiring, is_among }

// What a decoder is given: the listed keys, and bounds on all that was added to each counter.
pub spec data Puzzle { wiring: Wiring, keys: List<u64>, sums: List<Bounds> }
  where sums.size == wiring.size()

// Whether these events made the sums, and the list has each of their keys once.
pub spec fn Puzzle.is_made_by(self, events: [Event]) -> Bool {
  is_complete(@keys, events) and has_no_repeats(@keys) and @wiring.has_sums(events, @sums)
}

// Whether some events did.
pub spec fn Puzzle.is_solvable(self) -> Bool {
  opaque

  any history: History { @is_made_by(history.events) }
}

// Whether the bounds are true of all the events that could have.
pub spec fn Puzzle.are_sound(self, bounds: [Bounds]) -> Bool {
  opaque

  every history: History {
    if @is_made_by(history.events) { are_true(bounds, @keys, history.events) }
  }
}

// The counters of the key at this position in the list.
pub spec fn Puzzle.counters(self, position: Int) -> [u32; 3] {
  opaque

  claim result[0] < result[1] < result[2] < @sums.size

  @wiring.counters_of(@keys.get(position) else 0)
}

// The lower bounds of a counter's keys, added up.
pub spec fn Puzzle.lowers(self, bounds: [Bounds], counter: Int) -> Int {
  opaque

  range_list(0, bounds.size)
    .sum(at => if is_among(counter, @counters(at)) { bounds[at].lower } else { 0 })
}

pub spec fn Puzzle.uppers(self, bounds: [Bounds], counter: Int) -> Int {
  opaque

  range_list(0, bounds.size)
    .sum(at => if is_among(counter, @counters(at)) { bounds[at].upper } else { 0 })
}

// None of a counter's keys can be further than this above its lower bound.
pub spec fn Puzzle.room(self, bounds: [Bounds], counter: Int) -> Int {
  require 0 <= counter < @sums.size

  @sums[counter].upper - @lowers(bounds, counter)
}

// None of them can be further than this below its upper bound.
pub spec fn Puzzle.excess(self, bounds: [Bounds], counter: Int) -> Int {
  require 0 <= counter < @sums.size

  @uppers(bounds, counter) - @sums[counter].lower
}

// Each key starts between 0 and the smallest of its sums.
pub spec fn Puzzle.first_bounds(self, position: Int) -> Bounds {
  [a, b, c] = @counters(position)
  Bounds { lower: 0, upper: min(@sums[a].upper, min(@sums[b].upper, @sums[c].upper)) }
}

pub spec fn Puzzle.start(self) -> [Bounds] {
  range_list(0, @keys.size).map(at => @first_bounds(at))
}

// How far a key's counters would raise its lower bound.
pub spec fn Puzzle.rise(self, bounds: [Bounds], position: Int) -> Int {
  claim result >= 0

  own = bounds.get(position) else return 0
  [a, b, c] = @counters(position)
  least = min(@excess(bounds, a), min(@excess(bounds, b), @excess(bounds, c)))
  max(own.upper - own.lower - least, 0)
}

// How far they would lower its upper bound.
pub spec fn Puzzle.fall(self, bounds: [Bounds], position: Int) -> Int {
  claim result >= 0

  own = bounds.get(position) else return 0
  [a, b, c] = @counters(position)
  least = min(@room(bounds, a), min(@room(bounds, b), @room(bounds, c)))
  max(own.upper - own.lower - least, 0)
}

// Whether a key's bounds would cross, so that no counts could have made the sums.
pub spec fn Puzzle.would_cross(self, bounds: [Bounds], position: Int) -> Bool {
  bounds.get(position) is some(own)
    and own.lower + @rise(bounds, position) > own.upper - @fall(bounds, position)
}

// Narrows one key's bounds, unless they would cross.
pub spec fn Puzzle.narrow(self, bounds: [Bounds], position: Int) -> [Bounds] {
  opaque

  claim are_within(result, bounds)

  own = bounds.get(position) else return bounds
  if @would_cross(bounds, position) { return bounds }
  bounds.with_item_at(position, Bounds {
    lower: own.lower + @rise(bounds, position),
    upper: own.upper - @fall(bounds, position),
  })
}

// Narrows these keys in turn, so that what one learns is used by those after it.
pub spec fn Puzzle.narrow_each(self, bounds: [Bounds], positions: [Int]) -> [Bounds] {
  claim are_within(result, bounds)

  last = positions.last() else return bounds
  @narrow(@narrow_each(bounds, positions[..positions.size - 1]), last)
}

pub spec fn Puzzle.round(self, bounds: [Bounds]) -> [Bounds] {
  @narrow_each(bounds, range_list(0, bounds.size))
}

pub spec fn Puzzle.after_rounds(self, bounds: [Bounds], rounds: Int) -> [Bounds] {
  decreases rounds

  if rounds <= 0 { bounds } else { @round(@after_rounds(bounds, rounds - 1)) }
}

// Whether none of a key's counters would move either of its bounds.
pub spec fn Puzzle.is_tight(self, bounds: [Bounds], position: Int) -> Bool {
  opaque

  @rise(bounds, position) == 0 and @fall(bounds, position) == 0
}

pub spec fn Puzzle.is_settled(self, bounds: [Bounds]) -> Bool {
  every position in 0..bounds.size { @is_tight(bounds, position) }
}

pub proof fn start_is_true(puzzle: Puzzle, events: [Event]) {
  require puzzle.is_made_by(events)
  claim are_true(puzzle.start(), puzzle.keys, events)

  prove every position, key in puzzle.keys {
    puzzle.first_bounds(position).has(true_count(events, key))
  }
}

pub proof fn true_bounds_leave_no_shortfall(puzzle: Puzzle, events: [Event], bounds: [Bounds]) {
  require puzzle.is_made_by(events), are_true(bounds, puzzle.keys, events)
  claim every counter in 0..puzzle.sums.size { puzzle.excess(bounds, counter) >= 0 } by {
    slacks_cover_gaps(puzzle, events, bounds, counter)
  }
}

pub proof fn narrowing_keeps_truth(
  puzzle: Puzzle,
  events: [Event],
  bounds: [Bounds],
  position: Int,
) {
  require puzzle.is_made_by(events), are_true(bounds, puzzle.keys, events)
  claim not puzzle.would_cross(bounds, position)
  claim are_true(puzzle.narrow(bounds, position), puzzle.keys, events)

  if 0 <= position < bounds.size {
    [a, b, c] = puzzle.counters(position)
    count_fits_slacks(puzzle, events, bounds, position, a)
    count_fits_slacks(puzzle, events, bounds, position, b)
    count_fits_slacks(puzzle, events, bounds, position, c)
  }
}

pub proof fn start_is_sound(puzzle: Puzzle) {
  claim puzzle.are_sound(puzzle.start())
  claim if puzzle.is_solvable() {
    every counter in 0..puzzle.sums.size { puzzle.excess(puzzle.start(), counter) >= 0 }
  }

  prove every history: History {
    if puzzle.is_made_by(history.events) {
      are_true(puzzle.start(), puzzle.keys, history.events)
        and every counter in 0..puzzle.sums.size { puzzle.excess(puzzle.start(), counter) >= 0 }
    }
  } by {
    // The first bounds are true, and true bounds leave no counter short.
    start_is_true(puzzle, history.events)
    true_bounds_leave_no_shortfall(puzzle, history.events, puzzle.start())
  }
}

pub proof fn narrowing_is_sound(puzzle: Puzzle, bounds: [Bounds], position: Int) {
  require puzzle.are_sound(bounds)
  claim puzzle.are_sound(puzzle.narrow(bounds, position))
  claim if puzzle.is_solvable() { not puzzle.would_cross(bounds, position) }

  prove every history: History {
    if puzzle.is_made_by(history.events) {
      are_true(puzzle.narrow(bounds, position), puzzle.keys, history.events)
        and not puzzle.would_cross(bounds, position)
    }
  } by {
    narrowing_keeps_truth(puzzle, history.events, bounds, position)
  }
}

pub proof fn narrowing_each_is_sound(puzzle: Puzzle, bounds: [Bounds], positions: [Int]) {
  require puzzle.are_sound(bounds)
  decreases positions.size
  claim puzzle.are_sound(puzzle.narrow_each(bounds, positions))

  if positions.last() is some(last) {
    earlier = positions[..positions.size - 1]
    narrowing_each_is_sound(puzzle, bounds, earlier)
    narrowing_is_sound(puzzle, puzzle.narrow_each(bounds, earlier), last)
  }
}

// Keys that are all tight stay as they are, whatever order they're narrowed in.
pub proof fn tight_keys_stay(puzzle: Puzzle, bounds: [Bounds], positions: [Int]) {
  require every position in positions { puzzle.is_tight(bounds, position) }
  decreases positions.size
  claim puzzle.narrow_each(bounds, positions) == bounds

  if positions.last() is some(last) {
    tight_keys_stay(puzzle, bounds, positions[..positions.size - 1])
  }
}

// Once bounds have settled, further rounds change nothing.
pub proof fn settled_bounds_stay(puzzle: Puzzle, bounds: [Bounds], done: Int, rounds: Int) {
  require 0 <= done <= rounds, puzzle.is_settled(puzzle.after_rounds(bounds, done))
  decreases rounds
  claim puzzle.after_rounds(bounds, rounds) == puzzle.after_rounds(bounds, done)

  if rounds > done {
    settled_bounds_stay(puzzle, bounds, done, rounds - 1)
    settled = puzzle.after_rounds(bounds, done)
    tight_keys_stay(puzzle, settled, range_list(0, settled.size))
  }
}
