// What decoding one layer means, stated as plainly as it can be. None of this is built: solver.stet
// is proved to take exactly these steps, and proofs/rounds.stet shows that they keep every true
// count.

part proofs/rounds

import ./bounds { Bounds, are_within }
import ./events { Event, History, are_true, has_no_repeats, is_complete, true_count }
import ./wiring { Wiring, is_among }

// What a decoder is given: the listed keys, and bounds on all that was added to each counter.
pub spec data Puzzle { wiring: Wiring, keys: List<u64>, sums: List<Bounds> }
  where sums.size == wiring.size()

// Whether these events made the sums, and the list has each of their keys once.
pub spec fn Puzzle.is_made_by(self, events: [Event]) -> Bool {
  is_complete(@keys, events) and has_no_repeats(@keys) and @wiring.has_sums(events, @sums)
}

// Whether some events did.
pub spec fn Puzzle.is_solvable(self) -> Bool {
  opaque

  any history: History { @is_made_by(history.events) }
}

// Whether the bounds are true of all the events that could have.
pub spec fn Puzzle.are_sound(self, bounds: [Bounds]) -> Bool {
  opaque

  every history: History {
    if @is_made_by(history.events) { are_true(bounds, @keys, history.events) }
  }
}

// The counters of the key at this position in the list.
pub spec fn Puzzle.counters(self, position: Int) -> [u32; 3] {
  opaque

  claim result[0] < result[1] < result[2] < @sums.size

  @wiring.counters_of(@keys.get(position) else 0)
}

// The lower bounds of a counter's keys, added up.
pub spec fn Puzzle.lowers(self, bounds: [Bounds], counter: Int) -> Int {
  opaque

  range_list(0, bounds.size)
    .sum(at => if is_among(counter, @counters(at)) { bounds[at].lower } else { 0 })
}

pub spec fn Puzzle.uppers(self, bounds: [Bounds], counter: Int) -> Int {
  opaque

  range_list(0, bounds.size)
    .sum(at => if is_among(counter, @counters(at)) { bounds[at].upper } else { 0 })
}

// None of a counter's keys can be further than this above its lower bound.
pub spec fn Puzzle.room(self, bounds: [Bounds], counter: Int) -> Int {
  require 0 <= counter < @sums.size

  @sums[counter].upper - @lowers(bounds, counter)
}

// None of them can be further than this below its upper bound.
pub spec fn Puzzle.excess(self, bounds: [Bounds], counter: Int) -> Int {
  require 0 <= counter < @sums.size

  @uppers(bounds, counter) - @sums[counter].lower
}

// Each key starts between 0 and the smallest of its sums.
pub spec fn Puzzle.first_bounds(self, position: Int) -> Bounds {
  [a, b, c] = @counters(position)
  Bounds { lower: 0, upper: min(@sums[a].upper, min(@sums[b].upper, @sums[c].upper)) }
}

pub spec fn Puzzle.start(self) -> [Bounds] {
  range_list(0, @keys.size).map(at => @first_bounds(at))
}

// How far a key's counters would raise its lower bound.
pub spec fn Puzzle.rise(self, bounds: [Bounds], position: Int) -> Int {
  claim result >= 0

  own = bounds.get(position) else return 0
  [a, b, c] = @counters(position)
  least = min(@excess(bounds, a), min(@excess(bounds, b), @excess(bounds, c)))
  max(own.upper - own.lower - least, 0)
}

// How far they would lower its upper bound.
pub spec fn Puzzle.fall(self, bounds: [Bounds], position: Int) -> Int {
  claim result >= 0

  own = bounds.get(position) else return 0
  [a, b, c] = @counters(position)
  least = min(@room(bounds, a), min(@room(bounds, b), @room(bounds, c)))
  max(own.upper - own.lower - least, 0)
}

// Whether a key's bounds would cross, so that no counts could have made the sums.
pub spec fn Puzzle.would_cross(self, bounds: [Bounds], position: Int) -> Bool {
  bounds.get(position) is some(own)
    and own.lower + @rise(bounds, position) > own.upper - @fall(bounds, position)
}

// Narrows one key's bounds, unless they would cross.
pub spec fn Puzzle.narrow(self, bounds: [Bounds], position: Int) -> [Bounds] {
  opaque

  claim are_within(result, bounds)

  own = bounds.get(position) else return bounds
  if @would_cross(bounds, position) { return bounds }
  bounds.with_item_at(position, Bounds {
    lower: own.lower + @rise(bounds, position),
    upper: own.upper - @fall(bounds, position),
  })
}

// Narrows these keys in turn, so that what one learns is used by those after it.
pub spec fn Puzzle.narrow_each(self, bounds: [Bounds], positions: [Int]) -> [Bounds] {
  claim are_within(result, bounds)

  last = positions.last() else return bounds
  @narrow(@narrow_each(bounds, positions[..positions.size - 1]), last)
}

pub spec fn Puzzle.round(self, bounds: [Bounds]) -> [Bounds] {
  @narrow_each(bounds, range_list(0, bounds.size))
}

pub spec fn Puzzle.after_rounds(self, bounds: [Bounds], rounds: Int) -> [Bounds] {
  decreases rounds

  if rounds <= 0 { bounds } else { @round(@after_rounds(bounds, rounds - 1)) }
}

// Whether none of a key's counters would move either of its bounds.
pub spec fn Puzzle.is_tight(self, bounds: [Bounds], position: Int) -> Bool {
  opaque

  @rise(bounds, position) == 0 and @fall(bounds, position) == 0
}

pub spec fn Puzzle.is_settled(self, bounds: [Bounds]) -> Bool {
  every position in 0..bounds.size { @is_tight(bounds, position) }
}
