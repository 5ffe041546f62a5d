// Recovers the counts of one layer's keys from the sums in its counters, by passing bounds back and
// forth between them.
//
// A key can't have more than a counter holds less the least that its other keys have, and it can't
// have less than the counter holds less the most that they have. Each counter keeps those two
// differences for all of its keys together, so a key's step reads only its own three counters.

part proofs/solver

import ./bounds { Bounds, Count, are_within }
import ./events { Event, has_no_repeats, is_complete, true_count }
import ./layer { Wiring, is_among }

// No counts for these keys could have made these sums.
pub data Contradiction {}

type Unknown { counters: [u32; 3], bounds: Bounds, truth: ProofOnly<Truth> }

spec data Truth { count: Int }

type Slack {
  // The most that the counter may hold, less its keys' lower bounds.
  room: Count,
  // Its keys' upper bounds, less the least that it may hold. Their sum can be too large for an Int.
  excess: i128,
}

pub type Solver {
  unknowns: List<Unknown>,
  slacks: List<Slack>,
  // Whether the last round changed nothing, so that no later one will.
  pub readonly is_settled: Bool = false,
}
  claim every unknown in @unknowns { are_in_order(unknown.counters, @slacks.size) }
  claim every slack in @slacks { slack.excess >= 0 }

// Each key's bounds, and its true count.
pub spec fn Solver.known(self) -> [Bounds] { @unknowns.map(unknown => unknown.bounds) }
pub spec fn Solver.truths(self) -> [Int] { @unknowns.map(unknown => unknown.truth.count) }

// Whether each true count is within its bounds, and each counter has the slack to keep it there.
pub spec fn Solver.is_sound(self) -> Bool {
  claim if result {
    every position, bounds in @known() { bounds.has(@truths()[position]) }
  }

  are_sound(@unknowns, @slacks)
}

// Starts each key between 0 and the smallest of its sums. `sums` has bounds for each counter.
pub fn Solver.new(
  wiring: Wiring,
  sums: [Bounds],
  keys: [u64],
  events: ProofOnly<List<Event>>,
) -> Solver fails Contradiction {
  require sums.size == wiring.size()
  spec is_true =
    is_complete(keys, events) and has_no_repeats(keys) and wiring.has_sums(events, sums)
  claim if is_true { succeeds and result.is_sound() }
  claim if succeeds { result.truths() == keys.map(key => true_count(events, key)) }

  var slacks = sums.map(sum => Slack { room: sum.upper, excess: -sum.lower })
  var unknowns = List<Unknown>()
  unknowns.reserve(keys.size)
  for at, key in keys {
    invariant unknowns.size == at and slacks.size == sums.size

    invariant if is_true {
      every unknown in unknowns { unknown.bounds.has(unknown.truth.count) }
    }

    invariant every counter, slack in slacks {
      slack.room == sums[counter].upper
        and above_lower(unknowns, counter) == listed_sum(wiring, keys[..at], events, counter)
        and slack.excess
          == below_upper(unknowns, counter) + above_lower(unknowns, counter) - sums[counter].lower
    }

    counters = wiring.counters_of(key)
    upper = least_room(slacks, counters)
    proof count_is_at_most_sums(wiring, events, key)
    shift(edit slacks, counters, 0, upper)
    spec truth = Truth { count: true_count(events, key) }
    unknowns.push(Unknown {
      counters,
      bounds: Bounds { lower: 0, upper },
      truth: proof_only(truth),
    })
  }

  prove if is_true {
    every counter, slack in slacks {
      0 <= below_upper(unknowns, counter) <= slack.excess
        and above_lower(unknowns, counter) <= slack.room
    }
  } by {
    prove every counter in 0..slacks.size {
      listed_sum(wiring, keys, events, counter) == wiring.true_sum(events, counter)
    } by {
      listed_sum_is_true_sum(wiring, keys, events, counter)
    }
  }

  if slacks.any(slack => slack.excess < 0) { fail Contradiction {} }
  Solver { unknowns, slacks }
}

// Returns the bounds of the key at this position in the list.
pub fn Solver.bounds(self, position: Size) -> Bounds {
  require position < @unknowns.size
  claim result == @known()[position]

  @unknowns[position].bounds
}

pub fn Solver.all_bounds(self) -> List<Bounds> {
  claim result == @known()

  @unknowns.map(unknown => unknown.bounds)
}

// Runs rounds until one changes nothing, or `max_rounds` have run.
pub fn Solver.tighten(edit self, max_rounds: Count) fails Contradiction {
  claim if (old self).is_sound() { succeeds and @is_sound() }
  claim @truths() == (old self).truths() and are_within(@known(), (old self).known())

  for _ in 0..max_rounds {
    if @is_settled { return }
    @run_round()
  }
}

// Tightens each key in turn, so that what one learns is used by those after it.
fn Solver.run_round(edit self) fails Contradiction {
  claim if (old self).is_sound() { succeeds and @is_sound() }
  claim @truths() == (old self).truths() and are_within(@known(), (old self).known())

  var has_changed = false
  for position in 0..@unknowns.size {
    invariant if (old self).is_sound() { @is_sound() }

    if @narrow(position) { has_changed = true }
  }

  @is_settled = not has_changed
}

// Tightens one key, and returns whether its bounds moved.
inline fn Solver.narrow(edit self, position: Size) -> Bool fails Contradiction {
  require position < @unknowns.size
  claim if (old self).is_sound() { succeeds and @is_sound() }
  claim @truths() == (old self).truths() and are_within(@known(), (old self).known())

  Unknown { counters, bounds, .. } = @unknowns[position]
  if bounds.lower == bounds.upper { return false }

  // This key's distance from its bounds is part of each of its counters' totals, so it's no larger.
  prove if @is_sound() { fits_slacks(@unknowns[position], @slacks) }

  narrower = narrowed(bounds, least_room(@slacks, counters), least_excess(@slacks, counters))
  if narrower == bounds { return false }

  shift(edit @slacks, counters, narrower.lower - bounds.lower, narrower.upper - bounds.upper)
  @unknowns[position].bounds = narrower

  true
}

// A count is at most `room` above its lower bound, and at most `excess` below its upper one.
inline fn narrowed(bounds: Bounds, room: Count, excess: i128) -> Bounds fails Contradiction {
  width = bounds.upper - bounds.lower
  upper = bounds.lower + min(room, width)
  lower = bounds.upper - Int(min(excess, width))
  if lower > upper { fail Contradiction {} }
  Bounds { lower, upper }
}

inline fn least_room(slacks: [Slack], counters: [u32; 3]) -> Count {
  min(slacks[counters[0]].room, min(slacks[counters[1]].room, slacks[counters[2]].room))
}

inline fn least_excess(slacks: [Slack], counters: [u32; 3]) -> i128 {
  min(slacks[counters[0]].excess, min(slacks[counters[1]].excess, slacks[counters[2]].excess))
}

// Tells a key's counters how far its bounds have moved.
inline fn shift(edit slacks: [Slack], counters: [u32; 3], lower_change: Int, upper_change: Int) {
  proved require are_in_order(counters, slacks.size)
  proved require 0 <= lower_change <= least_room(slacks, counters)
  claim is_shifted(old slacks, slacks, counters, lower_change, upper_change)

  slacks[counters[0]].shift(lower_change, upper_change)
  slacks[counters[1]].shift(lower_change, upper_change)
  slacks[counters[2]].shift(lower_change, upper_change)
}

inline fn Slack.shift(edit self, lower_change: Int, upper_change: Int) {
  @room -= lower_change
  @excess += upper_change
}
