// Recovers the counts of one layer's keys from the sums in its counters, by passing bounds back and
// forth between them.
//
// A key can't have more than a counter holds less the least that its other keys have, and it can't
// have less than the counter holds less the most that they have. Each counter keeps those two
// differences for all of its keys together, so a key's step reads only its own three counters.

import ./bounds { Bounds, Count }
import ./layer { Wiring }

// No counts for these keys could have made these sums.
pub data Contradiction {}

type Unknown { counters: [u32; 3], bounds: Bounds }

type Slack {
  // The most that the counter may hold, less its keys' lower bounds.
  room: Count,
  // Its keys' upper bounds, less the least that it may hold. Their sum can be too large for an Int.
  excess: i128,
}

pub type Solver {
  unknowns: List<Unknown>,
  slacks: List<Slack>,
  // Whether the last round changed nothing, so that no later one will.
  pub readonly is_settled: Bool = false,
}

// Starts each key between 0 and the smallest of its sums. `sums` has bounds for each counter.
pub fn Solver.new(wiring: Wiring, sums: [Bounds], keys: [u64]) -> Solver fails Contradiction {
  var slacks = sums.map(sum => Slack { room: sum.upper, excess: -sum.lower })
  var unknowns = List<Unknown>()
  unknowns.reserve(keys.size)
  for key in keys {
    counters = wiring.counters_of(key)
    upper = least_room(slacks, counters)
    shift(edit slacks, counters, 0, upper)
    unknowns.push(Unknown { counters, bounds: Bounds { lower: 0, upper } })
  }

  if slacks.any(slack => slack.excess < 0) { fail Contradiction {} }
  Solver { unknowns, slacks }
}

// Returns the bounds of the key at this position in the list.
pub fn Solver.bounds(self, position: Size) -> Bounds { @unknowns[position].bounds }

pub fn Solver.all_bounds(self) -> List<Bounds> { @unknowns.map(unknown => unknown.bounds) }

// Runs rounds until one changes nothing, or `max_rounds` have run.
pub fn Solver.tighten(edit self, max_rounds: Count) fails Contradiction {
  for _ in 0..max_rounds {
    if @is_settled { return }
    @run_round()
  }
}

// Tightens each key in turn, so that what one learns is used by those after it.
fn Solver.run_round(edit self) fails Contradiction {
  var has_changed = false
  for position in 0..@unknowns.size {
    Unknown { counters, bounds } = @unknowns[position]
    if bounds.lower == bounds.upper { continue }

    narrower = narrowed(bounds, least_room(@slacks, counters), least_excess(@slacks, counters))
    if narrower == bounds { continue }

    shift(edit @slacks, counters, narrower.lower - bounds.lower, narrower.upper - bounds.upper)
    @unknowns[position].bounds = narrower
    has_changed = true
  }

  @is_settled = not has_changed
}

// A count is at most `room` above its lower bound, and at most `excess` below its upper one.
inline fn narrowed(bounds: Bounds, room: Count, excess: i128) -> Bounds fails Contradiction {
  width = bounds.upper - bounds.lower
  upper = bounds.lower + min(room, width)
  lower = bounds.upper - Int(min(excess, width))
  if lower > upper { fail Contradiction {} }
  Bounds { lower, upper }
}

inline fn least_room(slacks: [Slack], counters: [u32; 3]) -> Count {
  min(slacks[counters[0]].room, min(slacks[counters[1]].room, slacks[counters[2]].room))
}

inline fn least_excess(slacks: [Slack], counters: [u32; 3]) -> i128 {
  min(slacks[counters[0]].excess, min(slacks[counters[1]].excess, slacks[counters[2]].excess))
}

// Tells a key's counters how far its bounds have moved.
inline fn shift(edit slacks: [Slack], counters: [u32; 3], lower_change: Int, upper_change: Int) {
  for counter in counters {
    slacks[counter].room -= lower_change
    slacks[counter].excess += upper_change
  }
}
