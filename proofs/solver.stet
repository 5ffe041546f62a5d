part of solver

// Whether the batch has the counters of these positions in the list.
spec fn KeyBatch.has_counters(self, puzzle: Puzzle, positions: [Int]) -> Bool {
  positions.size == @size and every at in 0..@size {
    0 <= positions[at] < puzzle.keys.size and @counters_at(at) == puzzle.counters(positions[at])
  }
}

spec fn counter_of(wiring: Wiring, key: u64, strand: Int) -> u32 {
  opaque

  require 0 <= strand < 3

  wiring.counters_of(key)[strand]
}

// Whether the first keys of the batch have their counters in one strand.
spec fn KeyBatch.has_strand(self, wiring: Wiring, strand: Int, done: Int) -> Bool {
  require 0 <= strand < 3

  every at in 0..min(done, keys_per_batch) {
    @counters[strand][at] == counter_of(wiring, @keys[at], strand)
  }
}

spec fn is_shifted(
  before: [Pair],
  after: [Pair],
  counters: [u32; 3],
  lower_change: Int,
  upper_change: Int,
) -> Bool {
  after.size == before.size and every counter, slack in after {
    if is_among(counter, counters) {
      slack.first == before[counter].first - lower_change
        and slack.second == before[counter].second + upper_change
    } else {
      slack == before[counter]
    }
  }
}

// Changing one key's bounds changes the totals of just its counters.
proof fn one_key_moved(puzzle: Puzzle, bounds: [Bounds], position: Int, now: Bounds, counter: Int) {
  require 0 <= position < bounds.size

  spec after = bounds.with_item_at(position, now)
  spec is_own = is_among(counter, puzzle.counters(position))
  claim puzzle.lowers(after, counter)
    == puzzle.lowers(bounds, counter) + if is_own { now.lower - bounds[position].lower } else { 0 }
  claim puzzle.uppers(after, counter)
    == puzzle.uppers(bounds, counter) + if is_own { now.upper - bounds[position].upper } else { 0 }

  sum_differs_at(
    range_list(0, bounds.size),
    position,
    at => if is_among(counter, puzzle.counters(at)) { after[at].lower } else { 0 },
    at => if is_among(counter, puzzle.counters(at)) { bounds[at].lower } else { 0 },
  )
}

// Whether just the first keys have their first bounds, and have told their counters.
spec fn have_started(
  puzzle: Puzzle,
  padded: PaddedSlacks,
  key_bounds: BoundsList,
  done: Int,
) -> Bool {
  opaque

  claim if result {
    padded.words.size == puzzle.sums.size and key_bounds.size() == puzzle.keys.size
  }

  bounds = key_bounds.values()
  bounds.size == puzzle.keys.size
    and padded.words.size == puzzle.sums.size
    and (every at, own in bounds {
      own == if at < done { puzzle.first_bounds(at) } else { Bounds { lower: 0, upper: 0 } }
    })
    and every counter, pair in padded.values() {
      pair.first == puzzle.sums[counter].upper
        and pair.second == pair.first + puzzle.excess(bounds, counter)
    }
}

proof fn none_have_started(
  puzzle: Puzzle,
  sums: BoundsList,
  padded: PaddedSlacks,
  key_bounds: BoundsList,
) {
  require puzzle.sums == sums.values(), identical(padded, sums.pairs)
  require key_bounds.size() == puzzle.keys.size
  require every own in key_bounds.values() { own == Bounds { lower: 0, upper: 0 } }
  claim have_started(puzzle, padded, key_bounds, 0)
}

// Whether the key at this position has been started, and nothing else has changed.
spec fn is_start(
  puzzle: Puzzle,
  position: Int,
  old_padded: PaddedSlacks,
  old_bounds: BoundsList,
  padded: PaddedSlacks,
  key_bounds: BoundsList,
) -> Bool {
  first = puzzle.first_bounds(position)
  0 <= position < old_bounds.size()
    and is_shifted(old_padded.values(), padded.values(), puzzle.counters(position), 0, first.upper)
    and key_bounds.values() == old_bounds.values().with_item_at(position, first)
}

proof fn one_more_has_started(
  puzzle: Puzzle,
  position: Int,
  old_padded: PaddedSlacks,
  old_bounds: BoundsList,
  padded: PaddedSlacks,
  key_bounds: BoundsList,
) {
  require have_started(puzzle, old_padded, old_bounds, position)
  require is_start(puzzle, position, old_padded, old_bounds, padded, key_bounds)
  claim have_started(puzzle, padded, key_bounds, position + 1)

  prove every counter, pair in padded.values() {
    pair.second == pair.first + puzzle.excess(key_bounds.values(), counter)
  } by {
    one_key_moved(puzzle, old_bounds.values(), position, puzzle.first_bounds(position), counter)
  }
}

proof fn all_have_started(puzzle: Puzzle, padded: PaddedSlacks, key_bounds: BoundsList) {
  require have_started(puzzle, padded, key_bounds, puzzle.keys.size)
  claim key_bounds.values() == puzzle.start()
  claim every counter, pair in padded.values() {
    pair.first == puzzle.room(puzzle.start(), counter)
      and pair.second == pair.first + puzzle.excess(puzzle.start(), counter)
  }

  prove key_bounds.values() == puzzle.start()
  prove every counter in 0..puzzle.sums.size { puzzle.lowers(puzzle.start(), counter) == 0 }
}

// Whether each counter has exactly its room and its excess.
spec fn are_slacks(slacks: [Pair], puzzle: Puzzle, bounds: [Bounds]) -> Bool {
  slacks.size == puzzle.sums.size and every counter, slack in slacks {
    slack.first == puzzle.room(bounds, counter) and slack.second == puzzle.excess(bounds, counter)
  }
}

spec fn is_open(open: [u64], position: Int) -> Bool {
  opaque

  0 <= position < 64 * open.size and has_bit(open[position / 64], position % 64)
}

// Whether only listed keys are open, and the bounds of all the others have met.
spec fn are_open(open: [u64], bounds: [Bounds]) -> Bool {
  open.size == bounds.size / 64 + 1
    and (every position in bounds.size..64 * open.size { not is_open(open, position) })
    and every position, own in bounds { is_open(open, position) or own.lower == own.upper }
}

// What holds of a solver's parts between the steps of a round.
spec fn are_in_step(puzzle: Puzzle, slacks: Slacks, key_bounds: BoundsList, open: [u64]) -> Bool {
  key_bounds.size() == puzzle.keys.size
    and are_open(open, key_bounds.values())
    and are_slacks(slacks.values(), puzzle, key_bounds.values())
}

proof fn slacks_follow_bounds(
  puzzle: Puzzle,
  bounds: [Bounds],
  position: Int,
  before: [Pair],
  after: [Pair],
) {
  require 0 <= position < bounds.size, not puzzle.would_cross(bounds, position)

  spec rise = puzzle.rise(bounds, position)
  spec fall = puzzle.fall(bounds, position)

  require are_slacks(before, puzzle, bounds),
    is_shifted(before, after, puzzle.counters(position), rise, -fall)

  spec narrower = Bounds {
    lower: bounds[position].lower + rise,
    upper: bounds[position].upper - fall,
  }

  claim puzzle.narrow(bounds, position) == bounds.with_item_at(position, narrower)
  claim are_slacks(after, puzzle, bounds.with_item_at(position, narrower))

  prove every counter, slack in after {
    slack.first == puzzle.room(bounds.with_item_at(position, narrower), counter)
      and slack.second == puzzle.excess(bounds.with_item_at(position, narrower), counter)
  } by {
    one_key_moved(puzzle, bounds, position, narrower, counter)
  }
}

// Whether narrowing these keys in turn gives those bounds, and whether that moves any.
spec fn leads_to(
  puzzle: Puzzle,
  before: [Bounds],
  positions: [Int],
  after: [Bounds],
  has_moved: Bool,
) -> Bool {
  opaque

  claim if result { are_within(after, before) }

  after == puzzle.narrow_each(before, positions)
    and has_moved == not every position in positions { puzzle.is_tight(before, position) }
}

proof fn one_more_key(
  puzzle: Puzzle,
  first: [Bounds],
  positions: [Int],
  before: [Bounds],
  has_moved: Bool,
  position: Int,
) {
  require leads_to(puzzle, first, positions, before, has_moved)
  claim leads_to(
    puzzle,
    first,
    positions + [position],
    puzzle.narrow(before, position),
    has_moved or not puzzle.is_tight(before, position),
  )

  if not has_moved { rounds.tight_keys_stay(puzzle, first, positions) }
}

proof fn narrowings_join(puzzle: Puzzle, bounds: [Bounds], earlier: [Int], later: [Int]) {
  decreases later.size
  claim puzzle.narrow_each(bounds, earlier + later)
    == puzzle.narrow_each(puzzle.narrow_each(bounds, earlier), later)

  if later.size > 0 {
    narrowings_join(puzzle, bounds, earlier, later[..later.size - 1])
  }
}

proof fn more_keys(
  puzzle: Puzzle,
  first: [Bounds],
  earlier: [Int],
  middle: [Bounds],
  had_moved: Bool,
  later: [Int],
  last: [Bounds],
  has_moved: Bool,
) {
  require leads_to(puzzle, first, earlier, middle, had_moved),
    leads_to(puzzle, middle, later, last, has_moved)
  claim leads_to(puzzle, first, earlier + later, last, had_moved or has_moved)

  if not had_moved { rounds.tight_keys_stay(puzzle, first, earlier) }
}

spec fn open_among(open: [u64], from: Int, to: Int) -> [Int] {
  range_list(from, to).filter(position => is_open(open, position))
}

proof fn closed_keys_stay(puzzle: Puzzle, bounds: [Bounds], open: [u64], positions: [Int]) {
  require are_open(open, bounds)
  decreases positions.size
  claim puzzle.narrow_each(bounds, positions)
    == puzzle.narrow_each(bounds, positions.filter(position => is_open(open, position)))

  if positions.last() is some(last) {
    earlier = positions[..positions.size - 1]
    closed_keys_stay(puzzle, bounds, open, earlier)
  }
}

// This is why a round can leave out the keys whose bounds have met.
proof fn closed_keys_can_be_skipped(
  solver: Solver,
  from: Int,
  to: Int,
  after: [Bounds],
  has_moved: Bool,
) {
  require not solver.is_settled
  require leads_to(
    solver.puzzle,
    solver.known(),
    open_among(solver.open, from, to),
    after,
    has_moved,
  )
  claim leads_to(solver.puzzle, solver.known(), range_list(from, to), after, has_moved)

  unfold leads_to(
    solver.puzzle,
    solver.known(),
    open_among(solver.open, from, to),
    after,
    has_moved,
  )
  closed_keys_stay(solver.puzzle, solver.known(), solver.open, range_list(from, to))
  prove every position in from..to {
    is_open(solver.open, position) or solver.puzzle.is_tight(solver.known(), position)
  } by {
    unfold solver.puzzle.is_tight(solver.known(), position)
    prove every counter in solver.puzzle.counters(position) {
      solver.slacks.values()[counter].first >= 0 and solver.slacks.values()[counter].second >= 0
    }
  }
}

// The last group of 64 runs past the end of the list.
proof fn groups_make_a_round(
  puzzle: Puzzle,
  before: [Bounds],
  end: Int,
  after: [Bounds],
  has_moved: Bool,
) {
  require end >= before.size, leads_to(puzzle, before, range_list(0, end), after, has_moved)
  claim after == puzzle.round(before) and has_moved == not puzzle.is_settled(before)
  claim has_moved or after == before

  narrowings_join(puzzle, before, range_list(0, before.size), range_list(before.size, end))

  rounds.tight_keys_stay(puzzle, puzzle.round(before), range_list(before.size, end))
}

proof fn truth_is_kept(
  puzzle: Puzzle,
  before: [Bounds],
  positions: [Int],
  after: [Bounds],
  has_moved: Bool,
) {
  require leads_to(puzzle, before, positions, after, has_moved)
  require puzzle.are_sound(before)
  claim puzzle.are_sound(after)

  rounds.narrowing_each_is_sound(puzzle, before, positions)
}

// Whether the batch's first positions are in the list, and have their keys beside them.
spec fn KeyBatch.has_keys(self, keys: [u64], size: Int) -> Bool {
  every at in 0..min(size, keys_per_batch) {
    0 <= @positions[at] < keys.size and @keys[at] == keys[@positions[at]]
  }
}

// A run of clear bits adds no open keys.
proof fn gap_is_closed(open: [u64], start: Int, group: Int, bits: u64, from: Int, to: Int) {
  require start <= 64 * group, 0 <= from <= to <= 64
  require every k in from..to {
    has_bit(bits, k) == is_open(open, 64 * group + k) and not has_bit(bits, k)
  }

  decreases to
  claim open_among(open, start, 64 * group + to) == open_among(open, start, 64 * group + from)

  if from < to {
    gap_is_closed(open, start, group, bits, from, to - 1)
    prove not has_bit(bits, to - 1) and not is_open(open, 64 * group + to - 1)
  }
}
