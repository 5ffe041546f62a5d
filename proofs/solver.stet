part of solver

// Whether the batch has the counters of these positions in the list.
spec fn Batch.has_counters(self, puzzle: Puzzle, positions: [Int]) -> Bool {
  positions.size == @size and every at in 0..@size {
    0 <= positions[at] < puzzle.keys.size and @counters_at(at) == puzzle.counters(positions[at])
  }
}

spec fn counter_of(wiring: Wiring, key: u64, strand: Int) -> u32 {
  opaque

  require 0 <= strand < 3

  wiring.counters_of(key)[strand]
}

// Whether the first keys of the batch have their counters in one strand.
spec fn Batch.has_strand(self, wiring: Wiring, strand: Int, done: Int) -> Bool {
  require 0 <= strand < 3

  every at in 0..min(done, batch_size) {
    @counters[strand][at] == counter_of(wiring, @keys[at], strand)
  }
}

spec fn is_shifted(
  before: [Pair],
  after: [Pair],
  counters: [u32; 3],
  lower_change: Int,
  upper_change: Int,
) -> Bool {
  after.size == before.size and every counter, slack in after {
    if is_among(counter, counters) {
      slack.first == before[counter].first - lower_change
        and slack.second == before[counter].second + upper_change
    } else {
      slack == before[counter]
    }
  }
}

// Changing one key's bounds changes the totals of just its counters.
proof fn one_key_moved(puzzle: Puzzle, bounds: [Bounds], position: Int, now: Bounds, counter: Int) {
  require 0 <= position < bounds.size

  spec after = bounds.with_item_at(position, now)
  spec is_own = is_among(counter, puzzle.counters(position))
  claim puzzle.lowers(after, counter)
    == puzzle.lowers(bounds, counter) + if is_own { now.lower - bounds[position].lower } else { 0 }
  claim puzzle.uppers(after, counter)
    == puzzle.uppers(bounds, counter) + if is_own { now.upper - bounds[position].upper } else { 0 }

  sum_differs_at(
    range_list(0, bounds.size),
    position,
    at => if is_among(counter, puzzle.counters(at)) { after[at].lower } else { 0 },
    at => if is_among(counter, puzzle.counters(at)) { bounds[at].lower } else { 0 },
  )
  sum_differs_at(
    range_list(0, bounds.size),
    position,
    at => if is_among(counter, puzzle.counters(at)) { after[at].upper } else { 0 },
    at => if is_among(counter, puzzle.counters(at)) { bounds[at].upper } else { 0 },
  )
}

// Whether just the first keys have their first bounds, and have told their counters.
spec fn have_started(puzzle: Puzzle, sums: Pairs, key_bounds: Pairs, done: Int) -> Bool {
  opaque

  claim if result {
    sums.words.size == puzzle.sums.size and key_bounds.words.size == puzzle.keys.size
  }

  bounds = key_bounds.as_bounds()
  key_bounds.holds_bounds()
    and bounds.size == puzzle.keys.size
    and sums.words.size == puzzle.sums.size
    and (every at, own in bounds {
      own == if at < done { puzzle.first_bounds(at) } else { Bounds { lower: 0, upper: 0 } }
    })
    and every counter, pair in sums.values() {
      pair.first == puzzle.sums[counter].upper
        and pair.second == pair.first + puzzle.excess(bounds, counter)
    }
}

proof fn none_have_started(puzzle: Puzzle, sums: Pairs, key_bounds: Pairs) {
  require sums.holds_bounds(),
    puzzle.sums == sums.as_bounds(),
    key_bounds.words.size == puzzle.keys.size
  require every pair in key_bounds.values() { pair.first == 0 and pair.second == 0 }
  claim have_started(puzzle, sums, key_bounds, 0)

  prove every counter in 0..puzzle.sums.size { puzzle.uppers(key_bounds.as_bounds(), counter) == 0 }
}

// Whether the key at this position has been started, and nothing else has changed.
spec fn is_start(
  puzzle: Puzzle,
  position: Int,
  old_sums: Pairs,
  old_bounds: Pairs,
  sums: Pairs,
  key_bounds: Pairs,
) -> Bool {
  first = puzzle.first_bounds(position)
  0 <= position < old_bounds.words.size
    and is_shifted(old_sums.values(), sums.values(), puzzle.counters(position), 0, first.upper)
    and key_bounds.holds_bounds()
    and key_bounds.as_bounds() == old_bounds.as_bounds().with_item_at(position, first)
}

proof fn one_more_has_started(
  puzzle: Puzzle,
  position: Int,
  old_sums: Pairs,
  old_bounds: Pairs,
  sums: Pairs,
  key_bounds: Pairs,
) {
  require have_started(puzzle, old_sums, old_bounds, position)
  require is_start(puzzle, position, old_sums, old_bounds, sums, key_bounds)
  claim have_started(puzzle, sums, key_bounds, position + 1)

  unfold have_started(puzzle, old_sums, old_bounds, position)
  prove every counter, pair in sums.values() {
    pair.second == pair.first + puzzle.excess(key_bounds.as_bounds(), counter)
  } by {
    one_key_moved(puzzle, old_bounds.as_bounds(), position, puzzle.first_bounds(position), counter)
  }
}

proof fn all_have_started(puzzle: Puzzle, sums: Pairs, key_bounds: Pairs) {
  require have_started(puzzle, sums, key_bounds, puzzle.keys.size)
  claim key_bounds.holds_bounds() and key_bounds.as_bounds() == puzzle.start()
  claim every counter, pair in sums.values() {
    pair.first == puzzle.room(puzzle.start(), counter)
      and pair.second == pair.first + puzzle.excess(puzzle.start(), counter)
  }

  unfold have_started(puzzle, sums, key_bounds, puzzle.keys.size)
  prove key_bounds.as_bounds() == puzzle.start()
  prove every counter in 0..puzzle.sums.size { puzzle.lowers(puzzle.start(), counter) == 0 }
}

// Whether each counter has exactly its room and its excess.
spec fn are_slacks(slacks: [Pair], puzzle: Puzzle, bounds: [Bounds]) -> Bool {
  slacks.size == puzzle.sums.size and every counter, slack in slacks {
    slack.first == puzzle.room(bounds, counter) and slack.second == puzzle.excess(bounds, counter)
  }
}

spec fn is_open(open: [u64], position: Int) -> Bool {
  opaque

  0 <= position < 64 * open.size and has_bit(open[position / 64], position % 64)
}

// Whether only listed keys are open, and the bounds of all the others have met.
spec fn are_open(open: [u64], bounds: [Bounds]) -> Bool {
  open.size == bounds.size / 64 + 1
    and (every position in bounds.size..64 * open.size { not is_open(open, position) })
    and every position, own in bounds { is_open(open, position) or own.lower == own.upper }
}
