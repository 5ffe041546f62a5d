// Recovers the counts of one layer's keys from the sums in its counters, by passing bounds back and
// forth between them.
//
// A key can't have more than a counter holds less the least that its other keys have, and it can't
// have less than the counter holds less the most that they have. Each counter keeps those two
// differences for all of its keys together, so a key's step reads only its own three counters.
//
// Each kind of step has a general form, and a fast loop for small numbers, which stops at any key
// that needs the general one. Both are proved to take the steps that rounds.stet describes.

must only panic explicitly

part proofs/solver

import masks
import ./bounds { Bounds, Count, are_within }
import ./events { Event, are_true }
import ./layer { Wiring, is_among }
import ./pairs { Pair, Pairs, first_in, is_small, second_in, word_of }
import ./rounds { Puzzle }

// No counts for these keys could have made these sums.
pub data Contradiction {}

pub type Solver {
  wiring: Wiring,
  key_bounds: Pairs,
  // A counter's first number is its room: the most that it may hold, less its keys' lower bounds.
  // The second is its excess: its keys' upper bounds, less the least that it may hold.
  slacks: Pairs,
  // A bit for each key, which is set unless its bounds are known to have met.
  open: List<u64>,
  // Whether the last round changed nothing, so that no later one will.
  pub readonly is_settled: Bool = false,
  pub readonly puzzle: ProofOnly<Puzzle>,
  pub readonly events: ProofOnly<List<Event>>,
}
  claim @wiring == @puzzle.wiring and @key_bounds.words.size == @puzzle.keys.size
  claim @key_bounds.holds_bounds() and are_open(@open, @key_bounds.as_bounds())
  // The slacks are given back once they can't narrow any key.
  claim if @is_settled {
    @puzzle.is_settled(@key_bounds.as_bounds())
  } else {
    are_slacks(@slacks.values(), @puzzle, @key_bounds.as_bounds())
  }
  claim if @puzzle.is_made_by(@events) { are_true(@key_bounds.as_bounds(), @puzzle.keys, @events) }

const batch_size = 512

// How many keys ahead a loop asks for the counters that it will need.
const lookahead = 32

// Some keys whose counters are worked out together, so that those can be fetched ahead of time.
type Batch {
  size: Int where 0 <= it <= batch_size = 0,
  positions: [Int; batch_size + lookahead] = [0; batch_size + lookahead],
  keys: [u64; batch_size] = [0; batch_size],
  counters: [[u32; batch_size + lookahead]; 3] = [[0; batch_size + lookahead]; 3],
}

type InBatch = Int where 0 <= it <= batch_size

// Each key's bounds.
pub spec fn Solver.known(self) -> [Bounds] { @key_bounds.as_bounds() }

// Starts each key between 0 and the smallest of its sums. `sums` has bounds for each counter.
pub fn Solver.new(
  wiring: Wiring,
  take sums: Pairs,
  keys: [u64],
  events: ProofOnly<List<Event>>,
) -> Solver fails Contradiction {
  require sums.words.size == wiring.size()
  proved require sums.holds_bounds()
  spec puzzle = Puzzle { wiring, keys, sums: (old sums).as_bounds() }
  claim fails == any counter in 0..puzzle.sums.size { puzzle.excess(puzzle.start(), counter) < 0 }
  claim if puzzle.is_made_by(events) { succeeds }
  claim if succeeds {
    result.puzzle == puzzle
      and result.events == events
      and result.known() == puzzle.start()
      and not result.is_settled
  }

  // Each sum's second number starts as its width, and gets the upper bounds of its keys.
  var key_bounds = Pairs.new(keys.size), batch = Batch {}, start: Size = 0
  proof none_have_started(puzzle, sums, key_bounds)
  while start < keys.size {
    invariant start <= keys.size and have_started(puzzle, sums, key_bounds, start)

    batch.size = min(batch_size, keys.size - start)
    batch.keys[..batch.size].copy_from(keys[start..start + batch.size])
    batch.find_counters(wiring, sums.words)
    prove batch.has_counters(puzzle, range_list(start, start + batch.size))

    var at: InBatch = 0
    while at < batch.size {
      invariant at <= batch.size and have_started(puzzle, sums, key_bounds, start + at)

      at = start_small(edit sums, edit key_bounds, batch, start, at, proof_only(puzzle))
      if at == batch.size { break }
      batch.prefetch_large(sums, at + lookahead / 2)
      start_key(edit sums, edit key_bounds, start + at, batch.counters_at(at), proof_only(puzzle))
      at += 1
    }

    start += batch.size
  }

  proof all_have_started(puzzle, sums, key_bounds)
  proof if puzzle.is_made_by(events) {
    rounds.start_is_true(puzzle, events)
    rounds.true_bounds_leave_no_shortfall(puzzle, events, puzzle.start())
  }

  open = all_open(keys.size)
  Solver { wiring, key_bounds, slacks: slacks_from(sums), open, puzzle: proof_only(puzzle), events }
}

fn all_open(size: Size) -> List<u64> {
  claim result.size == size / 64 + 1
  claim every position in 0..64 * result.size { is_open(result, position) == (position < size) }

  var open = List.filled(size / 64, u64.max_value())
  open.push((u64(1) << (size % 64)) - 1)
  open
}

// Gives a key its first bounds, and tells its counters.
fn start_key(
  edit sums: Pairs,
  edit key_bounds: Pairs,
  position: Size,
  counters: [u32; 3],
  puzzle: ProofOnly<Puzzle>,
) {
  proved require position < puzzle.keys.size and counters == puzzle.counters(position)
  proved require have_started(puzzle, sums, key_bounds, position)
  claim have_started(puzzle, sums, key_bounds, position + 1)

  upper = least_slack(sums, counters).first
  prove upper == puzzle.first_bounds(position).upper and key_bounds.holds_bounds()
  shift(edit sums, counters, 0, upper)
  key_bounds.set_bounds(position, Bounds { lower: 0, upper })
  proof one_more_has_started(puzzle, position, old sums, old key_bounds, sums, key_bounds)
}

// Does `start_key` for the batch's keys from `from`, and returns where it had to stop. The batch
// begins at `start` in the list.
fn start_small(
  edit sums: Pairs,
  edit key_bounds: Pairs,
  batch: Batch,
  start: Size,
  from: InBatch,
  puzzle: ProofOnly<Puzzle>,
) -> InBatch {
  proved require from <= batch.size
    and batch.has_counters(puzzle, range_list(start, start + batch.size))
  proved require have_started(puzzle, sums, key_bounds, start + from)
  claim from <= result <= batch.size and have_started(puzzle, sums, key_bounds, start + result)

  for at in from..batch.size {
    invariant have_started(puzzle, sums, key_bounds, start + at)

    batch.prefetch(sums.words, at + lookahead)
    if not start_if_small(edit sums, edit key_bounds, start + at, batch.counters_at(at), puzzle) {
      return at
    }
  }

  batch.size
}

// Does `start_key` if all its numbers are small. Otherwise it does nothing, and returns false.
inline fn start_if_small(
  edit sums: Pairs,
  edit key_bounds: Pairs,
  position: Int,
  counters: [u32; 3],
  puzzle: ProofOnly<Puzzle>,
) -> Bool {
  proved require 0 <= position < puzzle.keys.size and counters == puzzle.counters(position)
  proved require have_started(puzzle, sums, key_bounds, position)
  claim have_started(puzzle, sums, key_bounds, position + Int(result))

  [a, b, c] = counters
  (x, y, z) = (sums.word(a), sums.word(b), sums.word(c))
  least = min(x, min(y, z))
  if least < 0 { return false }

  upper = first_in(least)
  prove upper == puzzle.first_bounds(position).upper and key_bounds.holds_bounds()
  if (((x + upper) | (y + upper) | (z + upper)) & (1 << 31)) != 0 { return false }

  prove is_small(x + upper) and is_small(y + upper) and is_small(z + upper)
  sums.set_word(a, x + upper)
  sums.set_word(b, y + upper)
  sums.set_word(c, z + upper)
  key_bounds.set_word(position, word_of(upper, upper))
  prove is_shifted((old sums).values(), sums.values(), counters, 0, upper)
  proof one_more_has_started(puzzle, position, old sums, old key_bounds, sums, key_bounds)
  true
}

// Takes each counter's upper bound from its second number, which leaves its excess.
fn slacks_from(take sums: Pairs) -> Pairs fails Contradiction {
  spec given = (old sums).values()
  claim fails == any pair in given { pair.second < pair.first }
  claim if succeeds {
    result.words.size == given.size and every counter, slack in result.values() {
      slack.first == given[counter].first and slack.second == given[counter].second - slack.first
    }
  }

  for counter in 0..sums.words.size {
    invariant sums.words.size == given.size
    invariant every other, pair in sums.values() {
      pair.first == given[other].first
        and pair.second == given[other].second - if other < counter { pair.first } else { 0 }
    }

    word = sums.word(counter)
    if word >= 0 and second_in(word) >= first_in(word) {
      sums.set_word(counter, word - first_in(word))
      continue
    }

    Pair { first, second } = sums.get(counter)
    if second < first { fail Contradiction {} }
    sums.set(counter, Pair { first, second: second - first })
  }

  sums
}

// Returns the bounds of the key at this position in the list.
pub inline fn Solver.bounds(self, position: Size) -> Bounds {
  require position < @key_bounds.words.size
  claim result == @known()[position]

  @key_bounds.bounds(position)
}

pub fn Solver.all_bounds(self) -> List<Bounds> {
  claim result == @known()

  @key_bounds.all_bounds()
}

// Runs rounds until one changes nothing, or `max_rounds` have run. `keys` is the list that the
// solver began with.
pub fn Solver.tighten(edit self, keys: [u64], max_rounds: Count) fails Contradiction {
  require keys.size == @key_bounds.words.size
  tested claim if @puzzle.is_made_by(@events) { succeeds }
  tested claim are_within(@known(), (old self).known())

  var batch = Batch {}
  for _ in 0..max_rounds {
    if @is_settled { break }
    @run_round(keys, edit batch)
  }

  if @is_settled { @slacks = Pairs.new(0) }
}

// Tightens each open key in turn, so that what one learns is used by those after it.
fn Solver.run_round(edit self, keys: [u64], edit batch: Batch) fails Contradiction {
  var has_changed = false, group = 0
  while group < @open.size {
    group = batch.gather(keys, @open, group)
    batch.find_counters(@wiring, @slacks.words)

    var at = 0
    while at < batch.size {
      (stop, has_moved) = narrow_small(edit @slacks, edit @key_bounds, edit @open, batch, at)
      if has_moved { has_changed = true }
      if stop == batch.size { break }
      batch.prefetch_large(@slacks, stop + lookahead / 2)
      if @narrow(batch.positions[stop], batch.counters_at(stop)) { has_changed = true }
      at = stop + 1
    }
  }

  @is_settled = not has_changed
}

// Tightens one key, and returns whether its bounds moved.
fn Solver.narrow(edit self, position: Size, counters: [u32; 3]) -> Bool fails Contradiction {
  bounds = @key_bounds.bounds(position)
  least = least_slack(@slacks, counters)
  narrower = narrowed(bounds, least.first, least.second)
  @open[position >> 6] &= ~(u64(narrower.lower == narrower.upper) << (position & 63))
  if narrower == bounds { return false }

  shift(edit @slacks, counters, narrower.lower - bounds.lower, narrower.upper - bounds.upper)
  @key_bounds.set_bounds(position, narrower)
  true
}

// Does `narrow` for the batch's keys from `from`. Returns where it had to stop, and whether any
// bounds moved. It has no branch on whether they did, since that can't be predicted.
simd fn narrow_small(
  edit slacks: Pairs,
  edit key_bounds: Pairs,
  edit open: [u64],
  batch: Batch,
  from: InBatch,
) -> (InBatch, Bool) {
  var all_moves = 0
  for at in from..batch.size {
    batch.prefetch(slacks.words, at + lookahead)
    key_bounds.words.prefetch(batch.positions[at + lookahead])
    position = batch.positions[at]
    [a, b, c] = batch.counters_at(at)
    (x, y, z, own) = (slacks.word(a), slacks.word(b), slacks.word(c), key_bounds.word(position))
    least = min(x, min(y, z))
    if least < 0 or own < 0 { return (at, all_moves != 0) }

    width = second_in(own)
    rise = max(width - min(second_in(x), min(second_in(y), second_in(z))), 0)
    fall = max(width - first_in(least), 0)
    if rise + fall > width { return (at, all_moves != 0) }

    change = word_of(rise, fall)
    slacks.set_word(a, x - change)
    slacks.set_word(b, y - change)
    slacks.set_word(c, z - change)
    key_bounds.set_word(position, own - word_of(fall, rise + fall))
    open[position >> 6] &= ~(u64(rise + fall == width) << (position & 63))
    all_moves |= change
  }

  (batch.size, all_moves != 0)
}

// A count is at most `room` above its lower bound, and at most `excess` below its upper one.
inline fn narrowed(bounds: Bounds, room: Count, excess: i128) -> Bounds fails Contradiction {
  width = bounds.upper - bounds.lower
  upper = bounds.lower + min(room, width)
  lower = bounds.upper - Int(min(excess, width))
  if lower > upper { fail Contradiction {} }
  Bounds { lower, upper }
}

// The least room and the least excess among a key's counters.
inline fn least_slack(slacks: Pairs, counters: [u32; 3]) -> Pair {
  (x, y, z) = (slacks.get(counters[0]), slacks.get(counters[1]), slacks.get(counters[2]))
  Pair {
    first: min(x.first, min(y.first, z.first)),
    second: min(x.second, min(y.second, z.second)),
  }
}

// Tells a key's counters how far its bounds have moved.
inline fn shift(edit slacks: Pairs, counters: [u32; 3], lower_change: Int, upper_change: Int) {
  proved require counters[0] < counters[1] < counters[2] < slacks.words.size
  proved require every counter in counters {
    0 <= lower_change <= slacks.values()[counter].first
      and slacks.values()[counter].second + upper_change >= 0
  }

  claim is_shifted((old slacks).values(), slacks.values(), counters, lower_change, upper_change)

  for counter in counters {
    Pair { first, second } = slacks.get(counter)
    slacks.set(counter, Pair { first: first - lower_change, second: second + upper_change })
  }
}

// Refills the batch with the open keys of whole groups of 64, and returns the next group.
simd fn Batch.gather(edit self, keys: [u64], open: [u64], first_group: Size) -> Size {
  var size = 0, group = first_group
  while group < open.size and size <= batch_size - 64 {
    var bits = open[group]
    while bits != 0 {
      position = 64 * group + masks.first_set_bit(bits)
      @positions[size] = position
      @keys[size] = keys[position]
      size += 1
      bits = masks.clear_first_set_bit(bits)
    }

    group += 1
  }

  @size = size
  group
}

// Works out each key's counters, and asks for the first few from memory.
simd fn Batch.find_counters(edit self, wiring: Wiring, words: [Int]) {
  claim every at in 0..@size { @counters_at(at) == wiring.counters_of(@keys[at]) }

  for group in 0..(@size + 7) / 8 {
    invariant every strand in 0..3 { @has_strand(wiring, strand, 8 * group) }

    start = 8 * group
    var hashes = [u64(0); 8]
    for k in 0..8 { hashes[k] = wiring.hash(@keys[start + k]) }
    prove every k in 0..8 { hashes[k] == wiring.hash(@keys[start + k]) }
    for strand in 0..3 {
      invariant every other in 0..3 {
        @has_strand(wiring, other, if other < strand { start + 8 } else { start })
      }

      for k in 0..8 {
        invariant every other in 0..3 {
          @has_strand(
            wiring,
            other,
            start + if other < strand { 8 } else if other == strand { k } else { 0 },
          )
        }

        @counters[strand][start + k] = u32.wrap(wiring.counter_in(strand, hashes[k]))
        prove @counters[strand][start + k] == counter_of(wiring, @keys[start + k], strand)
      }
    }
  }

  for at in 0..lookahead { @prefetch(words, at) }
}

inline fn Batch.counters_at(self, at: Size) -> [u32; 3] {
  require at < batch_size + lookahead

  [@counters[0][at], @counters[1][at], @counters[2][at]]
}

inline fn Batch.prefetch(self, words: [Int], at: Size) {
  require at < batch_size + lookahead

  for counter in @counters_at(at) { words.prefetch(counter) }
}

// This reads the counters' words, so it follows some way behind `prefetch`.
inline fn Batch.prefetch_large(self, pairs: Pairs, at: Size) {
  require at < batch_size + lookahead

  for counter in @counters_at(at) { pairs.prefetch_if_large(counter) }
}
