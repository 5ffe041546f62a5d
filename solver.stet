// Recovers the counts of one layer's keys from the sums in its counters, by passing bounds back and
// forth between them.
//
// A key can't have more than a counter holds less the least that its other keys have, and it can't
// have less than the counter holds less the most that they have. Each counter keeps those two
// differences for all of its keys together, so a key's step reads only its own three counters.
//
// Each kind of step has a general form, and a fast loop for small numbers, which stops at any key
// that needs the general one. Both are proved to take the steps that rounds.stet describes.

must only panic explicitly

part proofs/solver

import masks
import ./bounds { Bounds, Count, are_within }
import ./bounds_list { BoundsList }
import ./pairs { Pair, Pairs, first_in, is_small, second_in, word_of }
import ./rounds { Puzzle }
import ./wiring { Wiring, is_among }

// No counts for these keys could have made these sums.
pub data Contradiction {}

// A pair for each counter. The first number is its room: the most that it may hold, less its keys'
// lower bounds. The second is its excess: its keys' upper bounds, less the least that it may hold.
type Slacks = Pairs

// An excess may be negative until every key has started, and a pair can't hold that. So until then,
// each is padded by adding its counter's room.
type PaddedSlacks = Slacks

pub type Solver {
  wiring: Wiring,
  key_bounds: BoundsList,
  slacks: Slacks,
  // A bit for each key, which is set unless its bounds are known to have met.
  open: List<u64>,
  // Whether the last round changed nothing, so that no later one will.
  pub readonly is_settled: Bool = false,
  pub readonly puzzle: ProofOnly<Puzzle>,
}
  claim @wiring == @puzzle.wiring and @key_bounds.size() == @puzzle.keys.size
  claim are_open(@open, @key_bounds.values())
  // The slacks are given back once they can't narrow any key.
  claim if @is_settled {
    @puzzle.is_settled(@key_bounds.values())
  } else {
    are_slacks(@slacks.values(), @puzzle, @key_bounds.values())
  }
  claim @puzzle.are_sound(@key_bounds.values())

const keys_per_batch = 512

// How many keys ahead a loop asks for the counters that it will need.
const lookahead = 32

// Some keys whose counters are worked out together, so that those can be fetched ahead of time.
type KeyBatch {
  size: Int where 0 <= it <= keys_per_batch = 0,
  positions: [Int; keys_per_batch + lookahead] = [0; keys_per_batch + lookahead],
  keys: [u64; keys_per_batch] = [0; keys_per_batch],
  counters: [[u32; keys_per_batch + lookahead]; 3] = [[0; keys_per_batch + lookahead]; 3],
}

type InBatch = Int where 0 <= it <= keys_per_batch

// Each key's bounds.
pub spec fn Solver.known(self) -> [Bounds] { @key_bounds.values() }

// Starts each key between 0 and the smallest of its sums. `sums` has bounds for each counter.
pub fn Solver.new(wiring: Wiring, take sums: BoundsList, keys: [u64]) -> Solver
    fails Contradiction {
  require sums.size() == wiring.size()
  spec puzzle = Puzzle { wiring, keys, sums: (old sums).values() }
  claim fails == any counter in 0..puzzle.sums.size { puzzle.excess(puzzle.start(), counter) < 0 }
  claim terminates
  claim if puzzle.is_solvable() { succeeds }
  claim if succeeds {
    result.puzzle == puzzle and result.known() == puzzle.start() and not result.is_settled
  }

  var padded = first_slacks(sums)
  var key_bounds = BoundsList.new(keys.size), batch = KeyBatch {}, start: Size = 0
  proof none_have_started(puzzle, old sums, padded, key_bounds)
  while start < keys.size {
    invariant start <= keys.size and have_started(puzzle, padded, key_bounds, start)

    batch.size = min(keys_per_batch, keys.size - start)
    batch.keys[..batch.size].copy_from(keys[start..start + batch.size])
    batch.find_counters(wiring, padded.words)

    var at: InBatch = 0
    while at < batch.size {
      // The fast loop and the general step take turns at starting the next key.
      invariant at <= batch.size and have_started(puzzle, padded, key_bounds, start + at)
      decreases batch.size - at

      at = start_small(edit padded, edit key_bounds, batch, start, at, proof_only(puzzle))
      if at == batch.size { break }
      batch.prefetch_large(padded, at + lookahead / 2)
      start_key(edit padded, edit key_bounds, start + at, batch.counters_at(at), proof_only(puzzle))
      at += 1
    }

    start += batch.size
  }

  proof all_have_started(puzzle, padded, key_bounds)
  proof rounds.start_is_sound(puzzle)

  open = all_open(keys.size)
  Solver { wiring, key_bounds, slacks: without_padding(padded), open, puzzle: proof_only(puzzle) }
}

// Before any key starts, a counter's room is its sum's upper bound, and its padded excess is the
// sum's width. The sums are packed in just that way, so they needn't be copied.
inline fn first_slacks(take sums: BoundsList) -> PaddedSlacks { sums.into_pairs() }

fn all_open(size: Size) -> List<u64> {
  claim result.size == size / 64 + 1
  claim every position in 0..64 * result.size { is_open(result, position) == (position < size) }

  var open = List.filled(size / 64, u64.max_value())
  open.push((u64(1) << (size % 64)) - 1)
  open
}

// Gives a key its first bounds, and tells its counters.
fn start_key(
  edit padded: PaddedSlacks,
  edit key_bounds: BoundsList,
  position: Size,
  counters: [u32; 3],
  puzzle: ProofOnly<Puzzle>,
) {
  proved require position < puzzle.keys.size and counters == puzzle.counters(position)
  proved require have_started(puzzle, padded, key_bounds, position)
  claim have_started(puzzle, padded, key_bounds, position + 1)

  upper = least_slack(padded, counters).first
  shift(edit padded, counters, 0, upper)
  key_bounds.set(position, Bounds { lower: 0, upper })
  proof one_more_has_started(puzzle, position, old padded, old key_bounds, padded, key_bounds)
}

// Does `start_key` for the batch's keys from `from`, and returns where it had to stop. The batch
// begins at `start` in the list.
fn start_small(
  edit padded: PaddedSlacks,
  edit key_bounds: BoundsList,
  batch: KeyBatch,
  start: Size,
  from: InBatch,
  puzzle: ProofOnly<Puzzle>,
) -> InBatch {
  proved require from <= batch.size
    and batch.has_counters(puzzle, range_list(start, start + batch.size))
  proved require have_started(puzzle, padded, key_bounds, start + from)
  claim from <= result <= batch.size and have_started(puzzle, padded, key_bounds, start + result)

  for at in from..batch.size {
    batch.prefetch(padded.words, at + lookahead)
    if not start_if_small(edit padded, edit key_bounds, start + at, batch.counters_at(at), puzzle) {
      return at
    }
  }

  batch.size
}

// Does `start_key` if all its numbers are small. Otherwise it does nothing, and returns false.
inline fn start_if_small(
  edit padded: PaddedSlacks,
  edit key_bounds: BoundsList,
  position: Int,
  counters: [u32; 3],
  puzzle: ProofOnly<Puzzle>,
) -> Bool {
  proved require 0 <= position < puzzle.keys.size and counters == puzzle.counters(position)
  proved require have_started(puzzle, padded, key_bounds, position)
  claim have_started(puzzle, padded, key_bounds, position + Int(result))

  [a, b, c] = counters
  (x, y, z) = (padded.word(a), padded.word(b), padded.word(c))
  least = min(x, min(y, z))
  if least < 0 { return false }

  upper = first_in(least)
  prove upper == puzzle.first_bounds(position).upper
  if (((x + upper) | (y + upper) | (z + upper)) & (1 << 31)) != 0 { return false }

  prove is_small(x + upper) and is_small(y + upper) and is_small(z + upper)
  padded.set_word(a, x + upper)
  padded.set_word(b, y + upper)
  padded.set_word(c, z + upper)
  key_bounds.set_word(position, word_of(upper, upper))
  proof one_more_has_started(puzzle, position, old padded, old key_bounds, padded, key_bounds)
  true
}

// Fails if an excess is negative, since that counter's keys can't reach the least that it holds.
fn without_padding(take padded: PaddedSlacks) -> Slacks fails Contradiction {
  spec given = (old padded).values()
  claim fails == any pair in given { pair.second < pair.first }
  claim if succeeds {
    result.words.size == given.size and every counter, slack in result.values() {
      slack.first == given[counter].first and slack.second == given[counter].second - slack.first
    }
  }

  for counter in 0..padded.words.size {
    invariant every other, pair in padded.values() {
      pair.first == given[other].first
        and pair.second == given[other].second - if other < counter { pair.first } else { 0 }
    }

    word = padded.word(counter)
    if word >= 0 and second_in(word) >= first_in(word) {
      padded.set_word(counter, word - first_in(word))
      continue
    }

    Pair { first, second } = padded.get(counter)
    if second < first { fail Contradiction {} }
    padded.set(counter, Pair { first, second: second - first })
  }

  padded
}

// Returns the bounds of the key at this position in the list.
pub inline fn Solver.bounds(self, position: Size) -> Bounds {
  require position < @key_bounds.size()
  claim result == @known()[position]

  @key_bounds.get(position)
}

pub fn Solver.all_bounds(self) -> List<Bounds> {
  claim result == @known()

  @key_bounds.all()
}

// The same, in half the memory, for a solver that's finished with.
pub fn Solver.into_bounds(take self) -> BoundsList {
  claim result.values() == (old self).known()

  Solver { key_bounds, .. } = take self
  key_bounds
}

// Runs rounds until one changes nothing, or `max_rounds` have run. `keys` is the list that the
// solver began with.
pub fn Solver.tighten(edit self, keys: [u64], max_rounds: Count) fails Contradiction {
  proved require keys == @puzzle.keys
  spec before = (old self).known()
  claim terminates
  claim if @puzzle.is_solvable() { succeeds }
  claim are_within(@known(), before)
  claim if succeeds {
    @known() == @puzzle.after_rounds(before, max_rounds)
  } else {
    any position in 0..keys.size { @puzzle.would_cross(@known(), position) }
  }

  // It's settled as soon as a round finds nothing to narrow.
  claim if old @is_settled { succeeds and @is_settled and @known() == before }
  claim if succeeds and max_rounds > 0 {
    @is_settled == @puzzle.is_settled(@puzzle.after_rounds(before, max_rounds - 1))
  }

  var batch = KeyBatch {}
  for done in 0..max_rounds {
    invariant @known() == @puzzle.after_rounds(before, done) and are_within(@known(), before)
    invariant if done > 0 {
      @is_settled == @puzzle.is_settled(@puzzle.after_rounds(before, done - 1))
    }

    if @is_settled {
      proof rounds.settled_bounds_stay(@puzzle, before, done, max_rounds)
      break
    }

    @run_round(keys, edit batch)
  }

  if @is_settled { @slacks = Pairs.new(0) }
}

// Tightens each open key in turn, so that what one learns is used by those after it.
fn Solver.run_round(edit self, keys: [u64], edit batch: KeyBatch) fails Contradiction {
  proved require keys == @puzzle.keys and not @is_settled
  spec before = (old self).known()
  claim if @puzzle.is_solvable() { succeeds }
  claim are_within(@known(), before)
  claim if succeeds {
    @known() == @puzzle.round(before) and @is_settled == @puzzle.is_settled(before)
  } else {
    any position in 0..keys.size { @puzzle.would_cross(@known(), position) }
  }

  var has_changed = false, group: Size = 0
  while group < @open.size {
    // The bounds are the plain decoder's, after the keys of the groups so far.
    invariant leads_to(@puzzle, before, range_list(0, 64 * group), @known(), has_changed)
    decreases @open.size - group

    spec earlier = self
    next = batch.gather(keys, @open, group)
    batch.find_counters(@wiring, @slacks.words)
    has_moved = @narrow_batch(batch)

    proof {
      closed_keys_can_be_skipped(earlier, 64 * group, 64 * next, @known(), has_moved)
      more_keys(
        @puzzle,
        before,
        range_list(0, 64 * group),
        earlier.known(),
        has_changed,
        range_list(64 * group, 64 * next),
        @known(),
        has_moved,
      )
    }

    if has_moved { has_changed = true }
    group = next
  }

  proof groups_make_a_round(@puzzle, before, 64 * group, @known(), has_changed)
  @is_settled = not has_changed
}

// Tightens each of the batch's keys, and returns whether any bounds moved.
inline fn Solver.narrow_batch(edit self, batch: KeyBatch) -> Bool fails Contradiction {
  spec positions = batch.positions[..batch.size]
  spec before = (old self).known()
  proved require batch.has_counters(@puzzle, positions) and not @is_settled
  claim if @puzzle.is_solvable() { succeeds }
  claim are_within(@known(), before)
  claim if succeeds {
    leads_to(@puzzle, before, positions, @known(), result)
  } else {
    any position in 0..@puzzle.keys.size { @puzzle.would_cross(@known(), position) }
  }

  var has_changed = false, at: InBatch = 0
  while at < batch.size {
    invariant at <= batch.size and leads_to(@puzzle, before, positions[..at], @known(), has_changed)
    decreases batch.size - at

    spec earlier = @known()
    (stop, has_moved) = narrow_small(edit @slacks, edit @key_bounds, edit @open, batch, at, @puzzle)
    proof {
      truth_is_kept(@puzzle, earlier, positions[at..stop], @key_bounds.values(), has_moved)
      more_keys(
        @puzzle,
        before,
        positions[..at],
        earlier,
        has_changed,
        positions[at..stop],
        @key_bounds.values(),
        has_moved,
      )
    }

    if has_moved { has_changed = true }
    if stop == batch.size { break }

    proof one_more_key(@puzzle, before, positions[..stop], @known(), has_changed, positions[stop])
    batch.prefetch_large(@slacks, stop + lookahead / 2)
    if @narrow(batch.positions[stop], batch.counters_at(stop)) { has_changed = true }
    at = stop + 1
  }

  has_changed
}

// Tightens one key, and returns whether its bounds moved.
fn Solver.narrow(edit self, position: Size, counters: [u32; 3]) -> Bool fails Contradiction {
  proved require position < @puzzle.keys.size
    and counters == @puzzle.counters(position)
    and not @is_settled
  spec before = (old self).known()
  claim if @puzzle.is_solvable() { succeeds }
  claim fails == @puzzle.would_cross(before, position)
  claim @known() == @puzzle.narrow(before, position)
  claim if succeeds { result == not @puzzle.is_tight(before, position) }

  proof rounds.narrowing_is_sound(@puzzle, before, position)

  spec rise = @puzzle.rise(before, position)
  spec fall = @puzzle.fall(before, position)
  bounds = @key_bounds.get(position)
  least = least_slack(@slacks, counters)

  // The least slacks give the plain decoder's step.
  prove rise == max(bounds.upper - bounds.lower - least.second, 0)
    and fall == max(bounds.upper - bounds.lower - least.first, 0)
  narrower = narrowed(bounds, least.first, least.second)
  close_if(edit @open, position, narrower.lower == narrower.upper)
  if narrower == bounds { return false }

  shift(edit @slacks, counters, narrower.lower - bounds.lower, narrower.upper - bounds.upper)
  @key_bounds.set(position, narrower)
  proof slacks_follow_bounds(@puzzle, before, position, (old @slacks).values(), @slacks.values())
  true
}

// Does `narrow` for the batch's keys from `from`. Returns where it had to stop, and whether any
// bounds moved. It has no branch on whether they did, since that can't be predicted.
simd fn narrow_small(
  edit slacks: Slacks,
  edit key_bounds: BoundsList,
  edit open: [u64],
  batch: KeyBatch,
  from: InBatch,
  puzzle: ProofOnly<Puzzle>,
) -> (InBatch, Bool) {
  spec positions = batch.positions[..batch.size]
  spec before = (old key_bounds).values()
  proved require from <= batch.size and batch.has_counters(puzzle, positions)
  proved require are_in_step(puzzle, slacks, key_bounds, open)
  claim are_in_step(puzzle, slacks, key_bounds, open)
  claim from <= result.0 <= batch.size
    and leads_to(puzzle, before, positions[from..result.0], key_bounds.values(), result.1)

  var all_moves = 0
  for at in from..batch.size {
    invariant leads_to(puzzle, before, positions[from..at], key_bounds.values(), all_moves != 0)

    proof one_more_key(
      puzzle,
      before,
      positions[from..at],
      key_bounds.values(),
      all_moves != 0,
      positions[at],
    )
    batch.prefetch(slacks.words, at + lookahead)
    key_bounds.pairs.words.prefetch(batch.positions[at + lookahead])
    change = narrow_if_small(
      edit slacks,
      edit key_bounds,
      edit open,
      batch.positions[at],
      batch.counters_at(at),
      puzzle,
    ) else return (at, all_moves != 0)
    prove ((all_moves | change) != 0) == (all_moves != 0 or change != 0)
    all_moves |= change
  }

  (batch.size, all_moves != 0)
}

// Does `narrow` if all its numbers are small and the bounds don't cross, and returns 0 unless they
// moved. Otherwise it does nothing, and returns none.
inline fn narrow_if_small(
  edit slacks: Slacks,
  edit key_bounds: BoundsList,
  edit open: [u64],
  position: Int,
  counters: [u32; 3],
  puzzle: ProofOnly<Puzzle>,
) -> Int? {
  spec before = (old key_bounds).values()
  proved require 0 <= position < puzzle.keys.size and counters == puzzle.counters(position)
  proved require are_in_step(puzzle, slacks, key_bounds, open)
  claim are_in_step(puzzle, slacks, key_bounds, open)
  claim if result is some(change) {
    not puzzle.would_cross(before, position)
      and key_bounds.values() == puzzle.narrow(before, position)
      and (change == 0) == puzzle.is_tight(before, position)
  } else {
    key_bounds.values() == before
  }

  [a, b, c] = counters
  (x, y, z, own) = (slacks.word(a), slacks.word(b), slacks.word(c), key_bounds.pairs.word(position))
  least = min(x, min(y, z))
  if least < 0 or own < 0 { return none }

  width = second_in(own)
  rise = max(width - min(second_in(x), min(second_in(y), second_in(z))), 0)
  fall = max(width - first_in(least), 0)
  prove width == before[position].upper - before[position].lower
  prove rise == puzzle.rise(before, position) and fall == puzzle.fall(before, position)
  if rise + fall > width { return none }

  change = word_of(rise, fall)
  slacks.set_word(a, x - change)
  slacks.set_word(b, y - change)
  slacks.set_word(c, z - change)
  prove is_shifted((old slacks).values(), slacks.values(), counters, rise, -fall)
  key_bounds.set_word(position, own - word_of(fall, rise + fall))
  proof slacks_follow_bounds(puzzle, before, position, (old slacks).values(), slacks.values())
  prove key_bounds.values() == puzzle.narrow(before, position)
  close_if(edit open, position, rise + fall == width)
  change
}

inline fn close_if(edit open: [u64], position: Int, has_met: Bool) {
  proved require 0 <= position < 64 * open.size
  claim every other in 0..64 * open.size {
    is_open(open, other) == (is_open(old open, other) and not (has_met and other == position))
  }

  open[position >> 6] &= ~(u64(has_met) << (position & 63))
}

// A count is at most `room` above its lower bound, and at most `excess` below its upper one.
inline fn narrowed(bounds: Bounds, room: Count, excess: i128) -> Bounds fails Contradiction {
  width = bounds.upper - bounds.lower
  upper = bounds.lower + min(room, width)
  lower = bounds.upper - Int(min(excess, width))
  if lower > upper { fail Contradiction {} }
  Bounds { lower, upper }
}

// The least room and the least excess among a key's counters.
inline fn least_slack(slacks: Slacks, counters: [u32; 3]) -> Pair {
  (x, y, z) = (slacks.get(counters[0]), slacks.get(counters[1]), slacks.get(counters[2]))
  Pair {
    first: min(x.first, min(y.first, z.first)),
    second: min(x.second, min(y.second, z.second)),
  }
}

// Tells a key's counters how far its bounds have moved.
inline fn shift(edit slacks: Slacks, counters: [u32; 3], lower_change: Int, upper_change: Int) {
  proved require counters[0] < counters[1] < counters[2] < slacks.words.size
  proved require every counter in counters {
    0 <= lower_change <= slacks.values()[counter].first
      and slacks.values()[counter].second + upper_change >= 0
  }

  claim is_shifted((old slacks).values(), slacks.values(), counters, lower_change, upper_change)

  for counter in counters {
    Pair { first, second } = slacks.get(counter)
    slacks.set(counter, Pair { first: first - lower_change, second: second + upper_change })
  }
}

// Refills the batch with the open keys of whole groups of 64, and returns the next group.
simd fn KeyBatch.gather(edit self, keys: [u64], open: [u64], first_group: Size) -> Size {
  proved require first_group < open.size
  proved require every position in keys.size..64 * open.size { not is_open(open, position) }
  claim first_group < result <= open.size
  claim @positions[..@size] == open_among(open, 64 * first_group, 64 * result)
  claim @has_keys(keys, @size)

  var size: InBatch = 0, group = first_group
  while group < open.size and size <= keys_per_batch - 64 {
    invariant @positions[..size] == open_among(open, 64 * first_group, 64 * group)
      and @has_keys(keys, size)

    var bits = open[group]
    spec var from = 0
    while bits != 0 {
      invariant every k in 0..64 {
        has_bit(bits, k) == (k >= from and is_open(open, 64 * group + k))
      }

      invariant @positions[..size] == open_among(open, 64 * first_group, 64 * group + from)
        and @has_keys(keys, size)

      spec bit = masks.first_set_bit(bits)
      position = 64 * group + masks.first_set_bit(bits)
      proof gap_is_closed(open, 64 * first_group, group, bits, from, bit)
      prove open_among(open, 64 * first_group, position + 1) == @positions[..size] + [position]
      @positions[size] = position
      @keys[size] = keys[position]
      size += 1
      bits = masks.clear_first_set_bit(bits)
      spec from = bit + 1
    }

    proof gap_is_closed(open, 64 * first_group, group, bits, from, 64)
    group += 1
  }

  @size = size
  group
}

// Works out each key's counters, and asks for the first few from memory.
simd fn KeyBatch.find_counters(edit self, wiring: Wiring, words: [Int]) {
  claim every at in 0..@size { @counters_at(at) == wiring.counters_of(@keys[at]) }

  for group in 0..(@size + 7) / 8 {
    invariant every strand in 0..3 { @has_strand(wiring, strand, 8 * group) }

    start = 8 * group
    var hashes = [u64(0); 8]
    for k in 0..8 { hashes[k] = wiring.hash(@keys[start + k]) }
    for strand in 0..3 {
      for k in 0..8 {
        invariant every other in 0..3 {
          @has_strand(
            wiring,
            other,
            start + if other < strand { 8 } else if other == strand { k } else { 0 },
          )
        }

        @counters[strand][start + k] = u32.wrap(wiring.counter_in(strand, hashes[k]))
        prove @counters[strand][start + k] == counter_of(wiring, @keys[start + k], strand)
      }
    }
  }

  for at in 0..lookahead { @prefetch(words, at) }
}

inline fn KeyBatch.counters_at(self, at: Size) -> [u32; 3] {
  require at < keys_per_batch + lookahead

  [@counters[0][at], @counters[1][at], @counters[2][at]]
}

inline fn KeyBatch.prefetch(self, words: [Int], at: Size) {
  require at < keys_per_batch + lookahead

  for counter in @counters_at(at) { words.prefetch(counter) }
}

// This reads the counters' words, so it follows some way behind `prefetch`.
inline fn KeyBatch.prefetch_large(self, slacks: Slacks, at: Size) {
  require at < keys_per_batch + lookahead

  for counter in @counters_at(at) { slacks.prefetch_if_large(counter) }
}
