// Counts events for many keys in a few shared layers of tiny counters, and recovers each key's
// total afterward from a list of the keys. This is the counter braid of Lu, Montanari, Prabhakar,
// Dharmapurikar and Kabbani (2008).

pub module

must only panic explicitly

part proofs/braid

import siphash
import ./backlog { Backlog }
import ./bounds as counts { are_within }
import ./events as history {
  are_true, has_no_repeats, have_same_counts, is_complete, total_of, true_count,
}
import ./layer as layers
import ./overflow { Layout, can_hold, have_shapes, overfills, widths_of }
import ./pairs { Pairs }
import ./positions { Positions }
import ./rounds { Puzzle }
import ./saved_form
import ./sizing
import ./solver { Solver }
import ./stack { Stack }

pub type Bits = layers.Bits
pub type Bounds = counts.Bounds
pub type Count = counts.Count
pub type CounterCount = layers.CounterCount
pub type Event = history.Event
pub type KeyCount = sizing.KeyCount
pub type LayerShape = layers.LayerShape
pub type LoadError = saved_form.LoadError

pub const max_layers = stack.max_layers

pub type Braid { seed: u64, stack: Stack, backlog: Box<Backlog>?, given: ProofOnly<List<Event>> }
  // Every event that was accepted has reached the counters or is waiting, and nothing else has.
  claim if @backlog is some(backlog) {
    backlog.completes(@stack, @given)
  } else {
    have_same_counts(@stack.events(), @given) and @stack.layer.total == total_of(@given)
  }
  // Nothing waits once an overflow is possible.
  claim if @backlog is some(backlog) { can_hold(widths_of(@stack.layouts()), backlog.safe_total) }

// Every event that was accepted, in order.
pub spec fn Braid.events(self) -> [Event] { @given }

// Each layer's wiring and width, the bottom one first.
internal spec fn Braid.layouts(self) -> [Layout] { @stack.layouts() }

// Whether the accepted events, with any that are waiting, give some counter in the top layer more
// than its bits can hold.
pub spec fn Braid.is_top_overfilled(self) -> Bool { overfills(@layouts(), @events()) }

// Whether the layers are sure to hold this total, however it's spread.
pub spec fn Braid.is_safe_for(self, total: Int) -> Bool { can_hold(widths_of(@layouts()), total) }

// The amounts that one braid counts have to add up to an Int.
pub data TotalTooLarge {}

TotalTooLarge is Shown {
  fn text(self) -> Text { "a braid can't count more than 2^63 - 1 in all" }
}

// Returns an empty braid with these layers, the bottom one first. The seed decides which keys share
// counters, and each name's key. If others choose those, it has to be random and stay secret.
pub fn Braid.new(shapes: [LayerShape], seed: u64) -> Braid {
  require 1 <= shapes.size <= max_layers
  claim result.events() == [] and not result.is_top_overfilled()
  claim have_shapes(result.layouts(), shapes) and result.seed == seed

  empty = Stack.new(shapes, seed)
  backlog = Backlog.sized_for(empty)
  Braid { seed, stack: empty, backlog, given: proof_only([]) }
}

// Returns an empty braid for a list of up to `keys` keys, and amounts that add up to at most
// `total`. Within those limits it can't overflow, and every count is nearly always recovered
// exactly. If others choose the keys or names, the seed has to be random and stay secret.
pub fn Braid.sized_for(keys: KeyCount, total: Count, seed: u64) -> Braid {
  claim result.events() == [] and not result.is_top_overfilled()
  claim result.is_safe_for(total) and result.seed == seed

  shapes = sizing.shapes_for(keys, total)
  sized = Braid.new(shapes, seed)
  prove widths_of(sized.layouts()) == shapes.map(shape => shape.bits)
  sized
}

// Returns the key for a name, such as a path or an address. It's the name's SipHash-2-4, with the
// seed and eight zero bytes as the secret. So braids with one seed agree on it, and someone who
// doesn't know the seed can only give two names one key by chance.
pub fn Braid.key_of(self, name: [u8]) -> u64 { siphash.siphash(padded(@seed), name) }

fn padded(seed: u64) -> [u8; 16] {
  var bytes = [u8(0); 16]
  bytes[..8].copy_from(seed.le_bytes())
  bytes
}

// Counts an event. If it fails, nothing is counted.
pub inline fn Braid.add(edit self, key: u64, amount: Count = 1) fails TotalTooLarge {
  claim fails == (total_of((old self).events()) + amount > Int.max_value())
  claim if succeeds {
    @events() == (old self).events() + [Event { key, amount }]
  } else {
    identical(self, old self)
  }

  claim @layouts() == (old self).layouts()

  // An overflow is never forgotten.
  claim if (old self).is_top_overfilled() { @is_top_overfilled() }

  proof stack_shows_overflow(self)
  if edit @backlog is some(backlog) and amount <= backlog.allowance {
    backlog.add(edit @stack, key, amount, @given)
    @given = proof_only(@given + [Event { key, amount }])
  } else {
    @add_at_once(key, amount)
  }
}

// Counts for a braid that has no backlog, or that may overflow from this event on. `simd` keeps
// this from being inlined, which would take registers from the caller's loop.
simd fn Braid.add_at_once(edit self, key: u64, amount: Count) fails TotalTooLarge {
  claim fails == (total_of((old self).events()) + amount > Int.max_value())
  claim if succeeds {
    @events() == (old self).events() + [Event { key, amount }]
  } else {
    identical(self, old self)
  }

  claim @layouts() == (old self).layouts()
  claim if (old self).is_top_overfilled() { @is_top_overfilled() }

  if amount > Int.max_value() - @total() { fail TotalTooLarge {} }
  if @backlog.take() is some(backlog) { backlog.pour_into(edit @stack, @given) }
  proof stack_shows_overflow(self)
  @stack.add(key, amount)
  @given = proof_only(@given + [Event { key, amount }])
  proof stack_shows_overflow(self)
}

// The sum of all the amounts that were counted. It's exact even after an overflow.
pub fn Braid.total(self) -> Count {
  claim result == total_of(@events())

  if @backlog is some(backlog) { backlog.total() } else { @stack.layer.total }
}

// Whether a counter in the top layer has ever passed its largest value.
pub fn Braid.has_overflowed(self) -> Bool {
  claim result == @is_top_overfilled()
  claim every total: Count {
    if @is_safe_for(total) and total_of(@events()) <= total { not result }
  } by {
    overflow.held_total_never_overfills(@layouts(), total, @events())
  }

  proof stack_shows_overflow(self)
  @stack.has_overflowed()
}

// The memory that the counters take, which never changes.
pub fn Braid.size_in_bytes(self) -> Size { @stack.size_in_bytes() }

// Returns the saved form, which depends only on the seed, the layers and each key's total. It holds
// the seed, so keep it as secret as that.
pub fn Braid.save(self) -> List<u8> {
  backlog = @backlog else return saved_form.write(@seed, @stack)
  var caught_up = copy @stack
  backlog.pour_into(edit caught_up, @given)
  saved_form.write(@seed, caught_up)
}

// Returns a braid that answers as the saved one did. Damaged bytes are refused. Bytes that were
// forged with care may load, and then the counts may be false and decoding may not end.
pub fn Braid.load(bytes: [u8]) -> Braid fails LoadError {
  (seed, loaded) = saved_form.read(bytes)
  backlog = Backlog.sized_for(loaded)
  Braid { seed, stack: loaded, backlog, given: proof_only([]) }
}

// None of these holds a seed, so they're safe to show.
pub type MergeError = different_seeds | different_layers | total_too_large

MergeError is Shown {
  fn text(self) -> Text {
    match self {
      :different_seeds => "the braids have different seeds"
      :different_layers => "the braids have different layers"
      :total_too_large => "the braids have counted more than 2^63 - 1 between them"
    }
  }
}

// Adds the other braid's events to this one's. If it fails, nothing changes. An overflow isn't a
// failure: the result has one if either braid had, or if their sum causes one.
pub fn Braid.merge(edit self, other: Braid) fails MergeError {
  if @seed != other.seed { fail :different_seeds }
  if not @stack.is_laid_out_like(other.stack) { fail :different_layers }
  if other.total() > Int.max_value() - @total() { fail :total_too_large }

  if @backlog.take() is some(backlog) { backlog.pour_into(edit @stack, @given) }
  @stack.merge(other.stack)
  if other.backlog is some(backlog) { backlog.pour_into(edit @stack, other.given) }
  @backlog = Backlog.sized_for(@stack)
}

// A list with a key missing can make bounds creep by 1 in each round, so decoding stops somewhere.
// A complete one usually settles in under 100 rounds.
pub const default_rounds = 1000

pub type DecodeError = overflowed | repeated_key(u64) | missing_keys

DecodeError is Shown {
  fn text(self) -> Text {
    match self {
      :overflowed => "the braid's top layer overflowed"
      :repeated_key(key) => "the key {key} is listed twice"
      :missing_keys => "a key that was counted isn't in the list"
    }
  }
}

// Bounds on the count of each listed key, as it was when decoding began.
pub type Decoding {
  positions: Positions,
  listed: List<u64>,
  solver: Solver,
  pub readonly has_overflowed: Bool,
  pub readonly keys: ProofOnly<List<u64>>,
  pub readonly events: ProofOnly<List<Event>>,
}
  claim @listed == @keys and @positions.are_for(@listed)
  claim @solver.puzzle.keys == @keys
  claim @solver.puzzle.wiring.has_sums(@events, @solver.puzzle.sums)

// The listed keys and the bottom layer's sums, which are all that the rounds go by.
internal spec fn Decoding.puzzle(self) -> Puzzle { @solver.puzzle }

// Whether that many of the plain decoder's rounds lead from those bounds to these, and this is
// settled exactly if the last of them found nothing to narrow.
pub spec fn Decoding.follows(self, before: [Bounds], round_count: Int) -> Bool {
  @solver.known() == @puzzle().after_rounds(before, round_count)
    and (round_count == 0
      or @solver.is_settled
        == @puzzle().is_settled(@puzzle().after_rounds(before, round_count - 1)))
}

// The same, from the bounds that the plain decoder starts with.
pub spec fn Decoding.has_run(self, round_count: Int) -> Bool {
  @follows(@puzzle().start(), round_count)
}

// Recovers the counts. `keys` has to have every key that was counted, once, and may have others.
//
// Careful: a missing key fails with `:missing_keys` if it's noticed. In a braid with too few
// counters it often isn't, and then other keys' bounds may be wrong.
pub fn Braid.decode(self, keys: [u64], max_rounds: Count = default_rounds) -> Decoding
    fails DecodeError {
  claim (fails :overflowed) == @is_top_overfilled()
  claim if is_complete(keys, @events()) and has_no_repeats(keys) and not @is_top_overfilled() {
    succeeds
  }

  claim if succeeds {
    result.keys == keys and result.events == @events() and not result.has_overflowed
  }

  claim if succeeds { has_no_repeats(keys) and result.has_run(max_rounds) }

  if @has_overflowed() { fail :overflowed }
  @decode_despite_overflow(keys, max_rounds)
}

// Decodes a braid even if it has overflowed. The bounds are still true, but some may be far apart.
pub fn Braid.decode_despite_overflow(
  self,
  keys: [u64],
  max_rounds: Count = default_rounds,
) -> Decoding fails DecodeError {
  claim never (fails :overflowed)
  claim if is_complete(keys, @events()) and has_no_repeats(keys) { succeeds }
  claim (fails :repeated_key(_)) == not has_no_repeats(keys)
  claim if succeeds {
    result.keys == keys
      and result.events == @events()
      and result.has_overflowed == @is_top_overfilled()
  }

  claim if succeeds { result.has_run(max_rounds) }

  // A repeat is refused because it may be two names with one hash, and each would get the total of
  // both.
  positions = Positions.of(keys) catch repeat { fail :repeated_key(repeat.key) }

  // No list could explain forged layers that contradict each other.
  sums = @sums() else fail :missing_keys
  var solver = Solver.new(@stack.layer.wiring, sums, keys) catch _ { fail :missing_keys }

  solver.tighten(keys, max_rounds) catch _ { fail :missing_keys }

  // The keys are copied last, since a solver that has settled gives back most of its memory.
  Decoding {
    positions,
    listed: copy keys,
    solver,
    has_overflowed: @has_overflowed(),
    keys: proof_only(keys),
    events: @given,
  }
}

// Returns bounds on all that was added to each counter of the bottom layer.
fn Braid.sums(self) -> Pairs? {
  claim result is some(sums) and sums.words.size == @stack.layer.wiring.size()
  claim result is some(sums) and sums.holds_bounds()
  claim result is some(sums) and @stack.layer.wiring.has_sums(@events(), sums.as_bounds())

  backlog = @backlog else {
    proof layers.same_counts_give_same_sums(@stack.layer.wiring, @stack.events(), @given)
    return @stack.sums()
  }

  var caught_up = copy @stack
  backlog.pour_into(edit caught_up, @given)
  proof layers.same_counts_give_same_sums(@stack.layer.wiring, caught_up.events(), @given)
  caught_up.sums()
}

// Decodes further, until a round changes nothing or `max_rounds` more have run.
pub fn Decoding.tighten(edit self, max_rounds: Count = default_rounds) fails DecodeError {
  claim if is_complete(@keys, @events) { succeeds } else { succeeds or fails :missing_keys }
  claim @keys == old @keys and @events == old @events and @has_overflowed == old @has_overflowed

  // No key's bounds are wider than they were, even if the list is incomplete.
  claim are_within(@all_bounds(), (old self).all_bounds())
  claim every key: u64 {
    if (old self).bounds(key) is some(before) {
      @bounds(key) is some(now) and before.lower <= now.lower and now.upper <= before.upper
    }
  }

  // It runs the plain decoder's rounds, which leave a settled decoding as it is.
  claim @puzzle() == (old self).puzzle()
  claim if succeeds { @follows((old self).all_bounds(), max_rounds) }
  claim if (old self).is_settled() {
    succeeds and @is_settled() and @all_bounds() == (old self).all_bounds()
  }

  @solver.tighten(@listed, max_rounds) catch _ { fail :missing_keys }
}

// Whether a round has changed nothing, so that more of them wouldn't help.
pub fn Decoding.is_settled(self) -> Bool {
  claim result == @solver.is_settled

  // No counter would move either bound of any key.
  claim if result { @puzzle().is_settled(@all_bounds()) }

  @solver.is_settled
}

// Returns none if the key wasn't in the list.
pub inline fn Decoding.bounds(self, key: u64) -> Bounds? {
  claim never panics
  claim terminates
  claim (result is not none) == @keys.has(key)
  claim every position, listed in @keys {
    if listed == key { result == @all_bounds()[position] }
  }

  claim if is_complete(@keys, @events) and result is some(bounds) {
    bounds.has(true_count(@events, key))
  }

  @solver.bounds(try @positions.find(@listed, key))
}

// Returns the bounds of all the keys, in the list's order.
pub fn Decoding.all_bounds(self) -> List<Bounds> {
  claim result == @solver.known() and result.size == @keys.size
  claim if is_complete(@keys, @events) { are_true(result, @keys, @events) }

  @solver.all_bounds()
}
