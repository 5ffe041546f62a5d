// Counts events for many keys in a few shared layers of tiny counters, and recovers each key's
// total afterward from a list of the keys. This is the counter braid of Lu, Montanari, Prabhakar,
// Dharmapurikar and Kabbani (2008).

pub module

must only panic explicitly

part proofs/braid

import siphash
import ./backlog as backlogs { Backlog, are_all, hold_between_them }
import ./bounds as counts { are_within }
import ./bounds_list { BoundsList }
import ./events as histories {
  are_true, has_no_repeats, have_same_counts, is_complete, total_of, true_count,
}
import ./layer as layers
import ./layout { Layout, bytes_for, have_shapes, widths_of }
import ./overflow { can_hold, overfills }
import ./positions { Positions }
import ./rounds { Puzzle }
import ./saved_form
import ./sizing
import ./solver { Solver }
import ./stack { Stack, are_seeded_by, is_close_ceiling }
import ./wiring as wirings

pub type Bits = layers.Bits
pub type Bounds = counts.Bounds
pub type Count = counts.Count
pub type CounterCount = wirings.CounterCount
pub type Event = histories.Event
pub type History = histories.History
pub type KeyCount = sizing.KeyCount
pub type LayerShape = layers.LayerShape
pub type LoadError = saved_form.LoadError

pub const max_layers = stack.max_layers

pub type Braid { seed: u64, stack: Stack, backlog: Box<Backlog>? }
  claim @stack.layouts().size <= max_layers and are_seeded_by(@stack.layouts(), @seed)
  // Nothing waits once an overflow is possible.
  claim if @backlog is some(backlog) {
    backlog.completes(@stack) and can_hold(widths_of(@stack.layouts()), backlog.safe_total)
  }

// Whether each of these events has reached the counters or is waiting, and nothing else has.
//
// A braid holds the events that it accepted, and those of any that it was loaded from or merged
// with. It also holds any others that it can't tell from those, so the claims below are about every
// history that it holds. One that came from forged bytes may hold none.
pub spec fn Braid.holds(self, events: [Event]) -> Bool {
  hold_between_them(@stack, @waiting(), events)
}

spec fn Braid.waiting(self) -> [Event] {
  if @backlog is some(backlog) { backlog.waiting() } else { [] }
}

// Whether this is the earlier braid after one more event.
pub spec fn Braid.has_added(self, before: Braid, event: Event) -> Bool {
  @has_grown(before, event.amount) and every history: History {
    if before.holds(history.events) { @holds(history.events + [event]) }
  }
}

// Whether this is the earlier braid after a merge with the other.
pub spec fn Braid.has_merged(self, before: Braid, other: Braid) -> Bool {
  @has_grown(before, other.total())
    and @has_grown(other, before.total())
    and every a: History, b: History {
      if before.holds(a.events) and other.holds(b.events) { @holds(a.events + b.events) }
    }
}

// Whether these bytes have the seed and the counters, with all that's waiting added.
pub spec fn Braid.is_saved_as(self, bytes: [u8]) -> Bool {
  any counters: Stack {
    counters.has_added(@stack, @waiting()) and saved_form.is_form_of(bytes, @seed, counters)
  }
}

// Whether this holds all that the saved braid did.
pub spec fn Braid.stands_for(self, saved: Braid) -> Bool {
  @has_grown(saved, 0) and every history: History {
    if saved.holds(history.events) { @holds(history.events) }
  }
}

// Whether this is the earlier braid after it gave that ceiling for the key.
pub spec fn Braid.has_answered(self, before: Braid, key: u64, ceiling: Int) -> Bool {
  @stands_for(before) and ceiling <= before.total() and every history: History {
    if before.holds(history.events) {
      true_count(history.events, key) <= ceiling
        and is_close_ceiling(ceiling, @layouts(), history.events, key)
    }
  }
}

// Whether this has the earlier braid's seed, layers and any overflow, and that much more in all.
pub spec fn Braid.has_grown(self, before: Braid, amount: Int) -> Bool {
  @seed == before.seed
    and @layouts() == before.layouts()
    and @total() == before.total() + amount
    and if before.stack.has_top_carried() { @stack.has_top_carried() }
}

internal spec fn Braid.has_seed(self, seed: u64) -> Bool { @seed == seed }

// Each layer's wiring and width, the bottom one first.
internal spec fn Braid.layouts(self) -> [Layout] { @stack.layouts() }

// Whether these events give some counter in the top layer more than its bits can hold.
pub spec fn Braid.is_overfilled_by(self, events: [Event]) -> Bool { overfills(@layouts(), events) }

// Whether the layers are sure to hold this total, however it's spread.
pub spec fn Braid.is_safe_for(self, total: Int) -> Bool { can_hold(widths_of(@layouts()), total) }

// The amounts that one braid counts have to add up to an Int.
pub data TotalTooLarge {}

TotalTooLarge is Shown {
  fn text(self) -> Text { "a braid can't count more than 2^63 - 1 in all" }
}

// Returns an empty braid with these layers, the bottom one first. The seed decides which keys share
// counters, and each name's key. If others choose those, it has to be random and stay secret.
pub fn Braid.new(shapes: [LayerShape], seed: u64) -> Braid {
  require 1 <= shapes.size <= max_layers
  claim result.holds([]) and not result.has_overflowed()
  claim have_shapes(result.layouts(), shapes) and result.seed == seed

  Braid.of(seed, Stack.new(shapes, seed))
}

// Returns a braid with these counters, and nothing waiting.
fn Braid.of(seed: u64, take counters: Stack) -> Braid {
  proved require counters.layouts().size <= max_layers and are_seeded_by(counters.layouts(), seed)
  claim result.seed == seed
    and identical(result.stack, old counters)
    and total_of(result.waiting()) == 0

  backlog = Backlog.sized_for(counters)
  Braid { seed, stack: counters, backlog }
}

// Returns an empty braid for a list of up to `keys` keys, and amounts that add up to at most
// `total`. Within those limits it can't overflow, and every count is nearly always recovered
// exactly. If others choose the keys or names, the seed has to be random and stay secret.
pub fn Braid.sized_for(keys: KeyCount, total: Count, seed: u64) -> Braid {
  claim result.holds([]) and not result.has_overflowed()
  claim result.is_safe_for(total) and result.seed == seed

  shapes = sizing.shapes_for(keys, total)
  sized = Braid.new(shapes, seed)
  prove widths_of(sized.layouts()) == shapes.map(shape => shape.bits)
  sized
}

// Returns the key for a name, such as a path or an address. It's the name's SipHash-2-4, with the
// seed and eight zero bytes as the secret. So braids with one seed agree on it, and someone who
// doesn't know the seed can only give two names one key by chance.
pub fn Braid.key_of(self, name: [u8]) -> u64 { siphash.siphash(padded(@seed), name) }

fn padded(seed: u64) -> [u8; 16] {
  var bytes = [u8(0); 16]
  bytes[..8].copy_from(seed.le_bytes())
  bytes
}

// Counts an event. If it fails, nothing is counted.
pub inline fn Braid.add(edit self, key: u64, amount: Count = 1) fails TotalTooLarge {
  claim fails == ((old self).total() + amount > Int.max_value())
  claim if succeeds {
    @has_added(old self, Event { key, amount })
  } else {
    identical(self, old self)
  }

  if edit @backlog is some(backlog) and amount <= backlog.allowance {
    _moved = backlog.add(edit @stack, key, amount)
    proof event_is_added(old self, self, Event { key, amount }, _moved)
  } else {
    @add_at_once(key, amount)
  }
}

// Counts for a braid that has no backlog, or that may overflow from this event on. `simd` keeps
// this from being inlined, which would take registers from the caller's loop.
simd fn Braid.add_at_once(edit self, key: u64, amount: Count) fails TotalTooLarge {
  claim fails == ((old self).total() + amount > Int.max_value())
  claim if succeeds {
    @has_added(old self, Event { key, amount })
  } else {
    identical(self, old self)
  }

  if amount > Int.max_value() - @total() { fail TotalTooLarge {} }
  @end_backlog()
  @stack.add(key, amount)
  spec event = Event { key, amount }
  proof event_is_added(old self, self, event, (old self).waiting() + [event])
}

// Counts all that's waiting, and goes on without a backlog.
inline fn Braid.end_backlog(edit self) {
  claim @seed == old @seed
    and @backlog is none
    and @stack.has_added(old @stack, (old self).waiting())

  if @backlog.take() is some(backlog) { backlog.copy_waiting_to(edit @stack) }
}

// Returns a copy of the counters, with all that's waiting added.
fn Braid.caught_up(self) -> Stack {
  claim result.has_added(@stack, @waiting()) and if @backlog is none { identical(result, @stack) }
  claim every history: History {
    if @holds(history.events) { result.holds(history.events) }
  } by {
    if @holds(history.events) {
      backlogs.adding_the_rest_catches_up(@stack, @waiting(), history.events, result)
    }
  }

  var counters = copy @stack
  if @backlog is some(backlog) { backlog.copy_waiting_to(edit counters) }
  counters
}

// The sum of all the amounts that were counted. It's exact even after an overflow.
pub fn Braid.total(self) -> Count {
  claim every history: History {
    if @holds(history.events) { result == total_of(history.events) }
  }

  if @backlog is some(backlog) { backlog.total() } else { @stack.layer.total }
}

// Whether a counter in the top layer has ever passed its largest value.
pub fn Braid.has_overflowed(self) -> Bool {
  claim result == @stack.has_top_carried()
  claim every history: History {
    if @holds(history.events) { result == @is_overfilled_by(history.events) }
  } by {
    if @holds(history.events) { stack_shows_overflow(self, history.events) }
  }

  claim every history: History, total: Count {
    if @holds(history.events) and @is_safe_for(total) and total_of(history.events) <= total {
      not result
    }
  } by {
    if @holds(history.events) and @is_safe_for(total) and total_of(history.events) <= total {
      overflow.held_total_never_overfills(@layouts(), total, history.events)
    }
  }

  @stack.has_overflowed()
}

// The memory that the counters take, which never changes.
pub fn Braid.size_in_bytes(self) -> Size {
  claim result == bytes_for(@layouts())

  @stack.size_in_bytes()
}

pub type CeilingError = | overflowed

CeilingError is Shown {
  fn text(self) -> Text { "the braid's top layer overflowed" }
}

// Returns a number that the key's count doesn't exceed. It isn't an exact count, and a key that was
// never counted may have one above 0. This edits the braid only to count what's in its backlog,
// which changes no answer.
pub fn Braid.ceiling(edit self, key: u64) -> Count fails CeilingError {
  claim fails == (old self).has_overflowed()
  claim if succeeds { @has_answered(old self, key, result) } else { identical(self, old self) }
  claim if succeeds { result == (old self).ceiling_of_copy(key) }

  if @has_overflowed() { fail :overflowed }
  @ceiling_despite_overflow(key)
}

// Returns a ceiling even if the braid has overflowed. It's still true, but may be far too high.
pub fn Braid.ceiling_despite_overflow(edit self, key: u64) -> Count {
  claim @has_answered(old self, key, result)

  if edit @backlog is some(backlog) { backlog.empty_into(edit @stack) }
  proof caught_up_stands_for(old self, self)

  @stack.ceiling(key)
}

// What `ceiling_despite_overflow` returns, as a call that a claim can make.
fn Braid.ceiling_of_copy(self, key: u64) -> Count {
  var asked = copy self
  asked.ceiling_despite_overflow(key)
}

// Returns the saved form, which depends only on the seed, the layers and each key's total. It holds
// the seed, so keep it as secret as that.
pub fn Braid.save(self) -> List<u8> {
  claim @is_saved_as(result) and result.size <= bytes_for(@layouts()) + 256

  if @backlog is none { return saved_form.write(@seed, @stack) }
  saved_form.write(@seed, @caught_up())
}

// Returns a braid that answers as the saved one did. Damaged bytes are refused. Bytes that were
// forged with care may load, and then the counts may be false and decoding may not end.
pub fn Braid.load(bytes: [u8]) -> Braid fails LoadError {
  claim every saved: Braid {
    if saved.is_saved_as(bytes) { succeeds and result.stands_for(saved) }
  }

  (seed, loaded) = saved_form.read(bytes)
  restored = Braid.of(seed, loaded)
  prove every saved: Braid {
    if saved.is_saved_as(bytes) { restored.stands_for(saved) }
  } by {
    caught_up_stands_for(saved, restored)
  }

  restored
}

// None of these holds a seed, so they're safe to show.
pub type MergeError = different_seeds | different_layers | total_too_large

MergeError is Shown {
  fn text(self) -> Text {
    match self {
      :different_seeds => "the braids have different seeds"
      :different_layers => "the braids have different layers"
      :total_too_large => "the braids have counted more than 2^63 - 1 between them"
    }
  }
}

// Adds the other braid's events to this one's. If it fails, nothing changes. An overflow isn't a
// failure: the result has one if either braid had, or if their sum causes one.
pub fn Braid.merge(edit self, other: Braid) fails MergeError {
  spec same_seeds = old @seed == other.seed
  spec same_layers = (old self).layouts() == other.layouts()
  claim (fails :different_seeds) == not same_seeds
  claim (fails :different_layers) == (same_seeds and not same_layers)
  claim (fails :total_too_large)
    == (same_seeds and same_layers and (old self).total() + other.total() > Int.max_value())
  claim if succeeds { @has_merged(old self, other) } else { identical(self, old self) }

  if @seed != other.seed { fail :different_seeds }
  if not @stack.is_laid_out_like(other.stack) { fail :different_layers }
  if other.total() > Int.max_value() - @total() { fail :total_too_large }

  @end_backlog()
  spec caught_up = @stack
  @stack.merge(other.stack)
  spec merged = @stack
  proof stack.adds_nothing(@stack, [])
  if other.backlog is some(backlog) { backlog.copy_waiting_to(edit @stack) }
  @backlog = Backlog.sized_for(@stack)
  proof braids_are_merged(old self, other, caught_up, merged, self)
}

// A list with a key missing can make bounds creep by 1 in each round, so decoding stops somewhere.
// A complete one usually settles in under 100 rounds.
pub const default_rounds = 1000

pub type DecodeError = overflowed | repeated_key(u64) | missing_keys

// The message leaves the key out, since a guess at the seed can be checked with a name's key.
DecodeError is Shown {
  fn text(self) -> Text {
    match self {
      :overflowed => "the braid's top layer overflowed"
      :repeated_key(_) => "a key is listed twice"
      :missing_keys => "a key that was counted isn't in the list"
    }
  }
}

// Bounds on the count of each listed key, as it was when decoding began.
pub type Decoding {
  positions: Positions,
  listed: List<u64>,
  solver: Solver,
  pub readonly has_overflowed: Bool,
  pub readonly keys: ProofOnly<List<u64>>,
}
  claim @listed == @keys and @positions.are_for(@listed)
  claim @solver.puzzle.keys == @keys

// Whether the decoding began from true bounds on what these events gave each bottom counter.
pub spec fn Decoding.is_of(self, events: [Event]) -> Bool {
  @puzzle().wiring.has_sums(events, @puzzle().sums)
}

// The listed keys and the bottom layer's sums, which are all that the rounds go by.
internal spec fn Decoding.puzzle(self) -> Puzzle { @solver.puzzle }

// Whether that many of the plain decoder's rounds lead from those bounds to these, and this is
// settled exactly if the last of them found nothing to narrow.
pub spec fn Decoding.follows(self, before: [Bounds], round_count: Int) -> Bool {
  @solver.known() == @puzzle().after_rounds(before, round_count)
    and (round_count == 0
      or @solver.is_settled
        == @puzzle().is_settled(@puzzle().after_rounds(before, round_count - 1)))
}

// The same, from the bounds that the plain decoder starts with.
pub spec fn Decoding.has_run(self, round_count: Int) -> Bool {
  @follows(@puzzle().start(), round_count)
}

// Recovers the counts. `keys` has to have every key that was counted, once, and may have others.
//
// Careful: a missing key fails with `:missing_keys` if it's noticed. In a braid with too few
// counters it often isn't, and then other keys' bounds may be wrong.
pub fn Braid.decode(self, keys: [u64], max_rounds: Count = default_rounds) -> Decoding
    fails DecodeError {
  claim (fails :overflowed) == @has_overflowed()
  claim if succeeds { result.keys == keys and not result.has_overflowed }
  claim every history: History {
    if @holds(history.events) {
      if succeeds {
        result.is_of(history.events)
      } else {
        @is_overfilled_by(history.events)
          or not (is_complete(keys, history.events) and has_no_repeats(keys))
      }
    }
  }

  claim if succeeds { has_no_repeats(keys) and result.has_run(max_rounds) }

  if @has_overflowed() { fail :overflowed }
  @decode_despite_overflow(keys, max_rounds)
}

// Decodes a braid even if it has overflowed. The bounds are still true, but some may be far apart.
pub fn Braid.decode_despite_overflow(
  self,
  keys: [u64],
  max_rounds: Count = default_rounds,
) -> Decoding fails DecodeError {
  claim never (fails :overflowed)
  claim (fails :repeated_key(_)) == not has_no_repeats(keys)
  claim if succeeds {
    result.keys == keys and result.has_overflowed == @has_overflowed()
  }

  claim every history: History {
    if @holds(history.events) {
      if succeeds {
        result.is_of(history.events)
      } else {
        not (is_complete(keys, history.events) and has_no_repeats(keys))
      }
    }
  }

  claim if succeeds { result.has_run(max_rounds) }

  // A repeat is refused because it may be two names with one hash, and each would get the total of
  // both.
  positions = Positions.of(keys, @stack.layer.wiring.seed) catch repeat {
    fail :repeated_key(repeat.key)
  }

  // No list could explain forged layers that contradict each other.
  sums = @sums() else fail :missing_keys
  var solver = Solver.new(@stack.layer.wiring, sums, keys) catch _ { fail :missing_keys }

  solver.tighten(keys, max_rounds) catch _ { fail :missing_keys }

  // The keys are copied last, since a solver that has settled gives back most of its memory.
  Decoding {
    positions,
    listed: copy keys,
    solver,
    has_overflowed: @has_overflowed(),
    keys: proof_only(keys),
  }
}

// How a call of `decode_despite_overflow` ends, as a value that a claim can compare.
type Outcome = decoded(Decoding) | refused(DecodeError)

fn Braid.outcome(self, keys: [u64], rounds: Count) -> Outcome {
  :decoded(@decode_despite_overflow(keys, rounds) catch reason { return :refused(reason) })
}

// Returns bounds on all that was added to each counter of the bottom layer.
fn Braid.sums(self) -> BoundsList? {
  claim if result is some(sums) { sums.size() == @stack.layer.wiring.size() }
  claim every history: History {
    if @holds(history.events) {
      result is some(sums) and @stack.layer.wiring.has_sums(history.events, sums.values())
    }
  } by {
    if @backlog is none {
      backlogs.stack_holds_all_if_none_wait(@stack, [], history.events)
    }
  }

  if @backlog is none { @stack.sums() } else { @caught_up().sums() }
}

// Decodes further, until a round changes nothing or `max_rounds` more have run.
pub fn Decoding.tighten(edit self, max_rounds: Count = default_rounds) fails DecodeError {
  claim succeeds or fails :missing_keys
  claim every history: History {
    if @is_of(history.events) and is_complete(@keys, history.events) { succeeds }
  }

  claim @keys == old @keys and @has_overflowed == old @has_overflowed

  // No key's bounds are wider than they were, even if the list is incomplete.
  claim are_within(@all_bounds(), (old self).all_bounds())
  claim every key: u64 {
    if (old self).bounds(key) is some(before) {
      @bounds(key) is some(now) and before.lower <= now.lower and now.upper <= before.upper
    }
  }

  // It runs the plain decoder's rounds, which leave a settled decoding as it is.
  claim @puzzle() == (old self).puzzle()
  claim if succeeds { @follows((old self).all_bounds(), max_rounds) }
  claim if (old self).is_settled() {
    succeeds and @is_settled() and @all_bounds() == (old self).all_bounds()
  }

  @solver.tighten(@listed, max_rounds) catch _ { fail :missing_keys }
}

// Whether a round has changed nothing, so that more of them wouldn't help.
pub fn Decoding.is_settled(self) -> Bool {
  claim result == @solver.is_settled

  // No counter would move either bound of any key.
  claim if result { @puzzle().is_settled(@all_bounds()) }

  @solver.is_settled
}

// Returns none if the key wasn't in the list.
pub inline fn Decoding.bounds(self, key: u64) -> Bounds? {
  claim never panics
  claim terminates
  claim (result is not none) == @keys.has(key)
  claim every position, listed in @keys {
    if listed == key { result == @all_bounds()[position] }
  }

  claim every history: History {
    if @is_of(history.events) and is_complete(@keys, history.events) and result is some(bounds) {
      bounds.has(true_count(history.events, key))
    }
  }

  @solver.bounds(try @positions.find(@listed, key))
}

// Returns the bounds of all the keys, in the list's order.
pub fn Decoding.all_bounds(self) -> List<Bounds> {
  claim result == @solver.known() and result.size == @keys.size
  claim every history: History {
    if @is_of(history.events) and is_complete(@keys, history.events) {
      are_true(result, @keys, history.events)
    }
  }

  @solver.all_bounds()
}

// Whether two braids have the same seed and layers, and hold events that give each key one total.
pub spec fn are_alike(a: Braid, b: Braid, in_a: [Event], in_b: [Event]) -> Bool {
  a.seed == b.seed
    and a.layouts() == b.layouts()
    and a.holds(in_a)
    and b.holds(in_b)
    and have_same_counts(in_a, in_b)
}

// A braid's answers depend only on its seed, its layers and each key's total.
pub proof fn alike_braids_agree(a: Braid, b: Braid, in_a: [Event], in_b: [Event], name: [u8]) {
  require are_alike(a, b, in_a, in_b)
  claim a.total() == b.total() and a.has_overflowed() == b.has_overflowed()
  claim a.key_of(name) == b.key_of(name)
  claim if a.size_in_bytes() returns first and b.size_in_bytes() returns second { first == second }
  claim if a.save() returns first and b.save() returns second { first == second }

  alike_braids_catch_up_alike(a, b, in_a, in_b)
}

// So does a decoding, or the reason that it's refused, with any list and any number of rounds.
pub proof fn alike_braids_decode_alike(
  a: Braid,
  b: Braid,
  in_a: [Event],
  in_b: [Event],
  keys: [u64],
  rounds: Count,
) {
  require are_alike(a, b, in_a, in_b)
  claim if a.outcome(keys, rounds) returns first and b.outcome(keys, rounds) returns second {
    identical(first, second)
  }

  alike_braids_catch_up_alike(a, b, in_a, in_b)
}

// And so does every key's ceiling, whatever each braid still has in its backlog.
pub proof fn alike_braids_give_one_ceiling(
  a: Braid,
  b: Braid,
  in_a: [Event],
  in_b: [Event],
  key: u64,
) {
  require are_alike(a, b, in_a, in_b)
  claim if a.ceiling_of_copy(key) returns first and b.ceiling_of_copy(key) returns second {
    first == second
  }

  alike_braids_catch_up_alike(a, b, in_a, in_b)
}
