// Events that a braid has accepted, and that haven't reached its counters yet.
//
// Counting a batch is several times faster than counting its events singly. It leaves the same
// counters, since those depend only on each key's total. For the same reason, the busiest keys can
// each have a tally that sums their amounts, and reaches the counters now and then as one event.
//
// Asking for a ceiling empties the backlog, and may come after every event. So a trail leads to the
// tallies that the events since the last emptying picked, and the rest needn't be searched.

must only panic explicitly

part proofs/backlog

import splitmix
import ./bounds { Count }
import ./events { Event, History, have_same_counts, total_of, true_count }
import ./layer { EventBatch, events_per_batch }
import ./layout { widths_of }
import ./overflow { can_hold }
import ./stack as stacks { Stack }
import ./trail { Trail }

pub type Backlog {
  // How much more the braid can take and be sure not to overflow. A backlog lasts only that long,
  // so it never hides an overflow.
  pub readonly allowance: Count,
  pub readonly safe_total: Count,
  queued: Int where 0 <= it < events_per_batch = 0,
  queue: EventBatch = EventBatch {},
  // A key can only have the tally that its hash picks.
  tallies: List<Event>,
  trail: Trail,
} where allowance <= safe_total and tallies.size > 0 and trail.tally_count == tallies.size
  claim every position, tally in @tallies { tally.amount == 0 or @trail.leads_to(position) }

// The events that haven't reached the counters.
pub spec fn Backlog.waiting(self) -> [Event] { @queue.events()[..@queued] + @tallies }

// Whether the stack's total and what's waiting add up to this backlog's total.
pub spec fn Backlog.completes(self, stack: Stack) -> Bool {
  stack.layer.total + total_of(@waiting()) == @total()
}

// Whether the stack and what's waiting have each of these events between them, and nothing else.
pub spec fn hold_between_them(stack: Stack, waiting: [Event], events: [Event]) -> Bool {
  opaque

  any counted: History {
    stack.holds(counted.events) and are_all(counted.events, waiting, events)
  }
}

pub spec fn are_all(counted: [Event], waiting: [Event], events: [Event]) -> Bool {
  total_of(counted) + total_of(waiting) == total_of(events) and every key: u64 {
    true_count(counted, key) + true_count(waiting, key) == true_count(events, key)
  }
}

// A backlog would add over a quarter to a braid that's smaller than this.
const least_bytes = 16 * 1024

// The tallies add at most a 32nd to the counters' memory. More than the limit would be slower.
const bytes_per_tally = 512
const most_tallies = 8192

// How many keys of each batch try to get a tally. A busier key is likelier to be among them.
const candidates = 4

// Returns an empty backlog, or none if the layers are too small for one or past their safe total.
pub fn Backlog.sized_for(stack: Stack) -> Box<Backlog>? {
  claim if result is some(backlog) {
    backlog.completes(stack)
      and total_of(backlog.waiting()) == 0
      and can_hold(widths_of(stack.layouts()), backlog.safe_total)
  }

  if stack.size_in_bytes() < least_bytes { return none }
  safe_total = stack.safe_total()
  if stack.layer.total > safe_total { return none }
  tally_count = min(stack.size_in_bytes() / bytes_per_tally, most_tallies)
  Box.of(Backlog {
    allowance: safe_total - stack.layer.total,
    safe_total,
    tallies: List.filled(tally_count, Event { key: 0, amount: 0 }),
    trail: Trail.new(tally_count),
  })
}

// All that has been added, whether or not it has reached the counters.
pub fn Backlog.total(self) -> Count { @safe_total - @allowance }

// Returns, for proofs, the events that this made reach the counters.
pub inline fn Backlog.add(
  edit self,
  edit stack: Stack,
  key: u64,
  amount: Count,
) -> ProofOnly<List<Event>> {
  require amount <= @allowance
  proved require @completes(stack)
  spec events = (old self).waiting() + [Event { key, amount }]
  claim stack.has_added(old stack, result) and are_all(result, @waiting(), events)
  claim @completes(stack) and @safe_total == old @safe_total

  position = @tally_for(key)
  if @queued + Int(@tallies[position].key != key) < @trail.queue_limit {
    @queued = @put(key, amount, position)
    proof_only([])
  } else {
    @add_slowly(edit stack, key, amount)
  }
}

// Adds an event that goes on the trail, or that fills the queue. `simd` keeps this from being
// inlined, which would take registers from the caller's loop.
simd fn Backlog.add_slowly(
  edit self,
  edit stack: Stack,
  key: u64,
  amount: Count,
) -> ProofOnly<List<Event>> {
  proved require amount <= @allowance and @completes(stack)
  spec events = (old self).waiting() + [Event { key, amount }]
  claim stack.has_added(old stack, result) and are_all(result, @waiting(), events)
  claim @completes(stack) and @safe_total == old @safe_total

  position = @tally_for(key)
  @trail.note(position)
  size = @put(key, amount, position)
  if size < events_per_batch {
    @queued = size
    proof_only([])
  } else {
    spec counted = @queue.events()
    @count_queue(edit stack)
    proof_only(counted)
  }
}

// Gives an event to the tally at its position, or else to the queue. Returns the queue's new size.
inline fn Backlog.put(edit self, key: u64, amount: Count, position: Int) -> Size {
  proved require amount <= @allowance and total_of(@waiting()) <= @total()
  proved require 0 <= position < @tallies.size
  proved require @trail.leads_to(position)
  claim result == @queued + Int((old @tallies)[position].key != key)
  claim are_all(
    [],
    @queue.events()[..result] + @tallies,
    (old self).waiting() + [Event { key, amount }],
  )
  claim @allowance == old @allowance - amount

  @allowance -= amount

  // Whether a key has a tally can't be predicted, so nothing branches on it. The event is always
  // written to the queue, but only stays there if it wasn't tallied.
  edit tally = @tallies[position]
  is_queued = Int(tally.key != key)
  tally.amount += amount & (is_queued - 1)
  at = @queued
  @queue.keys[at] = key
  @queue.amounts[at] = amount
  prove @queue.events()[..at + is_queued]
    == (old @queue).events()[..at] + if is_queued == 1 { [Event { key, amount }] } else { [] }
  at + is_queued
}

inline fn Backlog.tally_for(self, key: u64) -> Int {
  claim 0 <= result < @tallies.size

  Int((key *% splitmix.increment).mul_high(u64(@tallies.size)))
}

simd fn Backlog.count_queue(edit self, edit stack: Stack) {
  proved require stack.layer.total + total_of(@queue.events() + @tallies) == @total()
  claim stack.has_added(old stack, (old @queue).events()) and are_all([], @waiting(), old @tallies)
  claim @completes(stack) and @safe_total == old @safe_total

  stack.add_batch(@queue)

  // A candidate takes a tally that's at 0. Otherwise it sends the tally's amount to the next batch,
  // so that the tally goes to the next candidate unless its key has another event first.
  var queued = 0
  for at in events_per_batch - candidates..events_per_batch {
    invariant are_all([], @queue.events()[..queued] + @tallies, old @tallies)

    spec before = self
    spec kept = @queue.events()[..queued]
    key = @queue.keys[at]
    edit tally = @tallies[@tally_for(key)]
    is_idle = tally.amount == 0
    @queue.keys[queued] = tally.key
    @queue.amounts[queued] = tally.amount
    queued += Int(not is_idle)
    tally = Event { key: if is_idle { key } else { tally.key }, amount: 0 }
    prove @queue.events()[..queued]
      == kept + if is_idle { [] } else { [before.tallies[before.tally_for(key)]] }
  }

  @queued = queued
}

// Adds all that's waiting to a stack, and leaves it waiting here too. So this backlog mustn't be
// used with that stack again.
pub fn Backlog.copy_waiting_to(self, edit stack: Stack) {
  proved require stack.layer.total + total_of(@waiting()) <= Int.max_value()
  claim stack.has_added(old stack, @waiting())

  var spare = copy self
  spare.empty_into(edit stack)
}

// Moves all that's waiting to the stack, which leaves nothing here. Busy keys keep their tallies.
pub fn Backlog.empty_into(edit self, edit stack: Stack) {
  proved require stack.layer.total + total_of(@waiting()) <= Int.max_value()
  claim stack.has_added(old stack, (old self).waiting()) and total_of(@waiting()) == 0
  claim @allowance == old @allowance and @safe_total == old @safe_total

  spec waited = (old self).waiting()

  // The branches are alike on purpose: each inlines a loop that needn't ask this for every tally.
  _moved = if @trail.is_outrun() { @queue_tallies(edit stack) } else { @queue_tallies(edit stack) }

  spec rest = @queue.events()[..@queued]
  prove are_all(_moved, rest, waited)
  stack.add_singly(@queue, @queued)
  proof stacks.adds_same_counts(old stack, stack, _moved + rest, waited)
  @queued = 0
  @trail.clear()
}

// Follows the trail, and moves each tally's amount to the queue. Returns, for proofs, the events
// that this made reach the counters.
inline fn Backlog.queue_tallies(edit self, edit stack: Stack) -> ProofOnly<List<Event>> {
  proved require stack.layer.total + total_of(@waiting()) <= Int.max_value()
  spec waited = (old self).waiting()
  claim stack.has_added(old stack, result) and are_all(result, @waiting(), waited)
  claim every tally in @tallies { tally.amount == 0 }

  spec var moved: [Event] = []
  for step in 0..@trail.size() {
    invariant stack.has_added(old stack, moved) and are_all(moved, @waiting(), waited)
    invariant every position, tally in @tallies {
      tally.amount == 0 or @trail.leads_from(step, position)
    }

    spec earlier = stack
    _batch = @queue_tally(edit stack, @trail.tally_at(step))
    proof stacks.additions_join(old stack, earlier, stack, moved, _batch)
    spec moved = moved + _batch
  }

  proof_only(moved)
}

// Moves a tally's amount to the queue. Thousands may be waiting, so they're counted in batches too.
// Returns, for proofs, the events that this made reach the counters.
inline fn Backlog.queue_tally(
  edit self,
  edit stack: Stack,
  position: Int,
) -> ProofOnly<List<Event>> {
  require 0 <= position < @tallies.size
  proved require stack.layer.total + total_of(@waiting()) <= Int.max_value()
  claim stack.has_added(old stack, result) and are_all(result, @waiting(), (old self).waiting())
  claim @tallies
    == (old @tallies).with_item_at(position, Event { key: (old @tallies)[position].key, amount: 0 })

  // A tally of 0 is written over, which is as good as adding it.
  Event { key, amount } = @tallies[position]
  at = @queued
  @queue.keys[at] = key
  @queue.amounts[at] = amount
  @tallies[position].amount = 0
  size = at + Int(amount > 0)
  prove @queue.events()[..size]
    == (old @queue).events()[..at] + if amount > 0 { [Event { key, amount }] } else { [] }
  prove are_all([], @queue.events()[..size] + @tallies, (old self).waiting())
  if size < events_per_batch {
    @queued = size
    proof_only([])
  } else {
    stack.add_batch(@queue)
    @queued = 0
    proof_only(@queue.events())
  }
}
