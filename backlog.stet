// Events that a braid has accepted, and that haven't reached its counters yet.
//
// Counting a batch is several times faster than counting its events singly. It leaves the same
// counters, since those depend only on each key's total. For the same reason, the busiest keys can
// each have a tally that sums their amounts, and reaches the counters now and then as one event.

import splitmix
import ./bounds { Count }
import ./events { Event }
import ./layer { EventBatch, batch_size }
import ./stack { Stack }

pub type Backlog {
  // How much more the braid can take and be sure not to overflow. A backlog lasts only that long,
  // so it never hides an overflow.
  pub readonly allowance: Count,
  pub readonly safe_total: Count,
  queued: Int where 0 <= it < batch_size = 0,
  queue: EventBatch = EventBatch {},
  // A key can only have the tally that its hash picks.
  tallies: List<Event>,
} where allowance <= safe_total and tallies.size > 0

// A backlog would add over a quarter to a braid that's smaller than this.
const least_bytes = 16 * 1024

// The tallies add at most a 32nd to the counters' memory. More than the limit would be slower.
const bytes_per_tally = 512
const most_tallies = 8192

// How many keys of each batch try to get a tally. A busier key is likelier to be among them.
const candidates = 4

// Returns a backlog for layers that are still empty, or none if they're too small for one.
pub fn Backlog.sized_for(stack: Stack) -> Box<Backlog>? {
  if stack.size_in_bytes() < least_bytes { return none }
  safe_total = stack.safe_total()
  tally_count = min(stack.size_in_bytes() / bytes_per_tally, most_tallies)
  Box.of(Backlog {
    allowance: safe_total,
    safe_total,
    tallies: List.filled(tally_count, Event { key: 0, amount: 0 }),
  })
}

// All that has been added, whether or not it has reached the counters.
pub fn Backlog.total(self) -> Count { @safe_total - @allowance }

pub inline fn Backlog.add(edit self, edit stack: Stack, key: u64, amount: Count) {
  require amount <= @allowance

  @allowance -= amount

  // Whether a key has a tally can't be predicted, so nothing branches on it. The event is always
  // written to the queue, but only stays there if it wasn't tallied.
  edit tally = @tallies[@tally_for(key)]
  is_queued = Int(tally.key != key)
  tally.amount += amount & (is_queued - 1)
  at = @queued
  @queue.keys[at] = key
  @queue.amounts[at] = amount
  if at + is_queued < batch_size { @queued = at + is_queued } else { @count_queue(edit stack) }
}

inline fn Backlog.tally_for(self, key: u64) -> Int {
  Int((key *% splitmix.increment).mul_high(u64(@tallies.size)))
}

fn Backlog.count_queue(edit self, edit stack: Stack) {
  stack.add_batch(@queue)

  // A candidate takes a tally that's at 0. Otherwise it sends the tally's amount to the next batch,
  // so that the tally goes to the next candidate unless its key has another event first.
  var queued = 0
  for at in batch_size - candidates..batch_size {
    key = @queue.keys[at]
    edit tally = @tallies[@tally_for(key)]
    is_idle = tally.amount == 0
    @queue.keys[queued] = tally.key
    @queue.amounts[queued] = tally.amount
    queued += Int(not is_idle)
    tally = Event { key: if is_idle { key } else { tally.key }, amount: 0 }
  }

  @queued = queued
}

// Adds all that's waiting to the stack, which mustn't be used with this backlog again.
pub fn Backlog.pour_into(self, edit stack: Stack) {
  for at in 0..@queued { stack.add(@queue.keys[at], @queue.amounts[at]) }
  for tally in @tallies {
    if tally.amount > 0 { stack.add(tally.key, tally.amount) }
  }
}
