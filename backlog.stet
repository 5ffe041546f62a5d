// Events that a braid has accepted, and that haven't reached its counters yet.
//
// Counting a batch is several times faster than counting its events singly. It leaves the same
// counters, since those depend only on each key's total.

import hint
import ./bounds { Count }
import ./layer { EventBatch, batch_size }
import ./stack { Stack }

pub type Backlog {
  // How much more the braid can take and be sure not to overflow. A backlog lasts only that long,
  // so it never hides an overflow.
  pub readonly allowance: Count,
  pub readonly safe_total: Count,
  queued: Int where 0 <= it < batch_size = 0,
  queue: EventBatch = EventBatch {},
} where allowance <= safe_total

// A backlog would add over a quarter to a braid that's smaller than this.
const least_bytes = 16 * 1024

// Returns a backlog for layers that are still empty, or none if they're too small for one.
pub fn Backlog.sized_for(stack: Stack) -> Box<Backlog>? {
  if stack.size_in_bytes() < least_bytes { return none }
  safe_total = stack.safe_total()
  Box.of(Backlog { allowance: safe_total, safe_total })
}

// All that has been added, whether or not it has reached the counters.
pub fn Backlog.total(self) -> Count { @safe_total - @allowance }

pub inline fn Backlog.add(edit self, edit stack: Stack, key: u64, amount: Count) {
  require amount <= @allowance

  @allowance -= amount
  @queue.keys[@queued] = key
  @queue.amounts[@queued] = amount
  if @queued + 1 < batch_size { @queued += 1 } else { @count_queue(edit stack) }
}

fn Backlog.count_queue(edit self, edit stack: Stack) {
  hint.no_inline()
  stack.add_batch(@queue, @total() - stack.layer.total)
  @queued = 0
}

// Adds all that's waiting to the stack, which mustn't be used with this backlog again.
pub fn Backlog.pour_into(self, edit stack: Stack) {
  for at in 0..@queued { stack.add(@queue.keys[at], @queue.amounts[at]) }
}
