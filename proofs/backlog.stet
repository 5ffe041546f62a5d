part of backlog

pub proof fn stack_holds_all_if_none_wait(stack: Stack, waiting: [Event], events: [Event]) {
  require total_of(waiting) == 0
  claim hold_between_them(stack, waiting, events) == stack.holds(events)

  prove every counted: History {
    if stack.holds(counted.events) and are_all(counted.events, waiting, events) {
      stack.holds(events)
    }
  } by {
    stacks.holds_same_counts(stack, counted.events, events)
  }
}

// No event is lost or doubled when some arrive, and some move on to the counters.
pub proof fn none_is_lost(
  before: Stack,
  was_waiting: [Event],
  earlier: [Event],
  arrived: [Event],
  moved: [Event],
  after: Stack,
  waiting: [Event],
) {
  require hold_between_them(before, was_waiting, earlier)
  require after.has_added(before, moved), are_all(moved, waiting, was_waiting + arrived)
  claim hold_between_them(after, waiting, earlier + arrived)

  prove every counted: History {
    if before.holds(counted.events) and are_all(counted.events, was_waiting, earlier) {
      hold_between_them(after, waiting, earlier + arrived)
    }
  } by {
    stacks.holds_what_was_added(before, after, counted.events, moved)
  }
}

// The counters alone hold all the events, once those that were waiting are added.
pub proof fn adding_the_rest_catches_up(
  before: Stack,
  waiting: [Event],
  events: [Event],
  after: Stack,
) {
  require hold_between_them(before, waiting, events), after.has_added(before, waiting)
  claim after.holds(events)

  none_is_lost(before, waiting, events, [], waiting, after, [])
  stack_holds_all_if_none_wait(after, [], events)
}

// What waits for one stack can just as well wait for its sum with another.
pub proof fn merging_keeps_waiting(
  first: Stack,
  a: [Event],
  second: Stack,
  waiting: [Event],
  b: [Event],
  merged: Stack,
) {
  require first.holds(a), hold_between_them(second, waiting, b), merged.has_merged(first, second)
  claim hold_between_them(merged, waiting, a + b)

  prove every counted: History {
    if second.holds(counted.events) and are_all(counted.events, waiting, b) {
      hold_between_them(merged, waiting, a + b)
    }
  } by {
    stacks.holds_both_parts(first, second, merged, a, counted.events)
  }
}
