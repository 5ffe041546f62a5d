part of braid

// The counters alone tell whether the events overflow. While some of those are waiting, the total
// is too small for either to.
proof fn stack_shows_overflow(counted: Braid, events: [Event]) {
  require counted.holds(events)
  claim counted.stack.has_top_carried() == counted.is_overfilled_by(events)

  if counted.backlog is some(backlog) {
    prove every part: History {
      if counted.stack.holds(part.events) and are_all(part.events, counted.waiting(), events) {
        not counted.stack.has_top_carried() and not counted.is_overfilled_by(events)
      }
    } by {
      // The counted part is within the safe total.
      stack.top_shows_overflow(counted.stack, part.events)
      overflow.held_total_never_overfills(counted.layouts(), backlog.safe_total, part.events)

      // So is the whole.
      overflow.held_total_never_overfills(counted.layouts(), backlog.safe_total, events)
    }
  } else {
    // The counters have every event.
    backlogs.stack_holds_all_if_none_wait(counted.stack, [], events)
    stack.top_shows_overflow(counted.stack, events)
  }
}

proof fn event_is_added(before: Braid, after: Braid, event: Event, moved: [Event]) {
  require after.seed == before.seed, after.stack.has_added(before.stack, moved)
  require are_all(moved, after.waiting(), before.waiting() + [event])
  claim after.has_added(before, event)

  prove every history: History {
    if before.holds(history.events) { after.holds(history.events + [event]) }
  } by {
    backlogs.none_is_lost(
      before.stack,
      before.waiting(),
      history.events,
      [event],
      moved,
      after.stack,
      after.waiting(),
    )
  }
}

proof fn braids_are_merged(
  before: Braid,
  other: Braid,
  caught_up: Stack,
  merged: Stack,
  after: Braid,
) {
  require after.seed == before.seed, other.seed == before.seed, total_of(after.waiting()) == 0
  require caught_up.has_added(before.stack, before.waiting()),
    merged.has_merged(caught_up, other.stack)
  require after.stack.has_added(merged, other.waiting())
  claim after.has_merged(before, other)

  prove every a: History, b: History {
    if before.holds(a.events) and other.holds(b.events) { after.holds(a.events + b.events) }
  } by {
    backlogs.adding_the_rest_catches_up(before.stack, before.waiting(), a.events, caught_up)
    backlogs.merging_keeps_waiting(
      caught_up,
      a.events,
      other.stack,
      other.waiting(),
      b.events,
      merged,
    )
    backlogs.adding_the_rest_catches_up(merged, other.waiting(), a.events + b.events, after.stack)
    backlogs.stack_holds_all_if_none_wait(after.stack, after.waiting(), a.events + b.events)
  }
}

proof fn alike_braids_catch_up_alike(a: Braid, b: Braid, in_a: [Event], in_b: [Event]) {
  require are_alike(a, b, in_a, in_b)
  claim a.stack.has_top_carried() == b.stack.has_top_carried()
  claim every x: Stack, y: Stack {
    if x.has_added(a.stack, a.waiting()) and y.has_added(b.stack, b.waiting()) { identical(x, y) }
  } by {
    if x.has_added(a.stack, a.waiting()) and y.has_added(b.stack, b.waiting()) {
      // Each holds its braid's events, and so both hold the second's.
      backlogs.adding_the_rest_catches_up(a.stack, a.waiting(), in_a, x)
      backlogs.adding_the_rest_catches_up(b.stack, b.waiting(), in_b, y)
      stack.holds_same_counts(x, in_a, in_b)
      stack.same_events_leave_same_stack(x, y, in_b)
    }
  }

  // A braid with no backlog has caught up already.
  claim a.stack.has_added(a.stack, []) and b.stack.has_added(b.stack, [])

  // Each top layer shows what its events do, and those overfill alike.
  stack_shows_overflow(a, in_a)
  stack_shows_overflow(b, in_b)
  overflow.same_counts_overfill_alike(a.layouts(), in_a, in_b)
}

proof fn caught_up_stands_for(saved: Braid, loaded: Braid) {
  require loaded.seed == saved.seed, total_of(loaded.waiting()) == 0
  require loaded.stack.has_added(saved.stack, saved.waiting())
  claim loaded.stands_for(saved)

  prove every history: History {
    if saved.holds(history.events) { loaded.holds(history.events) }
  } by {
    backlogs.adding_the_rest_catches_up(saved.stack, saved.waiting(), history.events, loaded.stack)
    backlogs.stack_holds_all_if_none_wait(loaded.stack, loaded.waiting(), history.events)
  }
}
