part of braid

// The counters alone tell whether the events overflow. While some of those are waiting, the total
// is too small for either to.
proof fn stack_shows_overflow(counted: Braid, events: [Event]) {
  require counted.holds(events)
  claim counted.stack.has_top_carried() == counted.is_overfilled_by(events)

  if counted.backlog is some(backlog) {
    prove every part: History {
      if counted.stack.holds(part.events) and are_all(part.events, counted.waiting(), events) {
        not counted.stack.has_top_carried() and not counted.is_overfilled_by(events)
      }
    } by {
      stack.holds_its_total(counted.stack, part.events)
      stack.top_shows_overflow(counted.stack, part.events)
      overflow.held_total_never_overfills(counted.layouts(), backlog.safe_total, part.events)
      overflow.held_total_never_overfills(counted.layouts(), backlog.safe_total, events)
    }
  } else {
    backlogs.stack_holds_all_if_none_wait(counted.stack, [], events)
    stack.top_shows_overflow(counted.stack, events)
  }
}

proof fn event_is_added(before: Braid, after: Braid, event: Event, moved: [Event]) {
  require after.seed == before.seed, after.stack.has_added(before.stack, moved)
  require are_all(moved, after.waiting(), before.waiting() + [event])
  claim after.has_added(before, event)

  prove every history: History {
    if before.holds(history.events) { after.holds(history.events + [event]) }
  } by {
    backlogs.none_is_lost(
      before.stack,
      before.waiting(),
      history.events,
      [event],
      moved,
      after.stack,
      after.waiting(),
    )
  }
}

proof fn braids_are_merged(
  before: Braid,
  other: Braid,
  poured: Stack,
  merged: Stack,
  after: Braid,
) {
  require after.seed == before.seed, other.seed == before.seed, total_of(after.waiting()) == 0
  require poured.has_added(before.stack, before.waiting()), merged.has_merged(poured, other.stack)
  require after.stack.has_added(merged, other.waiting())
  claim after.has_merged(before, other)

  prove every a: History, b: History {
    if before.holds(a.events) and other.holds(b.events) { after.holds(a.events + b.events) }
  } by {
    backlogs.pouring_catches_up(before.stack, before.waiting(), a.events, poured)
    backlogs.merging_keeps_waiting(poured, a.events, other.stack, other.waiting(), b.events, merged)
    backlogs.pouring_catches_up(merged, other.waiting(), a.events + b.events, after.stack)
    backlogs.stack_holds_all_if_none_wait(after.stack, after.waiting(), a.events + b.events)
  }
}
