part of braid

// The counters alone tell whether the accepted events overflow. While some of those are waiting,
// the total is too small for either to.
proof fn stack_shows_overflow(counted: Braid) {
  claim counted.stack.is_top_overfilled() == counted.is_top_overfilled()
  claim counted.backlog is none or not counted.is_top_overfilled()

  if counted.backlog is some(backlog) {
    overflow.held_total_never_overfills(counted.layouts(), backlog.safe_total, counted.given)
  } else {
    overflow.same_counts_overfill_alike(counted.layouts(), counted.stack.events(), counted.given)
  }
}
