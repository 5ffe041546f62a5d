part of stack

spec fn Stack.carried_by(self, events: [Event]) -> [Event] { layout_of(@layer).carried_by(events) }

// The carries may come in any order, and in any number of parts.
proof fn holds_with_carries(stack: Stack, events: [Event], carries: [Event]) {
  require stack.layer.holds(events, carries), if stack.above is some(above) { above.holds(carries) }
  claim stack.holds(events)

  layout.carries_as_laid_out(stack.layer, events, carries)
  if stack.above is some(above) { holds_same_counts(above, carries, stack.carried_by(events)) }
}

pub proof fn holds_same_counts(stack: Stack, a: [Event], b: [Event]) {
  require stack.holds(a), have_same_counts(a, b)
  claim stack.holds(b)

  layout.same_counts_carry_alike(layout_of(stack.layer), a, b)
  layers.holds_same_counts(stack.layer, a, b, stack.carried_by(a))
}

pub proof fn holds_what_was_added(before: Stack, after: Stack, earlier: [Event], events: [Event]) {
  require before.holds(earlier), after.holds_more(before, events)
  claim after.holds(earlier + events)
}

pub proof fn adds_nothing(stack: Stack, events: [Event]) {
  require total_of(events) == 0
  claim stack.has_added(stack, events)

  prove every history: History {
    if stack.holds(history.events) { stack.holds(history.events + events) }
  } by {
    holds_same_counts(stack, history.events, history.events + events)
  }
}

pub proof fn adds_same_counts(before: Stack, after: Stack, a: [Event], b: [Event]) {
  require after.has_added(before, a), have_same_counts(a, b)
  claim after.has_added(before, b)

  wirings.same_counts_give_same_total(a, b)
  prove every history: History {
    if before.holds(history.events) { after.holds(history.events + b) }
  } by {
    holds_same_counts(after, history.events + a, history.events + b)
  }
}

pub proof fn additions_join(first: Stack, middle: Stack, last: Stack, a: [Event], b: [Event]) {
  require middle.has_added(first, a), last.has_added(middle, b)
  claim last.has_added(first, a + b)
}

proof fn next_is_added_unless_zero(
  first: Stack,
  middle: Stack,
  last: Stack,
  events: [Event],
  at: Int,
) {
  require 0 <= at < events.size

  spec done = events[..at].filter(event => event.amount > 0)

  require middle.has_added(first, done)
  require if events[at].amount > 0 {
    last.has_added(middle, [events[at]])
  } else {
    identical(last, middle)
  }

  claim last.has_added(first, events[..at + 1].filter(event => event.amount > 0))

  if events[at].amount > 0 { additions_join(first, middle, last, done, [events[at]]) }
}

// A stack has added some events if its bottom layer has, and those above have added its carries.
proof fn each_layer_has_added(before: Stack, after: Stack, events: [Event], carries: [Event]) {
  require after.layer.has_added(before.layer, events, carries)
  require if before.above is some(was) {
    after.above is some(now) and now.has_added(was, carries)
  } else {
    after.above is none
  }

  claim after.has_added(before, events)

  prove every history: History {
    if before.holds(history.events) { after.holds(history.events + events) }
  } by {
    (earlier, carried) = (history.events, before.carried_by(history.events))
    layers.holds_what_was_added(before.layer, after.layer, earlier, carried, events, carries)

    holds_with_carries(after, earlier + events, carried + carries)
  }
}

// The top layer has carried exactly if the events overfill it.
pub proof fn top_shows_overflow(stack: Stack, events: [Event]) {
  require stack.holds(events)
  claim stack.has_top_carried() == overfills(stack.layouts(), events)

  carries = stack.carried_by(events)
  if stack.above is some(above) {
    top_shows_overflow(above, carries)
    overflow.carries_overfill_alike(stack.layer, events, carries, above.layouts())
  } else {
    layers.carries_show_overfill(stack.layer, events, carries)
  }
}

pub proof fn holds_both_parts(before: Stack, other: Stack, after: Stack, a: [Event], b: [Event]) {
  require before.holds(a), other.holds(b), after.holds_both(before, other)
  claim after.holds(a + b)
}

// A stack has merged another if its bottom layer has, and those above have merged theirs and then
// added its carries.
proof fn each_layer_has_merged(
  before: Stack,
  other: Stack,
  after: Stack,
  merged_above: Stack,
  carries: [Event],
) {
  require after.layer.has_merged(before.layer, other.layer, carries)
  require if before.above is some(was) {
    other.above is some(other_above)
      and merged_above.has_merged(was, other_above)
      and after.above is some(now)
      and now.has_added(merged_above, carries)
  } else {
    other.above is none and after.above is none
  }

  claim after.has_merged(before, other)

  prove every a: History, b: History {
    if before.holds(a.events) and other.holds(b.events) { after.holds(a.events + b.events) }
  } by {
    (from_a, from_b) = (before.carried_by(a.events), other.carried_by(b.events))
    layers.holds_what_was_merged(
      before.layer, other.layer, after.layer, a.events, from_a, b.events, from_b, carries,
    )
    if before.above is some(was) and other.above is some(other_above) and after.above is some(now) {
      holds_both_parts(was, other_above, merged_above, from_a, from_b)
    }

    holds_with_carries(after, a.events + b.events, from_a + from_b + carries)
  }
}

pub proof fn same_events_leave_same_stack(a: Stack, b: Stack, events: [Event]) {
  require a.layouts() == b.layouts(), a.holds(events), b.holds(events)
  claim identical(a, b)

  layers.same_events_leave_same_layer(a.layer, b.layer, events, a.carried_by(events))
  if a.above is some(above_a) and b.above is some(above_b) {
    same_events_leave_same_stack(above_a, above_b, a.carried_by(events))
  }
}

// Layers with one seed that were made from the same shapes are the same.
pub proof fn seed_and_shapes_give_layouts(
  a: [Layout],
  b: [Layout],
  seed: u64,
  shapes: [LayerShape],
) {
  require are_seeded_by(a, seed),
    are_seeded_by(b, seed),
    have_shapes(a, shapes),
    have_shapes(b, shapes)
  decreases a.size
  claim a == b

  if a.size > 0 {
    seed_and_shapes_give_layouts(a[1..], b[1..], next_seed(seed), shapes[1..])
  }
}
