part of overflow

// Layers that can hold a total never overflow within it, however it's spread.
pub proof fn held_total_never_overfills(layouts: [Layout], total: Int, events: [Event]) {
  require can_hold(widths_of(layouts), total), total_of(events) <= total
  decreases layouts.size
  claim not overfills(layouts, events)

  if layouts.size > 1 {
    bottom = layouts[0]
    layout.carries_are_few(bottom, events, total)
    prove widths_of(layouts)[1..] == widths_of(layouts[1..])
    held_total_never_overfills(
      layouts[1..],
      3 * total / (1 << (bottom.bits - 1)),
      bottom.carries_from(events),
    )
  }
}

// A count that needs more bits than one counter from each layer has in all always overflows.
pub proof fn huge_count_overfills(layouts: [Layout], events: [Event], key: u64) {
  require layouts.size > 0,
    1 << widths_of(layouts).sum() <= true_count(events, key) <= Int.max_value()
  decreases layouts.size
  claim overfills(layouts, events)

  bottom = layouts[0]
  counter = bottom.wiring.counters_of(key)[0]
  sum = bottom.wiring.true_sum(events, counter)
  prove true_count(events, key) <= sum
  prove widths_of(layouts) == [bottom.bits] + widths_of(layouts[1..])
  if layouts.size > 1 {
    rest = widths_of(layouts[1..]).sum()
    carries = bottom.carries_from(events)
    shift_of_sum(bottom.bits, rest)
    prove (1 << (bottom.bits - 1)) * (2 * (1 << rest)) <= true_count(events, key)
    prove 1 << rest <= bottom.carries_of(sum) and 1 << rest <= Int.max_value()
    sum_differs_at(
      carries,
      counter,
      event => if event.key == counter { event.amount } else { 0 },
      _ => 0,
    )
    prove true_count(carries, counter) == carries[counter].amount
    huge_count_overfills(layouts[1..], carries, counter)
  }
}

pub proof fn same_counts_overfill_alike(layouts: [Layout], a: [Event], b: [Event]) {
  require have_same_counts(a, b)
  claim overfills(layouts, a) == overfills(layouts, b)

  if layouts.first() is some(bottom) { wirings.same_counts_give_same_sums(bottom.wiring, a, b) }
}

// A real layer's carries do to the layers above what this module says that they would.
pub proof fn carries_overfill_alike(
  bottom: Layer,
  events: [Event],
  carries: [Event],
  above: [Layout],
) {
  require bottom.holds(events, carries), above.size > 0
  claim overfills([layout_of(bottom)] + above, events) == overfills(above, carries)

  layout.carries_are_as_expected(bottom, events, carries)
  same_counts_overfill_alike(above, layout_of(bottom).carries_from(events), carries)
}
