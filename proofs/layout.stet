part of layout

pub proof fn carries_are_few(layout: Layout, events: [Event], total: Int) {
  require total_of(events) <= total

  spec half = 1 << (layout.bits - 1)
  claim total_of(layout.carries_from(events)) <= 3 * total / half

  all = range_list(0, layout.wiring.size())
  wirings.sums_add_up(layout.wiring, events)
  prove total_of(layout.carries_from(events))
    <= all.sum(counter => layout.carries_of(layout.wiring.true_sum(events, counter)))
  sum_le(
    all,
    counter => half * layout.carries_of(layout.wiring.true_sum(events, counter)),
    counter => layout.wiring.true_sum(events, counter),
  )
}

proof fn counter_carried_as_expected(
  bottom: Layer,
  events: [Event],
  carries: [Event],
  counter: Int,
) {
  require bottom.holds(events, carries), 0 <= counter < bottom.cells.size
  claim true_count(carries, counter)
    == layout_of(bottom).carries_of(bottom.wiring.true_sum(events, counter))

  half = 1 << (bottom.cells.width - 1)
  reading = bottom.cells.values()[counter]
  carried = true_count(carries, counter)
  prove 0 <= reading < 2 * half and (carried == 0 or reading >= half)
}

pub proof fn carries_are_as_expected(bottom: Layer, events: [Event], carries: [Event]) {
  require bottom.holds(events, carries)

  spec expected = layout_of(bottom).carries_from(events)
  claim have_same_counts(expected, carries)

  prove every key: u64 { true_count(expected, key) == true_count(carries, key) } by {
    if key < bottom.cells.size {
      counter_carried_as_expected(bottom, events, carries, key)
      sum_differs_at(
        expected,
        key,
        event => if event.key == key { event.amount } else { 0 },
        _ => 0,
      )
    }
  }
}

pub proof fn same_counts_carry_alike(layout: Layout, a: [Event], b: [Event]) {
  require have_same_counts(a, b)
  claim layout.carried_by(a) == layout.carried_by(b)

  wirings.same_counts_give_same_sums(layout.wiring, a, b)
}

// A real layer carries what this module says that it would.
pub proof fn carries_as_laid_out(bottom: Layer, events: [Event], carries: [Event]) {
  require bottom.holds(events, carries)

  spec expected = layout_of(bottom).carried_by(events)
  claim have_same_counts(carries, expected) and bottom.holds(events, expected)

  carries_are_as_expected(bottom, events, carries)

  layer.holds_same_carries(bottom, events, carries, expected)
}
