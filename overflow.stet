// What it means for the top layer to overflow. This depends only on the layers' layouts and on each
// key's total, and not on the events' order or on whether they've reached the counters yet.

part proofs/overflow

import ./events { Event, have_same_counts, total_of, true_count }
import ./layer { Bits, Layer, LayerShape }
import ./wiring as wirings { Wiring }

// What never changes about a layer.
pub spec data Layout { wiring: Wiring, bits: Bits }

pub spec fn layout_of(layer: Layer) -> Layout {
  Layout { wiring: layer.wiring, bits: layer.cells.width }
}

// Whether this is the least that the events gave any of the key's bottom counters, or is more only
// where carries hide that.
pub spec fn is_close_ceiling(ceiling: Int, layouts: [Layout], events: [Event], key: u64) -> Bool {
  bottom = layouts.first() else return false
  least = bottom.wiring.least_sum(events, key)
  if least < 1 << (bottom.bits - 1) or (layouts.size == 1 and not overfills(layouts, events)) {
    ceiling == least
  } else {
    ceiling >= least
  }
}

// Whether these are the layers that were asked for.
pub spec fn have_shapes(layouts: [Layout], shapes: [LayerShape]) -> Bool {
  layouts.size == shapes.size and every level, shape in shapes {
    layouts[level].bits == shape.bits and layouts[level].wiring.size() == shape.counters.round_up(3)
  }
}

// The memory that these layers' counters take.
pub spec fn bytes_for(layouts: [Layout]) -> Int {
  layouts.sum(layout => layout.wiring.size() * layout.bits / 8 + 8)
}

// Whether the events would give some counter of the top layer more than its bits can hold.
pub spec fn overfills(layouts: [Layout], events: [Event]) -> Bool {
  decreases layouts.size

  bottom = layouts.first() else return false
  if layouts.size > 1 { return overfills(layouts[1..], bottom.carries_from(events)) }
  any counter in 0..bottom.wiring.size() {
    bottom.wiring.true_sum(events, counter) >= 1 << bottom.bits
  }
}

// What each counter would carry in all, as events for the layer above. No braid's total is large
// enough to reach the limit here.
spec fn Layout.carries_from(self, events: [Event]) -> [Event] {
  range_list(0, @wiring.size()).map(counter => Event {
    key: u64(counter),
    amount: min(@carries_of(@wiring.true_sum(events, counter)), Int.max_value()),
  })
}

// The same, without the counters that wouldn't carry.
pub spec fn Layout.carried_by(self, events: [Event]) -> [Event] {
  opaque

  @carries_from(events).filter(carry => carry.amount > 0)
}

// A counter first carries when it's given its whole range, and again for each further half.
spec fn Layout.carries_of(self, sum: Int) -> Int {
  claim result >= 0

  max(sum / (1 << (@bits - 1)) - 1, 0)
}

// Whether layers of these widths are sure to hold a total. A layer that gets n adds 3n to its
// counters, and each carry takes away half of a counter's range.
pub spec fn can_hold(widths: [Bits], total: Int) -> Bool {
  decreases widths.size

  bits = widths.first() else return false
  if widths.size > 1 {
    can_hold(widths[1..], 3 * total / (1 << (bits - 1)))
  } else {
    total < 1 << bits
  }
}

pub spec fn widths_of(layouts: [Layout]) -> [Bits] { layouts.map(layout => layout.bits) }

// Layers that can hold a total never overflow within it, however it's spread.
pub proof fn held_total_never_overfills(layouts: [Layout], total: Int, events: [Event]) {
  require can_hold(widths_of(layouts), total), total_of(events) <= total
  decreases layouts.size
  claim not overfills(layouts, events)

  if layouts.size > 1 {
    bottom = layouts[0]
    carries_are_few(bottom, events, total)
    prove widths_of(layouts)[1..] == widths_of(layouts[1..])
    held_total_never_overfills(
      layouts[1..],
      3 * total / (1 << (bottom.bits - 1)),
      bottom.carries_from(events),
    )
  }
}

// A count that needs more bits than one counter from each layer has in all always overflows.
pub proof fn huge_count_overfills(layouts: [Layout], events: [Event], key: u64) {
  require layouts.size > 0,
    1 << widths_of(layouts).sum() <= true_count(events, key) <= Int.max_value()
  decreases layouts.size
  claim overfills(layouts, events)

  bottom = layouts[0]
  counter = bottom.wiring.counters_of(key)[0]
  sum = bottom.wiring.true_sum(events, counter)
  prove true_count(events, key) <= sum
  prove widths_of(layouts) == [bottom.bits] + widths_of(layouts[1..])
  if layouts.size > 1 {
    rest = widths_of(layouts[1..]).sum()
    carries = bottom.carries_from(events)
    shift_of_sum(bottom.bits, rest)
    prove (1 << (bottom.bits - 1)) * (2 * (1 << rest)) <= true_count(events, key)
    prove 1 << rest <= bottom.carries_of(sum) and 1 << rest <= Int.max_value()
    sum_differs_at(
      carries,
      counter,
      event => if event.key == counter { event.amount } else { 0 },
      _ => 0,
    )
    prove true_count(carries, counter) == carries[counter].amount
    huge_count_overfills(layouts[1..], carries, counter)
  }
}

pub proof fn same_counts_overfill_alike(layouts: [Layout], a: [Event], b: [Event]) {
  require have_same_counts(a, b)
  claim overfills(layouts, a) == overfills(layouts, b)

  if layouts.first() is some(bottom) { wirings.same_counts_give_same_sums(bottom.wiring, a, b) }
}

pub proof fn same_counts_carry_alike(layout: Layout, a: [Event], b: [Event]) {
  require have_same_counts(a, b)
  claim layout.carried_by(a) == layout.carried_by(b)

  wirings.same_counts_give_same_sums(layout.wiring, a, b)
}

// A real layer carries what this module says that it would.
pub proof fn carries_as_laid_out(bottom: Layer, events: [Event], carries: [Event]) {
  require bottom.holds(events, carries)

  spec expected = layout_of(bottom).carried_by(events)
  claim have_same_counts(carries, expected) and bottom.holds(events, expected)

  carries_are_as_expected(bottom, events, carries)

  layer.holds_same_carries(bottom, events, carries, expected)
}

// A real layer's carries do to the layers above what this module says that they would.
pub proof fn carries_overfill_alike(
  bottom: Layer,
  events: [Event],
  carries: [Event],
  above: [Layout],
) {
  require bottom.holds(events, carries), above.size > 0
  claim overfills([layout_of(bottom)] + above, events) == overfills(above, carries)

  carries_are_as_expected(bottom, events, carries)
  same_counts_overfill_alike(above, layout_of(bottom).carries_from(events), carries)
}
