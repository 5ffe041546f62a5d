// What it means for the top layer to overflow. This depends only on the layers' layouts and on each
// key's total, and not on the events' order or on whether they've reached the counters yet.

part proofs/overflow

import ./events { Event, have_same_counts, total_of, true_count }
import ./layer { Bits, Layer }
import ./layout { Layout, layout_of, widths_of }
import ./wiring as wirings

// Whether the events would give some counter of the top layer more than its bits can hold.
pub spec fn overfills(layouts: [Layout], events: [Event]) -> Bool {
  decreases layouts.size

  bottom = layouts.first() else return false
  if layouts.size > 1 { return overfills(layouts[1..], bottom.carries_from(events)) }
  any counter in 0..bottom.wiring.size() {
    bottom.wiring.true_sum(events, counter) >= 1 << bottom.bits
  }
}

// Whether layers of these widths are sure to hold a total. A layer that gets n adds 3n to its
// counters, and each carry takes away half of a counter's range.
pub spec fn can_hold(widths: [Bits], total: Int) -> Bool {
  decreases widths.size

  bits = widths.first() else return false
  if widths.size > 1 {
    can_hold(widths[1..], 3 * total / (1 << (bits - 1)))
  } else {
    total < 1 << bits
  }
}
