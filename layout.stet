// What never changes about a braid's layers, and what follows from that alone. None of it is built.

part proofs/layout

import ./events { Event, have_same_counts, total_of, true_count }
import ./layer { Bits, Layer, LayerShape }
import ./wiring as wirings { Wiring }

pub spec data Layout { wiring: Wiring, bits: Bits }

pub spec fn layout_of(layer: Layer) -> Layout {
  Layout { wiring: layer.wiring, bits: layer.cells.width }
}

pub spec fn widths_of(layouts: [Layout]) -> [Bits] { layouts.map(layout => layout.bits) }

// Whether these are the layers that were asked for.
pub spec fn have_shapes(layouts: [Layout], shapes: [LayerShape]) -> Bool {
  layouts.size == shapes.size and every level, shape in shapes {
    layouts[level].bits == shape.bits and layouts[level].wiring.size() == shape.counters.round_up(3)
  }
}

// The memory that these layers' counters take.
pub spec fn bytes_for(layouts: [Layout]) -> Int {
  layouts.sum(layout => layout.wiring.size() * layout.bits / 8 + 8)
}

// What each counter would carry in all, as events for the layer above. No braid's total is large
// enough to reach the limit here.
pub spec fn Layout.carries_from(self, events: [Event]) -> [Event] {
  range_list(0, @wiring.size()).map(counter => Event {
    key: u64(counter),
    amount: min(@carries_of(@wiring.true_sum(events, counter)), Int.max_value()),
  })
}

// The same, without the counters that wouldn't carry.
pub spec fn Layout.carried_by(self, events: [Event]) -> [Event] {
  opaque

  @carries_from(events).filter(carry => carry.amount > 0)
}

// A counter first carries when it's given its whole range, and again for each further half.
pub spec fn Layout.carries_of(self, sum: Int) -> Int {
  claim result >= 0

  max(sum / (1 << (@bits - 1)) - 1, 0)
}
