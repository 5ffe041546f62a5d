// Counts events for many keys in a few shared layers of tiny counters, and recovers each key's
// total afterward from a list of the keys. This is the counter braid of Lu, Montanari, Prabhakar,
// Dharmapurikar and Kabbani (2008).

pub module

import splitmix
import ./layer as layers { Carry, Layer }

pub type Bits = layers.Bits

pub type CounterCount = layers.CounterCount

pub type Count = layers.Count
pub type LayerShape = layers.LayerShape

// A large amount may carry from three counters in every layer, so each one can triple its work.
pub const max_layers = 8

// The layers above the first are a braid too. Its keys are the first layer's counters, and its
// events are their carries.
pub type Braid { layer: Layer, above: Box<Braid>? }

// The amounts that one braid counts have to add up to an Int.
pub data TotalTooLarge {}

TotalTooLarge is Shown {
  fn text(self) -> Text { "a braid can't count more than 2^63 - 1 in all" }
}

// Returns an empty braid with these layers, the bottom one first. The seed decides which keys share
// counters.
pub fn Braid.new(shapes: [LayerShape], seed: u64 = 0) -> Braid {
  require 1 <= shapes.size <= max_layers

  layer_seed = splitmix.mix(seed +% splitmix.increment)
  layer = Layer.new(shapes[0], layer_seed)
  if shapes.size == 1 { return Braid { layer, above: none } }
  Braid { layer, above: Box.of(Braid.new(shapes[1..], layer_seed)) }
}

// Counts an event. If it fails, nothing is counted.
pub fn Braid.add(edit self, key: u64, amount: Count = 1) fails TotalTooLarge {
  if amount > Int.max_value() - @layer.total { fail TotalTooLarge {} }
  @count(key, amount)
}

fn Braid.count(edit self, key: u64, amount: Count) {
  carries = @layer.add(key, amount)
  if edit @above is some(above) {
    for carry in carries {
      if carry.amount > 0 { above.count(carry.counter, carry.amount) }
    }
  }
}

// The sum of all the amounts that were counted. It's exact even after an overflow.
pub fn Braid.total(self) -> Count { @layer.total }

// Whether a counter in the top layer has ever passed its largest value.
pub fn Braid.has_overflowed(self) -> Bool {
  if @above is some(above) { above.has_overflowed() } else { @layer.carried > 0 }
}

// The memory that the counters take, which never changes.
pub fn Braid.size_in_bytes(self) -> Int {
  @layer.cells.size_in_bytes() + if @above is some(above) { above.size_in_bytes() } else { 0 }
}
