// What several files of tests share. The plain models use none of it.

import ./bounds { Bounds, Count }
import ./cells { Cells }
import ./layer { Bits, LayerShape }
import ./stack { Stack }

pub fn exactly(count: Count) -> Bounds { Bounds { lower: count, upper: count } }

// The keys from 0 up.
pub fn first_keys(size: Size) -> List<u64> { List.filled_by(size, key => u64(key)) }

// Every key has all three counters of this layer.
pub const tiny = LayerShape { counters: 3, bits: 4 }

// Braids this small are often overloaded, and often overflow.
pub type FewCounters = Int where 1 <= it <= 40
pub type SmallLayers = List<(FewCounters, Bits)> where 1 <= it.size <= 4
pub type SmallKey = u64 where it < 12

// Wide counters seldom fill, so a test can narrow them.
pub fn shapes_of(layers: SmallLayers, widest: Bits = 56) -> List<LayerShape> {
  layers.map(((counters, bits)) => LayerShape { counters, bits: min(bits, widest) })
}

// All that counting changes in each layer, the bottom one first.
pub fn state_of(stack: Stack) -> List<(Cells, Count, Count)> {
  [(stack.layer.cells, stack.layer.total, stack.layer.carried)]
    + if stack.above is some(above) { state_of(above) } else { [] }
}
