// Chooses a braid's layers from how many keys it has to count, and the total of their amounts.
//
// Nothing is assumed about how the total is spread over the keys. A layer whose total is n adds 3n
// to its counters, so at most 3n / half of them can reach half, and they carry at most that often.
// Those are the most keys and the largest total that the next layer can get.

must only panic explicitly

import ./bounds { Count }
import ./layer { LayerShape }
import ./overflow { can_hold }
import ./wiring { CounterCount }

// The counters for this many keys still fit in one layer.
pub type KeyCount = Int where 0 <= it <= 3_000_000_000

// The search tries up to this many layers, though a braid may have more. A fourth saves up to 5%. A
// fifth would save under 1%, and make the search many times longer.
const search_depth = 4

// Returns the smallest layers that can't overflow within `total`, and have enough counters to give
// exact counts for `keys` keys nearly every time.
pub fn shapes_for(keys: KeyCount, total: Count) -> List<LayerShape> {
  claim 1 <= result.size <= search_depth
  claim can_hold(result.map(shape => shape.bits), total)

  cheapest(keys, total, search_depth) else never
}

// Returns none if that many layers can't hold the keys and the total.
fn cheapest(keys: Size, total: Count, layers: Int) -> List<LayerShape>? {
  require layers >= 1
  decreases layers
  claim if result is some(shapes) {
    1 <= shapes.size <= layers and can_hold(shapes.map(shape => shape.bits), total)
  }

  // Two of the widest layers can hold any Count.
  claim if keys <= 3_000_000_000 and (layers > 1 or total < 1 << 56) { result is not none }

  counters = try CounterCount.of(counters_for(keys))
  var choices = List<List<LayerShape>>()
  for bits in 3..57 {
    invariant if bits == 57 { total >= 1 << 56 and (layers == 1 or choices.size > 0) }
    invariant every choice in choices {
      1 <= choice.size <= layers and can_hold(choice.map(each => each.bits), total)
    }

    shape = LayerShape { counters, bits }
    if total < 1 << bits {
      choices.push([shape])
      break
    }

    if layers == 1 { continue }

    carries = Int((i128(total) * 3) / (1 << (bits - 1)))

    // allow(deep-input): each call has one layer fewer, and starts from `search_depth`.
    if cheapest(min(counters, carries), carries, layers - 1) is some(above) {
      prove ([shape] + above).map(each => each.bits)[1..] == above.map(each => each.bits)
      choices.push([shape] + above)
    }
  }

  choices.min_by(shapes => bits_in(shapes))
}

fn bits_in(shapes: [LayerShape]) -> i128 {
  var bits = i128(0)
  for shape in shapes { bits += shape.counters * shape.bits }
  bits
}

// Decoding needs 1.222 counters for each key. In a small layer, the spare ones keep the chance that
// two keys share all three counters near 1 in 1,000.
fn counters_for(keys: Size) -> Int { keys + keys / 4 + 1000 }
