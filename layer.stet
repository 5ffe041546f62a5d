// One layer of shared counters, of which each key has three.
//
// A counter of 4 bits runs from 0 to 15, and then goes back to 8 and carries 1 to the layer above.
// So all that was ever added to it is its reading plus 8 for each carry. Going back to half, and
// not to 0, tells the decoder that a counter which reads less than half has never carried.
//
// This file counts events singly. Its parts in layer/ count batches, merge, and work out sums.

must only panic explicitly

part layer/batches, layer/merging, layer/sums
part proofs/layer, proofs/layer/batches, proofs/layer/merging, proofs/layer/sums

import ./bounds { Bounds, Count }
import ./bounds_list { BoundsList }
import ./cells as rows { Cells, Increases, Width, are_increased, most_increases }
import ./events {
  Event, History, are_true, has_no_repeats, have_same_counts, is_complete, total_of, true_count,
}
import ./wiring as wirings { CounterCount, Wiring, is_among }

// Each event goes to three counters, so narrower ones would pass up more than the layer was given.
pub type Bits = Int where 3 <= it <= 56

// The number of counters is rounded up to a multiple of three.
pub data LayerShape { counters: CounterCount, bits: Bits }

pub type Layer {
  pub readonly wiring: Wiring,
  pub readonly cells: Cells,
  pub readonly total: Count = 0,
  pub readonly carried: Count = 0,
} where cells.size == 3 * wiring.strand_size and cells.width >= 3
  // These hold even of a forged layer, and keep every sum within an Int.
  claim every reading in @cells.values() { reading <= @total }
  claim @cells.values().sum() + carry_worth(@cells) * @carried == 3 * @total

// Whether an empty layer that's given these events would be this one, and make these carries. Each
// carry's key is the counter that it came from.
pub spec fn Layer.holds(self, events: [Event], carries: [Event]) -> Bool {
  opaque

  @total == total_of(events)
    and @carried == total_of(carries)
    and could_have_carried(@cells, carries)
    and every counter, reading in @cells.values() {
      reading + carry_worth(@cells) * true_count(carries, counter)
        == @wiring.true_sum(events, counter)
    }
}

// A counter that has carried reads half or more.
spec fn could_have_carried(cells: Cells, carries: [Event]) -> Bool {
  every carry in carries {
    carry.amount > 0 and carry.key < cells.size and cells.values()[carry.key] >= carry_worth(cells)
  }
}

// Whether this is the earlier layer after these events, which made these carries.
pub spec fn Layer.has_added(self, before: Layer, events: [Event], carries: [Event]) -> Bool {
  opaque

  claim if result {
    @wiring == before.wiring
      and @cells.width == before.cells.width
      and @total == before.total + total_of(events)
      and @carried == before.carried + total_of(carries)
  }

  half = carry_worth(@cells)
  @wiring == before.wiring
    and @cells.width == before.cells.width
    and @total == before.total + total_of(events)
    and @carried == before.carried + total_of(carries)
    and could_have_carried(@cells, carries)
    and every counter, reading in @cells.values() {
      reading + half * true_count(carries, counter)
          == before.cells.values()[counter] + @wiring.true_sum(events, counter)
        and (before.cells.values()[counter] < half or reading >= half)
    }
}

pub fn Layer.new(shape: LayerShape, seed: u64) -> Layer {
  claim result.holds([], []) and result.total == 0 and result.carried == 0
  claim result.wiring.size() == shape.counters.round_up(3) and result.cells.width == shape.bits
  claim result.wiring.seed == seed

  wiring = Wiring.new(shape.counters, seed)
  Layer { wiring, cells: Cells.new(u32(wiring.size()), shape.bits) }
}

// Returns the layer that has these readings after that total, or none if it's plain that none
// could. What the readings lack of three times the total is what was carried.
pub fn Layer.restore(take cells: Cells, seed: u64, total: Count) -> Layer? {
  claim if result is some(layer) {
    identical(layer.cells, old cells) and layer.wiring.seed == seed and layer.total == total
  }

  claim every saved: Layer {
    if identical(saved.cells, old cells) and saved.wiring.seed == seed and saved.total == total {
      result is some(layer) and identical(layer, saved)
    }
  }

  if cells.size == 0 or cells.size % 3 != 0 or cells.width < 3 { return none }

  var lacking = 3 * i128(total)
  for counter in 0..cells.size {
    invariant lacking == 3 * total - cells.values()[..counter].sum()
    invariant every done in 0..Int(counter) { cells.values()[done] <= total }

    reading = cells.get(counter)
    if reading > total { return none }
    lacking -= reading
  }

  half = carry_worth(cells)
  if lacking < 0 or lacking % half != 0 { return none }
  wiring = Wiring.new(cells.size, seed)
  Layer { wiring, cells, total, carried: Int(lacking / half) }
}

// Does what `add` does if no counter would carry. Otherwise it does nothing, and returns false.
pub inline fn Layer.add_without_carrying(edit self, key: u64, amount: Count) -> Bool {
  require amount <= Int.max_value() - @total
  claim result == every counter in @wiring.counters_of(key) {
    (old @cells).values()[counter] + amount < 1 << @cells.width
  }

  claim if result {
    @has_added(old self, [Event { key, amount }], [])
  } else {
    identical(self, old self)
  }

  [a, b, c] = @wiring.counters_of(key)
  (x, y, z) = (@cells.get(a), @cells.get(b), @cells.get(c))
  if max(x, max(y, z)) >= (1 << @cells.width) - amount { return false }

  @cells.increase(a, amount)
  @cells.increase(b, amount)
  @cells.increase(c, amount)
  @total += amount
  true
}

// Adds the amount to each of the key's counters, and returns their carries, any of which may be 0.
pub fn Layer.add(edit self, key: u64, amount: Count) -> [Event; 3] {
  require amount <= Int.max_value() - @total
  claim @has_added(old self, [Event { key, amount }], result.filter(carry => carry.amount > 0))

  [a, b, c] = @wiring.counters_of(key)
  carries = [
    bump(edit @cells, a, amount),
    bump(edit @cells, b, amount),
    bump(edit @cells, c, amount),
  ]

  // A carry is worth at least 4, so the layer carries less than it gets.
  spec carried = @carried + carries[0].amount + carries[1].amount + carries[2].amount
  prove @cells.values().sum() + carry_worth(@cells) * carried == 3 * (@total + amount)
  prove carried <= @total + amount by {
    prove @cells.values().sum() >= 0 and 4 * carried <= carry_worth(@cells) * carried
  }

  @total += amount
  @carried += carries[0].amount + carries[1].amount + carries[2].amount
  spec passed = carries.filter(carry => carry.amount > 0)
  prove every counter in 0..Int(@cells.size) {
    @cells.values()[counter] + carry_worth(@cells) * true_count(passed, counter)
      == (old @cells).values()[counter] + @wiring.true_sum([Event { key, amount }], counter)
  } by {
    counts_of_carries(carries, counter)
    prove @wiring.true_sum([Event { key, amount }], counter)
      == if is_among(counter, [a, b, c]) { amount } else { 0 }
  }

  prove total_of(passed) == total_of(carries)
  carries
}

// What one carry is worth, which is half of a counter's range.
inline fn carry_worth(cells: Cells) -> Int { 1 << (cells.width - 1) }

// Adds to one counter, and returns its carry.
inline fn bump(edit cells: Cells, counter: u32, amount: Count) -> Event {
  require counter < cells.size
  proved require cells.values()[counter] + amount <= Int.max_value()
  spec before = (old cells).values()
  claim cells.size == old cells.size and cells.width == old cells.width
  claim cells.values()
    == before.with_item_at(counter, before[counter] + amount - carry_worth(cells) * result.amount)
  claim result.key == counter
  claim (result.amount > 0) == (before[counter] + amount >= 1 << cells.width)
  claim if result.amount > 0 or before[counter] >= carry_worth(cells) {
    cells.values()[counter] >= carry_worth(cells)
  }

  sum = cells.get(counter) + amount
  carry = max((sum >> (cells.width - 1)) - 1, 0)
  cells.set(counter, sum - (carry << (cells.width - 1)))
  Event { key: counter, amount: carry }
}
