// A braid's layers, each of which counts the carries of the one below.

must only panic explicitly

import splitmix
import ./bounds { Bounds, Count }
import ./cells { Cells }
import ./events { Event, are_true, has_no_repeats, is_complete, total_of }
import ./layer as layers { EventBatch, Layer, LayerShape }
import ./overflow { Layout, can_hold, have_shapes, layout_of, overfills, widths_of }
import ./pairs { Pairs }
import ./rounds { Puzzle }
import ./solver { Solver }

// A large amount may carry from three counters in every layer, so each one can triple its work.
pub const max_layers = 8

// The layers above the first are a stack too. Its keys are the first layer's counters, and its
// events are their carries.
pub type Stack { pub readonly layer: Layer, pub readonly above: Box<Stack>? }
  claim if @above is some(above) { above.layer.events == @layer.carries }

pub spec fn Stack.events(self) -> [Event] { @layer.events }

// The layers' layouts, the bottom one first.
pub spec fn Stack.layouts(self) -> [Layout] {
  claim result.size > 0 and result[0] == layout_of(@layer)

  if @above is some(above) { [layout_of(@layer)] + above.layouts() } else { [layout_of(@layer)] }
}

// Whether some counter in the top layer has been given more than its bits can hold.
pub spec fn Stack.is_top_overfilled(self) -> Bool {
  claim result == overfills(@layouts(), @events())

  above = @above else return @layer.is_overfilled()
  proof overflow.carries_overfill_alike(@layer, above.layouts())
  above.is_top_overfilled()
}

pub fn Stack.new(shapes: [LayerShape], seed: u64) -> Stack {
  require 1 <= shapes.size <= max_layers
  decreases shapes.size
  claim result.events() == [] and not result.is_top_overfilled()
  claim have_shapes(result.layouts(), shapes)

  layer_seed = next_seed(seed)
  layer = Layer.new(shapes[0], layer_seed)
  if shapes.size == 1 { return Stack { layer, above: none } }
  Stack { layer, above: Box.of(Stack.new(shapes[1..], layer_seed)) }
}

// Returns the stack that has these readings after that total, or none if they don't add up to it.
pub fn Stack.restore(take rows: List<Cells>, seed: u64, total: Count) -> Stack? {
  require rows.size > 0
  decreases rows.size

  layer_seed = next_seed(seed)
  layer = try Layer.restore(rows.remove(0), layer_seed, total)
  if rows.is_empty() { return Stack { layer, above: none } }
  above = try Stack.restore(rows, layer_seed, layer.carried)
  Stack { layer, above: Box.of(above) }
}

// The bottom layer's seed comes from the braid's, and each other's from the one below.
fn next_seed(seed: u64) -> u64 { splitmix.mix(seed +% splitmix.increment) }

pub inline fn Stack.add(edit self, key: u64, amount: Count) {
  require amount <= Int.max_value() - @layer.total
  claim @events() == (old self).events() + [Event { key, amount }]
  claim @layouts() == (old self).layouts()
  claim if (old self).is_top_overfilled() { @is_top_overfilled() }

  if not @layer.add_without_carrying(key, amount) { @count(key, amount) }
}

fn Stack.count(edit self, key: u64, amount: Count) {
  require amount <= Int.max_value() - @layer.total
  claim @events() == (old self).events() + [Event { key, amount }]
  claim @layouts() == (old self).layouts()
  claim if (old self).is_top_overfilled() { @is_top_overfilled() }

  carries = @layer.add(key, amount)

  // The layer above has room, since it gets no more than this one did.
  proof layers.carries_no_more_than_it_gets(@layer)
  if edit @above is some(above) {
    spec before = above
    for at, carry in carries {
      invariant above.events() == old @layer.carries + carries[..at].filter(done => done.amount > 0)
      invariant above.layouts() == before.layouts()
      invariant if before.is_top_overfilled() { above.is_top_overfilled() }

      // These steps only make the proof quicker.
      prove total_of(carries.filter(done => done.amount > 0)) == total_of(carries)
      prove total_of(carries[..at].filter(done => done.amount > 0)) == total_of(carries[..at])
      prove total_of(carries[..at]) + carry.amount <= total_of(carries)
      prove if carry.amount > 0 { above.layer.total + carry.amount <= @layer.carried }

      // allow(may-not-terminate): each call goes up a layer, and there are at most `max_layers`.
      if carry.amount > 0 { above.count(carry.key, carry.amount) }
    }
  }
}

pub fn Stack.add_batch(edit self, batch: EventBatch) {
  proved require @layer.total + total_of(batch.events()) <= Int.max_value()
  claim @events() == (old self).events() + batch.events()
  claim @layouts() == (old self).layouts()

  carries = @layer.add_batch(batch)
  proof layers.carries_no_more_than_it_gets(@layer)
  if edit @above is some(above) {
    spec before = above
    for at, carry in carries {
      invariant above.events() == old @layer.carries + carries[..at]
      invariant above.layouts() == before.layouts()

      prove above.layer.total + carry.amount <= @layer.carried
      above.add(carry.key, carry.amount)
    }
  }
}

// Whether the two have the same layers, with the same wiring.
pub fn Stack.is_laid_out_like(self, other: Stack) -> Bool {
  if @layer.wiring != other.layer.wiring or @layer.cells.width != other.layer.cells.width {
    return false
  }

  above = @above else return other.above is none
  other.above is some(other_above) and above.is_laid_out_like(other_above)
}

// Leaves the counters as if they had been given the other's events too. Each layer above gets what
// both had carried to it, and then what the two readings carry together.
pub fn Stack.merge(edit self, other: Stack) {
  require other.layer.total <= Int.max_value() - @layer.total

  carries = @layer.merge(other.layer)
  if edit @above is some(above) {
    above.merge(other.above else never)
    for counter in 0..carries.size {
      carry = carries.get(counter)
      if carry > 0 { above.add(counter, carry) }
    }
  }
}

// The largest total that the layers are sure to hold, however it's spread.
pub fn Stack.safe_total(self) -> Count {
  claim every total: Count { can_hold(widths_of(@layouts()), total) == (total <= result) }

  range = 1 << @layer.cells.width
  above = @above else return range - 1
  prove widths_of(@layouts())[1..] == widths_of(above.layouts())
  Int(min(((i128(above.safe_total()) + 1) * (range / 2) - 1) / 3, Int.max_value()))
}

pub fn Stack.has_overflowed(self) -> Bool {
  claim result == @is_top_overfilled()

  if @above is some(above) { above.has_overflowed() } else { @layer.has_carried() }
}

pub fn Stack.layer_count(self) -> Size {
  if @above is some(above) { above.layer_count() + 1 } else { 1 }
}

pub fn Stack.size_in_bytes(self) -> Size {
  upper_bytes = if @above is some(above) { above.size_in_bytes() } else { 0 }
  Size.of(@layer.cells.size_in_bytes() + upper_bytes) else panic("the layers are all in memory")
}

// Returns bounds on all that was added to each counter of the bottom layer, or none if the layers
// contradict each other, as only forged ones can.
pub fn Stack.sums(self) -> Pairs? {
  claim result is some(sums) and sums.words.size == @layer.wiring.size() and sums.holds_bounds()
  claim result is some(sums) and @layer.wiring.has_sums(@events(), sums.as_bounds())

  suspects = @layer.counters_that_may_have_carried()
  carries = if @above is some(above) {
    try above.settled_bounds(suspects)
  } else {
    List.filled(suspects.size, Bounds { lower: 0, upper: @layer.carried })
  }

  @layer.sums(suspects, carries)
}

// Decodes an upper layer, whose keys are always all known.
fn Stack.settled_bounds(self, keys: [u64]) -> List<Bounds>? {
  proved require is_complete(keys, @events()) and has_no_repeats(keys)
  claim result is some(bounds) and are_true(bounds, keys, @events())

  var solver = Solver.new(@layer.wiring, try @sums(), keys) catch _ { return none }
  solver.tighten(keys, Int.max_value()) catch _ { return none }
  solver.all_bounds()
}

// An upper layer's rounds are never cut short.
pub proof fn is_decoded_in_full(upper: Stack, keys: [u64]) {
  require is_complete(keys, upper.events()) and has_no_repeats(keys)

  claim if upper.sums() is some(sums) and upper.settled_bounds(keys) is some(bounds) {
    puzzle = Puzzle { wiring: upper.layer.wiring, keys, sums: sums.as_bounds() }
    bounds == puzzle.after_rounds(puzzle.start(), Int.max_value())
  }
}
