// A braid's layers, each of which counts the carries of the one below.

must only panic explicitly

part proofs/stack

import splitmix
import ./bounds { Bounds, Count }
import ./bounds_list { BoundsList }
import ./cells { Cells }
import ./events {
  Event, History, are_true, has_no_repeats, have_same_counts, is_complete, total_of, true_count,
}
import ./layer as layers { EventBatch, Layer, LayerShape, events_per_batch }
import ./layout { Layout, bytes_for, have_shapes, layout_of, widths_of }
import ./overflow { can_hold, overfills }
import ./rounds { Puzzle }
import ./solver { Solver }
import ./wiring as wirings

// A large amount may carry from three counters in every layer, so each one can triple its work.
pub const max_layers = 8

// The layers above the first are a stack too. Its keys are the first layer's counters, and its
// events are their carries.
pub type Stack { pub readonly layer: Layer, pub readonly above: Box<Stack>? }
  claim if @above is some(above) { above.layer.total == @layer.carried }

// Whether the counters are those that these events leave in empty layers. A stack holds many lists
// of events, since it can't tell them apart, and a forged one may hold none.
pub spec fn Stack.holds(self, events: [Event]) -> Bool {
  opaque

  carries = layout_of(@layer).carried_by(events)
  @layer.holds(events, carries) and if @above is some(above) { above.holds(carries) }
}

// Whether this is the earlier stack after these events.
pub spec fn Stack.has_added(self, before: Stack, events: [Event]) -> Bool {
  @has_grown(before, total_of(events)) and @holds_more(before, events)
}

// Whether this has the earlier stack's layers and any overflow, and that much more in its total.
pub spec fn Stack.has_grown(self, before: Stack, amount: Int) -> Bool {
  @layouts() == before.layouts()
    and @layer.total == before.layer.total + amount
    and if before.has_top_carried() { @has_top_carried() }
}

// Whether this holds whatever the earlier stack did, and then these events.
pub spec fn Stack.holds_more(self, before: Stack, events: [Event]) -> Bool {
  opaque

  every history: History {
    if before.holds(history.events) { @holds(history.events + events) }
  }
}

// Whether this is the earlier stack after a merge with the other.
pub spec fn Stack.has_merged(self, before: Stack, other: Stack) -> Bool {
  @has_grown(before, other.layer.total)
    and @has_grown(other, before.layer.total)
    and @holds_both(before, other)
}

pub spec fn Stack.holds_both(self, first: Stack, second: Stack) -> Bool {
  opaque

  every a: History, b: History {
    if first.holds(a.events) and second.holds(b.events) { @holds(a.events + b.events) }
  }
}

// The layers' layouts, the bottom one first.
pub spec fn Stack.layouts(self) -> [Layout] {
  claim result.size > 0 and result[0] == layout_of(@layer)

  if @above is some(above) { [layout_of(@layer)] + above.layouts() } else { [layout_of(@layer)] }
}

// Each layer's readings, the bottom one first.
pub spec fn Stack.rows(self) -> [Cells] {
  claim result.size == @layouts().size and identical(result[0], @layer.cells)

  if @above is some(above) { [@layer.cells] + above.rows() } else { [@layer.cells] }
}

// Whether these layers are wired as a braid with this seed wires them.
pub spec fn are_seeded_by(layouts: [Layout], seed: u64) -> Bool {
  decreases layouts.size

  bottom = layouts.first() else return true
  bottom.wiring.seed == next_seed(seed) and are_seeded_by(layouts[1..], next_seed(seed))
}

pub spec fn Stack.has_top_carried(self) -> Bool {
  if @above is some(above) { above.has_top_carried() } else { @layer.carried > 0 }
}

pub fn Stack.new(shapes: [LayerShape], seed: u64) -> Stack {
  require 1 <= shapes.size <= max_layers
  decreases shapes.size
  claim result.holds([]) and result.layer.total == 0 and not result.has_top_carried()
  claim have_shapes(result.layouts(), shapes) and are_seeded_by(result.layouts(), seed)

  layer_seed = next_seed(seed)
  layer = Layer.new(shapes[0], layer_seed)
  empty = if shapes.size == 1 {
    Stack { layer, above: none }
  } else {
    Stack { layer, above: Box.of(Stack.new(shapes[1..], layer_seed)) }
  }

  proof holds_with_carries(empty, [], [])
  empty
}

// Returns the stack that has these readings after that total, or none if they don't add up to it.
pub fn Stack.restore(take rows: List<Cells>, seed: u64, total: Count) -> Stack? {
  require 1 <= rows.size <= max_layers
  decreases rows.size
  claim if result is some(stack) {
    stack.layer.total == total
      and stack.layouts().size == old rows.size
      and are_seeded_by(stack.layouts(), seed)
  }

  claim every saved: Stack {
    if identical(saved.rows(), old rows)
        and are_seeded_by(saved.layouts(), seed)
        and saved.layer.total == total {
      result is some(stack) and identical(stack, saved)
    }
  }

  layer_seed = next_seed(seed)
  layer = try Layer.restore(rows.remove(0), layer_seed, total)
  if rows.is_empty() { return Stack { layer, above: none } }

  // allow(deep-input): each call takes a row, and there are at most `max_layers`.
  above = try Stack.restore(rows, layer_seed, layer.carried)
  Stack { layer, above: Box.of(above) }
}

// The bottom layer's seed comes from the braid's, and each other's from the one below.
fn next_seed(seed: u64) -> u64 { splitmix.mix(seed +% splitmix.increment) }

// Adds one event. Most make no carry, and this inlines the quick way to add those.
pub inline fn Stack.add(edit self, key: u64, amount: Count) {
  require amount <= Int.max_value() - @layer.total
  claim @has_added(old self, [Event { key, amount }])

  if @layer.add_without_carrying(key, amount) {
    proof each_layer_has_added(old self, self, [Event { key, amount }], [])
  } else {
    @add_with_carries(key, amount)
  }
}

// The general way to add one event, which passes any carries up through the layers.
fn Stack.add_with_carries(edit self, key: u64, amount: Count) {
  require amount <= Int.max_value() - @layer.total
  claim @has_added(old self, [Event { key, amount }])

  carries = @layer.add(key, amount)

  // The layer above has room, since it gets no more than this one did.
  proof layers.carries_no_more_than_it_gets(@layer)
  if edit @above is some(above) {
    spec before = above
    for at, carry in carries {
      // The layers above have had each carry so far.
      invariant above.has_added(before, carries[..at].filter(done => done.amount > 0))

      // This step only makes the proof quicker.
      prove total_of(carries.filter(done => done.amount > 0)) == total_of(carries)
      spec earlier = above

      // allow(may-not-terminate): each call goes up a layer, and there are at most `max_layers`.
      if carry.amount > 0 { above.add_with_carries(carry.key, carry.amount) }
      proof next_is_added_unless_zero(before, earlier, above, carries, at)
    }
  }

  proof each_layer_has_added(
    old self,
    self,
    [Event { key, amount }],
    carries.filter(carry => carry.amount > 0),
  )
}

// Adds a whole batch, and passes its carries up together.
pub fn Stack.add_batch(edit self, batch: EventBatch) {
  proved require @layer.total + total_of(batch.events()) <= Int.max_value()
  claim @has_added(old self, batch.events())

  carries = @layer.add_batch(batch)

  // allow(may-not-terminate): each call goes up a layer, and there are at most `max_layers`.
  if edit @above is some(above) { above.add_all(carries) }

  proof each_layer_has_added(old self, self, batch.events(), carries)
}

// A batch takes as long however few events it has, so fewer than this are quicker singly.
const least_batch = events_per_batch / 2

// Adds any number of events, in batches as far as that's quicker.
fn Stack.add_all(edit self, events: [Event]) {
  proved require @layer.total + total_of(events) <= Int.max_value()
  claim @has_added(old self, events)

  var done: Size = 0
  while done < events.size {
    invariant done <= events.size and @has_added(old self, events[..done])

    next = min(done + events_per_batch, events.size)
    batch = EventBatch.of(events[done..next])
    spec earlier = self
    if next - done < least_batch {
      @add_singly(batch, next - done)
    } else {
      @add_batch(batch)
      proof adds_same_counts(earlier, self, batch.events(), events[done..next])
    }

    proof additions_join(old self, earlier, self, events[..done], events[done..next])
    done = next
  }
}

// Adds the first events of a batch that wasn't filled.
pub inline fn Stack.add_singly(edit self, batch: EventBatch, size: Size) {
  require size <= events_per_batch
  spec events = batch.events()[..size]
  proved require @layer.total + total_of(events) <= Int.max_value()
  claim @has_added(old self, events)

  for at in 0..size {
    invariant @has_added(old self, events[..at])

    @add(batch.keys[at], batch.amounts[at])
  }
}

// Whether the two have the same layers, with the same wiring.
pub fn Stack.is_laid_out_like(self, other: Stack) -> Bool {
  claim result == (@layouts() == other.layouts())

  if @layer.wiring != other.layer.wiring or @layer.cells.width != other.layer.cells.width {
    return false
  }

  above = @above else return other.above is none
  other.above is some(other_above) and above.is_laid_out_like(other_above)
}

// Leaves the counters as if they had been given the other's events too. Each layer above gets what
// both had carried to it, and then what the two readings carry together.
pub fn Stack.merge(edit self, other: Stack) {
  require other.layer.total <= Int.max_value() - @layer.total
  proved require other.layouts() == @layouts()
  claim @has_merged(old self, other)

  prove if @above is some(mine) and other.above is some(others) {
    @layouts()[1..] == mine.layouts() and other.layouts()[1..] == others.layouts()
  }

  carries = @layer.merge(other.layer)
  proof layers.carries_no_more_than_it_gets(@layer)
  spec each_carry = layers.carries_in(carries)
  spec passed = each_carry.filter(carry => carry.amount > 0)
  prove total_of(passed) == total_of(each_carry)
  spec var merged_above = other
  if edit @above is some(above) {
    above.merge(other.above else never)
    spec merged_above = above
    proof adds_nothing(above, [])
    for counter in 0..carries.size {
      invariant above.has_added(merged_above, each_carry[..counter].filter(done => done.amount > 0))

      carry = carries.get(counter)
      prove total_of(each_carry[..counter].filter(done => done.amount > 0))
        == total_of(each_carry[..counter])
      prove total_of(each_carry[..counter]) + carry <= total_of(each_carry)
      spec earlier = above
      if carry > 0 { above.add(counter, carry) }
      proof next_is_added_unless_zero(merged_above, earlier, above, each_carry, counter)
    }

    prove each_carry[..carries.size] == each_carry
  }

  proof each_layer_has_merged(old self, other, self, merged_above, passed)
}

// The largest total that the layers are sure to hold, however it's spread.
pub fn Stack.safe_total(self) -> Count {
  claim every total: Count { can_hold(widths_of(@layouts()), total) == (total <= result) }

  range = 1 << @layer.cells.width
  above = @above else return range - 1
  prove widths_of(@layouts())[1..] == widths_of(above.layouts())
  Int(min(((i128(above.safe_total()) + 1) * (range / 2) - 1) / 3, Int.max_value()))
}

pub fn Stack.has_overflowed(self) -> Bool {
  claim result == @has_top_carried()

  if @above is some(above) { above.has_overflowed() } else { @layer.carried > 0 }
}

pub fn Stack.layer_count(self) -> Size {
  proved require @layouts().size <= max_layers
  claim result == @layouts().size

  if @above is some(above) { above.layer_count() + 1 } else { 1 }
}

pub fn Stack.size_in_bytes(self) -> Size {
  claim result == bytes_for(@layouts())

  prove if @above is some(above) { @layouts()[1..] == above.layouts() }
  upper_bytes = if @above is some(above) { above.size_in_bytes() } else { 0 }
  Size.of(@layer.cells.size_in_bytes() + upper_bytes) else panic("the layers are all in memory")
}

// Whether this is the least that the events gave any of the key's bottom counters, or is more only
// where carries hide that.
pub spec fn is_close_ceiling(ceiling: Int, layouts: [Layout], events: [Event], key: u64) -> Bool {
  bottom = layouts.first() else return false
  least = bottom.wiring.least_sum(events, key)
  if least < 1 << (bottom.bits - 1) or (layouts.size == 1 and not overfills(layouts, events)) {
    ceiling == least
  } else {
    ceiling >= least
  }
}

// Returns a number that the key's count doesn't exceed, from its own counters and those that they
// carry to. A counter's carries are at most its own ceiling, as a key of the layer above.
pub fn Stack.ceiling(self, key: u64) -> Count {
  claim result <= @layer.total
  claim every history: History {
    if @holds(history.events) {
      true_count(history.events, key) <= result
        and is_close_ceiling(result, @layouts(), history.events, key)
    }
  }

  prove every history: History {
    if @holds(history.events) { @has_top_carried() == overfills(@layouts(), history.events) }
  } by {
    top_shows_overflow(self, history.events)
  }

  if @layer.least_sum(key) is some(least) {
    prove every history: History {
      if @holds(history.events) { least == @layer.wiring.least_sum(history.events, key) }
    } by {
      layers.readings_show_least_sum(@layer, history.events, @carried_by(history.events), key)
    }

    return least
  }

  [a, b, c] = @layer.wiring.counters_of(key)
  [from_a, from_b, from_c] = if @above is some(above) {
    // allow(deep-input): each call goes up a layer, and there are at most `max_layers`.
    [above.ceiling(a), above.ceiling(b), above.ceiling(c)]
  } else {
    [@layer.carried; 3]
  }

  ceiling = min(
    @layer.most_given(a, from_a),
    min(@layer.most_given(b, from_b), @layer.most_given(c, from_c)),
  )

  prove every history: History {
    if @holds(history.events) { is_close_ceiling(ceiling, @layouts(), history.events, key) }
  } by {
    carried = History { events: @carried_by(history.events) }
    prove if @above is some(above) { above.holds(carried.events) }
    layers.most_given_is_true(@layer, history.events, carried.events, a, from_a)
    layers.most_given_is_true(@layer, history.events, carried.events, b, from_b)
    layers.most_given_is_true(@layer, history.events, carried.events, c, from_c)
  }

  ceiling
}

// Returns bounds on all that was added to each counter of the bottom layer, or none if the layers
// contradict each other, as only forged ones can.
pub fn Stack.sums(self) -> BoundsList? {
  claim if result is some(sums) { sums.size() == @layer.wiring.size() }
  claim every history: History {
    if @holds(history.events) {
      result is some(sums) and @layer.wiring.has_sums(history.events, sums.values())
    }
  }

  suspects = @layer.counters_that_may_have_carried()

  prove every history: History {
    if @holds(history.events) and @above is some(above) {
      carried = History { events: @carried_by(history.events) }
      above.holds(carried.events) and is_complete(suspects, carried.events)
    }
  }

  carries = if @above is some(above) {
    try above.settled_bounds(suspects)
  } else {
    BoundsList.filled(suspects.size, Bounds { lower: 0, upper: @layer.carried })
  }

  prove every history: History {
    if @holds(history.events) {
      @layer.is_explained_by(history.events, suspects, carries.values())
    }
  } by {
    layers.true_carries_explain(
      @layer,
      history.events,
      @carried_by(history.events),
      suspects,
      carries.values(),
    )
  }

  @layer.sums(suspects, carries)
}

// Decodes an upper layer, whose keys are always all known.
fn Stack.settled_bounds(self, keys: [u64]) -> BoundsList? {
  proved require has_no_repeats(keys)
  claim if result is some(bounds) { bounds.size() == keys.size }
  claim every history: History {
    if @holds(history.events) and is_complete(keys, history.events) {
      result is some(bounds) and are_true(bounds.values(), keys, history.events)
    }
  }

  var solver = Solver.new(@layer.wiring, try @sums(), keys) catch _ { return none }
  solver.tighten(keys, Int.max_value()) catch _ { return none }
  solver.into_bounds()
}

// An upper layer's rounds are never cut short.
pub proof fn is_decoded_in_full(upper: Stack, keys: [u64]) {
  require has_no_repeats(keys)
  claim if upper.sums() is some(sums) and upper.settled_bounds(keys) is some(bounds) {
    puzzle = Puzzle { wiring: upper.layer.wiring, keys, sums: sums.values() }
    bounds.values() == puzzle.after_rounds(puzzle.start(), Int.max_value())
  }
}
