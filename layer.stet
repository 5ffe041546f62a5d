// One layer of shared counters, of which each key has three.
//
// A counter of 4 bits runs from 0 to 15, and then goes back to 8 and carries 1 to the layer above.
// So all that was ever added to it is its reading plus 8 for each carry. Going back to half, and
// not to 0, tells the decoder that a counter which reads less than half has never carried.

must only panic explicitly

part proofs/layer

import ./bounds { Bounds, Count }
import ./cells as rows { Cells, Increases, Width, are_increased, most_increases }
import ./events {
  Event, History, are_true, has_no_repeats, have_same_counts, is_complete, total_of, true_count,
}
import ./pairs { Pairs }
import ./wiring as wirings { CounterCount, Wiring, is_among }

// Each event goes to three counters, so narrower ones would pass up more than the layer was given.
pub type Bits = Int where 3 <= it <= 56

// The number of counters is rounded up to a multiple of three.
pub data LayerShape { counters: CounterCount, bits: Bits }

pub type Layer {
  pub readonly wiring: Wiring,
  pub readonly cells: Cells,
  pub readonly total: Count = 0,
  pub readonly carried: Count = 0,
} where cells.size == 3 * wiring.strand_size and cells.width >= 3
  // These hold even of a forged layer, and keep every sum within an Int.
  claim every reading in @cells.values() { reading <= @total }
  claim @cells.values().sum() + carry_worth(@cells) * @carried == 3 * @total

// Whether an empty layer that's given these events would be this one, and make these carries. Each
// carry's key is the counter that it came from.
pub spec fn Layer.holds(self, events: [Event], carries: [Event]) -> Bool {
  opaque

  @total == total_of(events)
    and @carried == total_of(carries)
    and could_have_carried(@cells, carries)
    and every counter, reading in @cells.values() {
      reading + carry_worth(@cells) * true_count(carries, counter)
        == @wiring.true_sum(events, counter)
    }
}

// A counter that has carried reads half or more.
spec fn could_have_carried(cells: Cells, carries: [Event]) -> Bool {
  every carry in carries {
    carry.amount > 0 and carry.key < cells.size and cells.values()[carry.key] >= carry_worth(cells)
  }
}

// Whether this is the earlier layer after these events, which made these carries.
pub spec fn Layer.has_added(self, before: Layer, events: [Event], carries: [Event]) -> Bool {
  opaque

  claim if result {
    @wiring == before.wiring
      and @cells.width == before.cells.width
      and @total == before.total + total_of(events)
      and @carried == before.carried + total_of(carries)
  }

  half = carry_worth(@cells)
  @wiring == before.wiring
    and @cells.width == before.cells.width
    and @total == before.total + total_of(events)
    and @carried == before.carried + total_of(carries)
    and could_have_carried(@cells, carries)
    and every counter, reading in @cells.values() {
      reading + half * true_count(carries, counter)
          == before.cells.values()[counter] + @wiring.true_sum(events, counter)
        and (before.cells.values()[counter] < half or reading >= half)
    }
}

pub fn Layer.new(shape: LayerShape, seed: u64) -> Layer {
  claim result.holds([], []) and result.total == 0 and result.carried == 0
  claim result.wiring.size() == shape.counters.round_up(3) and result.cells.width == shape.bits
  claim result.wiring.seed == seed

  wiring = Wiring.new(shape.counters, seed)
  Layer { wiring, cells: Cells.new(u32(wiring.size()), shape.bits) }
}

// Returns the layer that has these readings after that total, or none if it's plain that none
// could. What the readings lack of three times the total is what was carried.
pub fn Layer.restore(take cells: Cells, seed: u64, total: Count) -> Layer? {
  claim if result is some(layer) {
    identical(layer.cells, old cells) and layer.wiring.seed == seed and layer.total == total
  }

  claim every saved: Layer {
    if identical(saved.cells, old cells) and saved.wiring.seed == seed and saved.total == total {
      result is some(layer) and identical(layer, saved)
    }
  }

  if cells.size == 0 or cells.size % 3 != 0 or cells.width < 3 { return none }

  var lacking = 3 * i128(total)
  for counter in 0..cells.size {
    invariant lacking == 3 * total - cells.values()[..counter].sum()
    invariant every done in 0..Int(counter) { cells.values()[done] <= total }

    reading = cells.get(counter)
    if reading > total { return none }
    lacking -= reading
  }

  half = carry_worth(cells)
  if lacking < 0 or lacking % half != 0 { return none }
  wiring = Wiring.new(cells.size, seed)
  Layer { wiring, cells, total, carried: Int(lacking / half) }
}

// Does what `add` does if no counter would carry. Otherwise it does nothing, and returns false.
pub inline fn Layer.add_without_carrying(edit self, key: u64, amount: Count) -> Bool {
  require amount <= Int.max_value() - @total
  claim result == every counter in @wiring.counters_of(key) {
    (old @cells).values()[counter] + amount < 1 << @cells.width
  }

  claim if result {
    @has_added(old self, [Event { key, amount }], [])
  } else {
    identical(self, old self)
  }

  [a, b, c] = @wiring.counters_of(key)
  (x, y, z) = (@cells.get(a), @cells.get(b), @cells.get(c))
  if max(x, max(y, z)) >= (1 << @cells.width) - amount { return false }

  @cells.increase(a, amount)
  @cells.increase(b, amount)
  @cells.increase(c, amount)
  @total += amount
  true
}

// Adds the amount to each of the key's counters, and returns their carries, any of which may be 0.
pub fn Layer.add(edit self, key: u64, amount: Count) -> [Event; 3] {
  require amount <= Int.max_value() - @total
  claim @has_added(old self, [Event { key, amount }], result.filter(carry => carry.amount > 0))

  [a, b, c] = @wiring.counters_of(key)
  carries = [
    bump(edit @cells, a, amount),
    bump(edit @cells, b, amount),
    bump(edit @cells, c, amount),
  ]

  // A carry is worth at least 4, so the layer carries less than it gets.
  spec carried = @carried + carries[0].amount + carries[1].amount + carries[2].amount
  prove @cells.values().sum() + carry_worth(@cells) * carried == 3 * (@total + amount)
  prove carried <= @total + amount by {
    prove @cells.values().sum() >= 0 and 4 * carried <= carry_worth(@cells) * carried
  }

  @total += amount
  @carried += carries[0].amount + carries[1].amount + carries[2].amount
  spec passed = carries.filter(carry => carry.amount > 0)
  prove every counter in 0..Int(@cells.size) {
    @cells.values()[counter] + carry_worth(@cells) * true_count(passed, counter)
      == (old @cells).values()[counter] + @wiring.true_sum([Event { key, amount }], counter)
  } by {
    counts_of_carries(carries, counter)
    prove @wiring.true_sum([Event { key, amount }], counter)
      == if is_among(counter, [a, b, c]) { amount } else { 0 }
  }

  prove total_of(passed) == total_of(carries)
  carries
}

pub const batch_size = most_increases / 3

pub data EventBatch {
  keys: [u64; batch_size] = [0; batch_size],
  amounts: [Count; batch_size] = [0; batch_size],
}

pub spec fn EventBatch.events(self) -> [Event] {
  range_list(0, batch_size).map(at => Event { key: @keys[at], amount: @amounts[at] })
}

// Returns a batch of these events, and then ones that add nothing.
pub inline fn EventBatch.of(events: [Event]) -> EventBatch {
  require events.size <= batch_size
  claim have_same_counts(result.events(), events) and total_of(result.events()) == total_of(events)

  var batch = EventBatch {}
  for at, event in events {
    batch.keys[at] = event.key
    batch.amounts[at] = event.amount
  }

  prove batch.events() == events + batch.events()[events.size..]
  prove total_of(batch.events()[events.size..]) == 0
  batch
}

// Does what `add` would for each event, and returns the carries, none of which is 0.
pub simd fn Layer.add_batch(edit self, batch: EventBatch) -> List<Event> {
  proved require @total + total_of(batch.events()) <= Int.max_value()
  claim @has_added(old self, batch.events(), result)

  prove batch.amounts.sum() == total_of(batch.events())
  total = @total + batch.amounts.sum()
  var increases = Increases.new()
  plan_increases(@wiring, edit increases, batch, @cells.width)

  proof batch_fits(self, batch)
  carries = make_increases(@wiring, edit @cells, edit @carried, increases, batch)
  proof batch_is_accounted_for(old self, @cells, batch, carries)

  @total = total
  carries
}

// Makes a batch's increases, and returns their carries.
inline fn make_increases(
  wiring: Wiring,
  edit cells: Cells,
  edit carried: Count,
  increases: Increases,
  batch: EventBatch,
) -> List<Event> {
  spec planned = increases_for(wiring, batch)
  spec before = (old cells).values()
  proved require cells.size == wiring.size() and increases.are(planned, wiring.size(), cells.width)
  proved require have_room(cells, carried, planned)
  claim cells.size == old cells.size and cells.width == old cells.width
  claim are_carried(before, cells, planned, result) and carried == old carried + total_of(result)

  var carries = List<Event>(), from: Size = 0
  loop {
    invariant from <= most_increases
      and cells.size == old cells.size
      and cells.width == old cells.width
    invariant are_carried(before, cells, planned[..from], carries)
    invariant carried == old carried + total_of(carries)

    spec earlier = cells
    stop = cells.increase_while_fitting(increases, from, proof_only(planned))
    proof fitting_increases_carry_nothing(
      before,
      earlier,
      cells,
      planned,
      from,
      stop else most_increases,
      carries,
    )
    full = stop else return carries

    if 8 * carries.size > full + 32 {
      // Over one in eight have carried, so stopping for each would be slower.
      from = full
      break
    }

    spec filled = cells
    proof next_increase_has_room(old cells, old carried, cells, planned, full, carries)
    (strand, at) = (full / batch_size, full % batch_size)
    carry = bump(edit cells, wiring.counters_of(batch.keys[at])[strand], batch.amounts[at])
    proof bump_is_carried(before, filled, cells, planned, full, carries, carry)
    proof carries_have_room(old cells, old carried, cells, planned, full + 1, carries + [carry])
    carried += carry.amount
    carries.push(carry)
    from = full + 1
  }

  // The rest take no branch on whether they carry.
  counters = counters_for(wiring, batch)
  carries.reserve(most_increases - from)
  prove carries.filter(each => each.amount > 0) == carries
  for at in from..most_increases {
    spec made = carries.filter(each => each.amount > 0)

    invariant cells.size == old cells.size and cells.width == old cells.width
    invariant are_carried(before, cells, planned[..at], made)
    invariant carried == old carried + total_of(made)

    spec earlier = cells
    proof next_increase_has_room(old cells, old carried, cells, planned, at, made)
    cells.prefetch_after(increases, at)
    carry = bump(edit cells, counters[at], batch.amounts[at % batch_size])
    spec now_made = if carry.amount > 0 { made + [carry] } else { made }
    proof if carry.amount > 0 {
      bump_is_carried(before, earlier, cells, planned, at, made, carry)
    } else {
      prove planned[at..at + 1] == [planned[at]]
      fitting_increases_carry_nothing(before, earlier, cells, planned, at, at + 1, made)
    }

    proof carries_have_room(old cells, old carried, cells, planned, at + 1, now_made)
    prove (carries + [carry]).filter(each => each.amount > 0) == now_made
    carried += carry.amount
    carries.push(carry)
  }

  carries.retain(carry => carry.amount > 0)
  carries
}

// The counter that each of a batch's increases is for.
inline fn counters_for(wiring: Wiring, batch: EventBatch) -> [u32; most_increases] {
  claim every at, counter in result {
    counter == wiring.counters_of(batch.keys[at % batch_size])[at / batch_size]
  }

  var counters = [u32(0); most_increases]
  for at in 0..batch_size {
    hash = wiring.hash(batch.keys[at])
    counters[at] = u32.wrap(wiring.counter_in(0, hash))
    counters[batch_size + at] = u32.wrap(wiring.counter_in(1, hash))
    counters[2 * batch_size + at] = u32.wrap(wiring.counter_in(2, hash))
  }

  counters
}

// Works out a batch's increases, for one strand after another.
inline fn plan_increases(
  wiring: Wiring,
  edit increases: Increases,
  batch: EventBatch,
  width: Width,
) {
  spec planned = increases_for(wiring, batch)
  claim increases.are(planned, wiring.size(), width)

  // A `for` here would be unrolled, and run out of registers.
  var start: Size = 0
  while start + 8 <= batch_size {
    invariant start % 8 == 0 and start <= batch_size

    // The events before `start` have their increases in every strand.
    invariant every at, increase in planned {
      at % batch_size >= start or increases.has(at, width, increase.key, increase.amount)
    }

    var hashes = [u64(0); 8], amounts = [u64(0); 8], counters = [u64(0); 8]
    for k in 0..8 { hashes[k] = wiring.hash(batch.keys[start + k]) }
    for k in 0..8 { amounts[k] = u64(batch.amounts[start + k]) }
    for strand in 0..3 {
      invariant every at, increase in planned {
        if at % batch_size < start + (if at / batch_size < strand { 8 } else { 0 }) {
          increases.has(at, width, increase.key, increase.amount)
        }
      }

      for k in 0..8 { counters[k] = wiring.counter_in(strand, hashes[k]) }
      prove every k in 0..8 {
        counters[k] == wiring.counters_of(batch.keys[start + k])[strand]
      }

      increases.set_eight(strand * batch_size + start, width, counters, amounts)
    }

    start += 8
  }
}

// Each counter's carries, as an event for the layer above.
pub spec fn carries_in(carries: Cells) -> [Event] {
  range_list(0, carries.size)
    .map(counter => Event { key: u64(counter), amount: carries.values()[counter] })
}

// Whether this is the earlier layer after a merge with the other, which made these carries.
pub spec fn Layer.has_merged(self, before: Layer, other: Layer, carries: [Event]) -> Bool {
  opaque

  claim if result {
    @wiring == before.wiring
      and @wiring == other.wiring
      and @cells.width == before.cells.width
      and @cells.width == other.cells.width
      and @total == before.total + other.total
      and @carried == before.carried + other.carried + total_of(carries)
  }

  @wiring == before.wiring
    and @wiring == other.wiring
    and @cells.width == before.cells.width
    and @cells.width == other.cells.width
    and @total == before.total + other.total
    and @carried == before.carried + other.carried + total_of(carries)
    and could_have_carried(@cells, carries)
    and every counter, reading in @cells.values() {
      is_sum(
        reading,
        true_count(carries, counter),
        before.cells.values()[counter],
        other.cells.values()[counter],
        carry_worth(@cells),
      )
    }
}

// Adds the other layer's readings and total to these, and returns how often that made each counter
// carry. Two readings carry at most twice, so a list of events would take far more memory.
pub fn Layer.merge(edit self, other: Layer) -> Cells {
  require other.wiring == @wiring, other.cells.width == @cells.width
  require other.total <= Int.max_value() - @total
  claim result.size == @cells.size
  claim @has_merged(old self, other, carries_in(result).filter(carry => carry.amount > 0))

  var carries = Cells.new(@cells.size, 2), carried = 0
  for counter in 0..@cells.size {
    invariant carried == carries.values().sum() and carried <= 2 * counter
    invariant are_summed(old @cells, other.cells, @cells, carries, counter)

    spec earlier = @cells
    spec earlier_carries = carries

    // Neighbors share bytes, so each waits for the last, and a plain increase is the quickest.
    amount = other.cells.get(counter)
    carry = if @cells.get(counter) + amount < 1 << @cells.width {
      @cells.increase(counter, amount)
      Event { key: counter, amount: 0 }
    } else {
      bump(edit @cells, counter, amount)
    }

    prove carry.amount <= 2
    carries.set(counter, carry.amount)
    carried += carry.amount
    proof next_is_summed(
      old @cells,
      other.cells,
      earlier,
      earlier_carries,
      @cells,
      carries,
      counter,
      carry.amount,
    )
  }

  proof merge_is_accounted_for(old self, other, @cells, carries)
  @total += other.total
  @carried += other.carried + carried
  carries
}

// Lists the counters that read half or more. They're the keys of the layer above.
pub fn Layer.counters_that_may_have_carried(self) -> List<u64> {
  claim every counter, reading in @cells.values() {
    reading < carry_worth(@cells) or result.has(u64(counter))
  }

  claim has_no_repeats(result)
  claim every suspect in result { suspect < @cells.size }

  var suspects = List<u64>()
  for counter in 0..@cells.size {
    invariant has_no_repeats(suspects) and every suspect in suspects { suspect < counter }

    if @cells.get(counter) >= carry_worth(@cells) { suspects.push(counter) }
  }

  suspects
}

// Returns bounds on all that was added to each counter, given bounds on each suspect's carries.
// Returns none if a counter would have got more than the whole layer did.
pub fn Layer.sums(self, suspects: [u64], carries: Pairs) -> Pairs? {
  proved require every suspect in suspects { suspect < @cells.size }
  proved require carries.words.size == suspects.size and carries.holds_bounds()
  claim if result is some(sums) { sums.words.size == @wiring.size() and sums.holds_bounds() }
  claim every history: History {
    if @is_explained_by(history.events, suspects, carries.as_bounds()) {
      result is some(sums) and @wiring.has_sums(history.events, sums.as_bounds())
    }
  }

  var sums = Pairs.new(@cells.size)
  for counter in 0..@cells.size {
    invariant every done in 0..counter { sums.as_bounds()[done] == @reading(u32(done)) }

    sums.set_bounds(counter, @reading(counter))
  }

  for position, counter in suspects {
    invariant every history: History {
      if @is_explained_by(history.events, suspects, carries.as_bounds()) {
        every other, sum in sums.as_bounds() {
          sum.has(@wiring.true_sum(history.events, other)) or suspects[position..].has(u64(other))
        }
      }
    }

    sums.set_bounds(Int(counter), try @sum(u32(counter), carries.bounds(position)))
  }

  sums
}

// Whether the events gave each counter its reading, and each suspect some carries within its
// bounds.
pub spec fn Layer.is_explained_by(
  self,
  events: [Event],
  suspects: [u64],
  carries: [Bounds],
) -> Bool {
  @total == total_of(events)
    and carries.size == suspects.size
    and (every counter, reading in @cells.values() {
      suspects.has(u64(counter)) or reading == @wiring.true_sum(events, counter)
    })
    and every position, suspect in suspects {
      suspect < @cells.size
        and @could_sum_to(@wiring.true_sum(events, suspect), suspect, carries[position])
    }
}

// Returns the least that any of the key's counters was given, if the readings alone show it. They
// do if one is below half, since that counter has never carried.
pub fn Layer.least_sum(self, key: u64) -> Count? {
  [a, b, c] = @wiring.counters_of(key)
  least = min(@cells.get(a), min(@cells.get(b), @cells.get(c)))
  if least < carry_worth(@cells) { least } else { none }
}

// The most that a counter can have been given, if it has carried no more often than this.
pub fn Layer.most_given(self, counter: u32, most_carries: Count) -> Count {
  require counter < @cells.size
  spec reading = @cells.values()[counter]
  spec half = carry_worth(@cells)
  claim result == reading + half * min(most_carries, (@total - reading) / half)
  claim reading <= result <= @total

  // It may not have carried at all, so there's no contradiction to find.
  sum = @sum(counter, Bounds { lower: 0, upper: most_carries }) else never
  sum.upper
}

// The sum of a counter that has never carried.
inline fn Layer.reading(self, counter: u32) -> Bounds {
  reading = @cells.get(counter)
  Bounds { lower: reading, upper: reading }
}

inline fn Layer.sum(self, counter: u32, carries: Bounds) -> Bounds? {
  require counter < @cells.size
  claim every sum: Int {
    if @could_sum_to(sum, counter, carries) { result is some(bounds) and bounds.has(sum) }
  }

  reading = @cells.get(counter)
  half = carry_worth(@cells)

  // No counter got more than the whole layer did.
  most = min(carries.upper, (@total - reading) / half)
  if carries.lower > most { return none }
  Bounds { lower: reading + half * carries.lower, upper: reading + half * most }
}

spec fn Layer.could_sum_to(self, sum: Int, counter: Int, carries: Bounds) -> Bool {
  opaque

  require 0 <= counter < @cells.size

  carried = sum - @cells.values()[counter]
  0 <= carried
    and sum <= @total
    and carried % carry_worth(@cells) == 0
    and carries.has(carried / carry_worth(@cells))
}

// What one carry is worth, which is half of a counter's range.
inline fn carry_worth(cells: Cells) -> Int { 1 << (cells.width - 1) }

// Adds to one counter, and returns its carry.
inline fn bump(edit cells: Cells, counter: u32, amount: Count) -> Event {
  require counter < cells.size
  proved require cells.values()[counter] + amount <= Int.max_value()
  spec before = (old cells).values()
  claim cells.size == old cells.size and cells.width == old cells.width
  claim cells.values()
    == before.with_item_at(counter, before[counter] + amount - carry_worth(cells) * result.amount)
  claim result.key == counter
  claim (result.amount > 0) == (before[counter] + amount >= 1 << cells.width)
  claim if result.amount > 0 or before[counter] >= carry_worth(cells) {
    cells.values()[counter] >= carry_worth(cells)
  }

  sum = cells.get(counter) + amount
  carry = max((sum >> (cells.width - 1)) - 1, 0)
  cells.set(counter, sum - (carry << (cells.width - 1)))
  Event { key: counter, amount: carry }
}
