// Counts a batch of events at once, so that their counters can be worked out with vector
// instructions, and fetched ahead of time.

part of layer

pub const batch_size = most_increases / 3

pub data EventBatch {
  keys: [u64; batch_size] = [0; batch_size],
  amounts: [Count; batch_size] = [0; batch_size],
}

pub spec fn EventBatch.events(self) -> [Event] {
  range_list(0, batch_size).map(at => Event { key: @keys[at], amount: @amounts[at] })
}

// Returns a batch of these events, and then ones that add nothing.
pub inline fn EventBatch.of(events: [Event]) -> EventBatch {
  require events.size <= batch_size
  claim have_same_counts(result.events(), events) and total_of(result.events()) == total_of(events)

  var batch = EventBatch {}
  for at, event in events {
    batch.keys[at] = event.key
    batch.amounts[at] = event.amount
  }

  prove batch.events() == events + batch.events()[events.size..]
  prove total_of(batch.events()[events.size..]) == 0
  batch
}

// Does what `add` would for each event, and returns the carries, none of which is 0.
pub simd fn Layer.add_batch(edit self, batch: EventBatch) -> List<Event> {
  proved require @total + total_of(batch.events()) <= Int.max_value()
  claim @has_added(old self, batch.events(), result)

  prove batch.amounts.sum() == total_of(batch.events())
  total = @total + batch.amounts.sum()
  var increases = Increases.new()
  plan_increases(@wiring, edit increases, batch, @cells.width)

  proof batch_fits(self, batch)
  carries = make_increases(@wiring, edit @cells, edit @carried, increases, batch)
  proof batch_is_accounted_for(old self, @cells, batch, carries)

  @total = total
  carries
}

// Works out a batch's increases, for one strand after another.
inline fn plan_increases(
  wiring: Wiring,
  edit increases: Increases,
  batch: EventBatch,
  width: Width,
) {
  spec planned = increases_for(wiring, batch)
  claim increases.are(planned, wiring.size(), width)

  // A `for` here would be unrolled, and run out of registers.
  var start: Size = 0
  while start + 8 <= batch_size {
    invariant start % 8 == 0 and start <= batch_size

    // The events before `start` have their increases in every strand.
    invariant every at, increase in planned {
      at % batch_size >= start or increases.has(at, width, increase.key, increase.amount)
    }

    var hashes = [u64(0); 8], amounts = [u64(0); 8], counters = [u64(0); 8]
    for k in 0..8 { hashes[k] = wiring.hash(batch.keys[start + k]) }
    for k in 0..8 { amounts[k] = u64(batch.amounts[start + k]) }
    for strand in 0..3 {
      invariant every at, increase in planned {
        if at % batch_size < start + (if at / batch_size < strand { 8 } else { 0 }) {
          increases.has(at, width, increase.key, increase.amount)
        }
      }

      for k in 0..8 { counters[k] = wiring.counter_in(strand, hashes[k]) }
      prove every k in 0..8 {
        counters[k] == wiring.counters_of(batch.keys[start + k])[strand]
      }

      increases.set_eight(strand * batch_size + start, width, counters, amounts)
    }

    start += 8
  }
}

// Makes a batch's increases, and returns their carries.
inline fn make_increases(
  wiring: Wiring,
  edit cells: Cells,
  edit carried: Count,
  increases: Increases,
  batch: EventBatch,
) -> List<Event> {
  spec planned = increases_for(wiring, batch)
  spec before = (old cells).values()
  proved require cells.size == wiring.size() and increases.are(planned, wiring.size(), cells.width)
  proved require have_room(cells, carried, planned)
  claim cells.size == old cells.size and cells.width == old cells.width
  claim are_carried(before, cells, planned, result) and carried == old carried + total_of(result)

  var carries = List<Event>(), from: Size = 0
  loop {
    invariant from <= most_increases
      and cells.size == old cells.size
      and cells.width == old cells.width
    invariant are_carried(before, cells, planned[..from], carries)
    invariant carried == old carried + total_of(carries)

    spec earlier = cells
    stop = cells.increase_while_fitting(increases, from, proof_only(planned))
    proof fitting_increases_carry_nothing(
      before,
      earlier,
      cells,
      planned,
      from,
      stop else most_increases,
      carries,
    )
    full = stop else return carries

    if 8 * carries.size > full + 32 {
      // Over one in eight have carried, so stopping for each would be slower.
      from = full
      break
    }

    spec filled = cells
    proof next_increase_has_room(old cells, old carried, cells, planned, full, carries)
    (strand, at) = (full / batch_size, full % batch_size)
    carry = bump(edit cells, wiring.counters_of(batch.keys[at])[strand], batch.amounts[at])
    proof bump_is_carried(before, filled, cells, planned, full, carries, carry)
    proof carries_have_room(old cells, old carried, cells, planned, full + 1, carries + [carry])
    carried += carry.amount
    carries.push(carry)
    from = full + 1
  }

  // The rest take no branch on whether they carry.
  counters = counters_for(wiring, batch)
  carries.reserve(most_increases - from)
  prove carries.filter(each => each.amount > 0) == carries
  for at in from..most_increases {
    spec made = carries.filter(each => each.amount > 0)

    invariant cells.size == old cells.size and cells.width == old cells.width
    invariant are_carried(before, cells, planned[..at], made)
    invariant carried == old carried + total_of(made)

    spec earlier = cells
    proof next_increase_has_room(old cells, old carried, cells, planned, at, made)
    cells.prefetch_after(increases, at)
    carry = bump(edit cells, counters[at], batch.amounts[at % batch_size])
    spec now_made = if carry.amount > 0 { made + [carry] } else { made }
    proof if carry.amount > 0 {
      bump_is_carried(before, earlier, cells, planned, at, made, carry)
    } else {
      prove planned[at..at + 1] == [planned[at]]
      fitting_increases_carry_nothing(before, earlier, cells, planned, at, at + 1, made)
    }

    proof carries_have_room(old cells, old carried, cells, planned, at + 1, now_made)
    prove (carries + [carry]).filter(each => each.amount > 0) == now_made
    carried += carry.amount
    carries.push(carry)
  }

  carries.retain(carry => carry.amount > 0)
  carries
}

// The counter that each of a batch's increases is for.
inline fn counters_for(wiring: Wiring, batch: EventBatch) -> [u32; most_increases] {
  claim every at, counter in result {
    counter == wiring.counters_of(batch.keys[at % batch_size])[at / batch_size]
  }

  var counters = [u32(0); most_increases]
  for at in 0..batch_size {
    hash = wiring.hash(batch.keys[at])
    counters[at] = u32.wrap(wiring.counter_in(0, hash))
    counters[batch_size + at] = u32.wrap(wiring.counter_in(1, hash))
    counters[2 * batch_size + at] = u32.wrap(wiring.counter_in(2, hash))
  }

  counters
}
