// Counts a batch of events at once, so that their counters can be worked out with vector
// instructions, and fetched ahead of time.

part of layer

pub const events_per_batch = most_increases / 3

pub data EventBatch {
  keys: [u64; events_per_batch] = [0; events_per_batch],
  amounts: [Count; events_per_batch] = [0; events_per_batch],
}

pub spec fn EventBatch.events(self) -> [Event] {
  range_list(0, events_per_batch).map(at => Event { key: @keys[at], amount: @amounts[at] })
}

// The sum is known to fit, so wrapping only spares each addition a test.
inline fn EventBatch.total(self) -> Count {
  proved require total_of(@events()) <= Int.max_value()
  claim result == total_of(@events())

  prove @amounts.sum() == total_of(@events())
  var total = 0
  for at, amount in @amounts {
    invariant total == @amounts[..at].sum()

    total +%= amount
  }

  total
}

// Returns a batch of these events, and then ones that add nothing.
pub inline fn EventBatch.of(events: [Event]) -> EventBatch {
  require events.size <= events_per_batch
  claim result.events()[..events.size] == events
  claim have_same_counts(result.events(), events) and total_of(result.events()) == total_of(events)

  var batch = EventBatch {}
  for at, event in events {
    batch.keys[at] = event.key
    batch.amounts[at] = event.amount
  }

  prove batch.events() == events + batch.events()[events.size..]
  prove total_of(batch.events()[events.size..]) == 0
  batch
}

// Does what `add` would for each event, and returns the carries, none of which is 0.
pub simd fn Layer.add_batch(edit self, batch: EventBatch) -> List<Event> {
  proved require @total + total_of(batch.events()) <= Int.max_value()
  claim @has_added(old self, batch.events(), result)

  total = @total + batch.total()
  var increases = Increases.new()
  plan_increases(@wiring, edit increases, batch, @cells.width)

  before: ProofOnly<Layer> = proof_only(self)
  var carries = List<Event>()
  stop = increase_while_carries_are_rare(edit @cells, edit carries, increases, batch, before)
  if stop is some(from) {
    increase_without_branching(edit @cells, edit carries, increases, batch, from, before)
  }

  proof batch_is_accounted_for(old self, @cells, batch, carries)
  @total = total
  for carry in carries { @carried += carry.amount }
  carries
}

// Works out a batch's increases, for one strand after another.
inline fn plan_increases(
  wiring: Wiring,
  edit increases: Increases,
  batch: EventBatch,
  width: Width,
) {
  spec planned = increases_for(wiring, batch)
  claim increases.are(planned, wiring.size(), width)

  // A `for` here would be unrolled, and run out of registers.
  var start: Size = 0
  while start + 8 <= events_per_batch {
    invariant start % 8 == 0 and start <= events_per_batch

    // The events before `start` have their increases in every strand.
    invariant every at, increase in planned {
      at % events_per_batch >= start or increases.has(at, width, increase.key, increase.amount)
    }

    var hashes = [u64(0); 8], amounts = [u64(0); 8], counters = [u64(0); 8]
    for k in 0..8 { hashes[k] = wiring.hash(batch.keys[start + k]) }
    for k in 0..8 { amounts[k] = u64(batch.amounts[start + k]) }
    for strand in 0..3 {
      invariant every at, increase in planned {
        if at % events_per_batch < start + (if at / events_per_batch < strand { 8 } else { 0 }) {
          increases.has(at, width, increase.key, increase.amount)
        }
      }

      for k in 0..8 { counters[k] = wiring.counter_in(strand, hashes[k]) }
      prove every k in 0..8 {
        counters[k] == wiring.counters_of(batch.keys[start + k])[strand]
      }

      increases.set_eight(strand * events_per_batch + start, width, counters, amounts)
    }

    start += 8
  }
}

// Stopping for each carry is the quicker way only while at most one increase in this many carries.
const increases_per_carry = 8

// This many more are put down to chance, so that a few early ones don't decide for a whole batch.
const chance_carries = 4

inline fn are_carries_common(carry_count: Size, increases_made: Size) -> Bool {
  (carry_count - chance_carries) * increases_per_carry > increases_made
}

// Makes the increases in a fast loop, which stops at each one that carries. If carries turn out to
// be common, it gives up, and returns the position of the first increase that it hasn't made.
inline fn increase_while_carries_are_rare(
  edit cells: Cells,
  edit carries: List<Event>,
  increases: Increases,
  batch: EventBatch,
  before: ProofOnly<Layer>,
) -> Size? {
  spec planned = increases_for(before.wiring, batch)
  proved require is_plan(increases, before.cells, planned)
  proved require identical(cells, before.cells) and carries.is_empty()
  claim (result else most_increases) <= most_increases
    and are_carried(before.cells, cells, planned[..(result else most_increases)], carries)

  var from: Size = 0
  loop {
    invariant from <= most_increases and are_carried(before.cells, cells, planned[..from], carries)

    spec earlier = cells
    stop = cells.increase_while_fitting(increases, from, proof_only(planned))
    proof fitting_increases_carry_nothing(
      before.cells,
      earlier,
      cells,
      planned,
      from,
      stop else most_increases,
      carries,
    )
    full = try stop
    if are_carries_common(carries.size, full) { return full }

    spec filled = cells
    proof next_increase_has_room(before.cells, cells, planned, full, carries)
    carry = bump(edit cells, increases.index(full), batch.amounts[full % events_per_batch])
    proof bump_is_carried(before.cells, filled, cells, planned, full, carries, carry)
    carries.push(carry)
    from = full + 1
  }
}

// Makes the increases from `from` on. Each takes longer than in the fast loop, but there's no
// branch on whether it carries.
inline fn increase_without_branching(
  edit cells: Cells,
  edit carries: List<Event>,
  increases: Increases,
  batch: EventBatch,
  from: Size,
  before: ProofOnly<Layer>,
) {
  spec planned = increases_for(before.wiring, batch)
  proved require is_plan(increases, before.cells, planned)
  proved require from <= most_increases
    and are_carried(before.cells, cells, planned[..from], carries)
  claim are_carried(before.cells, cells, planned, carries)

  carries.reserve(most_increases - from)
  prove carries.filter(each => each.amount > 0) == carries
  for at in from..most_increases {
    spec made = carries.filter(each => each.amount > 0)

    invariant are_carried(before.cells, cells, planned[..at], made)

    spec earlier = cells
    proof next_increase_has_room(before.cells, cells, planned, at, made)
    cells.prefetch_after(increases, at)
    carry = bump(edit cells, increases.index(at), batch.amounts[at % events_per_batch])
    spec now_made = if carry.amount > 0 { made + [carry] } else { made }
    proof if carry.amount > 0 {
      bump_is_carried(before.cells, earlier, cells, planned, at, made, carry)
    } else {
      prove planned[at..at + 1] == [planned[at]]
      fitting_increases_carry_nothing(before.cells, earlier, cells, planned, at, at + 1, made)
    }

    prove (carries + [carry]).filter(each => each.amount > 0) == now_made
    carries.push(carry)
  }

  carries.retain(carry => carry.amount > 0)
}
