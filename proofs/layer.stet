part of layer

proof fn counts_of_carries(three: [Event; 3], counter: Int) {
  claim true_count(three.filter(carry => carry.amount > 0), counter)
    == (if three[0].key == counter { three[0].amount } else { 0 })
      + (if three[1].key == counter { three[1].amount } else { 0 })
      + (if three[2].key == counter { three[2].amount } else { 0 })
}

pub proof fn carries_no_more_than_it_gets(layer: Layer) { claim layer.carried <= layer.total }

// What the events add to one strand. Each key is a counter.
spec fn increases_in(wiring: Wiring, strand: Int, events: [Event]) -> [Event] {
  require 0 <= strand < 3

  events.map(event => Event { key: wiring.counters_of(event.key)[strand], amount: event.amount })
}

spec fn increases_for(wiring: Wiring, batch: EventBatch) -> [Event] {
  opaque

  claim result.size == most_increases
  claim every at, increase in result {
    increase.key == wiring.counters_of(batch.keys[at % batch_size])[at / batch_size]
      and increase.amount == batch.amounts[at % batch_size]
  }

  increases_in(wiring, 0, batch.events())
    + increases_in(wiring, 1, batch.events())
    + increases_in(wiring, 2, batch.events())
}

proof fn increases_add_up(wiring: Wiring, batch: EventBatch) {
  claim total_of(increases_for(wiring, batch)) == 3 * total_of(batch.events())
  claim every counter in 0..wiring.size() {
    true_count(increases_for(wiring, batch), counter) == wiring.true_sum(batch.events(), counter)
  }
}

// Whether the cells and these carries account for all that the increases added.
spec fn are_carried(before: [Int], cells: Cells, increases: [Event], carries: [Event]) -> Bool {
  opaque

  half = carry_worth(cells)
  before.size == cells.size
    and cells.values().sum() + half * total_of(carries) == before.sum() + total_of(increases)
    and (every counter, reading in cells.values() {
      reading + half * true_count(carries, counter)
          == before[counter] + true_count(increases, counter)
        and (before[counter] < half or reading >= half)
    })
    and could_have_carried(cells, carries)
}

// Whether no counter's sum, nor the total of the carries, would pass an Int.
spec fn have_room(cells: Cells, carried: Int, increases: [Event]) -> Bool {
  opaque

  cells.width >= 3
    and 4 * carried + cells.values().sum() + total_of(increases) <= 3 * Int.max_value()
    and every counter, reading in cells.values() {
      reading + true_count(increases, counter) <= Int.max_value()
    }
}

proof fn batch_fits(layer: Layer, batch: EventBatch) {
  require layer.total + total_of(batch.events()) <= Int.max_value()
  claim have_room(layer.cells, layer.carried, increases_for(layer.wiring, batch))

  increases_add_up(layer.wiring, batch)
}

proof fn fitting_increases_carry_nothing(
  before: [Int],
  earlier: Cells,
  now: Cells,
  planned: [Event],
  from: Int,
  to: Int,
  carries: [Event],
) {
  require 0 <= from <= to <= planned.size, now.size == earlier.size, now.width == earlier.width
  require are_carried(before, earlier, planned[..from], carries)
  require are_increased(earlier.values(), now.values(), planned[from..to])
  claim are_carried(before, now, planned[..to], carries)
}

proof fn next_increase_has_room(
  before: Cells,
  carried: Int,
  now: Cells,
  planned: [Event],
  at: Int,
  carries: [Event],
) {
  require 0 <= at < planned.size, planned[at].key < now.size
  require have_room(before, carried, planned),
    are_carried(before.values(), now, planned[..at], carries)
  claim now.values()[planned[at].key] + planned[at].amount <= Int.max_value()
}

proof fn carries_have_room(
  before: Cells,
  carried: Int,
  now: Cells,
  planned: [Event],
  at: Int,
  carries: [Event],
) {
  require 0 <= at <= planned.size, now.width == before.width
  require have_room(before, carried, planned),
    are_carried(before.values(), now, planned[..at], carries)
  claim carried + total_of(carries) <= Int.max_value()

  prove total_of(planned[..at]) <= total_of(planned)
  prove now.values().sum() >= 0
}

proof fn bump_is_carried(
  before: [Int],
  earlier: Cells,
  now: Cells,
  planned: [Event],
  at: Int,
  carries: [Event],
  carry: Event,
) {
  require 0 <= at < planned.size, now.size == earlier.size, now.width == earlier.width
  require carry.key == planned[at].key, carry.key < now.size, carry.amount > 0
  require are_carried(before, earlier, planned[..at], carries)
  require now.values() == earlier.values().with_item_at(
    carry.key,
    earlier.values()[carry.key] + planned[at].amount - carry_worth(now) * carry.amount,
  )
  require now.values()[carry.key] >= carry_worth(now)
  claim are_carried(before, now, planned[..at + 1], carries + [carry])

  prove planned[..at + 1] == planned[..at] + [planned[at]]
  prove every counter in 0..Int(now.size) {
    now.values()[counter] + carry_worth(now) * true_count(carries + [carry], counter)
      == before[counter] + true_count(planned[..at + 1], counter)
  }
}

// These are Layer's claims and `has_added`, as they'll be after the batch.
proof fn batch_is_accounted_for(layer: Layer, cells: Cells, batch: EventBatch, carries: [Event]) {
  require cells.size == layer.cells.size, cells.width == layer.cells.width
  require are_carried(layer.cells.values(), cells, increases_for(layer.wiring, batch), carries)

  spec half = carry_worth(cells)
  claim every counter, reading in cells.values() {
    reading + half * true_count(carries, counter)
        == layer.cells.values()[counter] + layer.wiring.true_sum(batch.events(), counter)
      and (layer.cells.values()[counter] < half or reading >= half)
      and reading <= layer.total + total_of(batch.events())
  }

  claim could_have_carried(cells, carries)
  claim cells.values().sum() + half * (layer.carried + total_of(carries))
    == 3 * (layer.total + total_of(batch.events()))

  increases_add_up(layer.wiring, batch)
}

pub proof fn holds_same_counts(layer: Layer, a: [Event], b: [Event], carries: [Event]) {
  require layer.holds(a, carries), have_same_counts(a, b)
  claim layer.holds(b, carries)

  wirings.same_counts_give_same_sums(layer.wiring, a, b)
  wirings.same_counts_give_same_total(a, b)
}

pub proof fn holds_same_carries(layer: Layer, events: [Event], a: [Event], b: [Event]) {
  require layer.holds(events, a), have_same_counts(a, b), every carry in b { carry.amount > 0 }
  claim layer.holds(events, b)

  wirings.same_counts_give_same_total(a, b)
  prove every carry in b {
    true_count(b, carry.key) > 0 and true_count(a, carry.key) > 0
  }
}

pub proof fn holds_what_was_added(
  before: Layer,
  after: Layer,
  earlier: [Event],
  earlier_carries: [Event],
  events: [Event],
  carries: [Event],
) {
  require before.holds(earlier, earlier_carries), after.has_added(before, events, carries)
  claim after.holds(earlier + events, earlier_carries + carries)

  prove every counter, reading in after.cells.values() {
    reading + carry_worth(after.cells) * true_count(earlier_carries + carries, counter)
      == after.wiring.true_sum(earlier + events, counter)
  }
}

// A layer has carried exactly if some counter was given more than its bits can hold.
pub proof fn carries_show_overfill(layer: Layer, events: [Event], carries: [Event]) {
  require layer.holds(events, carries)
  claim (layer.carried > 0) == any counter in 0..layer.wiring.size() {
    layer.wiring.true_sum(events, counter) >= 1 << layer.cells.width
  }

  prove if carries.first() is some(first) {
    true_count(carries, first.key) >= 1
      and layer.wiring.true_sum(events, first.key) >= 1 << layer.cells.width
  }
}

pub proof fn readings_show_least_sum(layer: Layer, events: [Event], carries: [Event], key: u64) {
  require layer.holds(events, carries)
  claim if layer.least_sum(key) is some(least) { least == layer.wiring.least_sum(events, key) }

  prove every counter in layer.wiring.counters_of(key) {
    reading = layer.cells.values()[counter]
    sum = layer.wiring.true_sum(events, counter)
    reading <= sum and (reading == sum or reading >= carry_worth(layer.cells))
  }
}

pub proof fn most_given_is_true(
  layer: Layer,
  events: [Event],
  carries: [Event],
  counter: u32,
  most_carries: Count,
) {
  require layer.holds(events, carries), counter < layer.cells.size
  require true_count(carries, counter) <= most_carries

  spec sum = layer.wiring.true_sum(events, counter)
  claim layer.cells.values()[counter] <= sum <= layer.most_given(counter, most_carries)
  claim if most_carries == 0 { sum == layer.most_given(counter, most_carries) }
}

pub proof fn true_carries_explain(
  layer: Layer,
  events: [Event],
  carries: [Event],
  suspects: [u64],
  bounds: [Bounds],
) {
  require layer.holds(events, carries), every suspect in suspects { suspect < layer.cells.size }
  require is_complete(suspects, carries), are_true(bounds, suspects, carries)
  claim layer.is_explained_by(events, suspects, bounds)
}

// Whether a reading and that many carries are what two readings make together.
spec fn is_sum(reading: Int, carries: Int, a: Int, b: Int, half: Int) -> Bool {
  reading + half * carries == a + b
    and (reading >= half or (a < half and b < half and carries == 0))
}

// Whether the first counters have the sums of two rows, and the rest are still the first row's.
spec fn are_summed(first: Cells, second: Cells, cells: Cells, carries: Cells, done: Int) -> Bool {
  half = carry_worth(cells)
  cells.size == first.size
    and cells.width == first.width
    and second.size == first.size
    and second.width == first.width
    and carries.size == first.size
    and carries.width == 2
    and 0 <= done <= first.size
    and cells.values().sum() + half * carries.values().sum()
      == first.values().sum() + second.values()[..done].sum()
    and every counter, reading in cells.values() {
      if counter < done {
        is_sum(
          reading,
          carries.values()[counter],
          first.values()[counter],
          second.values()[counter],
          half,
        )
      } else {
        reading == first.values()[counter] and carries.values()[counter] == 0
      }
    }
}

proof fn next_is_summed(
  first: Cells,
  second: Cells,
  earlier: Cells,
  earlier_carries: Cells,
  cells: Cells,
  carries: Cells,
  at: Int,
  carry: Int,
) {
  require are_summed(first, second, earlier, earlier_carries, at), at < first.size
  require cells.size == earlier.size, cells.width == earlier.width
  require carries.size == earlier.size, carries.width == 2
  require carries.values() == earlier_carries.values().with_item_at(at, carry)
  require cells.values() == earlier.values().with_item_at(at, cells.values()[at])
  require is_sum(
    cells.values()[at],
    carry,
    first.values()[at],
    second.values()[at],
    carry_worth(cells),
  )
  claim are_summed(first, second, cells, carries, at + 1)

  prove carries.values().sum() == earlier_carries.values().sum() + carry
  prove cells.values().sum() == earlier.values().sum() - first.values()[at] + cells.values()[at]
  prove second.values()[..at + 1].sum() == second.values()[..at].sum() + second.values()[at]
}

// These are Layer's claims and `has_merged`, as they'll be after the merge.
proof fn merge_is_accounted_for(layer: Layer, other: Layer, cells: Cells, carries: Cells) {
  require are_summed(layer.cells, other.cells, cells, carries, cells.size)

  spec half = carry_worth(cells)
  spec passed = carries_in(carries).filter(carry => carry.amount > 0)
  spec carried = layer.carried + other.carried + carries.values().sum()
  claim total_of(passed) == carries.values().sum()
  claim cells.values().sum() + half * carried == 3 * (layer.total + other.total)
  claim carried <= layer.total + other.total
  claim every reading in cells.values() { reading <= layer.total + other.total }
  claim could_have_carried(cells, passed)
  claim every counter, reading in cells.values() {
    is_sum(
      reading,
      true_count(passed, counter),
      layer.cells.values()[counter],
      other.cells.values()[counter],
      half,
    )
  }

  prove total_of(passed) == total_of(carries_in(carries))
  prove other.cells.values()[..cells.size] == other.cells.values()
  prove cells.values().sum() + half * carried == 3 * (layer.total + other.total)
  prove cells.values().sum() >= 0 and 4 * carried <= half * carried
  prove every counter, carry in carries.values() { true_count(passed, counter) == carry } by {
    prove true_count(passed, counter) == true_count(carries_in(carries), counter)
    sum_differs_at(
      carries_in(carries),
      counter,
      event => if event.key == counter { event.amount } else { 0 },
      _ => 0,
    )
  }
}

pub proof fn holds_what_was_merged(
  before: Layer,
  other: Layer,
  after: Layer,
  a: [Event],
  from_a: [Event],
  b: [Event],
  from_b: [Event],
  carries: [Event],
) {
  require before.holds(a, from_a), other.holds(b, from_b), after.has_merged(before, other, carries)
  claim after.holds(a + b, from_a + from_b + carries)

  prove could_have_carried(after.cells, from_a) and could_have_carried(after.cells, from_b)
  prove could_have_carried(after.cells, from_a + from_b + carries)
  prove every counter, reading in after.cells.values() {
    reading + carry_worth(after.cells) * true_count(from_a + from_b + carries, counter)
      == after.wiring.true_sum(a + b, counter)
  }
}

pub proof fn same_events_leave_same_layer(a: Layer, b: Layer, events: [Event], carries: [Event]) {
  require a.wiring == b.wiring, a.cells.width == b.cells.width
  require a.holds(events, carries), b.holds(events, carries)
  claim identical(a, b)

  rows.same_values_are_identical(a.cells, b.cells)
}
