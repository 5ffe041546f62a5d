part of layer

// What the events add to one strand. Each key is a counter.
spec fn increases_in(wiring: Wiring, strand: Int, events: [Event]) -> [Event] {
  require 0 <= strand < 3

  events.map(event => Event { key: wiring.counters_of(event.key)[strand], amount: event.amount })
}

spec fn increases_for(wiring: Wiring, batch: EventBatch) -> [Event] {
  opaque

  claim result.size == most_increases
  claim every at, increase in result {
    increase.key == wiring.counters_of(batch.keys[at % events_per_batch])[at / events_per_batch]
      and increase.amount == batch.amounts[at % events_per_batch]
  }

  increases_in(wiring, 0, batch.events())
    + increases_in(wiring, 1, batch.events())
    + increases_in(wiring, 2, batch.events())
}

proof fn increases_add_up(wiring: Wiring, batch: EventBatch) {
  claim total_of(increases_for(wiring, batch)) == 3 * total_of(batch.events())
  claim every counter in 0..wiring.size() {
    true_count(increases_for(wiring, batch), counter) == wiring.true_sum(batch.events(), counter)
  }
}

// Whether the cells and these carries account for all that the increases added.
spec fn are_carried(before: Cells, cells: Cells, increases: [Event], carries: [Event]) -> Bool {
  opaque

  claim if result { cells.size == before.size and cells.width == before.width }

  half = carry_worth(cells)
  cells.size == before.size
    and cells.width == before.width
    and cells.values().sum() + half * total_of(carries)
      == before.values().sum() + total_of(increases)
    and (every counter, reading in cells.values() {
      reading + half * true_count(carries, counter)
          == before.values()[counter] + true_count(increases, counter)
        and (before.values()[counter] < half or reading >= half)
    })
    and could_have_carried(cells, carries)
}

// Whether no counter's sum would pass an Int.
spec fn have_room(cells: Cells, increases: [Event]) -> Bool {
  opaque

  every counter, reading in cells.values() {
    reading + true_count(increases, counter) <= Int.max_value()
  }
}

// Whether these are the planned increases, and can be made to those cells.
spec fn is_plan(increases: Increases, cells: Cells, planned: [Event]) -> Bool {
  increases.are(planned, cells.size, cells.width) and have_room(cells, planned)
}

proof fn fitting_increases_carry_nothing(
  before: Cells,
  earlier: Cells,
  now: Cells,
  planned: [Event],
  from: Int,
  to: Int,
  carries: [Event],
) {
  require 0 <= from <= to <= planned.size, now.size == earlier.size, now.width == earlier.width
  require are_carried(before, earlier, planned[..from], carries)
  require are_increased(earlier.values(), now.values(), planned[from..to])
  claim are_carried(before, now, planned[..to], carries)
}

proof fn next_increase_has_room(
  before: Cells,
  now: Cells,
  planned: [Event],
  at: Int,
  carries: [Event],
) {
  require 0 <= at < planned.size, planned[at].key < now.size
  require have_room(before, planned), are_carried(before, now, planned[..at], carries)
  claim now.values()[planned[at].key] + planned[at].amount <= Int.max_value()
}

proof fn bump_is_carried(
  before: Cells,
  earlier: Cells,
  now: Cells,
  planned: [Event],
  at: Int,
  carries: [Event],
  carry: Event,
) {
  require 0 <= at < planned.size, now.size == earlier.size, now.width == earlier.width
  require carry.key == planned[at].key, carry.key < now.size, carry.amount > 0
  require are_carried(before, earlier, planned[..at], carries)
  require now.values() == earlier.values().with_item_at(
    carry.key,
    earlier.values()[carry.key] + planned[at].amount - carry_worth(now) * carry.amount,
  )
  require now.values()[carry.key] >= carry_worth(now)
  claim are_carried(before, now, planned[..at + 1], carries + [carry])

  prove planned[..at + 1] == planned[..at] + [planned[at]]
  prove every counter in 0..Int(now.size) {
    now.values()[counter] + carry_worth(now) * true_count(carries + [carry], counter)
      == before.values()[counter] + true_count(planned[..at + 1], counter)
  }
}

// These are Layer's claims and `has_added`, as they'll be after the batch.
proof fn batch_is_accounted_for(layer: Layer, cells: Cells, batch: EventBatch, carries: [Event]) {
  require are_carried(layer.cells, cells, increases_for(layer.wiring, batch), carries)

  spec half = carry_worth(cells)
  claim every counter, reading in cells.values() {
    reading + half * true_count(carries, counter)
        == layer.cells.values()[counter] + layer.wiring.true_sum(batch.events(), counter)
      and (layer.cells.values()[counter] < half or reading >= half)
      and reading <= layer.total + total_of(batch.events())
  }

  claim could_have_carried(cells, carries)
  claim cells.values().sum() + half * (layer.carried + total_of(carries))
    == 3 * (layer.total + total_of(batch.events()))
  claim layer.carried + total_of(carries) <= layer.total + total_of(batch.events())

  increases_add_up(layer.wiring, batch)
  spec carried = layer.carried + total_of(carries)
  prove cells.values().sum() >= 0 and 4 * carried <= half * carried
}
