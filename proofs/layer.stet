part of layer

proof fn counts_with_carries(earlier: [Event], three: [Event; 3], counter: Int) {
  claim true_count(earlier + three.filter(carry => carry.amount > 0), counter)
    == true_count(earlier, counter)
      + (if three[0].key == counter { three[0].amount } else { 0 })
      + (if three[1].key == counter { three[1].amount } else { 0 })
      + (if three[2].key == counter { three[2].amount } else { 0 })
}

pub proof fn carries_no_more_than_it_gets(layer: Layer) { claim layer.carried <= layer.total }

// What the events add to one strand. Each key is a counter.
spec fn Wiring.increases_in(self, strand: Int, events: [Event]) -> [Event] {
  require 0 <= strand < 3

  events.map(event => Event { key: @counters_of(event.key)[strand], amount: event.amount })
}

spec fn Wiring.increases_for(self, batch: EventBatch) -> [Event] {
  opaque

  claim result.size == most_increases
  claim every at, increase in result {
    increase.key == @counters_of(batch.keys[at % batch_size])[at / batch_size]
      and increase.amount == batch.amounts[at % batch_size]
  }

  @increases_in(0, batch.events())
    + @increases_in(1, batch.events())
    + @increases_in(2, batch.events())
}

proof fn increases_add_up(wiring: Wiring, batch: EventBatch) {
  claim total_of(wiring.increases_for(batch)) == 3 * total_of(batch.events())
  claim every counter in 0..wiring.size() {
    true_count(wiring.increases_for(batch), counter) == wiring.true_sum(batch.events(), counter)
  }
}

// Whether the cells and these carries account for all that the increases added.
spec fn are_carried(before: [Int], cells: Cells, increases: [Event], carries: [Event]) -> Bool {
  opaque

  half = carry_worth(cells)
  before.size == cells.size
    and cells.values().sum() + half * total_of(carries) == before.sum() + total_of(increases)
    and (every counter, reading in cells.values() {
      reading + half * true_count(carries, counter)
          == before[counter] + true_count(increases, counter)
        and (before[counter] < half or reading >= half)
    })
    and every carry in carries {
      carry.amount > 0 and carry.key < cells.size and cells.values()[carry.key] >= half
    }
}

// Whether no counter's sum, nor the total of the carries, would pass an Int.
spec fn have_room(cells: Cells, carried: Int, increases: [Event]) -> Bool {
  opaque

  cells.width >= 3
    and 4 * carried + cells.values().sum() + total_of(increases) <= 3 * Int.max_value()
    and every counter, reading in cells.values() {
      reading + true_count(increases, counter) <= Int.max_value()
    }
}

proof fn batch_fits(layer: Layer, batch: EventBatch) {
  require layer.total + total_of(batch.events()) <= Int.max_value()
  claim have_room(layer.cells, layer.carried, layer.wiring.increases_for(batch))

  increases_add_up(layer.wiring, batch)
}

proof fn fitting_increases_carry_nothing(
  before: [Int],
  earlier: Cells,
  now: Cells,
  planned: [Event],
  from: Int,
  to: Int,
  carries: [Event],
) {
  require 0 <= from <= to <= planned.size, now.size == earlier.size, now.width == earlier.width
  require are_carried(before, earlier, planned[..from], carries)
  require are_increased(earlier.values(), now.values(), planned[from..to])
  claim are_carried(before, now, planned[..to], carries)
}

proof fn next_increase_has_room(
  before: Cells,
  carried: Int,
  now: Cells,
  planned: [Event],
  at: Int,
  carries: [Event],
) {
  require 0 <= at < planned.size, planned[at].key < now.size
  require have_room(before, carried, planned),
    are_carried(before.values(), now, planned[..at], carries)
  claim now.values()[planned[at].key] + planned[at].amount <= Int.max_value()
}

proof fn carries_have_room(
  before: Cells,
  carried: Int,
  now: Cells,
  planned: [Event],
  at: Int,
  carries: [Event],
) {
  require 0 <= at <= planned.size, now.width == before.width
  require have_room(before, carried, planned),
    are_carried(before.values(), now, planned[..at], carries)
  claim carried + total_of(carries) <= Int.max_value()

  prove total_of(planned[..at]) <= total_of(planned)
  prove now.values().sum() >= 0
}

proof fn bump_is_carried(
  before: [Int],
  earlier: Cells,
  now: Cells,
  planned: [Event],
  at: Int,
  carries: [Event],
  carry: Event,
) {
  require 0 <= at < planned.size, now.size == earlier.size, now.width == earlier.width
  require carry.key == planned[at].key, carry.key < now.size, carry.amount > 0
  require are_carried(before, earlier, planned[..at], carries)
  require now.values() == earlier.values().with_item_at(
    carry.key,
    earlier.values()[carry.key] + planned[at].amount - carry_worth(now) * carry.amount,
  )
  require now.values()[carry.key] >= carry_worth(now)
  claim are_carried(before, now, planned[..at + 1], carries + [carry])

  prove planned[..at + 1] == planned[..at] + [planned[at]]
  prove every counter in 0..Int(now.size) {
    now.values()[counter] + carry_worth(now) * true_count(carries + [carry], counter)
      == before[counter] + true_count(planned[..at + 1], counter)
  }
}

// These are Layer's claims, as they'll be after the batch.
proof fn batch_is_accounted_for(layer: Layer, cells: Cells, batch: EventBatch, carries: [Event]) {
  require cells.size == layer.cells.size, cells.width == layer.cells.width
  require are_carried(layer.cells.values(), cells, layer.wiring.increases_for(batch), carries)

  spec half = carry_worth(cells)
  claim every counter, reading in cells.values() {
    reading + half * true_count(layer.carries + carries, counter)
      == layer.wiring.true_sum(layer.events + batch.events(), counter)
  }

  claim every carry in layer.carries + carries {
    carry.amount > 0 and carry.key < cells.size and cells.values()[carry.key] >= half
  }

  claim cells.values().sum() + half * (layer.carried + total_of(carries))
    == 3 * (layer.total + total_of(batch.events()))

  increases_add_up(layer.wiring, batch)
}

proof fn sum_without_key(wiring: Wiring, events: [Event], key: u64, counter: Int) {
  claim wiring.true_sum(events, counter)
    == wiring.true_sum(events.filter(event => event.key != key), counter)
      + if is_among(counter, wiring.counters_of(key)) { true_count(events, key) } else { 0 }
}

// This is why events can be counted in any order, and a key's amounts can be summed first.
pub proof fn same_counts_give_same_sums(wiring: Wiring, a: [Event], b: [Event]) {
  require have_same_counts(a, b)
  decreases a.size + b.size
  claim every counter in 0..wiring.size() {
    wiring.true_sum(a, counter) == wiring.true_sum(b, counter)
  }

  if a.size + b.size > 0 {
    key = if a.size > 0 { a[0].key } else { b[0].key }
    (rest_of_a, rest_of_b) =
      (a.filter(event => event.key != key), b.filter(event => event.key != key))

    same_counts_give_same_sums(wiring, rest_of_a, rest_of_b)
    prove every counter in 0..wiring.size() {
      wiring.true_sum(a, counter) == wiring.true_sum(b, counter)
    } by {
      sum_without_key(wiring, a, key, counter)
      sum_without_key(wiring, b, key, counter)
    }
  }
}
