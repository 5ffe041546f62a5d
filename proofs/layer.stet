part of layer

proof fn counts_of_carries(three: [Event; 3], counter: Int) {
  claim true_count(three.filter(carry => carry.amount > 0), counter)
    == (if three[0].key == counter { three[0].amount } else { 0 })
      + (if three[1].key == counter { three[1].amount } else { 0 })
      + (if three[2].key == counter { three[2].amount } else { 0 })
}

pub proof fn carries_no_more_than_it_gets(layer: Layer) { claim layer.carried <= layer.total }

pub proof fn holds_same_counts(layer: Layer, a: [Event], b: [Event], carries: [Event]) {
  require layer.holds(a, carries), have_same_counts(a, b)
  claim layer.holds(b, carries)

  wirings.same_counts_give_same_sums(layer.wiring, a, b)
  wirings.same_counts_give_same_total(a, b)
}

pub proof fn holds_same_carries(layer: Layer, events: [Event], a: [Event], b: [Event]) {
  require layer.holds(events, a), have_same_counts(a, b), every carry in b { carry.amount > 0 }
  claim layer.holds(events, b)

  wirings.same_counts_give_same_total(a, b)
  prove every carry in b {
    true_count(b, carry.key) > 0 and true_count(a, carry.key) > 0
  }
}

pub proof fn holds_what_was_added(
  before: Layer,
  after: Layer,
  earlier: [Event],
  earlier_carries: [Event],
  events: [Event],
  carries: [Event],
) {
  require before.holds(earlier, earlier_carries), after.has_added(before, events, carries)
  claim after.holds(earlier + events, earlier_carries + carries)

  prove every counter, reading in after.cells.values() {
    reading + carry_worth(after.cells) * true_count(earlier_carries + carries, counter)
      == after.wiring.true_sum(earlier + events, counter)
  }
}

// A layer has carried exactly if some counter was given more than its bits can hold.
pub proof fn carries_show_overfill(layer: Layer, events: [Event], carries: [Event]) {
  require layer.holds(events, carries)
  claim (layer.carried > 0) == any counter in 0..layer.wiring.size() {
    layer.wiring.true_sum(events, counter) >= 1 << layer.cells.width
  }

  prove if carries.first() is some(first) {
    true_count(carries, first.key) >= 1
      and layer.wiring.true_sum(events, first.key) >= 1 << layer.cells.width
  }
}

pub proof fn same_events_leave_same_layer(a: Layer, b: Layer, events: [Event], carries: [Event]) {
  require a.wiring == b.wiring, a.cells.width == b.cells.width
  require a.holds(events, carries), b.holds(events, carries)
  claim identical(a, b)

  rows.same_values_are_identical(a.cells, b.cells)
}
