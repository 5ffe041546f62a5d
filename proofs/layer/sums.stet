part of layer

pub proof fn readings_show_least_sum(layer: Layer, events: [Event], carries: [Event], key: u64) {
  require layer.holds(events, carries)
  claim if layer.least_sum(key) is some(least) { least == layer.wiring.least_sum(events, key) }

  prove every counter in layer.wiring.counters_of(key) {
    reading = layer.cells.values()[counter]
    sum = layer.wiring.true_sum(events, counter)
    reading <= sum and (reading == sum or reading >= carry_worth(layer.cells))
  }
}

pub proof fn most_given_is_true(
  layer: Layer,
  events: [Event],
  carries: [Event],
  counter: u32,
  most_carries: Count,
) {
  require layer.holds(events, carries), counter < layer.cells.size
  require true_count(carries, counter) <= most_carries

  spec sum = layer.wiring.true_sum(events, counter)
  claim layer.cells.values()[counter] <= sum <= layer.most_given(counter, most_carries)
  claim if most_carries == 0 { sum == layer.most_given(counter, most_carries) }
}

pub proof fn true_carries_explain(
  layer: Layer,
  events: [Event],
  carries: [Event],
  suspects: [u64],
  bounds: [Bounds],
) {
  require layer.holds(events, carries), every suspect in suspects { suspect < layer.cells.size }
  require is_complete(suspects, carries), are_true(bounds, suspects, carries)
  claim layer.is_explained_by(events, suspects, bounds)
}
