part of layer

// Whether the first counters have the sums of two rows, and the rest are still the first row's.
spec fn are_summed(first: Cells, second: Cells, cells: Cells, carries: Cells, done: Int) -> Bool {
  half = carry_worth(cells)
  cells.size == first.size
    and cells.width == first.width
    and second.size == first.size
    and second.width == first.width
    and carries.size == first.size
    and carries.width == 2
    and 0 <= done <= first.size
    and cells.values().sum() + half * carries.values().sum()
      == first.values().sum() + second.values()[..done].sum()
    and every counter, reading in cells.values() {
      if counter < done {
        is_sum(
          reading,
          carries.values()[counter],
          first.values()[counter],
          second.values()[counter],
          half,
        )
      } else {
        reading == first.values()[counter] and carries.values()[counter] == 0
      }
    }
}

proof fn next_is_summed(
  first: Cells,
  second: Cells,
  earlier: Cells,
  earlier_carries: Cells,
  cells: Cells,
  carries: Cells,
  at: Int,
  carry: Int,
) {
  require are_summed(first, second, earlier, earlier_carries, at), at < first.size
  require cells.size == earlier.size, cells.width == earlier.width
  require carries.size == earlier.size, carries.width == 2
  require carries.values() == earlier_carries.values().with_item_at(at, carry)
  require cells.values() == earlier.values().with_item_at(at, cells.values()[at])
  require is_sum(
    cells.values()[at],
    carry,
    first.values()[at],
    second.values()[at],
    carry_worth(cells),
  )
  claim are_summed(first, second, cells, carries, at + 1)

  prove carries.values().sum() == earlier_carries.values().sum() + carry
  prove cells.values().sum() == earlier.values().sum() - first.values()[at] + cells.values()[at]
  prove second.values()[..at + 1].sum() == second.values()[..at].sum() + second.values()[at]
}

// These are Layer's claims and `has_merged`, as they'll be after the merge.
proof fn merge_is_accounted_for(layer: Layer, other: Layer, cells: Cells, carries: Cells) {
  require are_summed(layer.cells, other.cells, cells, carries, cells.size)

  spec half = carry_worth(cells)
  spec passed = carries_in(carries).filter(carry => carry.amount > 0)
  spec carried = layer.carried + other.carried + carries.values().sum()
  claim total_of(passed) == carries.values().sum()
  claim cells.values().sum() + half * carried == 3 * (layer.total + other.total)
  claim carried <= layer.total + other.total
  claim every reading in cells.values() { reading <= layer.total + other.total }
  claim could_have_carried(cells, passed)
  claim every counter, reading in cells.values() {
    is_sum(
      reading,
      true_count(passed, counter),
      layer.cells.values()[counter],
      other.cells.values()[counter],
      half,
    )
  }

  prove total_of(passed) == total_of(carries_in(carries))
  prove other.cells.values()[..cells.size] == other.cells.values()
  prove cells.values().sum() + half * carried == 3 * (layer.total + other.total)
  prove cells.values().sum() >= 0 and 4 * carried <= half * carried
  prove every counter, carry in carries.values() { true_count(passed, counter) == carry } by {
    prove true_count(passed, counter) == true_count(carries_in(carries), counter)
    sum_differs_at(
      carries_in(carries),
      counter,
      event => if event.key == counter { event.amount } else { 0 },
      _ => 0,
    )
  }
}

pub proof fn holds_what_was_merged(
  before: Layer,
  other: Layer,
  after: Layer,
  a: [Event],
  from_a: [Event],
  b: [Event],
  from_b: [Event],
  carries: [Event],
) {
  require before.holds(a, from_a), other.holds(b, from_b), after.has_merged(before, other, carries)
  claim after.holds(a + b, from_a + from_b + carries)

  prove could_have_carried(after.cells, from_a) and could_have_carried(after.cells, from_b)
  prove could_have_carried(after.cells, from_a + from_b + carries)
  prove every counter, reading in after.cells.values() {
    reading + carry_worth(after.cells) * true_count(from_a + from_b + carries, counter)
      == after.wiring.true_sum(a + b, counter)
  }
}
