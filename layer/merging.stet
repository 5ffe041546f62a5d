// Adds one layer's counters to another's.

part of layer

// Each counter's carries, as an event for the layer above.
pub spec fn carries_in(carries: Cells) -> [Event] {
  range_list(0, carries.size)
    .map(counter => Event { key: u64(counter), amount: carries.values()[counter] })
}

// Whether this is the earlier layer after a merge with the other, which made these carries.
pub spec fn Layer.has_merged(self, before: Layer, other: Layer, carries: [Event]) -> Bool {
  opaque

  claim if result {
    @wiring == before.wiring
      and @wiring == other.wiring
      and @cells.width == before.cells.width
      and @cells.width == other.cells.width
      and @total == before.total + other.total
      and @carried == before.carried + other.carried + total_of(carries)
  }

  @wiring == before.wiring
    and @wiring == other.wiring
    and @cells.width == before.cells.width
    and @cells.width == other.cells.width
    and @total == before.total + other.total
    and @carried == before.carried + other.carried + total_of(carries)
    and could_have_carried(@cells, carries)
    and every counter, reading in @cells.values() {
      is_sum(
        reading,
        true_count(carries, counter),
        before.cells.values()[counter],
        other.cells.values()[counter],
        carry_worth(@cells),
      )
    }
}

// Whether a reading and that many carries are what two readings make together.
spec fn is_sum(reading: Int, carries: Int, a: Int, b: Int, half: Int) -> Bool {
  reading + half * carries == a + b
    and (reading >= half or (a < half and b < half and carries == 0))
}

// Adds the other layer's readings and total to these, and returns how often that made each counter
// carry. Two readings carry at most twice, so a list of events would take far more memory.
pub fn Layer.merge(edit self, other: Layer) -> Cells {
  require other.wiring == @wiring, other.cells.width == @cells.width
  require other.total <= Int.max_value() - @total
  claim result.size == @cells.size
  claim @has_merged(old self, other, carries_in(result).filter(carry => carry.amount > 0))

  var carries = Cells.new(@cells.size, 2), carried = 0
  for counter in 0..@cells.size {
    invariant carried == carries.values().sum() and carried <= 2 * counter
    invariant are_summed(old @cells, other.cells, @cells, carries, counter)

    spec earlier = @cells
    spec earlier_carries = carries

    // Neighbors share bytes, so each waits for the last, and a plain increase is the quickest.
    amount = other.cells.get(counter)
    carry = if @cells.get(counter) + amount < 1 << @cells.width {
      @cells.increase(counter, amount)
      Event { key: counter, amount: 0 }
    } else {
      bump(edit @cells, counter, amount)
    }

    prove carry.amount <= 2
    carries.set(counter, carry.amount)
    carried += carry.amount
    proof next_is_summed(
      old @cells,
      other.cells,
      earlier,
      earlier_carries,
      @cells,
      carries,
      counter,
      carry.amount,
    )
  }

  proof merge_is_accounted_for(old self, other, @cells, carries)
  @total += other.total
  @carried += other.carried + carried
  carries
}
