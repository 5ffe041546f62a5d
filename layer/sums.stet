// Works back from a counter's reading and its carries to its sum, which is all that it was given.
// Decodings and ceilings both start from these.

part of layer

// Lists the counters that read half or more. They're the keys of the layer above.
pub fn Layer.counters_that_may_have_carried(self) -> List<u64> {
  claim every counter, reading in @cells.values() {
    reading < carry_worth(@cells) or result.has(u64(counter))
  }

  claim has_no_repeats(result)
  claim every suspect in result { suspect < @cells.size }

  var suspects = List<u64>()
  for counter in 0..@cells.size {
    invariant has_no_repeats(suspects) and every suspect in suspects { suspect < counter }

    if @cells.get(counter) >= carry_worth(@cells) { suspects.push(counter) }
  }

  suspects
}

// Returns bounds on all that was added to each counter, given bounds on each suspect's carries.
// Returns none if a counter would have got more than the whole layer did.
pub fn Layer.sums(self, suspects: [u64], carries: BoundsList) -> BoundsList? {
  proved require every suspect in suspects { suspect < @cells.size }
  proved require carries.size() == suspects.size
  claim if result is some(sums) { sums.size() == @wiring.size() }
  claim every history: History {
    if @is_explained_by(history.events, suspects, carries.values()) {
      result is some(sums) and @wiring.has_sums(history.events, sums.values())
    }
  }

  var sums = BoundsList.new(@cells.size)
  for counter in 0..@cells.size {
    invariant every done in 0..counter { sums.values()[done] == @reading(u32(done)) }

    sums.set(counter, @reading(counter))
  }

  for position, counter in suspects {
    invariant every history: History {
      if @is_explained_by(history.events, suspects, carries.values()) {
        every other, sum in sums.values() {
          sum.has(@wiring.true_sum(history.events, other)) or suspects[position..].has(u64(other))
        }
      }
    }

    sums.set(Int(counter), try @sum(u32(counter), carries.get(position)))
  }

  sums
}

// Whether the events gave each counter its reading, and each suspect some carries within its
// bounds.
pub spec fn Layer.is_explained_by(
  self,
  events: [Event],
  suspects: [u64],
  carries: [Bounds],
) -> Bool {
  @total == total_of(events)
    and carries.size == suspects.size
    and (every counter, reading in @cells.values() {
      suspects.has(u64(counter)) or reading == @wiring.true_sum(events, counter)
    })
    and every position, suspect in suspects {
      suspect < @cells.size
        and @could_sum_to(@wiring.true_sum(events, suspect), suspect, carries[position])
    }
}

// Returns the least that any of the key's counters was given, if the readings alone show it. They
// do if one is below half, since that counter has never carried.
pub fn Layer.least_sum(self, key: u64) -> Count? {
  [a, b, c] = @wiring.counters_of(key)
  least = min(@cells.get(a), min(@cells.get(b), @cells.get(c)))
  if least < carry_worth(@cells) { least } else { none }
}

// The most that a counter can have been given, if it has carried no more often than this.
pub fn Layer.most_given(self, counter: u32, most_carries: Count) -> Count {
  require counter < @cells.size
  spec reading = @cells.values()[counter]
  spec half = carry_worth(@cells)
  claim result == reading + half * min(most_carries, (@total - reading) / half)
  claim reading <= result <= @total

  // It may not have carried at all, so there's no contradiction to find.
  sum = @sum(counter, Bounds { lower: 0, upper: most_carries }) else never
  sum.upper
}

// The sum of a counter that has never carried.
inline fn Layer.reading(self, counter: u32) -> Bounds {
  reading = @cells.get(counter)
  Bounds { lower: reading, upper: reading }
}

inline fn Layer.sum(self, counter: u32, carries: Bounds) -> Bounds? {
  require counter < @cells.size
  claim every sum: Int {
    if @could_sum_to(sum, counter, carries) { result is some(bounds) and bounds.has(sum) }
  }

  reading = @cells.get(counter)
  half = carry_worth(@cells)

  // No counter got more than the whole layer did.
  most = min(carries.upper, (@total - reading) / half)
  if carries.lower > most { return none }
  Bounds { lower: reading + half * carries.lower, upper: reading + half * most }
}

spec fn Layer.could_sum_to(self, sum: Int, counter: Int, carries: Bounds) -> Bool {
  opaque

  require 0 <= counter < @cells.size

  carried = sum - @cells.values()[counter]
  0 <= carried
    and sum <= @total
    and carried % carry_worth(@cells) == 0
    and carries.has(carried / carry_worth(@cells))
}
