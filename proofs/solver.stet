part of solver

spec data Unknown { counters: [u32; 3], bounds: Bounds, truth: Int }

spec fn Solver.unknowns(self) -> [Unknown] {
  range_list(0, @keys.size).map(position => Unknown {
    counters: @wiring.counters_of(@keys[position]),
    bounds: @key_bounds.bounds(position),
    truth: true_count(@events, @keys[position]),
  })
}

// There are none once the solver has settled.
spec fn Solver.all_slacks(self) -> [Pair] {
  range_list(0, @slacks.words.size).map(counter => @slacks.get(counter))
}

// How far a counter's keys truly are above their lower bounds, in all.
spec fn above_lower(unknowns: [Unknown], counter: Int) -> Int {
  unknowns.sum(unknown => if is_among(counter, unknown.counters) {
    unknown.truth - unknown.bounds.lower
  } else {
    0
  })
}

// How far they are below their upper bounds.
spec fn below_upper(unknowns: [Unknown], counter: Int) -> Int {
  unknowns.sum(unknown => if is_among(counter, unknown.counters) {
    unknown.bounds.upper - unknown.truth
  } else {
    0
  })
}

spec fn are_sound(unknowns: [Unknown], slacks: [Pair]) -> Bool {
  (every unknown in unknowns { unknown.bounds.has(unknown.truth) })
    and every counter, slack in slacks {
      above_lower(unknowns, counter) <= slack.first
        and below_upper(unknowns, counter) <= slack.second
    }
}
