// What a braid was given. It never stores this, but its claims are about it.

import ./bounds { Bounds, Count }

pub data Event { key: u64, amount: Count }

// Any list of events, even one that's too long to store.
pub spec data History { events: List<Event> }

// A key's true count.
pub spec fn true_count(events: [Event], key: Int) -> Int {
  claim 0 <= result <= total_of(events)

  events.sum(event => if event.key == key { event.amount } else { 0 })
}

pub spec fn total_of(events: [Event]) -> Int { events.sum(event => event.amount) }

// Whether two runs give each key the same count.
pub spec fn have_same_counts(a: [Event], b: [Event]) -> Bool {
  every key: u64 { true_count(a, key) == true_count(b, key) }
}

// Whether the list has every key that was counted.
pub spec fn is_complete(keys: [u64], events: [Event]) -> Bool {
  every event in events { keys.has(event.key) }
}

pub spec fn has_no_repeats(keys: [u64]) -> Bool {
  every j in 0..keys.size {
    every i in 0..j { keys[i] != keys[j] }
  }
}

// Whether each listed key's true count is within the bounds at its position.
pub spec fn are_true(bounds: [Bounds], keys: [u64], events: [Event]) -> Bool {
  bounds.size == keys.size
    and every position, key in keys { bounds[position].has(true_count(events, key)) }
}
