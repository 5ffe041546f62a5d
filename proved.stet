// The package's main promise, stated over a whole run that makes only public calls. This file is
// here for its claims, and users can't import it.
import ./braid { Bounds, Braid, Count, Event, LayerShape }

// Counts the events, decodes them in stages of these many rounds, and returns one key's bounds.
pub fn count_and_decode(
  shapes: [LayerShape],
  seed: u64,
  events: [Event],
  keys: [u64],
  stages: [Count],
  key: u64,
) -> Bounds? {
  require 1 <= shapes.size <= braid.max_layers
  spec is_fair = events.sum(event => event.amount) <= Int.max_value()
    and (every event in events { keys.has(event.key) })
    and every j in 0..keys.size {
      every i in 0..j { keys[i] != keys[j] }
    }

  spec count = events.sum(event => if event.key == key { event.amount } else { 0 })

  // Given a complete key list, nothing is refused, and every true count lies within its bounds.
  claim if is_fair and keys.has(key) {
    succeeds and result is some(bounds) and bounds.lower <= count <= bounds.upper
  }

  // A count that's called exact is the true one.
  claim if is_fair and succeeds and result is some(bounds) and bounds.exact() is some(exact) {
    exact == count
  }

  var counted = Braid.new(shapes, seed)
  for at, event in events {
    invariant counted.events() == events[..at]

    counted.add(event.key, event.amount)
  }

  var decoding = counted.decode_despite_overflow(keys, max_rounds: 0)
  for rounds in stages { decoding.tighten(rounds) }

  decoding.bounds(key)
}
