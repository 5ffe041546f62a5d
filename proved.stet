// The package's main promises, stated over whole runs that make only public calls. This file is
// here for its claims, and users can't import it.
import ./braid { Bounds, Braid, Count, Decoding, Event, KeyCount, LayerShape }
import ./events { total_of }
import ./layout { have_shapes }
import ./overflow
import ./solver
import ./stack

// Counts the events, decodes them in stages of these many rounds, and returns one key's bounds.
pub fn count_and_decode(
  shapes: [LayerShape],
  seed: u64,
  events: [Event],
  keys: [u64],
  stages: [Count],
  key: u64,
) -> Bounds? {
  require 1 <= shapes.size <= braid.max_layers
  spec is_fair = events.sum(event => event.amount) <= Int.max_value()
    and (every event in events { keys.has(event.key) })
    and every j in 0..keys.size {
      every i in 0..j { keys[i] != keys[j] }
    }

  spec count = events.sum(event => if event.key == key { event.amount } else { 0 })

  // Given a complete key list, nothing is refused, and every true count lies within its bounds.
  claim if is_fair and keys.has(key) {
    succeeds and result is some(bounds) and bounds.lower <= count <= bounds.upper
  }

  // A count that's called exact is the true one.
  claim if is_fair and succeeds and result is some(bounds) and bounds.exact() is some(exact) {
    exact == count
  }

  var counted = Braid.new(shapes, seed)
  for at, event in events {
    invariant counted.holds(events[..at])

    counted.add(event.key, event.amount)
  }

  var decoding = counted.decode_despite_overflow(keys, max_rounds: 0)
  for rounds in stages { decoding.tighten(rounds) }

  decoding.bounds(key)
}

// Counts the events, and returns whether `decode` gives any counts out.
pub fn is_decoded(shapes: [LayerShape], seed: u64, events: [Event], keys: [u64], key: u64) -> Bool {
  require 1 <= shapes.size <= braid.max_layers
  spec count = events.sum(event => if event.key == key { event.amount } else { 0 })

  // A count that the layers have too few bits for is never passed over in silence.
  claim if succeeds and count >= 1 << shapes.sum(shape => shape.bits) { not result }

  var counted = Braid.new(shapes, seed)
  for at, event in events {
    invariant counted.holds(events[..at]) and have_shapes(counted.layouts(), shapes)

    counted.add(event.key, event.amount)
  }

  prove counted.holds(events) and count <= counted.total()
  proof if count >= 1 << shapes.sum(shape => shape.bits) {
    overflow.huge_count_overfills(counted.layouts(), events, key)
  }

  _ = counted.decode(keys) catch _ { return false }
  true
}

// Counts the events in a braid from `sized_for`, and returns whether it overflowed.
pub fn overflows_when_sized(keys: KeyCount, total: Count, seed: u64, events: [Event]) -> Bool {
  // Within the total, nothing is refused and nothing overflows, however many keys there really are.
  claim if events.sum(event => event.amount) <= total { succeeds and not result }

  var counted = Braid.sized_for(keys, total, seed)
  for at, event in events {
    invariant counted.holds(events[..at]) and counted.is_safe_for(total)

    counted.add(event.key, event.amount)
  }

  counted.has_overflowed()
}

// Returns a name's key in an empty braid from `sized_for`, and in one with the same seed and these
// layers that has been given these events.
pub fn keys_in_two_braids(
  name: [u8],
  seed: u64,
  keys: KeyCount,
  total: Count,
  shapes: [LayerShape],
  events: [Event],
) -> (u64, u64) {
  require 1 <= shapes.size <= braid.max_layers

  // A name has the same key in every braid with the same seed.
  claim result.0 == result.1

  var counted = Braid.new(shapes, seed)
  for event in events {
    counted.add(event.key, event.amount) catch _ {}
  }

  (Braid.sized_for(keys, total, seed).key_of(name), counted.key_of(name))
}

// Counts the events in two braids, and asks the first about a key after each. Returns the two, and
// the ceilings.
pub fn count_and_ask(
  shapes: [LayerShape],
  seed: u64,
  events: [Event],
  key: u64,
) -> (Braid, Braid, List<Count>) {
  require 1 <= shapes.size <= braid.max_layers

  // Nothing is refused, and the two are alike. So asking changes no answer, as braid.stet proves.
  claim if events.sum(event => event.amount) <= Int.max_value() {
    succeeds and braid.are_alike(result.0, result.1, events, events)
  }

  // No ceiling is below the key's count at that moment, or above the total.
  claim if succeeds {
    result.2.size == events.size and are_ceilings(result.2, events, key)
  }

  var asked = Braid.new(shapes, seed), ceilings = List<Count>()
  var never_asked = copy asked
  for at, event in events {
    invariant braid.are_alike(asked, never_asked, events[..at], events[..at])
    invariant ceilings.size == at and are_ceilings(ceilings, events, key)

    asked.add(event.key, event.amount)
    never_asked.add(event.key, event.amount)
    ceilings.push(asked.ceiling_despite_overflow(key))
  }

  (asked, never_asked, ceilings)
}

spec fn are_ceilings(ceilings: [Count], events: [Event], key: u64) -> Bool {
  ceilings.size <= events.size and every at, ceiling in ceilings {
    so_far = events[..at + 1]
    so_far.sum(event => if event.key == key { event.amount } else { 0 })
      <= ceiling
      <= so_far.sum(event => event.amount)
  }
}

// Counts each part in a braid of its own, which is saved, loaded and merged with those before it.
// Returns their sum, and one braid that counted every part.
pub fn count_in_parts(shapes: [LayerShape], seed: u64, parts: [List<Event>]) -> (Braid, Braid) {
  require 1 <= shapes.size <= braid.max_layers
  spec all = parts.flat_map(events => events)

  // Nothing is refused, and the two are alike. So they give the same answers, as braid.stet proves.
  claim if all.sum(event => event.amount) <= Int.max_value() {
    succeeds and braid.are_alike(result.0, result.1, all, all)
  }

  var merged = Braid.new(shapes, seed), whole = Braid.new(shapes, seed)
  for done, events in parts {
    spec earlier = parts[..done].flat_map(each => each)

    invariant merged.holds(earlier) and whole.holds(earlier)
    invariant is_made_with(merged, shapes, seed) and is_made_with(whole, shapes, seed)

    prove parts[..done + 1].flat_map(each => each) == earlier + events
    prove all == earlier + events + parts[done + 1..].flat_map(each => each)
    var counted = Braid.new(shapes, seed)
    for at, event in events {
      invariant counted.holds(events[..at]) and whole.holds(earlier + events[..at])
      invariant is_made_with(counted, shapes, seed) and is_made_with(whole, shapes, seed)

      // The totals show that both have room.
      prove counted.total() == total_of(events[..at])
      prove whole.total() == total_of(earlier) + total_of(events[..at])
      prove total_of(earlier) + total_of(events[..at]) + event.amount <= total_of(all)
      counted.add(event.key, event.amount)
      whole.add(event.key, event.amount)
    }

    loaded = Braid.load(counted.save())
    prove loaded.holds(events)

    // The totals show that the merge has room.
    prove merged.total() == total_of(earlier) and loaded.total() == total_of(events)
    prove total_of(earlier) + total_of(events) <= total_of(all)
    proof stack.seed_and_shapes_give_layouts(merged.layouts(), loaded.layouts(), seed, shapes)
    merged.merge(loaded)
  }

  proof stack.seed_and_shapes_give_layouts(merged.layouts(), whole.layouts(), seed, shapes)
  (merged, whole)
}

spec fn is_made_with(counted: Braid, shapes: [LayerShape], seed: u64) -> Bool {
  counted.has_seed(seed) and have_shapes(counted.layouts(), shapes)
}

// No bytes make loading panic. It recurses once for each layer, and there are at most eight.
pub fn load_any_bytes(bytes: [u8]) -> Braid {
  // The sizes of the layers could only overflow if they didn't fit in memory.
  claim never panics except ["deep recursion", stack.Stack.size_in_bytes]

  Braid.load(bytes)
}

// Nor does any later call, since this is proved for every value of each type, forged or not.
pub fn use_any_braid(
  counted: Braid,
  other: Braid,
  take decoding: Decoding,
  event: Event,
  name: [u8],
  keys: [u64],
  rounds: Count,
) {
  // The sum in `shift` has 128 bits, and no list of keys is long enough to fill it.
  claim never panics except ["deep recursion", stack.Stack.size_in_bytes, solver.shift]

  _ = (counted.key_of(name), counted.total(), counted.has_overflowed(), counted.size_in_bytes())
  _ = counted.save()
  var added = copy counted, merged = copy counted, asked = copy counted
  added.add(event.key, event.amount) catch _ {}
  merged.merge(other) catch _ {}
  _ = asked.ceiling(event.key) catch _ {}
  _ = asked.ceiling_despite_overflow(event.key)

  _ = counted.decode(keys, rounds) catch _ {}
  _ = counted.decode_despite_overflow(keys, rounds) catch _ {}
  _ = (decoding.bounds(event.key), decoding.all_bounds(), decoding.is_settled())
  decoding.tighten(rounds) catch _ {}
}
