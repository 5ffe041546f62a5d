// Times counting and decoding beside a Map, and making the keys of short names. It fails unless
// every count is recovered exactly.
//
//     bench KEYS EVENTS
import braid { Braid, KeyCount }
import random
import splitmix
import ./harness { sizes_from_arguments, timed }

data WrongCounts { keys: Int }

fn print_time<E>(title: Str, items: Int, work: fn() fails E) fails E {
  var spent = 0s
  timed(edit spent, work)
  each_ns = spent.float_seconds() * 1e9 / F64(items)
  Console.print("{title.pad_end(16)} {each_ns.to_fixed(1)} ns each")
}

fn run(key_count: KeyCount, event_count: Int) {
  keys = List.filled_by(key_count, i => splitmix.mix(u64(i)))

  // The earlier keys get most of the events.
  var rng = random.new(1), events = List<u64>()
  for _ in 0..event_count { events.push(keys[Int(rng.below(rng.below(key_count) + 1))]) }

  var truth = Map<u64, Int>()
  print_time("Map.increment", event_count, () => for key in events { truth.increment(key) })

  var braid = Braid.sized_for(key_count, event_count, seed: 0)
  print_time("Braid.add", event_count, () => for key in events { braid.add(key) })

  var decoding = Braid.sized_for(0, 0, seed: 0).decode([])
  print_time("Braid.decode", key_count, () => { decoding = braid.decode(keys) })

  names = List.filled_by(key_count, i => "/page/{i.zero_pad(10)}")
  var name_keys = List.filled(key_count, u64(0))
  print_time(
    "Braid.key_of",
    key_count,
    () => for i, name in names { name_keys[i] = braid.key_of(name) },
  )

  bits = F64(braid.size_in_bytes()) * 8.0 / F64(key_count)
  Console.print("{braid.size_in_bytes()} bytes, which is {bits.to_fixed(1)} bits a key")

  wrong = keys.count(key => decoding.bounds(key)?.exact() != (truth.get(key) else 0))
  if wrong > 0 { fail WrongCounts { keys: wrong } }
  Console.print("all {key_count} counts are exact")
}

fn main() -> u8 {
  if sizes_from_arguments() is some((keys, events)) {
    run(keys, events)
    return 0
  }

  Log.line("usage: bench KEYS EVENTS")
  2
}
