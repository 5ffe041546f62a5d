// Counts LEAST + k mod 100,000 for each key k, and decodes them all. It fails if that raises the
// process's peak of memory by more than README.md says. A peak never falls, so each run has one
// braid.
//
//     memory KIND KEYS LEAST LAYER...    where a layer is like 2600000x8
//     memory KIND KEYS LEAST TOTAL       for the layers from `sized_for`
import braid { Braid, LayerShape }
import unix { Process }

// With `close`, every count has to be exact, and the decoding has to take at least half of what
// README.md says.
type Kind = close | usual

data TooMuch {}
data UnderHalf {}
data NotExact {}

fn most_bytes(keys: Int, _counted: Braid) -> Int { 30 * keys }

fn peak() -> Int {
  :ok(_, _, bytes) = Process.resource_usage() else panic("a process can read its own peak")
  bytes
}

fn measure(kind: Kind, key_count: Int, least: Int, take counted: Braid) {
  keys = List.filled_by(key_count, k => u64(k))
  for k, key in keys { counted.add(key, least + k % 100_000) }

  before = peak()
  decoding = counted.decode_despite_overflow(keys)
  rise = peak() - before
  most = most_bytes(key_count, counted)
  Console.print("{rise.with_commas()} bytes, of at most {most.with_commas()}")

  if rise > most { fail TooMuch {} }
  if kind is :close {
    if 2 * rise < most { fail UnderHalf {} }
    for k, bounds in decoding.all_bounds() {
      if bounds.exact() != least + k % 100_000 { fail NotExact {} }
    }
  }
}

fn number(word: Str) -> Int { word.to_int() else panic("an argument isn't a number") }

fn shape(word: Str) -> LayerShape {
  (counters, bits) = word.cut('x')
  LayerShape { counters: number(counters), bits: number(bits else "") }
}

fn main() -> u8 {
  words = Env.args().map(arg => "{arg}")
  if words is [first, second, third, fourth, ..] and Kind.from_name(first) is some(kind) {
    keys = number(second)
    empty = if fourth.has('x') {
      Braid.new(words[3..].map(word => shape(word)), seed: 7)
    } else {
      Braid.sized_for(keys, number(fourth), seed: 7)
    }

    measure(kind, keys, number(third), empty)
    return 0
  }

  Log.line("usage: memory KIND KEYS LEAST (TOTAL | LAYER...)")
  2
}
