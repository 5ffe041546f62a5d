// Counts LEAST + k mod SPAN for each key k, and decodes them all. It fails if that raises the
// process's peak of memory by more than README.md says. A peak never falls, so a run has one braid.
//
//     memory KIND KEYS LEAST SPAN LAYER...    where a layer is like 2600000x8
//     memory KIND KEYS LEAST SPAN TOTAL       for the layers from `sized_for`
import braid { Braid, Decoding, LayerShape }
import unix { Process }

// With `close`, every count has to be exact, and the decoding has to take at least half of what
// README.md says. With `chosen`, the keys are made to hash alike, without knowing the seed.
type Kind = usual | close | chosen

data TooMuch {}
data UnderHalf {}
data NotExact {}

// This is README.md's rule.
fn most_bytes(counted: Braid, decoding: Decoding) -> Int {
  (sizes, results) = (layer_sizes(counted.save()), decoding.all_bounds())
  largest = sizes.max() else panic("a braid has a layer")
  bytes = 32 * max(results.size, largest)
    + 8 * (sizes.sum() - largest)
    + counted.size_in_bytes()
    + 4_000_000
  if results.any(bounds => bounds.upper > 50_000_000) { 4 * bytes } else { bytes }
}

fn layer_sizes(saved: [u8]) -> List<Int> {
  var sizes = List<Int>(), at = 29
  for _ in 0..saved[28] {
    (counters, bits) = (Int(saved.load_le32(at)), Int(saved[at + 4]))
    sizes.push(counters)
    at += 5 + (counters * bits).ceil_div(8)
  }

  sizes
}

// Returns the key that SplitMix64's finalizer takes to this hash.
fn unmixed(hash: u64) -> u64 {
  first = (hash ^ (hash >> 31) ^ (hash >> 62)) *% 0x3196_42b2_d24d_8ec3
  second = (first ^ (first >> 27) ^ (first >> 54)) *% 0x96de_1b17_3f11_9089
  second ^ (second >> 30) ^ (second >> 60)
}

fn peak() -> Int {
  :ok(_, _, bytes) = Process.resource_usage() else panic("a process can read its own peak")
  bytes
}

fn measure(kind: Kind, key_count: Int, least: Int, span: Int, take counted: Braid) {
  keys =
    List.filled_by(key_count, k => if kind is :chosen { unmixed(u64(k) << 32) } else { u64(k) })
  for k, key in keys { counted.add(key, least + k % span) }

  before = peak()
  decoding = counted.decode_despite_overflow(keys)
  rise = peak() - before
  most = most_bytes(counted, decoding)
  Console.print("{rise.with_commas()} bytes, of at most {most.with_commas()}")

  if rise > most { fail TooMuch {} }
  if kind is :close {
    if 2 * rise < most { fail UnderHalf {} }
    for k, bounds in decoding.all_bounds() {
      if bounds.exact() != least + k % span { fail NotExact {} }
    }
  }
}

fn number(word: Str) -> Int { word.to_int() else panic("an argument isn't a number") }

fn shape(word: Str) -> LayerShape {
  (counters, bits) = word.cut('x')
  LayerShape { counters: number(counters), bits: number(bits else "") }
}

fn main() -> u8 {
  words = Env.args().map(arg => "{arg}")
  if words is [first, second, third, fourth, fifth, ..] and Kind.from_name(first) is some(kind) {
    keys = number(second)
    empty = if fifth.has('x') {
      Braid.new(words[4..].map(word => shape(word)), seed: 7)
    } else {
      Braid.sized_for(keys, number(fifth), seed: 7)
    }

    measure(kind, keys, number(third), number(fourth), empty)
    return 0
  }

  Log.line("usage: memory KIND KEYS LEAST SPAN (TOTAL | LAYER...)")
  2
}
