# braid
This package counts events for many keys in very little memory, and recovers each key's total afterward. It keeps no list of keys, so a million of them with ten million events take 1.5 MB. Use it where counting has to be quick and small, and where you'll have time and a list of the keys later.

A *braid* is a few layers of tiny counters, which all the keys share. A counter that runs out of room carries to the layer above, and if one in the top layer does, the braid has *overflowed*. *Decoding* narrows a lower and an upper bound for each key, in rounds, and where those meet, the count is exact. You can also ask for a key's *ceiling*, which is a number that its count doesn't exceed, and you can save, load and merge braids.

## Counting and decoding
Add the package to a project with `stet add PATH/TO/THIS/FOLDER local/braid`. This program counts the views of some pages, and prints the lines below it.

```stet
import local/braid { Braid }

fn main() {
  // Visitors choose the pages, so the seed is random, and they must never see it.
  seed = Random.bytes(8).le64(0) else panic("eight bytes make a u64")
  var views = Braid.sized_for(keys: 1000, total: 1_000_000, seed: seed)
  views.add(views.key_of("/home"))
  views.add(views.key_of("/home"))
  views.add(views.key_of("/news"), 500)

  // Later, list every page that was counted. Others are fine too, up to `keys` in all.
  pages = ["/home", "/news", "/about"]
  decoding = views.decode(pages.map(page => views.key_of(page)))
  for position, bounds in decoding.all_bounds() { Console.print("{pages[position]} {bounds}") }
}
```
```text
/home 2
/news 500
/about 0
```

Each key gets a `Bounds`, with a `lower` and an `upper`. If they meet, `exact()` returns the count. Otherwise it returns none, and the bounds print as `80 to 107`. demo/main.stet shows both, and an overflow.

Three things are up to you, and [Warnings](#warnings) says what goes wrong without them.
- List every key that you counted.
- Size the braid for the whole list, and for the total of the amounts.
- If others choose the keys or names, use a random seed and keep it secret.

## What's proved
The compiler proves these for any layers, seed and events, through all the fast paths. They also hold for a braid that was loaded from bytes that `save` gave, and for a merged one. The claims are in braid.stet and bounds.stet, and proved.stet states the main ones over whole runs.

- **The bounds are true.** Given a complete list with no repeats, every key's count lies within its bounds, after any number of rounds, and even after an overflow. A count is called exact just when its bounds meet, so an exact count is the true one.
- **A good list is accepted.** Such a list is never refused, except by `decode` after an overflow. A list with a repeat is always refused, and `bounds(key)` answers for just the listed keys.
- **Decoding further never widens a key's bounds,** even if the list is incomplete. Unless the list is refused, each round narrows them just as the plain decoder in rounds.stet does, and a layer above the bottom may take up to 2^63 - 1 rounds. A decoding is settled as soon as a round finds nothing to narrow, and `tighten` then leaves it as it is.
- **An overflow is always reported.** `has_overflowed()` is true exactly when the accepted events give a top counter more than its bits can hold, even if some haven't reached the counters yet. `decode` and `ceiling` fail with `:overflowed` exactly then, and a decoding's `has_overflowed` says the same. Counting, saving, loading and merging never undo an overflow. If the layers' bits add up to b, a count of 2^b or more always causes one.
- **A braid from `sized_for` doesn't overflow within its total,** however that's spread. One from `Braid.new` has the layers that were asked for.
- **Each event is counted once.** `add` fails exactly when the total would pass 2^63 - 1, and then changes nothing. `total()` is the sum of the accepted amounts. A name has the same key in every braid with the same seed.
- **A ceiling is never below the key's count, or above the total,** even after an overflow. It's exactly the least that any of the key's three bottom counters was given, if that's under half of a counter's range, or if there's one layer and it hasn't overflowed. With no overflow, both ways to ask give the same ceiling. Asking changes no other answer, and no saved bytes.
- **Saving and merging lose nothing.** The bytes from `save` always load, as a braid with the same seed, layers and events, and are at most 256 longer than `size_in_bytes()`. `merge` leaves a braid with the events of both. It fails exactly when the seeds differ, the layers differ or the total would pass 2^63 - 1, and then reports the first of those and changes nothing. Two braids from `Braid.new` with one seed and the same shapes have the same layers.
- **It makes no difference how events are split, ordered, saved, loaded and merged.** Two braids with the same seed, layers and total for each key have the same bytes, total, size, overflow and ceilings. For any list and number of rounds, `decode_despite_overflow` gives them the same decoding or the same refusal. `decode` just calls that if there's no overflow, though no claim says so.
- **No bytes, even forged ones, make loading or any later call panic.** No index is out of range, and no 64-bit sum overflows. That leaves out running out of memory or stack, and the checks in the next paragraph.

The number of layers, and the ranges of a shape, a number of keys, an amount and a number of rounds, are checked at run time, and a call that breaks one panics. The decoder's 128-bit sum of a counter's upper bounds and the sum in `size_in_bytes()` are checked too, though nothing that fits in memory could fill them.

## What's only tested
The proofs say that bounds and ceilings are true, and not that they're close. Another method might improve even settled bounds, and outside its two exact cases, a ceiling could be as high as the total. The proofs are about keys, so two names with one key would share a count. They say nothing about time, or about the memory for decoding. Tests cover the following.

- **Counts are nearly always exact** in a braid from `sized_for`, for even and skewed counts and for a million keys. They still are with 2% more keys than it was sized for, and in a large one they aren't with 2.5%. Its ceilings pick out the busy keys among twice as many as it was sized for.
- **Every answer and saved byte is that of a plain braid** that shares no code with the package (agreement.tests). That covers how much the upper layers narrow the bounds, how close a ceiling is, and when an incomplete list is refused, for loaded and merged braids too.
- **The decoder of one layer settles on the same bounds as a plain version of the published one,** whatever the list's order. It notices a missing key where the others can't explain the counters, and runs up to 1,000 rounds unless it's given a number.
- **Keys are spread evenly, and the seed decides how,** in every layer. A program that makes a braid with no seed doesn't compile, and every failure's message is a fixed sentence, so it shows no seed or key.
- **A name's key is its SipHash-2-4,** and depends on every byte of the name and every bit of the seed. Names that are made to collide in a fast hash are counted apart. That nobody can do better than chance rests on SipHash's design, and no test or proof here shows it.
- **Damaged bytes are refused,** with the right reason. The tests try every cut and every flipped bit of one braid, and every change of one byte of another. For other damage, the chance of 1 in 2^64 rests on the CRC's design. A layer that states more counters than the bytes hold is refused too, and that the memory isn't taken first was measured by hand.
- **Bytes that the first release saved still load,** with the same keys and counts, and another process can load what one saves. Shapes that round to the same number of counters can be merged.
- **Asking is quick** (test/speed.sh). However often it's asked, a braid takes at most three times as long as one that counts its events singly. In a braid from `sized_for` for two million keys, a thousand questions beat a decoding. Small numbers take the fast paths, and a loaded or merged braid still counts in batches.
- **The counters take the memory that they need,** and decoding keeps to the rule for its own, in the 520 braids of slow/memory.sh, which is run by hand.

## Reference
### Warnings
**The list has to be complete.** If a key that was counted is missing, a braid with enough counters nearly always fails with `:missing_keys`. But it often goes unnoticed if there are too few counters, or too few rounds. Then other keys' bounds may be wrong, even where they meet. They may also take billions of rounds to settle, so keep a limit on the rounds unless you're sure of the list.

**Keys that were never counted take room too.** Size the braid for the whole list. Within its total, **a large braid has room for only 2% more keys than it was sized for, and the loss beyond that is sudden.** One for two million keys is exact with 2,040,000, but with 2,050,000, two fifths of its counts are intervals. The edge is near 2.3%, and 5% loses half. No seed stops visitors from crowding a braid with new names, so if there could be more than `keys` of those, count only the pages that exist.

**Where others choose the keys or names, the seed has to be random and stay secret.** Someone who knows it can make two names with one key. Those share one count, and a list with both fails with `:repeated_key`. They can also choose keys whose counts can't be told apart, or that make `decode` hundreds of times slower whatever `max_rounds` is. Without the seed, two names have one key only by chance, which is 1 in 2^64 for each pair. Keep the keys from `key_of` to yourself too, since with one of them a guess at the seed can be checked. No failure's message shows a seed or a key, though `:repeated_key` holds its key for a caller who catches it.

### Calls
A key is a `u64`. Use a number as it is, and the braid's `key_of(name)` for text or bytes. A seed is any `u64`, 0 too, and has no default.

| Call | What it does |
|-|-|
| `Braid.sized_for(keys, total, seed)` | Chooses layers for a list of up to `keys` keys, and amounts that add up to at most `total`, however they're spread. |
| `Braid.new(shapes, seed)` | Uses 1 to 8 layers of your own, bottom first, such as `LayerShape { counters: 9000, bits: 8 }`. A counter has 3 to 56 bits. |
| `key_of(name)` | Returns the key for any text or bytes, even none. It's the name's SipHash-2-4, with the seed as the secret. |
| `add(key, amount = 1)` | Counts an event. It fails only if the total would pass 2^63 - 1. |
| `total()`, `size_in_bytes()` | The sum of the amounts, and the memory that the counters take, without the backlog that's described below. |
| `has_overflowed()` | Whether the braid has ever overflowed. Counting goes on after that. |
| `ceiling(key)` | Returns the key's ceiling, or fails with `:overflowed`. |
| `ceiling_despite_overflow(key)` | The same, but accepts an overflow, and never fails. |
| `save()` | Returns the saved form, with every accepted event. |
| `Braid.load(bytes)` | Returns a braid that answers as the saved one did, or fails with `:not_a_braid`, `:unknown_version` or `:damaged`. It takes about as much memory as the bytes do, whatever sizes they state. |
| `merge(other)` | Adds the other braid's events. It fails with the first that applies of `:different_seeds`, `:different_layers` (after rounding) and `:total_too_large`. An overflow in either braid, or in their sum, isn't a failure, and is reported by the result. |
| `decode(keys, max_rounds = 1000)` | Returns a `Decoding`, or fails with `:overflowed`, `:repeated_key(key)` or `:missing_keys`. |
| `decode_despite_overflow(keys, max_rounds = 1000)` | The same, but accepts an overflow. The bounds are still true, and `decoding.has_overflowed` is set. |
| `decoding.bounds(key)` | One key's bounds, or none if it wasn't listed. |
| `decoding.all_bounds()` | Every key's bounds, in the list's order. |
| `decoding.tighten(max_rounds = 1000)` | Decodes further, if `decoding.is_settled()` is still false. |

### How it works
This is the counter braid of Lu, Montanari, Prabhakar, Dharmapurikar and Kabbani (2008). Each key adds to three counters of the bottom layer, which it shares with other keys. A counter that runs out of room carries to three counters of the next layer, as if it were a key there. The decoder starts at the top. A key has at most what a counter holds less its neighbors' lower bounds, and at least what it holds less their upper bounds. Repeating that recovers the carries of the layer below, and in the end the counts.

Exact counts take a little over 1.22 counters for each key in the bottom layer, and in each other layer for each counter below it that's at least half full. With fewer, the bounds stay true but many don't meet. Even with enough, two keys may share all three counters. That leaves two intervals in about 1 in 1,000 braids of a few thousand keys, and fewer large ones.

A braid of 16 KB or more also has a backlog, which holds a few keys for a while. It queues 256 events to count them together, and sums the amounts of the busiest keys. That takes 4 KB, plus a 31st of the counters' size up to 132 KB, and changes no answer. It lasts while the total is too small to overflow the top layer however it's spread, which covers the total given to `sized_for`. After that, events are counted singly, and a large braid gets slower.

### Ceilings
You can ask for a ceiling while you count, with no list, as in `if views.ceiling(key) > quota { … }`. That needs a braid that you can edit, such as a `var`, since it first counts what's in the backlog.

**A ceiling isn't an exact count, and a key that was never counted may have one above 0.** It includes what other keys gave the same counters, and may include their carries too. So it can show that a key is within its quota, but only decoding can show that it's over.

**After an overflow, `ceiling` fails with `:overflowed`,** as `decode` does. `ceiling_despite_overflow` still gives true ceilings, but a busy key's may be as high as the total.

### Saving and merging
To count on several cores or machines, give each a braid with the same seed and layers. Save those as bytes, and load and merge them wherever and whenever you like.

```stet
import local/braid { Braid }

fn main() {
  seed = Random.bytes(8).le64(0) else panic("eight bytes make a u64")
  var here = Braid.sized_for(keys: 1000, total: 1_000_000, seed: seed)
  var there = copy here
  here.add(1, 2)
  there.add(1, 3)

  bytes = there.save()
  here.merge(Braid.load(bytes))
  Console.print("{here.decode([1]).all_bounds()}")
}
```
```text
[5]
```

The package touches no files. demo/views/main.stet keeps the bytes in one.

**Size every part for the keys and the total of the whole.** A merge adds no counters, so layers that only suit one part give intervals, or overflow. To decode the sum, list the keys of every part.

**The bytes hold the seed, so keep them as secret as the seed.**

**Load only bytes that you trust.** Damage is refused: always if the bytes are cut short, have more after their end or have one byte changed, and otherwise except by a chance of about 1 in 2^64. But anyone can forge bytes with a right check, and those may load. They can't crash your program, in loading or in any later call. But their counts may be false, and `decode` may take practically forever whatever `max_rounds` is, or fail with `:missing_keys` whatever the list. That also goes for any braid that they're merged into.

### Speed
These times are from one core of a shared server with AVX-512. **They vary, and can be two to three times the figures here.**

bench/traffic meters two million flows with 100 million packets, of which a few flows have millions.

| Amount | Counters | Adding | `save` | `load` | `merge` | `decode` | Reading every count |
|-|-:|-:|-:|-:|-:|-:|-:|
| 1 | 3.7 MB | 0.6 s | 0.005 s | 0.005 s | 0.02 s | 0.2 s | 0.02 s |
| The packet's length | 7.0 MB | 0.9 s | 0.01 s | 0.003 s | 0.02 s | 0.2 s | 0.02 s |

bench/main.stet spreads ten events for each key more evenly. There, `key_of` takes 15 ns for a name of 16 bytes.

| Keys | Counters | `add` | A Map's `increment` | `decode` |
|-:|-:|-:|-:|-:|
| 10,000 | 18 KB | 6 ns | 8 ns | 0.5 ms |
| 1,000,000 | 1.5 MB | 7 ns | 80 ns | 0.07 s |
| 10,000,000 | 15 MB | 9 ns | 80 ns | 0.8 s |

A loaded or merged braid is as fast as any other. While they run, `save` takes a copy of the counters if there's a backlog, and `merge` takes 2 bits for each counter.

**You can ask for a ceiling after every packet.** In a braid from `sized_for` for two million flows, the two take about 25 ns together. That's 40 ns for one of a thousand busy flows, and 300 ns for one that has most of the packets. However often you ask, counting and asking take at most about twice as long as they would with no backlog.

Nearly all of a question's time goes to counting the backlog. In the same braid, a thousand take under 1 ms with no counting between them. With 100,000 packets before each, they take 0.01 to 0.05 s, which is less than a decoding's 0.12 to 0.2 s (bench/asking).

**With layers of your own, questions can take far longer.** Each counts what up to 8,192 busy flows have had since the last one. That's slow if those sums carry, which most do once they reach half of a bottom counter's range. To see how far a sum goes, divide it by half of each layer's range in turn, until it's under 1.

| Layers that the sums reach | 1 | 2 | 3 | 4 | 6 | 8 |
|-|-:|-:|-:|-:|-:|-:|
| One question, with 8,192 busy flows | 0.05 ms | 0.3 ms | 1.1 ms | 5 ms | 45 ms | 360 ms |

Fewer busy flows take less in proportion. From two layers on, a thousand such questions outlast a decoding, so make the bottom counters wider than what a busy flow gets between questions. Even with nothing waiting, a question reads three times as many counters in each further layer that its key has reached, which is about 10,000 in eight.

In test/speed/layers.stet, each of 8,192 flows gets about 9,400 bytes between questions, and decoding two million takes 0.07 s. The slow questions mostly wait for memory, and can take twice as long when other programs crowd the cache.

| Layers, as counters × bits | 1,000 questions |
|-|-:|
| From `sized_for`, whose bottom has 21 bits | 0.04 s |
| 2,600,000 × 8 and 3,300,000 × 32 | 0.2 s |
| 2,600,000 × 8, 600,000 × 4, 600,000 × 4 and 800,000 × 32 | 2 s |

### Memory for decoding
Beside the braid and your list, a decoding takes at most the sum of:
- 32 bytes for each listed key, or for each counter of the largest layer if those are more
- 8 bytes for each counter of the other layers
- the braid's `size_in_bytes()`, and 4 MB

That holds for any layers and up to four billion keys, as long as no count or upper bound passes 50 million. **If they may, allow four times as much,** which holds whatever was counted. An upper bound can be as high as the total if a braid is crowded or has overflowed. The extra is for each number in the decoder that passes 2^31, which is also several times slower, so a few very busy keys cost little.

For a braid from `sized_for`, the rule comes to at most about 50 bytes for each key that it was sized for, and the 4 MB. These are for two million keys, with counts of about 50,000.

| Layers, as counters × bits | The rule | Measured |
|-|-:|-:|
| From `sized_for` | 98 MB | 52 MB |
| 2,600,000 × 8 and 3,300,000 × 32 | 146 MB | 96 MB |
| 2,600,000 × 8, 3,300,000 × 8 and 4,200,000 × 16 | 200 MB | 115 MB |

A settled `Decoding` keeps about 23 bytes a key, or 47 for one whose bounds were ever past 2^31. The list from `all_bounds()` takes another 16.

### The saved form
This is version 1, which later releases must still read. Numbers are unsigned and little-endian.

| Bytes | What |
|-:|-|
| 8 | The mark, which is `CNTBRAID` in ASCII |
| 4 | The version, which is 1 |
| 8 | The seed |
| 8 | The total, which is at most 2^63 - 1 |
| 1 | The number of layers, from 1 to 8 |
| | Then for each layer, bottom first: |
| 4 | Its number of counters, n, which is a multiple of three and isn't 0 |
| 1 | The bits in each, b, from 3 to 56 |
| n × b / 8, rounded up | The counters, end to end, from the lowest bit of the first byte up. Any bits after the last are 0 |
| | And at the end: |
| 8 | The CRC-64 of all the bytes before it, as xz computes it |

With h = 2^(b - 1), a counter that was given s in all has carried max(s / h - 1, 0) times, rounded down, and reads s less h for each carry. So a layer's readings, plus h for each of its carries, add up to three times its total, and those carries are the total of the layer above. The top layer's are an overflow.

A layer's seed is mix(p + 0x9e3779b97f4a7c15), where mix is SplitMix64's finalizer and p is the seed of the layer below, or the braid's for the bottom one. A key's hash is mix(key xor the layer's seed). Its counter in third i of the layer is i × n/3 plus the high 64 bits of x × n/3, where x is the hash times 1, 0xd6e8feb86659fd93 or 0xa0761d6478bd642f for i = 0, 1 or 2. That product and the sum for a seed wrap at 64 bits. A carry's key is the position of the counter that made it.
