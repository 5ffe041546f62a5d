# Reviews

## 2027-01-09, of commit 28937b6
Two bugs, both in how long `ceiling` takes. I found no wrong answer, lost event or panic. The times are from an optimized build on a shared machine, and vary by up to half.

### Bugs
**1. Checking a quota after each packet takes twelve minutes, where two seconds would do.**
- Input: `Braid.sized_for(2_000_000, 100_000_000, seed: 7)`. For each of 100 million packets, pick a random key below 2,000,000, and call `add(key)` and then `ceiling(key)`. A million packets are enough to see it.
- Right answer: a few seconds. This is the ticket's own use, with its case 5 at its two million flows. README.md says that nearly all of a question's time goes to counting the backlog, and here that has one event. The same loop takes 2.0 s if the braid is first given `add(2_000_000, 160_000_000)`, so a fuller braid of the same size can do it.
- What it did: 711 s, against 0.7 s for the counting alone. A million packets took 5.5 to 8.3 s, against 0.02 to 0.04 s in the fuller braid. So a question after one `add` costs 6 to 8 µs, and README.md's only figure for a nearly empty backlog is under 0.5 µs.

**2. With layers of your own, a thousand questions can take many times as long as a decoding.**
- Input: `Braid.new` with seed 7, and layers of 2,600,000 counters of 8 bits and 3,300,000 of 32 bits. Meter bytes for two million flows as bench/asking does: 100,000 packets of 40 to 1,500 bytes, and then one `ceiling`, a thousand times. Then decode once.
- Right answer: the questions take less time than the decoding. The ticket asks for that "for two million flows", "even with counting between the questions", and doesn't limit it to `sized_for`. These layers suit the traffic, since nothing overflows and every count decodes exactly.
- What it did: with bench/asking's skewed packets, asking took 0.9 to 1.2 s and decoding 0.4 to 0.5 s. With its 8,192 busy flows, they took 1.6 to 1.7 s and 0.4 s. The worst that I saw was 5.8 s against 0.09 s. That had layers of 2,600,000 × 8, 600,000 × 4, 600,000 × 4 and 800,000 × 32 bits, and amounts from 1 to 1,500 for only 8,192 of the listed flows. Braids from `sized_for` met the ticket, apart from one tie (58 ms against 57).

### Known gaps, for the owner to decide
README.md or NOTES.md names each of these, and each could hurt a user.
- **A crowded braid gives wrong exact counts if one key is missing from the list.** I counted 1 + k mod 50 for keys 0 to 2,000 in `sized_for(1000, 1_000_000)`, and listed all but key 0. Of 1,000 seeds, `decode` succeeded for 653, and for 440 it called a wrong count exact. With keys 0 to 1,000, every seed was refused.
- **A few keys too many lose much of the answer.** A braid sized for 500,000 keys was exact with 2% more. With 3% more, 221,218 counts were intervals. README.md warns of this at 5%.
- **One busy key can stop every quota check.** Once it overflows the braid, `ceiling` fails for all keys, though the ticket says "at any moment". `ceiling_despite_overflow` answers, but it can then put a light key far over its quota. With seed 7 and one layer of 300 counters of 8 bits, count 5 for key 1 and 130 for key 2, whose ceiling is then 130. After 1,000,000 for key 3, it's 1,000,066. The ticket asks for the least that a key's counters were given.
- **70 forged bytes can hang a program.** They loaded, and `decode_despite_overflow([1], max_rounds: 0)` was still running when I stopped it after 30 s. The layers were 3 counters of 3 bits that read 4, 4 and 1, and 3 of 56 bits that read s, s + 1 and s - 1, for s = 3 × 2^50. The total was 2^52 + 2^57 + 3.

### What I tried
All of it was from another project, which added this one with `stet add`.
- README.md's three examples print what it shows.
- I wrote a model in Python from README.md's saved form, and compared 9,700 random runs of adding, asking, merging (into itself too), saving, loading and decoding. They had 1 to 8 layers of 3 to 56 bits, keys and seeds of 0 and 2^64 - 1, and totals up to the limit. The bytes, totals, overflows and refusals were the model's, every count was within its bounds, and all 398,000 ceilings kept README.md's rules.
- I filled braids from `sized_for` with equal, skewed, random and mostly zero counts, for 10 to two million keys and totals up to 10^18. At worst 6 seeds in 4,000 left intervals, and then only two. A missing key went unnoticed for at most 1 seed in 4,000. Where ten keys had 100 times the others' count, no other key's ceiling was over a tenth of theirs.
- I gave braids up to twice their keys and 16 times their total. The bounds stayed true, and each decoding of up to a million keys settled within 0.2 s.
- The panic for 0 or 9 layers doesn't show the seed.

## 2027-01-09, of commit 6871a63
A second look, at what the review above left out. I found one small bug, in the memory that decoding takes, and no wrong answer, lost event or panic. The code hasn't changed since that review, so its two bugs are still open.

### Bugs
**1. With layers of your own, decoding can take twice the memory that README.md says.**
- Input: `Braid.new` with seed 7, and layers of 2,600,000 × 8, 3,300,000 × 8 and 4,200,000 × 16 bits. Count 1,000 + k mod 100,000 for each key k below 2,000,000, and decode them all. Nothing overflows, every count is exact, and no sum is near 2^31.
- Right answer: about 60 MB. README.md says that "decoding takes about 30 bytes a key while it runs", and its only exception is for numbers past 2^31. Someone who sets a memory limit by that would run out.
- What it did: the process's peak rose by 128 MB, which is 64 bytes a key. With ten times the keys and counters, it rose by 1.27 GB. Two layers, of 2,600,000 × 8 and 3,300,000 × 32 bits, took 54 bytes a key. The same counts in a braid from `sized_for` took 25.

### Known gaps, for the owner to decide
README.md names each of these, and each could hurt a user.
- **In a full braid, a quota check flags many keys that are well within their quota.** I counted 50 for each of keys 0 to 1,999,999 in `sized_for(2_000_000, 100_000_000, seed: 7)`, which is just what it was sized for. A third of them (660,113) had a ceiling over 100, and the highest was 400. Of the next two million keys, which were never counted, 75% had a ceiling above 0, and 8% over 100. These follow the ticket's rules. But README.md only says that it "may" happen, and its example checks a quota of 100.
- **Merging a few parts too many loses most counts, and nothing says so until you decode.** Each part was `sized_for(100_000, 10_000_000, seed: 7)`, and part p, from 0, had 1 + (k + p) mod 199 for each key k below 100,000. The sum of four parts decoded exactly. With five, 59,472 counts were intervals. With 24, 95,478 were, and key 0's count of 300 was "0 to 141159". Every `merge` succeeded, and `has_overflowed()` was still false after 100 parts.
- **With very few rounds, a missing key can go unnoticed even in a braid with enough counters.** I counted 1 + k mod 50 for keys 0 to 999 in `sized_for(1000, 1_000_000)`, and listed all but key 0. Of 1,000 seeds, `decode` succeeded for 136 with `max_rounds: 0`. With 1, it succeeded for two, and one of those called a wrong count exact. With 2 to 5, or 10, every seed was refused.
- **A failure prints a key that README.md says to keep private.** If `/home` is listed twice, the message is "the key … is listed twice", with its number from `key_of`. A `main` that doesn't catch that logs it. It isn't the seed, but a guess at the seed can be checked with it.

### What I tried
All of it was from other projects that added this one with `stet add`, or from clones of it.
- **Other builds.** 300 random runs of naming, adding, asking, saving, loading, merging and decoding gave the same bytes, bounds and ceilings in five ways: optimized, `--dev`, under valgrind (which has no AVX-512), as JavaScript and as Wasm. README.md's merging example also passes `stet release`.
- **Several cores.** Four tasks counted into copies of one empty braid, and their sum had one braid's bytes. Four tasks then decoded it at once, and agreed.
- **The largest braid.** `sized_for` with three billion keys took 2.9 and 6.8 GB for two totals. Each counted five million keys, and was saved, loaded and merged, with no ceiling below its count. I didn't decode them, since that needs 30 GB.
- **Keys with a pattern.** I tried eleven kinds, such as high bits only, floats' bits, and keys chosen without the seed to share a bucket of the list's index or a tally of the backlog. Each was as often exact as random keys (all but 1 to 5 of 3,000 seeds), and took at most twice as long.
- **Rounds near the limit of what decodes.** I gave two million keys' braids from 1 to 3 times their keys, with six spreads of counts up to 2^35. The bounds were true, and the slowest took 124 rounds or 9 s.
- **Many busy keys.** With 100 to 100,000 busy keys in a million, the layers from `sized_for` made no more light keys look busy than one wide layer did.
- **An overflow and a missing key together.** All of 1,000 seeds refused the list, whether or not the missing key was the one that overflowed. With a full list, that key's count was the only interval.
- **Speed before and after the ticket.** bench/main.stet and bench/traffic count and decode as fast as at commit 88a58bc.
- **Smaller things.** `key_of` matched a SipHash-2-4 written in Python, for names of 0 to 599 bytes. demo/views refuses a file that's empty, cut short, doubled or has a newline added. The panics for an amount, a shape, a total, or a number of keys or rounds out of range don't show the seed. The search in `sized_for` takes about 2 ms at most.

I didn't try the attacks that need the seed.
