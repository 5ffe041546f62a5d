# Reviews

## 2027-01-09, of commit 28937b6
Two bugs, both in how long `ceiling` takes. I found no wrong answer, lost event or panic. The times are from an optimized build on a shared machine, and vary by up to half.

### Bugs
**1. Checking a quota after each packet takes twelve minutes, where two seconds would do.**
- Input: `Braid.sized_for(2_000_000, 100_000_000, seed: 7)`. For each of 100 million packets, pick a random key below 2,000,000, and call `add(key)` and then `ceiling(key)`. A million packets are enough to see it.
- Right answer: a few seconds. This is the ticket's own use, with its case 5 at its two million flows. README.md says that nearly all of a question's time goes to counting the backlog, and here that has one event. The same loop takes 2.0 s if the braid is first given `add(2_000_000, 160_000_000)`, so a fuller braid of the same size can do it.
- What it did: 711 s, against 0.7 s for the counting alone. A million packets took 5.5 to 8.3 s, against 0.02 to 0.04 s in the fuller braid. So a question after one `add` costs 6 to 8 µs, and README.md's only figure for a nearly empty backlog is under 0.5 µs.

**2. With layers of your own, a thousand questions can take many times as long as a decoding.**
- Input: `Braid.new` with seed 7, and layers of 2,600,000 counters of 8 bits and 3,300,000 of 32 bits. Meter bytes for two million flows as bench/asking does: 100,000 packets of 40 to 1,500 bytes, and then one `ceiling`, a thousand times. Then decode once.
- Right answer: the questions take less time than the decoding. The ticket asks for that "for two million flows", "even with counting between the questions", and doesn't limit it to `sized_for`. These layers suit the traffic, since nothing overflows and every count decodes exactly.
- What it did: with bench/asking's skewed packets, asking took 0.9 to 1.2 s and decoding 0.4 to 0.5 s. With its 8,192 busy flows, they took 1.6 to 1.7 s and 0.4 s. The worst that I saw was 5.8 s against 0.09 s. That had layers of 2,600,000 × 8, 600,000 × 4, 600,000 × 4 and 800,000 × 32 bits, and amounts from 1 to 1,500 for only 8,192 of the listed flows. Braids from `sized_for` met the ticket, apart from one tie (58 ms against 57).

### Known gaps, for the owner to decide
README.md or NOTES.md names each of these, and each could hurt a user.
- **A crowded braid gives wrong exact counts if one key is missing from the list.** I counted 1 + k mod 50 for keys 0 to 2,000 in `sized_for(1000, 1_000_000)`, and listed all but key 0. Of 1,000 seeds, `decode` succeeded for 653, and for 440 it called a wrong count exact. With keys 0 to 1,000, every seed was refused.
- **A few keys too many lose much of the answer.** A braid sized for 500,000 keys was exact with 2% more. With 3% more, 221,218 counts were intervals. README.md warns of this at 5%.
- **One busy key can stop every quota check.** Once it overflows the braid, `ceiling` fails for all keys, though the ticket says "at any moment". `ceiling_despite_overflow` answers, but it can then put a light key far over its quota. With seed 7 and one layer of 300 counters of 8 bits, count 5 for key 1 and 130 for key 2, whose ceiling is then 130. After 1,000,000 for key 3, it's 1,000,066. The ticket asks for the least that a key's counters were given.
- **70 forged bytes can hang a program.** They loaded, and `decode_despite_overflow([1], max_rounds: 0)` was still running when I stopped it after 30 s. The layers were 3 counters of 3 bits that read 4, 4 and 1, and 3 of 56 bits that read s, s + 1 and s - 1, for s = 3 × 2^50. The total was 2^52 + 2^57 + 3.

### What I tried
All of it was from another project, which added this one with `stet add`.
- README.md's three examples print what it shows.
- I wrote a model in Python from README.md's saved form, and compared 9,700 random runs of adding, asking, merging (into itself too), saving, loading and decoding. They had 1 to 8 layers of 3 to 56 bits, keys and seeds of 0 and 2^64 - 1, and totals up to the limit. The bytes, totals, overflows and refusals were the model's, every count was within its bounds, and all 398,000 ceilings kept README.md's rules.
- I filled braids from `sized_for` with equal, skewed, random and mostly zero counts, for 10 to two million keys and totals up to 10^18. At worst 6 seeds in 4,000 left intervals, and then only two. A missing key went unnoticed for at most 1 seed in 4,000. Where ten keys had 100 times the others' count, no other key's ceiling was over a tenth of theirs.
- I gave braids up to twice their keys and 16 times their total. The bounds stayed true, and each decoding of up to a million keys settled within 0.2 s.
- The panic for 0 or 9 layers doesn't show the seed.
