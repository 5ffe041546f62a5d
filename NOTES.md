# Notes

## Open questions
- **Does "later" include another process?** SPEC.md doesn't ask for a saved form, so there's none: a braid is decoded by the program that filled it.
- **What should happen after the top layer overflows?** SPEC.md says only that it's reported. Here counting goes on, decoding is refused, and a call with another name decodes anyway, to bounds that are still true.
- **Does the decoder have to pass bounds in rounds?** SPEC.md says that it repeatedly tightens them, so it does. Solving each key once, when it's the last open one on a counter, would probably be faster on a well-sized braid, but it's another method.
- **How much is owed to an incomplete list?** SPEC.md promises nothing. A braid with twice the keys that it was sized for overlooked a missing key in 98 of 100 tries, and 15 of those had a wrong count that was called exact. Bounds can also creep: with no limit on the rounds, 1,000 keys of ten million each in 1,200 counters took 35 s to refuse, and that grows with the counts. The alternative is for `decode` to fail unless it settles with every count exact, and to leave intervals to a call with another name.

## Rules that must always hold
1. If I list every key that I counted, each key's true count is within its bounds, however small the braid is.
2. Decoding further never widens a key's bounds.
3. A count is called exact only when its bounds meet.
4. If the top layer overflows, I'm told, and I can't get counts out without knowing it. That goes for every event that was accepted, even one that hasn't reached the counters yet.
5. A complete key list is never refused as incomplete.
6. A call that's refused counts nothing.
7. A braid from `sized_for` doesn't overflow within its total.
8. Once a decoding is settled, no further round would narrow it.
9. A name has the same key in every braid with the same seed.
10. Knowing how the package works, but not my seed, doesn't help anyone to give two names one key.

## Other rules
- A key that's listed twice is refused, and not merged, since it may be two names with one hash.
- Decoding leaves the braid as it was, and later counting doesn't change a decoding that has begun.
- `max_rounds` counts rounds of the bottom layer. The layers above are always decoded in full first, with no limit on their rounds. The defense against keys that would stall them is the seed, which is required.
- Reaching `max_rounds` isn't a failure: the bounds are true, and `is_settled()` is false.
- A layer's number of counters is rounded up to a multiple of three, and is at most 2^32 - 1. `sized_for` takes at most three billion keys.
- An amount may be 0, and is never negative.
- A round tightens the keys in the list's order, so the bounds after a given number of rounds depend on that order. The settled ones don't.
