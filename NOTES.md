# Notes

## Open questions
None.

## Rules that must always hold
1. If I list every key that I counted, each key's true count is within its bounds, however small the braid is.
2. Decoding further never widens a key's bounds.
3. A count is called exact only when its bounds meet.
4. If the top layer overflows, I'm told, and I can't get counts out without knowing it. That goes for every event that was accepted, even one that hasn't reached the counters yet.
5. A complete key list is never refused as incomplete.
6. A call that's refused counts nothing.
7. A braid from `sized_for` doesn't overflow within its total.
8. Once a decoding is settled, no further round would narrow it.
9. A name has the same key in every braid with the same seed.
10. Knowing how the package works, but not my seed, doesn't help anyone to give two names one key.

## Other rules
- A key that's listed twice is refused, and not merged, since it may be two names with one hash.
- Decoding leaves the braid as it was, and later counting doesn't change a decoding that has begun.
- `max_rounds` counts rounds of the bottom layer. The layers above are always decoded in full first, with no limit on their rounds. The defense against keys that would stall them is the seed, which is required.
- Reaching `max_rounds` isn't a failure: the bounds are true, and `is_settled()` is false.
- A layer's number of counters is rounded up to a multiple of three, and is at most 2^32 - 1. `sized_for` takes at most three billion keys.
- An amount may be 0, and is never negative.
- A round tightens the keys in the list's order, so the bounds after a given number of rounds depend on that order. The settled ones don't.
- The decoder passes bounds in rounds, and not by another method that might be faster.
- An incomplete list is owed nothing more than README.md says. `decode` returns intervals, and doesn't fail because some counts aren't exact.
- "Later" includes another process, but there's no saved form until the owner asks for one. Until then, a braid is decoded by the program that filled it.
