# Notes

## Rules that must always hold
1. If I list every key that I counted, the list is never refused as incomplete, and each key's true count is within its bounds, however small the braid is.
2. Decoding further never widens a key's bounds, and once a decoding is settled, no further round would narrow them.
3. A count is called exact only when its bounds meet.
4. If the top layer overflows, I'm told, and I can't get counts out without knowing it. That goes for every event that was accepted, even one that hasn't reached the counters yet, and saving, loading or merging never hides it.
5. A call that's refused counts nothing.
6. A braid from `sized_for` doesn't overflow within its total.
7. A key's ceiling is never below its true count, and never above the braid's total.
8. Every answer, ceilings included, and every saved byte depends only on the seed, the layers and each key's total. So it makes no difference how I split my events among braids and then save, load and merge them, which events are still in the backlog, or which ceilings I asked for before.
9. A name has the same key in every braid with the same seed.
10. Knowing how the package works, but not my seed, doesn't help anyone to give two names one key.
11. No failure's message shows a seed or a key.
12. Damaged bytes are refused, and no bytes crash my program. Bytes that someone forged with care may load, and a braid that came from them is owed no true counts and no quick decoding.
13. Later releases still read version 1 of the saved form. So its layout is fixed, and so are a name's key and a key's counters.
14. The limits that README.md gives for time, memory and spare keys are true. However often I ask for ceilings, counting and asking take at most about three times as long as in a braid that's too full to have a backlog. In a braid from `sized_for` for two million flows, a thousand questions take less time than one decoding.

## Other rules
- Decoding leaves the braid as it was, and later counting doesn't change a decoding that has begun.
- `max_rounds` counts rounds of the bottom layer. The layers above are always decoded in full first.
- Reaching `max_rounds` isn't a failure: the bounds are true, and `is_settled()` is false.
- A round tightens the keys in the list's order, so the bounds after a given number of rounds depend on that order.
- A layer's number of counters is rounded up to a multiple of three, and is at most 2^32 - 1. `sized_for` takes at most three billion keys.
- An amount may be 0, and is never negative.
- Loading looks at the mark, then the version, and then the check, since a later version may have another check. So damage to the mark is reported as not a saved braid, and damage to the version as an unknown version. Bytes that end inside the mark aren't a saved braid, and any longer cut is damage.
- Bytes with a right check are still refused as damaged if no braid could have their sizes, or if their counters don't add up to their total.
- Merging a braid twice, or into itself, counts its events twice.
