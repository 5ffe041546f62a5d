# Notes

## Open questions
- May the rule for decoding's memory have a second figure for large counts? It was to come from the keys and the layers alone, and be at most twice what counts of about 50,000 take. But in the same layers, counts past 2^31 take over three times as much as those. So README.md's rule holds while no count or bound passes 50 million, and four times the rule always holds.

## Rules that must always hold
1. If I list every key that I counted, each key's true count is within its bounds, however small the braid is.
2. Decoding further never widens a key's bounds.
3. A count is called exact only when its bounds meet.
4. If the top layer overflows, I'm told, and I can't get counts out without knowing it. That goes for every event that was accepted, even one that hasn't reached the counters yet.
5. A complete key list is never refused as incomplete.
6. A call that's refused counts nothing.
7. A braid from `sized_for` doesn't overflow within its total.
8. Once a decoding is settled, no further round would narrow it.
9. A name has the same key in every braid with the same seed.
10. Knowing how the package works, but not my seed, doesn't help anyone to give two names one key.
11. However I split my events among braids, and then save, load and merge them, every answer is that of one braid that counted them all.
12. Damaged bytes are refused, and no bytes crash my program.
13. Saving, loading or merging never hides an overflow.
14. The saved bytes depend only on the seed, the layers and each key's total.
15. Later releases still read version 1 of the saved form. So its layout is fixed, and so are a name's key and a key's counters.
16. No failure's message shows a seed or a key.
17. A key's ceiling is never below its true count, and never above the braid's total.
18. Asking for a ceiling changes no other answer, and no saved bytes.
19. However often I ask, counting and asking take at most about three times as long as in a braid that's too full to have a backlog.
20. In a braid from `sized_for` for two million flows, a thousand questions take less time than one decoding.
21. The limits that README.md gives for time, memory and spare keys are true.

Bytes that someone forged with care may load. A braid that came from them is owed no true counts and no quick decoding.

## Other rules
- A key that's listed twice is refused, and not merged, since it may be two names with one hash.
- Decoding leaves the braid as it was, and later counting doesn't change a decoding that has begun.
- `max_rounds` counts rounds of the bottom layer. The layers above are always decoded in full first, with no limit on their rounds. The defense against keys that would stall them is the seed, which is required.
- Reaching `max_rounds` isn't a failure: the bounds are true, and `is_settled()` is false.
- A layer's number of counters is rounded up to a multiple of three, and is at most 2^32 - 1. `sized_for` takes at most three billion keys.
- An amount may be 0, and is never negative.
- A round tightens the keys in the list's order, so the bounds after a given number of rounds depend on that order. The settled ones don't.
- The decoder passes bounds in rounds, and not by another method that might be faster.
- An incomplete list is owed nothing more than README.md says. `decode` returns intervals, and doesn't fail because some counts aren't exact.
- Loading looks at the mark, then the version, and then the check, since a later version may have another check. So damage to the mark is reported as not a saved braid, and damage to the version as an unknown version. Bytes that end inside the mark aren't a saved braid, and any longer cut is damage.
- Bytes with a right check are still refused as damaged if no braid could have their sizes, or if their counters don't add up to their total.
- If forged layers contradict each other, decoding fails with `:missing_keys`, whatever the list.
- Merging a braid twice, or into itself, counts its events twice.
- A ceiling is an answer like any other, so rule 11 covers it. It doesn't depend on which events are still in the backlog, or on what was asked before.
