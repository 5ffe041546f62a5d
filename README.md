# braid
Counts events for many keys in a few shared layers of tiny counters, and recovers the totals afterward. SPEC.md describes it.
