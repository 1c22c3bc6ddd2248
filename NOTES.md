# Notes

## Open questions
- **Which walks have to be five times as fast as with a hash map?** Walks of the whole map, since those match the ticket's 38 ns a key against 1. Walks of 100 timestamps are a little over four times as fast.

## Rules that always hold
The first six are for the set and for the map.
1. Every neighbor that I'm given is the one that a sorted list would give, including at zero and the largest integer.
2. A key that I insert stays until I remove it, and removing it affects no other key.
3. A range walk gives me each stored key in the range once, in order, and nothing else.
4. No block is over its size limit, and none is under it unless it's the only one.
5. The table holds just the prefixes that today's representatives use. A removed one leaves none behind.
6. Memory follows the number of keys that I have now, however they're scattered and however many I once had.
7. A map's key always comes with the value that I last gave it, however its neighbors come and go.
8. A map has just the keys, and gives just the neighbors and walks, that a set would after the same changes.
9. A map keeps no value that I removed or replaced.

## Other rules
The owner has settled these, for the set and for the map.
- **Keys are unsigned.** A key is a `u64`.
- **Neighbors are both strict and inclusive.** `floor` and `ceiling` may return the query, and `predecessor` and `successor` never do.
- **Prefixes grow a digit at a time,** and stop where the rest of the representative is zero.
- **A search begins at the likeliest length,** and stops as soon as it has the block.
- **A representative needn't be stored.** It's removed when its block merges or is rebalanced, and not when that key is deleted.
- **There's no fixed ceiling on bytes a key,** but the set's measured figures in README.md mustn't rise.
- **With ten million 64-bit values, the map has to beat a set with a hash map beside it.** For timestamps, addresses and scattered keys, it peaks at less memory, gives a neighbor with its value faster, and walks at least five times as fast.
