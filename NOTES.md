# Notes

## Open questions
None.

## Rules that always hold
Rules 7 to 9 are for the map, and the rest are for the set too.
1. Every neighbor that I'm given is the one that a sorted list would give, including at zero and the largest integer.
2. A key that I insert stays until I remove or move it, and doing that affects no other key.
3. A range walk gives me each stored key in the range once, in order, and nothing else.
4. No block is over its size limit, and none is under it unless it's the only one.
5. The table holds just the prefixes that today's representatives use. A removed one leaves none behind.
6. Memory follows the number of keys that I have now, however they're scattered and however many I once had.
7. A map's key always comes with the value that I last gave it, wherever I move it and however its neighbors come and go.
8. A map has just the keys, and gives just the neighbors and walks, that a set would after the same changes.
9. A map keeps no value that I removed or replaced.
10. The keys that I move keep their order, their distances from each other and, in a map, their values.
11. A refused move changes nothing.
12. A move that only counts, or is refused, needs no more memory for a million keys than for ten.
13. My program can be released whatever its map's values are, and under `must terminate` or `must only panic explicitly`. That includes a plain loop over any walk, and the plain distance between a query and its neighbor.

## Other rules
The owner has settled these, for the set and for the map.
- **Keys are unsigned.** A key is a `u64`.
- **Neighbors are both strict and inclusive.** `floor` and `ceiling` may return the query, and `predecessor` and `successor` never do.
- **Prefixes grow a digit at a time,** and stop where the rest of the representative is zero.
- **A search begins at the likeliest length,** and stops as soon as it has the block.
- **A representative needn't be stored.** It's removed when its block merges or is rebalanced, and not when that key is deleted.
- **There's no fixed ceiling on bytes a key,** but the set's measured figures in README.md mustn't rise.
- **With ten million 64-bit values, the map has to beat a set with a hash map beside it.** For timestamps, addresses and scattered keys, it peaks at less memory, gives a neighbor with its value faster, and walks the whole map at least five times as fast. Shorter walks needn't gain as much.
- **A move copies no value, and takes about as long as removing and storing the moved keys would,** however wide its range is and however many other keys there are.
- **Only stored keys can make a move pass the largest integer.** An empty end of its range may.
- **A move that would land on a stored key outside its range is refused.** Landing between such keys is fine.
- **A random seed is enough against keys that are chosen to collide.**
- **An occasional change may pause,** and README.md says for how long.
- **A program that says `must not panic` needn't be released.**
