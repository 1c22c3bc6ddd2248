# Notes

## Open questions
None.

## Rules that always hold
These are for the set and the map, unless they name one.
1. Every neighbor that I'm given is the one that a sorted list would give, including at zero and the largest integer.
2. A range walk gives me each stored key in the range once, in order, and nothing else.
3. A key stays until I remove or move it, and in a map it always has the value that I last gave it. Storing, removing or moving keys affects no others, and those that I move keep their order, their distances from each other and their values.
4. A refused move changes nothing.
5. A map has just the keys, and gives just the neighbors and walks, that a set would after the same changes.
6. No block is over its size limit, and none is under it unless it's the only one.
7. Nothing that I remove is left behind. The table holds just the prefixes that today's representatives use, and a map keeps no value that I removed or replaced.
8. Memory follows the number of keys that I have now, however they're scattered and however many I once had. A move that only counts, or is refused, needs no more for a million keys than for ten.
9. My program can be released whatever its map's values are, and under `must terminate` or `must only panic explicitly`. That includes a plain loop over any walk, and the plain distance between a query and its neighbor.

## Other rules
The owner has settled these.
- **A representative needn't be stored.** It's removed when its block merges or is rebalanced, and not when that key is deleted.
- **There's no fixed ceiling on bytes a key,** but the set's measured figures in README.md mustn't rise.
- **With ten million 64-bit values, the map has to beat a set with a hash map beside it.** For timestamps, addresses and scattered keys, it peaks at less memory, gives a neighbor with its value faster, and walks the whole map at least five times as fast. Shorter walks needn't gain as much.
