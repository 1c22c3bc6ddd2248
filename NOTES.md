# Notes

## Open questions
SPEC.md leaves these open. Each is decided as follows until the owner says otherwise.
- **Are the integers signed?** No. SPEC.md names zero and the largest integer as the two ends, so a key is a `u64`.
- **Is a stored key its own neighbor?** Callers need both answers. `floor` and `ceiling` may return the query, and `predecessor` and `successor` never do.
- **Is every bit prefix filed?** No. Prefixes grow a digit of several bits at a time, and stop where the rest of the representative is zero. That makes the table far smaller.
- **Must the binary search begin halfway?** No. It begins at the length where most searches end, and stops as soon as it has the block. So it usually tries one length, and never more than five.
- **Is a representative a stored key?** Not always. It's the lowest key that its block may hold, so it's removed when its block merges or is rebalanced, and not when that key is deleted.
- **How much memory may a key take?** Any amount that doesn't rise with the size of the set. Short runs of keys that are far apart take many times what common shapes do (README.md has the figures). Lists that grew in smaller steps and shrank sooner would take less, and copy more.

## Rules that always hold
1. Every neighbor that I'm given is the one that a sorted list would give, including at zero and the largest integer.
2. A key that I insert stays until I remove it, and removing it affects no other key.
3. A range walk gives me each stored key in the range once, in order, and nothing else.
4. No block is over its size limit, and none is under it unless it's the only one.
5. The table holds just the prefixes that today's representatives use. A removed one leaves none behind.
6. Memory follows the number of keys that I have now, however they're scattered and however many I once had.
