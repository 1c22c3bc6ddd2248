# yfast
A sorted set of `u64` keys, for Stet programs. It finds the nearest stored key on either side of a query, such as the timestamp or address that comes just before a missing one. It's a y-fast trie, so it finds a key's block by looking up at most five of its prefixes in a hash table, however many keys there are. It usually needs just one.

Add it to your project with `stet add PATH_TO_THIS_FOLDER local/yfast`, and then write:

```stet
import local/yfast { PredecessorSet }

fn main() {
  var set = PredecessorSet.of([100, 200, 300])
  set.insert(250)
  set.remove(200)

  if set.floor(249) is some(key) { Console.print("{key}") }    // 100
  if set.ceiling(249) is some(key) { Console.print("{key}") }  // 250
  for key in set.range(250, 300) { Console.print("{key}") }    // 250, and then 300
}
```

| Call | What it does |
|-|-|
| `PredecessorSet.new()`, `PredecessorSet.of(keys)` | Makes a set. The keys may be in any order, and may repeat. A long list usually loads much faster this way than key by key. |
| `insert(key)`, `remove(key)` | Changes the set, and returns false if there was nothing to do. |
| `has(key)`, `size`, `is_empty()` | Says what's stored. |
| `floor(query)`, `ceiling(query)` | Returns the nearest key that's at most, or at least, the query. |
| `predecessor(query)`, `successor(query)` | Returns the nearest key that's less than, or greater than, the query. |
| `first()`, `last()` | Returns the smallest or the largest key. |
| `range(low, high)`, `range_descending(low, high)` | Iterates over the keys from `low` to `high`, including both. Either may be left out. There are none if `low > high`. |

A call that looks for a key returns none if there isn't one. If strangers choose your keys, pass a random `seed` to `new` or `of`, which makes it harder to pick ones that collide in the hash table. The hash isn't cryptographic, but a collision only costs time.

demo/main.stet traces addresses to the functions that they fall in. Build it with `stet build demo/main.stet -o tmp/demo`, and run `tmp/demo`.

## How it works
- **Blocks** (src/block.stet) take 256 bytes, and are searched and changed with vector instructions. A wide one holds 7 to 28 sorted keys. A narrow one holds 7 to 57 that share their top 32 bits. Only a set's sole block may have fewer. A full block splits, and one that gets too small merges with a neighbor or shares its keys (packing.stet).
- **A block also has a copy of the nearest key on each side,** if it can hold that key, so most queries read just one block (fences.stet).
- **A block's representative** is the lowest key that it may hold. A split picks the one that ends in the most zero bits, of those that leave enough keys on each side.
- **The trie** (src/trie.stet) files each representative's prefixes in a flat hash table (src/prefix_table.stet). They stop where only zeros remain. A binary search over their lengths finds a query's longest filed prefix, and the digit after it picks the block.
- **The search begins at the length that suits the keys** (src/layout.stet). That length's digit has up to 12 bits, and the others' have up to four. The trie reviews the choice as the set changes, and files its prefixes again if another is clearly better. So an occasional insertion or removal takes time in proportion to the number of blocks, as one that resizes or rehashes the table does.

## Speed and memory
These are nanoseconds on one core of an AMD EPYC server with AVX-512. Each is the best of three runs, and those for ten million keys vary by a fifth or so. A walk visits 100 keys, and a replacement is a removal, a query and an insertion.

| Keys | | `insert` | `of`, per key | Query | Walk | Replacement | `remove` |
|-|-|-:|-:|-:|-:|-:|-:|
| 100,000 | Timestamps, nearly in order | 12 | 5 | 6 | 140 | 24 | 13 |
| | Addresses, in four regions | 16 | 7 | 7 | 140 | 29 | 20 |
| | Scattered at random | 21 | 8 | 8 | 170 | 40 | 26 |
| 10,000,000 | Timestamps, nearly in order | 11 | 5 | 50 | 430 | 25 | 13 |
| | Addresses, in four regions | 52 | 10 | 43 | 450 | 150 | 71 |
| | Scattered at random | 68 | 11 | 56 | 490 | 195 | 98 |

With ten million of these timestamps or scattered keys, a query took about 800 ns in a SortedSet, and 140 to 180 ns in a sorted list. SortedSet is faster at inserting in order, and at walking a whole set.

- **Keys whose density varies widely,** such as short runs that are far apart, often need the whole binary search. Their queries were up to eight times as slow as those above.
- **With only AVX2,** queries of scattered keys took half as long again, and their changes about twice as long. The other two shapes lost less.

bench/life_cycle.stet prints the table, and bench/main.stet makes the comparisons for the number of keys that you give it. Build them like the demo.

A block files at most 16 prefixes, so memory is proportional to the number of keys. Ten million timestamps or addresses took 8 or 9 bytes a key, and scattered keys 15 or 16. The most that was measured as a set grew is about 120, counting its lists' spare room, for runs of 30 that are far apart and are inserted in order. Memory goes back to the allocator as keys are removed, but only once a list is mostly empty. So a shrinking set of a common shape has held about 170 bytes a key, and one of those runs about 570. The copying for that briefly takes about a quarter more.

`of` briefly copies the list. One that's longer than a million or so is usually copied a quarter at a time, but a key's repeats are all copied at once. `of` plans from a sample, so a list that takes its keys from several sources in turn may need a larger copy, or load no faster than key by key.

## What's proved and what's tested
These are proved for every set, whatever calls made it:
- **Neighbors.** `floor`, `ceiling`, `predecessor`, `successor`, `first` and `last` return the nearest stored key, or none just when there isn't one. That includes zero and the largest integer. `has`, `size` and `is_empty` agree with the stored keys.
- **Changes.** A new set is empty, and `of` stores just the list's keys. `insert` and `remove` add or remove just that key, and return whether they did.
- **Walks.** A range gives each stored key in it once, in order, and nothing else.
- **Blocks.** A narrow one has at most 57 keys and a wide one 28, and each has at least 7 unless it's the only one. Its copy of a neighbor's key is never wrong.
- **Prefixes.** The table has the empty prefix, and each representative's prefixes at the trie's lengths, up to where only zeros remain. It has no others.
- **Probes.** Finding a key's block looks up at most five different prefixes. A `floor` or a `ceiling` that its first probe doesn't answer finds at most two blocks. The table is at most a third full.
- **Every call ends,** and every index and sum is in range, except for the counters below.

The claims are on the methods in yfast.stet and walks.stet, in proofs/rules.stet, and on `Trie.find`. They rest on the claims of Stet's own libraries, such as its sort. They're about the source, so the machine's vector code is only tested, by test/large_set.stet on a set of three million.

These are only tested:
- **Memory follows the number of keys,** as a set grows and shrinks. The test measures the room that its lists really hold, on nine shapes of 4,000 keys, and on short runs of up to 46,000. The figures for ten million were measured by hand.
- **Reviews of the trie are neither too late nor too frequent.** The tests limit the bytes that are allocated as keys come and go, and as a large set's keys change their spacing.
- **One probe usually finds the block.** That's at least 95% of the time for six evenly spread shapes of keys, whether they're inserted or loaded, and after the keys that the trie suited are removed. That test uses the default seed. About three seeds in a thousand did worse on 300,000 keys, and the worst gave 72%.
- **A lookup reads few slots.** Nothing proved limits how many prefixes collide. The table changes its hash function when more than 48 slots in a row are used, and the test finds no longer run for 10,000 pairs of a seed and a spacing. Prefixes that collide under one `seed` are spread out under another.
- **A block has its copy of a neighbor's key whenever it can hold it.** A missing one would only cost time.

Generated mixes of changes are also compared with a sorted list.

These are checked at run time:
- A set panics at about 2^31 blocks of one kind, which would take 512 GB.
- A few counters that go up or down by one are checked for overflow, which would take at least 2^56 steps.
- Two recursive functions, which search and split blocks, check that the stack has room.

`stet add` reports those as 1 panic and 9 unproved guards. It also reports 4 loops that may not end, since it doesn't use the claims that prove they do.

A program that imports this package proves the package's indexes and sums again in its own `stet prove` or release, which takes about a minute the first time. Run slow/importer.sh after you change a proof, to check that this still passes.
