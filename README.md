# yfast
A sorted set of `u64` keys, for Stet programs. It finds the nearest stored key on either side of a query, such as the timestamp or address that comes just before a missing one. It's a y-fast trie, so it finds a key's block by looking up at most five of its prefixes in a hash table, however many keys there are. It usually needs just one.

Add it to your project with `stet add PATH_TO_THIS_FOLDER local/yfast`, and then write:

```stet
import local/yfast { PredecessorSet }

fn main() {
  var set = PredecessorSet.of([100, 200, 300])
  set.insert(250)
  set.remove(200)

  if set.floor(249) is some(key) { Console.print("{key}") }    // 100
  if set.ceiling(249) is some(key) { Console.print("{key}") }  // 250
  for key in set.range(250, 300) { Console.print("{key}") }    // 250, and then 300
}
```

| Call | What it does |
|-|-|
| `PredecessorSet.new()`, `PredecessorSet.of(keys)` | Makes a set. The keys may be in any order, and may repeat. A long list loads much faster this way than key by key. |
| `insert(key)`, `remove(key)` | Changes the set, and returns false if there was nothing to do. |
| `has(key)`, `size`, `is_empty()` | Says what's stored. |
| `floor(query)`, `ceiling(query)` | Returns the nearest key that's at most, or at least, the query. |
| `predecessor(query)`, `successor(query)` | Returns the nearest key that's less than, or greater than, the query. |
| `first()`, `last()` | Returns the smallest or the largest key. |
| `range(low, high)`, `range_descending(low, high)` | Iterates over the keys from `low` to `high`, including both. Either may be left out. There are none if `low > high`. |

A call that looks for a key returns none if there isn't one. If strangers choose your keys, pass a random `seed` to `new` or `of`, which makes it harder to pick ones that collide in the hash table. The hash isn't cryptographic, but a collision only costs time.

demo/main.stet traces addresses to the functions that they fall in. Build it with `stet build demo/main.stet -o tmp/demo`, and run `tmp/demo`.

## How it works
- **Blocks** (src/block.stet) take 256 bytes, and are searched and changed with vector instructions. A wide one holds 7 to 28 sorted keys. A narrow one holds 7 to 57 that share their top 32 bits. Only a set's sole block may have fewer. A full block splits, and one that gets too small merges with a neighbor or shares its keys (packing.stet).
- **A block also has a copy of the nearest key on each side,** if it can hold that key, so most queries read just one block.
- **A block's representative** is the lowest key that it may hold. A split picks the one that ends in the most zero bits, of those that leave enough keys on each side.
- **The trie** (src/trie.stet) files each representative's prefixes in a flat hash table (src/prefix_table.stet). They stop where only zeros remain. A binary search over their lengths finds a query's longest filed prefix, and the digit after it picks the block.
- **The search begins at the length that suits the keys** (src/layout.stet). That length's digit has up to 12 bits, and the others' have up to four. The trie reviews the choice as the set changes, and files its prefixes again if another is clearly better. So an occasional insertion or removal takes time in proportion to the number of blocks, as one that resizes a hash table does.

## Speed and memory
These are nanoseconds on one core of an AMD EPYC server with AVX-512. Each is the best of three runs, and those for ten million keys vary by a fifth or so. A walk visits 100 keys, and a replacement is a removal, a query and an insertion.

| Keys | | `insert` | `of`, per key | Query | Walk | Replacement | `remove` |
|-|-|-:|-:|-:|-:|-:|-:|
| 100,000 | Timestamps, nearly in order | 12 | 5 | 6 | 140 | 24 | 13 |
| | Addresses, in four regions | 16 | 7 | 7 | 140 | 29 | 20 |
| | Scattered at random | 21 | 8 | 8 | 170 | 40 | 26 |
| 10,000,000 | Timestamps, nearly in order | 11 | 5 | 50 | 430 | 25 | 13 |
| | Addresses, in four regions | 52 | 10 | 43 | 450 | 150 | 71 |
| | Scattered at random | 68 | 11 | 56 | 490 | 195 | 98 |

With ten million of these timestamps or scattered keys, a query took about 800 ns in a SortedSet, and 140 to 180 ns in a sorted list. SortedSet is faster at inserting in order, and at walking a whole set.

- **Keys whose density varies widely,** such as short runs that are far apart, often need the whole binary search. Their queries were up to eight times as slow as those above.
- **With only AVX2,** queries of scattered keys took half as long again, and their changes about twice as long. The other two shapes lost less.

bench/life_cycle.stet prints the table, and bench/main.stet makes the comparisons for the number of keys that you give it. Build them like the demo.

A block files at most 16 prefixes, so memory is proportional to the number of keys. Ten million timestamps or addresses took 8 or 9 bytes a key, and scattered keys 15 or 16. The most that was measured is 47, for runs of 30. Memory goes back to the allocator as keys are removed, and the copying for that briefly takes about a quarter more. `of` briefly copies the list, or about a quarter of one that's longer than a million or so.

## What's proved and what's tested
These are proved:
- The vector search finds the nearest of a block's stored values, going up or down from a target.
- Inserting a value into a block's sorted array, or removing one, keeps it sorted and only shifts the others. An insertion drops the array's last place, and checking that it's free is only tested.
- When a block splits, its new representative leaves at least the smallest allowed number of keys on each side, if they're sorted. Where `of` cuts a long list is only tested.
- Different prefixes never have the same code in the hash table.

The rest is only tested:
- A block turns keys into stored values and back, counts the keys below a target, and tells whether a key is there to remove.
- Neighbors, membership and range walks match a sorted list's, including at zero, the largest integer and the edges of blocks. The tests use generated mixes of changes on nine shapes of keys, and one set of three million.
- Blocks stay sorted and within their size limits through splits and merges, and their copies of their neighbors' keys stay right.
- The table has exactly the prefixes of the current representatives, and finds the right block, wherever its search begins.
- Memory follows the number of keys as a set grows and shrinks. The test works it out from the sizes of the set's lists, and the figures above were measured by hand.

The indexes and sums that aren't proved safe are checked at run time. A set panics at about 2^31 blocks of one kind, which would take 512 GB.
