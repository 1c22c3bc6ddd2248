# yfast
A sorted set of `u64` keys, for Stet programs. It finds the nearest stored key on either side of a query, such as the timestamp or address that comes just before a missing one. It's a y-fast trie, so a lookup takes at most four hash probes and a search of one small block, however many keys there are.

Add it to your project with `stet add PATH_TO_THIS_FOLDER local/yfast`, and then write:

```stet
import local/yfast { PredecessorSet }

fn main() {
  var set = PredecessorSet.of([100, 200, 300])
  set.insert(250)
  set.remove(200)

  if set.floor(249) is some(key) { Console.print("{key}") }    // 100
  if set.ceiling(249) is some(key) { Console.print("{key}") }  // 250
  for key in set.range(250, 300) { Console.print("{key}") }    // 250, and then 300
}
```

| Call | What it does |
|-|-|
| `PredecessorSet.new()`, `PredecessorSet.of(keys)` | Makes a set. The keys may be in any order, and may repeat. |
| `insert(key)`, `remove(key)` | Changes the set, and returns false if there was nothing to do. |
| `has(key)`, `size`, `is_empty()` | Says what's stored. |
| `floor(query)`, `ceiling(query)` | Returns the nearest key that's at most, or at least, the query. |
| `predecessor(query)`, `successor(query)` | Returns the nearest key that's less than, or greater than, the query. |
| `first()`, `last()` | Returns the smallest or the largest key. |
| `range(low, high)`, `range_descending(low, high)` | Iterates over the keys from `low` to `high`, including both. Either may be left out. There are none if `low > high`. |

A call that looks for a key returns none if there isn't one. If strangers choose your keys, pass a random `seed` to `new` or `of`, which makes it harder to pick ones that collide in the hash table. The hash isn't cryptographic, but a collision only costs time.

demo/main.stet traces addresses to the functions that they fall in. Build it with `stet build demo/main.stet -o tmp/demo`, and run `tmp/demo`.

## How it works
- **Blocks** (src/block.stet) hold 16 to 64 sorted keys, and are linked in order. Only a set's sole block may have fewer. A full block splits, and one that gets too small merges with a neighbor or shares its keys.
- **A block's representative** is the lowest key that it may hold. A split picks the one that ends in the most zero bits, of those near the block's middle.
- **The trie** (src/trie.stet) files each representative's prefixes in a flat hash table (src/prefix_table.stet). They grow four bits at a time, and stop where only zeros remain. A binary search over the 16 lengths finds a query's longest filed prefix, and its next four bits pick the block.

## Speed and memory
These are nanoseconds per call on one core of a Xeon server, with ten million keys. They vary by a third or so between runs.

| Keys | | `insert` | `floor` | `remove` | Bytes per key |
|-|-|-:|-:|-:|-:|
| Scattered at random | yfast | 290 | 225 | 355 | 16 |
| | SortedSet | 750 | 795 | 860 | |
| Timestamps, in order | yfast | 35 | 250 | 105 | 19 |
| | SortedSet | 15 | 900 | 110 | |
| Runs of 200, far apart | yfast | 705 | 390 | 675 | 27 |
| | SortedSet | 745 | 795 | 745 | |

A walk takes 3 to 7 ns a key. If your keys never change, use a sorted list, whose binary search took 125 to 170 ns in the same run. To measure your own machine, build bench/main.stet like the demo, and give it a number of keys.

A block takes 576 bytes and files at most 15 prefixes, so memory is proportional to the number of keys. The most that was measured while a set grew is 39 bytes a key, for runs of 65. Memory goes back to the allocator as keys are removed.

## What's proved and what's tested
These are proved:
- Searching a sorted block finds exactly where a key is or would go, and whether it's there, even for the largest integer.
- Inserting a new key at that place, or removing one, keeps the block sorted and changes none of its other keys.
- A split's representative leaves at least the smallest allowed number of keys on each side, if they're sorted.
- Different prefixes never have the same code in the hash table.

The rules about the whole set are only tested:
- Neighbors, membership and range walks match a sorted list's, including at zero, the largest integer and the edges of blocks. The tests use generated mixes of changes on seven shapes of keys, and one set of three million.
- Blocks stay sorted, linked and within their size limits through splits and merges.
- The table has exactly the prefixes of the current representatives, and finds the right block.
- Memory follows the number of keys as a set grows and shrinks. The test works it out from the sizes of the set's lists, and the figures above were measured by hand.

The indexes and sums that aren't proved safe are checked at run time. A set panics past 2^32 blocks or prefixes, which would take hundreds of gigabytes.
