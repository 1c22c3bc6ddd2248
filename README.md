# yfast
A sorted set of `u64` keys for Stet programs, and [a map](#the-map) that keeps a value with each one. It finds the nearest stored key on either side of a query, such as the timestamp or address that comes just before a missing one. It's a y-fast trie, so it finds a key's block by looking up at most five of its prefixes in a hash table, however many keys there are. It usually needs just one.

Add it to your project with `stet add PATH_TO_THIS_FOLDER local/yfast`, and then write:

```stet
import local/yfast { PredecessorSet }

fn main() {
  var set = PredecessorSet.of([100, 200, 300])
  set.insert(250)
  set.remove(200)

  if set.floor(249) is some(key) { Console.print("{key}") }    // 100
  if set.ceiling(249) is some(key) { Console.print("{key}") }  // 250
  for key in set.range(250, 300) { Console.print("{key}") }    // 250, and then 300
}
```

| Call | What it does |
|-|-|
| `PredecessorSet.new()`, `PredecessorSet.of(keys)` | Makes a set. The keys may be in any order, and may repeat. A long list usually loads much faster this way than key by key. |
| `insert(key)`, `remove(key)` | Changes the set, and returns false if there was nothing to do. |
| `has(key)`, `size`, `is_empty()` | Says what's stored. |
| `floor(query)`, `ceiling(query)` | Returns the nearest key that's at most, or at least, the query. |
| `predecessor(query)`, `successor(query)` | Returns the nearest key that's less than, or greater than, the query. |
| `first()`, `last()` | Returns the smallest or the largest key. |
| `range(low, high)`, `range_descending(low, high)` | Iterates over the keys from `low` to `high`, including both. Either may be left out. There are none if `low > high`. |
| `move_range(low, high, destination)` | [Moves those keys](#moving-a-range), and returns how many there were. It fails if the move can't be made. |

A call that looks for a key returns none if there isn't one. If strangers choose your keys, pass a random `seed` to `new` or `of`, which makes it harder to pick ones that collide in the hash table. The hash isn't cryptographic, but a collision only costs time.

## The map
A `PredecessorMap` has a set's keys, and a value with each. Its values are of one type, which needs no default, order or equality.

```stet
import local/yfast { PredecessorMap }

fn main() {
  var symbols = PredecessorMap<Text>.of([(4096, "main"), (4608, "parse")])
  symbols.put(6400, "render")
  if edit symbols.get(4608) is some(name) { name.add("_line") }

  if symbols.floor(4660) is some((start, name)) {
    Console.print("{name}+{4660 - start}")  // parse_line+52
  }

  for (start, name) in symbols.range(4500) { Console.print("{start} {name}") }
}
```

| Call | What it does |
|-|-|
| `PredecessorMap<V>.new()`, `PredecessorMap.of(pairs)` | Makes a map. The pairs may be in any order, and a key's last one wins. Both take a `seed`, as the set's do. |
| `put(key, value)` | Stores a value, and returns the one that it replaced, or none if the key is new. |
| `remove(key)` | Removes a key, and returns its value, or none if it wasn't there. |
| `get(key)` | Returns a key's value, or none. With `edit`, you can change it in place. |
| `has(key)`, `size`, `is_empty()` | Says what's stored. |
| `floor`, `ceiling`, `predecessor`, `successor`, `first`, `last` | Returns `(key, value)` for the key that a set would give, or none. |
| `range(low, high)`, `range_descending(low, high)` | Iterates over `(key, value)` for the keys that a set would give. |
| `move_range(low, high, destination)` | [Moves the keys](#moving-a-range) that a set would, each with its value. |

A lookup, a neighbor or a walk borrows the value, and doesn't copy it. A copy of a map is independent of the original.

demo/main.stet uses a map to trace addresses to the functions that they fall in. Build it with `stet build demo/main.stet -o tmp/demo`, and run `tmp/demo`.

## Moving a range
`move_range(low, high, destination)` moves each stored key from `low` to `high`, including both, to `destination` plus its distance from `low`. Keys may move up or down, and the range's new place may overlap its old one. In a map, each value goes with its key, and isn't copied. A move takes about as long as removing and storing the moved keys would, however wide its range is and however many other keys there are.

```stet
import local/yfast { PredecessorMap }

fn main() {
  var symbols = PredecessorMap<Text>.of([(4096, "main"), (4608, "parse"), (20000, "plugin")])
  count = symbols.move_range(4096, 8191, 65536) catch refusal {
    match refusal {
      :past_largest => Console.print("the library doesn't fit")
      :occupied(address) => Console.print("there's already a symbol at {address}")
    }

    return
  }

  Console.print("{count} symbols moved")  // 2, to 65536 and 66048
}
```

It returns how many keys were in the range, which is zero if `low > high`. If `destination` is `low`, it just counts them. A move that can't be made changes nothing, and fails with a `MoveRefusal`:
- **`:past_largest`** if a stored key would pass the largest integer. An empty end of the range may pass it.
- **`:occupied(key)`** if a key would land on that stored key, which is outside the range. Landing between such keys is fine. To replace what's at the destination, remove it first.

## Releasing your program
A program that uses this package can be released whatever its map's values are, including functions. It may also have either or both of these lines:
- **`must terminate`.** Any call can be used, and so can a plain loop over any walk.
- **`must only panic explicitly`.** The larger minus the smaller of a query and its neighbor needs no check, as in the map's example above.

A program that says **`must not panic` can't be released**, because of [what's checked at run time](#at-run-time).

Your `stet prove` or release proves some of the package's claims again. The first time, that takes about a minute, and longer with several types of value.

## How it works
- **Blocks** (src/block.stet) take 256 bytes, and are searched and changed with vector instructions. A wide one holds 7 to 28 sorted keys. A narrow one holds 7 to 57 that share their top 32 bits. Only a set's sole block may have fewer. A full block splits, and one that gets too small merges with a neighbor or shares its keys (packing.stet).
- **A block also has a copy of the nearest key on each side,** if it can hold that key, so most queries read just one block (fences.stet).
- **A block's representative** is the lowest key that it may hold. A split picks the one that ends in the most zero bits, of those that leave enough keys on each side.
- **The trie** (src/trie.stet) files each representative's prefixes in a flat hash table (src/prefix_table.stet). They stop where only zeros remain. A binary search over their lengths finds a query's longest filed prefix, and the digit after it picks the block.
- **The search begins at the length that suits the keys** (src/layout.stet), and stops as soon as it has the block. That length's digit has up to 12 bits, and the others' have up to four. The trie reviews the choice as the set changes, and files its prefixes again if another is clearly better. So an occasional insertion or removal takes time in proportion to the number of blocks, as one that resizes or rehashes the table does. Such a pause was measured at 0.4 s among 64 million evenly spaced keys, and at 0.55 s among ten million in far-apart runs of 30.
- **A map is a set and a row of values for each block** (map.stet and src/rows.stet). A value has the same position in its row as its key does in the block, so one search finds both. When blocks split or merge, their values are dealt out again.

## Speed and memory
### The set
These are nanoseconds on one core of an AMD EPYC server with AVX-512. Each is the best of three runs, and those for ten million keys vary by a fifth or so. A walk visits 100 keys, and a replacement is a removal, a query and an insertion.

| Keys | | `insert` | `of`, per key | Query | Walk | Replacement | `remove` |
|-|-|-:|-:|-:|-:|-:|-:|
| 100,000 | Timestamps, nearly in order | 12 | 5 | 6 | 140 | 24 | 13 |
| | Addresses, in four regions | 16 | 7 | 7 | 140 | 29 | 20 |
| | Scattered at random | 21 | 8 | 8 | 170 | 40 | 26 |
| 10,000,000 | Timestamps, nearly in order | 11 | 5 | 50 | 430 | 25 | 13 |
| | Addresses, in four regions | 52 | 10 | 43 | 450 | 150 | 71 |
| | Scattered at random | 68 | 11 | 56 | 490 | 195 | 98 |

With ten million of these timestamps or scattered keys, a query took about 800 ns in a SortedSet, and 140 to 180 ns in a sorted list. SortedSet is faster at inserting in order, and at walking a whole set.

- **Keys whose density varies widely,** such as short runs that are far apart, often need the whole binary search. Their queries were up to eight times as slow as those above.
- **With only AVX2,** queries of scattered keys took half as long again, and their changes about twice as long. The other two shapes lost less.

bench/life_cycle.stet prints the table, and bench/versus_sorted.stet makes the comparisons for the number of keys that you give it. Build them like the demo.

A block files at most 16 prefixes, so memory is proportional to the number of keys. Ten million timestamps or addresses took 8 or 9 bytes a key, and scattered keys 15 or 16. The most that was measured as a set grew is about 120, counting its lists' spare room, for runs of 30 that are far apart and are inserted in order. Memory goes back to the allocator as keys are removed, but only once a list is mostly empty. So a shrinking set of a common shape has held about 170 bytes a key, and one of those runs about 570. The copying for that briefly takes about a quarter more.

`of` briefly copies the list. One that's longer than a million or so is usually copied a quarter at a time, but a key's repeats are all copied at once. `of` plans from a sample, so a list that takes its keys from several sources in turn may need a larger copy, or load no faster than key by key.

### The map
This compares a map with a pair of a set and a `Map<u64, u64>`, for ten million keys with 64-bit values that were stored one by one. Times are nanoseconds for a key or a query, on one core of an Intel Xeon server with AVX-512, so they can't be compared with those above. Each is the best of five runs, and the worst took up to twice as long.

| Keys | | Peak, MiB | Neighbor and value | Whole walk up | Whole walk down | Walks of 100 | `put` | `of` | `remove` |
|-|-|-:|-:|-:|-:|-:|-:|-:|-:|
| Timestamps | Map | 165 | 103 | 2.3 | 2.9 | 7.5 | 32 | 53 | 37 |
| | Pair | 425 | 164 | 29 | 29 | 33 | 80 | 63 | 81 |
| Addresses | Map | 214 | 100 | 4.0 | 4.6 | 7.6 | 207 | 68 | 249 |
| | Pair | 427 | 160 | 60 | 61 | 63 | 123 | 84 | 142 |
| Scattered | Map | 280 | 106 | 6.3 | 7.4 | 10 | 265 | 63 | 300 |
| | Pair | 501 | 175 | 60 | 62 | 67 | 146 | 93 | 160 |

So the map peaks at 39 to 56% of the memory, gives a neighbor 1.6 times as fast, and walks all its entries 8 to 15 times as fast. It gains less elsewhere, and sometimes loses:
- **Walks of 100 keys** are 4 to 8 times as fast, since starting one takes much of its time.
- **Storing and removing in random order** take up to twice as long as in the pair.
- **Short runs that are far apart** were walked only two or three times as fast.

`of` takes its list, sorts it, and frees it at the end. Counting the list, it peaked at 318, 315 and 404 MiB for these three shapes, against 565, 576 and 641 for the pair.

A row has room for at most about four times the values that it holds. Rows are small allocations, so what they free goes back to the allocator, which may keep it for reuse. After ten or thirty million entries were nearly all removed, it kept 33 to 59 MiB.

bench/map.stet measures one line of the table in each run.

### Moves
A move checks its keys' new places, lists the keys, removes them all and stores them again. So its time follows the number of keys that it moves, and not the range's width or the number of other keys. The check adds at most one query for each. In a set or a map of a million keys, moves of one key up to all of them took 0.85 to 1.3 times as long as listing, removing and storing those keys by hand. bench/moves.stet makes that comparison.

A move that only counts, or is refused, allocates nothing. Counting 50 million keys took 0.1 s.

While it runs, a move that's made holds a list of its keys, and a map's also holds a list of their entries. Moving all of 50 million evenly spaced keys took 2.6 s in a set, and raised its peak from 317 to 759 MiB. In a map of 64-bit values it took 7 s, and raised the peak from 777 to 1,940 MiB.

## What's proved and what's tested
### The set
These are proved for every set, whatever calls made it:
- **Neighbors.** `floor`, `ceiling`, `predecessor`, `successor`, `first` and `last` return the nearest stored key, or none just when there isn't one. That includes zero and the largest integer. `has`, `size` and `is_empty` agree with the stored keys.
- **Changes.** A new set is empty, and `of` stores just the list's keys. `insert` and `remove` add or remove just that key, and return whether they did.
- **Walks.** A range gives each stored key in it once, in order, and nothing else, and then it ends.
- **Blocks.** A narrow one has at most 57 keys and a wide one 28, and each has at least 7 unless it's the only one. Its copy of a neighbor's key is never wrong.
- **Prefixes.** The table has the empty prefix, and each representative's prefixes at the trie's lengths, up to where only zeros remain. It has no others.
- **Probes.** A search for a key's block looks up at most five different prefixes. A `floor` or a `ceiling` makes one probe, and then at most two such searches. The table is at most a third full.
- **Every call ends,** and every index and sum is in range, except for [a few counters](#at-run-time).

The claims are on the methods in yfast.stet and walks.stet, in proofs/rules.stet, and on `Trie.find`. They rest on the claims of Stet's own libraries, such as its sort. They're about the source, so the machine's vector code is only tested, by test/large_set.stet on a set of three million.

These are only tested:
- **Memory follows the number of keys,** as a set grows and shrinks. The test measures the room that its lists really hold, on nine shapes of 4,000 keys, and on short runs of up to 46,000. The figures for ten million were measured by hand.
- **Reviews of the trie are neither too late nor too frequent.** The tests limit the bytes that are allocated as keys come and go, and as a large set's keys change their spacing.
- **One probe usually finds the block.** That's at least 95% of the time for six evenly spread shapes of keys, whether they're inserted or loaded, and after the keys that the trie suited are removed. That test uses the default seed. About three seeds in a thousand did worse on 300,000 keys, and the worst gave 72%.
- **A lookup reads few slots.** Nothing proved limits how many prefixes collide. The table changes its hash function when more than 48 slots in a row are used, and the test finds no longer run for 10,000 pairs of a seed and a spacing. Prefixes that collide under one `seed` are spread out under another.
- **A block has its copy of a neighbor's key whenever it can hold it.** A missing one would only cost time.

Generated mixes of changes are also compared with a sorted list.

### The map
These are proved for every map whose values are `u64`, `Text` or `List<Int>`, whatever calls made it:
- **A key has the value that it was last given.** `put`, `remove` and a change through `get` affect just that key, whatever blocks split or merge. `put` and `remove` return the value that it had, and `get` gives the one that it has. Each gives none just when the key wasn't there.
- **Making one.** A new map is empty. `of` stores just the list's keys, each with the value of its last pair.
- **Neighbors and walks** give the keys that a set would, each with its own value. `has`, `size` and `is_empty` agree with the stored keys.
- **No old value is kept.** Each value that a map holds is the current one of a stored key. This one is proved for `Int` values instead.
- **Blocks and prefixes** follow the set's rules, since the keys are in a set. A `floor` or a `ceiling` may make a third search.
- **Every call ends,** and every index and sum is in range, except for the set's counters.

The claims are on the methods in map.stet and map_walks.stet, in proofs/rules.stet, and in proved.stet for `get`.

Other types of value use the same code, but a proof covers one type at a time. Your own `stet prove` or release proves some of these claims again for your type. That's tested for nine types, most of which hold a function, and [isn't proved for every type](#importers).

These are only tested:
- **Memory follows the number of entries.** The test measures the room that the rows and the set's lists really hold, as nine shapes of 4,000 keys come and go.
- **Reading a value allocates nothing,** so it doesn't copy a list that the value holds.
- **The seed reaches the hash table.**
- **The built code,** by test/large_map.stet on two million text values.

Generated mixes of changes are also compared with a sorted list and with a set. The comparison of speed and peak memory was measured by hand, and no test holds the map to it.

### Moves
These are proved for every set, and for every map of those three types of value:
- **Each key in the range goes to the destination plus its distance from `low`,** so the moved keys keep their order and their distances. The other keys stay where they are, no extra key appears, and the size doesn't change.
- **Each key has the value that it had,** whether it moved or not.
- **The count** is the number of keys that were in the range.
- **A move is refused just when** a stored key would pass the largest integer, or land on one that's outside the range. The reason that it gives is true.
- **A refused move changes nothing,** and nor does one whose destination is `low`.
- **Checking and counting a move's keys allocates nothing.**
- **A move ends,** and all that's proved above still holds after it.

The claims are in moves.stet and proved.stet.

These are only tested:
- **A move that only counts, or is refused, allocates nothing after that check.** Every move that's compared with a sorted list is measured, and so are four of a million keys.
- **Values aren't copied.** One test moves values that can't be, and another limits the bytes that a move of large ones allocates.
- **A small move is quick,** however wide its range is and however many keys it lands around. test/large_moves.stet allows ten seconds for 200,000 moves of the last of a million keys, and for 100,000 moves of two keys to either side of the rest. It also checks the built code on moves of all million.
- **A map that keeps moving doesn't grow.**

Generated mixes of moves are also compared with a sorted list. The comparison with moving keys by hand was measured, and no test holds a move to it.

### At run time
These are checked:
- A set panics at about 2^31 blocks of one kind, which would take 512 GB.
- A few counters that go up or down by one are checked for overflow, which would take at least 2^56 steps.
- Two recursive functions, which search and split blocks, check that the stack has room.
- A map panics if a key has no value in its row. That's proved not to happen.

`stet add` reports those as 2 panics and 10 unproved guards. It also reports 6 loops that may not end, since it doesn't use the claims that prove they do. A release under `must terminate` does use them.

### Importers
That a program which imports this package can be released is only tested:
- slow/releases.sh releases the six programs in slow/cases/, and checks what they print. test/release.sh does that for one of them.
- slow/importer.sh releases a program that makes every call under both `must` lines, with nine types of value.

Run both after you change a claim, a proof or the map's generic code, since the package's own proof can pass when an importer's doesn't.
