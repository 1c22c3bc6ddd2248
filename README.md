# yfast
This package gives Stet programs a sorted set of `u64` keys, and [a map](#the-map) that keeps a value with each key. Use it to find the nearest stored key on either side of a query, such as the timestamp or address that comes just before a missing one. A hash set can't answer that. This set is a y-fast trie, so a search looks up at most five of a key's prefixes in a hash table, however many keys there are, and it usually needs just one.

To try it, make a program with `stet new . tool empty`, and add the package with `stet add PATH_TO_THIS_FOLDER local/yfast`. Put this in src/main.stet, and run it with `stet run`.

```stet
import local/yfast { PredecessorSet }

fn main() {
  var set = PredecessorSet.of([100, 200, 300])
  set.insert(250)
  set.remove(200)

  if set.floor(249) is some(key) { Console.print("{key}") }    // 100
  if set.ceiling(249) is some(key) { Console.print("{key}") }  // 250
  for key in set.range(250, 300) { Console.print("{key}") }    // 250, and then 300
}
```

Its answers are [proved](#whats-proved-and-whats-only-tested), while its speed and memory are only tested or measured. Read its [limits](#limits) before you ship a program that uses it.

## What's proved and what's only tested
**These are proved** for every set, and for every map whose values are `u64`, `Text` or `List<Int>`, whatever calls made it.
- **A neighbor is the nearest stored key,** and there's none just when no key is on that side. That includes zero and the largest integer. `first`, `last`, `has`, `size` and `is_empty` also agree with the stored keys.
- **A change affects just its own key,** and its result says what was there before. A new set or map is empty, and `of` stores just the list's keys.
- **A walk gives each stored key in its range once,** in order, and nothing else.
- **A map gives each key with the value that it was last given,** whether by `put`, by its last pair in `of` or through `get`. It keeps no old value, though that one is proved for `Int` values instead.
- **A move takes each key in its range to the right place,** with its value, and returns their number. The other keys stay as they were, and none is added or lost.
- **A move is refused just when** a stored key would pass the largest integer, or land on one that's outside the range. The reason that it gives is true. A refused move changes nothing, and nor does one whose destination is `low`. Checking and counting its keys allocates nothing.
- **Blocks keep their size limits.** A narrow one has at most 57 keys and a wide one 28, and each has at least 7 unless it's the only one. Its copy of a neighbor's key is never wrong.
- **The hash table has no unused prefix.** It has just the empty one and those of today's representatives, and it's at most a third full.
- **A search for a key's block looks up at most five different prefixes.** A `floor` or a `ceiling` makes one probe, and then at most two such searches in a set, or three in a map.
- **Every call ends,** and every index and sum is in range, except for [a few counters](#checks-at-run-time).

The proofs are about the source, and they rest on the claims of Stet's own libraries, such as its sort.

**These are only tested.**
- **Memory follows the number of keys,** as a set or a map grows, shrinks or keeps moving. The tests measure the room that its lists really hold, on nine shapes of 4,000 keys, and on a set's short runs of up to 46,000.
- **Values aren't copied** when they're read or moved. A move that only counts, or is refused, allocates nothing after its check.
- **Which reason a refused move gives,** if it has several, is compared with a sorted list.
- **Calls are quick.** One probe finds the block at least 95% of the time for six evenly spread shapes of keys, with the default seed. A lookup reads few slots, though nothing proved limits how many prefixes collide. The trie is reviewed neither too late nor too often, a block has its copy of a neighbor's key whenever it can hold it, and a small move is quick however wide its range is.
- **The seed reaches the hash table,** and prefixes that collide under one seed are spread out under another.
- **The built code gives the right answers,** including its vector instructions. That's checked on a set of three million keys, a map of two million and moves of one million.
- **Your program can be released, with any type of value.** Other types use the same code, but a proof covers one type at a time. Seven trial programs are released, and one of them makes every call with nine types of value.

Generated mixes of changes and moves are also compared with a sorted list. The [figures below](#speed-and-memory) were measured by hand, and no test holds the package to them.

## The set
| Call | What it does |
|-|-|
| `PredecessorSet.new()`, `PredecessorSet.of(keys)` | Makes a set. The keys may be in any order, and may repeat. A long list usually loads much faster this way than key by key. |
| `insert(key)`, `remove(key)` | Changes the set, and returns false if there was nothing to do. |
| `has(key)`, `size`, `is_empty()` | Says what's stored. |
| `floor(query)`, `ceiling(query)` | Returns the nearest key that's at most, or at least, the query. |
| `predecessor(query)`, `successor(query)` | Returns the nearest key that's less than, or greater than, the query. |
| `first()`, `last()` | Returns the smallest or the largest key. |
| `range(low, high)`, `range_descending(low, high)` | Iterates over the keys from `low` to `high`, including both. Either may be left out. There are none if `low > high`. |
| `move_range(low, high, destination)` | [Moves those keys](#moving-a-range), and returns how many there were. It fails if the move can't be made. |

A call that looks for a key returns none if there isn't one.

## The map
A `PredecessorMap` has a set's keys, and a value with each. Its values are of one type, which needs no default, order or equality.

```stet
import local/yfast { PredecessorMap }

fn main() {
  var symbols = PredecessorMap<Text>.of([(4096, "main"), (4608, "parse")])
  symbols.put(6400, "render")
  if edit symbols.get(4608) is some(name) { name.add("_line") }

  if symbols.floor(4660) is some((start, name)) {
    Console.print("{name}+{4660 - start}")  // parse_line+52
  }

  for (start, name) in symbols.range(4500) { Console.print("{start} {name}") }
}
```

| Call | What it does |
|-|-|
| `PredecessorMap<V>.new()`, `PredecessorMap.of(pairs)` | Makes a map. The pairs may be in any order, and a key's last one wins. Both take a `seed`, as the set's do. |
| `put(key, value)` | Stores a value, and returns the one that it replaced, or none if the key is new. |
| `remove(key)` | Removes a key, and returns its value, or none if it wasn't there. |
| `get(key)` | Returns a key's value, or none. With `edit`, you can change it in place. |
| `has(key)`, `size`, `is_empty()` | Says what's stored. |
| `floor`, `ceiling`, `predecessor`, `successor`, `first`, `last` | Returns `(key, value)` for the key that a set would give, or none. |
| `range(low, high)`, `range_descending(low, high)` | Iterates over `(key, value)` for the keys that a set would give. |
| `move_range(low, high, destination)` | [Moves the keys](#moving-a-range) that a set would, each with its value. |

A lookup, a neighbor or a walk borrows the value, and doesn't copy it. A copy of a map is independent of the original.

demo/main.stet uses a map to trace addresses to the functions that they fall in. Build it with `stet build demo/main.stet -o tmp/demo`, and run `tmp/demo`.

## Moving a range
`move_range(low, high, destination)` moves each stored key from `low` to `high`, including both, to `destination` plus its distance from `low`. Keys may move up or down, and the range's new place may overlap its old one. In a map, each value goes with its key, and isn't copied. A move takes about as long as removing and storing the moved keys would, however wide its range is and however many other keys there are.

```stet
import local/yfast { PredecessorMap }

fn main() {
  var symbols = PredecessorMap<Text>.of([(4096, "main"), (4608, "parse"), (20000, "plugin")])
  count = symbols.move_range(4096, 8191, 65536) catch refusal {
    match refusal {
      :past_largest => Console.print("the library doesn't fit")
      :occupied(address) => Console.print("there's already a symbol at {address}")
    }

    return
  }

  Console.print("{count} symbols moved")  // 2, to 65536 and 66048
}
```

It returns how many keys were in the range, which is zero if `low > high`. If `destination` is `low`, it just counts them. A move that can't be made changes nothing, and fails with a `MoveRefusal`:
- **`:past_largest`** if a stored key would pass the largest integer. An empty end of the range may pass it.
- **`:occupied(key)`** if a key would land on that stored key, which is outside the range. Landing between such keys is fine. To replace what's at the destination, remove it first.

If both are true, the reason is `:past_largest`. If several keys are in the way, it names the lowest.

## Limits
### Memory
Memory is proportional to the number of keys. A set of ten million timestamps or addresses took 8 or 9 bytes a key, and one of scattered keys 15 or 16. The most that was measured as a set grew is about 120, counting its lists' spare room, for runs of 30 that are far apart and are inserted in order.

Memory goes back to the allocator as keys are removed, but only once a list is mostly empty. So a shrinking set of a common shape has held about 170 bytes a key, and one of those runs about 570. The copying for that briefly takes about a quarter more.

A map also has room for at most about four times the values that it holds. They're in small allocations, which the allocator may keep for reuse. After ten or thirty million entries were nearly all removed, it kept 33 to 59 MiB.

Three calls need more while they run:
- **A set's `of` copies the list.** One that's longer than a million or so is usually copied a quarter at a time, but a key's repeats are all copied at once. It plans from a sample, so a list that takes its keys from several sources in turn may need a larger copy, or load no faster than key by key.
- **A map's `of` takes its list, sorts it, and frees it at the end.** Counting the list, ten million entries with 64-bit values peaked at 315 to 404 MiB.
- **A move that's made holds a list of its keys,** and a map's also holds a list of their entries. Moving all of 50 million evenly spaced keys raised a set's peak from 317 to 759 MiB, and that of a map of 64-bit values from 777 to 1,940 MiB. A move that only counts, or is refused, allocates nothing.

### Pauses
An occasional insertion or removal takes time in proportion to the number of keys, because it resizes the hash table or files the prefixes again. Such a pause was measured at 0.4 s among 64 million evenly spaced keys, and at 0.55 s among ten million in far-apart runs of 30.

### The seed
If strangers choose your keys, pass a random `seed` to `new` or `of`, which makes it harder to pick ones that collide in the hash table. The hash isn't cryptographic, but a collision only costs time. Some seeds suit a set less well: on 300,000 keys, about three in a thousand found the block in one probe less than 95% of the time, and the worst gave 72%.

### Releasing your program
A program that uses this package can be released whatever its map's values are, including functions. It may also have either or both of these lines:
- With **`must terminate`**, you can use any call, and a plain loop over any walk.
- With **`must only panic explicitly`**, the larger minus the smaller of a query and its neighbor needs no check, as in the map's example above.

A program that says **`must not panic` can't be released**, because of the checks below.

Your `stet prove` or release proves some of the package's claims again. The first time, that takes about a minute, and longer with several types of value.

### Checks at run time
- A set panics at about 2^31 blocks of one kind, which would take 512 GB.
- A few counters that go up or down by one are checked for overflow, which would take at least 2^56 steps.
- Two recursive functions, which search and split blocks, check that the stack has room.
- A map panics if a key has no value in its row. That's proved not to happen.

`stet add` reports those as 2 panics and 10 unproved guards. It also reports 6 loops that may not end, since it doesn't use the claims that prove they do. A release under `must terminate` does use them.

## Speed and memory
### The set's figures
These are nanoseconds on one core of an AMD EPYC server with AVX-512. Each is the best of three runs, and those for ten million keys vary by a fifth or so. A walk visits 100 keys, and a replacement is a removal, a query and an insertion.

| Keys | | `insert` | `of`, per key | Query | Walk | Replacement | `remove` |
|-|-|-:|-:|-:|-:|-:|-:|
| 100,000 | Timestamps, nearly in order | 12 | 5 | 6 | 140 | 24 | 13 |
| | Addresses, in four regions | 16 | 7 | 7 | 140 | 29 | 20 |
| | Scattered at random | 21 | 8 | 8 | 170 | 40 | 26 |
| 10,000,000 | Timestamps, nearly in order | 11 | 5 | 50 | 430 | 25 | 13 |
| | Addresses, in four regions | 52 | 10 | 43 | 450 | 150 | 71 |
| | Scattered at random | 68 | 11 | 56 | 490 | 195 | 98 |

With ten million of these timestamps or scattered keys, a query took about 800 ns in a SortedSet, and 140 to 180 ns in a sorted list. SortedSet is faster at inserting in order, and at walking a whole set.

- **Keys whose density varies widely,** such as short runs that are far apart, often need the whole binary search. Their queries were up to eight times as slow as those above.
- **With only AVX2,** queries of scattered keys took half as long again, and their changes about twice as long. The other two shapes lost less.

### The map's figures
This compares a map with a pair of a set and a `Map<u64, u64>`, for ten million keys with 64-bit values that were stored one by one. Times are nanoseconds for a key or a query, on one core of an Intel Xeon server with AVX-512, so they can't be compared with those above. Each is the best of five runs, and the worst took up to twice as long.

| Keys | | Peak, MiB | Neighbor and value | Whole walk up | Whole walk down | Walks of 100 | `put` | `of` | `remove` |
|-|-|-:|-:|-:|-:|-:|-:|-:|-:|
| Timestamps | Map | 165 | 103 | 2.3 | 2.9 | 7.5 | 32 | 53 | 37 |
| | Pair | 425 | 164 | 29 | 29 | 33 | 80 | 63 | 81 |
| Addresses | Map | 214 | 100 | 4.0 | 4.6 | 7.6 | 207 | 68 | 249 |
| | Pair | 427 | 160 | 60 | 61 | 63 | 123 | 84 | 142 |
| Scattered | Map | 280 | 106 | 6.3 | 7.4 | 10 | 265 | 63 | 300 |
| | Pair | 501 | 175 | 60 | 62 | 67 | 146 | 93 | 160 |

So the map peaks at 39 to 56% of the memory, gives a neighbor 1.6 times as fast, and walks all its entries 8 to 15 times as fast. It gains less elsewhere, and sometimes loses:
- **Walks of 100 keys** are 4 to 8 times as fast, since starting one takes much of its time.
- **Storing and removing in random order** take up to twice as long as in the pair.
- **Short runs that are far apart** were walked only two or three times as fast.

When both are made by `of`, the map peaks at 318, 315 and 404 MiB for these three shapes, counting the list, and the pair at 565, 576 and 641.

### A move's figures
In a set or a map of a million keys, moves of one key up to all of them took 0.85 to 1.3 times as long as listing, removing and storing those keys by hand. Moving all of 50 million evenly spaced keys took 2.6 s in a set and 7 s in a map, and only counting them took 0.1 s.

## How it works
- **Blocks** (src/block.stet) take 256 bytes, and are searched and changed with vector instructions. A wide one holds 7 to 28 sorted keys. A narrow one holds 7 to 57 that share their top 32 bits. Only a set's sole block may have fewer. A full block splits, and one that gets too small merges with a neighbor or shares its keys (packing.stet).
- **A block also has a copy of the nearest key on each side,** if it can hold that key, so most queries read just one block (fences.stet).
- **A block's representative** is the lowest key that it may hold. A split picks the one that ends in the most zero bits, of those that leave enough keys on each side.
- **The trie** (src/trie.stet) files each representative's prefixes in a flat hash table (src/prefix_table.stet). They grow a digit at a time, and stop where only zeros remain, so a block files at most 16. A binary search over their lengths finds a query's longest filed prefix, and the digit after it picks the block.
- **The search begins at the length that suits the keys** (src/layout.stet), and stops as soon as it has the block. That length's digit has up to 12 bits, and the others' have up to four. The trie reviews the choice as the set changes, and files its prefixes again if another is clearly better.
- **A map is a set and a row of values for each block** (map.stet and src/rows.stet). A value has the same position in its row as its key does in the block, so one search finds both. When blocks split or merge, their values are dealt out again.
- **A move surveys its range before it changes anything** (moves.stet), with at most one query for each key. Then it removes all those keys and stores them again.

## Changing the package
The claims that users rely on are on the public methods, in proofs/rules.stet and proved.stet, and on `Trie.find`. The other files in proofs/ and src/proofs/ say why they hold. Check a change with `stet prove --thorough`, and then `stet test --thorough --scripts`.

**A function named `spec_f` is the twin of the code `f`.** It's never built, and `f` claims to agree with it. An importer can't prove its loops and sums by this package's claims if a `proved require` calls code that's built, even through a spec function. So those rules call the twins, and claims say `largest` in place of `u64.max_value()`.

**Run both scripts in slow/ after you change a claim, a proof or the map's generic code,** since the package's own proof can pass when an importer's doesn't. slow/releases.sh releases the six programs in slow/cases/, and checks what they print. slow/importer.sh releases the one that makes every call. Of those seven, `stet test --scripts` only releases one.

The tests are in yfast.tests, map.tests and moves.tests, and beside each module in src/. Their keys and model are in tests/, and test/ has the programs that check a large built set or map.

Build a benchmark like the demo. Each one's opening comment says how to run it.

| Benchmark | What it measures |
|-|-|
| bench/life_cycle.stet | It prints the set's table. |
| bench/versus_sorted.stet | It compares the set with a SortedSet and a sorted list. |
| bench/map.stet | It measures one line of the map's table in each run. |
| bench/moves.stet | It compares moves with removing and storing the keys by hand. |
