# Reviews

## 2027-01-09, at 9a7a0e5
One bug, which stops some programs from being released. I saw no wrong answer, lost value or panic.

### Bug: a program can't be released if a map's values hold a function
Run `stet new . tool empty` and `stet add PATH_TO_THIS_FOLDER local/yfast`, and put this in src/main.stet:

```stet
import local/yfast { PredecessorMap }

data Hook { run: fn(Int) -> Int }

fn twice(n: Int) -> Int { 2 * n }

fn main() {
  var hooks = PredecessorMap<Hook>.new()
  hooks.put(4096, Hook { run: twice })
  if hooks.floor(4100) is some((_, hook)) { Console.print("{hook.run(21)}") }
}
```

- **The right answer:** `stet prove` and `stet release` pass. README.md says that a value's type "needs no default, order or equality", and a handler for each range of addresses is an ordinary use. The program has no claim of its own, and it's released if it keeps its hooks in a `Map<u64, Hook>`.
- **What it did:** `stet run` and `stet build` give 42. But `stet prove` and `stet release` fail, as does `stet release --thorough`, with "6 claims aren't proved". All six are the package's, at proofs/map.stet:25, 74, 272, 273 and 556, and src/rows.stet:109. So the user only finds out when it's time to ship.
- A release also fails for values of `fn(Int) -> Int` and `Frozen<Hook>`, with 11 claims in a program that also moves and walks the map.

### For the owner to decide
These are gaps that README.md or NOTES.md already names.
- **Chosen keys make a set with the default seed take quadratic time.** I inserted runs of 58 keys, each picked so that its longest prefix collides under the table's hash function at that moment. One, two and four million took 2.7, 10 and 39 s, against 0.2, 0.5 and 1.0 s with another seed. The answers were right. README.md says to pass a random seed if strangers choose the keys. Is that enough?
- **A move onto a stored key outside the range is refused, even in a set,** where no value would be lost. So one coinciding timestamp stops a whole clock correction. This is the open question in NOTES.md.
- **A move needs memory for all its keys, even if it only counts them or is refused.** With 50 million keys in a set, a move to `low` or a refused one raised the peak from 314 to about 700 MiB, and a real move to 759.

### What I tried
- **Against a sorted list,** in a built program with and without AVX-512: 10,000 random histories of a set and a map of text. They had 2.4 million moves, a third of them refused, among insertions, removals, neighbors and walks both ways. Keys crowded around zero, 2^32, 2^63, the largest integer and every power of two, and moves ended just at or past the largest. All agreed.
- **Times** for loading, changing, querying and moving a million keys, in 23 shapes, such as short runs, grids, many ties and a list that fools `of`'s sample. No call averaged over 3 µs a key. A move of one key took up to about twice as long as a plain `remove` and `insert`.
- **Types of value,** in an importer's release: empty, 64 KiB, optional, NaN, recursive, uncopyable, and nested sets and maps. All kept their values through moves, and values with a cleanup were each dropped once, and never by a move.
- README.md's three examples, the demo and slow/importer.sh all work.

## 2027-01-09, second review, at f950a32
I looked where the review above didn't, and found no new bug. Its bug is still open, since no code has changed.

### For the owner to decide
README.md names these gaps, but not all that they cost a user.
- **A program that says `must terminate` can't be released.** README.md calls "every call ends" proved, and says only that `stet add` reports loops that may not end. Set this up as above:

  ```stet
  must terminate

  import local/yfast { PredecessorSet }

  fn main() {
    var set = PredecessorSet.new()
    set.insert(250)
    if set.floor(300) is some(key) { Console.print("{key}") }
  }
  ```

  `stet run` prints 250. But `stet release` fails with `may-not-terminate` at src/prefix_table.stet:165, src/trie.stet:211 and 383, and yfast.stet:251, and says that the package's author has to fix them. `--thorough` and `stet prove deps` don't help. A program that also moves and walks a map fails at 12 of the package's lines. One that fills and walks a `SortedSet` or a `Set` is released.
  - A `claim terminates` on the user's own function does pass for `insert`, `remove` and `floor`, but not for `for key in set.range(1, 100)`.
- **The two `must` lines about panics can stop a release too.** `must not panic` refuses even a `floor`. Under `must only panic explicitly`, README.md's map example is refused at its `4660 - start`, though the floor is proved to be at most the query.
- **One insertion can pause for a third of a second.** I kept adding and removing runs of 58 keys in an evenly spaced set. The longest `insert` took 7 ms with a million keys, 20 ms with 8 million and 325 ms with 64 million. The average stayed at about 0.1 to 0.2 µs.

### What I tried
- **Other builds, against a sorted list:** 500 to 1,000 random histories of a set and a map in each of a release, `--dev`, `--min`, JavaScript and Wasm. Keys crowded around zero, 2^31, 2^32, 2^53, 2^63 and the largest integer. All agreed, and valgrind reported nothing on 20 of them. A release for ARM was made but not run, and this machine can't build for a Mac or Windows.
- **Sixteen million keys with a pattern,** in 25 shapes, such as packed text, decimal digits, floats' bits, cubes, sparse bits and Fibonacci strides. The answers were right, and no call averaged over 1.1 µs a key.
- **Sharing:** sets and maps as constants, copies of them changed on four cores, and four cores changing one locked map. A library that wraps a map was released for Python, C and Wasm, and gave the right answers from Python.
- **Changing a set or a map while reading it.** The compiler refuses it, or copies just the one value.
- **Sixteen types of value** in an importer's release, such as `Bool`, `i128`, `Decimal`, `Map`, `Heap`, a ranged number and a record with a claim. All were released and ran. The package's own `stet release --no-tests` passes too.
