// Finds the block that a key belongs to, by a binary search over the lengths of its prefixes.
//
// The representatives cut the keys from 0 to the largest into spans, one for each block, and each
// is the lowest key of its span. A prefix is filed if and only if it's empty, or the keys that
// start with it fall in more than one span. So it's a prefix of some representative, and all the
// shorter prefixes of that one are filed too, which is what makes a binary search possible.

import ./block { BlockId, Span }
import ./dense_list { DenseList }
import ./prefix { Length, digit_values, max_length }
import ./prefix_table { PrefixTable }

// For each digit that can follow a prefix, `blocks` has the block of the lowest key that continues
// with that digit. If the longer prefix isn't filed, that's the block of all such keys.
type Node { code: u64, blocks: [BlockId; digit_values] }

// `counts` has the number of filed prefixes of each length. Scattered keys have no long ones, and a
// search doesn't probe for those.
pub type Trie { prefixes: PrefixTable, nodes: DenseList<Node>, counts: [Size; max_length + 1] }

// The node of the empty prefix. It's never removed, so it never moves.
const root: u32 = 0

// Returns a trie in which every key belongs to `block`.
pub fn Trie.new(block: BlockId, seed: u64) -> Trie {
  code = prefix.code(0, 0)
  var prefixes = PrefixTable.new(seed)
  prefixes.put(code, root)
  var counts: [Size; max_length + 1] = [0; max_length + 1]
  counts[0] = 1
  Trie { prefixes, nodes: DenseList.of(Node { code, blocks: [block; digit_values] }), counts }
}

// The longest prefix of a key that's been found so far.
type Found { length: Length, node: u32 }

// The steps are written out, because a loop over them isn't unrolled.
pub inline fn Trie.find(self, key: u64) -> BlockId {
  var found = Found { length: 0, node: root }
  found = @probe(key, found, 8)
  found = @probe(key, found, 4)
  found = @probe(key, found, 2)
  found = @probe(key, found, 1)
  @nodes.at(found.node).blocks[prefix.next_digit(key, found.length)]
}

// Returns the prefix of `key` that's `step` digits longer if it's filed, or else `found`.
inline fn Trie.probe(self, key: u64, found: Found, step: Int) -> Found {
  length = found.length + step
  if @counts[length] == 0 { return found }
  node = @prefixes.get(prefix.code(key, length)) else return found
  Found { length, node }
}

// Gives `upper`, which is the top part of a span, to another block. Its lowest key becomes a
// representative.
pub fn Trie.split(edit self, upper: Span, block: BlockId) {
  old_block = @find(upper.low)
  for length in 1..=max_length {
    if prefix.lowest(upper.low, length) == upper.low { break }
    @add_prefix(upper.low, length, old_block)
  }

  @assign(upper, block)
}

// Joins two adjacent spans into `whole`, and gives it to `block`. `representative` was the lowest
// key of the upper one.
pub fn Trie.merge(edit self, whole: Span, representative: u64, block: BlockId) {
  for length in 1..=max_length {
    fits_in_span = whole.low <= prefix.lowest(representative, length)
      and prefix.highest(representative, length) <= whole.high
    if fits_in_span { @remove_prefix(representative, length) }
  }

  @assign(whole, block)
}

// Gives a whole span to another block. No filed prefix fits inside a span, so only the prefixes of
// its two ends can refer to it.
pub fn Trie.assign(edit self, span: Span, block: BlockId) {
  for end in [span.low, span.high] {
    for length in 0..=max_length {
      index = @prefixes.get(prefix.code(end, length)) else break
      edit node = @nodes.at(index)
      for digit in 0..digit_values {
        if span.low <= prefix.lowest_with_digit(end, length, digit) <= span.high {
          node.blocks[digit] = block
        }
      }
    }
  }
}

// Files a prefix of `key`, unless it's already filed. All the keys that start with it are in
// `block`.
fn Trie.add_prefix(edit self, key: u64, length: Length, block: BlockId) {
  code = prefix.code(key, length)
  if @prefixes.get(code) is not none { return }
  @prefixes.put(code, @nodes.push(Node { code, blocks: [block; digit_values] }))
  @counts[length] += 1
}

// Removes a prefix of `key` and its node, if it's filed.
fn Trie.remove_prefix(edit self, key: u64, length: Length) {
  node = @prefixes.remove(prefix.code(key, length)) else return
  if @nodes.swap_remove(node) { @prefixes.put(@nodes.at(node).code, node) }
  @counts[length] -= 1
}
