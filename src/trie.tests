import random

// Returns the codes that these representatives need, worked out a bit at a time: the empty prefix,
// and each one of a filed length that leaves some bit other than 0 after it.
fn needed_codes(representatives: [u64], lengths: [Int]) -> Set<u64> {
  var codes = Set<u64>.of([1])
  for representative in representatives {
    var code: u64 = 1, rest = representative, length = 0
    for filed_length in lengths {
      while length < filed_length {
        (code, rest, length) = ((code << 1) | (rest >> 63), rest <<% 1, length + 1)
      }

      if rest == 0 { break }
      codes.add(code)
    }
  }

  codes
}

// Checks that the table and the nodes have the prefixes of these representatives, and no others,
// and that a lookup finds them quickly.
pub fn expect_prefixes(trie: Trie, representatives: [u64]) {
  lengths = trie.layout.levels[..trie.layout.size].map(level => level.length())
  codes = needed_codes(representatives, lengths)
  prefix_table.expect_short_runs(trie.prefixes)
  expect trie.prefixes.size == codes.size
  expect trie.main_nodes.size() + trie.other_nodes.size() == codes.size
  for at, length in lengths {
    filed = codes.filter(code => code.bit_width() == length + 1)
    expect trie.counts[at] == filed.size and (at < trie.depth) == (filed.size > 0)
    for code in filed {
      expect trie.prefixes.get(code) is some(node) and nodes.code_of(trie.nodes(at), node) == code
    }
  }
}

// Returns the bytes that the trie's lists really hold.
pub fn measured_bytes(edit trie: Trie) -> Int {
  nodes.measured_bytes(edit trie.main_nodes)
    + nodes.measured_bytes(edit trie.other_nodes)
    + prefix_table.measured_bytes(edit trie.prefixes)
}

pub fn homes_of(trie: Trie, codes: [u64]) -> List<Int> {
  prefix_table.homes_of(trie.prefixes, codes)
}

fn Trie.split(edit self, upper: Span, block: BlockId) {
  @add_representative(upper.low)
  @assign(upper, block)
}

fn Trie.merge(edit self, whole: Span, representative: u64, block: BlockId) {
  @assign(Span { low: whole.low, high: representative - 1 }, block)
  @assign(Span { low: representative, high: whole.high }, block)
  @remove_representative(representative, whole)
}

// A plain version of the trie, which searches a sorted list of representatives.
type Model { starts: List<(u64, BlockId)> = [(0, 0)] }

fn Model.position(self, key: u64) -> Int { @starts.count(start => start.0 <= key) - 1 }

fn Model.high(self, at: Int) -> u64 {
  if @starts.get(at + 1) is some(next) { next.0 - 1 } else { largest }
}

fn expect_agreement(trie: Trie, model: Model) {
  expect_prefixes(trie, model.starts.map(start => start.0))
  for (representative, _) in model.starts {
    // These leave the representative's path at each length, on both sides.
    for shift in 0..64 by 4 {
      distance = u64(1) << shift
      for key in [representative, representative -% distance, representative +% distance] {
        block = model.starts[model.position(key)].1
        expect trie.find(key) == block and trie.longest_prefix(key).block == block
      }
    }
  }
}

type Pattern = Int where 0 <= it < 4
type Place = Int where 0 <= it < 16

// A key that's one digit away from a pattern, so that keys share prefixes of every length.
data Point { pattern: Pattern, place: Place, digit: Place }

fn Point.key(self) -> u64 {
  patterns: [u64; 4] = [0, largest, 0x8000_0000_0000_0000, 0x1234_5678_9abc_def0]
  patterns[@pattern] ^ (u64(@digit) << (4 * @place))
}

type DigitBits = Int where 4 <= it <= 12
type LowBits = Int where 0 <= it <= 60
type Step = split(Point) | merge(Point) | assign(Point) | refile(DigitBits, LowBits) | adapt
type Steps = List<Step> where it.size <= 24

test "the trie agrees with a sorted list of representatives" (seed: u64, steps: Steps) {
  var trie = Trie.new(0, seed), model = Model {}
  for number, step in steps {
    block = u32(number + 1)
    match step {
      :split(point) => {
        at = model.position(point.key())
        if model.starts[at].0 == point.key() { continue }
        trie.split(Span { low: point.key(), high: model.high(at) }, block)
        model.starts.insert(at + 1, (point.key(), block))
      }
      :merge(point) => {
        at = model.position(point.key())
        if at == 0 { continue }
        whole = Span { low: model.starts[at - 1].0, high: model.high(at) }
        trie.merge(whole, model.starts.remove(at).0, block)
        model.starts[at - 1].1 = block
      }
      :assign(point) => {
        at = model.position(point.key())
        trie.assign(Span { low: model.starts[at].0, high: model.high(at) }, block)
        model.starts[at].1 = block
      }
      :refile(digit_bits, low_bits) => {
        var listing = Listing {}
        trie.list_blocks(0, 0, edit listing)
        trie.refile(Level(digit_bits, min(low_bits, 64 - digit_bits)), listing)
      }
      :adapt => trie.adapt()
    }

    expect_agreement(trie, model)
  }
}

test "zero and the largest key can each have a block to themselves" {
  var trie = Trie.new(0, 0)
  trie.split(Span { low: 1, high: largest }, 1)
  trie.split(Span { low: largest, high: largest }, 2)
  expect [0, 1, largest - 1, largest].map(key => trie.find(key)) == [0, 1, 1, 2]
  expect trie.prefixes.size == 31
}

test "a round representative files few prefixes" {
  var trie = Trie.new(0, 0)
  trie.split(Span { low: 0xabc0_0000_0000_0000, high: largest }, 1)
  expect trie.prefixes.size == 3  // They're the empty prefix, a and ab.
}

test "a removed representative takes its own prefixes, and leaves the shared ones" {
  var trie = Trie.new(0, 0)
  first: u64 = 0x1234_5678_0000_0001
  second: u64 = 0x1234_ffff_0000_0001
  trie.split(Span { low: first, high: largest }, 1)
  trie.split(Span { low: second, high: largest }, 2)
  expect trie.prefixes.size == 27

  trie.merge(Span { low: 0, high: second - 1 }, first, 0)
  expect_prefixes(trie, [second])
  expect trie.find(second - 1) == 0 and trie.find(second) == 2

  trie.merge(Span { low: 0, high: largest }, second, 0)
  expect trie.prefixes.size == 1 and trie.find(largest) == 0
}

test "the first probe finds nearly every block, as the spacing of representatives changes" {
  var trie = Trie.new(0, 0), representatives = List<u64>(), next = u64(1) << 62
  for (count, spacing_bits) in [(100, 30), (2000, 10)] {
    for _ in 0..count {
      representatives.push(next)
      trie.split(Span { low: next, high: largest }, u32(representatives.size))
      trie.adapt()
      next += u64(1) << spacing_bits
    }

    expect representatives.count(key => trie.probe(key) == divided) < representatives.size / 10
    expect_prefixes(trie, representatives)
  }
}

test "a search is right when no prefix is as long as the main level's" {
  var trie = Trie.around(Level(4, 0), 0, 0)
  trie.split(Span { low: 0x1234_5678_9abc_de10, high: largest }, 1)
  expect trie.depth == trie.layout.main
  expect_agreement(trie, Model { starts: [(0, 0), (0x1234_5678_9abc_de10, 1)] })
}

test "after a review, the first probe finds every one of a few large nodes, whatever the seed" {
  var trie = Trie.new(0, u64(each(0..50))), rng = random.new(1)
  regions = List.filled_by(8, _ => (rng.next() >> 20) << 20).sorted()
  representatives = regions.flat_map(start => List.filled_by(255, i => start + u64(i + 1)))
  for at, key in representatives { trie.split(Span { low: key, high: largest }, u32(at + 1)) }
  trie.review()
  expect trie.main_nodes.size() == 8 and representatives.all(key => trie.probe(key) != divided)
}
