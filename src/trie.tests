const largest = u64.max_value()

// Returns the codes that these representatives need, worked out from their hexadecimal spelling:
// the empty prefix, and each one that leaves some digit other than 0 after it.
fn needed_codes(representatives: [u64]) -> Set<u64> {
  var codes = Set<u64>.of([1])
  for representative in representatives {
    var code: u64 = 1, rest = representative
    while rest != 0 {
      codes.add(code)
      code = (code <<% 4) | (rest >> 60)
      rest = rest <<% 4
    }
  }

  codes
}

// Checks that the table and the nodes have the prefixes of these representatives, and no others.
pub fn expect_prefixes(trie: Trie, representatives: [u64]) {
  codes = needed_codes(representatives)
  expect trie.prefixes.size == codes.size and trie.nodes.size() == codes.size
  for length, count in trie.counts {
    expect count == codes.count(code => code.bit_width() == 4 * length + 1)
  }

  for code in codes {
    expect trie.prefixes.get(code) is some(node) and trie.nodes.at(node).code == code
  }
}

// Returns the most bytes that the trie's lists can have reserved. A list may have twice the room
// that it needed at its peak.
pub fn reserved_bytes(trie: Trie) -> Int {
  (node_bytes, slot_bytes) = (72, 12)
  2 * trie.nodes.peak_size * node_bytes + trie.prefixes.slot_count() * slot_bytes
}

// A plain version of the trie, which searches a sorted list of representatives.
type Model { starts: List<(u64, BlockId)> = [(0, 0)] }

fn Model.position(self, key: u64) -> Int { @starts.count(start => start.0 <= key) - 1 }

fn Model.high(self, at: Int) -> u64 {
  if @starts.get(at + 1) is some(next) { next.0 - 1 } else { largest }
}

fn expect_agreement(trie: Trie, model: Model) {
  expect_prefixes(trie, model.starts.map(start => start.0))
  for (representative, _) in model.starts {
    // These leave the representative's path at each length, on both sides.
    for shift in 0..64 by 4 {
      distance = u64(1) << shift
      for key in [representative, representative -% distance, representative +% distance] {
        expect trie.find(key) == model.starts[model.position(key)].1
      }
    }
  }
}

type Pattern = Int where 0 <= it < 4
type Place = Int where 0 <= it < 16

// A key that's one digit away from a pattern, so that keys share prefixes of every length.
data Point { pattern: Pattern, place: Place, digit: Place }

fn Point.key(self) -> u64 {
  patterns: [u64; 4] = [0, largest, 0x8000_0000_0000_0000, 0x1234_5678_9abc_def0]
  patterns[@pattern] ^ (u64(@digit) << (4 * @place))
}

type Step = split(Point) | merge(Point) | assign(Point)
type Steps = List<Step> where it.size <= 24

test "the trie agrees with a sorted list of representatives" (seed: u64, steps: Steps) {
  var trie = Trie.new(0, seed), model = Model {}
  for number, step in steps {
    block = u32(number + 1)
    match step {
      :split(point) => {
        at = model.position(point.key())
        if model.starts[at].0 == point.key() { continue }
        trie.split(Span { low: point.key(), high: model.high(at) }, block)
        model.starts.insert(at + 1, (point.key(), block))
      }
      :merge(point) => {
        at = model.position(point.key())
        if at == 0 { continue }
        whole = Span { low: model.starts[at - 1].0, high: model.high(at) }
        trie.merge(whole, model.starts.remove(at).0, block)
        model.starts[at - 1].1 = block
      }
      :assign(point) => {
        at = model.position(point.key())
        trie.assign(Span { low: model.starts[at].0, high: model.high(at) }, block)
        model.starts[at].1 = block
      }
    }

    expect_agreement(trie, model)
  }
}

test "zero and the largest key can each have a block to themselves" {
  var trie = Trie.new(0, 0)
  trie.split(Span { low: 1, high: largest }, 1)
  trie.split(Span { low: largest, high: largest }, 2)
  expect [0, 1, largest - 1, largest].map(key => trie.find(key)) == [0, 1, 1, 2]
  expect trie.prefixes.size == 31
}

test "a round representative files few prefixes" {
  var trie = Trie.new(0, 0)
  trie.split(Span { low: 0xabc0_0000_0000_0000, high: largest }, 1)
  expect trie.prefixes.size == 3  // They're the empty prefix, a and ab.
}

test "a removed representative takes its own prefixes, and leaves the shared ones" {
  var trie = Trie.new(0, 0)
  first: u64 = 0x1234_5678_0000_0001
  second: u64 = 0x1234_ffff_0000_0001
  trie.split(Span { low: first, high: largest }, 1)
  trie.split(Span { low: second, high: largest }, 2)
  expect trie.prefixes.size == 27

  trie.merge(Span { low: 0, high: second - 1 }, first, 0)
  expect_prefixes(trie, [second])
  expect trie.find(second - 1) == 0 and trie.find(second) == 2

  trie.merge(Span { low: 0, high: largest }, second, 0)
  expect trie.prefixes.size == 1 and trie.find(largest) == 0
}
