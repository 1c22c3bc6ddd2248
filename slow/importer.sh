#!/bin/sh
# Adds the package to a new program that makes every call, and proves that with no cache. An importer
# proves this package's guards again, and without proofs/found/, so a proof that only just passes
# here could stop its release. Run this from the project's top.
set -eu

package=$PWD
program=$(mktemp -d)
trap 'rm -rf "$program"' EXIT
cd "$program"
stet new . tool empty
stet add "$package" local/yfast
cat > src/main.stet <<'END'
import local/yfast { PredecessorSet }

// An importer's own claim can rest on the package's.
fn finds_what_was_inserted(keys: [u64], key: u64) -> Bool {
  claim result

  var set = PredecessorSet.of(keys)
  set.insert(key)
  set.floor(key) == key
}

fn main() {
  var set = PredecessorSet.new(1)
  set.insert(u64(Env.args().size))
  set.remove(1)
  for key in [set.floor(3), set.ceiling(3), set.predecessor(3), set.successor(3)] {
    Console.print("{key else 0}")
  }

  Console.print("{set.first() else 0} {set.last() else 0} {set.has(2)} {set.is_empty()}")
  for key in set.range() { Console.print("{key}") }
  for key in set.range_descending() { Console.print("{key}") }
  Console.print("{finds_what_was_inserted([1, 2], 5)}")
}
END
stet prove --fresh
