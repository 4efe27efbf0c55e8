#!/bin/sh
# Releases programs that use the package, as a user would. A release proves the package's claims
# again, and can miss a proof that's found in the package's own folder, so `stet prove` isn't enough.
set -eu

package=$PWD
work=$(mktemp -d)
trap 'rm -rf "$work"' EXIT

# The cache starts empty, so that no earlier run's proofs can help.
export STET_CACHE="$work/cache"

# Makes a new program of NAME.stet, releases it, and expects it to print NAME.txt.
expect_release() (
  echo "releasing $1"
  stet new "$work/$1" tool
  cd "$work/$1"
  stet add "$package" local/spread
  rm -r src/main.tests src/rules.stet test
  cp "$work/$1.stet" src/main.stet
  stet check --fix
  stet release
  out/main > printed.txt
  diff "$work/$1.txt" printed.txt
)

# Each of README.md's examples is followed by what it prints.
cd "$work"
awk '
  /^```stet/ { file = "example_" ++count ".stet"; next }
  /^```text/ { file = "example_" count ".txt"; next }
  /^```/ { file = "" }
  file != "" { print > file }
' "$package/README.md"

for example in example_*.stet; do
  expect_release "${example%.stet}"
done

# A release only proves the claims that the program relies on. The examples have fixed input, so
# this one passes on whatever it's given, and makes claims of its own that rest on the package's.
cat > any_caller.stet <<'END'
import local/spread { Graph }

fn unreached_by(node_count: Size, links: [(Int, Int)], starts: [Int]) -> List<Int> {
  claim never panics
  claim terminates
  claim if succeeds { every node in result { 0 <= node < node_count } }

  spread.plan(Graph.new(node_count, links), starts).unreached
}

fn relays_for(graph: Graph, starts: [Int], wanted: [Int], barred: [Int], canary: Int?) -> List<Int> {
  claim never panics
  claim terminates
  claim if succeeds { every relay in result { not starts.has(relay) } }

  spread.plan_for(graph, starts, wanted, barred, canary).relays
}

fn main() {
  nodes = Env.args().filter_map(arg => arg.to_int())
  links = nodes.map(node => (0, node))
  unreached = unreached_by(2, links, nodes)
  relays = relays_for(Graph.new(2, links), nodes, nodes, nodes, nodes.first())
  Console.print("{unreached} {relays}")
}
END
echo '[0, 1] []' > any_caller.txt
expect_release any_caller
