// The networks and the timing that large.stet, large_chosen.stet and large_canary.stet share. It
// has no `main`, so it isn't run as a script.

import random
import spread { NoSuchNode }

pub const node_count = 1_000_000

// In the leaf-and-spine network, the spines are numbered first, then the leaves and then the hosts.
pub const spine_count = 16
pub const leaf_count = 20_000
pub const hosts_per_leaf = 49
pub const first_leaf_host = spine_count + leaf_count

pub data WrongPlan { shape: Text }
pub data TooSlow { shape: Text, took: Duration }

// Returns the plan and the time that it took. Each script's limit is about ten times what its
// slowest shape takes, to allow for a slow or busy machine.
pub fn timed<Plan: Owned>(
  shape: Str,
  time_limit: Duration,
  make_plan: fn() -> Plan fails NoSuchNode,
) -> (Plan, Duration) {
  began = Clock.monotonic()
  plan = make_plan()
  took = Clock.monotonic() - began
  if took > time_limit { fail TooSlow { shape, took } }
  (plan, took)
}

// Links each node from `first` on to the one that `other` picks for it.
pub fn link_each(first: Size, other: fn(Int) -> Int) -> List<(Int, Int)> {
  List.filled_by(node_count - first, i => (first + i, other(first + i)))
}

// Every spine is linked to every leaf, and each leaf has the next hosts, until they run out.
pub fn leaf_and_spine_links() -> List<(Int, Int)> {
  uplinks =
    List.filled_by(spine_count * leaf_count, i => (i % spine_count, spine_count + i / spine_count))
  uplinks
    + link_each(first_leaf_host, host => spine_count + (host - first_leaf_host) / hosts_per_leaf)
}

// A random tree, and a mesh that has that tree's links and two more for each node. They're the same
// on every run.
pub fn random_tree_and_mesh() -> (List<(Int, Int)>, List<(Int, Int)>) {
  var rng = random.new(1)
  tree = link_each(1, node => rng.below(node))
  mesh = tree + link_each(1, _ => rng.below(node_count)) + link_each(1, _ => rng.below(node_count))
  (tree, mesh)
}
