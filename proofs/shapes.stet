// Why the usual definitions of a tree meet the one in rules.stet.

part of proved

// Two paths to a node that agree on their first `shared` nodes agree on the rest. If they parted,
// they'd close a cycle where they met again.
proof fn paths_stay_together(graph: Graph, starts: [Int], a: List<Int>, b: List<Int>, shared: Int) {
  require rules.reaches_no_cycle(graph, starts)
  require rules.is_path(graph, starts, a), rules.is_path(graph, starts, b)
  require a[a.size - 1] == b[b.size - 1]
  require 1 <= shared <= min(a.size, b.size), every i in 0..shared { a[i] == b[i] }
  decreases a.size - shared
  claim a == b

  if shared == a.size or shared == b.size {
    prove a.size == b.size
  } else if a[shared] == b[shared] {
    paths_stay_together(graph, starts, a, b, shared + 1)
  } else {
    prove b[shared..].has(a[shared..][a.size - shared - 1])
    spec out = shared + (a[shared..].find_where(node => b[shared..].has(node)) else 0)
    spec back = shared + (b[shared..].find(a[out]) else 0)
    prove a[out] == b[back]
    prove every i in shared..out {
      every j in shared..back { a[i] != b[j] }
    }

    spec ring = a[shared - 1..out + 1] + b[shared..back].reversed()
    closes_a_cycle(graph, starts, a, b, shared, out, back)
    prove rules.is_path(graph, starts, a[..shared])
    prove rules.is_reachable(graph, starts, ring[0])
    pigeonhole_in_range(ring, node => node, 0, graph.neighbors.size)
    prove false
  }
}

proof fn closes_a_cycle(
  graph: Graph,
  starts: [Int],
  a: [Int],
  b: [Int],
  shared: Int,
  out: Int,
  back: Int,
) {
  require rules.is_path(graph, starts, a), rules.is_path(graph, starts, b)
  require 1 <= shared <= out < a.size, shared <= back < b.size
  require a[shared - 1] == b[shared - 1], a[shared] != b[shared], a[out] == b[back]
  require every i in shared..out {
    every j in shared..back { a[i] != b[j] }
  }

  claim rules.is_cycle(graph, a[shared - 1..out + 1] + b[shared..back].reversed())
}
