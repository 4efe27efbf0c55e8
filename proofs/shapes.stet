// Why the usual definitions of a tree meet the one in rules.stet.

part of proved

// Two paths to a node that agree on their first `shared` nodes agree on the rest. If they parted,
// they'd close a cycle where they met again.
proof fn paths_stay_together(graph: Graph, starts: [Int], a: List<Int>, b: List<Int>, shared: Int) {
  require rules.reaches_no_cycle(graph, starts)
  require rules.is_path(graph, starts, a), rules.is_path(graph, starts, b)
  require a[a.size - 1] == b[b.size - 1]
  require 1 <= shared <= min(a.size, b.size), every i in 0..shared { a[i] == b[i] }
  decreases a.size - shared
  claim a == b

  if shared == a.size or shared == b.size {
    prove a.size == b.size  // Otherwise the longer one would come to the last node twice.
  } else if a[shared] == b[shared] {
    paths_stay_together(graph, starts, a, b, shared + 1)
  } else {
    spec out = shared + (a[shared..].find_where(node => b[shared..].has(node)) else 0)
    spec back = shared + (b[shared..].find(a[out]) else 0)

    spec ring = a[shared - 1..out + 1] + b[shared..back].reversed()
    closes_a_cycle(graph, starts, a, b, shared, out, back)
    prove rules.is_path(graph, starts, a[..shared])
    pigeonhole_in_range(ring, node => node, 0, graph.neighbors.size)
    prove false  // That's a cycle that can be reached, so they can't have parted.
  }
}

proof fn closes_a_cycle(
  graph: Graph,
  starts: [Int],
  a: [Int],
  b: [Int],
  shared: Int,
  out: Int,
  back: Int,
) {
  require rules.is_path(graph, starts, a), rules.is_path(graph, starts, b)
  require 1 <= shared <= out < a.size, shared <= back < b.size
  require a[shared - 1] == b[shared - 1], a[shared] != b[shared], a[out] == b[back]
  require every i in shared..out {
    every j in shared..back { a[i] != b[j] }
  }

  claim rules.is_cycle(graph, a[shared - 1..out + 1] + b[shared..back].reversed())
}

spec fn is_all_forest(graph: Graph, forest: Forest) -> Bool {
  forest.parent.size == graph.neighbors.size and every node, neighbors in graph.neighbors {
    every neighbor in neighbors {
      forest.parent[node] == neighbor or forest.parent[neighbor] == node
    }
  }
}

// Where `links` has the link between a node and its parent.
spec fn place_of_link(links: [(Int, Int)], forest: Forest, node: Int) -> Int {
  above = forest.parent.get(node) else return -1
  links.find_where(link => link == (node, above) or link == (above, node)) else -1
}

// Each node but the start uses a different link to reach its parent, which leaves none over.
proof fn forest_has_every_link(graph: Graph, links: [(Int, Int)], start: Int, forest: Forest) {
  require forest.spans(graph, [start]), every depth in forest.depth { depth >= 0 }
  require links.size == graph.neighbors.size - 1
  require every node, neighbors in graph.neighbors {
    every neighbor in neighbors { links.has((node, neighbor)) or links.has((neighbor, node)) }
  }

  claim is_all_forest(graph, forest)

  spec others = range_list(0, graph.neighbors.size).without(start)
  prove every node in others {
    at = place_of_link(links, forest, node)
    forest.depth[node] > 0
      and 0 <= at < links.size
      and (links[at] == (node, forest.parent[node]) or links[at] == (forest.parent[node], node))
  }

  pigeonhole_in_range(others, node => place_of_link(links, forest, node), 0, links.size)
}

// A path can't turn back to a parent, since that's where it came from.
proof fn path_goes_down(graph: Graph, starts: [Int], forest: Forest, path: [Int]) {
  require forest.spans(graph, starts),
    is_all_forest(graph, forest),
    rules.is_path(graph, starts, path)
  decreases path.size
  claim path == forest.path_to(path[path.size - 1])
    and forest.depth.get(path[path.size - 1]) == path.size - 1

  if path.size > 1 { path_goes_down(graph, starts, forest, path[..path.size - 1]) }
}

proof fn forest_is_a_tree(graph: Graph, starts: [Int], forest: Forest) {
  require forest.spans(graph, starts), is_all_forest(graph, forest)
  claim rules.is_tree(graph, starts)

  prove every path: List<Int> {
    if rules.is_path(graph, starts, path) { path == forest.path_to(path[path.size - 1]) }
  } by {
    path_goes_down(graph, starts, forest, path)
  }
}
