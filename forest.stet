// The breadth-first forest, which joins each reachable node to its nearest starting node.

part proofs/forest

import ./graph { Graph }
import ./rules { has_item }
import ./schedule { Call }

// Each list but `order` has an item for every node of the graph.
pub type Forest {
  pub readonly order: List<Int>,   // The reachable nodes, nearest first.
  pub readonly depth: List<Int>,   // The links from the nearest start, or -1 if it's unreachable.
  pub readonly parent: List<Int>,  // This is -1 for a start or an unreachable node.
  pub readonly children: List<List<Int>>,
}
  claim is_nearest_first(@order, @depth) and is_family(@depth, @parent, @children)

pub fn Forest.grow(graph: Graph, starts: [Int]) -> Forest {
  require starts.all(start => graph.has_node(start))
  claim never panics
  claim terminates
  claim result.spans(graph, starts)

  var order = List<Int>()
  var depth = List.filled(graph.node_count(), -1)
  var parent = List.filled(graph.node_count(), -1)
  var children = List.filled(graph.node_count(), List<Int>())
  for at, start in starts {
    invariant every node, node_depth in depth {
      node_depth == if starts[..at].has(node) { 0 } else { -1 }
    }

    if depth[start] < 0 {
      depth[start] = 0
      order.push(start)
    }
  }

  var at = 0
  while at < order.size {
    invariant is_nearest_first(order, depth) and is_family(depth, parent, children)

    invariant at == order.size or every other in order { depth[other] <= depth[order[at]] + 1 }
    decreases graph.node_count() - at

    proof pigeonhole_in_range(order, node => node, 0, graph.node_count())
    node = order[at]
    for seen, neighbor in graph.neighbors[node] {
      invariant at < order.size and order[at] == node
      invariant is_nearest_first(order, depth) and is_family(depth, parent, children)
      invariant is_rooted(graph, starts, depth, parent)
      invariant every i in 0..at {
        is_near_all(graph.neighbors[order[i]], depth, depth[order[i]])
      }

      invariant every other in order { depth[other] <= depth[node] + 1 }
      invariant is_near_all(graph.neighbors[node][..seen], depth, depth[node])

      if depth[neighbor] < 0 {
        depth[neighbor] = depth[node] + 1
        parent[neighbor] = node
        children[node].push(neighbor)
        order.push(neighbor)
      }
    }

    at += 1
  }

  Forest { order, depth, parent, children }
}

pub fn Forest.reaches(self, node: Int) -> Bool { @depth[node] >= 0 }

pub fn Forest.is_start(self, node: Int) -> Bool { @depth[node] == 0 }

pub fn Forest.unreached(self) -> List<Int> {
  claim every node: Int {
    result.has(node) == (0 <= node < @depth.size and not @reaches(node))
  }

  claim every i in 1..result.size { result[i - 1] < result[i] }

  var nodes = List<Int>()
  for node in 0..@depth.size {
    if not @reaches(node) { nodes.push(node) }
  }

  nodes
}

// Whether this is a breadth-first forest of that graph, from those starts.
pub spec fn Forest.spans(self, graph: Graph, starts: [Int]) -> Bool {
  is_rooted(graph, starts, @depth, @parent) and every node, depth in @depth {
    if depth >= 0 { is_near_all(graph.neighbors[node], @depth, depth) }
  }
}

// Whether this is the whole forest, or that with some of its branches cut off.
pub spec fn Forest.is_cut_from(self, whole: Forest) -> Bool {
  @depth.size == whole.depth.size and every node, depth in @depth {
    depth < 0 or (depth == whole.depth[node] and @parent[node] == whole.parent[node])
  }
}

// The node's forebear at that depth, or the node itself if it's no deeper.
pub spec fn Forest.ancestor(self, node: Int, level: Int) -> Int {
  decreases @depth.get(node) else 0

  if @depth.get(node) is some(depth) and depth > max(level, 0) {
    @ancestor(@parent[node], level)
  } else {
    node
  }
}

// The number of nodes that descend from this one, counting itself.
pub spec fn Forest.branch_size(self, node: Int) -> Int {
  claim 0 <= result <= @depth.size

  level = @depth.get(node) else return 0
  range_list(0, @depth.size).count(other => @ancestor(other, level) == node)
}

// `order` has each node that has a depth, once, and the shallower ones come first.
spec fn is_nearest_first(order: [Int], depth: [Int]) -> Bool {
  (every i, node in order { 0 <= node < depth.size and 0 <= depth[node] <= i })
    and (every node, node_depth in depth { node_depth < 0 or order.has(node) })
    and every i in 0..order.size {
      every j in 0..i { order[j] != order[i] and depth[order[j]] <= depth[order[i]] }
    }
}

spec fn is_family(depth: [Int], parent: [Int], children: [List<Int>]) -> Bool {
  parent.size == depth.size
    and children.size == depth.size
    and (every node, above in parent {
      if depth[node] > 0 {
        0 <= above < depth.size and depth[above] == depth[node] - 1 and children[above].has(node)
      } else {
        above == -1
      }
    })
    and every node, below in children { are_children(below, node, parent) }
}

// Whether these are different children of that node.
pub spec fn are_children(nodes: [Int], node: Int, parent: [Int]) -> Bool {
  nodes.all_distinct(child => child)
    and every child in nodes { 0 <= child < parent.size and parent[child] == node }
}

// The roots are the starts, and each other node is linked to its parent.
spec fn is_rooted(graph: Graph, starts: [Int], depth: [Int], parent: [Int]) -> Bool {
  depth.size == graph.neighbors.size
    and parent.size == depth.size
    and (every start in starts { 0 <= start < depth.size })
    and every node, node_depth in depth {
      (node_depth == 0) == starts.has(node)
        and (node_depth <= 0 or graph.has_link(parent[node], node))
    }
}

spec fn is_near_all(neighbors: [Int], depth: [Int], node_depth: Int) -> Bool {
  every neighbor in neighbors {
    0 <= neighbor < depth.size and 0 <= depth[neighbor] <= node_depth + 1
  }
}
