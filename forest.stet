// The breadth-first forest, which joins each reachable node to its nearest starting node.

import ./graph { Graph }

// Each list but `order` has an item for every node of the graph.
pub type Forest {
  pub readonly order: List<Int>,   // The reachable nodes, nearest first.
  pub readonly depth: List<Int>,   // The links from the nearest start, or -1 if it's unreachable.
  pub readonly parent: List<Int>,  // This is -1 for a start or an unreachable node.
  pub readonly children: List<List<Int>>,
}

pub fn Forest.grow(graph: Graph, starts: [Int]) -> Forest {
  require starts.all(start => graph.has_node(start))

  var order = List<Int>()
  var depth = List.filled(graph.node_count(), -1)
  var parent = List.filled(graph.node_count(), -1)
  var children = List.filled(graph.node_count(), List<Int>())
  for start in starts {
    if depth[start] < 0 {
      depth[start] = 0
      order.push(start)
    }
  }

  var at = 0
  while at < order.size {
    node = order[at]
    for neighbor in graph.neighbors[node] {
      if depth[neighbor] < 0 {
        depth[neighbor] = depth[node] + 1
        parent[neighbor] = node
        children[node].push(neighbor)
        order.push(neighbor)
      }
    }

    at += 1
  }

  Forest { order, depth, parent, children }
}

pub fn Forest.reaches(self, node: Int) -> Bool { @depth[node] >= 0 }

pub fn Forest.is_start(self, node: Int) -> Bool { @depth[node] == 0 }

pub fn Forest.unreached(self) -> List<Int> {
  var nodes = List<Int>()
  for node in 0..@depth.size {
    if not @reaches(node) { nodes.push(node) }
  }

  nodes
}
