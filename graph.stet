// The graph that an item spreads over.

// A link or a list of starting nodes names a node that the graph doesn't have.
pub data NoSuchNode { node: Int, node_count: Size }

NoSuchNode is Shown {
  fn text(self) -> Text {
    "there's no node {@node} in a graph of {@node_count.with_noun("node", "nodes")}, numbered from 0"
  }
}

// Nodes are numbered from 0, and every link works both ways.
pub type Graph { pub readonly neighbors: List<List<Int>> }
  claim every node, neighbors in @neighbors {
    every neighbor in neighbors {
      0 <= neighbor < @neighbors.size and neighbor != node and @neighbors[neighbor].has(node)
    }
  }

// A link may be given more than once, in either direction. One from a node to itself is no use to
// a schedule, and is left out.
pub fn Graph.new(node_count: Size, links: [(Int, Int)]) -> Graph fails NoSuchNode {
  claim never panics
  claim terminates
  claim succeeds == every link in links { 0 <= link.0 < node_count and 0 <= link.1 < node_count }
  claim if fails NoSuchNode(refusal) {
    (any link in links { link.0 == refusal.node or link.1 == refusal.node })
      and not 0 <= refusal.node < node_count
      and refusal.node_count == node_count
  }

  claim if succeeds { result.node_count() == node_count }
  claim if succeeds {
    every a: Int {
      every b: Int {
        result.has_link(a, b) == (a != b and (links.has((a, b)) or links.has((b, a))))
      }
    }
  }

  var neighbors = List.filled(node_count, List<Int>())
  for at, (a, b) in links {
    invariant every x in 0..node_count {
      every y: Int {
        neighbors[x].has(y) == (x != y and (links[..at].has((x, y)) or links[..at].has((y, x))))
      }
    }

    if not 0 <= a < node_count { fail NoSuchNode { node: a, node_count } }
    if not 0 <= b < node_count { fail NoSuchNode { node: b, node_count } }
    if a != b {
      neighbors[a].push(b)
      neighbors[b].push(a)
    }
  }

  Graph { neighbors }
}

pub fn Graph.node_count(self) -> Size { @neighbors.size }

pub fn Graph.has_node(self, node: Int) -> Bool {
  claim result == (0 <= node < @node_count())

  0 <= node < @neighbors.size
}

// Takes time in proportion to the number of links that `a` has.
pub fn Graph.has_link(self, a: Int, b: Int) -> Bool { @has_node(a) and @neighbors[a].has(b) }

// Whether each node of the graph is one of these.
internal fn Graph.flags_for(self, nodes: [Int]) -> List<Bool> {
  require nodes.all(node => @has_node(node))
  claim never panics
  claim result.size == @node_count() and every node, flag in result { flag == nodes.has(node) }

  var flags = List.filled(@node_count(), false)
  for node in nodes { flags[node] = true }

  flags
}

// The same graph with no link to or from a barred node. Every node keeps its number, and the other
// links keep their order.
internal fn Graph.without(self, barred: [Int]) -> Graph {
  require barred.all(node => @has_node(node))
  claim never panics
  claim result.node_count() == @node_count()
  claim every a: Int {
    every b: Int {
      result.has_link(a, b) == (@has_link(a, b) and not barred.has(a) and not barred.has(b))
    }
  }

  is_barred = @flags_for(barred)
  neighbors = List.filled_by(@node_count(), node => {
    @neighbors[node].filter(neighbor => not is_barred[node] and not is_barred[neighbor])
  })

  Graph { neighbors }
}
