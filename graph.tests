test "a link works both ways" {
  graph = Graph.new(3, [(0, 1)])
  expect graph.has_link(0, 1) and graph.has_link(1, 0)
  expect not graph.has_link(0, 2) and not graph.has_link(3, 0) and not graph.has_link(0, -1)
}

test "a node isn't its own neighbor" { expect not Graph.new(1, [(0, 0)]).has_link(0, 0) }

test "a link to a node that isn't there is refused" {
  expect Graph.new(3, [(0, 1), (1, 3)]) fails NoSuchNode { node: 3, node_count: 3 }
  expect Graph.new(3, [(-1, 0)]) fails NoSuchNode { node: -1, node_count: 3 }
  expect Graph.new(0, [(0, 0)]) fails NoSuchNode { node: 0, node_count: 0 }
}

expect "{NoSuchNode { node: 3, node_count: 3 }}"
  == "there's no node 3 in a graph of 3 nodes, numbered from 0"

test "a refusal counts a single node in the singular" {
  refusal = NoSuchNode { node: 1, node_count: 1 }
  expect Graph.new(1, [(0, 1)]) fails NoSuchNode { node: 1, node_count: 1 }
  expect "{refusal}" == "there's no node 1 in a graph of 1 node, numbered from 0"
}

test "`neighbors` lists a link as often as it was given, and leaves out a loop" {
  expect Graph.new(3, [(0, 1), (1, 0), (1, 1), (1, 2)]).neighbors == [[1, 1], [0, 0, 2], [1]]
}

test "barring nodes leaves the graph that the other links make" (
  picks: List<(u8, u8)>,
  barred_picks: List<u8>,
) {
  links = picks.map(((a, b)) => (Int(a) % 20, Int(b) % 20))
  barred = barred_picks.map(pick => Int(pick) % 20)
  others = links.filter(((a, b)) => not barred.has(a) and not barred.has(b))
  expect Graph.new(20, links).without(barred).neighbors == Graph.new(20, others).neighbors
}
