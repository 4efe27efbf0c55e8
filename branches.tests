fn measured(node_count: Size, links: [(Int, Int)], starts: [Int]) -> Branches {
  graph = Graph.new(node_count, links)
  Branches.measure(graph, Forest.grow(graph, starts))
}

test "a branch's need is neither its depth nor its size" {
  // Node 1 leads a path of three more, 5 has two children with one each, and 10 has four leaves.
  path = [(0, 1), (1, 2), (2, 3), (3, 4)]
  fork = [(0, 5), (5, 6), (5, 7), (6, 8), (7, 9)]
  star = [(0, 10), (10, 11), (10, 12), (10, 13), (10, 14)]
  branches = measured(15, path[..] + fork[..] + star[..], [0])
  expect [1, 5, 10].map(node => branches.need[node]) == [3, 3, 4]
  expect branches.longest_first[0] == [10, 1, 5]
  expect branches.need[0] == 6
}

test "only a tree with one way in hangs" {
  // A stalk from 0 to 1, a triangle of 1, 2 and 3, and a tail from 3.
  links = [(0, 1), (1, 2), (2, 3), (3, 1), (3, 4), (4, 5)]
  expect measured(6, links, [0]).hangs == [false, false, false, false, true, true]
  expect measured(6, links, [1]).hangs == [true, false, false, false, true, true]
  expect measured(6, links, [1, 5]).hangs == [true, false, false, false, false, false]
}

test "of two branches that need as long, the larger is more urgent" {
  // Node 1 leads a path of two more, and 2 has a leaf as well.
  graph = Graph.new(8, [(0, 1), (0, 2), (1, 3), (3, 4), (2, 5), (5, 6), (2, 7)])
  forest = Forest.grow(graph, [0])
  expect Branches.measure(graph, forest).by_urgency(forest)[..3] == [0, 2, 1]
}
