import ./notation { rounds_of }

// The nodes 0, 1 and 2 form a triangle, 3 hangs from 2, and 4 stands alone.
fn accepts(starts: [Int], rounds: [List<(Int, Int)>]) -> Bool {
  graph = Graph.new(5, [(0, 1), (1, 2), (2, 0), (2, 3)])
  is_broadcast(graph, starts, rounds_of(rounds))
}

test "a schedule that keeps the rules is accepted" {
  expect accepts([0], [[(0, 2)], [(0, 1), (2, 3)]])
  expect accepts([0], [[(0, 1)], [], [(1, 2)], [(2, 3)]])
  expect accepts([0, 3], [[(0, 1), (3, 2)]])
  expect accepts([4], [])
  expect accepts([], [])
}

test "a node can't send before it has received" {
  expect not accepts([0], [[(2, 3)], [(0, 2)], [(0, 1)]])
  expect not accepts([0], [[(0, 2), (2, 3)], [(0, 1)]])
}

test "a node can't take part in two calls in a round" {
  expect not accepts([0], [[(0, 1), (0, 2)], [(2, 3)]])
  expect not accepts([0, 1, 3], [[(0, 2), (1, 2)]])
}

test "a call needs a link" {
  expect not accepts([0], [[(0, 2)], [(0, 3), (2, 1)]])
  expect not accepts([4], [[(4, each(-1, 4, 5))]])
  expect not accepts([0, 1, 2], [[(each(-1, 5), 3)]])
}

test "a node can't receive what it already has" {
  expect not accepts([0], [[(0, 2)], [(0, 1), (2, 3)], [(1, 2)]])
  expect not accepts([0], [[(0, 2)], [(0, 1), (2, 3)], [(1, 0)]])
}

test "a reachable node can't be left out" { expect not accepts([0], [[(0, 2)], [(0, 1)]]) }

test "a starting node has to be in the graph" { expect not accepts([each(-1, 5)], []) }
