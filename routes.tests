import ./notation { rounds_of }

// Node 0 calls a leaf, 1, and then 2, which has a leaf, and last 4, which leads a path to 6.
fn routes_to(wanted: [Int]) -> Routes {
  graph = Graph.new(7, [(0, 1), (0, 2), (2, 3), (0, 4), (4, 5), (5, 6), (0, 6)])
  rounds = rounds_of([[(0, 1)], [(0, 2)], [(0, 4), (2, 3)], [(4, 5)], [(5, 6)]])
  Routes.along(graph, [0], graph.flags_for(wanted), rounds)
}

test "calls that lead to no wanted node are dropped, and leave no gap" {
  expect routes_to([3]).rounds == rounds_of([[(0, 2)], [(2, 3)]])
  expect routes_to([]).rounds.is_empty() and routes_to([0]).rounds.is_empty()
}

test "the calls that are kept are reordered, with the longest branch first" {
  expect routes_to([1, 6]).rounds == rounds_of([[(0, 4)], [(0, 1), (4, 5)], [(5, 6)]])
}

test "a relay is neither a start nor wanted" {
  is_wanted = [false, false, false, true, false, true, true]
  expect routes_to([3, 5, 6]).relays(is_wanted) == [2, 4]
}
