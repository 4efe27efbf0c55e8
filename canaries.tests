import ./branches { Branches }
import ./graph { Graph }

// Node 0 has a path from 1 to 4, a leaf, 5, and a fork, 6, with the leaves 7 and 8. Node 9 is out
// of reach. Returns who is called in each round.
fn receivers_for(canary: Int, most_rounds: Int) -> List<List<Int>> {
  graph = Graph.new(10, [(0, 1), (1, 2), (2, 3), (3, 4), (0, 5), (0, 6), (6, 7), (6, 8)])
  forest = Forest.grow(graph, [0])
  usual = trees.serve_longest_first(forest, Branches.measure(graph, forest))
  rounds = serve_early(Routes.along(graph, [0], [true; 10], usual), canary, most_rounds)
  rounds.map(calls => calls.map(call => call.to).sorted())
}

test "a canary that's a start, is out of reach or is already first moves no call" {
  expect receivers_for(each(0, 9, 4), each(4, 5)) == [[1], [2, 6], [3, 5, 7], [4, 8]]
}

test "with a round to spare, every call on the way to the canary goes first" {
  expect receivers_for(8, most_rounds: 5) == [[6], [1, 8], [2, 5, 7], [3], [4]]
  expect receivers_for(5, most_rounds: 5) == [[5], [1], [2, 6], [3, 7], [4, 8]]
}

test "with no round to spare, a call only passes the branches that can wait" {
  expect receivers_for(8, most_rounds: 4) == [[1], [2, 6], [3, 5, 8], [4, 7]]
  expect receivers_for(5, most_rounds: 4) == [[1], [2, 6], [3, 5, 7], [4, 8]]
}

test "a child stops behind the first branch that can't wait, and the others keep their order" {
  var children = [0, 1, 2, 3, 4]
  expect move_ahead(edit children, 3, need: [4, 1, 1, 0, 0], rounds_left: 5) == 1
  expect children == [0, 3, 1, 2, 4]
}
