import ./model
import ./plain
import ./schedule { is_broadcast }

fn expect_fewest_rounds(links: [(Int, Int)], start: Int) {
  graph = Graph.new(links.size + 1, links)
  forest = Forest.grow(graph, [start])
  branches = Branches.measure(graph, forest)
  expect are_all_trees(forest, branches)

  rounds = serve_longest_first(forest, branches)
  expect is_broadcast(graph, [start], rounds)
  expect rounds.size == model.fewest_rounds(links, [start])
}

test "every tree of up to 7 nodes gets the fewest rounds" {
  var links = List<(Int, Int)>()
  for node in 1..each(1..=7) { links.push((each(0..node), node)) }
  expect_fewest_rounds(links, 0)
}

test "a larger tree gets the fewest rounds from any start" (picks: [u16; 10], start: u8) {
  expect_fewest_rounds(plain.tree_of(picks), Int(start) % (picks.size + 1))
}

test "children are called in the turns that are given, even if that takes longer" {
  forest = Forest.grow(Graph.new(4, [(0, 1), (1, 2), (0, 3)]), [0])
  expect serve_in_turn(forest, [[3, 1], [2], [], []])
    == [[Call { from: 0, to: 3 }], [Call { from: 0, to: 1 }], [Call { from: 1, to: 2 }]]
}

fn counts_as_trees(links: [(Int, Int)], starts: [Int]) -> Bool {
  graph = Graph.new(5, links)
  forest = Forest.grow(graph, starts)
  are_all_trees(forest, Branches.measure(graph, forest))
}

test "repeated links, loops and cycles out of reach don't spoil a tree" {
  expect counts_as_trees([(0, 1), (1, 0), (1, 1), (2, 3), (3, 4), (4, 2)], [0])
}

test "a cycle, or a start on each side, gives a node a choice" {
  expect not counts_as_trees([(0, 1), (1, 2), (2, 0)], [0])
  expect not counts_as_trees([(0, 1), (1, 2)], [0, 2])
}
