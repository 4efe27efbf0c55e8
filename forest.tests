test "each node joins its nearest start" {
  path = Graph.new(6, [(0, 1), (1, 2), (2, 3), (3, 4), (4, 5)])
  forest = Forest.grow(path, [0, 5])
  expect forest.order == [0, 5, 1, 4, 2, 3]
  expect forest.depth == [0, 1, 2, 2, 1, 0]
  expect forest.parent == [-1, 0, 1, 4, 5, -1]
}

test "a start or a link that's repeated counts once" {
  forest = Forest.grow(Graph.new(2, [(0, 1), (1, 0)]), [0, 0])
  expect forest.order == [0, 1] and forest.children[0] == [1]
}

test "a node with no way to a start isn't reached" {
  forest = Forest.grow(Graph.new(4, [(0, 1), (2, 3)]), [1])
  expect forest.order == [1, 0] and not forest.reaches(2) and not forest.reaches(3)
}
