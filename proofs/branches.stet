// Why a branch needs fewer rounds than it has nodes, so that measuring it can't overflow.

part of branches

proof fn needs_less_than_its_size(forest: Forest, node: Int, children: [Int], need: [Int]) {
  require 0 <= node < forest.depth.size,
    forest.depth[node] >= 0,
    are_children(children, node, forest.parent)
  require every child in forest.children[node] { children.has(child) }
  require need.size == forest.depth.size,
    every child in children { 0 <= need[child] < forest.branch_size(child) }
  claim forest.branch_size(node) > 0
  claim every turn, child in children { turn + 1 + need[child] < forest.branch_size(node) }

  branch_adds_up(forest, node, children)
  prove every turn, child in children { turn + 1 + need[child] < forest.branch_size(node) } by {
    prove children[..turn].sum(other => forest.branch_size(other)) >= turn
    prove children[turn + 1..].sum(other => forest.branch_size(other)) >= 0
  }
}
