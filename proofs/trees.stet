// Why a tree, as rules.stet defines one, is always given to `serve_longest_first`, and why the
// schedule that it makes keeps the rules.

part of trees

// Any other link would be a second way to reach its deeper end.
proof fn links_parent_to_child(graph: Graph, starts: [Int], forest: Forest, near: Int, far: Int) {
  require forest.spans(graph, starts), rules.is_tree(graph, starts)
  require graph.has_link(near, far), 0 <= forest.depth[near] <= forest.depth[far]
  claim forest.parent[far] == near

  spec direct = forest.path_to(far)
  spec detour = forest.path_to(near) + [far]
  prove rules.is_path(graph, starts, detour)
  prove direct == detour  // Both end at `far`, and a tree has only one such path.
}

proof fn branch_hangs(graph: Graph, starts: [Int], forest: Forest, branches: Branches, node: Int) {
  require forest.spans(graph, starts),
    branches.measures(graph, forest),
    rules.is_tree(graph, starts)
  require graph.has_node(node), forest.depth[node] > 0
  decreases forest.order.size - forest.depth[node]
  claim branches.hangs[node]

  prove every neighbor in graph.neighbors[node] {
    neighbor == forest.parent[node]
      or (forest.parent[neighbor] == node and branches.hangs[neighbor])
  } by {
    if forest.depth[neighbor] <= forest.depth[node] {
      links_parent_to_child(graph, starts, forest, neighbor, node)
    } else {
      links_parent_to_child(graph, starts, forest, node, neighbor)  // So it's a child.
      branch_hangs(graph, starts, forest, branches, neighbor)
    }
  }
}

pub proof fn tree_is_recognized(graph: Graph, starts: [Int], forest: Forest, branches: Branches) {
  require forest.spans(graph, starts), branches.measures(graph, forest)
  require rules.is_tree(graph, starts)
  claim every node in forest.order { forest.is_start(node) or branches.hangs[node] } by {
    if forest.depth[node] > 0 { branch_hangs(graph, starts, forest, branches, node) }
  }
}

// Whether `rounds` has just the calls that `arrival` tells of, each in the child's turn, and no
// empty round. A node's arrival is 0 until it has been given a call.
spec fn records(forest: Forest, turns: [List<Int>], arrival: [Int], rounds: [List<Call>]) -> Bool {
  arrival.size == forest.depth.size
    and turns.size == arrival.size
    and (every node, done in arrival {
      0 <= done <= rounds.size and (done == 0 or rules.is_called(rounds[done - 1], node))
    })
    and (every round, calls in rounds {
      every call in calls {
        0 <= call.to < arrival.size
          and forest.depth[call.to] > 0
          and call.from == forest.parent[call.to]
          and arrival[call.to] == round + 1
          and (arrival[call.from] > 0 or forest.depth[call.from] == 0)
          and turns[call.from].get(round - arrival[call.from]) == call.to
      }
    })
    and every calls in rounds { not calls.is_empty() and calls.all_distinct(call => call.to) }
}

// Every node that isn't a start has been given its call.
pub spec fn is_finished(
  forest: Forest,
  turns: [List<Int>],
  arrival: [Int],
  rounds: [List<Call>],
) -> Bool {
  are_turns(forest, turns)
    and records(forest, turns, arrival, rounds)
    and every node, depth in forest.depth { (depth > 0) == (arrival[node] > 0) }
}

pub proof fn arrivals_are_in_time(
  starts: [Int],
  forest: Forest,
  turns: [List<Int>],
  arrival: [Int],
  rounds: [List<Call>],
) {
  require is_finished(forest, turns, arrival, rounds)
  require every node, depth in forest.depth { (depth == 0) == starts.has(node) }
  claim every done in 0..=rounds.size {
    every node, depth in forest.depth {
      rules.has_item(starts, rounds, done, node) == (depth >= 0 and arrival[node] <= done)
    }
  }

  claim rules.sends_after_receiving(starts, rounds) and rules.has_one_call_at_a_time(rounds)
  claim rules.never_repeats(starts, rounds)
}

proof fn finished_schedule_is_sound(
  graph: Graph,
  starts: [Int],
  forest: Forest,
  turns: [List<Int>],
  arrival: [Int],
  rounds: [List<Call>],
) {
  require forest.spans(graph, starts), is_finished(forest, turns, arrival, rounds)
  claim rules.is_schedule(graph, starts, rounds) and rules.never_repeats(starts, rounds)

  arrivals_are_in_time(starts, forest, turns, arrival, rounds)
}

pub proof fn calls_in_turn(
  forest: Forest,
  turns: [List<Int>],
  arrival: [Int],
  rounds: [List<Call>],
  node: Int,
) {
  require is_finished(forest, turns, arrival, rounds), forest.order.has(node)
  claim every turn, child in turns[node] {
    forest.order.has(child)
      and arrival[child] == arrival[node] + turn + 1
      and rules.is_called(rounds[arrival[node] + turn], child)
  }
}

// The rounds go on until the child whose branch ends last has had all that it needs.
pub proof fn branch_takes_its_need(
  forest: Forest,
  branches: Branches,
  arrival: [Int],
  rounds: [List<Call>],
  node: Int,
) {
  require branches.knows_needs(forest), is_finished(forest, branches.longest_first, arrival, rounds)
  require forest.order.has(node)
  decreases rounds.size - arrival[node]
  claim arrival[node] + branches.need[node] <= rounds.size

  calls_in_turn(forest, branches.longest_first, arrival, rounds, node)
  prove every child in branches.longest_first[node] {
    arrival[child] + branches.need[child] <= rounds.size
  } by {
    branch_takes_its_need(forest, branches, arrival, rounds, child)
  }
}

// Whether each node's `room` is enough rounds to call its children in turn, and give each its own.
pub spec fn has_room(forest: Forest, turns: [List<Int>], room: [Int]) -> Bool {
  are_turns(forest, turns) and room.size == turns.size and every node in forest.order {
    room[node] >= 0 and every turn, child in turns[node] { turn + 1 + room[child] <= room[node] }
  }
}

proof fn branch_fits_its_start(
  forest: Forest,
  turns: [List<Int>],
  room: [Int],
  arrival: [Int],
  rounds: [List<Call>],
  node: Int,
) {
  require is_finished(forest, turns, arrival, rounds), has_room(forest, turns, room)
  require forest.order.has(node)
  decreases forest.depth[node]
  claim any start in forest.order {
    forest.depth[start] == 0 and arrival[node] + room[node] <= room[start]
  }

  if forest.depth[node] > 0 {
    spec parent = forest.parent[node]
    branch_fits_its_start(forest, turns, room, arrival, rounds, parent)

    // The node's turn and its room both come out of its parent's room.
    prove arrival[node] + room[node] <= arrival[parent] + room[parent]
  }
}

pub proof fn rounds_fit_a_start(
  forest: Forest,
  turns: [List<Int>],
  room: [Int],
  arrival: [Int],
  rounds: [List<Call>],
) {
  require is_finished(forest, turns, arrival, rounds), has_room(forest, turns, room)
  claim rounds.size == 0
    or any start in forest.order { forest.depth[start] == 0 and rounds.size <= room[start] }

  if rounds.last() is some(calls) {
    branch_fits_its_start(forest, turns, room, arrival, rounds, calls[0].to)
  }
}

proof fn leaves_no_gap(forest: Forest, turns: [List<Int>], arrival: [Int], rounds: [List<Call>]) {
  require is_finished(forest, turns, arrival, rounds)
  claim calls_every_child(forest, rounds) and rules.keeps_calling(rounds)

  prove every round in 1..rounds.size {
    every call in rounds[round] {
      rules.is_called(rounds[round - 1], call.from) or rules.sends(rounds[round - 1], call.from)
    }
  } by {
    spec turn = round - arrival[call.from]
    if turn > 0 {
      calls_in_turn(forest, turns, arrival, rounds, call.from)

      // On its first turn it has just heard, and on any other it has just called another child.
      prove rules.is_called(rounds[round - 1], turns[call.from][turn - 1])
    }
  }
}

// The child that a node calls in a round.
spec fn callee_of(branches: Branches, arrival: [Int], round: Int, node: Int) -> Int {
  children = branches.longest_first.get(node) else return -1
  children.get(round - (arrival.get(node) else 0)) else -1
}

// A rival can only have a parent call a child, and that parent is calling one that needs as long.
proof fn is_matched_in_turn(
  graph: Graph,
  starts: [Int],
  forest: Forest,
  branches: Branches,
  arrival: [Int],
  rounds: [List<Call>],
  round: Int,
  call: Call,
) {
  require forest.spans(graph, starts), branches.measures(graph, forest), branches.all_hang(forest)
  require is_finished(forest, branches.longest_first, arrival, rounds), 0 <= round < rounds.size
  require graph.has_link(call.to, call.from),
    rules.has_item(starts, rounds, round, call.from),
    not rules.has_item(starts, rounds, round, call.to)

  spec callee = callee_of(branches, arrival, round, call.from)
  claim forest.order.has(callee)
    and forest.parent[callee] == call.from
    and branches.need[callee] >= branches.need[call.to]
    and rules.is_called(rounds[round], callee)

  prove forest.depth[call.from] >= 0 and arrival[call.from] <= round
  prove forest.order.has(call.to) and forest.order.has(call.from)
  calls_in_turn(forest, branches.longest_first, arrival, rounds, call.from)
  prove branches.longest_first[call.from].has(call.to)
}

proof fn favors_the_longest(
  graph: Graph,
  starts: [Int],
  forest: Forest,
  branches: Branches,
  arrival: [Int],
  rounds: [List<Call>],
) {
  require forest.spans(graph, starts), branches.measures(graph, forest), branches.all_hang(forest)
  require is_finished(forest, branches.longest_first, arrival, rounds)
  claim branches.are_favored(graph, starts, forest, rounds)

  prove every need: Int {
    every round, calls in rounds {
      every rival: List<Call> {
        if rules.can_follow(graph, starts, rounds, round, rival) {
          rules.count_called(rival, branches.as_urgent_as(forest, need, 0))
            <= rules.count_called(calls, branches.as_urgent_as(forest, need, 0))
        }
      }
    }
  } by {
    spec favored = branches.as_urgent_as(forest, need, 0)
    spec theirs = rival.filter(call => favored.has(call.to))
    spec ours = calls.filter(call => favored.has(call.to)).map(call => call.to)
    prove every call in theirs {
      callee = callee_of(branches, arrival, round, call.from)
      favored.has(callee)
        and rules.is_called(calls, callee)
        and forest.parent.get(callee) == call.from
    } by {
      is_matched_in_turn(graph, starts, forest, branches, arrival, rounds, round, call)
    }

    prove theirs.all_distinct(call => call.from)
    pigeonhole(theirs, call => callee_of(branches, arrival, round, call.from), ours)
  }
}

proof fn finished_schedule_suits(
  forest: Forest,
  branches: Branches,
  arrival: [Int],
  rounds: [List<Call>],
) {
  require branches.knows_needs(forest), is_finished(forest, branches.longest_first, arrival, rounds)
  claim suits_its_graph(forest, branches, rounds)
  claim is_need_of_a_start(forest, branches, rounds.size) by {
    rounds_fit_a_start(forest, branches.longest_first, branches.need, arrival, rounds)
    prove every node in forest.order { branches.need[node] <= rounds.size } by {
      branch_takes_its_need(forest, branches, arrival, rounds, node)
    }
  }

  prove every graph: Graph {
    every starts: List<Int> {
      if forest.spans(graph, starts) and branches.measures(graph, forest) {
        rules.is_schedule(graph, starts, rounds)
          and rules.never_repeats(starts, rounds)
          and if branches.all_hang(forest) { branches.are_favored(graph, starts, forest, rounds) }
      }
    }
  } by {
    finished_schedule_is_sound(graph, starts, forest, branches.longest_first, arrival, rounds)
    if branches.all_hang(forest) {
      favors_the_longest(graph, starts, forest, branches, arrival, rounds)
    }
  }
}

proof fn longest_first_suits(forest: Forest, branches: Branches, rounds: [List<Call>]) {
  require branches.knows_needs(forest), takes_turns(forest, branches.longest_first, rounds)
  claim suits_its_graph(forest, branches, rounds)
    and is_need_of_a_start(forest, branches, rounds.size)

  prove every arrival: List<Int> {
    if is_finished(forest, branches.longest_first, arrival, rounds) {
      suits_its_graph(forest, branches, rounds)
        and is_need_of_a_start(forest, branches, rounds.size)
    }
  } by {
    finished_schedule_suits(forest, branches, arrival, rounds)
  }
}
