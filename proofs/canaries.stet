// Why moving the calls on the way to the canary never delays it, keeps within the limit, and delays
// no other node by more than a round.

part of canaries

// Whether these nodes lead down the forest, beginning with a child of a start.
spec fn is_way(forest: Forest, way: [Int]) -> Bool {
  every i, node in way {
    0 <= node < forest.depth.size
      and forest.depth[node] == i + 1
      and (i == 0 or forest.parent[node] == way[i - 1])
  }
}

// The child has come forward to `turn`. Those that it passed are one turn later, and still fit.
spec fn has_passed(
  before: [Int],
  after: [Int],
  child: Int,
  turn: Int,
  need: [Int],
  rounds_left: Int,
) -> Bool {
  was = before.find(child) else return false
  after.size == before.size and 0 <= turn <= was and every i, other in after {
    if i == turn {
      other == child
    } else if turn < i <= was {
      other == before[i - 1] and 0 <= other < need.size and i + 1 + need[other] <= rounds_left
    } else {
      other == before[i]
    }
  }
}

spec fn with_room(room: [Int], node: Int, rounds: Int) -> List<Int> {
  claim result.size == room.size
  claim every other, own in result {
    own == if other == node { rounds } else { room[other] }
  }

  range_list(0, room.size).map(other => if other == node { rounds } else { room[other] })
}

spec fn starts_fit(forest: Forest, room: [Int], most_rounds: Int) -> Bool {
  room.size == forest.depth.size
    and every node in forest.order { forest.depth[node] > 0 or room[node] <= most_rounds }
}

// The first `at` calls of the way have been moved. Nothing that deep has changed, and the next
// sender could be given `rounds_left` in place of its room.
spec fn has_reached(
  routes: Routes,
  way: [Int],
  at: Int,
  turns: [List<Int>],
  room: [Int],
  rounds_left: Int,
) -> Bool {
  forest = routes.forest
  is_way(forest, way)
    and 0 <= at <= way.size
    and trees.has_room(forest, turns, room)
    and (every node in forest.order {
      if forest.depth[node] >= at {
        turns[node] == routes.branches.longest_first[node]
          and room[node] == routes.branches.need[node]
      }
    })
    and if at == 0 {
      starts_fit(forest, room, rounds_left)
    } else {
      node = way[at - 1]
      room[node] <= rounds_left and every turn, child in turns[forest.parent[node]] {
        child != node or turn + 1 + rounds_left <= room[forest.parent[node]]
      }
    }
}

// No child's turn is later than it was, except by one if it's off the way and its parent is on it.
spec fn is_moved(routes: Routes, way: [Int], turns: [List<Int>]) -> Bool {
  turns.size == routes.forest.depth.size and every node in routes.forest.order {
    may_delay = routes.forest.depth[node] == 0 or way.has(node)
    delays_little(routes.branches.longest_first[node], turns[node], way, may_delay)
  }
}

spec fn delays_little(before: [Int], after: [Int], way: [Int], may_delay: Bool) -> Bool {
  every turn, child in after {
    before.get(turn) == child
      or (any later in turn..before.size { before[later] == child })
      or (may_delay and not way.has(child) and before.get(turn - 1) == child)
  }
}

proof fn needs_fit(routes: Routes) {
  spec forest = routes.forest
  spec branches = routes.branches
  claim trees.has_room(forest, branches.longest_first, branches.need)
  claim starts_fit(forest, branches.need, routes.rounds.size)

  prove every arrival: List<Int> {
    if trees.is_finished(forest, branches.longest_first, arrival, routes.rounds) {
      starts_fit(forest, branches.need, routes.rounds.size)
    }
  } by {
    prove every node in forest.order { branches.need[node] <= routes.rounds.size } by {
      trees.branch_takes_its_need(forest, branches, arrival, routes.rounds, node)
    }
  }
}

// Whether `after` is `before` with the call to `way[at]` moved, from its usual turn to this one.
spec fn is_step(
  routes: Routes,
  way: [Int],
  at: Int,
  before: [List<Int>],
  after: [List<Int>],
  rounds_left: Int,
  turn: Int,
) -> Bool {
  is_way(routes.forest, way)
    and 0 <= at < way.size
    and before.size == routes.forest.depth.size
    and after.size == before.size
    and every node, children in after {
      if node == routes.forest.parent[way[at]] {
        before[node] == routes.branches.longest_first[node]
          and has_passed(before[node], children, way[at], turn, routes.branches.need, rounds_left)
      } else {
        children == before[node]
      }
    }
}

proof fn keeps_the_children(
  before: [Int],
  after: [Int],
  child: Int,
  turn: Int,
  need: [Int],
  rounds_left: Int,
) {
  require has_passed(before, after, child, turn, need, rounds_left)
  require before.all_distinct(other => other)
  claim after.all_distinct(other => other)
  claim every other in after { before.has(other) }
  claim every i, other in before { after.has(other) } by {
    prove after[turn] == other or after[i] == other or after.get(i + 1) == other
  }
}

proof fn move_keeps_room(
  routes: Routes,
  way: [Int],
  at: Int,
  before: [List<Int>],
  after: [List<Int>],
  room: [Int],
  rounds_left: Int,
  turn: Int,
) {
  require has_reached(routes, way, at, before, room, rounds_left)
  require is_step(routes, way, at, before, after, rounds_left, turn)

  spec forest = routes.forest
  spec sender = forest.parent[way[at]]
  spec more = with_room(room, sender, rounds_left)
  claim has_reached(routes, way, at + 1, after, more, rounds_left - turn - 1)
  claim rounds_left > turn

  prove forest.order.has(sender) and forest.depth[sender] == at and room[sender] <= rounds_left
  keeps_the_children(
    before[sender],
    after[sender],
    way[at],
    turn,
    routes.branches.need,
    rounds_left,
  )
  prove trees.are_turns(forest, after)
  prove every i, child in after[sender] { i + 1 + room[child] <= rounds_left }
  prove trees.has_room(forest, after, more)
}

proof fn move_delays_little(
  routes: Routes,
  way: [Int],
  at: Int,
  before: [List<Int>],
  after: [List<Int>],
  rounds_left: Int,
  turn: Int,
) {
  require is_moved(routes, way, before), is_step(routes, way, at, before, after, rounds_left, turn)
  claim is_moved(routes, way, after)
}

proof fn arrives_in_time(
  routes: Routes,
  way: [Int],
  turns: [List<Int>],
  rounds: [List<Call>],
  usual: [Int],
  arrival: [Int],
  node: Int,
) {
  spec forest = routes.forest

  require trees.is_finished(forest, routes.branches.longest_first, usual, routes.rounds)
  require trees.is_finished(forest, turns, arrival, rounds)
  require is_way(forest, way), is_moved(routes, way, turns), forest.order.has(node)
  decreases forest.depth[node]

  claim arrival[node] <= usual[node] + if forest.depth[node] == 0 or way.has(node) { 0 } else { 1 }

  if forest.depth[node] > 0 {
    spec parent = forest.parent[node]
    arrives_in_time(routes, way, turns, rounds, usual, arrival, parent)
    trees.calls_in_turn(forest, routes.branches.longest_first, usual, routes.rounds, parent)
    prove turns[parent].has(node)

    // So a delay only begins where a branch leaves the way, and delays never add up.
    prove if way.has(node) { forest.depth[parent] == 0 or way.has(parent) }
  }
}

proof fn timing_does_no_harm(
  routes: Routes,
  way: [Int],
  canary: Int,
  turns: [List<Int>],
  rounds: [List<Call>],
  usual: [Int],
  arrival: [Int],
) {
  spec forest = routes.forest

  require trees.is_finished(forest, routes.branches.longest_first, usual, routes.rounds)
  require trees.is_finished(forest, turns, arrival, rounds)
  require is_way(forest, way), is_moved(routes, way, turns)
  require 0 <= canary < forest.depth.size, forest.depth[canary] <= 0 or way.has(canary)

  claim rules.is_no_later(canary, rounds, routes.rounds) by {
    if forest.depth[canary] > 0 {
      arrives_in_time(routes, way, turns, rounds, usual, arrival, canary)
    }
  }

  claim rounds.size <= routes.rounds.size + 1 by {
    if rounds.last() is some(calls) {
      arrives_in_time(routes, way, turns, rounds, usual, arrival, calls[0].to)
    }
  }
}

proof fn moves_do_no_harm(
  routes: Routes,
  way: [Int],
  canary: Int,
  turns: [List<Int>],
  room: [Int],
  most_rounds: Int,
  rounds: [List<Call>],
) {
  spec forest = routes.forest

  require trees.takes_turns(forest, turns, rounds), trees.calls_every_child(forest, rounds)
  require trees.has_room(forest, turns, room), starts_fit(forest, room, most_rounds)
  require is_way(forest, way), is_moved(routes, way, turns), most_rounds >= 0
  require 0 <= canary < forest.depth.size, forest.depth[canary] <= 0 or way.has(canary)

  claim rules.has_same_calls(rounds, routes.rounds)
  claim rules.is_no_later(canary, rounds, routes.rounds) and rounds.size <= routes.rounds.size + 1
  claim rounds.size <= most_rounds and keeps_time(forest, rounds)

  prove every arrival: List<Int> {
    if trees.is_finished(forest, turns, arrival, rounds) {
      rounds.size <= most_rounds
        and keeps_time(forest, rounds)
        and rules.is_no_later(canary, rounds, routes.rounds)
        and rounds.size <= routes.rounds.size + 1
    }
  } by {
    trees.rounds_fit_a_start(forest, turns, room, arrival, rounds)
    prove every starts: List<Int> {
      if every node, depth in forest.depth { (depth == 0) == starts.has(node) } {
        rules.sends_after_receiving(starts, rounds)
          and rules.has_one_call_at_a_time(rounds)
          and rules.never_repeats(starts, rounds)
      }
    } by {
      trees.arrivals_are_in_time(starts, forest, turns, arrival, rounds)
    }

    prove every usual: List<Int> {
      if trees.is_finished(forest, routes.branches.longest_first, usual, routes.rounds) {
        rules.is_no_later(canary, rounds, routes.rounds) and rounds.size <= routes.rounds.size + 1
      }
    } by {
      timing_does_no_harm(routes, way, canary, turns, rounds, usual, arrival)
    }
  }
}
