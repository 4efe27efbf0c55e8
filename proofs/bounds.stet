// Why no schedule beats the bounds, and why they aren't too low. `rival` is any schedule at all.

part of bounds

// The number of rounds after which a node first has the item, if that's `done` or more. It's one
// more than the rounds that there are if the node never gets it.
spec fn arrival_from(starts: [Int], rival: [List<Call>], done: Int, node: Int) -> Int {
  decreases rival.size + 1 - done
  claim result >= done
  claim result > rival.size or has_item(starts, rival, result, node)
  claim every sooner in done..min(result, rival.size + 1) {
    not has_item(starts, rival, sooner, node)
  }

  if done > rival.size or has_item(starts, rival, done, node) { return done }
  arrival_from(starts, rival, done + 1, node)
}

spec fn arrival(starts: [Int], rival: [List<Call>], node: Int) -> Int {
  arrival_from(starts, rival, 0, node)
}

// The node that it first hears from.
spec fn informer(starts: [Int], rival: [List<Call>], node: Int) -> Int {
  calls = rival.get(arrival(starts, rival, node) - 1) else return -1
  at = calls.find_where(call => call.to == node) else return -1
  calls[at].from
}

// A node that isn't a start first hears in one of the rounds, from a neighbor that heard sooner.
spec fn first_hears(graph: Graph, starts: [Int], rival: [List<Call>], node: Int) -> Bool {
  round = arrival(starts, rival, node)
  from = informer(starts, rival, node)
  if starts.has(node) { return round == 0 }
  1 <= round <= rival.size
    and 0 <= from < graph.neighbors.size
    and graph.has_link(node, from)
    and arrival(starts, rival, from) < round
    and any call in rival[round - 1] { call.from == from and call.to == node }
}

// All that the bounds need to know of a schedule: when each node first hears, and from whom.
spec data Timing { round_count: Int, arrival: List<Int>, informer: List<Int> }

spec fn Timing.fits(self, graph: Graph, starts: [Int]) -> Bool {
  count = graph.neighbors.size
  @arrival.size == count
    and @informer.size == count
    and @round_count >= 0
    and (every node, round in @arrival { round >= 0 and (round == 0) == starts.has(node) })
    and (every node, round in @arrival {
      if 0 < round <= @round_count {
        0 <= @informer[node] < count
          and graph.has_link(node, @informer[node])
          and @arrival[@informer[node]] < round
      }
    })
    and every a in 0..count {
      every b in 0..count {
        if a != b and 0 < @arrival[a] <= @round_count and @arrival[a] == @arrival[b] {
          @informer[a] != @informer[b]
        }
      }
    }
}

spec fn Timing.informs(self, node: Int) -> Bool {
  0 <= node < @arrival.size and @arrival[node] <= @round_count
}

// Whether each marked node of the forest hears from its parent, and has its children marked too.
spec fn Timing.follows(self, forest: Forest, is_marked: [Bool]) -> Bool {
  forest.depth.size == @arrival.size
    and @informer.size == @arrival.size
    and is_marked.size == @arrival.size
    and every node, depth in forest.depth {
      if depth > 0 and is_marked[node] {
        0 < @arrival[node] <= @round_count
          and @informer[node] == forest.parent[node]
          and every child in forest.children[node] { is_marked[child] }
      }
    }
}

spec fn timing_of(graph: Graph, starts: [Int], rival: [List<Call>]) -> Timing {
  nodes = range_list(0, graph.neighbors.size)
  Timing {
    round_count: rival.size,
    arrival: nodes.map(node => arrival(starts, rival, node)),
    informer: nodes.map(node => informer(starts, rival, node)),
  }
}

proof fn has_informer(graph: Graph, starts: [Int], rival: [List<Call>], node: Int) {
  require rules.is_feasible(graph, starts, rival), has_item(starts, rival, rival.size, node)
  claim first_hears(graph, starts, rival, node)
}

proof fn timing_fits(graph: Graph, starts: [Int], rival: [List<Call>]) {
  require rules.is_feasible(graph, starts, rival)

  spec timing = timing_of(graph, starts, rival)
  claim timing.fits(graph, starts)
  claim every node in 0..graph.neighbors.size {
    timing.informs(node) == has_item(starts, rival, rival.size, node)
  }

  prove every node in 0..graph.neighbors.size {
    if arrival(starts, rival, node) <= rival.size { first_hears(graph, starts, rival, node) }
  } by {
    has_informer(graph, starts, rival, node)
  }
}

proof fn takes_a_round_per_link(
  graph: Graph,
  starts: [Int],
  forest: Forest,
  timing: Timing,
  node: Int,
) {
  require forest.spans(graph, starts), timing.fits(graph, starts), timing.informs(node)
  decreases timing.arrival[node]
  claim 0 <= forest.depth[node] <= timing.arrival[node]

  if timing.arrival[node] > 0 {
    takes_a_round_per_link(graph, starts, forest, timing, timing.informer[node])
  }
}

// Doubling

spec fn informed_after(forest: Forest, timing: Timing, done: Int) -> List<Int> {
  forest.order.filter(node => timing.arrival.get(node) is some(round) and round <= done)
}

proof fn at_most_doubles(graph: Graph, starts: [Int], forest: Forest, timing: Timing, done: Int) {
  require forest.spans(graph, starts), timing.fits(graph, starts), 0 <= done < timing.round_count
  claim informed_after(forest, timing, done + 1).size
    <= 2 * informed_after(forest, timing, done).size

  spec newcomers = forest.order.filter(node => timing.arrival[node] == done + 1)
  prove informed_after(forest, timing, done + 1).size
    == informed_after(forest, timing, done).size + newcomers.size
  prove newcomers.all_distinct(node => node)
  prove every node in newcomers {
    forest.order.has(timing.informer[node])
      and informed_after(forest, timing, done).has(timing.informer[node])
  } by {
    takes_a_round_per_link(graph, starts, forest, timing, timing.informer[node])
  }

  pigeonhole(newcomers, node => timing.informer[node], informed_after(forest, timing, done))
}

proof fn doubling_limits(
  graph: Graph,
  starts: [Int],
  forest: Forest,
  timing: Timing,
  done: Int,
  later: Int,
) {
  require forest.spans(graph, starts), timing.fits(graph, starts)
  require 0 <= done <= later, done <= timing.round_count
  decreases later
  claim informed_after(forest, timing, done).size <= most_informed_after(forest, later)

  if later > 0 {
    doubling_limits(graph, starts, forest, timing, min(done, later - 1), later - 1)
  }

  if done == later and done > 0 { at_most_doubles(graph, starts, forest, timing, done - 1) }
}

pub proof fn no_schedule_beats_doubling(
  graph: Graph,
  starts: [Int],
  forest: Forest,
  goal: Int,
  rounds: Int,
  rival: [List<Call>],
) {
  require forest.spans(graph, starts), is_doubling_bound(forest, goal, rounds)
  require rules.is_feasible(graph, starts, rival)
  require goal <= forest.order.count(node => has_item(starts, rival, rival.size, node))
  claim rounds <= rival.size

  spec timing = timing_of(graph, starts, rival)
  timing_fits(graph, starts, rival)
  if rounds > rival.size {
    doubling_limits(graph, starts, forest, timing, rival.size, rounds - 1)
  }
}

// Bottlenecks. `kept` is the breadth-first forest, perhaps with some branches cut off.

// The only others who could tell it are its children, and they have to hear from it.
proof fn hears_from_parent(
  graph: Graph,
  starts: [Int],
  forest: Forest,
  branches: Branches,
  timing: Timing,
  node: Int,
) {
  require forest.spans(graph, starts), branches.measures(graph, forest), timing.fits(graph, starts)
  require timing.informs(node), forest.depth[node] >= 0, branches.hangs[node]
  decreases timing.arrival[node]
  claim timing.informer[node] == forest.parent[node]

  prove forest.order.has(node)

  if timing.informer[node] != forest.parent[node] {
    hears_from_parent(graph, starts, forest, branches, timing, timing.informer[node])
  }
}

spec fn Timing.informs_the_leaves(self, kept: Forest) -> Bool {
  every node, depth in kept.depth {
    if depth > 0 and kept.children[node].is_empty() { @informs(node) }
  }
}

// A schedule that informs a leaf needn't use the nodes above it, unless they hang. But it can't
// get there any sooner than they would.
proof fn leads_to_a_leaf(
  graph: Graph,
  starts: [Int],
  forest: Forest,
  branches: Branches,
  kept: Forest,
  timing: Timing,
  node: Int,
) {
  require forest.spans(graph, starts), branches.measures(graph, forest), timing.fits(graph, starts)
  require kept.is_cut_from(forest), timing.informs_the_leaves(kept)
  require graph.has_node(node), kept.depth[node] > 0
  decreases kept.order.size - kept.depth[node]
  claim kept.depth[node] <= timing.round_count
  claim if branches.hangs[node] {
    timing.informs(node) and every child in kept.children[node] { branches.hangs[child] }
  }

  prove forest.order.has(node) and kept.order.has(node)
  prove every child in kept.children[node] {
    kept.depth[child] == kept.depth[node] + 1
      and forest.parent[child] == node
      and graph.has_link(node, child)
      and if branches.hangs[node] { branches.hangs[child] }
  }

  if kept.children[node].first() is some(child) {
    leads_to_a_leaf(graph, starts, forest, branches, kept, timing, child)
    if branches.hangs[node] {
      hears_from_parent(graph, starts, forest, branches, timing, child)
    }
  } else {
    takes_a_round_per_link(graph, starts, forest, timing, node)
  }
}

proof fn fit_between(rounds: [Int], first: Int, last: Int) {
  require first <= last, rounds.all_distinct(round => round)
  require every round in rounds { first <= round <= last }
  claim rounds.size <= last + 1 - first

  pigeonhole_in_range(rounds, round => round, first, last + 1)
}

// Of the children up to any turn, one hears no sooner than that turn, since each takes a round of
// the node's own. And its branch needs at least as long as that of the child whose turn it is.
proof fn serves_one_at_a_time(
  graph: Graph,
  starts: [Int],
  forest: Forest,
  branches: Branches,
  is_marked: [Bool],
  timing: Timing,
  node: Int,
  children: [Int],
  rounds: Int,
) {
  require branches.knows_needs(forest),
    timing.fits(graph, starts),
    timing.follows(forest, is_marked)
  require timing.informs(node), forest.depth[node] >= 0
  require are_children(children, node, forest.parent), is_longest_first(children, branches.need)
  require every child in children { is_marked[child] }
  require takes_rounds(children, branches.need, rounds)
  decreases forest.order.size - forest.depth[node]
  claim timing.arrival[node] + rounds <= timing.round_count

  prove every child in children {
    timing.informer[child] == node
      and timing.arrival[node] < timing.arrival[child] <= timing.round_count
      and timing.arrival[child] + branches.need[child] <= timing.round_count
  } by {
    prove forest.depth[child] == forest.depth[node] + 1 and forest.order.has(child)
    prove every below in branches.longest_first[child] { is_marked[below] } by {
      prove forest.children[child].has(below)
    }

    serves_one_at_a_time(
      graph,
      starts,
      forest,
      branches,
      is_marked,
      timing,
      child,
      branches.longest_first[child],
      branches.need[child],
    )
  }

  // They all hear from this node, so no two hear in the same round.
  prove every i in 0..children.size {
    every j in 0..i { timing.arrival[children[i]] != timing.arrival[children[j]] }
  }

  prove every turn, child in children {
    timing.arrival[node] + turn + 1 + branches.need[child] <= timing.round_count
  } by {
    spec first = timing.arrival[node] + 1
    spec last = timing.round_count - branches.need[child]
    fit_between(children[..turn + 1].map(other => timing.arrival[other]), first, last)
  }
}

proof fn hanging_are_in_order(forest: Forest, branches: Branches, hangs: [Bool], node: Int) {
  require branches.knows_needs(forest), forest.order.has(node), hangs.size == forest.depth.size

  spec hanging = hanging_from(branches, hangs, node)
  claim are_children(hanging, node, forest.parent) and is_longest_first(hanging, branches.need)
  claim every child in hanging { hangs[child] }
}

pub proof fn no_schedule_beats_bottleneck(
  graph: Graph,
  starts: [Int],
  forest: Forest,
  branches: Branches,
  kept: Forest,
  kept_branches: Branches,
  rounds: Int,
  rival: [List<Call>],
) {
  require forest.spans(graph, starts), branches.measures(graph, forest)
  require kept.is_cut_from(forest), kept_branches.knows_needs(kept)
  require is_bottleneck_bound(kept, kept_branches, branches.hangs, rounds)
  require rules.is_feasible(graph, starts, rival)
  require every node, depth in kept.depth {
    if depth > 0 and kept.children[node].is_empty() { has_item(starts, rival, rival.size, node) }
  }

  claim rounds <= rival.size

  spec timing = timing_of(graph, starts, rival)
  spec hangs = branches.hangs
  timing_fits(graph, starts, rival)

  // The rival serves each leaf, and so each node that hangs above one.
  prove timing.informs_the_leaves(kept)
  prove every node, depth in kept.depth {
    if depth > 0 {
      depth <= rival.size
        and if hangs[node] {
          0 < timing.arrival[node] <= timing.round_count
            and timing.informer[node] == kept.parent[node]
            and every child in kept.children[node] { hangs[child] }
        }
    }
  } by {
    leads_to_a_leaf(graph, starts, forest, branches, kept, timing, node)
    if hangs[node] {
      hears_from_parent(graph, starts, forest, branches, timing, node)
    }
  }

  // So wherever a branch hangs, the rival has to follow the forest.
  prove timing.follows(kept, hangs)
  prove every node in kept.order {
    hanging = hanging_from(kept_branches, hangs, node)
    if takes_rounds(hanging, kept_branches.need, rounds - kept.depth[node]) { rounds <= rival.size }
  } by {
    spec hanging = hanging_from(kept_branches, hangs, node)
    spec left = rounds - kept.depth[node]
    if hanging.first() is some(child) and takes_rounds(hanging, kept_branches.need, left) {
      // The child hears from this node, which must therefore have heard too.
      prove kept.parent[child] == node and kept.depth[child] > 0 and timing.informs(node)

      // Without this, the search is too long for a caller's release.
      hanging_are_in_order(kept, kept_branches, hangs, node)
      takes_a_round_per_link(graph, starts, forest, timing, node)
      serves_one_at_a_time(graph, starts, kept, kept_branches, hangs, timing, node, hanging, left)
    }
  }
}

// A schedule that has each node of a forest hear from its parent takes as long as a start needs.
pub proof fn no_schedule_beats_its_forest(
  graph: Graph,
  starts: [Int],
  forest: Forest,
  branches: Branches,
  rival: [List<Call>],
) {
  require branches.knows_needs(forest), forest.depth.size == graph.neighbors.size
  require rules.is_feasible(graph, starts, rival), rules.never_repeats(starts, rival)
  require every node, depth in forest.depth {
    (depth == 0) == starts.has(node)
      and if depth > 0 { rules.has_call(rival, forest.parent[node], node) }
  }

  claim every node in forest.order {
    if forest.depth[node] == 0 { branches.need[node] <= rival.size }
  }

  spec timing = timing_of(graph, starts, rival)
  spec all = forest.depth.map(_ => true)
  timing_fits(graph, starts, rival)
  prove every node, depth in forest.depth {
    if depth > 0 {
      timing.informs(node) and timing.informer[node] == forest.parent[node]
    }
  } by {
    has_one_caller(starts, rival, informer(starts, rival, node), forest.parent[node], node)
  }

  prove every node in forest.order {
    if forest.depth[node] == 0 { branches.need[node] <= rival.size }
  } by {
    spec children = branches.longest_first[node]
    serves_one_at_a_time(
      graph,
      starts,
      forest,
      branches,
      all,
      timing,
      node,
      children,
      branches.need[node],
    )
  }
}

pub proof fn has_one_caller(starts: [Int], rounds: [List<Call>], a: Int, b: Int, node: Int) {
  require rules.never_repeats(starts, rounds), rules.has_one_call_at_a_time(rounds)
  require rules.has_call(rounds, a, node), rules.has_call(rounds, b, node)
  claim a == b
}

// When all of a start's branches hang, the bottleneck at that start is all that it needs.
pub proof fn is_exact_on_trees(forest: Forest, branches: Branches, hangs: [Bool], rounds: Int) {
  require branches.knows_needs(forest), hangs.size == forest.depth.size
  require every node in forest.order { forest.is_start(node) or hangs[node] }
  require rounds >= 0,
    every node in forest.order { leaves_time_for(forest, branches, hangs, node, rounds) }
  claim every node in forest.order { branches.need[node] <= rounds } by {
    prove every child in branches.longest_first[node] {
      forest.depth[child] > 0 and forest.order.has(child) and hangs[child]
    }
  }
}

// What the bounds allow for

pub proof fn covers_distance(
  graph: Graph,
  starts: [Int],
  wanted: [Int],
  forest: Forest,
  rounds: Int,
) {
  require forest.spans(graph, starts)
  require every node in wanted { graph.has_node(node) and forest.depth[node] <= rounds }
  claim rules.allows_for_distance(graph, starts, wanted, rounds)

  reaches_the_reachable(graph, starts, forest)

  // The forest's own path is short enough.
  prove every node in wanted {
    if rules.is_reachable(graph, starts, node) {
      path = forest.path_to(node)
      rules.is_path(graph, starts, path) and path[path.size - 1] == node and path.size - 1 <= rounds
    }
  }
}

pub proof fn covers_doubling(
  graph: Graph,
  starts: [Int],
  wanted: [Int],
  forest: Forest,
  enough: Int,
  rounds: Int,
) {
  require forest.spans(graph, starts), 0 <= enough <= rounds
  require most_informed_after(forest, enough)
    >= forest.order.count(node => starts.has(node) or wanted.has(node))
  claim rules.allows_for_doubling(graph, starts, wanted, rounds)

  spec nodes = range_list(0, graph.neighbors.size)
  reaches_the_reachable(graph, starts, forest)
  spec needy = nodes.filter(
    node => starts.has(node) or (wanted.has(node) and rules.is_reachable(graph, starts, node))
  )
  spec counted = forest.order.filter(node => starts.has(node) or wanted.has(node))
  prove needy.all_distinct(node => node)
  pigeonhole(needy, node => node, counted)
  starts_double(graph, starts, forest, enough, rounds)
}

proof fn starts_double(graph: Graph, starts: [Int], forest: Forest, enough: Int, rounds: Int) {
  require forest.spans(graph, starts), 0 <= enough <= rounds

  spec nodes = range_list(0, graph.neighbors.size)
  claim most_informed_after(forest, enough)
    <= rules.doubled(nodes.count(node => starts.has(node)), rounds)

  spec roots = forest.order.filter(node => forest.depth[node] == 0)
  spec given = nodes.filter(node => starts.has(node))
  prove roots.all_distinct(node => node)
  prove every node in roots { nodes[node] == node and starts.has(node) and given.has(node) }
  pigeonhole(roots, node => node, given)
}
