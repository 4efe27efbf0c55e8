// Why no other round could call more of the most urgent nodes.
//
// Each sender has a floor, which is the rank that the round had come to when the sender was found
// to be a dead end. Take any cutoff. The senders whose floors are under it are all calling nodes
// under it, and nobody else could call those, or any other node under it that's left waiting. So a
// rival can't do better with those senders, and the rest can only call nodes that are served
// anyway.

part of matching

// `latest` is the rank of the latest offer, which is the floor of each sender that isn't marked.
spec data Floors { latest: Int, of: List<Int> }

spec fn Floors.raised(self, nodes: [Node], rank: Int) -> Floors {
  of = range_list(0, nodes.size)
    .map(sender => if nodes[sender].is_searched { @of.get(sender) else 0 } else { rank })
  Floors { latest: rank, of }
}

// Whether the offers are in heap order, and none is before `rank`.
spec fn come_from(offers: [Offer], rank: Int) -> Bool {
  is_heap(offers, has_lower_rank) and every offer in offers { offer.rank >= rank }
}

// Whether no sender that could call the node of that rank has a floor over `most`.
spec fn Round.is_fenced(self, floors: Floors, rank: Int, most: Int) -> Bool {
  0 <= rank < @by_urgency.size
    and 0 <= @by_urgency[rank] < @first.size
    and every sender in @first[@by_urgency[rank]].informed_neighbors {
      0 <= sender < floors.of.size and floors.of[sender] <= most
    }
}

spec fn Round.is_all_fenced(self, nodes: [Node], floors: Floors) -> Bool {
  floors.of.size == nodes.size
    and (every rank in 0..@by_urgency.size {
      if is_waiting(nodes, @by_urgency, rank) { @is_fenced(floors, rank, rank) }
    })
    and every sender, node in nodes {
      every rank, receiver in @by_urgency {
        if node.callee == receiver {
          rank <= floors.of[sender] and @is_fenced(floors, rank, floors.of[sender])
        }
      }
    }
}

spec fn Round.has_floors(self, nodes: [Node], floors: Floors) -> Bool {
  opaque

  @is_all_fenced(nodes, floors)
    and 0 <= floors.latest <= @by_urgency.size
    and every sender, node in nodes {
      floors.of[sender] == floors.latest or (node.is_searched and floors.of[sender] < floors.latest)
    }
}

spec fn Round.keeps_floors(self, before: [Node], after: [Node], latest: Int) -> Bool {
  every floors: Floors {
    if floors.latest == latest and @has_floors(before, floors) { @has_floors(after, floors) }
  }
}

// At the end, a sender that has work and makes no call has a floor over every rank.
spec fn Round.is_explained(self, nodes: [Node], floors: Floors) -> Bool {
  @is_all_fenced(nodes, floors) and every sender in @senders {
    if @is_free(nodes, sender) { floors.of[sender] >= @by_urgency.size }
  }
}

proof fn after_popping(round: Round, nodes: [Node], offers: [Offer], offer: Offer, floors: Floors) {
  require round.is_ready(),
    round.is_offering(nodes, offers, offer.sender),
    round.is_offer(nodes, offer)
  require round.has_floors(nodes, floors),
    offer.rank >= floors.latest,
    come_from(offers, offer.rank)
  claim round.has_floors(nodes, floors.raised(nodes, offer.rank))
}

proof fn after_the_last_offer(round: Round, nodes: [Node], offers: [Offer], floors: Floors) {
  require round.is_ready(), round.is_offering(nodes, offers, -1), round.has_floors(nodes, floors)
  require offers.is_empty() or round.count_free(nodes) == 0
  claim any last: Floors { round.is_explained(nodes, last) }

  if offers.is_empty() {
    prove round.is_explained(nodes, floors.raised(nodes, round.by_urgency.size))
  }
}

// The node that our round serves in return for one of a rival's calls.
spec fn stand_in(nodes: [Node], floors: Floors, cutoff: Int, call: Call) -> Int {
  floor = floors.of.get(call.from) else return call.to
  sender = nodes.get(call.from) else return call.to
  if floor < cutoff { sender.callee else call.to } else { call.to }
}

proof fn no_rival_calls_more(
  round: Round,
  nodes: [Node],
  floors: Floors,
  calls: [Call],
  rival: [Call],
  cutoff: Int,
) {
  require round.is_ready(), round.is_midway(nodes), round.is_explained(nodes, floors)
  require every node in nodes {
    if node.callee is some(callee) { is_called(calls, callee) }
  }

  require every i, call in rival {
    0 <= call.to < round.first.size
      and not round.first[call.to].is_served
      and round.first[call.to].informed_neighbors.has(call.from)
      and every j in 0..i { rules.are_apart(call, rival[j]) }
  }

  require 0 <= cutoff <= round.by_urgency.size

  spec favored = round.by_urgency[..cutoff]
  claim rules.count_called(rival, favored) <= rules.count_called(calls, favored)

  spec theirs = rival.filter(call => favored.has(call.to))
  spec ours = calls.filter(call => favored.has(call.to)).map(call => call.to)
  prove every call in rival {
    if favored.has(call.to) {
      other = stand_in(nodes, floors, cutoff, call)
      favored.has(other)
        and if floors.of[call.from] < cutoff {
          nodes[call.from].callee == other
        } else {
          any sender, node in nodes { node.callee == other and floors.of[sender] >= cutoff }
        }
    }
  }

  prove every call in theirs { ours.has(stand_in(nodes, floors, cutoff, call)) }
  prove theirs.all_distinct(call => stand_in(nodes, floors, cutoff, call))
  pigeonhole(theirs, call => stand_in(nodes, floors, cutoff, call), ours)
}

proof fn round_is_best(
  graph: Graph,
  starts: [Int],
  by_urgency: [Int],
  rounds: [List<Call>],
  first: Matcher,
  matched: Matcher,
  ended: Matcher,
  calls: List<Call>,
) {
  require first.mirrors(graph, by_urgency, []), has_served(first.nodes, starts, rounds)
  require first.round(by_urgency).is_midway(matched.nodes)
  require any floors: Floors { first.round(by_urgency).is_explained(matched.nodes, floors) }
  require has_collected(matched.nodes, ended.nodes, first.senders, calls)
  require favors(graph, starts, rounds, by_urgency)
  claim favors(graph, starts, rounds + [calls], by_urgency)

  is_ready_for_a_round(graph, first, by_urgency)
  prove every node in matched.nodes {
    if node.callee is some(callee) { is_called(calls, callee) }
  }

  prove every floors: Floors {
    every rival: List<Call> {
      every cutoff in 0..=by_urgency.size {
        if first.round(by_urgency).is_explained(matched.nodes, floors)
            and rules.can_follow(graph, starts, rounds, rounds.size, rival) {
          rules.count_called(rival, by_urgency[..cutoff])
            <= rules.count_called(calls, by_urgency[..cutoff])
        }
      }
    }
  } by {
    no_rival_calls_more(first.round(by_urgency), matched.nodes, floors, calls, rival, cutoff)
  }
}
