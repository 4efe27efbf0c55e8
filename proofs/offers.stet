// What holds while the matcher goes through a round's offers, and why no sender is left idle.

part of matching

// Whether the node of this rank is still to be served.
spec fn is_waiting(nodes: [Node], by_urgency: [Int], rank: Int) -> Bool {
  0 <= rank < by_urgency.size
    and 0 <= by_urgency[rank] < nodes.size
    and not nodes[by_urgency[rank]].is_served
}

spec fn are_in_order(nodes: [Node], by_urgency: [Int]) -> Bool {
  by_urgency.all_distinct(node => node)
    and (every node in by_urgency { 0 <= node < nodes.size })
    and every node in nodes {
      every i, rank in node.waiting {
        0 <= rank < by_urgency.size and every j in 0..i { node.waiting[j] >= rank }
      }
    }
}

// Whether the round has got no further: the callees, the served nodes and the marks are the same.
spec fn has_same_progress(before: [Node], after: [Node]) -> Bool {
  after.size == before.size and every i, node in after {
    node.callee == before[i].callee
      and node.is_served == before[i].is_served
      and node.is_searched == before[i].is_searched
  }
}

spec fn has_dropped_the_served(before: [Node], after: [Node], by_urgency: [Int]) -> Bool {
  after.size == before.size and are_in_order(after, by_urgency) and every i, node in after {
    identical(node.informed_neighbors, before[i].informed_neighbors)
      and node.waiting.size <= before[i].waiting.size
      and (every j, rank in node.waiting { rank == before[i].waiting[j] })
      and every j, rank in before[i].waiting {
        if is_waiting(after, by_urgency, rank) { j < node.waiting.size and node.waiting[j] == rank }
      }
  }
}

spec fn has_work(nodes: [Node], sender: Int, by_urgency: [Int]) -> Bool {
  0 <= sender < nodes.size
    and any rank in nodes[sender].waiting { is_waiting(nodes, by_urgency, rank) }
}

spec fn has_nothing_before(nodes: [Node], sender: Int, rank: Int, by_urgency: [Int]) -> Bool {
  0 <= sender < nodes.size and every other in nodes[sender].waiting {
    if is_waiting(nodes, by_urgency, other) { other >= rank }
  }
}

// What `next_offer` does.
spec fn has_offered(
  sender: Int,
  before: [Node],
  after: [Node],
  by_urgency: [Int],
  next: Offer?,
) -> Bool {
  has_same_progress(before, after)
    and has_dropped_the_served(before, after, by_urgency)
    and (next is not none) == has_work(before, sender, by_urgency)
    and if next is some(offer) {
      offer.sender == sender
        and before[sender].waiting.has(offer.rank)
        and is_waiting(before, by_urgency, offer.rank)
        and has_nothing_before(after, sender, offer.rank, by_urgency)
    }
}

// Whoever could call a node that's left waiting is calling another.
spec fn leaves_nobody_idle(nodes: [Node], by_urgency: [Int]) -> Bool {
  every rank, node in by_urgency {
    if is_waiting(nodes, by_urgency, rank) {
      every sender in nodes[node].informed_neighbors {
        0 <= sender < nodes.size and nodes[sender].callee is not none
      }
    }
  }
}

// The matcher as a round begins.
spec data Round { first: List<Node>, senders: List<Int>, by_urgency: List<Int> }

spec fn Matcher.round(self, by_urgency: [Int]) -> Round {
  Round { first: @nodes, senders: @senders, by_urgency }
}

// Nobody has a call yet, and a node that's waiting and its senders know of each other.
spec fn Round.is_ready(self) -> Bool {
  are_in_order(@first, @by_urgency)
    and is_matching(@first, -1)
    and (every node in @first { node.callee is none and not node.is_searched })
    and (every rank, node in @by_urgency {
      @first[node].is_served or every sender in @first[node].informed_neighbors {
        @senders.has(sender) and @first[sender].waiting.has(rank)
      }
    })
    and every sender in @senders {
      0 <= sender < @first.size and every rank in @first[sender].waiting {
        if is_waiting(@first, @by_urgency, rank) {
          @first[@by_urgency[rank]].informed_neighbors.has(sender)
        }
      }
    }
}

// The nodes that have been served in this round are just the callees of a matching.
spec fn Round.is_midway(self, nodes: [Node]) -> Bool {
  has_dropped_the_served(@first, nodes, @by_urgency)
    and is_matching(nodes, -1)
    and are_dead_ends(nodes)
    and (every i, node in nodes {
      node.is_served == (@first[i].is_served or is_callee(nodes, i))
    })
    and @calls_the_waiting(nodes)
}

spec fn Round.calls_the_waiting(self, nodes: [Node]) -> Bool {
  every node in nodes {
    if node.callee is some(callee) {
      @by_urgency.has(callee) and 0 <= callee < @first.size and not @first[callee].is_served
    }
  }
}

// An offer's receiver may have been served since it was made, but it passes over nobody.
spec fn Round.is_offer(self, nodes: [Node], offer: Offer) -> Bool {
  @senders.has(offer.sender)
    and has_nothing_before(nodes, offer.sender, offer.rank, @by_urgency)
    and is_waiting(@first, @by_urgency, offer.rank)
    and @first[@by_urgency[offer.rank]].informed_neighbors.has(offer.sender)
}

// Each of these senders that could still be of use has an offer, apart from `spare`.
spec fn Round.has_offers(self, nodes: [Node], offers: [Offer], senders: [Int], spare: Int) -> Bool {
  (every offer in offers { @is_offer(nodes, offer) }) and every sender in senders {
    sender == spare
      or not has_work(nodes, sender, @by_urgency)
      or nodes[sender].is_searched
      or any offer in offers { offer.sender == sender }
  }
}

// The first `count` senders have been asked for their first offers.
spec fn Round.has_asked(self, nodes: [Node], offers: [Offer], count: Int) -> Bool {
  0 <= count <= @senders.size
    and has_dropped_the_served(@first, nodes, @by_urgency)
    and has_same_progress(@first, nodes)
    and @has_offers(nodes, offers, @senders[..count], -1)
    and offers.size == @senders[..count].count(sender => has_work(@first, sender, @by_urgency))
}

// `spare` is the sender whose offer has been taken from the heap, or else -1.
spec fn Round.is_offering(self, nodes: [Node], offers: [Offer], spare: Int) -> Bool {
  opaque

  @is_midway(nodes) and @has_offers(nodes, offers, @senders, spare)
}

spec fn Round.is_free(self, nodes: [Node], sender: Int) -> Bool {
  has_work(@first, sender, @by_urgency) and sender < nodes.size and nodes[sender].callee is none
}

spec fn Round.count_free(self, nodes: [Node]) -> Int {
  @senders.count(sender => @is_free(nodes, sender))
}

// Each offer that follows another has a later rank, so this falls until the heap is empty.
spec fn Round.ranks_left(self, offers: [Offer]) -> Int {
  claim result >= 0

  offers.sum(offer => max(@by_urgency.size - offer.rank, 0))
}

spec fn with_served(nodes: [Node], node: Int) -> List<Node> {
  was = nodes.get(node) else return nodes
  nodes.with_item_at(node, Node { ..was, is_served: true })
}

proof fn one_fewer_is_free(round: Round, before: [Node], after: [Node]) {
  require round.is_ready(), has_used_a_free_sender(before, after)
  require has_dropped_the_served(round.first, after, round.by_urgency)
  require is_matching(after, -1), round.calls_the_waiting(after)
  claim round.count_free(after) < round.count_free(before)

  // The sender at the end of the chain now calls a node that was waiting, so it had work.
  prove any sender in round.senders {
    round.is_free(before, sender) and not round.is_free(after, sender)
  }
}

proof fn after_failing(round: Round, before: [Node], after: [Node], offers: [Offer], offer: Offer) {
  require round.is_ready(),
    round.is_offering(before, offers, offer.sender),
    round.is_offer(before, offer)
  require has_searched_for(round.by_urgency[offer.rank], before, after, false)
  claim round.is_offering(after, offers, -1) and round.count_free(after) == round.count_free(before)
  claim round.keeps_floors(before, after, offer.rank)
}

proof fn after_serving(
  round: Round,
  before: [Node],
  searched: [Node],
  offers: [Offer],
  offer: Offer,
) {
  require round.is_ready(),
    round.is_offering(before, offers, offer.sender),
    round.is_offer(before, offer)
  require has_searched_for(round.by_urgency[offer.rank], before, searched, true)

  spec after = with_served(searched, round.by_urgency[offer.rank])
  claim round.is_offering(after, offers, offer.sender) and round.is_offer(after, offer)
  claim round.count_free(after) < round.count_free(before)
  claim round.keeps_floors(before, after, offer.rank)

  prove every node in 0..after.size { is_callee(after, node) == is_callee(searched, node) }
  prove every node in after {
    if node.callee is some(callee) { is_callee(after, callee) }
  }

  one_fewer_is_free(round, before, after)
}

proof fn after_offering(
  round: Round,
  before: [Node],
  after: [Node],
  offers: [Offer],
  offer: Offer,
  next: Offer?,
) {
  require round.is_ready(),
    round.is_offering(before, offers, offer.sender),
    round.is_offer(before, offer)
  require not is_waiting(before, round.by_urgency, offer.rank),
    has_offered(offer.sender, before, after, round.by_urgency, next)
  claim round.is_offering(after, offers, if next is none { -1 } else { offer.sender })
  claim if next is some(later) { later.rank > offer.rank and round.is_offer(after, later) }
  claim round.count_free(after) == round.count_free(before)
  claim round.keeps_floors(before, after, offer.rank)
}

proof fn after_pushing(
  round: Round,
  nodes: [Node],
  others: [Offer],
  offer: Offer,
  offers: [Offer],
) {
  require round.has_offers(nodes, others, round.senders, offer.sender), round.is_offer(nodes, offer)
  require is_permutation(offers, others + [offer])
  claim round.has_offers(nodes, offers, round.senders, -1)
  claim round.ranks_left(offers) == round.ranks_left(others) + round.by_urgency.size - offer.rank
}
