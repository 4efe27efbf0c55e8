// What holds while the matcher searches for a free sender. `before` is from before the search.

part of matching

spec fn is_callee(nodes: [Node], receiver: Int) -> Bool {
  any node in nodes { node.callee == receiver }
}

// Each callee could hear from its sender, and has no other. `spare` is a sender to leave out.
spec fn is_matching(nodes: [Node], spare: Int) -> Bool {
  (every node in nodes {
    every sender in node.informed_neighbors { 0 <= sender < nodes.size }
  })
    and (every sender, node in nodes {
      if node.callee is some(callee) {
        0 <= callee < nodes.size and nodes[callee].informed_neighbors.has(sender)
      }
    })
    and every a, first in nodes {
      every b, second in nodes {
        if a != b and a != spare and b != spare and first.callee is not none {
          first.callee != second.callee
        }
      }
    }
}

// A search changes only the callees and the marks.
spec fn has_same_choices(before: [Node], after: [Node]) -> Bool {
  after.size == before.size and every i, node in after {
    identical(node.waiting, before[i].waiting)
      and identical(node.informed_neighbors, before[i].informed_neighbors)
      and node.is_served == before[i].is_served
  }
}

spec fn has_searched_around(nodes: [Node], receiver: Int) -> Bool {
  0 <= receiver < nodes.size and every sender in nodes[receiver].informed_neighbors {
    0 <= sender < nodes.size and nodes[sender].is_searched
  }
}

// No chain of swaps leads from a marked sender to a free one.
spec fn are_dead_ends(nodes: [Node]) -> Bool {
  every node in nodes {
    if node.is_searched {
      node.callee is some(callee) and has_searched_around(nodes, callee)
    }
  }
}

// One more sender has a callee, and the marked ones are as they were.
spec fn has_used_a_free_sender(before: [Node], after: [Node]) -> Bool {
  after.size == before.size
    and (any sender, node in before { node.callee is none and after[sender].callee is not none })
    and every sender, node in before {
      after[sender].is_searched == node.is_searched
        and (node.callee is none or after[sender].callee is not none)
        and if node.is_searched { after[sender].callee == node.callee }
    }
}

// What a whole search does, whether or not it finds a sender.
spec fn has_searched_for(newcomer: Int, before: [Node], after: [Node], found: Bool) -> Bool {
  has_same_choices(before, after)
    and is_matching(after, -1)
    and are_dead_ends(after)
    and (every node in 0..after.size {
      is_callee(after, node) == (is_callee(before, node) or (found and node == newcomer))
    })
    and if found {
      has_used_a_free_sender(before, after)
    } else {
      has_searched_around(after, newcomer) and every sender, node in before {
        after[sender].callee == node.callee and if node.is_searched { after[sender].is_searched }
      }
    }
}

// Marking

// Each swap could be made, and leads back to the newcomer.
spec fn are_chains(before: [Node], newcomer: Int, swaps: [Swap]) -> Bool {
  swaps.all_distinct(swap => swap.sender) and every i, swap in swaps {
    0 <= swap.sender < before.size
      and 0 <= swap.receiver < before.size
      and not before[swap.sender].is_searched
      and before[swap.receiver].informed_neighbors.has(swap.sender)
      and leads_back(before, newcomer, swaps[..i], swap.receiver, swap.earlier)
  }
}

spec fn leads_back(
  before: [Node],
  newcomer: Int,
  swaps: [Swap],
  receiver: Int,
  earlier: Int?,
) -> Bool {
  at = earlier else return receiver == newcomer
  0 <= at < swaps.size
    and 0 <= swaps[at].sender < before.size
    and before[swaps[at].sender].callee == receiver
}

// All that's changed is that the senders of these swaps are marked.
spec fn has_marked(before: [Node], after: [Node], swaps: [Swap]) -> Bool {
  has_same_choices(before, after) and every sender, node in after {
    node.callee == before[sender].callee
      and node.is_searched
        == (before[sender].is_searched or any swap in swaps { swap.sender == sender })
  }
}

// Only the last swap can have a free sender.
spec fn is_marking(
  before: [Node],
  nodes: [Node],
  newcomer: Int,
  swaps: [Swap],
  found_free: Bool,
) -> Bool {
  are_chains(before, newcomer, swaps)
    and has_marked(before, nodes, swaps)
    and swaps.size >= Int(found_free)
    and every i, swap in swaps {
      (nodes[swap.sender].callee is none) == (found_free and i == swaps.size - 1)
    }
}

spec fn is_lead(before: [Node], newcomer: Int, swaps: [Swap], lead: Lead) -> Bool {
  0 <= lead.receiver < before.size
    and leads_back(before, newcomer, swaps, lead.receiver, lead.earlier)
}

spec fn has_lead(leads: [Lead], receiver: Int) -> Bool {
  any lead in leads { lead.receiver == receiver }
}

spec fn is_in_hand(nodes: [Node], receiver: Int, leads: [Lead]) -> Bool {
  has_searched_around(nodes, receiver) or has_lead(leads, receiver)
}

// Each receiver that the search has come to is still a lead, or has no sender left to try.
spec fn has_followed_up(nodes: [Node], newcomer: Int, swaps: [Swap], leads: [Lead]) -> Bool {
  is_in_hand(nodes, newcomer, leads) and every swap in swaps {
    0 <= swap.sender < nodes.size
      and nodes[swap.sender].callee is some(callee)
      and is_in_hand(nodes, callee, leads)
  }
}

proof fn after_closing(
  before: [Node],
  after: [Node],
  newcomer: Int,
  swaps: [Swap],
  others: [Lead],
  lead: Lead,
) {
  require has_followed_up(before, newcomer, swaps, others + [lead])
  require has_same_choices(before, after),
    has_same_progress(before, after),
    has_searched_around(after, lead.receiver)
  claim has_followed_up(after, newcomer, swaps, others)
}

proof fn after_marking(
  before: [Node],
  after: [Node],
  newcomer: Int,
  known: [Swap],
  swaps: [Swap],
  others: [Lead],
  lead: Lead,
  leads: [Lead],
) {
  require has_followed_up(before, newcomer, known, others + [lead])
  require swaps.size == known.size + 1, every i, swap in known { swaps[i].sender == swap.sender }
  require has_same_choices(before, after),
    every i, node in before {
      after[i].callee == node.callee and if node.is_searched { after[i].is_searched }
    }

  require has_lead(leads, lead.receiver), every open in others { has_lead(leads, open.receiver) }
  require 0 <= swaps[known.size].sender < after.size,
    after[swaps[known.size].sender].callee is some(callee) and has_lead(leads, callee)
  claim has_followed_up(after, newcomer, swaps, leads)
}

// Swapping

// The sender that's about to take a new callee, since it has none or has handed it on.
spec fn spare_of(swaps: [Swap], chain: Int?) -> Int {
  if chain is some(at) and 0 <= at < swaps.size { swaps[at].sender } else { -1 }
}

// The swaps after `chain` are made, so apart from the spare sender the same nodes are called. The
// newcomer joins them at the end.
spec fn is_swapping(
  before: [Node],
  nodes: [Node],
  newcomer: Int,
  swaps: [Swap],
  chain: Int?,
) -> Bool {
  last = swaps.last() else return false
  spare = spare_of(swaps, chain)
  are_chains(before, newcomer, swaps)
    and (chain is none or spare >= 0)
    and has_same_choices(before, nodes)
    and is_matching(nodes, spare)
    and (every sender, node in before {
      (node.callee is none or nodes[sender].callee is not none)
        and if node.is_searched { nodes[sender].callee == node.callee }
    })
    and (every i in 0..=(chain else -1) {
      nodes[swaps[i].sender].callee == before[swaps[i].sender].callee
    })
    and (chain == swaps.size - 1 or nodes[last.sender].callee == last.receiver)
    and every receiver in 0..nodes.size {
      (any sender, node in nodes { sender != spare and node.callee == receiver })
        == (is_callee(before, receiver) or (chain is none and receiver == newcomer))
    }
}

// All that's changed since `marked` is that the senders of these swaps have lost their marks.
spec fn has_unmarked(marked: [Node], nodes: [Node], swaps: [Swap]) -> Bool {
  has_same_choices(marked, nodes) and every sender, node in marked {
    nodes[sender].callee == node.callee
      and nodes[sender].is_searched
        == (node.is_searched and every swap in swaps { swap.sender != sender })
  }
}
