// Checks that the matcher's work doesn't grow with the square of a network's size. It draws a small
// rack, and links many copies of it to a few hubs. Then it compares one large network of that kind
// with the same racks in many small networks, which should take about as long.

import random
import ../graph { Graph }
import ../matching { match_rounds }

const rack_count = 16_384
const small_network_racks = 64
const draws = 200

// Work that grows with the square could make the large network 256 times slower.
const slowdown_limit = 8

data GrowsTooFast { seed: Int }

// A rack. Its first few nodes are the hubs, which it shares with the rest of its network, and the
// nodes with even numbers are starts.
data Design {
  hub_count: Size,
  node_count: Size,
  links: List<(Int, Int)>,
  // Nodes of the same level are as urgent as each other, and the lowest level is the most urgent.
  level: List<Int>,
  // Whether the racks' nodes are served rack by rack within a level, or else in no order.
  is_orderly: Bool,
}

fn draw_design(seed: u64) -> Design {
  var rng = random.new(seed)
  hub_count = 2 + rng.below(2)
  node_count = hub_count + 2 + rng.below(5)
  var links = List<(Int, Int)>()
  for sender in 0..node_count by 2 {
    for receiver in 1..node_count by 2 {
      if rng.below(3) > 0 { links.push((sender, receiver)) }
    }
  }

  rng.shuffle(edit links)
  level = List.filled_by(node_count, node => if node < hub_count { 0 } else { 1 + rng.below(3) })
  Design { hub_count, node_count, links, level, is_orderly: rng.below(2) == 0 }
}

// How long it takes to schedule all the racks, when each network has that many of them.
fn Design.time_taken(self, network_racks: Size) -> Duration {
  size = @node_count
  var links = List<(Int, Int)>()
  for rack in 0..rack_count {
    hub_rack = rack - rack % network_racks
    numbers = List.filled_by(size, i => i + size * if i < @hub_count { hub_rack } else { rack })
    for (a, b) in @links {
      if rack == hub_rack or max(a, b) >= @hub_count { links.push((numbers[a], numbers[b])) }
    }
  }

  graph = Graph.new(rack_count * size, links)
  nodes = List.filled_by(graph.node_count(), node => node)
  starts = nodes.filter(node => node % size % 2 == 0)
  var by_urgency = copy nodes, rng = random.new(0)
  if not @is_orderly { rng.shuffle(edit by_urgency) }
  by_urgency.sort_by_int(node => @level[node % size])
  prove every node in 0..graph.node_count() { nodes.has(node) and by_urgency.has(node) }

  began = Clock.monotonic()
  _ = match_rounds(graph, starts, by_urgency)
  Clock.monotonic() - began
}

fn Design.is_slow_when_large(self) -> Bool {
  @time_taken(rack_count) > @time_taken(small_network_racks) * slowdown_limit
}

fn main() {
  for seed in 0..draws {
    design = draw_design(u64(seed))

    // A busy machine can hold up any one run, so it has to be slow three times.
    if [1, 2, 3].all(_ => design.is_slow_when_large()) { fail GrowsTooFast { seed } }
  }
}
