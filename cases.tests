// The inputs that the tests of whole plans share: networks that are drawn from a seed, networks
// that are named, and ways to renumber them.

import random
import ./plain
import ./spread { ChosenPlan, Graph, Plan }

// A graph and its nodes, as a user would give them. A plan for everyone only uses the starts.
pub data Case {
  node_count: Size,
  links: List<(Int, Int)>,
  starts: List<Int> = [0],
  wanted: List<Int> = [],
  barred: List<Int> = [],
}

pub fn Case.wanting(self, wanted: [Int], barred: [Int] = []) -> Case {
  Case { ..self, wanted, barred }
}

pub fn Case.nodes(self) -> List<Int> { List.filled_by(@node_count, node => node) }

pub fn Case.neighbors(self) -> List<List<Int>> { plain.neighbors_of(@node_count, @links) }

pub fn Case.reachable(self) -> Set<Int> { Set.of(plain.children_of(@neighbors(), @starts).keys()) }

pub fn Case.planned(self) -> Plan { spread.plan(Graph.new(@node_count, @links), @starts) }

pub fn Case.planned_for_wanted(self, canary: Int? = none) -> ChosenPlan {
  spread.plan_for(Graph.new(@node_count, @links), @starts, @wanted, @barred, canary)
}

// Plans for these nodes, in place of the case's own.
pub fn Case.planned_for(
  self,
  wanted: [Int],
  barred: [Int] = [],
  canary: Int? = none,
) -> ChosenPlan {
  @wanting(wanted, barred).planned_for_wanted(canary)
}

pub fn Case.rounds_for_everyone(self) -> Int { @planned().broadcast.size }

pub fn Case.rounds_for_wanted(self) -> Int { @planned_for_wanted().broadcast.size }

// The same case, as if the barred nodes had no links and weren't starts.
pub fn Case.without_barred(self) -> Case {
  Case {
    ..self,
    links: @links.filter(((a, b)) => not @barred.has(a) and not @barred.has(b)),
    starts: @starts.filter(start => not @barred.has(start)),
    barred: [],
  }
}

// Drawn networks

// It may have loops, repeated links, repeated starts, no start or several parts.
pub fn small_case(seed: u64) -> Case {
  var rng = random.new(seed)
  node_count = 1 + rng.below(9)
  links =
    List.filled_by(rng.below(2 * node_count), _ => (rng.below(node_count), rng.below(node_count)))
  Case { node_count, links, starts: List.filled_by(rng.below(4), _ => rng.below(node_count)) }
}

// Up to 300 nodes, in one of several styles, with anything from one start to half the nodes.
pub fn larger_case(seed: u64) -> Case {
  var rng = random.new(seed)
  node_count = 15 + rng.below(286)
  hub_count = 1 + rng.below(8)
  style = rng.below(4)
  links = List.filled_by(node_count * (2 + rng.below(7)) / 2, i => {
    node = i % node_count
    other = match style {
      0 => rng.below(node_count)  // A mesh.
      1 => (node + 1 + rng.below(4)) % node_count  // A long, thin ring.
      2 => rng.below(if i % 3 == 0 { node_count } else { hub_count })  // A few hubs.
      else => if i < node_count + hub_count { rng.below(node + 1) } else { node }  // Nearly a tree.
    }

    (node, other)
  })

  start_count = 1 + rng.below([1, 8, node_count / 2][rng.below(3)])
  Case { node_count, links, starts: List.filled_by(start_count, _ => rng.below(node_count)) }
}

// The lists may have repeats, starts and nodes in common. Few or most nodes may be wanted.
pub fn Case.with_drawn_choice(self, seed: u64) -> Case {
  var rng = random.new(~seed)
  count = @node_count
  wanted = List.filled_by(rng.below([5, count, 3 * count][rng.below(3)]), _ => rng.below(count))
  @wanting(wanted, barred: List.filled_by(rng.below(2 + count / 6), _ => rng.below(count)))
}

// Named networks

// The graph whose nodes are linked when `is_link` says so. The lower number comes first.
pub fn shape(node_count: Size, is_link: fn(Int, Int) -> Bool) -> Case {
  var links = List<(Int, Int)>()
  for b in 0..node_count {
    for a in 0..b {
      if is_link(a, b) { links.push((a, b)) }
    }
  }

  Case { node_count, links }
}

pub fn ring_of_six() -> Case { shape(6, (a, b) => b - a == 1 or b - a == 5) }

// The spines are 0 to 3, the leaves are 4 to 35, and each leaf has the next 40 hosts.
pub fn leaf_and_spine(start: Int) -> Case {
  uplinks = List.filled_by(4 * 32, i => (i / 32, 4 + i % 32))
  host_links = List.filled_by(32 * 40, i => (4 + i / 40, 36 + i))
  Case { node_count: 1316, links: uplinks + host_links, starts: [start] }
}

pub fn all_hosts() -> List<Int> { List.filled_by(32 * 40, i => 36 + i) }

// The last host of each leaf.
pub fn last_hosts() -> List<Int> { List.filled_by(32, i => 75 + 40 * i) }

// Other numberings

// Each node gets the number that's in its place in the list. Any numbers that are left over are
// nodes with no link.
fn Case.renumbered(self, number: [Int]) -> Case {
  Case {
    node_count: number.size,
    links: @links.map(((a, b)) => (number[a], number[b])),
    starts: @starts.map(node => number[node]),
    wanted: @wanted.map(node => number[node]),
    barred: @barred.map(node => number[node]),
  }
}

// The nodes are numbered at random, and the links are in no order.
pub fn Case.shuffled(self, seed: u64) -> Case {
  var rng = random.new(seed), number = @nodes()
  rng.shuffle(edit number)
  var case = @renumbered(number)
  rng.shuffle(edit case.links)
  case
}

// The numbers are either random, or go up in steps of some size and wrap around. Up to half of them
// are left unused. Node 0 is still 0, and the links keep their order.
pub fn Case.with_drawn_numbers(self, edit rng: random.Rng) -> Case {
  node_count = @node_count + rng.below(@node_count)
  var step = 1 + rng.below(node_count)
  while step.gcd(node_count) != 1 { step += 1 }
  var number = List.filled_by(node_count, node => node * step % node_count)
  if rng.below(4) == 0 { rng.shuffle(edit number[1..]) }
  @renumbered(number)
}
