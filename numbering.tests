// Networks whose nodes are numbered in regular blocks and steps, as people number their machines.

import random
import ./spread { Graph }

data Network { node_count: Size, links: List<(Int, Int)>, wanted: List<Int> }

fn Network.planned_for_wanted(self, start: Int = 0) -> spread.ChosenPlan {
  spread.plan_for(Graph.new(@node_count, @links), [start], @wanted)
}

fn Network.rounds_for_wanted(self, start: Int = 0) -> Int {
  @planned_for_wanted(start).broadcast.size
}

fn Network.rounds_for_everyone(self) -> Int {
  spread.plan(Graph.new(@node_count, @links), [0]).broadcast.size
}

// The same network with other numbers, in which 0 is still 0. They're either random, or go up in
// steps of some size and wrap around. Up to half of them are left unused.
fn Network.renumbered(self, edit rng: random.Rng) -> Network {
  node_count = @node_count + rng.below(@node_count)
  var step = 1 + rng.below(node_count)
  while step.gcd(node_count) != 1 { step += 1 }
  var number = List.filled_by(node_count, node => node * step % node_count)
  if rng.below(4) == 0 { rng.shuffle(edit number[1..]) }

  Network {
    node_count,
    links: @links.map(((a, b)) => (number[a], number[b])),
    wanted: @wanted.map(node => number[node]),
  }
}

type Layout = hub_by_hub | site_by_site

// Node 0 is linked to the hubs, which are numbered from 1. Each site has a router for each hub, and
// the wanted servers behind its routers.
fn hubs_and_sites(hubs: Size, sites: Size, layout: Layout, site_servers: Size = 1) -> Network {
  first_server = 1 + hubs + hubs * sites
  var uplinks = List<(Int, Int)>(), downlinks = List<(Int, Int)>()
  for hub in 0..hubs {
    for site in 0..sites {
      router = 1 + hubs + match layout {
        :hub_by_hub => hub * sites + site
        :site_by_site => site * hubs + hub
      }

      uplinks.push((1 + hub, router))
      for i in 0..site_servers {
        downlinks.push((router, first_server + site * site_servers + i))
      }
    }
  }

  Network {
    node_count: first_server + sites * site_servers,
    links: List.filled_by(hubs, hub => (0, 1 + hub)) + uplinks + downlinks,
    wanted: List.filled_by(sites * site_servers, i => first_server + i),
  }
}

// Node 0 is the hub, and all the nodes are wanted. The numbers go around the rim in steps, whose
// size must have no factor in common with the number of nodes.
fn wheel(rim_size: Size, step: Int) -> Network {
  node_count = rim_size + 1
  rim = List.filled_by(rim_size, i => (i + 1) * step % node_count)
  rim_links = List.filled_by(rim_size, i => (rim[i], rim[(i + 1) % rim_size]))
  Network { node_count, links: rim.map(node => (0, node)) + rim_links, wanted: [0] + rim }
}

test "two hubs share a few sites" {
  planned = hubs_and_sites(2, 8, :hub_by_hub).planned_for_wanted()
  expect planned.broadcast.size <= 9 and planned.relays.has(1) and planned.relays.has(2)
  expect hubs_and_sites(2, 34, :hub_by_hub).rounds_for_wanted() <= 23
}

test "four hubs share 500 sites" {
  expect hubs_and_sites(4, 500, each(Layout.all)).rounds_for_wanted() <= 140
}

test "four hubs share 500 sites when a server is the start" {
  expect hubs_and_sites(4, 500, :hub_by_hub).rounds_for_wanted(start: 2005) <= 140
}

test "four hubs share 500 sites of 16 servers" {
  expect hubs_and_sites(4, 500, :hub_by_hub, site_servers: 16).rounds_for_wanted() <= 150
}

test "hubs share any number of sites up to 1,000" {
  set_time_limit(120s)
  hubs = each(2, 3, 4, 8)
  layout = each(Layout.all)
  for sites in 8..=1000 {
    expect hubs_and_sites(hubs, sites, layout).rounds_for_wanted() <= sites.ceil_div(hubs) + 15
  }
}

test "every hub does its share, whether the numbers go in steps or at random" (
  layout: Layout,
  seed: u64,
) {
  var rng = random.new(seed)
  hubs = 2 + rng.below(7)
  sites = 50 * hubs + rng.below(200)
  network = hubs_and_sites(hubs, sites, layout).renumbered(edit rng)
  rounds = network.planned_for_wanted().broadcast
  expect rounds.size <= sites.ceil_div(hubs) + 15

  // The first links are those from the start to the hubs.
  for (_, hub) in network.links[..hubs] {
    expect rounds.count(calls => calls.any(call => call.from == hub)) >= sites / hubs / 2
  }
}

test "hubs share any number of sites up to 1,000 in a plan for everyone" {
  set_time_limit(120s)
  hubs = each(2, 3, 4, 8)
  layout = each(Layout.all)
  for sites in 8..=1000 {
    expect hubs_and_sites(hubs, sites, layout).rounds_for_everyone() <= sites.ceil_div(hubs) + 25
  }
}

test "a wheel's plans are short, whatever steps its rim is numbered in" {
  set_time_limit(120s)
  for step in 1..=1000 {
    if step.gcd(1001) != 1 { continue }
    network = wheel(1000, step)
    expect network.rounds_for_everyone() <= 65 and network.rounds_for_wanted() <= 65
  }
}

test "numbers that go in steps do about as well as random ones, in a plan for everyone" (
  layout: Layout,
  seed: u64,
) {
  var rng = random.new(seed)
  hubs = 2 + rng.below(7)
  sites = 8 + rng.below(300)
  network = hubs_and_sites(hubs, sites, layout).renumbered(edit rng)
  expect network.rounds_for_everyone() <= sites.ceil_div(hubs) + 25

  // With random numbers, a wheel takes about one and a half times the square root of its size.
  rim_size = 100 + rng.below(900)
  expect wheel(rim_size, 1).renumbered(edit rng).rounds_for_everyone() <= 2 * rim_size.isqrt() + 10
}
