// Networks whose nodes are numbered in regular blocks and steps, as people number their machines.

import random
import ./cases { Case }

type Layout = hub_by_hub | site_by_site

// Node 0 is linked to the hubs, which are numbered from 1. Each site has a router for each hub, and
// the wanted servers behind its routers.
fn hubs_and_sites(hubs: Size, sites: Size, layout: Layout, site_servers: Size = 1) -> Case {
  first_server = 1 + hubs + hubs * sites
  var uplinks = List<(Int, Int)>(), downlinks = List<(Int, Int)>()
  for hub in 0..hubs {
    for site in 0..sites {
      router = 1 + hubs + match layout {
        :hub_by_hub => hub * sites + site
        :site_by_site => site * hubs + hub
      }

      uplinks.push((1 + hub, router))
      for i in 0..site_servers {
        downlinks.push((router, first_server + site * site_servers + i))
      }
    }
  }

  Case {
    node_count: first_server + sites * site_servers,
    links: List.filled_by(hubs, hub => (0, 1 + hub)) + uplinks + downlinks,
    wanted: List.filled_by(sites * site_servers, i => first_server + i),
  }
}

// Node 0 is the hub, and all the nodes are wanted. The numbers go around the rim in steps, whose
// size must have no factor in common with the number of nodes.
fn wheel(rim_size: Size, step: Int) -> Case {
  node_count = rim_size + 1
  rim = List.filled_by(rim_size, i => (i + 1) * step % node_count)
  rim_links = List.filled_by(rim_size, i => (rim[i], rim[(i + 1) % rim_size]))
  Case { node_count, links: rim.map(node => (0, node)) + rim_links, wanted: [0] + rim }
}

test "two hubs share a few sites" {
  planned = hubs_and_sites(2, 8, :hub_by_hub).planned_for_wanted()
  expect planned.broadcast.size <= 9 and planned.relays.has(1) and planned.relays.has(2)
  expect hubs_and_sites(2, 34, :hub_by_hub).rounds_for_wanted() <= 23
}

test "four hubs share 500 sites" {
  expect hubs_and_sites(4, 500, each(Layout.all)).rounds_for_wanted() <= 140
}

test "four hubs share 500 sites when a server is the start" {
  expect Case { ..hubs_and_sites(4, 500, :hub_by_hub), starts: [2005] }.rounds_for_wanted() <= 140
}

test "four hubs share 500 sites of 16 servers" {
  expect hubs_and_sites(4, 500, :hub_by_hub, site_servers: 16).rounds_for_wanted() <= 150
}

test "hubs share any number of sites up to 1,000" {
  set_time_limit(120s)
  hubs = each(2, 3, 4, 8)
  layout = each(Layout.all)
  for sites in 8..=1000 {
    expect hubs_and_sites(hubs, sites, layout).rounds_for_wanted() <= sites.ceil_div(hubs) + 15
  }
}

test "every hub does its share, whether the numbers go in steps or at random" (
  layout: Layout,
  seed: u64,
) {
  var rng = random.new(seed)
  hubs = 2 + rng.below(7)
  sites = 50 * hubs + rng.below(200)
  network = hubs_and_sites(hubs, sites, layout).with_drawn_numbers(edit rng)
  rounds = network.planned_for_wanted().broadcast
  expect rounds.size <= sites.ceil_div(hubs) + 15

  // The first links are those from the start to the hubs.
  for (_, hub) in network.links[..hubs] {
    expect rounds.count(calls => calls.any(call => call.from == hub)) >= sites / hubs / 2
  }
}

test "hubs share any number of sites up to 1,000 in a plan for everyone" {
  set_time_limit(120s)
  hubs = each(2, 3, 4, 8)
  layout = each(Layout.all)
  for sites in 8..=1000 {
    expect hubs_and_sites(hubs, sites, layout).rounds_for_everyone() <= sites.ceil_div(hubs) + 25
  }
}

test "a wheel's plans are short, whatever steps its rim is numbered in" {
  set_time_limit(120s)
  for step in 1..=1000 {
    if step.gcd(1001) != 1 { continue }
    network = wheel(1000, step)
    expect network.rounds_for_everyone() <= 65 and network.rounds_for_wanted() <= 65
  }
}

test "numbers that go in steps do about as well as random ones, in a plan for everyone" (
  layout: Layout,
  seed: u64,
) {
  var rng = random.new(seed)
  hubs = 2 + rng.below(7)
  sites = 8 + rng.below(300)
  network = hubs_and_sites(hubs, sites, layout).with_drawn_numbers(edit rng)
  expect network.rounds_for_everyone() <= sites.ceil_div(hubs) + 25

  // With random numbers, a wheel takes about one and a half times the square root of its size.
  rim_size = 100 + rng.below(900)
  expect wheel(rim_size, 1).with_drawn_numbers(edit rng).rounds_for_everyone()
    <= 2 * rim_size.isqrt() + 10
}
