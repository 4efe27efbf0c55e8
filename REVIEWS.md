# Reviews

## 2027-01-09, at "Say more plainly what's proved, with the rules that both plans share given once"
**Two bugs found.** This review looked where the one below didn't.

### Bug 1: a program that calls `plan_for` can't be released
**Input.** Run `stet new app tool`, and in that folder `stet add DIR local/spread`, where DIR is this folder. Delete the starter's src/main.tests, src/rules.stet and test/. Put README.md's example from "Sending to chosen nodes" in src/main.stet, and run `stet check --fix` and then `stet release`.

**The right answer** is a release. SPEC.md asks for "a package that other programs import", and the canary ticket says that programs that name no canary "keep working unchanged". With the package as it was before that ticket (30aa587), the same steps do give a release.

**What it did.** It built nothing, and ended with `release: FAILED: 4 claims aren't proved`. All four are the package's own:
- proofs/forest.stet:74, in `path_stays_in_forest`
- proofs/chosen.stet:180, in `unreached_are_listed`
- proofs/chosen.stet:231, in `same_calls_deliver`
- bounds.stet:14, at the step on proofs/bounds.stet:372, in `no_schedule_beats_bottleneck`

It failed every time, also from an empty cache, with `--thorough`, and with the package's proofs/found/ copied in. The program's `stet prove` fails too. README.md's canary example fails in the same way, as did a caller of my own. The first example, which only calls `plan`, is released.

The gate doesn't show this. In the package's own folder, `stet prove --thorough` and `stet release` pass. So do the program's `stet prove deps` and `stet build`, and the built program prints the right plan.

### Bug 2: hubs that stand side by side can leave all the work to one
**Input.** There are K hubs and P sites. Each site has a router for each hub, and one server behind its routers. For h in 0..K and s in 0..P, hub h is node 1 + h, its router at site s is node 1 + K + h·P + s, and that site's server is node 1 + K + K·P + s. The links are 0 to each hub, then each hub to its routers, then each router to its server, all by rising h and then s. Call `plan_for` with the start 0, the servers wanted, and nothing barred.

A small case is K = 2 and P = 8, with 27 nodes. Node 0 is linked to 1 and 2, 1 to each of 3 to 10, and 2 to each of 11 to 18. For s in 0..8, the wanted node 19 + s is linked to 3 + s and 11 + s.

**The right answer** has each hub serve about as many sites as the others. NOTES.md says "Relays that stand side by side share the work", as the ticket for chosen nodes asked. No nearness to the best is promised, but here a hub that's just as well placed gets little work or none.

**What it did.**

| K | P | Sites that each hub serves | Rounds | Best possible | Rounds in ten random renumberings |
|-|-|-|-|-|-|
| 2 | 8 | 8, 0 | 10 | 7 | 7 to 8 |
| 2 | 34 | 34, 0 | 36 | 20 | 20 to 21 |
| 4 | 500 | 475, 8, 9, 8 | 477 | 129 | 129 to 132 |
| 4 | 1,000 | 898, 34, 34, 34 | 900 | 254 | 254 to 256 |

The plans keep the rules on calls. I built a schedule for each "best possible" and played it out, and none is shorter, since each site needs a call from a hub.

It isn't rare. With four hubs, 313 of the 981 sizes from P = 20 to 1,000 take at least twice the best, and 141 at least three times. At P = 500, starting from a server gives 477 rounds too, 16 servers at each site give 481 (138 renumbered), and numbering the routers site by site gives 194.

### What else was tried, and held
All of it went through separate programs that import the package.
- Sharing, on 6,000 drawn networks of two to four tiers, against a search of my own for a better schedule. The worst two took 8 rounds for 5, and 15 for 10. Plain leaf-and-spine networks shared the work at every size from 8 to 399 leaves.
- Cases 6 and 7 of the ticket for chosen nodes, each renumbered 20,000 times. They always took 12 and 51 rounds.
- On 20,000 drawn graphs, half with a canary, three changes that mustn't alter a plan for chosen nodes: repeating or turning around links and repeating nodes, deleting the barred nodes' links by hand, and adding a cycle that's out of reach.
- Speed on 37 shapes of up to 260,000 nodes or 1.6 million links, each with nine sets of starts, and on 3,000 drawn networks of 15,000 racks. None stalled, and the slowest of the shapes took 2 s.

## 2027-01-09, at "Show how to serve a canary early, and say what's proved of it"
**No bug found.**

### What was tried
All of it went through a separate program that imports the package.
- README.md's three examples, and the canary ticket's six cases.
- 30,000 drawn graphs of up to 80 nodes, with no start, one or many, and with barred nodes, loops and repeats. A checker of my own played out each plan, and compared the one with a canary with the ordinary one and with the ticket's order. They differed from that order only where NOTES.md says that they do.
- Empty graphs, and unknown nodes up to the limits of an Int.
- Whether relays share the work, on about 100 leaf-and-spine, hub and fat-tree cases, each also renumbered six times.
- Speed on 30 shapes, most of about a million nodes, with one start or many, and few or all nodes wanted. None took over 15 s. The random graph with three million links took 12 to 15 s for chosen nodes without a canary, where README.md says 7 to 10.

### For the owner to decide
README.md or NOTES.md allows each of these, but they could hurt a user.
1. **A canary can wait 30 rounds to save the plan one.** Take the ticket's case 5, and bar the spines 1, 2 and 3, which leaves a tree. The canary receives in round 4 of 73. Now bar its neighbor in the rack, host 1314, as well: it receives in round 34 of 72, and nothing in the plan says that it was held back. The ticket's order would give round 4 of 73. This is the open question in NOTES.md, and it isn't rare: the ticket's order wasn't followed for 18% of the drawn canaries that had to be called. Should the canary go first anyway?
2. **A canary next to the start can gain nothing.** Link 0 to each of 1 to 10,000, and those in a ring, in order. With the start 0, all wanted and the canary 9872, it receives in round 88 of 134, just as it would otherwise, though 0 could call it in round 1. The ticket asks for this, by keeping who calls whom. Should a canary get a shortest route?
3. **Far more nodes can get a copy than want one.** On a grid of 1,000 by 1,000, numbered by rows, with the start 500500 and every 997th node from 1 wanted, 251,325 relays serve 1,004 nodes. Should a plan try to use fewer?
4. **With cycles, ordinary networks can take needless rounds.** The owner has settled that no nearness to the best is promised, so these are only to show the cost.
   - Add a management switch, linked to every host, to the canary ticket's case 6, and name no canary. The plan has 18 rounds, and 12 if the switch is barred.
   - A wheel with a rim of 1,000 takes 43 rounds if the rim is numbered 1, 2, 3 and so on, and 152 if it's numbered 144, 288, 432 and so on.

### The proofs
`stet prove --thorough` proves every claim from an empty cache. Plain `stet prove` twice left it unproved that the loop in `Matcher.match_senders` ends, and with it five other claims that functions finish.
