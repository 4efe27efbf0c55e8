# Reviews

## 2027-01-09, at "Show how to serve a canary early, and say what's proved of it"
**No bug found.**

### What was tried
All of it went through a separate program that imports the package.
- README.md's three examples, and the canary ticket's six cases.
- 30,000 drawn graphs of up to 80 nodes, with no start, one or many, and with barred nodes, loops and repeats. A checker of my own played out each plan, and compared the one with a canary with the ordinary one and with the ticket's order. They differed from that order only where NOTES.md says that they do.
- Empty graphs, and unknown nodes up to the limits of an Int.
- Whether relays share the work, on about 100 leaf-and-spine, hub and fat-tree cases, each also renumbered six times.
- Speed on 30 shapes, most of about a million nodes, with one start or many, and few or all nodes wanted. None took over 15 s. The random graph with three million links took 12 to 15 s for chosen nodes without a canary, where README.md says 7 to 10.

### For the owner to decide
README.md or NOTES.md allows each of these, but they could hurt a user.
1. **A canary can wait 30 rounds to save the plan one.** Take the ticket's case 5, and bar the spines 1, 2 and 3, which leaves a tree. The canary receives in round 4 of 73. Now bar its neighbor in the rack, host 1314, as well: it receives in round 34 of 72, and nothing in the plan says that it was held back. The ticket's order would give round 4 of 73. This is the open question in NOTES.md, and it isn't rare: the ticket's order wasn't followed for 18% of the drawn canaries that had to be called. Should the canary go first anyway?
2. **A canary next to the start can gain nothing.** Link 0 to each of 1 to 10,000, and those in a ring, in order. With the start 0, all wanted and the canary 9872, it receives in round 88 of 134, just as it would otherwise, though 0 could call it in round 1. The ticket asks for this, by keeping who calls whom. Should a canary get a shortest route?
3. **Far more nodes can get a copy than want one.** On a grid of 1,000 by 1,000, numbered by rows, with the start 500500 and every 997th node from 1 wanted, 251,325 relays serve 1,004 nodes. Should a plan try to use fewer?
4. **With cycles, ordinary networks can take needless rounds.** The owner has settled that no nearness to the best is promised, so these are only to show the cost.
   - Add a management switch, linked to every host, to the canary ticket's case 6, and name no canary. The plan has 18 rounds, and 12 if the switch is barred.
   - A wheel with a rim of 1,000 takes 43 rounds if the rim is numbered 1, 2, 3 and so on, and 152 if it's numbered 144, 288, 432 and so on.

### The proofs
`stet prove --thorough` proves every claim from an empty cache. Plain `stet prove` twice left it unproved that the loop in `Matcher.match_senders` ends, and with it five other claims that functions finish.
