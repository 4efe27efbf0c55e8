// Tests write a call as a pair, with the sender first, and a schedule as a list of rounds of them.

import ./schedule { Call }

pub fn rounds_of(pairs: [List<(Int, Int)>]) -> List<List<Call>> {
  pairs.map(calls => calls.map(((from, to)) => Call { from, to }))
}

// Each round's calls are put in the order of their senders.
pub fn pairs_of(rounds: [List<Call>]) -> List<List<(Int, Int)>> {
  rounds.map(calls => calls.map(call => (call.from, call.to)).sorted())
}
