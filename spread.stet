// Schedules who passes an item to whom, when each node can call only one neighbor in a round.

pub module

import ./graph as graphs

pub type Graph = graphs.Graph
pub type NoSuchNode = graphs.NoSuchNode
