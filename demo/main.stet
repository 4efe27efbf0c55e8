// Copies a file from a build machine to two racks of hosts, and then collects their checksums.

import spread { Call, Graph }

const hosts: List<Text> = ["build", "a1", "a2", "a3", "b1", "b2", "b3", "backup", "spare"]

const cables: List<(Text, Text)> = [
  ("build", "a1"),
  ("build", "b1"),
  ("a1", "a2"),
  ("a1", "a3"),
  ("a2", "a3"),
  ("b1", "b2"),
  ("b1", "b3"),
  ("b2", "b3"),
  ("b3", "backup"),
]

fn print_rounds(title: Str, rounds: [List<Call>]) {
  Console.print(title)
  for round, calls in rounds {
    shown = calls.map(call => "{hosts[call.from]} -> {hosts[call.to]}")
    Console.print("  round {round + 1}: {shown.join(", ")}")
  }
}

// The package knows a host by its place in the list.
fn number_of(host: Text) -> Int {
  hosts.find(host) else panic("a cable names an unlisted host")
}

fn main() {
  graph = Graph.new(hosts.size, cables.map(((a, b)) => (number_of(a), number_of(b))))
  plan = spread.plan(graph, [number_of("build")])

  print_rounds("Copy the file:", plan.broadcast)
  Console.print("No schedule takes fewer than {plan.lower_bound} rounds.")
  print_rounds("Collect the checksums:", plan.gather)
  for node in plan.unreached { Console.print("There's no way to reach {hosts[node]}.") }
}
