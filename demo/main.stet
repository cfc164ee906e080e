// Three experts each gave some correlations for a cost simulation, and they can't all be right.

import correlation { Pair, Table }

fn main() {
  guesses = Table(
    ["steel", "energy", "freight", "labor"],
    [[1.0, 0.8, -0.4, 0.2], [0.8, 1.0, 0.7, 0.1], [-0.4, 0.7, 1.0, 0.3], [0.2, 0.1, 0.3, 1.0]],
  )

  trust: Map<Text, F64> = Map.of_pairs([("energy", 4.0), ("labor", 0.5)])
  locks = [Pair("steel", "energy")]

  repaired = correlation.repair(guesses, trust, locks)
  if repaired.conflict is some(conflict) { Console.print("{conflict}") }
  for change in repaired.largest_changes(3) { Console.print("{change}") }
  for row in repaired.table.rows {
    Console.print(row.map(entry => entry.to_fixed(3).pad_start(7)).join(""))
  }

  // Rounding the repaired table would make it invalid again, so it's published for the report.
  published = correlation.publish(guesses, 2, trust, locks)
  Console.print("At two places:")
  for row in published.table.rows {
    Console.print(row.map(entry => entry.to_fixed(2).pad_start(7)).join(""))
  }

  // Readers would take -0.01 for a finding.
  tidied = correlation.publish(guesses, 2, trust, locks, cutoff: 0.05)
  Console.print("With a cutoff of 0.05:")
  for row in tidied.table.rows {
    Console.print(row.map(entry => entry.to_fixed(2).pad_start(7)).join(""))
  }
}
