// Times a few repairs of one size. Its argument is the number of variables.

import correlation { Pair, Table }
import random

data Usage {}

Usage is Shown {
  fn text(self) -> Text { "give the number of variables" }
}

// The first `sound` variables are valid among themselves. Every other correlation has noise added.
fn noisy_table(size: Size, sound: Size) -> Table {
  var rng = random.new(1), rows = List.filled(size, List.filled(size, 1.0))
  loadings = List.filled_by(size, _ => 0.9 * rng.float())
  for i in 0..size {
    for j in 0..i {
      noise = if i < sound { 0.0 } else { 0.4 * rng.float() - 0.2 }
      rows[i][j] = loadings[i] * loadings[j] + noise
      rows[j][i] = rows[i][j]
    }
  }

  Table(List.filled_by(size, i => "v{i}"), rows)
}

fn time_repair(title: Str, original: Table, trust: Map<Text, F64>, locks: [Pair]) {
  start = Clock.monotonic()
  repaired = correlation.repair(original, trust, locks, max_rounds: 200)
  Console.print("{title}: {repaired.rounds} rounds in {(Clock.monotonic() - start).ms()} ms")
}

fn main() {
  [argument] = Env.args() else fail Usage {}
  size = Size.of(argument.to_int() else fail Usage {}) else fail Usage {}
  original = noisy_table(size, size / 4)
  trust = Map.of_pairs(List.filled_by(size, i => ("v{i}", F64(10).powi(i % 3))))
  var locks = List<Pair>()
  for i in 0..size / 4 {
    for j in 0..i { locks.push(Pair("v{i}", "v{j}")) }
  }

  time_repair("plain", original, Map(), [])
  time_repair("trust from 1 to 100", original, trust, [])
  time_repair("that trust, and a quarter of the variables locked", original, trust, locks)
}
