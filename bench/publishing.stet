// Measures publishing on drawn tables. Its arguments are the kind of table, the number of
// variables, the number of tables and optionally a cutoff.

import correlation { Pair, PublishError, Table }
import math
import random

data Usage {}

Usage is Shown {
  fn text(self) -> Text {
    "give one of {Kind.all}, the number of variables, the number of tables and any cutoff"
  }
}

// Those from `block` on are expert tables with some locks.
type Kind =
  | expert
  // An expert table, with trust from 1 to 1,000.
  | trusted
  // A valid yield curve, whose ends have a correlation of 0.5 to 0.9.
  | curve
  // The same, with errors of up to 0.02.
  | noisy_curve
  // A valid table whose correlations are products of two loadings, from 0.3 to 0.9.
  | one_factor
  // A valid table from just three observations.
  | rank_three
  // A fifth of the variables are locked at 0.5 with each other.
  | block
  // 30% of the pairs are locked, from data with three observations for each variable.
  | scattered
  // The same, from just three observations.
  | low_rank
  // Every variable is locked to one other, at a step below 1.
  | near_copies
  // The same, at 1.
  | copies
  // Each variable is locked to the next at 0.98, or at 0.9 for one place.
  | chain
  // Half of the variables are locked as they were published.
  | extended
  // Three variables are locked at 0.6, 0.8 and 0.
  | singular
  // One pair is locked at 0.999, or at as many nines as fit.
  | tight_pair

data Sample { table: Table, weights: List<F64>, locks: List<Pair> }

// `entry` is given a row and a column below the diagonal.
fn table_of(size: Size, entry: fn(Int, Int) -> F64) -> Table {
  var rows = List.filled(size, List.filled(size, 1.0))
  for i in 0..size {
    for j in 0..i {
      rows[i][j] = entry(i, j)
      rows[j][i] = rows[i][j]
    }
  }

  Table(List.filled_by(size, i => "v{i}"), rows)
}

fn expert(edit rng: random.Rng, size: Size) -> Table {
  table_of(size, (_, _) => F64(rng.between(-1, 3)) / 4.0)
}

fn curve(edit rng: random.Rng, size: Size, noise: F64) -> Table {
  ends = 0.5 + 0.4 * rng.float()
  table_of(size, (i, j) => {
    ends.pow((F64(i - j) / F64(size - 1)).powi(2)) + noise * (2.0 * rng.float() - 1.0)
  })
}

fn measured(edit rng: random.Rng, size: Size, observations: Size, places: Int) -> Table {
  series = List.filled_by(size, _ => List.filled_by(observations, _ => rng.normal()))
  lengths = series.map(values => math.dot(values, values).sqrt())
  table_of(
    size,
    (i, j) => (math.dot(series[i], series[j]) / lengths[i] / lengths[j]).round_to(places),
  )
}

// Locks each entry for which `locked_at` gives a value.
fn with_locks(guesses: Table, locked_at: fn(Int, Int) -> F64?) -> Sample {
  var locks = List<Pair>()
  mixed = table_of(guesses.rows.size, (i, j) => {
    value = locked_at(i, j) else return guesses.rows[i][j]
    locks.push(Pair("v{i}", "v{j}"))
    value
  })

  Sample { ..unlocked(mixed), locks }
}

fn unlocked(guesses: Table) -> Sample {
  Sample { table: guesses, weights: guesses.rows.map(_ => 1.0), locks: [] }
}

fn draw(kind: Kind, size: Size, places: Int, seed: Int) -> Sample {
  var rng = random.new(seed)
  guesses = expert(edit rng, size)
  match kind {
    :expert => unlocked(guesses)
    :trusted => Sample {
      ..unlocked(guesses),
      weights: List.filled_by(size, _ => F64(1000).pow(rng.float())),
    }
    :curve => unlocked(curve(edit rng, size, 0.0))
    :noisy_curve => unlocked(curve(edit rng, size, 0.02))
    :one_factor => {
      loadings = List.filled_by(size, _ => 0.3 + 0.6 * rng.float())
      unlocked(table_of(size, (i, j) => loadings[i] * loadings[j]))
    }
    :rank_three => unlocked(measured(edit rng, size, 3, 15))
    :block => with_locks(guesses, (i, _) => if i < size / 5 { 0.5 } else { none })
    :scattered | :low_rank => {
      truth = measured(edit rng, size, if kind is :low_rank { 3 } else { 3 * size }, places)
      with_locks(guesses, (i, j) => if rng.chance(0.3) { truth.rows[i][j] } else { none })
    }
    :near_copies | :copies => {
      value = if kind is :copies { 1.0 } else { (1.0 - F64(0.1).powi(places)).round_to(places) }
      with_locks(guesses, (i, j) => if i / 2 == j / 2 { value } else { none })
    }
    :chain => {
      link = if places == 1 { 0.9 } else { 0.98 }
      with_locks(guesses, (i, j) => if i == j + 1 { link } else { none })
    }
    :extended => {
      earlier = correlation.publish(expert(edit rng, size / 2), places).table
      with_locks(guesses, (i, j) => if i < size / 2 { earlier.rows[i][j] } else { none })
    }
    :tight_pair => with_locks(guesses, (i, _) => if i == 1 {
      [0.9, 0.99, 0.999][min(places, 3) - 1]
    } else {
      none
    })
    :singular =>
      with_locks(guesses, (i, j) => if i < 3 { [0.6, 0.8, 0.0][i + j - 1] } else { none })
  }
}

fn Sample.typical_change(self, changed: Table) -> F64 {
  var cost = 0.0, total_weight = 0.0
  for i, row in changed.rows {
    for j in 0..i {
      cost += @weights[i] * @weights[j] * (row[j] - @table.rows[i][j]).powi(2)
      total_weight += @weights[i] * @weights[j]
    }
  }

  (cost / total_weight).sqrt()
}

fn has_margin(published: Table) -> Bool {
  table_of(published.rows.size, (i, j) => published.rows[i][j] / (1.0 - 5e-9)).is_valid()
}

// Tables that have no repair are left out. The excess is in steps, or in cutoffs if there is one.
fn measure(kind: Kind, size: Size, count: Size, places: Int, cutoff: F64) {
  unit = if cutoff > 0.0 { cutoff } else { F64(0.1).powi(places) }
  var excesses = List<F64>(), failures = 0, singular = 0, slowest = 0s
  for seed in 0..count {
    sample = draw(kind, size, places, seed)
    trust = Map.of_pairs(List.filled_by(size, i => ("v{i}", sample.weights[i])))
    repaired = correlation.repair(sample.table, trust, sample.locks) catch _ { continue }
    start = Clock.monotonic()
    published = correlation.publish(
      sample.table,
      places,
      trust,
      sample.locks,
      cutoff: cutoff,
    ) catch PublishError.no_table_found(_) {
      slowest = max(slowest, Clock.monotonic() - start)
      failures += 1
      continue
    }

    slowest = max(slowest, Clock.monotonic() - start)
    excess = sample.typical_change(published.table) - sample.typical_change(repaired.table)
    excesses.push(excess / unit)
    if not has_margin(published.table) { singular += 1 }
  }

  var report = "{kind} {size} at {places}: {failures} of {failures + excesses.size} not found"
  if excesses.max() is some(worst) {
    median = excesses.sorted()[excesses.size / 2]
    report.add(", {singular} singular, excess {median.to_fixed(2)} (worst {worst.to_fixed(2)})")
  }

  Console.print("{report}, up to {slowest.ms()} ms")
}

fn parse_size(argument: Str) -> Size {
  Size.of(argument.to_int() else fail Usage {}) else fail Usage {}
}

fn main() {
  arguments = Env.args()
  [name, size, count] = arguments.first_items(3) else fail Usage {}
  cutoff = match arguments[3..] {
    [] => 0.0
    [given] => given.to_float() else fail Usage {}
    else => fail Usage {}
  }

  kind = Kind.from_name(name) else fail Usage {}
  for places in [1, 2, 4, 6, 8] {
    measure(kind, parse_size(size), parse_size(count), places, cutoff)
  }
}
