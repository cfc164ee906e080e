import correlation { Pair, Table, publish }
import random
import /src/decimals { Places }
import /src/matrices
import /src/samples { beside, lower, pairs_at, trusting }
import ./helpers { checked }

fn expect_added_pair_stays(
  entry: F64,
  others: Table,
  places: Int,
  locks: [Pair] = [],
  cutoff: F64 = 0.0,
) {
  size = others.rows.size
  original = beside(others, lower([[entry]]))
  for weight in [1.0, 0.1, 1000.0] {
    trust = trusting(List.filled(size, 1.0) + [weight, weight])
    rows = checked(original, places, trust, locks, cutoff: cutoff).table.rows
    expect rows[size][size + 1] == entry
    expect rows[size..] == original.rows[size..]
  }
}

test "an unrelated pair stays beside a table that's hard to publish at one place" {
  set_time_limit(120s)
  expect_added_pair_stays(-0.8, samples.rising(100), 1)
}

test "an unrelated pair stays beside tight locks, with a cutoff" {
  others = lower([[0.99], [0.04, 0.1], [0.08, 0.14, 0.999]])
  expect_added_pair_stays(0.8, others, 3, pairs_at([(0, 1), (2, 3)]), 0.05)
}

test "an unrelated pair stays beside tight locks, with no cutoff" {
  others = lower([[0.99], [0.25, 0.75], [-0.25, 0.5, 0.99]])
  expect_added_pair_stays(0.8, others, 2, pairs_at([(0, 1), (2, 3)]))
}

test "an unrelated pair gets the margin beside a lock at 1, unless the whole table is valid and fits" {
  (copies, locks) = (lower([[1.0]]), pairs_at([(0, 1)]))
  published = checked(beside(copies, lower([[0.999]])), 2, locks: locks)
  expect published.table.rows == beside(copies, lower([[0.99]])).rows
  expect checked(beside(copies, copies), 2, locks: locks).changes.is_empty()
}

// A table that's hard to publish: it has one or two pairs locked a step below 1, or is singular.
fn troubled(edit rng: random.Rng, places: Places) -> samples.Mixed {
  size = rng.between(4, 7)
  tight = (1.0 - decimals.step(places)).round_to(places)
  close = samples.alike(size, tight)
  pairs = rng.below(3)
  others = if pairs == 0 {
    samples.measured(edit rng, size, 2)
  } else {
    samples.expert(edit rng, size)
  }

  samples.mix(close, others, (i, j) => i / 2 == j / 2 and i / 2 < pairs)
}

test "unrelated parts stay so, and one that needs no change gets none, wherever its variables are" (
  seed: u32,
  places: Places,
) {
  set_time_limit(120s)
  var rng = random.new(seed)
  cutoff = [0.0, 0.05, 0.3][rng.below(3)]
  hard = troubled(edit rng, places)
  others = beside(hard.table, samples.guessed(edit rng, 3))

  // This has the margin, but at 8 places so little more that a repair would move it.
  ready = publish(samples.guessed(edit rng, 4), places, cutoff: cutoff).table
  joined = beside(others, ready)
  part_of = List.filled(hard.table.rows.size, 0) + [1, 1, 1, 2, 2, 2, 2]
  var order = List.filled_by(part_of.size, i => i)
  rng.shuffle(edit order)
  original = Table(order.map(i => joined.labels[i]), matrices.submatrix(joined.rows, order))
  trust = trusting(order.map(_ => F64(1000).pow(rng.float())))
  rows = checked(original, places, trust, hard.locks, cutoff: cutoff).table.rows
  for a, i in order {
    for b, j in order {
      if part_of[i] != part_of[j] or part_of[i] == 2 { expect rows[a][b] == joined.rows[i][j] }
    }
  }
}

test "locks that only hold through the whole table's allowance for rounding are published" {
  barely = lower([[1.0], [0.5, 0.5000008]])
  original = beside(barely, samples.curve(5, 0.001))
  expect original.is_valid() and not barely.is_valid()
  expect not checked(original, 8, locks: pairs_at([(0, 1), (0, 2), (1, 2)])).changes.is_empty()
}
