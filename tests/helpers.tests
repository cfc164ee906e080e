// What the tests of publishing share.

import correlation { Pair, Publication, Table, publish, repair }
import /src/checks { cost, expect_true_changes, has_lock, has_margin }
import /src/reference
import /src/samples { trusting }

// Publishes a table, and tests the rules that hold for every result.
pub fn checked(
  original: Table,
  places: Int,
  trust: Map<Text, F64> = Map(),
  locks: [Pair] = [],
  max_rounds: Size = 10_000,
  cutoff: F64 = 0.0,
) -> Publication {
  published = publish(original, places, trust, locks, max_rounds, cutoff)
  rows = published.table.rows
  expect published.table.labels == original.labels
  expect published.table.is_valid() and reference.is_above(rows, -2e-13 * F64(rows.size))
  expect published.conflict == correlation.find_conflict(original)
  for i, row in rows {
    for j, entry in row {
      expect entry.to_fixed(places).to_float() == entry
      expect entry != 0.0 or entry.bits() == 0 or entry.bits() == original.rows[i][j].bits()
      expect entry.bits() == 0 or entry.abs() >= cutoff or has_lock(original, locks, i, j)
    }
  }

  for pair in locks {
    expect published.table.get(pair.first, pair.second) == original.get(pair.first, pair.second)
  }

  for more in [places, min(places + 3, 8)] {
    again = publish(published.table, more, trust, locks)
    expect again.table.rows == rows and again.changes.is_empty()
    with_cutoff = publish(published.table, more, trust, locks, cutoff: cutoff)
    expect with_cutoff.table.rows == rows and with_cutoff.changes.is_empty()
  }

  expect_true_changes(original, published.table, published.changes)
  published
}

// By how many steps a published table's typical change exceeds the repair's.
pub fn excess(
  original: Table,
  published: Table,
  places: Int,
  weights: [F64],
  locks: [Pair] = [],
) -> F64 {
  var total_weight = 0.0
  for i, weight in weights {
    for other in weights[..i] { total_weight += weight * other }
  }

  repaired = repair(original, trusting(weights), locks).table
  further =
    cost(original, published.rows, weights).sqrt() - cost(original, repaired.rows, weights).sqrt()
  further / total_weight.sqrt() * F64(10).powi(places)
}

pub fn expect_margin_within(steps: F64, original: Table, places: Int, locks: [Pair] = []) {
  published = checked(original, places, locks: locks).table
  expect has_margin(published)
  expect excess(original, published, places, original.rows.map(_ => 1.0), locks) <= steps
}
