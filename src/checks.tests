// Ways to judge an answer, which several files' tests use. They work it out again, and don't call
// the code that found it.

import math
import ./explain { Change, Term }
import ./reference
import ./tables { Pair, Table }

pub fn expect_near(actual: Table, expected: Table, tolerance: F64) {
  for i, row in expected.rows {
    for j, value in row { expect (actual.rows[i][j] - value).abs() <= tolerance }
  }
}

// The README's promise, which lets a simulation use plain Cholesky.
pub fn has_margin(source: Table) -> Bool { reference.is_above(source.rows, 5e-9) }

pub fn has_lock(source: Table, locks: [Pair], i: Int, j: Int) -> Bool {
  (first, second) = (source.labels[i], source.labels[j])
  locks.has(Pair(first, second)) or locks.has(Pair(second, first))
}

pub fn expect_true_changes(original: Table, changed: Table, changes: [Change]) {
  var replayed = copy original.rows
  for k, change in changes {
    i = original.labels.find(change.pair.first) else panic("the label is the table's")
    j = original.labels.find(change.pair.second) else panic("the label is the table's")
    expect i < j and change.before == replayed[i][j] and change.after != change.before
    expect change.amount() == max(change.before, change.after) - min(change.before, change.after)
    expect k == 0 or change.amount() <= changes[k - 1].amount()
    replayed[i][j] = change.after
    replayed[j][i] = change.after
  }

  expect replayed == changed.rows
}

pub fn variance_of(terms: [Term], original: Table) -> F64 {
  math.sum_of(terms, a => math.sum_of(terms, b => {
    a.weight * b.weight * (original.get(a.label, b.label) else panic("the labels are the table's"))
  }))
}

pub fn cost(original: Table, rows: [List<F64>], weights: [F64]) -> F64 {
  var total = 0.0
  for i, row in rows {
    for j in 0..i {
      total += weights[i] * weights[j] * (row[j] - original.rows[i][j]).powi(2)
    }
  }

  total
}

// The root of the cost, where a change of 1 to the most trusted pair costs 1.
fn distance(original: Table, rows: [List<F64>], weights: [F64]) -> F64 {
  [second, first] = weights.sorted().last_items(2) else panic("the table has a pair")
  (cost(original, rows, weights) / (first * second)).sqrt()
}

pub fn free_cells(original: Table, locks: [Pair]) -> List<(Int, Int)> {
  var free = List<(Int, Int)>()
  for i in 0..original.rows.size {
    for j in 0..i {
      if not has_lock(original, locks, i, j) { free.push((i, j)) }
    }
  }

  free
}

// Compares a repair with the independent method's, even if the locks leave no room. That method
// needs some, so it gets the least raise of the diagonal that it can start from. The `truth`
// that the locks came from may need less than the repair does.
pub fn expect_nearest(
  original: Table,
  locks: [Pair],
  weights: [F64],
  repaired: Table,
  share: F64 = 1e-3,
  truth: Table? = none,
) {
  var raise = 1e-13, start = copy (truth else repaired).rows
  while not reference.is_above(start, -raise / 2.0) { raise *= 2.0 }
  for i, edit row in start { row[i] += raise }
  best = reference.nearest(original.rows, weights, free_cells(original, locks), start)
  least = distance(original, best, weights)
  expect (distance(original, repaired.rows, weights) - least).abs() <= share * max(least, 1.0)
}

// What the independent method says of keeping just these locks.
pub fn verdict_on(original: Table, locks: [Pair]) -> reference.Verdict {
  reference.verdict(original.rows, free_cells(original, locks))
}

// Whether the independent method can leave no eigenvalue below `room`, by moving the free entries.
pub fn leaves_room(source: Table, free: [(Int, Int)], room: F64) -> Bool {
  stretched = source.rows.map(row => row.map(entry => entry / (1.0 - room)))
  reference.verdict(stretched, free) == :possible
}
