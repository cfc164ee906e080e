// Shows that locks can't all hold, and finds the ones at fault.

import ./locks { Cell, Locks }
import ./matrices { Matrix }
import ./tables { Pair, Table }

// A symmetric weight for each entry, such that the weighted sum of any valid table's entries is at
// least 0. Rounding may have lowered that sum by as much as `error`.
pub data Witness {
  weights: Matrix,
  error: F64,
  // The weights only work for tables that keep these locks.
  assumed: Set<Cell> = Set(),
}

// Returns locks that no valid table can keep, if the witness shows that there are some. It does if
// the weighted sum is negative even when each free entry is 1 or -1, whichever helps most.
pub fn impossible_locks(original: Table, locked: Locks, witness: Witness) -> List<Pair>? {
  claim if result is some(named) { locked.include(original.labels, named) }

  var best_sum = witness.error, suspects = List<(F64, Int, Int)>()
  for i, row in witness.weights {
    invariant every (_, a, b) in suspects { a != b and locked.requires(a, b) }

    best_sum += row[i]
    for j in i + 1..row.size {
      if_free = 2.0 * row[j].abs()
      if_locked = 2.0 * row[j] * original.rows[i][j]
      best_sum += if locked.requires(i, j) { if_locked } else { if_free }
      if locked.requires(i, j) { suspects.push((if_free - if_locked, i, j)) }
    }
  }

  if not best_sum.is_finite() or best_sum >= 0.0 { return none }

  // A lock is let off if the sum would still be negative without it.
  suspects.sort_by(suspect => suspect.0)
  var at_fault = List<(Int, Int)>()
  for (gain, i, j) in suspects {
    invariant every (a, b) in at_fault { a != b and locked.requires(a, b) }

    if best_sum + gain < 0.0 and not witness.assumed.has((i, j)) {
      best_sum += gain
    } else {
      at_fault.push((i, j))
    }
  }

  at_fault.sorted().map(((i, j)) => Pair(original.labels[i], original.labels[j]))
}
