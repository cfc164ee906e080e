// Shows that locks can't all hold, and finds the ones at fault.

import ./links
import ./locks { Cell, Locks }
import ./matrices { Matrix }
import ./tables { Pair, Table }

// A symmetric weight for each entry, such that the weighted sum of any valid table's entries is at
// least 0. Rounding may have lowered that sum by as much as `error`.
pub data Witness {
  weights: Matrix,
  error: F64,
  // The weights only work for tables that keep these locks.
  assumed: Set<Cell> = Set(),
}

// Returns the first lock that's impossible by itself, or else the first three among three variables
// that can't hold together. This is the factoring check, with the whole table's allowance.
pub fn plain_mistake(original: Table, locked: Locks) -> List<Pair>? {
  claim if result is some(named) { locked.allow_blame(original.labels, named) }

  rows = original.rows
  diagonal = 1.0 + matrices.rounding_allowance(rows.size)
  cells = locked.upper_cells(rows.size)
  for (i, j) in cells {
    if rows[i][j].abs() > diagonal { return name(original, [(i, j)]) }
  }

  is_locked = List.filled_by(rows.size, i => List.filled_by(rows.size, j => locked.requires(i, j)))
  for (i, j) in cells {
    along = rows[i][j] / diagonal
    pivot = diagonal - along * rows[i][j]
    for k in j + 1..rows.size {
      if not (is_locked[i][k] and is_locked[j][k]) { continue }
      rest = diagonal - rows[i][k] * rows[i][k] / diagonal
      if (rows[j][k] - along * rows[i][k]).powi(2) > pivot * rest {
        return name(original, [(i, j), (i, k), (j, k)])
      }
    }
  }

  none
}

// Returns linked locks that no valid table can keep, if the witness shows that there are some.
pub fn impossible_locks(original: Table, locked: Locks, witness: Witness) -> List<Pair>? {
  claim if result is some(named) { locked.allow_blame(original.labels, named) }

  // Locks that aren't linked can't contradict each other, and a witness also works for just some of
  // the variables, so long as that splits none of the locks that it assumes.
  suspects = try witness.needed_locks(original, locked)
  roots = links.roots(original.rows.size, suspects)
  needed = Locks(suspects)
  sets = links.sets(roots)
  guilty = try sets.first_where(members => witness.best_sum(original, needed, members) < 0.0)
  at_fault = suspects.filter(((i, _)) => roots[i] == guilty[0])
  prove every subset: Set<Int> {
    if links.none_leave(at_fault, subset) {
      links.none_leave_at(guilty[0], roots, suspects, subset)
    }
  }

  name(original, at_fault)
}

// The weighted sum of the entries among these variables, if each free one is 1 or -1, whichever
// helps most. If that's negative, their locks are impossible.
fn Witness.best_sum(self, original: Table, locked: Locks, members: [Int]) -> F64 {
  var total = @error
  for at, i in members {
    row = @weights[i]
    total += row[i]
    for j in members[at + 1..] {
      total += 2.0 * if locked.requires(i, j) { row[j] * original.rows[i][j] } else { row[j].abs() }
    }
  }

  total
}

// Returns the locks that keep the whole table's sum negative, in order, or none if it isn't.
fn Witness.needed_locks(self, original: Table, locked: Locks) -> List<Cell>? {
  claim if result is some(cells) {
    every (i, j) in cells { i != j and locked.requires(i, j) }
  }

  size = original.rows.size
  var total = @best_sum(original, locked, List.filled_by(size, i => i))
  if not total.is_finite() or total >= 0.0 { return none }

  // A lock is let off if the sum would still be negative without it.
  var needed = List<Cell>()
  for (i, j) in locked.upper_cells(size).sorted_by(((a, b)) => @gain(original, a, b)) {
    if total + @gain(original, i, j) < 0.0 and not @assumed.has((i, j)) {
      total += @gain(original, i, j)
    } else {
      needed.push((i, j))
    }
  }

  needed.sorted()
}

// What freeing a locked entry adds to the sum.
fn Witness.gain(self, original: Table, i: Int, j: Int) -> F64 {
  2.0 * (@weights[i][j].abs() - @weights[i][j] * original.rows[i][j])
}

fn name(original: Table, cells: [Cell]) -> List<Pair> {
  proved require every subset: Set<Int> {
    if links.none_leave(cells, subset) {
      every (i, _) in cells { subset.has(i) == subset.has(cells[0].0) }
    }
  }

  claim links.are_linked(original.labels, result)

  pairs = cells.map(((i, j)) => Pair(original.labels[i], original.labels[j]))
  prove every k, (i, j) in cells {
    original.labels.find(pairs[k].first) == i and original.labels.find(pairs[k].second) == j
  }

  pairs
}
