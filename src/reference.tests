// A slow, independent way to find the nearest valid table. It uses no eigenvalues, no projections
// and none of the package's code. Newton's method minimizes the cost of the changes, less a
// shrinking multiple of the log of the determinant, which keeps the table valid.

type Rows = List<List<F64>>

// Only the pairs in `free` may change. `start` has to be positive definite, and right elsewhere.
pub fn nearest(original: Rows, trust: [F64], free: [(Int, Int)], start: Rows) -> Rows {
  var rows = copy start, barrier = 1e7
  while barrier > 1e-7 {
    for _ in 0..200 {
      inverse = List.filled_by(
        rows.size,
        i => solve(rows, List.filled_by(rows.size, j => F64(Int(i == j)))),
      )
      downhill = free.map(
        ((i, j)) => inverse[i][j] - trust[i] * trust[j] * (rows[i][j] - original[i][j]) / barrier
      )
      var hessian = free.map(
        ((i, j)) => free.map(
          ((k, l)) => inverse[i][k] * inverse[j][l] + inverse[i][l] * inverse[j][k]
        )
      )
      for at, (i, j) in free { hessian[at][at] += trust[i] * trust[j] / barrier }
      step = solve(hessian, downhill)

      // A step that's damped by this much can't leave the valid tables.
      var decrement = 0.0
      for at, amount in step { decrement += 2.0 * amount * downhill[at] }
      if decrement < 1e-4 { break }
      for at, (i, j) in free {
        rows[i][j] += step[at] / (1.0 + decrement.sqrt())
        rows[j][i] = rows[i][j]
      }
    }

    barrier /= 10.0
  }

  rows
}

// Whether every eigenvalue of a symmetric matrix is above `bound`, by the signs of its pivots.
pub fn is_above(take rows: Rows, bound: F64) -> Bool {
  for k in 0..rows.size {
    pivot = rows[k][k] - bound
    if not (pivot > 0.0) { return false }
    for i in k + 1..rows.size {
      for j in k + 1..rows.size { rows[i][j] -= rows[i][k] / pivot * rows[k][j] }
    }
  }

  true
}

// Gauss-Jordan elimination, which needs no pivoting on a positive definite matrix.
fn solve(take rows: Rows, take right: List<F64>) -> List<F64> {
  for pivot in 0..rows.size {
    for i in 0..rows.size {
      if i == pivot { continue }
      ratio = rows[i][pivot] / rows[pivot][pivot]
      for j in pivot..rows.size { rows[i][j] -= ratio * rows[pivot][j] }
      right[i] -= ratio * right[pivot]
    }
  }

  List.filled_by(rows.size, i => right[i] / rows[i][i])
}
