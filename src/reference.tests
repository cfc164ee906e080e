// A slow, independent way to find the nearest valid table. It uses no eigenvalues, no projections
// and none of the package's code. Newton's method minimizes the cost of the changes, less a
// shrinking multiple of the log of the determinant, which keeps the table valid.

import math

type Rows = List<List<F64>>

// Only the pairs in `free` may change. `start` has to be positive definite, and right elsewhere.
pub fn nearest(original: Rows, trust: [F64], free: [(Int, Int)], start: Rows) -> Rows {
  var rows = copy start, barrier = 1e7
  while barrier > 1e-7 {
    costs = free.map(((i, j)) => trust[i] * trust[j] / barrier)
    rows = centered(rows, free, original, costs) else break
    barrier /= 10.0
  }

  rows
}

// `borderline` means that the best table's lowest eigenvalue is too near zero to tell.
pub type Verdict = possible | borderline | impossible

// Whether some values for the pairs in `free` make the table valid. It raises the diagonal until
// any would, and then lowers it again by steps, each time making as much room as it can.
pub fn verdict(original: Rows, free: [(Int, Int)]) -> Verdict {
  var rows = copy original
  raised = math.sum_of(rows, row => math.sum_of(row, entry => entry.abs()))
  for i, edit row in rows { row[i] = raised }
  loop {
    rows = centered(rows, free, original, free.map(_ => 0.0)) else return :borderline

    // The lowest eigenvalue is at least this. At the center, no other values can make it more than
    // the table's size times this, and twice that allows for being a little off center.
    room = 1.0 / math.sum_of(
      inverse_factor(rows) else panic("the center is valid"),
      row => math.dot(row, row),
    )
    most_room = 2.0 * F64(rows.size) * room
    if room > rows[0][0] - 1.0 { return :possible }
    if most_room < rows[0][0] - 1.0 { return :impossible }
    if most_room < 1e-13 { return :borderline }
    for i, edit row in rows { row[i] -= 0.9 * room }
  }
}

// Minimizes the squared changes, each times its cost, less the log of the determinant. Each step is
// found by least squares, since forming the Hessian would lose nearly singular tables to rounding.
// Returns none if rounding stops it even so.
fn centered(take rows: Rows, free: [(Int, Int)], original: Rows, costs: [F64]) -> Rows? {
  roots = costs.map(cost => cost.sqrt())
  half = F64(0.5).sqrt()
  for _ in 0..200 {
    inverse = try inverse_factor(rows)
    var columns = List.filled(free.size, List<F64>()), wanted = List<F64>()
    for a in 0..rows.size {
      for b in 0..=a {
        wanted.push(if a == b { half } else { 0.0 })
        for at, (i, j) in free {
          effect = inverse[a][i] * inverse[b][j] + inverse[a][j] * inverse[b][i]
          columns[at].push(if a == b { half * effect } else { effect })
        }
      }
    }

    for at, (i, j) in free {
      columns[at].extend(List.filled_by(free.size, k => if k == at { roots[at] } else { 0.0 }))
      wanted.push(roots[at] * (original[i][j] - rows[i][j]))
    }

    (step, progress) = least_squares(columns, wanted)
    decrement = 2.0 * progress
    if decrement < 1e-4 { return rows }

    // A step that's damped by this much can't leave the valid tables.
    for at, (i, j) in free {
      rows[i][j] += step[at] / (1.0 + decrement.sqrt())
      rows[j][i] = rows[i][j]
    }
  }

  none
}

// The inverse of a matrix's Cholesky factor, or none if it isn't positive definite.
fn inverse_factor(take rows: Rows) -> Rows? {
  size = rows.size
  for i, edit row in rows { row.extend(List.filled_by(size, j => F64(Int(i == j)))) }
  for k in 0..size {
    root = rows[k][k].sqrt()
    if not (root > 0.0) { return none }

    for edit entry in rows[k] { entry /= root }
    for i in k + 1..size { subtract(edit rows[i], rows[k][i], rows[k]) }
  }

  rows.map(row => copy row[size..])
}

// Returns the mix of the columns that's nearest to `wanted`, and that mix's squared length, by
// modified Gram-Schmidt.
fn least_squares(take columns: Rows, take wanted: List<F64>) -> (List<F64>, F64) {
  count = columns.size
  columns.push(wanted)
  var shares = List.filled(count, List.filled(count + 1, 0.0)), reached = 0.0
  for k in 0..count {
    square = math.dot(columns[k], columns[k])
    for later in k + 1..=count {
      shares[k][later] = math.dot(columns[k], columns[later]) / square
      subtract(edit columns[later], shares[k][later], columns[k])
    }

    reached += shares[k][count] * shares[k][count] * square
  }

  var mix = List.filled(count, 0.0)
  for k in reverse 0..count {
    mix[k] = shares[k][count] - math.dot(shares[k][..count], mix)
  }

  (mix, reached)
}

simd fn subtract(edit target: [F64], times: F64, source: [F64]) {
  require target.size == source.size

  for i in 0..target.size { target[i] -= times * source[i] }
}

// Whether every eigenvalue of a symmetric matrix is above `bound`, by the signs of its pivots.
pub fn is_above(take rows: Rows, bound: F64) -> Bool {
  for k in 0..rows.size {
    pivot = rows[k][k] - bound
    if not (pivot > 0.0) { return false }
    for i in k + 1..rows.size {
      for j in k + 1..rows.size { rows[i][j] -= rows[i][k] / pivot * rows[k][j] }
    }
  }

  true
}
