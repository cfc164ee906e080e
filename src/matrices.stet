// Dense matrices, and the factoring check.

import math

// A list of rows.
pub type Matrix = List<List<F64>>

pub fn build(size: Size, entry: fn(Int, Int) -> F64) -> Matrix {
  List.filled_by(size, row => List.filled_by(size, column => entry(row, column)))
}

pub fn identity(size: Size) -> Matrix {
  build(size, (i, j) => if i == j { 1.0 } else { 0.0 })
}

// How far below zero rounding may have put an eigenvalue of a valid table with this many variables.
pub fn rounding_allowance(size: Size) -> F64 { 1e-13 * F64(size) }

// Whether a symmetric matrix has a Cholesky factor, once the rounding allowance is added to its
// diagonal. Without that, a singular matrix would pass or fail by luck.
pub fn can_factor(matrix: Matrix) -> Bool { is_above(matrix, -rounding_allowance(matrix.size)) }

// The margin that README.md promises. With no eigenvalue below this, a caller's own Cholesky
// routine accepts a table.
pub const margin = 5e-9

pub fn has_margin(matrix: Matrix) -> Bool { is_above(matrix, margin) }

// Whether every eigenvalue of a symmetric matrix is above `bound`, by Cholesky factoring.
pub fn is_above(matrix: Matrix, bound: F64) -> Bool {
  var factor = List<List<F64>>()
  for i, row in matrix {
    var solved = List<F64>()
    for j, earlier in factor {
      solved.push((row[j] - math.dot(solved, earlier[..j])) / earlier[j])
    }

    pivot = row[i] - bound - math.dot(solved, solved)
    if not pivot.is_finite() or pivot <= 0.0 { return false }
    solved.push(pivot.sqrt())
    factor.push(solved)
  }

  true
}

pub simd fn add_multiple(edit target: [F64], factor: F64, source: [F64]) {
  require target.size == source.size

  for i in 0..target.size { target[i] += factor * source[i] }
}

pub fn length(vector: [F64]) -> F64 { math.dot(vector, vector).sqrt() }

pub fn transposed(matrix: Matrix) -> Matrix {
  first = matrix.first() else return []
  List.filled_by(first.size, column => matrix.map(row => row[column]))
}

// The rows and columns at these positions.
pub fn submatrix(matrix: Matrix, members: [Int]) -> Matrix {
  build(members.size, (a, b) => matrix[members[a]][members[b]])
}

// The root of the summed squares of the entries.
pub fn magnitude(matrix: Matrix) -> F64 { length(matrix.map(row => length(row))) }

pub fn largest_difference(a: Matrix, b: Matrix) -> F64 {
  var largest = 0.0
  for i, row in a {
    for j, entry in row { largest = max(largest, (entry - b[i][j]).abs()) }
  }

  largest
}

// The sum of the products of two matrices' entries.
pub fn inner_product(a: Matrix, b: Matrix) -> F64 {
  math.sum_of_pairs(a, b, (row, other) => math.dot(row, other))
}

pub fn normalized(vector: [F64]) -> List<F64> {
  divisor = length(vector)
  vector.map(entry => entry / divisor)
}

// The dot product of each row of `left` with each row of `right`.
pub fn row_products(left: Matrix, right: Matrix) -> Matrix {
  left.map(row => right.map(other => math.dot(row, other)))
}

// B M B', for a symmetric matrix M and the rows B.
pub fn in_basis(matrix: Matrix, basis: Matrix) -> Matrix {
  mirrored(row_products(row_products(basis, matrix), basis))
}

// The symmetric matrix that has this lower half.
pub fn mirrored(lower: Matrix) -> Matrix {
  build(lower.size, (i, j) => lower[max(i, j)][min(i, j)])
}

// Gram-Schmidt, for rows that are independent. The second pass removes what rounding left.
pub fn orthonormalized(rows: Matrix) -> Matrix {
  var basis = List<List<F64>>()
  for row in rows {
    var rest = copy row
    for _ in 0..2 {
      for earlier in basis {
        along = math.dot(rest, earlier)
        add_multiple(edit rest, -along, earlier)
      }
    }

    basis.push(normalized(rest))
  }

  basis
}

// Returns the shortest vector whose dot products with independent rows are the wanted ones, and the
// mix of the rows that makes it, by modified Gram-Schmidt. There has to be a row.
pub fn shortest_solution(take rows: Matrix, take wanted: List<F64>) -> (List<F64>, List<F64>) {
  var shares = List<List<F64>>(), squares = List<F64>()
  for i in 0..rows.size {
    var along = List<F64>()
    for k in 0..i {
      along.push(math.dot(rows[i], rows[k]) / squares[k])
      add_multiple(edit rows[i], -along[k], rows[k])
    }

    wanted[i] -= math.dot(along, wanted[..i])
    squares.push(math.dot(rows[i], rows[i]))
    shares.push(along)
  }

  var solution = List.filled(rows[0].size, 0.0)
  var mix = List.filled_by(rows.size, i => wanted[i] / squares[i])
  for i, row in reverse rows {
    // This dot product would be zero if rounding had left the rows at right angles.
    add_multiple(edit solution, (wanted[i] - math.dot(row, solution)) / squares[i], row)
    add_multiple(edit mix[..i], -mix[i], shares[i])
  }

  (solution, mix)
}
