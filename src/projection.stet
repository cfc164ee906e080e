// One round of the search: remove the negative eigenvalues, and see what has to be restored.
//
// Each variable's row and column are first scaled by the square root of its trust. That turns the
// cost of a change into plain distance, by which dropping negative eigenvalues is the smallest
// change.

import ./eigen
import ./locks { Cell, Locks }
import ./matrices { Matrix, add_multiple }

// Eigenvalues are raised to this and not just to zero, so that a caller's own Cholesky routine
// accepts the repaired table.
pub const eigenvalue_margin = 1e-8

pub type Problem {
  original: Matrix,
  scales: List<F64>,
  // The entries that have to keep their values. A correction has a number for each.
  required: List<Cell>,
}

pub data Projected {
  // The corrected original, without its negative eigenvalues.
  matrix: Matrix,
  // What restoring the required entries adds to the correction.
  shortfall: List<F64>,
  // How far the required entries are from their values, as a root of summed squares.
  error: F64,
}

pub fn Problem.new(original: Matrix, trust: [F64], locked: Locks) -> Problem {
  // Only ratios of trust matter, and scales of at most 1 can't overflow.
  most = trust.max() else panic("an empty table needs no repair")
  scales = trust.map(weight => (weight / most).sqrt())
  Problem { original, scales, required: locked.required_cells(original.size) }
}

pub fn Problem.no_correction(self) -> List<F64> { List.filled(@required.size, 0.0) }

// Returns none if the numbers have overflowed.
pub fn Problem.project(self, correction: [F64]) -> Projected? {
  size = @original.size
  var corrected = matrices.build(size, (i, j) => (@original[i][j] - @margin(i, j)) * @scale(i, j))
  for k, (i, j) in @required { corrected[i][j] += correction[k] }
  if not corrected.all(row => row.all(entry => entry.is_finite())) { return none }

  kept = positive_part(corrected)
  matrix = matrices.build(size, (i, j) => kept[i][j] / @scale(i, j) + @margin(i, j))
  gaps = @required.map(((i, j)) => @original[i][j] - matrix[i][j])
  shortfall = @required.map(((i, j)) => (@original[i][j] - matrix[i][j]) * @scale(i, j))
  Projected { matrix, shortfall, error: matrices.length(gaps) }
}

fn Problem.scale(self, i: Int, j: Int) -> F64 { @scales[i] * @scales[j] }

fn Problem.margin(self, i: Int, j: Int) -> F64 {
  if i == j { eigenvalue_margin } else { 0.0 }
}

// Only the lower half is added up, so that the result is exactly symmetric.
fn positive_part(matrix: Matrix) -> Matrix {
  var lower = List.filled_by(matrix.size, i => List.filled(i + 1, 0.0))
  for pair in eigen.decompose(matrix) {
    if pair.value <= 0.0 { continue }
    for i in 0..lower.size {
      add_multiple(edit lower[i], pair.value * pair.vector[i], pair.vector[..i + 1])
    }
  }

  matrices.build(lower.size, (i, j) => lower[max(i, j)][min(i, j)])
}
