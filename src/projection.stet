// One round of the search: remove the negative eigenvalues, and see what has to be restored.
//
// Each variable's row and column are first scaled by the square root of its trust. That turns the
// cost of a change into plain distance, by which dropping negative eigenvalues is the smallest
// change.

import math
import ./blame { Witness }
import ./eigen { Eigenpair }
import ./locks { Cell, Locks }
import ./matrices { Matrix, add_multiple }

// Eigenvalues are raised to this and not just to zero, so that a caller's own Cholesky routine
// accepts the repaired table.
pub const eigenvalue_margin = 1e-8

pub type Problem {
  original: Matrix,
  scales: List<F64>,
  // The entries that have to keep their values. A correction has a number for each.
  required: List<Cell>,
}

pub data Projected {
  // The corrected original, without its negative eigenvalues.
  matrix: Matrix,
  // What it took to remove them.
  removed: Witness,
  // What restoring the required entries adds to the correction.
  shortfall: List<F64>,
  // Roughly how much of a change to each number of the correction would survive a round.
  responses: List<F64>,
  // How far the required entries are from their values, as a root of summed squares.
  error: F64,
}

pub fn Problem.new(original: Matrix, trust: [F64], locked: Locks) -> Problem {
  // Only ratios of trust matter, and scales of at most 1 can't overflow.
  most = trust.max() else panic("an empty table needs no repair")
  scales = trust.map(weight => (weight / most).sqrt())
  Problem { original, scales, required: locked.required_cells(original.size) }
}

pub fn Problem.no_correction(self) -> List<F64> { List.filled(@required.size, 0.0) }

// Returns none if the numbers have overflowed.
pub fn Problem.project(self, correction: [F64]) -> Projected? {
  size = @original.size
  var corrected = matrices.build(size, (i, j) => (@original[i][j] - @margin(i, j)) * @scale(i, j))
  for k, (i, j) in @required { corrected[i][j] += correction[k] }
  if not corrected.all(row => row.all(entry => entry.is_finite())) { return none }

  pairs = eigen.decompose(corrected)
  kept = positive_part(size, pairs)
  matrix = matrices.build(size, (i, j) => kept[i][j] / @scale(i, j) + @margin(i, j))
  gaps = @required.map(((i, j)) => @original[i][j] - matrix[i][j])
  shortfall = @required.map(((i, j)) => (@original[i][j] - matrix[i][j]) * @scale(i, j))
  spectral_radius = max(-pairs[0].value, pairs[pairs.size - 1].value)
  removed = Witness {
    weights: matrices.build(size, (i, j) => (kept[i][j] - corrected[i][j]) * @scale(i, j)),
    error: matrices.rounding_allowance(size) * spectral_radius * F64(size),
  }

  Projected {
    matrix,
    removed,
    shortfall,
    responses: @responses(pairs),
    error: matrices.length(gaps),
  }
}

// Estimates the diagonal of the projection's derivative, as in Qi and Sun's Newton method. Most of
// a correction to a little-trusted variable is removed again, so that one needs much larger steps.
fn Problem.responses(self, pairs: [Eigenpair]) -> List<F64> {
  survivals = matrices.build(pairs.size, (a, b) => survival(pairs[a].value, pairs[b].value))
  shares = List.filled_by(@original.size, i => pairs.map(pair => pair.vector[i] * pair.vector[i]))
  weighted = matrices.row_products(shares, survivals)

  // Near the answer no response is below this floor. Far from it, one can be zero.
  reach = 1.0 + math.sum_of(pairs, pair => pair.value.abs())
  @required.map(
    ((i, j)) => max(math.dot(weighted[max(i, j)], shares[min(i, j)]), @scale(i, j) / reach)
  )
}

// How much of a small coupling between two eigenvectors is left once negative eigenvalues are
// removed.
fn survival(a: F64, b: F64) -> F64 {
  if max(a, b) <= 0.0 { 0.0 } else { max(a, b) / (max(a, b) - min(min(a, b), 0.0)) }
}

fn Problem.scale(self, i: Int, j: Int) -> F64 { @scales[i] * @scales[j] }

fn Problem.margin(self, i: Int, j: Int) -> F64 {
  if i == j { eigenvalue_margin } else { 0.0 }
}

// Only the lower half is added up, so that the result is exactly symmetric.
fn positive_part(size: Size, pairs: [Eigenpair]) -> Matrix {
  var lower = List.filled_by(size, i => List.filled(i + 1, 0.0))
  for pair in pairs {
    if pair.value <= 0.0 { continue }
    for i in 0..lower.size {
      add_multiple(edit lower[i], pair.value * pair.vector[i], pair.vector[..i + 1])
    }
  }

  matrices.build(lower.size, (i, j) => lower[max(i, j)][min(i, j)])
}
