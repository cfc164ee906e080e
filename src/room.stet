// Tables that keep the locks, and have room for the errors of rounding.

import math
import ./accelerator { Accelerator }
import ./eigen
import ./locks { Locks }
import ./matrices { Matrix, add_multiple }
import ./projection { Problem }
import ./tables { Table }

// These tables only show which way to move, so they needn't be exact. A search ends once it's
// within this share of a step, or has taken this many rounds.
const close_enough = 1e-3
const most_rounds = 200

// Estimates the table that has a valid one's locked entries and the largest determinant. With no
// locks, that's the identity.
//
// Each variable in turn keeps the part of itself that its locked partners explain, and the rest is
// made independent of everything. That keeps the locks, and never lowers the determinant.
pub fn roomiest(valid: Table, locked: Locks, step: F64) -> Matrix {
  size = valid.rows.size
  var rows = copy valid.rows
  for _ in 0..most_rounds {
    var moved = 0.0
    for i in 0..size {
      partners = List.filled_by(size, j => j).filter(j => j != i and locked.requires(i, j))
      part = explained_part(rows, i, partners)
      if not matrices.length(part).is_finite() { continue }
      for j in 0..size {
        if locked.requires(i, j) { continue }
        moved = max(moved, (part[j] - rows[i][j]).abs())
        rows[i][j] = part[j]
        rows[j][i] = part[j]
      }
    }

    has_ample_room = matrices.is_above(rows, 10.0 * F64(size) * step)
    if has_ample_room or moved <= close_enough * step { break }
  }

  rows
}

// Regresses a variable on its partners by Gram-Schmidt, and returns the fitted part's covariance
// with every variable.
fn explained_part(rows: Matrix, variable: Int, partners: [Int]) -> List<F64> {
  allowance = matrices.rounding_allowance(rows.size)
  var basis = List<List<F64>>(), part = List.filled(rows.size, 0.0)
  for partner in partners {
    var rest = copy rows[partner]

    // As in the factoring check, this keeps the pivots of a singular table positive.
    rest[partner] += 2.0 * allowance
    for earlier in basis { add_multiple(edit rest, -earlier[partner], earlier) }
    if rest[partner] < allowance / 2.0 { continue }
    deviation = rest[partner].sqrt()
    for edit entry in rest { entry /= deviation }
    add_multiple(edit part, rest[variable], rest)
    basis.push(rest)
  }

  part
}

// A floor for a table's eigenvalues, which is up to `wanted` above `least`. In no direction does it
// take more than half of what the roomiest table has to spare, so the locks always allow it.
pub fn floor_for(roomiest: Matrix, trust: [F64], least: F64, wanted: F64) -> Matrix {
  size = roomiest.size
  base = matrices.build(size, (i, j) => if i == j { least } else { 0.0 })

  // Either variable of a pair can make room for its error, so that's left to the less trusted one.
  // The room that a variable needs grows with the root of the number of its errors.
  scales = trust.map(own => {
    errors = math.sum_of(trust, other => min(other / own, 1.0))
    (errors / F64(size)).sqrt().sqrt()
  })

  spare = matrices.build(size, (i, j) => (roomiest[i][j] - base[i][j]) / (scales[i] * scales[j]))
  taken = eigen.compose(size, eigen.decompose(spare), value => (value / 2.0).clamp(0.0, wanted))
  matrices.build(size, (i, j) => base[i][j] + taken[i][j] * (scales[i] * scales[j]))
}

// Estimates the table that's nearest to a valid one, by trust, among those that are above the
// floor. Returns none if the numbers overflow.
pub fn nearest_above(floor: Matrix, valid: Table, trust: [F64], locked: Locks) -> Matrix? {
  // Locks that only hold through the allowance for rounding may be refused here.
  var problem = Problem(valid, trust, locked, :exactly_flat) catch _ { return none }
  problem.set_floor(floor)

  var correction = problem.no_correction(), steps = Accelerator()
  var closest: Matrix? = none, least_error = F64.infinity()
  for _ in 0..most_rounds {
    projected = problem.project(correction) else break
    if projected.error < least_error {
      closest = locked.restore(valid, projected.matrix).rows
      least_error = projected.error
    }

    if projected.error <= problem.tolerance { break }
    correction =
      steps.next(correction, projected.shortfall, gaps => projected.responses.step_for(gaps))
  }

  closest
}
