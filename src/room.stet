// Tables that keep the locks, and have room for the errors of rounding.

import ./locks { Locks }
import ./matrices { Matrix, add_multiple }
import ./tables { Table }

// The roomiest table needn't be exact, so its search ends once no variable gains this factor.
const least_gain = 1.01
const most_sweeps = 200

// Estimates the table that has a valid one's locked entries and the largest determinant. With no
// locks, that's the identity.
//
// Each variable in turn keeps the part of itself that its locked partners explain, and the rest is
// made independent of everything. That keeps the locks, and never lowers the determinant.
pub fn roomiest(valid: Table, locked: Locks) -> Matrix {
  size = valid.rows.size
  var rows = copy valid.rows, unexplained = List.filled(size, 0.0)
  for _ in 0..most_sweeps {
    var has_gained = false
    for i in 0..size {
      partners = List.filled_by(size, j => j).filter(j => j != i and locked.requires(i, j))
      part = explained_part(rows, i, partners)
      for j in 0..size {
        if locked.requires(i, j) { continue }
        rows[i][j] = part[j]
        rows[j][i] = part[j]
      }

      has_gained = has_gained or 1.0 - part[i] > least_gain * unexplained[i]
      unexplained[i] = 1.0 - part[i]
    }

    if not has_gained { break }
  }

  rows
}

// Regresses a variable on its partners by Gram-Schmidt, and returns the fitted part's covariance
// with every variable.
fn explained_part(rows: Matrix, variable: Int, partners: [Int]) -> List<F64> {
  var basis = List<List<F64>>(), part = List.filled(rows.size, 0.0)
  for partner in partners {
    var rest = copy rows[partner]

    // As in the factoring check, this keeps the pivots of a singular table positive.
    rest[partner] += 2.0 * matrices.rounding_allowance(rows.size)
    for earlier in basis { add_multiple(edit rest, -earlier[partner], earlier) }
    deviation = rest[partner].sqrt()
    for edit entry in rest { entry /= deviation }
    add_multiple(edit part, rest[variable], rest)
    basis.push(rest)
  }

  part
}
