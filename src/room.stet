// Tables that keep the locks, and have room for the errors of rounding.

import math
import ./alternation { Alternation }
import ./eigen
import ./groups
import ./links
import ./locks { Locks }
import ./matrices { Matrix, add_multiple }
import ./projection { Problem }
import ./tables { Table }

// These tables only show which way to move, so they needn't be exact. A search ends once it's
// within this share of a step, or has taken this many rounds.
const close_enough = 1e-3
const most_rounds = 200

// Estimates the table that has a valid one's locked entries and the largest determinant. With no
// locks, that's the identity.
//
// Each variable in turn is detached from the others, which keeps the locks and never lowers the
// determinant. Those in a large or tight group hold each other in place, so they're also detached
// together.
pub fn roomiest(valid: Table, locked: Locks, step: F64) -> Matrix {
  size = valid.rows.size
  chosen_groups = groups.large_or_tight(valid.rows, groups.locked_groups(locked, size))
  var rows = copy valid.rows
  for _ in 0..most_rounds {
    before = rows
    for members in chosen_groups { detach(edit rows, members, locked) }
    for i in 0..size { detach(edit rows, [i], locked) }
    if not matrices.magnitude(rows).is_finite() { return before }
    has_ample_room = matrices.is_above(rows, 10.0 * F64(size) * step)
    if has_ample_room or matrices.largest_difference(rows, before) <= close_enough * step { break }
  }

  rows
}

// Leaves these variables related to the others only through the partners that they're locked to.
fn detach(edit rows: Matrix, members: [Int], locked: Locks) {
  var partners = List<Int>(), strangers = List<Int>()
  for j in 0..rows.size {
    if members.has(j) { continue }
    if members.any(i => locked.requires(i, j)) { partners.push(j) } else { strangers.push(j) }
  }

  if strangers.is_empty() { return }
  factors = factors_of(rows, partners)
  for i in members {
    var explained = List.filled(rows.size, 0.0)
    for factor in factors { add_multiple(edit explained, factor[i], factor) }
    for j in strangers {
      rows[i][j] = explained[j]
      rows[j][i] = explained[j]
    }
  }
}

// Makes uncorrelated factors from these variables by Gram-Schmidt, and returns each factor's
// correlation with every variable.
fn factors_of(rows: Matrix, variables: [Int]) -> Matrix {
  allowance = matrices.rounding_allowance(rows.size)
  var factors = List<List<F64>>()
  for i in variables {
    var rest = copy rows[i]

    // As in the factoring check, this keeps the pivots of a singular table positive.
    rest[i] += 2.0 * allowance
    for earlier in factors { add_multiple(edit rest, -earlier[i], earlier) }
    if rest[i] < allowance / 2.0 { continue }
    deviation = rest[i].sqrt()
    factors.push(rest.map(entry => entry / deviation))
  }

  factors
}

// Returns the table with each linked set of locked variables unrelated to the other sets, and then
// unrelated to every other variable. A step that changes nothing is left out.
pub fn with_locked_apart(rows: Matrix, locked: Locks) -> List<Matrix> {
  roots = links.roots(rows.size, locked.upper_cells(rows.size))
  has_lock = roots.map(root => roots.count(other => other == root) > 1)
  from_each_other = with_zeros(rows, (i, j) => roots[i] != roots[j] and has_lock[i] and has_lock[j])
  from_all = with_zeros(rows, (i, j) => roots[i] != roots[j] and (has_lock[i] or has_lock[j]))
  var steps = List<Matrix>()
  if from_each_other != rows { steps.push(from_each_other) }
  if from_all != rows { steps.push_unique(from_all) }
  steps
}

fn with_zeros(rows: Matrix, is_zero: fn(Int, Int) -> Bool) -> Matrix {
  matrices.build(rows.size, (i, j) => if is_zero(i, j) { 0.0 } else { rows[i][j] })
}

// A floor for a table's eigenvalues, which is up to `wanted` above `least`. In no direction does it
// take more than half of what the roomiest table has to spare, so the locks always allow it.
pub fn floor_for(roomiest: Matrix, trust: [F64], least: F64, wanted: F64) -> Matrix {
  size = roomiest.size
  base = matrices.build(size, (i, j) => if i == j { least } else { 0.0 })

  // Either variable of a pair can make room for its error, so that's left to the less trusted one.
  // The room that a variable needs grows with the root of the number of its errors.
  scales = trust.map(own => {
    errors = math.sum_of(trust, other => min(other / own, 1.0))
    (errors / F64(size)).sqrt().sqrt()
  })

  spare = matrices.build(size, (i, j) => (roomiest[i][j] - base[i][j]) / (scales[i] * scales[j]))
  taken = eigen.compose(size, eigen.decompose(spare), value => (value / 2.0).clamp(0.0, wanted))
  matrices.build(size, (i, j) => base[i][j] + taken[i][j] * (scales[i] * scales[j]))
}

// Estimates the table that's nearest to a valid one, by trust, among those that are above the
// floor. Returns none if the numbers overflow.
pub fn nearest_above(floor: Matrix, valid: Table, trust: [F64], locked: Locks) -> Matrix? {
  // Locks that only hold through the allowance for rounding may be refused here.
  var problem = Problem(valid, trust, locked, :exactly_flat) catch _ { return none }
  problem.set_floor(floor)

  var projections = Alternation(problem)
  var closest: Matrix? = none, least_error = F64.infinity()
  for _ in 0..most_rounds {
    projected = projections.next_round() else break
    if projected.error < least_error {
      closest = locked.restore(valid, projected.matrix).rows
      least_error = projected.error
    }

    if projected.error <= problem.tolerance { break }
  }

  closest
}
