// One round of the search: remove the negative eigenvalues, and see what has to be restored.
//
// Each variable's row and column are first scaled by the square root of its trust. That turns the
// cost of a change into plain distance, by which dropping negative eigenvalues is the smallest
// change.

import ./blame { Witness }
import ./eigen { Eigenpair }
import ./failures { RepairError }
import ./groups
import ./locks { Cell, Locks }
import ./matrices { Matrix, add_multiple }
import ./responses { Responses }
import ./tables { Table }

// Eigenvalues are raised to this and not just to zero. It's twice the margin, so that a table still
// has that once its required entries are restored.
const eigenvalue_floor = 2.0 * matrices.margin

// A required entry that's this near to its value only differs by rounding.
const entry_rounding = 2e-14

// Another table is noticeably nearer if it saves this share of the distance, or of the distance
// that a change of 1 to the most trusted pair would make, if that's more. It's stricter than
// NOTES.md, since the cost of pins is only estimated.
const noticeable_share = 3e-4

pub type Problem {
  original: Matrix,
  scales: List<F64>,
  // The entries that have to keep their values. A correction has a number for each.
  pub readonly required: List<Cell>,
  blocks: List<List<Int>>,
  // The repaired table is this, plus a matrix with no negative eigenvalues.
  floor: Matrix,
  // The search has settled once a round's error is no more than this.
  pub readonly tolerance: F64,
  // If locks pin some combinations, an orthonormal basis of the scaled directions that are left.
  open: Matrix? = none,
  pinning_locks: Set<Cell> = Set(),
  leeway: F64 = 0.0,
  pub readonly has_inexact_pins: Bool = false,
  pub readonly has_thin_locks: Bool = false,
  pub readonly pinning: groups.Pinning = :exactly_flat,
  pub readonly smoothing: F64 = 0.0,
}

pub data Projected {
  // The corrected original, without its negative eigenvalues.
  matrix: Matrix,
  // What it took to remove them.
  removed: Witness,
  // What restoring the required entries adds to the correction.
  shortfall: List<F64>,
  responses: Responses,
  // The corrected original's eigenpairs, once it's scaled.
  pairs: List<Eigenpair>,
  // How far the required entries are from their values, as a root of summed squares.
  error: F64,
}

pub fn Problem.new(original: Table, trust: [F64], locked: Locks, pinning: groups.Pinning) -> Problem
    fails RepairError {
  claim if fails :impossible_locks(named) { locked.allow_blame(original.labels, named) }

  size = original.rows.size
  locked_groups = groups.locked_groups(locked, size)
  findings = groups.examine(original, locked, locked_groups, pinning)

  // A table's lowest eigenvalue can't be above that of a locked group.
  lowest = if findings.least_unpinned is some(least) {
    min(eigenvalue_floor, least / 2.0)
  } else {
    eigenvalue_floor
  }

  var problem = Problem {
    original: original.rows,
    scales: scales_for(trust),
    required: locked.required_cells(size),
    blocks: groups.large_or_tight(original.rows, locked_groups),
    floor: matrices.build(size, (i, j) => if i == j { lowest } else { 0.0 }),
    // Restoring then can't take an eigenvalue from the floor down to the margin.
    tolerance: eigenvalue_floor / 4.0,
    has_thin_locks: findings.has_thin,
    pinning,
  }

  if findings.pinned is some(pinned) { problem.pin(pinned, lowest) }
  problem
}

// A problem with no pins, whose eigenvalues may go down to minus `slack`, and are removed gradually
// as they near that.
pub fn Problem.loosened(
  original: Table,
  trust: [F64],
  locked: Locks,
  slack: F64,
  smoothing: F64,
) -> Problem {
  size = original.rows.size
  Problem {
    original: original.rows,
    scales: scales_for(trust),
    required: locked.required_cells(size),
    blocks: [],
    floor: matrices.build(size, (i, j) => if i == j { -slack } else { 0.0 }),
    tolerance: slack,
    smoothing,
  }
}

// Only ratios of trust matter, and scales of at most 1 can't overflow.
pub fn scales_for(trust: [F64]) -> List<F64> {
  most = trust.max() else panic("an empty table needs no repair")
  trust.map(weight => (weight / most).sqrt())
}

// The larger of the value and 0, with the corner rounded off so that 0 becomes the smoothing's
// root.
pub fn positive_part(value: F64, smoothing: F64) -> F64 {
  if smoothing == 0.0 { return max(value, 0.0) }
  max(value, 0.0) + 2.0 * smoothing / ((value * value + 4.0 * smoothing).sqrt() + value.abs())
}

// Confines the search, and the raising of eigenvalues to `lowest`, to the directions that the locks
// leave open.
fn Problem.pin(edit self, pinned: groups.Pinned, lowest: F64) {
  @floor = pinned.fixed_part
  for direction in pinned.open {
    for i, weight in direction { add_multiple(edit @floor[i], lowest * weight, direction) }
  }

  @open = matrices.orthonormalized(
    pinned.open.map(row => List.filled_by(row.size, i => row[i] * @scales[i]))
  )
  @pinning_locks = pinned.causes
  @leeway = pinned.leeway
  @has_inexact_pins = pinned.is_inexact

  // Groups that overlap may disagree by this much about what they pin.
  @tolerance = groups.most_pinned_variance
}

// The new floor has to give pinned combinations no variance.
pub fn Problem.set_floor(edit self, take floor: Matrix) { @floor = floor }

pub fn Problem.no_correction(self) -> List<F64> { List.filled(@required.size, 0.0) }

// Returns none if the numbers have overflowed.
pub fn Problem.project(self, correction: [F64]) -> Projected? {
  size = @original.size
  var corrected = matrices.build(size, (i, j) => (@original[i][j] - @floor[i][j]) * @scale(i, j))
  for k, (i, j) in @required { corrected[i][j] += correction[k] }
  magnitude = matrices.magnitude(corrected)
  if not magnitude.is_finite() { return none }

  pairs = if @open is some(basis) {
    if not matrices.magnitude(basis).is_finite() { return none }
    eigen.decompose_within(corrected, basis)
  } else {
    eigen.decompose_scaled(corrected, @scales)
  }

  kept = eigen.compose(size, pairs, value => positive_part(value, @smoothing))
  matrix = matrices.build(size, (i, j) => kept[i][j] / @scale(i, j) + @floor[i][j])
  gaps = @required.map(((i, j)) => @original[i][j] - matrix[i][j])

  // Rounding in a well-trusted entry would drown out what a little-trusted one still lacks.
  shortfall = List.filled_by(gaps.size, k => {
    (i, j) = @required[k]
    if gaps[k].abs() <= entry_rounding { 0.0 } else { gaps[k] * @scale(i, j) }
  })

  removed = Witness {
    weights: matrices.build(size, (i, j) => (kept[i][j] - corrected[i][j]) * @scale(i, j)),
    error: magnitude * (matrices.rounding_allowance(size) * F64(size) + @leeway),
    assumed: @pinning_locks,
  }

  Projected {
    matrix,
    removed,
    shortfall,
    responses: Responses(pairs, @scales, @required, @blocks),
    error: matrices.length(gaps),
    pairs,
  }
}

// Whether a round shows that no valid table with the required entries is noticeably nearer than
// this one. By weak duality, none can have a squared distance that's lower by more than `excess`.
pub fn Problem.is_near_enough(self, projected: Projected, rows: Matrix) -> Bool {
  weights = projected.removed.weights
  excess = @distance(rows, projected.matrix).powi(2)
    + 2.0 * (matrices.inner_product(weights, rows) + @cost_of_pins(weights, rows))
    - matrices.rounding_allowance(rows.size)

  [second, first] = @scales.sorted().last_items(2) else panic("one variable needs no repair")
  distance = @distance(rows, @original)
  least = max(distance * distance - excess, 0.0).sqrt()
  excess.is_finite() and distance - least <= noticeable_share * max(distance, first * second)
}

// Estimates what it would save to let the pinned combinations be correlated with the rest, as far
// as their traces of variance allow. That's large if other locks give them leverage on a free
// entry.
fn Problem.cost_of_pins(self, weights: Matrix, rows: Matrix) -> F64 {
  if not @has_inexact_pins { return 0.0 }
  2.0 * matrices.inner_product(matrices.in_basis(@floor, weights), rows).abs().sqrt()
}

fn Problem.distance(self, a: Matrix, b: Matrix) -> F64 {
  matrices.magnitude(matrices.build(a.size, (i, j) => (a[i][j] - b[i][j]) * @scale(i, j)))
}

pub fn Problem.scale(self, i: Int, j: Int) -> F64 { @scales[i] * @scales[j] }
