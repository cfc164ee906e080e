// A group is a set of variables whose correlations are all locked. This finds the groups, and what
// they force on the rest.
//
// If such a group gives a combination no variance, as a lock at 1 does, then that combination can't
// be correlated with anything. Projections approach that far too slowly, so we pin the combination
// beforehand, and search only in the directions that are left. This is known as facial reduction.

import math
import ./blame { Witness }
import ./eigen { Eigenpair }
import ./failures { RepairError }
import ./locks { Cell, Locks }
import ./matrices { Matrix, add_multiple }
import ./tables { Table }

// A combination with no more variance than this is flat, and can be pinned. It has to be above the
// floor that repairs raise eigenvalues to, so that a repaired table can be locked as part of a
// larger one.
pub const most_pinned_variance = 1e-7

// A combination with no more variance than this is thin. Through other locks, a pin on it or the
// eigenvalues' floor can drag a free entry a long way.
const most_thin_variance = 1e-5

pub data Pinned {
  // An orthonormal basis of the directions that aren't pinned.
  open: Matrix,
  // What the pinned combinations contribute to the repaired table.
  fixed_part: Matrix,
  // The locks that pin them.
  causes: Set<Cell>,
  // How far from the open directions a valid table with those locks can be, at most.
  leeway: F64,
  // Whether any of the combinations has more variance than rounding would explain.
  is_inexact: Bool,
}

pub type Pinning = nearly_flat | exactly_flat

pub data Findings {
  pinned: Pinned?,
  // The lowest variance of a combination that's nearly flat, but couldn't be pinned.
  least_unpinned: F64?,
  // Whether a group that's also locked to other variables has a combination that's thin, but has
  // more variance than rounding would explain.
  has_thin: Bool,
}

// Fails if a group is itself invalid.
pub fn examine(original: Table, locked: Locks, groups: [List<Int>], pinning: Pinning) -> Findings
    fails RepairError {
  claim if fails :impossible_locks(named) { locked.allow_blame(original.labels, named) }

  size = original.rows.size
  var found = List<List<Eigenpair>>(), limit = most_pinned_variance, has_thin = false
  for group in groups {
    thin = thin_combinations(original, group)
    is_thin = thin.any(pair => pair.value > matrices.rounding_allowance(size))
    has_thin = has_thin or (is_thin and is_locked_to_others(locked, size, group))
    combinations = thin.filter(pair => pair.value <= most_pinned_variance)
    if combinations.first() is some(lowest) {
      check_variance(original, locked, lowest)
      if pinning is :exactly_flat or has_leverage(locked, size, group, combinations) {
        limit = matrices.rounding_allowance(size)
      }
    }

    found.push(combinations)
  }

  var flat = List<Eigenpair>(), causes = Set<Cell>(), unpinned = List<F64>()
  for k, group in groups {
    count = found[k].count(pair => pair.value <= limit)
    flat.extend(found[k][..count])
    unpinned.extend(found[k][count..].map(pair => pair.value))
    if count > 0 { causes.extend(locks.cells_among(group)) }
  }

  Findings {
    pinned: if flat.is_empty() { none } else { merge(size, flat, causes) },
    least_unpinned: unpinned.min(),
    has_thin,
  }
}

fn is_locked_to_others(locked: Locks, size: Size, group: [Int]) -> Bool {
  others = List.filled_by(size, k => k).filter(k => not group.has(k))
  others.any(other => group.any(member => locked.requires(member, other)))
}

// Pinning a combination that has a trace of variance takes away a trace of freedom, which is
// usually harmless. But if an outside variable is locked to all of it but some members with tiny
// weights, then it would drag their correlations with that variable far from the nearest table's.
fn has_leverage(locked: Locks, size: Size, group: [Int], combinations: [Eigenpair]) -> Bool {
  for other in 0..size {
    free = group.filter(member => not locked.requires(member, other))
    if free.size == group.size { continue }
    weights = free.map(member => combinations.map(pair => pair.vector[member]))

    // The lower bound leaves out weights that are only rounding.
    if eigen.squared_singular_values(weights).any(square => 1e-14 < square < 1e-3) { return true }
  }

  false
}

// Groups that overlap find some of the same combinations, which have to count only once.
fn merge(size: Size, flat: [Eigenpair], causes: Set<Cell>) -> Pinned {
  // Rounding noise would be magnified below, so it counts as no variance.
  noise = matrices.rounding_allowance(size)
  variances = eigen.compose(size, flat, variance => if variance > noise { variance } else { 0.0 })
  largest = flat.map(pair => pair.value).max() else panic("something is pinned")
  is_inexact = largest > noise

  // Each eigenvalue says how many times the combinations cover a direction. The difference of two
  // that are nearly alike is barely covered, and may have real variance, so it's left open.
  coverage = eigen.decompose(eigen.compose(size, flat, _ => 1.0))
  least_coverage = if is_inexact {
    0.1 * largest / most_pinned_variance
  } else {
    1e-13 * coverage[size - 1].value
  }

  open_count = coverage.count(pair => pair.value < least_coverage)
  once = eigen.compose(size, coverage[open_count..], times => 1.0 / times.sqrt())
  total_variance = math.sum_of(flat, pair => pair.value.abs() + F64.epsilon() * F64(size))
    / coverage[open_count].value
  Pinned {
    open: coverage[..open_count].map(pair => refined(pair.vector, flat, coverage[open_count..])),
    fixed_part: matrices.in_basis(variances, once),
    causes,
    leeway: 2.0 * (F64(size) * total_variance).sqrt() + total_variance,
    is_inexact,
  }
}

// Rounding tilts an open direction toward those that are barely covered, by enough to fail the
// factoring check. Iterative refinement sets it straight.
fn refined(direction: [F64], flat: [Eigenpair], covered: [Eigenpair]) -> List<F64> {
  var straight = copy direction
  for _ in 0..4 {
    var tilt = List.filled(direction.size, 0.0)
    for pair in flat {
      add_multiple(edit tilt, math.dot(pair.vector, straight), pair.vector)
    }

    for pair in covered {
      add_multiple(edit straight, -math.dot(pair.vector, tilt) / pair.value, pair.vector)
    }
  }

  straight
}

// Covers the locks with groups that can't be made larger. There may be exponentially many of those,
// so this grows one only from a lock that isn't covered yet.
pub fn locked_groups(locked: Locks, size: Size) -> List<List<Int>> {
  var groups = List<List<Int>>(), is_grouped = List.filled(size, List.filled(size, false))
  for (i, j) in locked.required_cells(size) {
    if i == j or is_grouped[i][j] { continue }

    // Trying ungrouped partners first makes for fewer groups.
    var group: List<Int> = [i, j]
    for k in List.filled_by(size, k => k).sorted_by(k => is_grouped[i][k]) {
      if group.all(member => member != k and locked.requires(member, k)) { group.push(k) }
    }

    for a in group {
      for b in group { is_grouped[a][b] = true }
    }

    groups.push(group)
  }

  groups
}

// Chooses the groups whose variables hold each other in place, and so are best moved as one. That
// speeds up a repair, but it also shapes the roomiest table, and so which table is published.
pub fn large_or_tight(original: Matrix, groups: [List<Int>]) -> List<List<Int>> {
  without_repeats(groups.filter(group => group.size >= 4))
    + tightest(original, groups.filter(group => group.size < 4))
}

// A group that repeats much of larger ones costs more than it helps.
fn without_repeats(groups: [List<Int>]) -> List<List<Int>> {
  var chosen = List<List<Int>>(), taken = Set<Cell>()
  for members in groups.sorted_by(group => -group.size) {
    cells = locks.cells_among(members)
    if 4 * cells.count(cell => taken.has(cell)) > cells.size { continue }
    taken.extend(cells)
    chosen.push(members)
  }

  chosen
}

// A small group is tight if one of its combinations has less variance than this.
const tight_variance = 0.3

// Keeps at most one group for each variable, so that a round's time stays cubic.
fn tightest(original: Matrix, groups: [List<Int>]) -> List<List<Int>> {
  var tight = List<(F64, List<Int>)>()
  for group in groups {
    variance = eigen.decompose(matrices.submatrix(original, group))[0].value
    if variance < tight_variance { tight.push((variance, group)) }
  }

  tight.sort_by(((variance, _)) => variance)
  tight.first_items(original.size).map(((_, group)) => group)
}

// The group's combinations with next to no variance, or less, as weights on all the variables. The
// lowest is first.
fn thin_combinations(original: Table, group: [Int]) -> List<Eigenpair> {
  block = matrices.submatrix(original.rows, group)
  eigen.decompose(block).filter(pair => pair.value <= most_thin_variance).map(pair => {
    var vector = List.filled(original.rows.size, 0.0)
    for a, member in group { vector[member] = pair.vector[a] }
    Eigenpair { value: pair.value, vector }
  })
}

fn check_variance(original: Table, locked: Locks, combination: Eigenpair) fails RepairError {
  size = original.rows.size
  witness = Witness {
    weights: matrices.build(size, (i, j) => combination.vector[i] * combination.vector[j]),
    error: matrices.rounding_allowance(size),
  }

  if blame.impossible_locks(original, locked, witness) is some(pairs) {
    fail :impossible_locks(pairs)
  }
}
