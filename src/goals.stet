// What a search for a published table has to find, and how the tables that it proposes are judged.
//
// Every goal needs the margin. The only way to settle for less is `without_margin`.

import ./blanking { Cutoff }
import ./decimals { Places }
import ./locks { Locks }
import ./matrices { Matrix }
import ./projection
import ./tables { Table }

// In blending, each try moves this many times as far as the last, but adds at most this share of
// the whole way.
const growth = 1.25
const longest_stride = 0.03

pub type Goal {
  // The locked entries come from this table, and changes are measured from it.
  pub readonly baseline: read Table,
  // The search starts here. In rounding, that's the repair. Under a cutoff it's the table with its
  // small entries set to zero, which may be invalid.
  pub readonly start: read Table,
  pub readonly trust: [F64],
  pub readonly locked: read Locks,
  pub readonly places: Places,
  pub readonly cutoff: Cutoff,
  needs_margin: Bool,
}

pub fn Goal.new(
  baseline: Table,
  start: Table,
  trust: [F64],
  locked: Locks,
  places: Places,
  cutoff: Cutoff = 0.0,
) -> Goal {
  Goal { baseline, start, trust, locked, places, cutoff, needs_margin: true }
}

// The same goal, except that any valid table will do, even a singular one.
pub fn Goal.without_margin(self) -> Goal { Goal { ..self, needs_margin: false } }

pub fn Goal.least_eigenvalue(self) -> F64 {
  if @needs_margin { matrices.margin } else { 0.0 }
}

pub spec fn Goal.allows(self, found: Table?) -> Bool {
  rounded = found else return true
  @locked.allow_repair(@baseline, rounded) and blanking.allows_all(rounded, @locked, @cutoff)
}

// Rounds each free entry to the nearest step that the cutoff allows. Returns none unless that meets
// the goal.
pub fn Goal.round(self, rows: Matrix) -> Table? {
  claim @allows(result)
  claim if result is some(found) {
    every i in 0..found.rows.size {
      every j in 0..i {
        @locked.requires(i, j) or rows[i][j] != 0.0 or found.rows[i][j] == 0.0
      }
    }
  }

  // The second form would do for both, but it's slower.
  nearest = if @cutoff == 0.0 {
    rows.map(row => row.map(entry => decimals.nearest(entry, @places)))
  } else {
    rows.map(row => row.map(entry => blanking.nearest(entry, @places, @cutoff)))
  }

  rounded = @locked.restore(@baseline, nearest)
  if @needs_margin and not matrices.has_margin(rounded.rows) { return none }
  if rounded.is_valid() { rounded } else { none }
}

// Mixes in more and more of the target. With no locks and the identity, this can't fail. Rounding
// lowers an eigenvalue by at most half a step for each other variable, so that share is enough, and
// then no entry has moved by more than a step for each variable.
pub fn Goal.blend_toward(self, target: Matrix) -> Table? {
  claim @allows(result)

  var share = 0.0
  while share < 1.0 {
    if @round(@blend(target, share)) is some(rounded) { return rounded }
    share = max(min(growth * share, share + longest_stride), decimals.step(@places) / 4.0)
  }

  @round(target)
}

// The matrix that's this share of the way from the start to the target.
pub fn Goal.blend(self, target: Matrix, share: F64) -> Matrix {
  start = @start.rows
  matrices.build(start.size, (i, j) => start[i][j] + share * (target[i][j] - start[i][j]))
}

pub fn Goal.nearer(self, first: Table?, second: Table?) -> Table? {
  if first is some(a) and second is some(b) and @excess(b) < @excess(a) { return b }
  first else second
}

// How far a table's typical change from the baseline exceeds the start's.
pub fn Goal.excess(self, rounded: Table) -> F64 {
  @typical_change(rounded) - @typical_change(@start)
}

fn Goal.typical_change(self, changed: Table) -> F64 {
  @mean((i, j) => (changed.rows[i][j] - @baseline.rows[i][j]).powi(2)).sqrt()
}

// The mean over all pairs, weighted by trust.
pub fn Goal.mean(self, value_at: fn(Int, Int) -> F64) -> F64 {
  scales = projection.scales_for(@trust)
  var total = 0.0, total_weight = 0.0
  for i in 0..scales.size {
    for j in 0..i {
      weight = (scales[i] * scales[j]).powi(2)
      total += weight * value_at(i, j)
      total_weight += weight
    }
  }

  total / total_weight
}
