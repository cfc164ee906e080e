// Rounds a repaired table in such a way that it stays valid.
//
// A repaired table is at the very edge of the valid ones, so rounding usually tips it out. It's
// moved inward first, by as little as will do.

import ./decimals { Places }
import ./locks { Locks }
import ./matrices { Matrix }
import ./room
import ./tables { Table }

// With no eigenvalue below this, a caller's own Cholesky routine accepts a table.
const margin = 5e-9

// Each try moves this many times as far as the last.
const growth = 1.25

type Goal { repaired: Table, locked: Locks, places: Places, needs_margin: Bool }

// Returns a valid table near the repaired one whose entries all fit, or none if it finds none. It
// only lacks the margin if no table that has it was found.
pub fn near_table(repaired: Table, locked: Locks, places: Places) -> Table? {
  goal = Goal { repaired, locked, places, needs_margin: true }
  if goal.round(repaired.rows) is some(rounded) { return rounded }
  roomiest = room.roomiest(repaired, locked)
  goal.blend_toward(roomiest) else Goal { ..goal, needs_margin: false }.blend_toward(roomiest)
}

// Mixes in more and more of the roomiest table. With no locks this can't fail. Rounding lowers an
// eigenvalue by at most half a step for each other variable, so that share of the identity is
// enough, and then no entry has moved by more than a step for each variable.
fn Goal.blend_toward(self, roomiest: Matrix) -> Table? {
  var share = 0.0
  while share < 1.0 {
    if @round(blend(@repaired.rows, roomiest, share)) is some(rounded) { return rounded }
    share = max(growth * share, decimals.step(@places) / 4.0)
  }

  @round(roomiest)
}

fn blend(start: Matrix, end: Matrix, share: F64) -> Matrix {
  matrices.build(start.size, (i, j) => start[i][j] + share * (end[i][j] - start[i][j]))
}

// Rounds each free entry to the nearest step. Returns none unless that meets the goal.
fn Goal.round(self, rows: Matrix) -> Table? {
  nearest = rows.map(row => row.map(entry => decimals.nearest(entry, @places)))
  rounded = @locked.restore(@repaired, nearest)
  if @needs_margin and not matrices.is_above(rounded.rows, margin) { return none }
  if rounded.is_valid() { rounded } else { none }
}
