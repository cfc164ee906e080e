// Finds the free entries that chains of locks leave only one value for.
//
// A correlation is the cosine of the angle between two variables, and a chain of locks limits that
// angle to the sum of its own. If a is within x of b, and within pi - x of minus b, then the angle
// is exactly x. Locking such entries too turns a taut ring of locks, which the search can't settle
// on, into a singular group, which it can.

import math { pi }
import ./locks { Locks }
import ./matrices
import ./tables { Table }

// What rounding can add to a sum of angles.
const angle_rounding = 1e-14

// Returns the table with its forced entries set, and its locks with those added, or none if there
// aren't any.
pub fn with_forced_entries(original: Table, locked: Locks) -> (Table, Locks)? {
  claim if result is some((filled, more_locks)) {
    locked.are_kept(original, filled) and every cell in locked.cells { more_locks.cells.has(cell) }
  }

  claim if result is some((filled, _)) { tables.adds_none_beyond_one(original, filled) }

  size = original.rows.size

  // The widest that the angle can be from each variable to another, and to that one's negative.
  var to_same = matrices.build(size, (i, j) => locked_angle(original, locked, i, j, 1.0))
  var to_opposite = matrices.build(size, (i, j) => locked_angle(original, locked, i, j, -1.0))
  for via in 0..size {
    for i in 0..size {
      (same, opposite) = (to_same[i][via], to_opposite[i][via])
      if min(same, opposite) >= pi { continue }
      for j in 0..size {
        (onward, flipped) = (to_same[via][j], to_opposite[via][j])
        to_same[i][j] = min(to_same[i][j], min(same + onward, opposite + flipped))
        to_opposite[i][j] = min(to_opposite[i][j], min(same + flipped, opposite + onward))
      }
    }
  }

  var rows = copy original.rows, cells = locked.cells.keys()
  for i in 0..size {
    invariant every a in 0..size {
      every b in 0..a {
        identical(rows[a][b], original.rows[a][b])
          or not (locked.requires(a, b) or rows[a][b].abs() > 1.0)
      }
    }

    for j in 0..i {
      room = to_same[i][j] + to_opposite[i][j] - pi
      if locked.requires(i, j) or room.abs() > angle_rounding { continue }
      rows[i][j] = to_same[i][j].cos().clamp(-1.0, 1.0)
      cells.push((i, j))
    }
  }

  if cells.size == locked.cells.size { return none }
  (tables.from_lower_half(original.labels, rows), Locks(cells))
}

// A lock beyond 1 has no angle, so it sets no limit here. The search reports it.
fn locked_angle(original: Table, locked: Locks, i: Int, j: Int, sign: F64) -> F64 {
  entry = sign * original.rows[i][j]
  if locked.requires(i, j) and entry.abs() <= 1.0 { entry.acos() } else { pi }
}
