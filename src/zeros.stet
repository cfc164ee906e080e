// Sets a rounded table's small correlations to zero in such a way that it stays valid.
//
// The zeros can tip it out of the valid ones again, and then the other entries have to make room.

import ./blanking { Cutoff }
import ./copies { Copies }
import ./decimals { Places }
import ./goals { Goal }
import ./locks { Locks }
import ./matrices { Matrix }
import ./parts
import ./reshaping { Reshaping }
import ./room
import ./tables { Table }

// Making room for a cutoff's zeros takes at most this many stages, and each asks for this many
// times as much room as the last.
const most_stages = 12
const room_growth = 1.5

// The room has to cover the errors of rounding, and what the rounds haven't settled, which grows
// with the cutoff. But room costs nearness, and later stages ask for more. So the first one divides
// a generous estimate of each by these.
const rounding_error_divisor = 4.0
const unsettled_error_divisor = 50.0

// How many sets of zeros are tried, where the locks don't allow them all.
const most_tries = 8

// Returns a valid table that meets the cutoff, or none if it finds none. It's near `plain`, which
// is the table that would be published with no cutoff.
pub fn without_small(
  original: Table,
  plain: Table,
  trust: [F64],
  locked: Locks,
  places: Places,
  cutoff: Cutoff,
) -> Table? {
  proved require locked.allow_repair(original, plain)
  claim if result is some(found) {
    locked.allow_repair(original, found) and blanking.allows_all(found, locked, cutoff)
  }

  claim if result is some(found) { tables.keeps_parts_unrelated(plain, found) }
  claim if cutoff == 0.0 { result is some(found) and identical(found, plain) }

  if blanking.has_none_small(plain, locked, cutoff) { return plain }
  blanked = blanking.blank(plain, locked, cutoff)

  // A singular table needs no margin if it has only lost the sign of a zero.
  if blanked.rows == plain.rows and blanked.is_valid() { return blanked }
  goal = Goal(original, blanked, trust, locked, places, cutoff)
  parts.search_each(
    goal,
    blanked,
    (part, members) => blank_part(part, tables.among(plain, members)),
  )
}

fn blank_part(goal: Goal, plain: Table) -> Table? {
  if goal.round(goal.start.rows) is some(rounded) { return rounded }
  lesser = goal.without_margin()
  singular = lesser.round(goal.start.rows)
  if copies.find(plain, goal.locked) is some(copied) {
    found = singular else without_copies(goal, plain, copied)
    if found is not none { return found }
  }

  roomiest = room.roomiest(plain, goal.locked, decimals.step(goal.places))
  if matrices.has_margin(roomiest) and make_room(goal, roomiest) is some(found) {
    // The margin isn't worth raising an entry that could be zero.
    if singular is none or blanking.keeps_zeros(goal.start, found) { return found }
  }

  singular else make_room(lesser, roomiest)
}

// Searches as if there were no copies, so that adding one can't cost a zero.
fn without_copies(goal: Goal, plain: Table, copied: Copies) -> Table? {
  // Copies may disagree in the caller's table, so changes are measured from the plain one here.
  merged = copied.merge(plain)
  (trust, locked) = (copied.merge_trust(goal.trust), copied.merge_locks(goal.locked))
  blanked = blanking.blank(merged, locked, goal.cutoff)
  smaller = Goal(merged, blanked, trust, locked, goal.places, goal.cutoff)

  // allow(may-not-terminate): a merged table has fewer variables.
  found = try blank_part(smaller, merged)

  // A table with copies is singular.
  goal.without_margin().round(copied.expand(found))
}

// With no locks, blending ends at the identity, so this can't fail.
fn make_room(goal: Goal, roomiest: Matrix) -> Table? {
  claim goal.allows(result)

  if hold_zeros(goal, goal.start.rows, roomiest) is some(found) { return found }

  // Blending can lose every correlation, though only those with a few locked variables are stuck.
  blended = goal.blend_toward(roomiest)
  for apart in room.with_locked_apart(goal.start.rows, goal.locked) {
    if hold_zeros(goal, apart, roomiest) is some(found) { return goal.nearer(blended, found) }
  }

  blended
}

// The locks may not allow every zero, so each new try lets some go.
fn hold_zeros(goal: Goal, blanked: Matrix, roomiest: Matrix) -> Table? {
  claim goal.allows(result)

  var held = blanking.with_cells_below(goal.locked, blanked, goal.cutoff)
  closed_counts = reshaping.closed_counts(roomiest, goal.cutoff)
  for _ in 0..most_tries {
    var best: Table? = none, fewer: Locks? = none
    for count in closed_counts {
      invariant goal.allows(best)

      var shape = Reshaping(blanked, roomiest, goal.trust, held, goal.places, goal.cutoff, count)
      best = goal.nearer(best, reshape(goal, edit shape, roomiest))
      if best is some(found) and is_slight(goal, blanked, found) { break }

      // Where the zeros need a closed combination's room, the rounds can overshoot a long way.
      if count > 0 and best is some(found) {
        best = goal.nearer(best, goal.blend_toward(found.rows))
      }

      // Zeros are only let go once every search has failed, and one search's pressures are enough
      // to choose them. Closing a combination adds pressure that the locks don't cause, and if any
      // search closes fewer than the first, it's the last.
      have_all_failed = best is none and count == closed_counts.last()
      if have_all_failed { fewer = shape.held_after_release(goal.locked) }
    }

    if best is not none { return best }
    held = try fewer
  }

  none
}

// An entry can have to jump the cutoff's gap, so it's not worth searching on to save twice that.
fn is_slight(goal: Goal, blanked: Matrix, found: Table) -> Bool {
  matrices.largest_difference(blanked, found.rows) <= 2.0 * goal.cutoff
}

fn reshape(goal: Goal, edit shape: Reshaping, roomiest: Matrix) -> Table? {
  claim goal.allows(result)

  rounding_error = F64(roomiest.size).sqrt() * decimals.step(goal.places)
  var wanted = max(rounding_error / rounding_error_divisor, goal.cutoff / unsettled_error_divisor)
  for _ in 0..most_stages {
    shape.advance(room.floor_for(roomiest, goal.trust, goal.least_eigenvalue(), wanted))
    if goal.round(shape.allowed) is some(found) { return found }
    if shape.aligned() is some(rows) and goal.round(rows) is some(found) { return found }
    if goal.round(shape.steered(goal.least_eigenvalue())) is some(found) { return found }
    wanted *= room_growth
  }

  none
}
