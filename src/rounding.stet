// Rounds a repaired table in such a way that it stays valid.
//
// A repaired table is at the very edge of the valid ones, so rounding usually tips it out. It's
// moved inward first, by as little as will do.

import ./blanking { Cutoff }
import ./clusters
import ./copies { Copies }
import ./decimals { Places }
import ./links
import ./locks { Locks }
import ./matrices { Matrix }
import ./reshaping { Reshaping }
import ./room
import ./steering
import ./tables { Table }
import ./goals

// A floor takes at most half of what the roomiest table has, and at best that's the identity.
const most_room = 0.5

// If rounding needs more room than that, the variables are sorted into this many clusters.
const cluster_counts = [2, 4, 8, 16, 32]

// Making room for a cutoff's zeros takes at most this many stages, and each asks for this many
// times as much room as the last.
const most_stages = 12
const room_growth = 1.5

// The room has to cover the errors of rounding, and what the rounds haven't settled, which grows
// with the cutoff. But room costs nearness, and later stages ask for more. So the first one divides
// a generous estimate of each by these.
const rounding_error_divisor = 4.0
const unsettled_error_divisor = 50.0

// How many sets of zeros are tried, where the locks don't allow them all.
const most_tries = 8

// Returns a valid table near the repaired one whose entries all fit, or none if it finds none. It
// only lacks the margin if no table that has it was found.
pub fn near_table(
  original: Table,
  repaired: Table,
  trust: [F64],
  locked: Locks,
  places: Places,
) -> Table? {
  claim if result is some(found) { locked.allow_repair(original, found) }
  claim if result is some(found) { tables.keeps_parts_unrelated(original, found) }

  goal = goals.Goal(original, repaired, trust, locked, places)
  by_parts_of(goal, original, (part, _) => round_part(part))
}

fn round_part(goal: goals.Goal) -> Table? {
  // The repair may have moved this part a little, along with the rest.
  if matrices.has_margin(goal.baseline.rows) and decimals.all_fit(goal.baseline, goal.places) {
    return goal.baseline
  }

  if goal.round(goal.start.rows) is some(rounded) { return rounded }
  roomiest = room.roomiest(goal.start, goal.locked, decimals.step(goal.places))
  if matrices.has_margin(roomiest) and search(goal, roomiest) is some(found) { return found }
  lesser = goal.without_margin()
  lesser.round(goal.start.rows) else search(lesser, roomiest)
}

// Parts that have only zeros between them can't make room for each other, so each gets a search of
// its own, which aims for the margin. That's given the part's goal and its variables' positions.
fn by_parts_of(
  goal: goals.Goal,
  source: Table,
  search_part: fn(goals.Goal, [Int]) -> Table?,
) -> Table? {
  proved require goal.locked.are_kept(goal.baseline, source)
  claim goal.allows(result)
  claim if result is some(found) { tables.keeps_parts_unrelated(source, found) }

  roots = links.roots_of_parts(source)
  var rows = copy goal.start.rows
  for members in links.sets(roots) {
    (baseline, start) = (tables.among(goal.baseline, members), tables.among(goal.start, members))
    (trust, locked) = (members.map(i => goal.trust[i]), goal.locked.among(members))
    part = goals.Goal(baseline, start, trust, locked, goal.places, goal.cutoff)

    // The whole table has a larger allowance for rounding, so it may pass though this part didn't.
    found = search_part(part, members) else continue
    for a, i in members {
      for b, j in members { rows[i][j] = found.rows[a][b] }
    }
  }

  joined = matrices.build(roots.size, (i, j) => if roots[i] == roots[j] { rows[i][j] } else { 0.0 })

  // Each part that could get the margin has it, and one that couldn't leaves the whole without it.
  goal.without_margin().round(joined)
}

// Takes the table that would be published with no cutoff, and sets its small entries to zero. That
// can tip it out of the valid ones again, and then the other entries have to make room.
pub fn without_small(
  original: Table,
  plain: Table,
  trust: [F64],
  locked: Locks,
  places: Places,
  cutoff: Cutoff,
) -> Table? {
  proved require locked.allow_repair(original, plain)
  claim if result is some(found) {
    locked.allow_repair(original, found) and blanking.allows_all(found, locked, cutoff)
  }

  claim if result is some(found) { tables.keeps_parts_unrelated(plain, found) }
  claim if cutoff == 0.0 { result is some(found) and identical(found, plain) }

  if blanking.has_none_small(plain, locked, cutoff) { return plain }
  blanked = blanking.blank(plain, locked, cutoff)

  // A singular table needs no margin if it has only lost the sign of a zero.
  if blanked.rows == plain.rows and blanked.is_valid() { return blanked }
  goal = goals.Goal(original, blanked, trust, locked, places, cutoff)
  by_parts_of(goal, blanked, (part, members) => blank_part(part, tables.among(plain, members)))
}

fn blank_part(goal: goals.Goal, plain: Table) -> Table? {
  if goal.round(goal.start.rows) is some(rounded) { return rounded }
  lesser = goal.without_margin()
  singular = lesser.round(goal.start.rows)
  if copies.find(plain, goal.locked) is some(copied) {
    found = singular else without_copies(goal, plain, copied)
    if found is not none { return found }
  }

  roomiest = room.roomiest(plain, goal.locked, decimals.step(goal.places))
  if matrices.has_margin(roomiest) and make_room(goal, roomiest) is some(found) {
    // The margin isn't worth raising an entry that could be zero.
    if singular is none or blanking.keeps_zeros(goal.start, found) { return found }
  }

  singular else make_room(lesser, roomiest)
}

// Searches as if there were no copies, so that adding one can't cost a zero.
fn without_copies(goal: goals.Goal, plain: Table, copied: Copies) -> Table? {
  // Copies may disagree in the caller's table, so changes are measured from the plain one here.
  merged = copied.merge(plain)
  (trust, locked) = (copied.merge_trust(goal.trust), copied.merge_locks(goal.locked))
  blanked = blanking.blank(merged, locked, goal.cutoff)
  smaller = goals.Goal(merged, blanked, trust, locked, goal.places, goal.cutoff)

  // allow(may-not-terminate): a merged table has fewer variables.
  found = try blank_part(smaller, merged)

  // A table with copies is singular.
  goal.without_margin().round(copied.expand(found))
}

// With no locks, blending ends at the identity, so this can't fail.
fn make_room(goal: goals.Goal, roomiest: Matrix) -> Table? {
  claim goal.allows(result)

  if hold_zeros(goal, goal.start.rows, roomiest) is some(found) { return found }

  // Blending can lose every correlation, though only those with a few locked variables are stuck.
  blended = goal.blend_toward(roomiest)
  for apart in room.with_locked_apart(goal.start.rows, goal.locked) {
    if hold_zeros(goal, apart, roomiest) is some(found) { return goal.nearer(blended, found) }
  }

  blended
}

// The locks may not allow every zero, so each new try lets some go.
fn hold_zeros(goal: goals.Goal, blanked: Matrix, roomiest: Matrix) -> Table? {
  claim goal.allows(result)

  var held = blanking.with_cells_below(goal.locked, blanked, goal.cutoff)
  closed_counts = reshaping.closed_counts(roomiest, goal.cutoff)
  for _ in 0..most_tries {
    var best: Table? = none, fewer: Locks? = none
    for count in closed_counts {
      invariant goal.allows(best)

      var shape = Reshaping(blanked, roomiest, goal.trust, held, goal.places, goal.cutoff, count)
      best = goal.nearer(best, reshape(goal, edit shape, roomiest))
      if best is some(found) and is_slight(goal, blanked, found) { break }

      // Where the zeros need a closed combination's room, the rounds can overshoot a long way.
      if count > 0 and best is some(found) {
        best = goal.nearer(best, goal.blend_toward(found.rows))
      }

      // Zeros are only let go once every search has failed, and one search's pressures are enough
      // to choose them. Closing a combination adds pressure that the locks don't cause, and if any
      // search closes fewer than the first, it's the last.
      have_all_failed = best is none and count == closed_counts.last()
      if have_all_failed { fewer = shape.held_after_release(goal.locked) }
    }

    if best is not none { return best }
    held = try fewer
  }

  none
}

// An entry can have to jump the cutoff's gap, so it's not worth searching on to save twice that.
fn is_slight(goal: goals.Goal, blanked: Matrix, found: Table) -> Bool {
  matrices.largest_difference(blanked, found.rows) <= 2.0 * goal.cutoff
}

fn reshape(goal: goals.Goal, edit shape: Reshaping, roomiest: Matrix) -> Table? {
  claim goal.allows(result)

  rounding_error = F64(roomiest.size).sqrt() * decimals.step(goal.places)
  var wanted = max(rounding_error / rounding_error_divisor, goal.cutoff / unsettled_error_divisor)
  for _ in 0..most_stages {
    shape.advance(room.floor_for(roomiest, goal.trust, goal.least_eigenvalue(), wanted))
    if goal.round(shape.allowed) is some(found) { return found }
    if shape.aligned() is some(rows) and goal.round(rows) is some(found) { return found }
    if goal.round(shape.steered(goal.least_eigenvalue())) is some(found) { return found }
    wanted *= room_growth
  }

  none
}

// Heading straight for the roomiest table is the surest way, but it moves every entry, however much
// it's trusted. So this also heads for the nearest tables that have more and more room.
fn search(goal: goals.Goal, roomiest: Matrix) -> Table? {
  claim goal.allows(result)

  step = decimals.step(goal.places)
  var best = goal.blend_toward(roomiest), last_excess = F64.infinity()

  // Rounding typically lowers an eigenvalue by a little over half of this.
  var wanted = F64(roomiest.size).sqrt() * step
  is_coarse = wanted >= most_room
  loop {
    invariant goal.allows(best)

    floor = room.floor_for(roomiest, goal.trust, goal.least_eigenvalue(), wanted)
    target = room.nearest_above(floor, goal.start, goal.trust, goal.locked) else break
    if approach(goal, target, roomiest) is some(found) {
      excess = goal.excess(found)
      best = goal.nearer(best, found)
      if excess <= step or excess >= last_excess { break }
      last_excess = excess
    }

    if wanted >= most_room { break }
    wanted *= 4.0
  }

  if not is_within_a_step(goal, best) { best = goal.nearer(best, goal.blend_toward(uniform(goal))) }
  if is_coarse and not is_within_a_step(goal, best) {
    for count in cluster_counts {
      invariant goal.allows(best)

      best =
        goal.nearer(best, goal.round(clusters.shared_entries(goal.start.rows, count, goal.places)))
    }
  }

  best else steer_toward(goal, roomiest, roomiest)
}

// A table whose free entries are all the repair's average, rounded. With many variables and few
// places, the errors of rounding need more room than any table has, but this one has no errors.
fn uniform(goal: goals.Goal) -> Matrix {
  average = decimals.nearest(goal.mean((i, j) => goal.start.rows[i][j]), goal.places)
  entry = average.clamp(0.0, 1.0 - decimals.step(goal.places))
  goal.locked.restore(goal.baseline, matrices.build(goal.trust.size, (_, _) => entry)).rows
}

// Steering takes longer, so it's only tried if plain rounding costs more than a step.
fn approach(goal: goals.Goal, target: Matrix, roomiest: Matrix) -> Table? {
  claim goal.allows(result)

  plain = goal.blend_toward(target)
  if is_within_a_step(goal, plain) { return plain }
  goal.nearer(plain, steer_toward(goal, target, roomiest))
}

fn steer_toward(goal: goals.Goal, target: Matrix, roomiest: Matrix) -> Table? {
  claim goal.allows(result)

  for share in [0.0625, 0.125, 0.25, 0.375, 0.5, 0.75, 1.0] {
    steered = steering.round(
      goal.blend(target, share),
      roomiest,
      goal.locked,
      goal.places,
      goal.least_eigenvalue(),
    )
    if goal.round(steered) is some(rounded) { return rounded }
  }

  none
}

fn is_within_a_step(goal: goals.Goal, found: Table?) -> Bool {
  found is some(rounded) and goal.excess(rounded) <= decimals.step(goal.places)
}
