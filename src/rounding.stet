// Rounds a repaired table in such a way that it stays valid.
//
// A repaired table is at the very edge of the valid ones, so rounding usually tips it out. It's
// moved inward first, by as little as will do.

import ./clusters
import ./decimals { Places }
import ./goals { Goal }
import ./locks { Locks }
import ./matrices { Matrix }
import ./parts
import ./room
import ./steering
import ./tables { Table }

// A floor takes at most half of what the roomiest table has, and at best that's the identity.
const most_room = 0.5

// If rounding needs more room than that, the variables are sorted into this many clusters.
const cluster_counts = [2, 4, 8, 16, 32]

// Returns a valid table near the repaired one whose entries all fit, or none if it finds none. It
// only lacks the margin if no table that has it was found.
pub fn near_table(
  original: Table,
  repaired: Table,
  trust: [F64],
  locked: Locks,
  places: Places,
) -> Table? {
  claim if result is some(found) { locked.allow_repair(original, found) }
  claim if result is some(found) { tables.keeps_parts_unrelated(original, found) }

  goal = Goal(original, repaired, trust, locked, places)
  parts.search_each(goal, original, (part, _) => round_part(part))
}

fn round_part(goal: Goal) -> Table? {
  // The repair may have moved this part a little, along with the rest.
  if matrices.has_margin(goal.baseline.rows) and decimals.all_fit(goal.baseline, goal.places) {
    return goal.baseline
  }

  if goal.round(goal.start.rows) is some(rounded) { return rounded }
  roomiest = room.roomiest(goal.start, goal.locked, decimals.step(goal.places))
  if matrices.has_margin(roomiest) and search(goal, roomiest) is some(found) { return found }
  lesser = goal.without_margin()
  lesser.round(goal.start.rows) else search(lesser, roomiest)
}

// Heading straight for the roomiest table is the surest way, but it moves every entry, however much
// it's trusted. So this also heads for the nearest tables that have more and more room.
fn search(goal: Goal, roomiest: Matrix) -> Table? {
  claim goal.allows(result)

  step = decimals.step(goal.places)
  var best = goal.blend_toward(roomiest), last_excess = F64.infinity()

  // Rounding typically lowers an eigenvalue by a little over half of this.
  var wanted = F64(roomiest.size).sqrt() * step
  is_coarse = wanted >= most_room
  loop {
    floor = room.floor_for(roomiest, goal.trust, goal.least_eigenvalue(), wanted)
    target = room.nearest_above(floor, goal.start, goal.trust, goal.locked) else break
    if approach(goal, target, roomiest) is some(found) {
      excess = goal.excess(found)
      best = goal.nearer(best, found)
      if excess <= step or excess >= last_excess { break }
      last_excess = excess
    }

    if wanted >= most_room { break }
    wanted *= 4.0
  }

  if not is_within_a_step(goal, best) { best = goal.nearer(best, goal.blend_toward(uniform(goal))) }
  if is_coarse and not is_within_a_step(goal, best) {
    for count in cluster_counts {
      invariant goal.allows(best)

      clustered = clusters.shared_entries(goal.start.rows, count, goal.places)
      best = goal.nearer(best, goal.round(clustered))
    }
  }

  best else steer_toward(goal, roomiest, roomiest)
}

// A table whose free entries are all the repair's average, rounded. With many variables and few
// places, the errors of rounding need more room than any table has, but this one has no errors.
fn uniform(goal: Goal) -> Matrix {
  average = decimals.nearest(goal.mean((i, j) => goal.start.rows[i][j]), goal.places)
  entry = average.clamp(0.0, 1.0 - decimals.step(goal.places))
  goal.locked.restore(goal.baseline, matrices.build(goal.trust.size, (_, _) => entry)).rows
}

// Steering takes longer, so it's only tried if plain rounding costs more than a step.
fn approach(goal: Goal, target: Matrix, roomiest: Matrix) -> Table? {
  claim goal.allows(result)

  plain = goal.blend_toward(target)
  if is_within_a_step(goal, plain) { return plain }
  goal.nearer(plain, steer_toward(goal, target, roomiest))
}

fn steer_toward(goal: Goal, target: Matrix, roomiest: Matrix) -> Table? {
  claim goal.allows(result)

  for share in [0.0625, 0.125, 0.25, 0.375, 0.5, 0.75, 1.0] {
    steered = steering.round(
      goal.blend(target, share),
      roomiest,
      goal.locked,
      goal.places,
      goal.least_eigenvalue(),
    )
    if goal.round(steered) is some(rounded) { return rounded }
  }

  none
}

fn is_within_a_step(goal: Goal, found: Table?) -> Bool {
  found is some(rounded) and goal.excess(rounded) <= decimals.step(goal.places)
}
