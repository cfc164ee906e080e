// Rounds a repaired table in such a way that it stays valid.
//
// A repaired table is at the very edge of the valid ones, so rounding usually tips it out. It's
// moved inward first, by as little as will do.

import ./blanking { Cutoff }
import ./clusters
import ./copies { Copies }
import ./decimals { Places }
import ./links
import ./locks { Locks }
import ./matrices { Matrix }
import ./projection
import ./reshaping { Reshaping }
import ./room
import ./steering
import ./tables { Table }

// Each try moves this many times as far as the last, but adds at most this share of the whole way.
const growth = 1.25
const longest_stride = 0.03

// A floor takes at most half of what the roomiest table has, and at best that's the identity.
const most_room = 0.5

// If rounding needs more room than that, the variables are sorted into this many clusters.
const cluster_counts = [2, 4, 8, 16, 32]

// Making room for a cutoff's zeros takes at most this many stages, and each asks for this many
// times as much room as the last.
const most_stages = 12
const room_growth = 1.5

// The room has to cover the errors of rounding, and what the rounds haven't settled, which grows
// with the cutoff. But room costs nearness, and later stages ask for more. So the first one divides
// a generous estimate of each by these.
const rounding_error_divisor = 4.0
const unsettled_error_divisor = 50.0

// How many sets of zeros are tried, where the locks don't allow them all.
const most_tries = 8

type Goal {
  original: read Table,
  repaired: read Table,
  trust: [F64],
  locked: read Locks,
  places: Places,
  needs_margin: Bool,
  cutoff: Cutoff = 0.0,
}

fn Goal.least_eigenvalue(self) -> F64 {
  if @needs_margin { matrices.margin } else { 0.0 }
}

spec fn Goal.allows(self, found: Table?) -> Bool {
  rounded = found else return true
  @locked.allow_repair(@original, rounded) and blanking.allows_all(rounded, @locked, @cutoff)
}

// Returns a valid table near the repaired one whose entries all fit, or none if it finds none. It
// only lacks the margin if no table that has it was found.
pub fn near_table(
  original: Table,
  repaired: Table,
  trust: [F64],
  locked: Locks,
  places: Places,
) -> Table? {
  claim if result is some(found) { locked.allow_repair(original, found) }
  claim if result is some(found) { tables.keeps_parts_unrelated(original, found) }

  goal = Goal { original, repaired, trust, locked, places, needs_margin: false }
  goal.by_parts_of(original, (part, _) => part.round_part())
}

fn Goal.round_part(self) -> Table? {
  // The repair may have moved this part a little, along with the rest.
  if matrices.has_margin(@original.rows) and decimals.all_fit(@original, @places) {
    return @original
  }

  if @round(@repaired.rows) is some(rounded) { return rounded }
  roomiest = room.roomiest(@repaired, @locked, decimals.step(@places))
  if matrices.has_margin(roomiest) and @search(roomiest) is some(found) { return found }
  lesser = Goal { ..self, needs_margin: false }
  lesser.round(@repaired.rows) else lesser.search(roomiest)
}

// Parts that have only zeros between them can't make room for each other, so each gets a search of
// its own, which aims for the margin. That's given the part's goal and its variables' positions.
fn Goal.by_parts_of(self, source: Table, search_part: fn(Goal, [Int]) -> Table?) -> Table? {
  proved require @locked.are_kept(@original, source)
  claim @allows(result)
  claim if result is some(found) { tables.keeps_parts_unrelated(source, found) }

  roots = links.roots_of_parts(source)
  var rows = copy @repaired.rows
  for members in links.sets(roots) {
    (original, repaired) = (tables.among(@original, members), tables.among(@repaired, members))
    (trust, locked) = (members.map(i => @trust[i]), @locked.among(members))
    part = Goal { ..self, original, repaired, trust, locked, needs_margin: true }

    // The whole table has a larger allowance for rounding, so it may pass though this part didn't.
    found = search_part(part, members) else continue
    for a, i in members {
      for b, j in members { rows[i][j] = found.rows[a][b] }
    }
  }

  @round(matrices.build(roots.size, (i, j) => if roots[i] == roots[j] { rows[i][j] } else { 0.0 }))
}

// Takes the table that would be published with no cutoff, and sets its small entries to zero. That
// can tip it out of the valid ones again, and then the other entries have to make room.
pub fn without_small(
  original: Table,
  plain: Table,
  trust: [F64],
  locked: Locks,
  places: Places,
  cutoff: Cutoff,
) -> Table? {
  proved require locked.allow_repair(original, plain)
  claim if result is some(found) {
    locked.allow_repair(original, found) and blanking.allows_all(found, locked, cutoff)
  }

  claim if result is some(found) { tables.keeps_parts_unrelated(plain, found) }
  claim if cutoff == 0.0 { result is some(found) and identical(found, plain) }

  if blanking.has_none_small(plain, locked, cutoff) { return plain }
  blanked = blanking.blank(plain, locked, cutoff)

  // A singular table needs no margin if it has only lost the sign of a zero.
  if blanked.rows == plain.rows and blanked.is_valid() { return blanked }
  goal = Goal { original, repaired: blanked, trust, locked, places, needs_margin: false, cutoff }
  goal.by_parts_of(blanked, (part, members) => part.without_small(tables.among(plain, members)))
}

fn Goal.without_small(self, plain: Table) -> Table? {
  if @round(@repaired.rows) is some(rounded) { return rounded }
  lesser = Goal { ..self, needs_margin: false }
  singular = lesser.round(@repaired.rows)
  if copies.find(plain, @locked) is some(copied) {
    found = singular else lesser.without_copies(plain, copied)
    if found is not none { return found }
  }

  roomiest = room.roomiest(plain, @locked, decimals.step(@places))
  if matrices.has_margin(roomiest) and @make_room(roomiest) is some(found) {
    // The margin isn't worth raising an entry that could be zero.
    if singular is none or blanking.keeps_zeros(@repaired, found) { return found }
  }

  singular else lesser.make_room(roomiest)
}

// Searches as if there were no copies, so that adding one can't cost a zero.
fn Goal.without_copies(self, plain: Table, copied: Copies) -> Table? {
  (original, trust) = (copied.merge(plain), copied.merge_trust(@trust))
  locked = copied.merge_locks(@locked)
  repaired = blanking.blank(original, locked, @cutoff)
  merged = Goal { ..self, original, repaired, trust, locked, needs_margin: true }

  // allow(may-not-terminate): a merged table has fewer variables.
  @round(copied.expand(try merged.without_small(original)))
}

// With no locks, blending ends at the identity, so this can't fail.
fn Goal.make_room(self, roomiest: Matrix) -> Table? {
  claim @allows(result)

  if @hold_zeros(@repaired.rows, roomiest) is some(found) { return found }

  // Blending can lose every correlation, though only those with a few locked variables are stuck.
  blended = @blend_toward(roomiest)
  for apart in room.with_locked_apart(@repaired.rows, @locked) {
    if @hold_zeros(apart, roomiest) is some(found) { return @nearer(blended, found) }
  }

  blended
}

// The locks may not allow every zero, so each new try lets some go.
fn Goal.hold_zeros(self, start: Matrix, roomiest: Matrix) -> Table? {
  claim @allows(result)

  var held = blanking.with_cells_below(@locked, start, @cutoff)
  closed_counts = reshaping.closed_counts(roomiest, @cutoff)
  for _ in 0..most_tries {
    var best: Table? = none, fewer: Locks? = none
    for count in closed_counts {
      invariant @allows(best)

      var shape = Reshaping(start, roomiest, @trust, held, @places, @cutoff, count)
      best = @nearer(best, @reshape(edit shape, roomiest))
      if best is some(found) and @is_slight(start, found) { break }

      // Where the zeros need a closed combination's room, the rounds can overshoot a long way.
      if count > 0 and best is some(found) { best = @nearer(best, @blend_toward(found.rows)) }

      // Zeros are only let go once every search has failed, and one search's pressures are enough
      // to choose them. Closing a combination adds pressure that the locks don't cause, and if any
      // search closes fewer than the first, it's the last.
      have_all_failed = best is none and count == closed_counts.last()
      if have_all_failed { fewer = shape.held_after_release(@locked) }
    }

    if best is not none { return best }
    held = try fewer
  }

  none
}

// An entry can have to jump the cutoff's gap, so it's not worth searching on to save twice that.
fn Goal.is_slight(self, start: Matrix, found: Table) -> Bool {
  matrices.largest_difference(start, found.rows) <= 2.0 * @cutoff
}

fn Goal.reshape(self, edit shape: Reshaping, roomiest: Matrix) -> Table? {
  claim @allows(result)

  rounding_error = F64(roomiest.size).sqrt() * decimals.step(@places)
  var wanted = max(rounding_error / rounding_error_divisor, @cutoff / unsettled_error_divisor)
  for _ in 0..most_stages {
    shape.advance(room.floor_for(roomiest, @trust, @least_eigenvalue(), wanted))
    if @round(shape.allowed) is some(found) { return found }
    if shape.aligned() is some(rows) and @round(rows) is some(found) { return found }
    if @round(shape.steered(@least_eigenvalue())) is some(found) { return found }
    wanted *= room_growth
  }

  none
}

// Heading straight for the roomiest table is the surest way, but it moves every entry, however much
// it's trusted. So this also heads for the nearest tables that have more and more room.
fn Goal.search(self, roomiest: Matrix) -> Table? {
  claim @allows(result)

  step = decimals.step(@places)
  var best = @blend_toward(roomiest), last_excess = F64.infinity()

  // Rounding typically lowers an eigenvalue by a little over half of this.
  var wanted = F64(roomiest.size).sqrt() * step
  is_coarse = wanted >= most_room
  loop {
    invariant @allows(best)

    floor = room.floor_for(roomiest, @trust, @least_eigenvalue(), wanted)
    target = room.nearest_above(floor, @repaired, @trust, @locked) else break
    if @approach(target, roomiest) is some(found) {
      excess = @excess(found)
      best = @nearer(best, found)
      if excess <= step or excess >= last_excess { break }
      last_excess = excess
    }

    if wanted >= most_room { break }
    wanted *= 4.0
  }

  if not @is_within_a_step(best) { best = @nearer(best, @blend_toward(@uniform())) }
  if is_coarse and not @is_within_a_step(best) {
    for count in cluster_counts {
      invariant @allows(best)

      best = @nearer(best, @round(clusters.shared_entries(@repaired.rows, count, @places)))
    }
  }

  best else @steer_toward(roomiest, roomiest)
}

// A table whose free entries are all the repair's average, rounded. With many variables and few
// places, the errors of rounding need more room than any table has, but this one has no errors.
fn Goal.uniform(self) -> Matrix {
  average = decimals.nearest(@mean((i, j) => @repaired.rows[i][j]), @places)
  entry = average.clamp(0.0, 1.0 - decimals.step(@places))
  @locked.restore(@original, matrices.build(@trust.size, (_, _) => entry)).rows
}

// Steering takes longer, so it's only tried if plain rounding costs more than a step.
fn Goal.approach(self, target: Matrix, roomiest: Matrix) -> Table? {
  claim @allows(result)

  plain = @blend_toward(target)
  if @is_within_a_step(plain) { return plain }
  @nearer(plain, @steer_toward(target, roomiest))
}

fn Goal.steer_toward(self, target: Matrix, roomiest: Matrix) -> Table? {
  claim @allows(result)

  for share in [0.0625, 0.125, 0.25, 0.375, 0.5, 0.75, 1.0] {
    steered = steering.round(
      blend(@repaired.rows, target, share),
      roomiest,
      @locked,
      @places,
      @least_eigenvalue(),
    )
    if @round(steered) is some(rounded) { return rounded }
  }

  none
}

fn Goal.nearer(self, first: Table?, second: Table?) -> Table? {
  if first is some(a) and second is some(b) and @excess(b) < @excess(a) { return b }
  first else second
}

// How far a table's typical change exceeds the repair's.
fn Goal.excess(self, rounded: Table) -> F64 {
  @typical_change(rounded) - @typical_change(@repaired)
}

fn Goal.is_within_a_step(self, found: Table?) -> Bool {
  found is some(rounded) and @excess(rounded) <= decimals.step(@places)
}

fn Goal.typical_change(self, changed: Table) -> F64 {
  @mean((i, j) => (changed.rows[i][j] - @original.rows[i][j]).powi(2)).sqrt()
}

// The mean over all pairs, weighted by trust.
fn Goal.mean(self, value_at: fn(Int, Int) -> F64) -> F64 {
  scales = projection.scales_for(@trust)
  var total = 0.0, total_weight = 0.0
  for i in 0..scales.size {
    for j in 0..i {
      weight = (scales[i] * scales[j]).powi(2)
      total += weight * value_at(i, j)
      total_weight += weight
    }
  }

  total / total_weight
}

// Mixes in more and more of the target. With no locks and the identity, this can't fail. Rounding
// lowers an eigenvalue by at most half a step for each other variable, so that share is enough, and
// then no entry has moved by more than a step for each variable.
fn Goal.blend_toward(self, target: Matrix) -> Table? {
  claim @allows(result)

  var share = 0.0
  while share < 1.0 {
    if @round(blend(@repaired.rows, target, share)) is some(rounded) { return rounded }
    share = max(min(growth * share, share + longest_stride), decimals.step(@places) / 4.0)
  }

  @round(target)
}

fn blend(start: Matrix, end: Matrix, share: F64) -> Matrix {
  matrices.build(start.size, (i, j) => start[i][j] + share * (end[i][j] - start[i][j]))
}

// Rounds each free entry to the nearest step that the cutoff allows. Returns none unless that meets
// the goal.
fn Goal.round(self, rows: Matrix) -> Table? {
  claim @allows(result)
  claim if result is some(found) {
    every i in 0..found.rows.size {
      every j in 0..i {
        @locked.requires(i, j) or rows[i][j] != 0.0 or found.rows[i][j] == 0.0
      }
    }
  }

  // The second form would do for both, but it's slower.
  nearest = if @cutoff == 0.0 {
    rows.map(row => row.map(entry => decimals.nearest(entry, @places)))
  } else {
    rows.map(row => row.map(entry => blanking.nearest(entry, @places, @cutoff)))
  }

  rounded = @locked.restore(@original, nearest)
  if @needs_margin and not matrices.has_margin(rounded.rows) { return none }
  if rounded.is_valid() { rounded } else { none }
}
