// Moves the entries of tightly locked variables together, to values that a cutoff allows.
//
// If the locks leave a combination next to no variance, any other variable's entries with its
// members have to keep in line. Near copies need nearly the same entries, and locks of 0.6,
// 0.8 and 0 need one entry to be 0.6 of a second plus 0.8 of a third. So a table's errors are
// weighed by a stiffness, which is huge along those combinations, and two entries of a row at a
// time are moved to where the errors weigh least. Unlike steering, a move can be of any length, and
// it makes up for the errors of entries that are held.

import ./blanking { Cutoff }
import ./decimals { Places }
import ./eigen { Eigenpair }
import ./locks { Cell, Locks }
import ./matrices { Matrix, add_multiple }

// With more than this, rounding would swamp the other directions, whose stiffness is 1.
const most_stiffness = 1e10

// A variable's entries move together with those of this many others, to keep a sweep's time cubic.
const most_partners = 3

// Two entries that are in line may both fit only once in many steps, such as 25 for locks of 0.96,
// 0.28 and 0. A move looks this far to each side.
const most_steps = 12

// Most tables settle well before this.
const most_sweeps = 10

pub type Alignment {
  held: read Locks,
  places: Places,
  cutoff: Cutoff,
  stiffness: Matrix,
  pub readonly rows: Matrix,
  // The errors times the stiffness.
  forces: Matrix,
}

// Finds entries near those of a matrix that has room, with the `held` ones from `start`. The others
// are zero or at least the cutoff in size, but aren't rounded yet. `tight` lists the combinations
// that have to be kept in line.
pub fn Alignment.new(
  roomy: Matrix,
  start: Matrix,
  tight: [Eigenpair],
  held: Locks,
  places: Places,
  cutoff: Cutoff,
) -> Alignment {
  size = roomy.size
  var stiffness = eigen.compose(size, tight, variance => 1.0 / max(variance, 1.0 / most_stiffness))
  for i, edit row in stiffness { row[i] += 1.0 }
  forces = matrices.build(size, (_, _) => 0.0)
  var alignment = Alignment { held, places, cutoff, stiffness, rows: roomy, forces }
  for (i, j) in held.upper_cells(size) { alignment.set(i, j, start[i][j]) }

  least = blanking.least_size(places, cutoff)
  alignment.settle(decimals.step(places) / 1000.0, entry => {
    if entry.abs() < least { blanking.nearest_edge(entry, least) } else { entry }
  })

  alignment
}

pub fn Alignment.rounded(take self) -> Matrix {
  (places, cutoff) = (@places, @cutoff)
  @settle(decimals.step(places), entry => blanking.nearest(entry, places, cutoff))
  @rows
}

// The pairs of variables whose entries move together.
fn partners_by(stiffness: Matrix) -> List<Cell> {
  var partners = List<Cell>()
  for j, row in stiffness {
    tied = List.filled_by(row.size, k => k).filter(k => k != j and row[k].abs() > 1.0)
    for k in tied.sorted_by(k => -row[k].abs()).first_items(most_partners) { partners.push((j, k)) }
  }

  partners
}

// `nearest` gives the nearest value that a free entry may have, and moves under a step don't
// matter.
fn Alignment.settle(edit self, step: F64, nearest: fn(F64) -> F64) {
  for i in 0..@rows.size {
    for j in 0..i {
      if not @held.requires(i, j) { @set(i, j, nearest(@rows[i][j])) }
    }
  }

  partners = partners_by(@stiffness)
  for _ in 0..most_sweeps {
    before = copy @rows
    for i in 0..@rows.size {
      for (j, k) in partners { @move_together(i, j, k, step, nearest) }
    }

    if matrices.largest_difference(before, @rows) < step / 2.0 { break }
  }
}

// Moves entries j and k of row i. The errors' weight is quadratic in those two.
fn Alignment.move_together(edit self, i: Int, j: Int, k: Int, step: F64, nearest: fn(F64) -> F64) {
  if @held.requires(i, j) { return }
  (first, second, coupling) = (@entry(i, j), @entry(i, k), @stiffness[j][k])
  if @held.requires(i, k) {
    @set(i, j, nearest(first.value - first.slope / first.bend))
    return
  }

  // If the second entry could follow exactly, this would be the first one's best value. Going
  // beyond the reach from there costs more than rounding the second one can.
  bend = first.bend - coupling * coupling / second.bend
  ideal = first.value - (first.slope - coupling * second.slope / second.bend) / bend
  reach = ((second.bend / bend).sqrt() / 2.0).round().to_int_clamped(0, most_steps)

  // Zero is tried however far it is, since a row of zeros is always in line.
  var tried = List.filled_by(2 * reach + 1, m => nearest(nearest(ideal) + F64(m - reach) * step))
  tried.push(0.0)
  var best = (first.value, second.value), least_change = 0.0
  for a in tried {
    pull = coupling * (a - first.value)
    b = nearest(second.value - (second.slope + pull) / second.bend)
    change = first.change_at(a) + second.change_at(b) + 2.0 * pull * (b - second.value)
    if change < least_change { (best, least_change) = ((a, b), change) }
  }

  @set(i, j, best.0)
  @set(i, k, best.1)
}

// How the errors' weight depends on one entry.
type Entry { value: F64, slope: F64, bend: F64 }

fn Entry.change_at(self, value: F64) -> F64 {
  (value - @value) * (2.0 * @slope + @bend * (value - @value))
}

fn Alignment.entry(self, i: Int, j: Int) -> Entry {
  Entry {
    value: @rows[i][j],
    slope: @forces[i][j] + @forces[j][i],
    bend: @stiffness[i][i] + @stiffness[j][j],
  }
}

fn Alignment.set(edit self, i: Int, j: Int, value: F64) {
  shift = value - @rows[i][j]
  if shift == 0.0 { return }
  for (row, column) in [(i, j), (j, i)] {
    @rows[row][column] = value
    add_multiple(edit @forces[row], shift, @stiffness[column])
  }
}
