// Moves a table's other entries to make room for the zeros that a cutoff has set.
//
// This alternates between a matrix that has room and one whose entries are all allowed, and what
// they disagree by builds up as a pressure on both. That's the alternating direction method of
// multipliers. The cutoff leaves a gap in what's allowed, so it isn't sure to settle, and the
// caller has to check what it proposes.
//
// The zeros could be locked in a repair instead. But that's far slower, since there are so many,
// and each repair lets more entries fall below the cutoff, until few are left.

import ./aligning { Alignment }
import ./blanking { Cutoff }
import ./decimals { Places }
import ./eigen { Eigenpair }
import ./locks { Locks }
import ./matrices { Matrix }
import ./steering

const rounds_per_stage = 30

// Each stage keeps these shares of the last one's pull, and of its limit on a pair's weight.
const pull_decay = 0.5
const most_weight_decay = 0.4

pub type Reshaping {
  blanked: read Matrix,
  roomiest: read Matrix,
  // These entries don't move.
  held: read Locks,
  places: Places,
  cutoff: Cutoff,
  // Each variable's trust, over the median.
  weights: List<F64>,
  // These combinations keep their variance in the roomiest table, and stay unrelated to the rest.
  closed: List<Eigenpair>,
  // An orthonormal basis of the other directions, if some are closed.
  open: Matrix?,
  // A free entry is pulled back toward where it started by this times its pair's weight, which
  // counts up to a limit. Both fall with each stage, so that even trusted entries give way in the
  // end.
  pull: F64 = 0.2,
  most_weight: F64 = 300.0,
  // The latest matrix that has room, and the latest whose entries are allowed.
  roomy: Matrix,
  pub readonly allowed: Matrix,
  pressure: Matrix,
}

// How many of the roomiest table's lowest combinations to close, for each of up to three searches.
// The rounds are far too slow to keep a combination's correlations within a tiny variance, but
// closing it takes away room that the zeros may need.
pub fn closed_counts(roomiest: Matrix, cutoff: Cutoff) -> List<Int> {
  // Closing those up to this variance usually does.
  tiny = 1e-3

  // Up to this one, two entries may have to be closer than zero is to the cutoff, or nearly so.
  tight = (cutoff * cutoff).clamp(5e-3, 0.5)

  // Up to this one, there's no room to lose.
  flat = 1e-9

  pairs = eigen.decompose(roomiest)
  var counts = List<Int>()
  for limit in [tiny, tight, flat] { counts.push_unique(pairs.count(pair => pair.value <= limit)) }
  counts
}

pub fn Reshaping.new(
  blanked: Matrix,
  roomiest: Matrix,
  trust: [F64],
  held: Locks,
  places: Places,
  cutoff: Cutoff,
  closed_count: Int,
) -> Reshaping {
  size = trust.size
  median = trust.sorted()[size / 2]
  pairs = eigen.decompose(roomiest)
  Reshaping {
    blanked,
    roomiest,
    held,
    places,
    cutoff,
    // Without these limits, a product of two could be zero times infinity.
    weights: trust.map(weight => (weight / median).clamp(1e-100, 1e100)),
    closed: pairs[..closed_count],
    open: if closed_count > 0 { pairs[closed_count..].map(pair => pair.vector) } else { none },
    roomy: blanked,
    allowed: blanked,
    pressure: matrices.build(size, (_, _) => 0.0),
  }
}

// Runs one stage, which heads for a table that's above the floor.
pub fn Reshaping.advance(edit self, floor: Matrix) {
  base = @with_closed(floor)
  for _ in 0..rounds_per_stage {
    @raise_to_floor(base)
    @allow_entries()
  }

  @pull *= pull_decay
  @most_weight *= most_weight_decay
}

// A round adds nothing to a closed combination, so its floor has to be all of its variance.
fn Reshaping.with_closed(self, floor: Matrix) -> Matrix {
  basis = @open else return floor
  open_part = matrices.in_basis(matrices.in_basis(floor, basis), matrices.transposed(basis))
  closed_part = eigen.compose(floor.size, @closed, variance => variance)
  matrices.build(floor.size, (i, j) => open_part[i][j] + closed_part[i][j])
}

fn Reshaping.raise_to_floor(edit self, floor: Matrix) {
  size = floor.size
  pressed = matrices.build(size, (i, j) => @allowed[i][j] - @pressure[i][j] - floor[i][j])
  pairs = if @open is some(basis) {
    eigen.decompose_within(pressed, basis)
  } else {
    eigen.decompose(pressed)
  }

  kept = eigen.compose(size, pairs, value => max(value, 0.0))
  @roomy = matrices.build(size, (i, j) => kept[i][j] + floor[i][j])
}

fn Reshaping.allow_entries(edit self) {
  for i, row in @roomy {
    for j, entry in row {
      pressed = entry + @pressure[i][j]
      if not @held.requires(i, j) {
        stiffness = @pull * min(@weights[i] * @weights[j], @most_weight)
        pulled = (pressed + stiffness * @blanked[i][j]) / (1.0 + stiffness)
        @allowed[i][j] = blanking.nearest(pulled.clamp(-1.0, 1.0), @places, @cutoff)
      }

      @pressure[i][j] = pressed - @allowed[i][j]
    }
  }
}

// Another proposal, whose entries keep the closed combinations unrelated to the rest.
pub fn Reshaping.aligned(self) -> Matrix? { (try @alignment()).rounded() }

fn Reshaping.alignment(self) -> Alignment? {
  if @closed.is_empty() { return none }
  Alignment(@roomy, @allowed, @closed, @held, @places, @cutoff)
}

// A third, whose errors of rounding cancel. Steering knows nothing of the cutoff, so the entries at
// the edges of the gap stay put.
pub fn Reshaping.steered(self, least: F64) -> Matrix {
  in_line = @alignment()?.rows
  edge = @cutoff + decimals.step(@places)
  fixed = blanking.with_cells_below(@held, in_line else @allowed, edge)
  rows = in_line else matrices.build(@roomy.size, (i, j) => if fixed.requires(i, j) {
    @allowed[i][j]
  } else {
    @roomy[i][j]
  })

  steering.round(rows, @roomiest, fixed, @places, least)
}

// Lets go of the zeros that are under most pressure, among those whose variables are related
// through the locks. Returns the entries that are still held, or none if there's no such zero.
pub fn Reshaping.held_after_release(self, locked: Locks) -> Locks? {
  suspects = @held.cells.keys().filter(((i, j)) => {
    not locked.requires(i, j) and decimals.nearest(@roomiest[i][j], @places) != 0.0
  })

  most = try suspects.map(((i, j)) => @pressure[i][j].abs()).max()
  released = Set.of(suspects.filter(((i, j)) => @pressure[i][j].abs() >= most / 2.0))
  Locks(@held.cells.difference(released).keys())
}
