// Moves a table's other entries to make room for the zeros that a cutoff has set.
//
// This alternates between a matrix that has room and one whose entries are all allowed, and what
// they disagree by builds up as a pressure on both. That's the alternating direction method of
// multipliers. The cutoff leaves a gap in what's allowed, so it isn't sure to settle, and the
// caller has to check what it proposes.
//
// The zeros could be locked in a repair instead. But that's far slower, since there are so many,
// and each repair lets more entries fall below the cutoff, until few are left.

import ./blanking { Cutoff }
import ./decimals { Places }
import ./eigen
import ./locks { Locks }
import ./matrices { Matrix }
import ./steering

// A combination that the locks leave less variance than this is kept unrelated to the rest, since
// the rounds would approach that far too slowly.
const least_open_variance = 1e-3

const rounds_per_stage = 30

pub type Reshaping {
  blanked: read Matrix,
  roomiest: read Matrix,
  // These entries don't move.
  held: read Locks,
  places: Places,
  cutoff: Cutoff,
  // Each variable's trust, over the median.
  weights: List<F64>,
  // An orthonormal basis of the directions that have room, if some don't.
  open: Matrix?,
  // A free entry is pulled back toward where it started by this times its pair's weight, which
  // counts up to a limit. Both fall with each stage, so that even trusted entries give way in the
  // end.
  pull: F64 = 0.2,
  most_weight: F64 = 300.0,
  // The latest matrix that has room, and the latest whose entries are allowed.
  roomy: Matrix,
  pub readonly allowed: Matrix,
  pressure: Matrix,
}

pub fn Reshaping.new(
  blanked: Matrix,
  roomiest: Matrix,
  trust: [F64],
  held: Locks,
  places: Places,
  cutoff: Cutoff,
) -> Reshaping {
  size = trust.size
  median = trust.sorted()[size / 2]
  open = eigen.decompose(roomiest).filter(pair => pair.value > least_open_variance)
  Reshaping {
    blanked,
    roomiest,
    held,
    places,
    cutoff,
    // Without these limits, a product of two could be zero times infinity.
    weights: trust.map(weight => (weight / median).clamp(1e-100, 1e100)),
    open: if open.size < size { open.map(pair => pair.vector) } else { none },
    roomy: blanked,
    allowed: blanked,
    pressure: matrices.build(size, (_, _) => 0.0),
  }
}

// Runs one stage, which heads for a table that's above the floor.
pub fn Reshaping.advance(edit self, floor: Matrix) {
  for _ in 0..rounds_per_stage {
    @make_room(floor)
    @allow_entries()
  }

  @pull *= 0.5
  @most_weight *= 0.4
}

fn Reshaping.make_room(edit self, floor: Matrix) {
  size = floor.size
  pressed = matrices.build(size, (i, j) => @allowed[i][j] - @pressure[i][j] - floor[i][j])
  pairs = if @open is some(basis) {
    eigen.decompose_within(pressed, basis)
  } else {
    eigen.decompose(pressed)
  }

  kept = eigen.compose(size, pairs, value => max(value, 0.0))
  @roomy = matrices.build(size, (i, j) => kept[i][j] + floor[i][j])
}

fn Reshaping.allow_entries(edit self) {
  for i, row in @roomy {
    for j, entry in row {
      pressed = entry + @pressure[i][j]
      if not @held.requires(i, j) {
        stiffness = @pull * min(@weights[i] * @weights[j], @most_weight)
        pulled = (pressed + stiffness * @blanked[i][j]) / (1.0 + stiffness)
        @allowed[i][j] = blanking.nearest(pulled.clamp(-1.0, 1.0), @places, @cutoff)
      }

      @pressure[i][j] = pressed - @allowed[i][j]
    }
  }
}

// Another proposal, whose errors of rounding cancel. Steering knows nothing of the cutoff, so the
// entries at the edges of the gap stay put.
pub fn Reshaping.steered(self, least: F64) -> Matrix {
  edge = @cutoff + decimals.step(@places)
  fixed = blanking.with_cells_below(@held, @allowed, edge)
  rows = matrices.build(@roomy.size, (i, j) => if fixed.requires(i, j) {
    @allowed[i][j]
  } else {
    @roomy[i][j]
  })

  steering.round(rows, @roomiest, fixed, @places, least)
}

// Lets go of the zeros that are under most pressure, among those whose variables are related
// through the locks. Returns the entries that are still held, or none if there's no such zero.
pub fn Reshaping.held_after_release(self, locked: Locks) -> Locks? {
  suspects = @held.cells.keys().filter(((i, j)) => {
    not locked.requires(i, j) and decimals.nearest(@roomiest[i][j], @places) != 0.0
  })

  most = try suspects.map(((i, j)) => @pressure[i][j].abs()).max()
  released = Set.of(suspects.filter(((i, j)) => @pressure[i][j].abs() >= most / 2.0))
  Locks(@held.cells.difference(released).keys())
}
