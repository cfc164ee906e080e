// Chooses which way each entry is rounded, so that the errors cancel where a table has least room.
//
// If a table T is off by E, the errors' strain is the trace of W E W E, where W is the inverse of
// T. That measures them against the room in each direction, and below 1 it means that the table is
// still valid. Entries are moved a step at a time for as long as that lowers the strain.

import math
import ./decimals { Places }
import ./eigen
import ./locks { Cell, Locks }
import ./matrices { Matrix, add_multiple }

// Most tables stop improving well before this.
const most_sweeps = 10

// Returns entries that fit, near those of a table that's meant to have no eigenvalue below `least`.
pub fn round(rows: Matrix, roomiest: Matrix, locked: Locks, places: Places, least: F64) -> Matrix {
  step = decimals.step(places)

  // Halves go toward zero, so that variables that are locked at 1 or -1 start out alike.
  shrink = 1.0 - step / 1000.0
  var errors = rows.map(row => row.map(entry => decimals.nearest(entry * shrink, places) - entry))

  // The roomiest table is only tight where the locks are. Starting with its strain gets those
  // places right, before the table's other tight directions can get in the way.
  relieve(edit errors, inverse_of(roomiest, least, step), locked, step)
  relieve(edit errors, inverse_of(rows, least, step), locked, step)
  matrices.build(rows.size, (i, j) => decimals.nearest(rows[i][j] + errors[i][j], places))
}

fn inverse_of(rows: Matrix, least: F64, step: F64) -> Matrix {
  // With less variance than this, a combination can't absorb any error at all.
  no_room = max(step * step / 100.0, 1e-12)
  eigen.compose(rows.size, eigen.decompose(rows), value => 1.0 / max(value - least, no_room))
}

fn relieve(edit errors: Matrix, inverse: Matrix, locked: Locks, step: F64) {
  size = errors.size
  locked_pairs = locked.upper_cells(size)
  for _ in 0..most_sweeps {
    var has_moved = false
    for i in 0..size {
      is_free = List.filled_by(size, j => not locked.requires(i, j))
      for j, shift in shifts_for_row(inverse, errors, i, is_free, locked_pairs, step) {
        errors[i][j] += shift
        errors[j][i] += shift
        has_moved = has_moved or shift != 0.0
      }
    }

    if not has_moved { break }
  }
}

// The strain as a function of one row's entries, which is quadratic.
type RowStrain { inverse: read Matrix, row: Int, slopes: List<F64>, shifts: List<F64> }

fn shifts_for_row(
  inverse: Matrix,
  errors: Matrix,
  i: Int,
  is_free: [Bool],
  locked_pairs: [Cell],
  step: F64,
) -> List<F64> {
  pull = errors.map(row => math.dot(row, inverse[i]))
  slopes = inverse.map(row => math.dot(row, pull))
  var strain = RowStrain { inverse, row: i, slopes, shifts: List.filled(errors.size, 0.0) }
  for shift in [step, -step] {
    for j in 0..errors.size {
      if is_free[j] { strain.shift_one_if_lower(j, shift) }
    }

    // A lock can tie two variables so closely that neither of their entries can move alone.
    for (j, k) in locked_pairs {
      if not (is_free[j] and is_free[k]) { continue }
      strain.shift_two_if_lower(j, shift, k, shift)
      strain.shift_two_if_lower(j, shift, k, -shift)
    }
  }

  strain.shifts
}

// Shifts entry j by a, if that lowers the strain.
fn RowStrain.shift_one_if_lower(edit self, j: Int, a: F64) {
  along = a * @inverse[@row][j]
  if @change(a * @slopes[j], a * a * @inverse[j][j], along) >= 0.0 { return }
  @apply([(j, a)], along)
}

// Shifts entry j by a, and entry k by b, if that lowers the strain.
fn RowStrain.shift_two_if_lower(edit self, j: Int, a: F64, k: Int, b: F64) {
  along = a * @inverse[@row][j] + b * @inverse[@row][k]
  square = a * a * @inverse[j][j] + 2.0 * a * b * @inverse[j][k] + b * b * @inverse[k][k]
  if @change(a * @slopes[j] + b * @slopes[k], square, along) >= 0.0 { return }
  @apply([(j, a), (k, b)], along)
}

// Half of what some shifts s add to the strain. `slope` is s times the slopes, `square` is s W s,
// and `along` is s times this row of W.
fn RowStrain.change(self, slope: F64, square: F64, along: F64) -> F64 {
  bend = @inverse[@row][@row] * square + along * along
  2.0 * slope + bend
}

fn RowStrain.apply(edit self, shifts: [(Int, F64)], along: F64) {
  own = @inverse[@row]
  add_multiple(edit @slopes, along, own)
  for (at, shift) in shifts {
    @shifts[at] += shift
    add_multiple(edit @slopes, shift * own[@row], @inverse[at])
  }
}
