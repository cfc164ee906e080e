// Chooses the correction for each round of the search.
//
// Plain alternating projections add each round's shortfall to the correction. That's gradient
// ascent on a concave function, and with uneven trust or tight locks it takes many thousands of
// rounds. This extrapolates from the recent rounds by L-BFGS, which leads to the same table in far
// fewer.

import math
import ./matrices { add_multiple }

// A step is accepted once the slope along it has fallen to between these shares of what it was.
// Only slopes are compared, since near the answer rounding swamps differences in the function
// itself.
const steepest_accepted = 0.9
const most_overshoot = -0.5

// A change to the correction, and how much the shortfall dropped with it.
type Move { step: List<F64>, drop: List<F64>, curvature: F64 }

// A search for a good distance along one direction.
type Line {
  start: List<F64>,
  shortfall: List<F64>,
  direction: List<F64>,
  distance: F64 = 1.0,
  too_near: F64 = 0.0,
  too_far: F64? = none,
}

pub type Accelerator { memory: Size, moves: List<Move>, line: Line? }

// `memory` is how many moves it remembers. With none, it only chooses how far each step goes.
pub fn Accelerator.new(memory: Size = 30) -> Accelerator {
  Accelerator { memory, moves: [], line: none }
}

// Takes the last correction and the shortfall that it left, and returns the next one to try.
// `step_for` estimates the step that makes up a shortfall, and has to be linear and positive
// definite.
pub fn Accelerator.next(
  edit self,
  correction: [F64],
  shortfall: [F64],
  step_for: fn([F64]) -> List<F64>,
) -> List<F64> {
  if edit @line is some(line) {
    slope = math.dot(shortfall, line.direction) / math.dot(line.shortfall, line.direction)
    if not (most_overshoot <= slope <= steepest_accepted) {
      line.adjust(slope)
      return line.point()
    }

    step = line.direction.map(entry => entry * line.distance)
    drop = List.filled_by(shortfall.size, k => line.shortfall[k] - shortfall[k])
    @moves.push(Move { curvature: math.dot(step, drop), step, drop })
    if @moves.size > @memory { _ = @moves.remove(0) }
  }

  fresh = Line { start: correction, shortfall, direction: extrapolate(@moves, shortfall, step_for) }

  @line = fresh
  fresh.point()
}

// Goes further until it has passed the top, and then bisects.
fn Line.adjust(edit self, slope: F64) {
  if slope > 0.0 { @too_near = @distance } else { @too_far = @distance }
  @distance = if @too_far is some(far) { (@too_near + far) / 2.0 } else { 4.0 * @distance }
}

fn Line.point(self) -> List<F64> {
  List.filled_by(@start.size, k => @start[k] + @distance * @direction[k])
}

// The two-loop recursion of L-BFGS.
fn extrapolate(moves: [Move], shortfall: [F64], step_for: fn([F64]) -> List<F64>) -> List<F64> {
  var direction = copy shortfall, shares = List.filled(moves.size, 0.0)
  for k, move in reverse moves {
    shares[k] = math.dot(move.step, direction) / move.curvature
    add_multiple(edit direction, -shares[k], move.drop)
  }

  direction = step_for(direction)
  if moves.last() is some(latest) {
    stretch = latest.curvature / math.dot(latest.drop, step_for(latest.drop))
    for edit entry in direction { entry *= stretch }
  }

  for k, move in moves {
    excess = math.dot(move.drop, direction) / move.curvature
    add_multiple(edit direction, shares[k] - excess, move.step)
  }

  direction
}
