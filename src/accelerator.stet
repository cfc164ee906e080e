// Chooses the correction for each round of the search.
//
// Plain alternating projections add each round's shortfall to the correction. That's gradient
// ascent on a concave function, and with uneven trust or tight locks it takes many thousands of
// rounds. This extrapolates from the recent rounds by L-BFGS, which leads to the same table in far
// fewer.

import math
import ./line_search { Line }
import ./matrices { add_multiple }

// How many moves are remembered.
const most_moves = 30

// A change to the correction, and how much the shortfall dropped with it.
type Move { step: List<F64>, drop: List<F64>, curvature: F64 }

pub type Accelerator { moves: List<Move>, line: Line? }

pub fn Accelerator.new() -> Accelerator { Accelerator { moves: [], line: none } }

// Takes the last correction and the shortfall that it left, and returns the next one to try.
// `step_for` estimates the step that makes up a shortfall, and has to be linear and positive
// definite.
pub fn Accelerator.next(
  edit self,
  correction: [F64],
  shortfall: [F64],
  step_for: fn([F64]) -> List<F64>,
) -> List<F64> {
  if edit @line is some(line) {
    if line.retry(shortfall) is some(point) { return point }
    step = line.step()
    drop = List.filled_by(shortfall.size, k => line.shortfall[k] - shortfall[k])
    @moves.push(Move { curvature: math.dot(step, drop), step, drop })
    if @moves.size > most_moves { _ = @moves.remove(0) }
  }

  fresh = Line(correction, shortfall, extrapolate(@moves, shortfall, step_for))

  @line = fresh
  fresh.point()
}

// The two-loop recursion of L-BFGS.
fn extrapolate(moves: [Move], shortfall: [F64], step_for: fn([F64]) -> List<F64>) -> List<F64> {
  var direction = copy shortfall, shares = List.filled(moves.size, 0.0)
  for k, move in reverse moves {
    shares[k] = math.dot(move.step, direction) / move.curvature
    add_multiple(edit direction, -shares[k], move.drop)
  }

  direction = step_for(direction)
  if moves.last() is some(latest) {
    stretch = latest.curvature / math.dot(latest.drop, step_for(latest.drop))
    for edit entry in direction { entry *= stretch }
  }

  for k, move in moves {
    excess = math.dot(move.drop, direction) / move.curvature
    add_multiple(edit direction, shares[k] - excess, move.step)
  }

  direction
}
