// Finds how far to move the correction along one direction. Each distance that's tried takes a
// round, whose shortfall is the gradient of the concave function that the search climbs.

import math

// A step is accepted once the slope along it has fallen to between these shares of what it was.
// Only slopes are compared, since near the answer rounding swamps differences in the function
// itself.
const steepest_accepted = 0.9
const most_overshoot = -0.5

pub type Line {
  start: List<F64>,
  // What the correction at the start left short.
  pub readonly shortfall: List<F64>,
  direction: List<F64>,
  distance: F64 = 1.0,
  too_near: F64 = 0.0,
  too_far: F64? = none,
}

pub fn Line.new(start: [F64], shortfall: [F64], take direction: List<F64>) -> Line {
  Line { start, shortfall, direction }
}

// The correction to try.
pub fn Line.point(self) -> List<F64> {
  List.filled_by(@start.size, k => @start[k] + @distance * @direction[k])
}

// The change from the start to that point.
pub fn Line.step(self) -> List<F64> { @direction.map(entry => entry * @distance) }

// Takes the shortfall that the point left. Returns none if that's accepted, and otherwise the next
// point to try. That goes further until it has passed the top, and then bisects.
pub fn Line.retry(edit self, shortfall: [F64]) -> List<F64>? {
  slope = math.dot(shortfall, @direction) / math.dot(@shortfall, @direction)
  if most_overshoot <= slope <= steepest_accepted { return none }
  if slope > 0.0 { @too_near = @distance } else { @too_far = @distance }
  @distance = if @too_far is some(far) { (@too_near + far) / 2.0 } else { 4.0 * @distance }
  @point()
}
