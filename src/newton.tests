import random
import ./checks { expect_near }
import ./samples { triangle }

test "Newton's method by itself finds a known answer to within 1e-4 in each entry" (seed: u32) {
  var rng = random.new(seed)
  answer = samples.measured(edit rng, 8, 4)
  trust = List.filled_by(8, _ => F64(1000).pow(rng.float()))
  original = samples.spoiled(edit rng, answer, 4, trust, (i, j) => i - j == 1).table
  (repaired, _) = nearest(original, trust, Locks(List.filled_by(7, i => (i, i + 1))), 0, 300)
  expect_near(repaired, answer, 1e-4)
}

test "Newton's method stops when its rounds run out" {
  expect nearest(triangle(1.0, 0.0, 1.0), [1.0; 3], Locks([]), 500, 505) fails :not_converged(505)
}

test "Newton's method isn't offered for a table that would take too much memory" {
  expect cost_in_rounds(300, Locks([])) == 300 and cost_in_rounds(400, Locks([])) is none
}
