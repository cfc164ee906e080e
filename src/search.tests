import ./samples { triangle }

test "polishing a round that's far from settled is a failure, though it would end at a valid table" {
  original = triangle(0.9, 0.9, -0.9)
  problem = Problem(original, [1.0, 5.0, 25.0], Locks([]), :nearly_flat)
  first = problem.project(problem.no_correction()) else panic("the numbers are small")
  expect polish(problem, first, original, Locks([]), 1, 1000) fails :not_converged(2..=999)
}
