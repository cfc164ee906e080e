import ./samples { triangle }

test "a valid table is near enough only if it's about as near as the round shows that any can be" {
  problem = Problem(triangle(2.0, 0.0, 0.0), [1.0, 1.0, 1.0], Locks([]), :nearly_flat)

  // This correction gives the nearest table, whose correlation is 1.
  settled = problem.project([-1.0, -1.0, 0.0]) else panic("the numbers are small")
  expect problem.is_near_enough(settled, triangle(0.9998, 0.0, 0.0).rows)
  expect not problem.is_near_enough(settled, triangle(0.9996, 0.0, 0.0).rows)
  expect not problem.is_near_enough(settled, triangle(1.0, 0.02, 0.02).rows)

  // A round that's far from settled can't vouch for any table.
  first = problem.project(problem.no_correction()) else panic("the numbers are small")
  expect not problem.is_near_enough(first, triangle(1.0, 0.0, 0.0).rows)
}
