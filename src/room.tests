import ./samples { triangle }

test "with no locks, the roomiest table is the identity" {
  expect roomiest(triangle(0.5, 0.5, -0.5), Locks([]), 0.01) == matrices.identity(3)
}

test "the ends of a chain of locks get the product of its links, even from a singular table" {
  for valid in [triangle(0.9, 0.9, 0.62), triangle(1.0, -0.3, -0.3)] {
    (first, second) = (valid.rows[0][1], valid.rows[0][2])
    rows = roomiest(valid, Locks([(0, 1), (0, 2)]), 0.01)
    expect matrices.largest_difference(rows, triangle(first, second, first * second).rows) <= 1e-11
  }
}

test "two groups that are each locked at 1 become unrelated" {
  together = matrices.build(4, (i, j) => if i / 2 == j / 2 { 1.0 } else { 0.9 })
  apart = matrices.build(4, (i, j) => if i / 2 == j / 2 { 1.0 } else { 0.0 })
  expect roomiest(samples.labeled(together), Locks([(0, 1), (2, 3)]), 0.01) == apart
}
