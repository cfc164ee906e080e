// Its eigenvalues are 1 - correlation and 1 + (size - 1) * correlation.
fn uniform(size: Size, correlation: F64) -> Matrix {
  build(size, (i, j) => if i == j { 1.0 } else { correlation })
}

test "independent variables pass" { expect can_factor(identity(each(0, 1, 5))) }

test "a singular matrix passes, and one that's just past it doesn't" {
  size = each(2, 3, 10, 60)
  lowest = -1.0 / F64(size - 1)
  expect can_factor(uniform(size, 1.0)) and can_factor(uniform(size, lowest))
  expect not can_factor(uniform(size, 1.0 + 1e-10))
  expect not can_factor(uniform(size, lowest - 1e-10))
}

test "a number that's huge or isn't finite doesn't pass" {
  expect not can_factor(uniform(3, each(F64.max_value(), F64.infinity(), F64.nan())))
}

test "the check agrees with the exact determinant, for three variables in steps of a tenth" {
  for a in -10..=10 {
    for b in -10..=10 {
      for c in -10..=10 {
        tenths = [[10, a, b], [a, 10, c], [b, c, 10]]
        determinant = 1000 + 2 * a * b * c - 10 * (a * a + b * b + c * c)
        expect can_factor(build(3, (i, j) => F64(tenths[i][j]) / 10.0)) == (determinant >= 0)
      }
    }
  }
}
