import random
import ./samples { alike_rows }

test "independent variables pass the factoring check" { expect can_factor(identity(each(0, 1, 5))) }

test "a singular matrix passes the factoring check, and one that's just past it doesn't" {
  size = each(2, 3, 10, 60)
  lowest = -1.0 / F64(size - 1)
  expect can_factor(alike_rows(size, 1.0)) and can_factor(alike_rows(size, lowest))
  expect not can_factor(alike_rows(size, 1.0 + 1e-10))
  expect not can_factor(alike_rows(size, lowest - 1e-10))
}

test "a number that's huge or isn't finite fails the factoring check" {
  expect not can_factor(alike_rows(3, each(F64.max_value(), F64.infinity(), F64.nan())))
}

test "the check agrees with the exact determinant, for three variables in steps of a tenth" {
  for a in -10..=10 {
    for b in -10..=10 {
      for c in -10..=10 {
        tenths = [[10, a, b], [a, 10, c], [b, c, 10]]
        determinant = 1000 + 2 * a * b * c - 10 * (a * a + b * b + c * c)
        expect can_factor(build(3, (i, j) => F64(tenths[i][j]) / 10.0)) == (determinant >= 0)
      }
    }
  }
}

// Whether a symmetric matrix of integers has no negative eigenvalue, by Bareiss's elimination, in
// which every division is exact.
fn is_semidefinite(take rows: List<List<i128>>) -> Bool {
  var last_pivot: i128 = 1
  for k in 0..rows.size {
    pivot = rows[k][k]
    if rows[k][k..].all(entry => entry == 0) { continue }
    if pivot <= 0 { return false }
    for i in k + 1..rows.size {
      for j in k + 1..rows.size {
        rows[i][j] = (pivot * rows[i][j] - rows[i][k] * rows[k][j]) / last_pivot
      }
    }

    last_pivot = pivot
  }

  true
}

// Each walk starts at a valid table, which is often singular, and goes on until it has left them.
// At these sizes, an eigenvalue that isn't zero is far beyond the rounding allowance.
test "the check agrees with exact arithmetic, for up to nine variables in eighths" (seed: u32) {
  var rng = random.new(seed)
  for size in 4..=9 {
    tosses = Int(2).pow(rng.between(1, 4))
    coins = List.filled_by(size, _ => List.filled_by(tosses, _ => 2 * rng.below(2) - 1))
    var eighths = coins.map(
      a => coins.map(b => i128(8 * List.filled_by(tosses, k => a[k] * b[k]).sum() / tosses))
    )
    expect is_semidefinite(eighths)
    loop {
      is_valid = is_semidefinite(eighths)
      expect can_factor(build(size, (i, j) => F64(Int(eighths[i][j])) / 8.0)) == is_valid
      if not is_valid { break }
      i = rng.between(1, size - 1)
      j = rng.below(i)
      eighths[i][j] += 2 * rng.below(2) - 1
      eighths[j][i] = eighths[i][j]
    }
  }
}

// A matrix with these eigenvalues. After few turns, each of them involves only a few variables.
fn with_eigenvalues(edit rng: random.Rng, values: [F64], turns: Size) -> Matrix {
  var rows = build(values.size, (i, j) => if i == j { values[i] } else { 0.0 })
  for _ in 0..turns {
    i = rng.between(1, values.size - 1)
    j = rng.below(i)
    angle = math.tau * rng.float()
    (sine, cosine) = (angle.sin(), angle.cos())
    for edit row in rows {
      (row[i], row[j]) = (cosine * row[i] - sine * row[j], sine * row[i] + cosine * row[j])
    }

    for k in 0..values.size {
      (rows[i][k], rows[j][k]) =
        (cosine * rows[i][k] - sine * rows[j][k], sine * rows[i][k] + cosine * rows[j][k])
    }
  }

  rows
}

test "the lowest eigenvalue decides, to within a tenth of the README's allowance" (seed: u32) {
  var rng = random.new(seed)
  size = rng.between(2, 60)
  zeros = rng.float()
  var values = List.filled_by(size, _ => if rng.chance(zeros) { 0.0 } else { 3.0 * rng.float() })
  lowest = rng.below(size)
  for share in [0.0, 0.9, 1.1, 1e6] {
    values[lowest] = -share * 1e-13 * F64(size)
    turns = rng.below(10 * size)
    expect can_factor(with_eigenvalues(edit rng, values, turns)) == (share < 1.0)
  }
}

test "one entry that isn't finite is noticed wherever it is" {
  bad = each(F64.infinity(), -F64.infinity(), F64.nan())
  for i in 0..6 {
    for j in 0..=i {
      var matrix = alike_rows(6, 0.1)
      matrix[i][j] = bad
      matrix[j][i] = bad
      expect not can_factor(matrix)
    }
  }
}

test "the shortest solution is found even for rows that are nearly alike" {
  rows: Matrix = [[1.0, 1e-9, 0.0, 0.0], [1.0, 0.0, 1e-9, 0.0]]
  (solution, mix) = shortest_solution(rows, [1e-9, -1e-9])
  for k, expected in [0.0, 1.0, -1.0, 0.0] { expect (solution[k] - expected).abs() <= 1e-12 }
  expect (mix[0] - 1e9).abs() <= 1e-3 and (mix[1] + 1e9).abs() <= 1e-3
}
