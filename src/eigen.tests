import random

fn expect_decomposes(matrix: Matrix, scale: F64 = 1.0) {
  pairs = decompose(matrix)
  expect pairs.size == matrix.size
  for i in 0..matrix.size {
    for j in 0..=i {
      overlap = math.dot(pairs[i].vector, pairs[j].vector)
      rebuilt = math.sum_of(pairs, pair => pair.value * pair.vector[i] * pair.vector[j])
      expect pairs[j].value <= pairs[i].value
      expect (overlap - if i == j { 1.0 } else { 0.0 }).abs() <= 1e-13
      expect (rebuilt - matrix[i][j]).abs() <= 1e-12 * scale
    }
  }
}

test "a matrix's known eigenvalues are found" {
  pairs = decompose([[1.0, 1.0, 0.0], [1.0, 1.0, 1.0], [0.0, 1.0, 1.0]])
  root = F64(2).sqrt()
  for i, value in [1.0 - root, 1.0, 1.0 + root] { expect (pairs[i].value - value).abs() <= 1e-14 }
}

test "a matrix with repeated eigenvalues is rebuilt from its eigenpairs" {
  size = each(0, 1, 2, 7, 40)
  entry = each(0.0, 1.0, -0.3)
  expect_decomposes(matrices.build(size, (_, _) => entry))
  expect_decomposes(matrices.build(size, (i, j) => if i == j { 1.0 } else { entry }))
}

type Shape = dense | sparse | graded_down | graded_up

test "random matrices are rebuilt from their eigenpairs" (seed: u32, shape: Shape) {
  var rng = random.new(seed)
  size = 1 + rng.below(14)
  noise = List.filled_by(size * size, _ => rng.normal())
  for scale in [1.0, 1e200, 1e-200] {
    matrix = matrices.build(size, (i, j) => {
      entry = noise[max(i, j) * size + min(i, j)]
      scale * match shape {
        :dense => entry
        :sparse => entry.trunc()
        :graded_down => entry * F64(100).powi(-i - j)
        :graded_up => entry * F64(100).powi(i + j - 2 * size + 2)
      }
    })

    expect_decomposes(matrix, scale)
  }
}
