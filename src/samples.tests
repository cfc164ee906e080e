// Tables that several modules' tests use. Their variables are named v0, v1 and so on.

import random
import ./matrices
import ./tables { Table }

pub fn labeled(rows: [List<F64>]) -> Table { Table(List.filled_by(rows.size, i => "v{i}"), rows) }

// The arguments are the correlations of v0 and v1, of v0 and v2, and of v1 and v2.
pub fn triangle(a: F64, b: F64, c: F64) -> Table {
  labeled([[1.0, a, b], [a, 1.0, c], [b, c, 1.0]])
}

// Independent guesses between -1 and 1, which are seldom valid for more than four variables.
pub fn guessed(edit rng: random.Rng, size: Size) -> Table {
  guesses = List.filled_by(size * size, _ => 2.0 * rng.float() - 1.0)
  labeled(matrices.build(size, (i, j) => if i == j {
    1.0
  } else {
    guesses[max(i, j) * size + min(i, j)]
  }))
}
