// Tables, trust and locks that several files' tests use. Their variables are named v0, v1 and so
// on.

import math
import random
import ./eigen
import ./matrices
import ./tables { Pair, Table }

pub fn labeled(rows: [List<F64>]) -> Table { Table(List.filled_by(rows.size, i => "v{i}"), rows) }

pub fn trusting(weights: [F64]) -> Map<Text, F64> {
  Map.of_pairs(List.filled_by(weights.size, i => ("v{i}", weights[i])))
}

pub fn pairs_at(cells: [(Int, Int)]) -> List<Pair> { cells.map(((i, j)) => Pair("v{i}", "v{j}")) }

// The arguments are the correlations of v0 and v1, of v0 and v2, and of v1 and v2.
pub fn triangle(a: F64, b: F64, c: F64) -> Table {
  labeled([[1.0, a, b], [a, 1.0, c], [b, c, 1.0]])
}

// A table from the rows of its lower half: ab; ac, bc; and so on.
pub fn lower(half: [List<F64>]) -> Table {
  labeled(matrices.build(half.size + 1, (i, j) => if i == j {
    1.0
  } else {
    half[max(i, j) - 1][min(i, j)]
  }))
}

// Every pair of this many variables has the same correlation.
pub fn alike(size: Size, entry: F64) -> Table { labeled(alike_rows(size, entry)) }

// These needn't be finite. Their eigenvalues are 1 - entry and 1 + (size - 1) * entry.
pub fn alike_rows(size: Size, entry: F64) -> matrices.Matrix {
  matrices.build(size, (i, j) => if i == j { 1.0 } else { entry })
}

// Rounds each entry by itself, which may leave the table invalid.
pub fn rounded(source: Table, places: Int) -> Table {
  labeled(source.rows.map(row => row.map(entry => entry.round_to(places))))
}

// The variables of two tables, with zeros between them.
pub fn beside(first: Table, second: Table) -> Table {
  labeled(
    first.rows.map(row => row + List.filled(second.rows.size, 0.0))
      + second.rows.map(row => List.filled(first.rows.size, 0.0) + row)
  )
}

// A valid table in which each correlation is the product of two loadings.
pub fn one_factor(loadings: [F64]) -> Table {
  labeled(matrices.build(loadings.size, (i, j) => if i == j {
    1.0
  } else {
    loadings[i] * loadings[j]
  }))
}

// The same, with loadings that rise evenly from 0.3 to 0.9.
pub fn rising(size: Size) -> Table {
  one_factor(List.filled_by(size, i => 0.3 + 0.6 * F64(i) / F64(size - 1)))
}

// Independent guesses between -1 and 1, which are seldom valid for more than four variables.
pub fn guessed(edit rng: random.Rng, size: Size) -> Table {
  guesses = List.filled_by(size * size, _ => 2.0 * rng.float() - 1.0)
  labeled(matrices.build(size, (i, j) => if i == j {
    1.0
  } else {
    guesses[max(i, j) * size + min(i, j)]
  }))
}

// Each correlation is drawn evenly from -0.25, 0, 0.25, 0.5 and 0.75.
pub fn expert(edit rng: random.Rng, size: Size) -> Table {
  guesses = matrices.build(size, (i, j) => if i == j { 1.0 } else { F64(rng.between(-1, 3)) / 4.0 })
  labeled(matrices.mirrored(guesses))
}

// A valid table of points along a smooth curve, whose two ends have this correlation.
pub fn curve(size: Size, ends: F64) -> Table {
  labeled(matrices.build(size, (i, j) => ends.pow((F64(i - j) / F64(size - 1)).powi(2))))
}

// A valid table, as if from data. It's singular if there are fewer observations than variables.
pub fn measured(edit rng: random.Rng, size: Size, observations: Size) -> Table {
  series =
    List.filled_by(size, _ => matrices.normalized(List.filled_by(observations, _ => rng.normal())))
  labeled(matrices.build(size, (i, j) => math.dot(series[i], series[j])))
}

// A valid table in which v1 is all but a copy of v0, with a correlation of about 0.99999998, and v2
// is close to both.
pub fn with_near_copies(edit rng: random.Rng, size: Size, observations: Size) -> Table {
  var series = List.filled_by(size, _ => List.filled_by(observations, _ => rng.normal()))
  spread = 0.1 * F64(1e-3).pow(rng.float())
  series[1] = series[0].map(value => value + 2e-4 * rng.normal())
  series[2] = series[0].map(value => value + spread * rng.normal())
  units = series.map(values => matrices.normalized(values))
  labeled(matrices.row_products(units, units))
}

// A valid table of variables that fan out in a plane, over less than half a turn. The angles
// between neighbors add up to the one between the ends, so a ring of its entries has no room to
// spare.
pub fn fanned(edit rng: random.Rng, size: Size) -> Table {
  angles = List.filled_by(size, i => (F64(i) + rng.float() / 2.0) * 3.0 / F64(size))
  labeled(matrices.build(size, (i, j) => (angles[i] - angles[j]).cos()))
}

// Whether an entry below the diagonal is a side of the ring of the first `length` variables.
pub fn is_side_of_ring(length: Int, i: Int, j: Int) -> Bool {
  i < length and (i - j == 1 or i - j == length - 1)
}

pub data Mixed { table: Table, locks: List<Pair>, free: List<(Int, Int)> }

// Takes the locked entries from `truth` and the rest from `guesses`. `is_locked` is given a row and
// a column below the diagonal.
pub fn mix(truth: Table, guesses: Table, is_locked: fn(Int, Int) -> Bool) -> Mixed {
  var rows = copy guesses.rows, locks = List<Pair>(), free = List<(Int, Int)>()
  for i in 0..rows.size {
    for j in 0..i {
      if is_locked(i, j) {
        rows[i][j] = truth.rows[i][j]
        locks.push(Pair("v{i}", "v{j}"))
      } else {
        free.push((i, j))
      }
    }
  }

  Mixed { table: tables.from_lower_half(guesses.labels, rows), locks, free }
}

// A small table whose locks fit these places and may be very tight, and trust of almost any size.
pub fn extreme(edit rng: random.Rng, places: Int) -> (Mixed, Map<Text, F64>) {
  size = rng.between(3, 7)
  observations = rng.between(2, 7)
  truth = with_near_copies(edit rng, size, observations)
  guesses = if rng.chance(0.5) { truth } else { guessed(edit rng, size) }
  locked_share = [0.0, 0.2, 0.6][rng.below(3)]
  mixed = mix(rounded(truth, places), guesses, (_, _) => rng.chance(locked_share))
  ratio = [1.0, 1e3, 1e10, 1e100, 1e300][rng.below(5)]
  (mixed, trusting(List.filled_by(size, _ => ratio.pow(2.0 * rng.float() - 1.0))))
}

// Spoils a singular table's free entries in such a way that it's still the nearest valid one, which
// gives a problem of any size with a known answer. `answer` has to have this rank.
//
// Each push is along a combination u that has no variance in the answer, by u u' over the trust. No
// valid table gives u less variance, so none lies any further that way.
pub fn spoiled(
  edit rng: random.Rng,
  answer: Table,
  rank: Size,
  trust: [F64],
  is_locked: fn(Int, Int) -> Bool,
) -> Mixed {
  size = answer.rows.size
  var rows = copy answer.rows
  for _ in 0..size {
    members = rng.sample(List.filled_by(size, i => i), rank + 1)
    flat = eigen.decompose(matrices.submatrix(answer.rows, members))[0]
    expect flat.value.abs() <= 1e-14
    push = matrices.build(rank + 1, (a, b) => if a == b {
      0.0
    } else {
      flat.vector[a] / trust[members[a]] * flat.vector[b] / trust[members[b]]
    })

    strength = rng.float() / matrices.magnitude(push)
    for a, i in members {
      for b, j in members { rows[i][j] -= strength * push[a][b] }
    }
  }

  mix(answer, tables.from_lower_half(answer.labels, rows), is_locked)
}
