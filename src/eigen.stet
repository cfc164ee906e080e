// The eigenvalues and eigenvectors of a symmetric matrix, by Householder reduction to a tridiagonal
// one and then implicit QL sweeps. Vectors are kept as rows, so that every inner loop runs along
// one.

import math
import ./matrices { Matrix, add_multiple }

pub data Eigenpair { value: F64, vector: List<F64> }

// A matrix as it looks in an orthonormal basis. couplings[i] is the entry between i and i + 1, and
// the last of them is zero.
type Tridiagonal { diagonal: List<F64>, couplings: List<F64>, basis: Matrix }

// Beside a largest entry of 1 this counts as zero, which keeps squares from underflowing.
const negligible = 1e-30

// An eigenvalue typically takes two or three sweeps.
const max_sweeps = 100

// Returns orthonormal eigenvectors, with the lowest eigenvalue first. The entries must be finite.
pub fn decompose(matrix: Matrix) -> List<Eigenpair> {
  var scale = F64.smallest_normal()
  for row in matrix {
    for entry in row { scale = max(scale, entry.abs()) }
  }

  var form = tridiagonalize(matrices.build(matrix.size, (i, j) => matrix[i][j] / scale))
  for i in 0..matrix.size { form.isolate(i) }

  var pairs = List.filled_by(matrix.size, i => Eigenpair {
    value: form.diagonal[i] * scale,
    vector: form.basis[i],
  })

  pairs.sort_by(pair => pair.value)
  pairs
}

// The same, for a matrix whose rows and columns have been multiplied by very different scales. With
// the largest last, their rounding errors don't swamp the small ones.
pub fn decompose_scaled(matrix: Matrix, scales: [F64]) -> List<Eigenpair> {
  if scales.is_sorted() { return decompose(matrix) }
  order = List.filled_by(matrix.size, i => i).sorted_by(i => scales[i])
  decompose(matrices.submatrix(matrix, order)).map(pair => {
    var vector = List.filled(matrix.size, 0.0)
    for k, i in order { vector[i] = pair.vector[k] }
    Eigenpair { value: pair.value, vector }
  })
}

// The same, for just the directions that an orthonormal basis spans.
pub fn decompose_within(matrix: Matrix, basis: Matrix) -> List<Eigenpair> {
  decompose(matrices.in_basis(matrix, basis)).map(pair => {
    var vector = List.filled(matrix.size, 0.0)
    for k, row in basis { add_multiple(edit vector, pair.vector[k], row) }
    Eigenpair { value: pair.value, vector }
  })
}

// The eigenvalues of M M' or of M' M, whichever is smaller, for any rectangular matrix M.
pub fn squared_singular_values(matrix: Matrix) -> List<F64> {
  columns = matrices.transposed(matrix)
  rows = if columns.size < matrix.size { columns } else { matrix }
  decompose(matrices.row_products(rows, rows)).map(pair => pair.value)
}

// Builds an exactly symmetric matrix from eigenpairs, with each eigenvalue passed through `adjust`.
pub fn compose(size: Size, pairs: [Eigenpair], adjust: fn(F64) -> F64) -> Matrix {
  var lower = List.filled_by(size, i => List.filled(i + 1, 0.0))
  for pair in pairs {
    value = adjust(pair.value)
    if value == 0.0 { continue }
    for i in 0..size {
      add_multiple(edit lower[i], value * pair.vector[i], pair.vector[..i + 1])
    }
  }

  matrices.mirrored(lower)
}

fn tridiagonalize(take matrix: Matrix) -> Tridiagonal {
  size = matrix.size
  var couplings = List.filled(size, 0.0), mirrors = List<List<F64>>()
  for k in reverse 1..size {
    var normal = copy matrix[k][..k]
    length = matrices.length(normal)
    if length <= negligible { continue }

    // This sign avoids cancellation in the next line.
    couplings[k - 1] = -length.copysign(normal[k - 1])
    normal[k - 1] -= couplings[k - 1]
    mirror = matrices.normalized(normal)
    reflect_both_sides(edit matrix, mirror)
    mirrors.push(mirror)
  }

  var basis = matrices.identity(size)
  for mirror in reverse mirrors {
    k = mirror.size
    for edit row in basis[..k] {
      along = math.dot(row[..k], mirror)
      add_multiple(edit row[..k], -2.0 * along, mirror)
    }
  }

  Tridiagonal { diagonal: List.filled_by(size, i => matrix[i][i]), couplings, basis }
}

// Replaces the matrix's leading block B by H B H, where H reflects along the unit vector `mirror`.
fn reflect_both_sides(edit matrix: Matrix, mirror: [F64]) {
  k = mirror.size
  var image = List.filled_by(k, i => 2.0 * math.dot(matrix[i][..k], mirror))
  along = math.dot(image, mirror)
  add_multiple(edit image, -along, mirror)
  for i in 0..k {
    add_multiple(edit matrix[i][..k], -mirror[i], image)
    add_multiple(edit matrix[i][..k], -image[i], mirror)
  }
}

// Sweeps until diagonal[first] is an eigenvalue. Those before it have to be eigenvalues already.
fn Tridiagonal.isolate(edit self, first: Int) {
  for _ in 0..max_sweeps {
    last = @block_end(first)
    if last == first { return }
    @sweep(first, last)
  }

  panic("QL sweeps with Wilkinson's shift converge on every finite matrix")
}

fn Tridiagonal.block_end(self, first: Int) -> Int {
  for i in first..@diagonal.size - 1 {
    rounding = F64.epsilon() * (@diagonal[i].abs() + @diagonal[i + 1].abs())
    if @couplings[i].abs() <= rounding + negligible { return i }
  }

  @diagonal.size - 1
}

// One QL step on the block first..=last, as a chain of plane rotations from its bottom to its top.
fn Tridiagonal.sweep(edit self, first: Int, last: Int) {
  var lead = @diagonal[last] - @wilkinson_shift(first), sine = 1.0, cosine = 1.0, moved = 0.0
  for i in reverse first..last {
    bulge = sine * @couplings[i]
    coupling = cosine * @couplings[i]
    radius = bulge.hypot(lead)
    @couplings[i + 1] = radius
    (sine, cosine) = if radius == 0.0 { (0.0, 1.0) } else { (bulge / radius, lead / radius) }

    below = @diagonal[i + 1] - moved
    spread = (@diagonal[i] - below) * sine + 2.0 * cosine * coupling
    moved = sine * spread
    @diagonal[i + 1] = below + moved
    lead = cosine * spread - coupling
    rotate(edit @basis[i], edit @basis[i + 1], sine, cosine)
  }

  @diagonal[first] -= moved
  @couplings[first] = lead
  @couplings[last] = 0.0
}

// The eigenvalue of the 2 by 2 block at i that's nearer to diagonal[i].
fn Tridiagonal.wilkinson_shift(self, i: Int) -> F64 {
  gap = (@diagonal[i + 1] - @diagonal[i]) / (2.0 * @couplings[i])
  @diagonal[i] - @couplings[i] / (gap + gap.hypot(1.0).copysign(gap))
}

simd fn rotate(edit upper: [F64], edit lower: [F64], sine: F64, cosine: F64) {
  require upper.size == lower.size

  for i in 0..upper.size {
    (upper[i], lower[i]) =
      (cosine * upper[i] - sine * lower[i], sine * upper[i] + cosine * lower[i])
  }
}
