// Estimates how much of a change to the correction would survive a round, to size the next step.
//
// Most of a correction to a little-trusted variable, or to a nearly singular locked group, is
// removed again along with the negative eigenvalues. So those need much larger steps. The estimate
// is the diagonal of the projection's derivative, as in Qi and Sun's Newton method. It only affects
// speed.

import math
import ./eigen { Eigenpair }
import ./locks { Cell }
import ./matrices { Matrix }

pub type Responses { size: Size, cells: List<Cell>, of_cells: List<F64>, blocks: List<Block> }

// A locked group's entries act together, so it has a response for each pair of its own axes too.
type Block { members: List<Int>, axes: Matrix, responses: Matrix }

// `pairs` are the round's eigenpairs, and a correction has a number for each of `cells`.
pub fn Responses.new(
  pairs: [Eigenpair],
  scales: [F64],
  cells: [Cell],
  groups: [List<Int>],
) -> Responses {
  survivals = matrices.build(pairs.size, (a, b) => survival(pairs[a].value, pairs[b].value))
  shares = List.filled_by(scales.size, i => pairs.map(pair => pair.vector[i] * pair.vector[i]))
  weighted = matrices.row_products(shares, survivals)
  reach = 1.0 + math.sum_of(pairs, pair => pair.value.abs())
  of_cells = cells.map(((i, j)) => {
    // Near the answer a response is seldom below this floor. Far from it, one can be zero.
    floor = scales[i] * scales[j] / reach
    max(math.dot(weighted[max(i, j)], shares[min(i, j)]), floor)
  })

  blocks = groups.map(members => Block(members, pairs, survivals))
  Responses { size: scales.size, cells, of_cells, blocks }
}

// How much of a small coupling between two eigenvectors survives, given their eigenvalues.
fn survival(a: F64, b: F64) -> F64 {
  if max(a, b) <= 0.0 { 0.0 } else { max(a, b) / (max(a, b) - min(min(a, b), 0.0)) }
}

fn Block.new(members: [Int], pairs: [Eigenpair], survivals: Matrix) -> Block {
  // The axes run from the combination that responds least, on average, to the one that does most.
  parts = List.filled_by(pairs.size, a => Eigenpair {
    value: math.sum(survivals[a]) / F64(pairs.size),
    vector: members.map(i => pairs[a].vector[i]),
  })

  axes = eigen.decompose(eigen.compose(members.size, parts, mean => mean))
  shares = axes.map(axis => parts.map(part => math.dot(axis.vector, part.vector).powi(2)))
  estimates = matrices.in_basis(survivals, shares)
  responses = matrices.build(members.size, (a, b) => {
    // No step moves a pinned combination, and a large one would only magnify rounding.
    is_pinned = min(axes[a].value, axes[b].value) < 1e-12
    if is_pinned {
      1.0
    } else {
      max(estimates[a][b], (axes[a].value * axes[b].value).powi(2))
    }
  })

  Block { members, axes: axes.map(axis => axis.vector), responses }
}

// Returns roughly the change to the correction that would make up this shortfall.
pub fn Responses.step_for(self, shortfall: [F64]) -> List<F64> {
  var wanted = List.filled(@size, List.filled(@size, 0.0))
  var step = copy wanted
  for k, (i, j) in @cells {
    wanted[i][j] = shortfall[k]
    step[i][j] = shortfall[k] / @of_cells[k]
  }

  for block in @blocks {
    for a, row in block.step_for(matrices.submatrix(wanted, block.members)) {
      for b, amount in row { step[block.members[a]][block.members[b]] += amount }
    }
  }

  @cells.map(((i, j)) => step[i][j])
}

fn Block.step_for(self, shortfall: Matrix) -> Matrix {
  along_axes = matrices.in_basis(shortfall, @axes)
  step = matrices.build(@axes.size, (a, b) => along_axes[a][b] / @responses[a][b])
  matrices.in_basis(step, matrices.transposed(@axes))
}
