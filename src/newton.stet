// A slower search, for when the locks leave too little room for the usual one to settle.
//
// Its rounds are the same, but each step comes from the projection's whole derivative and not from
// an estimate. It starts on a much loosened problem, which has plenty of room, and tightens that by
// stages until the factoring check can't tell the difference.

import math
import ./blame
import ./eigen { Eigenpair }
import ./failures { RepairError }
import ./line_search { Line }
import ./locks { Locks }
import ./margin
import ./matrices { Matrix }
import ./projection { Problem, Projected }
import ./tables { Table }

// A stage that's slow to settle may take this many multiplications, which is a few seconds.
const most_work_per_stage = 2e10

// With equal trust, the last stage's smoothing moves an entry by about the root of this at most.
const last_smoothing = 1e-8

// A step's equations may take this many numbers, which is 160 MB.
const most_coefficients = 2e7

// The whole search takes a few times as long as this many of the usual rounds. Returns none if it
// would take too much memory.
pub fn cost_in_rounds(size: Size, locked: Locks) -> Int? {
  equations = equation_count(size, locked)
  if F64(equations) * F64(size).powi(2) / 2.0 > most_coefficients { return none }
  equations * equations / size
}

fn equation_count(size: Size, locked: Locks) -> Int {
  (locked.required_cells(size).size + size) / 2
}

// A stage typically takes under ten rounds, but around nearly singular locks it can take hundreds.
// Only a small table can afford that.
fn most_rounds_per_stage(size: Size, locked: Locks) -> Int {
  work_per_round = (F64(equation_count(size, locked)) * F64(size)).powi(2)
  (most_work_per_stage / work_per_round).to_int_clamped(100, 1000)
}

pub fn nearest(
  original: Table,
  trust: [F64],
  locked: Locks,
  rounds_used: Int,
  max_rounds: Size,
) -> (Table, Int) fails RepairError {
  claim if succeeds { locked.allow_repair(original, result.0) }
  claim if fails :impossible_locks(named) { locked.allow_blame(original.labels, named) }

  size = original.rows.size
  var correction = List.filled(locked.required_cells(size).size, 0.0), round = rounds_used
  plan = stages(size, trust)
  for stage, (slack, smoothing) in plan {
    problem = Problem.loosened(original, trust, locked, slack, smoothing)
    last_round = min(max_rounds, round + most_rounds_per_stage(size, locked))
    var latest: Line? = none
    loop {
      if round >= last_round { fail :not_converged(round) }
      round += 1
      projected = problem.project(correction) else fail :not_converged(round)
      if blame.impossible_locks(original, locked, projected.removed) is some(pairs) {
        fail :impossible_locks(pairs)
      }

      // A new step is costly, so it waits until the last one has gone a good distance.
      if edit latest is some(line) and line.retry(projected.shortfall) is some(point) {
        correction = point
        continue
      }

      step = Step(problem, projected)
      fresh = Line(correction, projected.shortfall, step.correction)
      correction = fresh.point()
      latest = fresh
      if not step.settles(projected, slack, smoothing) { continue }
      if stage < plan.size - 1 { break }

      restored = locked.restore(original, step.matrix)
      if not (restored.is_valid() and problem.is_near_enough(projected, restored.rows)) { break }
      return margin.add(original, locked, restored, round, max_rounds, rows => {
        problem.is_near_enough(projected, rows)
      })
    }
  }

  fail :not_converged(round)
}

// Each stage's slack and smoothing. The smoothing falls tenfold each time, until even the least
// trusted pair barely feels it.
fn stages(size: Size, trust: [F64]) -> List<(F64, F64)> {
  least_scale = projection.scales_for(trust).min() else panic("an empty table needs no repair")
  slack = matrices.rounding_allowance(size) / 4.0
  smoothing = max(last_smoothing * least_scale.powi(4), F64.smallest_normal())
  count = (-min(slack, smoothing).log10()).floor().to_int() else panic("both are finite")
  List.filled_by(count, k => {
    progress = F64(k + 1) / F64(count)
    (slack.pow(progress), smoothing.pow(progress))
  })
}

// What would make up a round's whole shortfall, if the projection were linear.
type Step {
  // What to add to the correction.
  correction: List<F64>,
  // What the round's matrix would become. Its required entries are right to the last few digits,
  // even once the correction is so large that no real round's are.
  matrix: Matrix,
  // The shortfall times the step, which is known as the squared Newton decrement.
  decrement: F64,
}

// In the round's eigenvectors, the derivative just multiplies each entry by its survival. So
// there's an unknown for each of those entries, and an equation for each required one. Solving them
// as they are, and not by their normal equations, keeps the digits that tight locks need.
fn Step.new(problem: Problem, projected: Projected) -> Step {
  size = projected.pairs.size
  parts = matrices.transposed(projected.pairs.map(pair => pair.vector))
  gains = gains_of(projected.pairs, problem.smoothing)
  lower = List
    .filled_by(problem.required.size, k => (k, problem.required[k]))
    .filter(((_, (i, j))) => j <= i)
  equations = lower.map(((_, (i, j))) => equation(parts[i], parts[j], gains))
  (solution, mix) =
    matrices.shortest_solution(equations, lower.map(((k, _)) => projected.shortfall[k]))

  var added = List.filled(size, List.filled(size, 0.0))
  for at, (_, (i, j)) in lower {
    added[i][j] += mix[at] / 2.0
    added[j][i] += mix[at] / 2.0
  }

  along_eigenvectors = matrices.build(size, (a, b) => {
    (row, column) = (max(a, b), min(a, b))
    solution[row * (row + 1) / 2 + column] * gains[a][b]
  })

  moved = matrices.in_basis(along_eigenvectors, parts)
  Step {
    correction: problem.required.map(((i, j)) => added[i][j]),
    matrix: matrices.build(
      size,
      (i, j) => projected.matrix[i][j] + moved[i][j] / problem.scale(i, j),
    ),
    decrement: math.dot(solution, solution),
  }
}

// The root of each pair of eigenvectors' survival, shared between the two halves of the matrix.
fn gains_of(pairs: [Eigenpair], smoothing: F64) -> Matrix {
  kept = pairs.map(pair => projection.positive_part(pair.value, smoothing))
  removed = pairs.map(pair => projection.positive_part(-pair.value, smoothing))
  matrices.build(pairs.size, (a, b) => {
    survival = (kept[a] + kept[b]) / (kept[a] + kept[b] + removed[a] + removed[b])
    (if a == b { survival } else { survival / 2.0 }).sqrt()
  })
}

// How each unknown moves the entry of two variables, given their parts in each eigenvector.
fn equation(first: [F64], second: [F64], gains: Matrix) -> List<F64> {
  var coefficients = List<F64>()
  for a, row in gains {
    for b in 0..a {
      coefficients.push((first[a] * second[b] + first[b] * second[a]) * row[b])
    }

    coefficients.push(first[a] * second[a] * row[a])
  }

  coefficients
}

// Whether the step ends near enough to its stage's answer. A small decrement shows that. With very
// uneven trust, rounding can keep that large, so a short step that has kept its room will also do.
fn Step.settles(self, projected: Projected, slack: F64, smoothing: F64) -> Bool {
  if @decrement <= smoothing / 4.0 { return true }
  moved = matrices.build(@matrix.size, (i, j) => @matrix[i][j] - projected.matrix[i][j])
  var raised = copy @matrix
  for i, edit row in raised { row[i] += 2.0 * slack }
  matrices.magnitude(moved) <= slack.sqrt() and matrices.can_factor(raised)
}
