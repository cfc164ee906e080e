// The rounds of alternating projections, which several searches share. Each search only decides
// what to make of a round, and when to stop.

import ./accelerator { Accelerator }
import ./projection { Problem, Projected }

pub type Alternation {
  problem: read Problem,
  correction: List<F64>,
  steps: Accelerator,
  latest: Projected?,
}

pub fn Alternation.new(problem: Problem) -> Alternation {
  Alternation { problem, correction: problem.no_correction(), steps: Accelerator(), latest: none }
}

// Corrects for what the last round left short, and projects again. Returns none if the numbers have
// overflowed.
pub fn Alternation.next_round(edit self) -> edit Projected? {
  if @latest.take() is some(last) {
    @correction =
      @steps.next(@correction, last.shortfall, wanted => last.responses.step_for(wanted))
  }

  @latest = @problem.project(@correction)
  @latest
}
