// Gathers the steps that were slower than planned into stretches that a person can read.

import ./limits { Limit }
import ./report { Slowdown, Step }
import ./rules/pacing { is_explained }

const ns_per_ms = 1_000_000

pub fn find_slowdowns(steps: [Step]) -> List<Slowdown> {
  // **Named slowdowns.** None is left out, and no limit is blamed for time that wasn't its own.
  claim every step in steps { is_explained(step, result) }
  claim every limit: Limit { ms_blamed_on(limit, result) == ms_held_by(limit, steps) }

  // What's left over from a step's whole milliseconds is carried, so that the losses add up.
  var slowdowns = List<Slowdown>(), odd_ns = 0
  for step in steps {
    lost_ns = odd_ns + ns_lost_in(step)
    odd_ns = lost_ns % ns_per_ms
    if slowdown_in(step, lost_ns / ns_per_ms) is some(slowdown) { append(edit slowdowns, slowdown) }
  }

  slowdowns
}

fn ns_lost_in(step: Step) -> Int {
  :running(pace) = step.activity else return 0
  ns = (step.to_ms - step.from_ms) * ns_per_ms
  (ns * (pace.planned_speed - pace.speed)).ceil_div(pace.planned_speed)
}

fn slowdown_in(step: Step, lost_ms: Int) -> Slowdown? {
  :running(pace) = step.activity else return none
  Slowdown {
    limit: try pace.limit,
    from_ms: step.from_ms,
    to_ms: step.to_ms,
    from_metre: step.from_metre,
    to_metre: step.to_metre,
    lost_ms,
  }
}

// Extends the last slowdown, if this one carries straight on from it.
fn append(edit slowdowns: List<Slowdown>, next: Slowdown) {
  if slowdowns.last() is some(last) and last.limit == next.limit and last.to_ms == next.from_ms {
    slowdowns[slowdowns.size - 1] = Slowdown {
      ..last,
      to_ms: next.to_ms,
      to_metre: next.to_metre,
      lost_ms: last.lost_ms + next.lost_ms,
    }
  } else {
    slowdowns.push(next)
  }
}

spec fn ms_blamed_on(limit: Limit, slowdowns: [Slowdown]) -> Int {
  slowdowns.sum(slowdown => if slowdown.limit == limit {
    slowdown.to_ms - slowdown.from_ms
  } else {
    0
  })
}

spec fn ms_held_by(limit: Limit, steps: [Step]) -> Int {
  steps.sum(step => if step.activity is :running(pace) and pace.limit == limit {
    step.to_ms - step.from_ms
  } else {
    0
  })
}
