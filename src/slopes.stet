// Works out which greens an approach's delay depends on, and by how much. The caller doesn't say
// which phases serve a road, so this learns it from the search's own trials.

must not panic

import ./plan { Plan }
import ./trial { Trial, covers }

// A green only counts if it explains this many times what chance would. That's four standard
// errors, so noise seldom passes for a slope.
const least_evidence = 16.0

// With this many trials for each phase, far more than the slopes could be bent to match, an exact
// fit isn't chance. So its steps need hardly any evidence.
const ample_trials_per_phase = 4
const slight_evidence = 0.01

// Each delay is rounded, so the change between two can be a millisecond out. As much again is
// allowed for slopes that were fitted to such changes.
const rounding_milliseconds = 2.0

// A road that one phase serves takes one step, but one that several serve can take hundreds.
const max_steps = 5000

// A number for each phase of each junction.
pub type PerPhase = List<List<F64>>

pub spec fn has_shape(numbers: PerPhase, plan: Plan) -> Bool {
  numbers.size == plan.junctions.size
    and every at, row in numbers { row.size == plan.junctions[at].phases.size }
}

pub fn greens_in(plan: Plan) -> PerPhase {
  claim has_shape(result, plan)

  plan.junctions.map(junction => junction.phases.map(phase => F64(phase.green)))
}

// A trial, and the greens of its two plans.
pub data Observation { baseline: PerPhase, candidate: PerPhase, trial: Trial }

pub spec fn are_about(observations: [Observation], plan: Plan, approach_count: Int) -> Bool {
  every seen in observations {
    has_shape(seen.baseline, plan)
      and has_shape(seen.candidate, plan)
      and covers(seen.trial, approach_count)
  }
}

pub data Fit {
  // The milliseconds of delay that each second of a green adds.
  slopes: PerPhase,
  // Whether the slopes explain the change in every trial, apart from its rounding.
  is_exact: Bool,
}

// Fits the changes in one approach's delay, from each trial's baseline to its candidate.
pub fn fit(approach: Size, observations: [Observation], plan: Plan, approach_count: Size) -> Fit {
  proved require are_about(observations, plan, approach_count) and approach < approach_count
  claim has_shape(result.slopes, plan)

  wary = pursue(least_evidence, approach, observations, plan, approach_count)
  [junction] = plan.junctions else return wary
  has_ample_trials = observations.size >= ample_trials_per_phase * junction.phases.size
  if wary.is_exact or not has_ample_trials { return wary }

  // With few seconds to spare, greens move together, and no one of them may explain much.
  close = pursue(slight_evidence, approach, observations, plan, approach_count)
  if close.is_exact { close } else { wary }
}

// Each step picks the green that best explains what's left of the changes (matching pursuit). So a
// steady road's phase is found even if there are more phases than trials.
fn pursue(
  evidence: F64,
  approach: Size,
  observations: [Observation],
  plan: Plan,
  approach_count: Size,
) -> Fit {
  proved require are_about(observations, plan, approach_count) and approach < approach_count
  claim has_shape(result.slopes, plan)

  var slopes = plan.junctions.map(junction => List.filled(junction.phases.size, 0.0))
  var changes = observations.map(seen => {
    F64(seen.trial.candidate[approach] - seen.trial.baseline[approach])
  })

  for _ in 0..max_steps {
    (at, phase, slope) =
      best_slope(evidence, changes, observations, plan, approach_count) else break
    slopes[at][phase] += slope
    for round, seen in observations {
      changes[round] -= slope * (seen.candidate[at][phase] - seen.baseline[at][phase])
    }
  }

  Fit { slopes, is_exact: changes.all(is_only_rounding) }
}

// Returns whether a gap between a delay and its fit could be due to rounding alone.
pub fn is_only_rounding(milliseconds: F64) -> Bool { milliseconds.abs() < rounding_milliseconds }

// Returns the junction and phase whose green best explains the changes, and its slope.
fn best_slope(
  evidence: F64,
  changes: [F64],
  observations: [Observation],
  plan: Plan,
  approach_count: Size,
) -> (Size, Size, F64)? {
  proved require are_about(observations, plan, approach_count) and changes.size == observations.size
  claim if result is some((at, phase, _)) {
    at < plan.junctions.size and phase < plan.junctions[at].phases.size
  }

  // Less than this is too little to move a forecast by a millisecond.
  unexplained = changes.sum(change => change * change)
  if unexplained < 1e-6 { return none }

  var best: (Size, Size, F64)? = none
  var most_explained = unexplained * evidence / (evidence + F64(changes.size - 1))
  for at, junction in plan.junctions {
    for phase in 0..junction.phases.size {
      var product = 0.0, square = 0.0
      for round, seen in observations {
        nudge = seen.candidate[at][phase] - seen.baseline[at][phase]
        product += nudge * changes[round]
        square += nudge * nudge
      }

      if product * product > most_explained * square {
        most_explained = product * product / square
        best = (at, phase, product / square)
      }
    }
  }

  best
}

// Returns the part of a delay that depends on the greens, in milliseconds.
pub fn effect_of(greens: PerPhase, slopes: PerPhase, plan: Plan) -> F64 {
  proved require has_shape(greens, plan) and has_shape(slopes, plan)

  var effect = 0.0
  for at in 0..plan.junctions.size {
    for phase, green in greens[at] { effect += slopes[at][phase] * green }
  }

  effect
}
