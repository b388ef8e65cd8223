// Weighs a challenger against the existing plan, from trials in which the existing plan was the
// baseline and the challenger was the candidate.

must not panic

import ./approach { Approach, are_usable, overall_delay, vehicle_delay, weighted_delay }
import ./statistics { margin_of_error, mean }
import ./trial { Milliseconds, Trial, covers }

// This keeps the sums of delays in range.
pub const max_trials = 1_000_000

// The average delay under each plan, in seconds per vehicle.
pub data Change {
  existing: F64,
  challenger: F64,
  // The delay that the challenger saves. A loss is negative.
  gain: F64,
  // The true gain is within this much of the measured one, with 95% confidence.
  margin: F64,
}

pub data ApproachReport {
  delay: Change,
  // This is a side road whose delay under the challenger isn't clearly within its limit.
  is_over_limit: Bool,
}

pub type Verdict =
  // The challenger replaces the existing plan. In every other case, the existing plan is kept.
  | adopted
  // Some side road's `is_over_limit` is set.
  | over_limit
  // The overall gain was no more than its margin.
  | no_clear_gain
  // The search ended on the existing plan.
  | same_plan

pub data Report {
  verdict: Verdict,
  // The delay on all approaches, weighted by their traffic.
  overall: Change,
  // In the order that the approaches were given.
  approaches: List<ApproachReport>,
}

// How much less all vehicles waited under the challenger, over all the trials.
pub spec fn saving(approaches: [Approach], trials: [Trial]) -> Int {
  trials.sum(trial => {
    weighted_delay(approaches, trial.baseline, approaches.size)
      - weighted_delay(approaches, trial.candidate, approaches.size)
  })
}

// Says that no side road's average delay under the challenger was over its limit.
pub spec fn keeps_limits(approaches: [Approach], trials: [Trial]) -> Bool {
  every at, approach in approaches {
    if approach.road is :side(limit) {
      trials.sum(trial => trial.candidate.get(at) else 0) <= limit * 1000 * trials.size
    }
  }
}

spec fn are_complete(trials: [Trial], approaches: [Approach]) -> Bool {
  2 <= trials.size <= max_trials and every trial in trials { covers(trial, approaches.size) }
}

pub fn judge(approaches: [Approach], trials: [Trial]) -> Report {
  proved require are_usable(approaches) and are_complete(trials, approaches)
  claim if result.verdict is :adopted { saving(approaches, trials) > 0 }
  claim if result.verdict is :adopted { keeps_limits(approaches, trials) }
  claim result.approaches.size == approaches.size

  reports = List.filled_by(approaches.size, at => ApproachReport {
    delay: change(trials, delays => F64(delays[at]) / 1000.0),
    is_over_limit: approaches[at].road is :side(limit) and not is_clearly_within(trials, at, limit),
  })

  overall = change(trials, delays => overall_delay(approaches, delays))

  // The exact sum is asked too, so that rounding can never pass a tie off as a gain.
  is_better = overall.gain > overall.margin and total_saving(approaches, trials) > 0
  verdict: Verdict = if reports.any(report => report.is_over_limit) {
    :over_limit
  } else if is_better {
    :adopted
  } else {
    :no_clear_gain
  }

  Report { verdict, overall, approaches: reports }
}

// The margin comes from the gain on each seed, so traffic that slows both plans alike cancels out.
inline fn change(trials: [Trial], seconds_of: fn([Milliseconds]) -> F64) -> Change {
  existing = trials.map(trial => seconds_of(trial.baseline))
  challenger = trials.map(trial => seconds_of(trial.candidate))
  gains = List.filled_by(trials.size, at => existing[at] - challenger[at])
  Change {
    existing: mean(existing),
    challenger: mean(challenger),
    gain: mean(gains),
    margin: margin_of_error(gains),
  }
}

// A search ends close to a limit, so a mean that's only just under it would often be luck.
fn is_clearly_within(trials: [Trial], at: Size, limit: Int) -> Bool {
  proved require 2 <= trials.size <= max_trials
  proved require every trial in trials { at < trial.candidate.size }
  claim if result {
    trials.sum(trial => trial.candidate.get(at) else 0) <= limit * 1000 * trials.size
  }

  headroom = i128(limit) * 1000 * trials.size - trials.sum(trial => trial.candidate[at])
  margin = margin_of_error(trials.map(trial => F64(trial.candidate[at])))
  headroom >= 0 and F64(headroom) >= margin * F64(trials.size)
}

fn total_saving(approaches: [Approach], trials: [Trial]) -> i128 {
  proved require are_usable(approaches) and are_complete(trials, approaches)
  claim result == saving(approaches, trials)

  var total: i128 = 0
  for done, trial in trials {
    invariant total == saving(approaches, trials[..done])
    invariant -done * (1 << 98) <= total <= done * (1 << 98)

    total += vehicle_delay(approaches, trial.baseline) - vehicle_delay(approaches, trial.candidate)
  }

  total
}
