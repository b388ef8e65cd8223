// Weighs a challenger against the existing plan, from trials in which the existing plan was the
// baseline and the challenger was the candidate.

must not panic

import ./approach { Approach, Road, are_usable, total_traffic, vehicle_delay, weighted_delay }
import ./statistics { Sample, Scale, margin_of_error, max_samples, mean, sum }
import ./trial { Milliseconds, Trial, covers }

pub const max_trials = max_samples

// The average delay under each plan, in seconds per vehicle.
pub data Change {
  existing: F64,
  challenger: F64,
  // The delay that the challenger saves. A loss is negative.
  gain: F64,
  // The true gain is within this much of the measured one, with 95% confidence.
  margin: F64,
}

pub data ApproachReport {
  delay: Change,
  // This is a side road whose delay under the challenger isn't clearly within its limit.
  is_over_limit: Bool,
}

pub type Verdict =
  // The challenger replaces the existing plan. In every other case, the existing plan is kept.
  | adopted
  // Some side road's `is_over_limit` is set.
  | over_limit
  // The overall gain was no more than its margin.
  | no_clear_gain
  // The search ended on the existing plan.
  | same_plan

pub data Report {
  verdict: Verdict,
  // The delay on all approaches, weighted by their traffic.
  overall: Change,
  // In the order that the approaches were given.
  approaches: List<ApproachReport>,
}

// How long all vehicles waited in each trial, under the existing plan and under the challenger.
spec fn waits_before(approaches: [Approach], trials: [Trial]) -> [Int] {
  trials.map(trial => weighted_delay(approaches, trial.baseline, approaches.size))
}

spec fn waits_after(approaches: [Approach], trials: [Trial]) -> [Int] {
  trials.map(trial => weighted_delay(approaches, trial.candidate, approaches.size))
}

// How much less all vehicles waited under the challenger, over all the trials.
pub spec fn saving(approaches: [Approach], trials: [Trial]) -> Int {
  waits_before(approaches, trials).sum() - waits_after(approaches, trials).sum()
}

// Says that no side road's average delay under the challenger was over its limit.
pub spec fn keeps_limits(approaches: [Approach], trials: [Trial]) -> Bool {
  every at, approach in approaches {
    if approach.road is :side(limit) {
      trials.sum(trial => trial.candidate.get(at) else 0) <= limit * 1000 * trials.size
    }
  }
}

spec fn are_complete(trials: [Trial], approaches: [Approach]) -> Bool {
  2 <= trials.size <= max_trials and every trial in trials { covers(trial, approaches.size) }
}

pub fn judge(approaches: [Approach], trials: [Trial]) -> Report {
  proved require are_usable(approaches) and are_complete(trials, approaches)
  claim if result.verdict is :adopted { saving(approaches, trials) > 0 }
  claim if result.verdict is :adopted { keeps_limits(approaches, trials) }
  claim result.approaches.size == approaches.size

  reports = List.filled_by(approaches.size, at => judge_approach(approaches[at].road, trials, at))

  before = trials.map(trial => Sample(vehicle_delay(approaches, trial.baseline)))
  after = trials.map(trial => Sample(vehicle_delay(approaches, trial.candidate)))
  prove before == waits_before(approaches, trials)
  prove after == waits_after(approaches, trials)
  overall = change(before, after, total_traffic(approaches) * 1000)

  // The exact sum is asked too, so that rounding can never pass a tie off as a gain.
  is_better = overall.gain > overall.margin and sum(before) > sum(after)
  verdict: Verdict = if reports.any(report => report.is_over_limit) {
    :over_limit
  } else if is_better {
    :adopted
  } else {
    :no_clear_gain
  }

  Report { verdict, overall, approaches: reports }
}

fn judge_approach(road: Road, trials: [Trial], at: Size) -> ApproachReport {
  proved require 2 <= trials.size <= max_trials
  proved require every trial in trials { at < trial.baseline.size and at < trial.candidate.size }
  claim if road is :side(limit) and 1 <= limit <= 1_000_000 and not result.is_over_limit {
    trials.sum(trial => trial.candidate.get(at) else 0) <= limit * 1000 * trials.size
  }

  before = trials.map(trial => Sample(trial.baseline[at]))
  after = trials.map(trial => Sample(trial.candidate[at]))
  ApproachReport {
    delay: change(before, after, 1000),
    is_over_limit: road is :side(limit) and not is_clearly_within(after, limit),
  }
}

// The margin comes from the gain on each seed, so traffic that slows both plans alike cancels out.
fn change(before: [Sample], after: [Sample], scale: Scale) -> Change {
  proved require 2 <= before.size <= max_trials and after.size == before.size
  proved require every delay in before { delay >= 0 }, every delay in after { delay >= 0 }

  gains = List.filled_by(before.size, at => Sample(before[at] - after[at]))
  Change {
    existing: mean(before, scale),
    challenger: mean(after, scale),
    gain: mean(gains, scale),
    margin: margin_of_error(gains, scale),
  }
}

// A search ends close to a limit, so a mean that's only just under it would often be luck.
fn is_clearly_within(delays: [Sample], limit: Int) -> Bool {
  proved require 2 <= delays.size <= max_trials
  proved require every delay in delays { 0 <= delay <= 1_000_000_000 }
  claim if result and 1 <= limit <= 1_000_000 { delays.sum() <= limit * 1000 * delays.size }

  mean(delays, 1000) + margin_of_error(delays, 1000) <= F64(limit)
}
