// Weighs a challenger against the existing plan, from trials in which the existing plan was the
// baseline and the challenger was the candidate.

must not panic

import ./approach { Approach, Road, are_usable, total_traffic, vehicle_delay, weighted_delay }
import ./statistics {
  Sample, Scale, average, has_sign_of, is_modest, margin_of_error, max_samples, mean,
  rounding_keeps_order, rounding_keeps_sign, student_margin, sum,
}
import ./trial { Milliseconds, Trial, covers }

pub const max_trials = max_samples

// The average delay under each plan, in seconds per vehicle.
pub data Change {
  existing: F64,
  challenger: F64,
  // The delay that the challenger saves. A loss is negative.
  gain: F64,
  // The true gain is within this much of the measured one, with 95% confidence.
  margin: F64,
}

pub data ApproachReport {
  delay: Change,
  // The 95% margin of error of `delay.challenger`, in seconds. `delay.margin` is that of the gain.
  challenger_margin: F64,
  // This is a side road, and `delay.challenger + challenger_margin` is over its limit.
  is_over_limit: Bool,
}

pub type Verdict =
  // The challenger replaces the existing plan. In every other case, the existing plan is kept.
  | adopted
  // Some side road's `is_over_limit` is set.
  | over_limit
  // The overall gain was no more than its margin.
  | no_clear_gain
  // The search ended on the existing plan.
  | same_plan

pub data Report {
  verdict: Verdict,
  // The delay on all approaches, weighted by their traffic.
  overall: Change,
  // In the order that the approaches were given.
  approaches: List<ApproachReport>,
}

// One approach's delay in each trial, under the existing plan and under the challenger.
spec fn delays_before(trials: [Trial], at: Int) -> [Int] {
  trials.map(trial => Int(trial.baseline.get(at) else 0))
}

spec fn delays_after(trials: [Trial], at: Int) -> [Int] {
  trials.map(trial => Int(trial.candidate.get(at) else 0))
}

// How long all vehicles waited in each trial, under the existing plan and under the challenger.
spec fn waits_before(approaches: [Approach], trials: [Trial]) -> [Int] {
  trials.map(trial => weighted_delay(approaches, trial.baseline, approaches.size))
}

spec fn waits_after(approaches: [Approach], trials: [Trial]) -> [Int] {
  trials.map(trial => weighted_delay(approaches, trial.candidate, approaches.size))
}

spec fn summarizes(shown: Change, before: [Int], after: [Int], scale: Int) -> Bool {
  gains = range_list(0, before.size).map(at => before[at] - after[at])
  identical(shown.existing, average(before, scale))
    and identical(shown.challenger, average(after, scale))
    and identical(shown.gain, average(gains, scale))
    and identical(shown.margin, student_margin(gains, scale))
}

// Says that an approach's numbers and its flag are those of its own delays in the trials.
spec fn describes_approach(shown: ApproachReport, road: Road, trials: [Trial], at: Int) -> Bool {
  after = delays_after(trials, at)
  summarizes(shown.delay, delays_before(trials, at), after, 1000)
    and identical(shown.challenger_margin, student_margin(after, 1000))
    and explains_flag(shown, road)
}

// Says that an approach's flag follows from its limit and the numbers that are shown for it.
pub spec fn explains_flag(shown: ApproachReport, road: Road) -> Bool {
  highest = shown.delay.challenger + shown.challenger_margin
  shown.is_over_limit == (road is :side(limit) and highest > F64(limit))
}

// Says that every number and flag in the report is what the trials measured.
pub spec fn describes(report: Report, approaches: [Approach], trials: [Trial]) -> Bool {
  scale = approaches.sum(approach => approach.vehicles_per_hour) * 1000
  before = waits_before(approaches, trials)
  after = waits_after(approaches, trials)
  summarizes(report.overall, before, after, scale)
    and report.approaches.size == approaches.size
    and every at, shown in report.approaches {
      describes_approach(shown, approaches[at].road, trials, at)
    }
}

// How much less all vehicles waited under the challenger, over all the trials.
pub spec fn saving(approaches: [Approach], trials: [Trial]) -> Int {
  waits_before(approaches, trials).sum() - waits_after(approaches, trials).sum()
}

// Says that no side road's average delay under the challenger was over its limit.
pub spec fn keeps_limits(approaches: [Approach], trials: [Trial]) -> Bool {
  every at, approach in approaches {
    if approach.road is :side(limit) {
      delays_after(trials, at).sum() <= limit * 1000 * trials.size
    }
  }
}

// Says, without any formula, that an approach's report doesn't mislead. A loss is shown as a loss
// and a gain as a gain, and a side road that's over its limit on average is always flagged.
pub spec fn is_honest(shown: ApproachReport, road: Road, trials: [Trial], at: Int) -> Bool {
  before = delays_before(trials, at).sum()
  after = delays_after(trials, at).sum()
  (shown.delay.gain < 0.0) == (after > before)
    and (shown.delay.gain > 0.0) == (after < before)
    and if road is :side(limit) and after > limit * 1000 * trials.size { shown.is_over_limit }
}

// Says that an overall loss is shown as a loss and a gain as a gain, unless the sums are far beyond
// those of any real road.
pub spec fn is_honest_overall(shown: Change, approaches: [Approach], trials: [Trial]) -> Bool {
  saved = saving(approaches, trials)
  scale = approaches.sum(approach => approach.vehicles_per_hour) * 1000
  if is_modest(saved) and is_modest(trials.size * scale) { has_sign_of(shown.gain, saved) }
}

// The verdict that a report's numbers call for, if the two plans differ.
pub spec fn due_verdict(report: Report, approaches: [Approach], trials: [Trial]) -> Verdict {
  if any shown in report.approaches { shown.is_over_limit } { return :over_limit }
  beats = saving(approaches, trials) > 0 and report.overall.gain > report.overall.margin
  if beats { :adopted } else { :no_clear_gain }
}

spec fn are_complete(trials: [Trial], approaches: [Approach]) -> Bool {
  2 <= trials.size <= max_trials and every trial in trials { covers(trial, approaches.size) }
}

pub fn judge(approaches: [Approach], trials: [Trial]) -> Report {
  proved require are_usable(approaches) and are_complete(trials, approaches)
  claim if result.verdict is :adopted { saving(approaches, trials) > 0 }
  claim if result.verdict is :adopted { keeps_limits(approaches, trials) }
  claim describes(result, approaches, trials)
  claim is_honest_overall(result.overall, approaches, trials)
  claim every at, shown in result.approaches { is_honest(shown, approaches[at].road, trials, at) }
  claim result.verdict == due_verdict(result, approaches, trials)

  reports = List.filled_by(approaches.size, at => judge_approach(approaches[at].road, trials, at))

  before = trials.map(trial => Sample(vehicle_delay(approaches, trial.baseline)))
  after = trials.map(trial => Sample(vehicle_delay(approaches, trial.candidate)))
  prove before == waits_before(approaches, trials)
  prove after == waits_after(approaches, trials)
  overall = change(before, after, total_traffic(approaches) * 1000)

  // The exact sums are compared too, since the prover can't follow so large a sum into a float.
  is_better = overall.gain > overall.margin and sum(before) > sum(after)
  verdict: Verdict = if reports.any(report => report.is_over_limit) {
    :over_limit
  } else if is_better {
    :adopted
  } else {
    :no_clear_gain
  }

  Report { verdict, overall, approaches: reports }
}

fn judge_approach(road: Road, trials: [Trial], at: Size) -> ApproachReport {
  proved require 2 <= trials.size <= max_trials
  proved require every trial in trials { at < trial.baseline.size and at < trial.candidate.size }
  proved require if road is :side(limit) { 1 <= limit <= 1_000_000 }
  claim describes_approach(result, road, trials, at)
  claim is_honest(result, road, trials, at)

  before = trials.map(trial => Sample(trial.baseline[at]))
  after = trials.map(trial => Sample(trial.candidate[at]))
  prove before == delays_before(trials, at)
  prove after == delays_after(trials, at)
  prove every delay in before { 0 <= delay <= 1_000_000_000 }
  prove every delay in after { 0 <= delay <= 1_000_000_000 }
  prove 0 <= before.sum() <= 1_000_000_000_000_000
  prove 0 <= after.sum() <= 1_000_000_000_000_000
  delay = change(before, after, 1000)
  challenger_margin = margin_of_error(after, 1000)

  // A search ends close to a limit, so a mean that's only just under it would often be luck.
  highest = delay.challenger + challenger_margin
  prove highest >= delay.challenger
  proof if road is :side(limit) { rounding_keeps_order(after.sum(), after.size * 1000, limit) }
  is_over_limit = road is :side(limit) and highest > F64(limit)
  ApproachReport { delay, challenger_margin, is_over_limit }
}

// The margin comes from the gain on each seed, so traffic that slows both plans alike cancels out.
fn change(before: [Sample], after: [Sample], scale: Scale) -> Change {
  proved require 2 <= before.size <= max_trials and after.size == before.size
  proved require every delay in before { delay >= 0 }, every delay in after { delay >= 0 }
  claim summarizes(result, before, after, scale)

  // One approach's sums are always this small.
  spec saved = before.sum() - after.sum()
  spec is_small = is_modest(saved) and is_modest(before.size * scale)
  claim if is_small { has_sign_of(result.gain, saved) }

  gains = List.filled_by(before.size, at => Sample(before[at] - after[at]))
  prove gains == range_list(0, before.size).map(at => before[at] - after[at])
  proof if is_small { rounding_keeps_sign(gains.sum(), gains.size * scale) }
  Change {
    existing: mean(before, scale),
    challenger: mean(after, scale),
    gain: mean(gains, scale),
    margin: margin_of_error(gains, scale),
  }
}
