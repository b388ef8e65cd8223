import random

// The main road has three times the side road's traffic.
const roads = [
  Approach { road: :main, vehicles_per_hour: 900 },
  Approach { road: :side(45), vehicles_per_hour: 300 },
]

// Each row is one seed's delays in seconds: the main and side roads under the existing plan, and
// then under the challenger.
fn judged(rows: [[Int; 4]]) -> Report {
  trials = List.filled_by(rows.size, seed => Trial {
    seed,
    baseline: [rows[seed][0] * 1000, rows[seed][1] * 1000],
    candidate: [rows[seed][2] * 1000, rows[seed][3] * 1000],
  })

  judge(roads, trials)
}

test "each approach's gain or loss is reported, and the overall one is weighted by traffic" {
  report = judged([[40, 20, 30, 26], [50, 30, 40, 36], [60, 22, 50, 28]])
  expect report.verdict == :adopted
  expect report.overall == Change { existing: 43.5, challenger: 37.5, gain: 6.0, margin: 0.0 }
  expect report.approaches.map(each => each.delay) == [
    Change { existing: 50.0, challenger: 40.0, gain: 10.0, margin: 0.0 },
    Change { existing: 24.0, challenger: 30.0, gain: -6.0, margin: 0.0 },
  ]
}

test "a gain that could be noise isn't enough" {
  report = judged([[40, 20, 36, 20], [40, 20, 32, 20], [40, 20, 28, 20]])
  expect report.verdict == :no_clear_gain
  expect report.overall.gain == 6.0
  expect (report.overall.margin - 4.303 * 3.0 / 3.0.sqrt()).abs() < 1e-9
}

test "a gain has to pass its margin, if only by a millisecond" {
  // Two gains that are 2 seconds apart have a margin of 12.706 seconds.
  (gain, verdict) = each((12_705, Verdict.no_clear_gain), (12_707, Verdict.adopted))
  trials = [gain - 1000, gain + 1000].map(delay => {
    Trial { seed: 0, baseline: [delay], candidate: [0] }
  })

  expect judge([roads[0]], trials).verdict == verdict
}

test "a side road's margin is that of its own delay, and not of its gain" {
  // The gain never varies, and the delay has a margin of 12.706 seconds under a limit of 45.
  (center, verdict) = each((32_293, Verdict.adopted), (32_295, Verdict.over_limit))
  trials = [center - 1000, center + 1000].map(delay => {
    Trial { seed: 0, baseline: [delay + 500], candidate: [delay] }
  })

  expect judge([roads[1]], trials).verdict == verdict
}

test "a broken limit is reported ahead of a loss" {
  expect judged([[40, 20, 50, 46], [40, 20, 50, 46]]).verdict == :over_limit
}

test "a small gain on every seed is enough, however much the seeds differ" {
  expect judged([[20, 20, 19, 20], [90, 20, 89, 20], [300, 20, 299, 20]]).verdict == :adopted
}

test "a tie or a loss keeps the existing plan" {
  side = each(23, 24)
  expect judged([[40, 20, 39, side], [50, 20, 49, side]]).verdict == :no_clear_gain
}

test "a side road may reach its limit, but no gain buys a second more" {
  expect judged([[900, 20, 10, 45], [900, 20, 10, 45]]).verdict == :adopted

  report = judged([[900, 20, 10, 46], [900, 20, 10, 46]])
  expect report.verdict == :over_limit
  expect report.approaches.map(each => each.is_over_limit) == [false, true]
}

test "a side road that may be under its limit only by luck counts as over it" {
  expect judged([[90, 20, 10, 40], [90, 20, 10, 44], [90, 20, 10, 42]]).verdict == :over_limit
  expect judged([[90, 20, 10, 38], [90, 20, 10, 42], [90, 20, 10, 40]]).verdict == :adopted
}

test "one bad run doesn't break a limit that the average clearly keeps" {
  expect judged(List.filled(19, [90, 20, 10, 30]) + [[90, 20, 10, 60]]).verdict == :adopted
}

test "a limit still counts if the existing plan broke it by more" {
  expect judged([[40, 80, 30, 50], [40, 80, 30, 50]]).verdict == :over_limit
}

test "a side road with no traffic keeps its limit" {
  lane = Approach { road: :side(45), vehicles_per_hour: 0 }
  trial = Trial { seed: 0, baseline: [9000, 0], candidate: [1000, 45_001] }
  expect judge([roads[0], lane], [trial, trial]).verdict == :over_limit
}

test "gains and losses that cancel are shown as no gain at all" {
  trials = [(100, 0), (200, 0), (0, 300)].map(((before, after)) => {
    Trial { seed: 0, baseline: [before], candidate: [after] }
  })

  report = judge([roads[0]], trials)
  expect report.overall.gain == 0.0 and report.approaches[0].delay.gain == 0.0
}

test "a steady gain on a quiet road isn't lost beside jammed ones" {
  approaches = List.filled(40, Approach { road: :main, vehicles_per_hour: 1_000_000 })
    + [Approach { road: :main, vehicles_per_hour: 1 }]
  jams = List<Milliseconds>.filled(40, 1_000_000_000)
  trial = Trial { seed: 0, baseline: jams + [1], candidate: jams + [0] }
  expect judge(approaches, [trial, trial]).verdict == :adopted
}

test "an overall gain or loss is still right when its sum passes 64 bits" {
  (before, after) = each((1_000_000_000, 0), (0, 1_000_000_000))
  approaches = List.filled(1000, Approach { road: :main, vehicles_per_hour: 1_000_000 })
  trial = Trial {
    seed: 0,
    baseline: List.filled(1000, Milliseconds(before)),
    candidate: List.filled(1000, Milliseconds(after)),
  }

  report = judge(approaches, List.filled(30, trial))
  expect is_near(report.overall.gain, F64(before - after) / 1000.0)
  expect (report.verdict == :adopted) == (before > after)
}

// A plain version of the report, in floats. It shares nothing with the code or its claims, has its
// own values of Student's t, and gets the variance from the differences between pairs of samples.
fn plain_mean(samples: [F64]) -> F64 { samples.sum() / F64(samples.size) }

fn plain_margin(samples: [F64]) -> F64 {
  count = F64(samples.size)
  variance = samples.sum(a => samples.sum(b => (a - b) * (a - b))) / (2.0 * count * (count - 1.0))
  [12.706, 4.303, 3.182, 2.776, 2.571][samples.size - 2] * (variance / count).sqrt()
}

fn plain_change(before: [F64], after: [F64]) -> Change {
  Change {
    existing: plain_mean(before),
    challenger: plain_mean(after),
    gain: plain_mean(before) - plain_mean(after),
    margin: plain_margin(List.filled_by(before.size, at => before[at] - after[at])),
  }
}

fn plain_overall(approaches: [Approach], delays: [Milliseconds]) -> F64 {
  traffic = approaches.map(approach => F64(approach.vehicles_per_hour))
  List.filled_by(delays.size, at => traffic[at] / traffic.sum() * F64(delays[at]) / 1000.0).sum()
}

fn is_near(a: F64, b: F64) -> Bool { (a - b).abs() <= 1e-7 }

fn agree(a: Change, b: Change) -> Bool {
  is_near(a.existing, b.existing)
    and is_near(a.challenger, b.challenger)
    and is_near(a.gain, b.gain)
    and is_near(a.margin, b.margin)
}

// Draws delays of up to about `longest` seconds, with limits and gains that could go either way.
fn random_case(edit rng: random.Rng, longest: Int) -> (List<Approach>, List<Trial>) {
  approaches = List.filled_by(1 + rng.below(4), at => Approach {
    road: if rng.chance(0.5) { :main } else { :side(1 + rng.below(longest)) },
    vehicles_per_hour: if at > 0 and rng.chance(0.2) { 0 } else { 1 + rng.below(1_000_000) },
  })

  extra = rng.below(500 * longest)
  trials = List.filled_by(2 + rng.below(5), seed => Trial {
    seed,
    baseline: approaches.map(_ => Milliseconds(extra + rng.below(500 * longest))),
    candidate: approaches.map(_ => Milliseconds(rng.below(500 * longest))),
  })

  (approaches, trials)
}

test "the report and its verdict agree with a plain version" (seed: Int) {
  var rng = random.new(seed), verdicts = Set<Verdict>()
  for attempt in 0..200 {
    (approaches, trials) = random_case(edit rng, [1, 60, 1_000_000][attempt % 3])
    report = judge(approaches, trials)

    overall = plain_change(
      trials.map(trial => plain_overall(approaches, trial.baseline)),
      trials.map(trial => plain_overall(approaches, trial.candidate)),
    )

    expect agree(report.overall, overall)

    // Where the plain version's rounding could decide, the examples above give the answer.
    var verdict: Verdict = if overall.gain > overall.margin { :adopted } else { :no_clear_gain }
    var is_tied = is_near(overall.gain, overall.margin)
    for at, approach in approaches {
      before = trials.map(trial => F64(trial.baseline[at]) / 1000.0)
      after = trials.map(trial => F64(trial.candidate[at]) / 1000.0)
      expect agree(report.approaches[at].delay, plain_change(before, after))
      expect is_near(report.approaches[at].challenger_margin, plain_margin(after))

      highest = plain_mean(after) + plain_margin(after)
      limit = if approach.road is :side(seconds) { F64(seconds) } else { F64.infinity() }
      if highest > limit { verdict = :over_limit }
      if is_near(highest, limit) {
        is_tied = true
      } else {
        expect report.approaches[at].is_over_limit == (highest > limit)
      }
    }

    expect is_tied or report.verdict == verdict
    verdicts.add(report.verdict)
  }

  expect verdicts.size == 3
}
