// The main road has three times the side road's traffic.
const roads = [
  Approach { road: :main, vehicles_per_hour: 900 },
  Approach { road: :side(45), vehicles_per_hour: 300 },
]

// Each row is one seed's delays in seconds: the main and side roads under the existing plan, and
// then under the challenger.
fn judged(rows: [[Int; 4]]) -> Report {
  trials = List.filled_by(rows.size, seed => Trial {
    seed,
    baseline: [rows[seed][0] * 1000, rows[seed][1] * 1000],
    candidate: [rows[seed][2] * 1000, rows[seed][3] * 1000],
  })

  judge(roads, trials)
}

test "each approach's gain or loss is reported, and the overall one is weighted by traffic" {
  report = judged([[40, 20, 30, 26], [50, 30, 40, 36], [60, 22, 50, 28]])
  expect report.verdict == :adopted
  expect report.overall == Change { existing: 43.5, challenger: 37.5, gain: 6.0, margin: 0.0 }
  expect report.approaches.map(each => each.delay) == [
    Change { existing: 50.0, challenger: 40.0, gain: 10.0, margin: 0.0 },
    Change { existing: 24.0, challenger: 30.0, gain: -6.0, margin: 0.0 },
  ]
}

test "a gain that could be noise isn't enough" {
  report = judged([[40, 20, 36, 20], [40, 20, 32, 20], [40, 20, 28, 20]])
  expect report.verdict == :no_clear_gain
  expect report.overall.gain == 6.0
  expect (report.overall.margin - 4.303 * 3.0 / 3.0.sqrt()).abs() < 1e-9
}

test "a gain has to pass its margin, if only by a millisecond" {
  // Two gains that are 2 seconds apart have a margin of 12.706 seconds.
  (gain, verdict) = each((12_705, Verdict.no_clear_gain), (12_707, Verdict.adopted))
  trials = [gain - 1000, gain + 1000].map(delay => {
    Trial { seed: 0, baseline: [delay], candidate: [0] }
  })

  expect judge([roads[0]], trials).verdict == verdict
}

test "a side road's margin is that of its own delay, and not of its gain" {
  // The gain never varies, and the delay has a margin of 12.706 seconds under a limit of 45.
  (center, verdict) = each((32_293, Verdict.adopted), (32_295, Verdict.over_limit))
  trials = [center - 1000, center + 1000].map(delay => {
    Trial { seed: 0, baseline: [delay + 500], candidate: [delay] }
  })

  expect judge([roads[1]], trials).verdict == verdict
}

test "a broken limit is reported ahead of a loss" {
  expect judged([[40, 20, 50, 46], [40, 20, 50, 46]]).verdict == :over_limit
}

test "a small gain on every seed is enough, however much the seeds differ" {
  expect judged([[20, 20, 19, 20], [90, 20, 89, 20], [300, 20, 299, 20]]).verdict == :adopted
}

test "a tie or a loss keeps the existing plan" {
  side = each(23, 24)
  expect judged([[40, 20, 39, side], [50, 20, 49, side]]).verdict == :no_clear_gain
}

test "a side road may reach its limit, but no gain buys a second more" {
  expect judged([[900, 20, 10, 45], [900, 20, 10, 45]]).verdict == :adopted

  report = judged([[900, 20, 10, 46], [900, 20, 10, 46]])
  expect report.verdict == :over_limit
  expect report.approaches.map(each => each.is_over_limit) == [false, true]
}

test "a side road that may be under its limit only by luck counts as over it" {
  expect judged([[90, 20, 10, 40], [90, 20, 10, 44], [90, 20, 10, 42]]).verdict == :over_limit
  expect judged([[90, 20, 10, 38], [90, 20, 10, 42], [90, 20, 10, 40]]).verdict == :adopted
}

test "one bad run doesn't break a limit that the average clearly keeps" {
  expect judged(List.filled(19, [90, 20, 10, 30]) + [[90, 20, 10, 60]]).verdict == :adopted
}

test "a limit still counts if the existing plan broke it by more" {
  expect judged([[40, 80, 30, 50], [40, 80, 30, 50]]).verdict == :over_limit
}

test "a side road with no traffic keeps its limit" {
  lane = Approach { road: :side(45), vehicles_per_hour: 0 }
  trial = Trial { seed: 0, baseline: [9000, 0], candidate: [1000, 45_001] }
  expect judge([roads[0], lane], [trial, trial]).verdict == :over_limit
}

test "gains and losses that cancel are shown as no gain at all" {
  trials = [(100, 0), (200, 0), (0, 300)].map(((before, after)) => {
    Trial { seed: 0, baseline: [before], candidate: [after] }
  })

  report = judge([roads[0]], trials)
  expect report.overall.gain == 0.0 and report.approaches[0].delay.gain == 0.0
}

test "a steady gain on a quiet road isn't lost beside jammed ones" {
  approaches = List.filled(40, Approach { road: :main, vehicles_per_hour: 1_000_000 })
    + [Approach { road: :main, vehicles_per_hour: 1 }]
  jams = List<Milliseconds>.filled(40, 1_000_000_000)
  trial = Trial { seed: 0, baseline: jams + [1], candidate: jams + [0] }
  expect judge(approaches, [trial, trial]).verdict == :adopted
}
