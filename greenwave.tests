// Tests the verdict, the seeds that it rests on, and the report. The other rules of `tune` each
// have a file in tests/.

import random
import ./src/report { Verdict }
import ./src/samples {
  FakeRoad, approaches_of, even_plan, greens_of, junction, main_road, one_junction, side_road,
}
import ./src/trial { Reply }
import ./tests/helpers { short }
import ./tests/simulators { Static, Waiter, Waits, two_phase_waits }

test "a poor plan is replaced, and the main road gains what the side roads lose and more"
    with Simulator = FakeRoad {} {
  existing = even_plan([0, 75, 60])
  outcome = tune(existing, approaches_of(existing, 1000), Options {})

  expect outcome.report.verdict == :adopted
  expect outcome.plan == outcome.challenger and outcome.plan != existing
  expect outcome.report.overall.gain > 6.0
  for at, approach in outcome.report.approaches {
    expect (approach.delay.gain > 0.0) == (at % 2 == 0)
  }
}

test "the best plan is kept" with Simulator = FakeRoad {} {
  best = Plan { cycle: 90, junctions: [junction(0, [50, 30]), junction(30, [50, 30])] }
  outcome = tune(best, approaches_of(best, 1000), Options { ..short, first_seed: each(0..10) * 50 })
  expect outcome.plan == best and outcome.report.verdict != :adopted
}

test "a limit that can't be met keeps the existing plan"
    with Simulator = FakeRoad { seed_noise: 0.0 } {
  existing = even_plan([0, 75])
  outcome = tune(existing, approaches_of(existing, 2), short)
  expect outcome.report.verdict == :over_limit
  expect outcome.plan == existing and outcome.challenger != existing
}

test "a challenger that only relieves a side road is reported, and not adopted"
    with Simulator = two_phase_waits(extra: 0.0) {
  outcome = tune(one_junction(90), [main_road, side_road(30)], Options {})
  expect outcome.report.verdict == :no_clear_gain and outcome.plan == one_junction(90)
  expect greens_of(outcome.challenger) == [30, 50]

  (overall, side) = (outcome.report.overall, outcome.report.approaches[1].delay)
  expect side.existing == 40.0 and side.challenger == 30.0
  expect overall.existing.to_fixed(3) == "48.333" and overall.challenger == 55.0
}

test "a limit applies to the delay in whole milliseconds, even on a road with no traffic" {
  (delay, shown, verdict) =
    each((45.0004, 45.0, Verdict.adopted), (45.0006, 45.001, Verdict.over_limit))
  roads = [Waiter { phases: [0] }, Waiter { phases: [1], share: 0.0, extra: delay }]
  empty_lane = Approach { road: :side(45), vehicles_per_hour: 0 }
  with Simulator = Waits { roads } {
    outcome = tune(one_junction(90), [main_road, empty_lane], Options {})
    expect outcome.report.verdict == verdict
    expect outcome.report.approaches[1].delay.challenger == shown
    if verdict is :adopted { expect greens_of(outcome.plan) == [65, 15] }
  }
}

test "a plan can't beat itself" {
  existing = Plan { cycle: 30, junctions: [junction(0, [10, 10])] }
  for _ in 0..50 {
    Simulator.run.answer_next(:delays([9.0, 9.0]))
    Simulator.run.answer_next(:delays([1.0, 1.0]))
  }

  report = tune(existing, approaches_of(existing, 1000), short).report
  expect report.verdict == :same_plan

  // The claims tell a seed's two replies apart by their plans, so they'd let these be mixed up.
  expect report.overall.existing == 9.0 and report.overall.challenger == 1.0
}

test "pure noise is taken for a gain about one time in forty" {
  existing = even_plan([0, 30])
  var adoptions = 0
  for attempt in 0..1000 {
    with Simulator = Static { rng: random.new(attempt), longest: 60.0 } {
      outcome = tune(existing, approaches_of(existing, 1000), Options { ..short, rounds: 5 })
      if outcome.plan != existing { adoptions += 1 }
    }
  }

  expect 12 <= adoptions <= 38
}

// A first green of over 40 saves a little delay, but gridlocks on one seed in 50.
type RareJam { bad_day: Int }

RareJam is Simulator {
  fn run(self, plan: Plan, seed: Int) -> Reply {
    green = plan.junctions[0].phases[0].green
    :delays([if green > 40 and seed % 50 == @bad_day { 1800.0 } else { F64(90 - green) / 3.0 }])
  }
}

test "by default, a plan that gridlocks on one day in 50 isn't adopted" {
  existing = one_junction(90)
  with Simulator = RareJam { bad_day: each(0..50) } {
    outcome = tune(existing, [main_road], Options {})
    expect Simulator.run.calls.size == 700
    expect outcome.trials.size == 150 and outcome.next_seed == 351
    expect outcome.plan == existing
  }
}

test "each seed is run twice, and the last ones compare the existing plan with the challenger"
    with Simulator = FakeRoad {} {
  existing = even_plan([0, 75])
  outcome = tune(existing, approaches_of(existing, 1000), short)

  calls = Simulator.run.calls
  expect calls.map(call => call.args.seed) == List.filled_by(100, at => 100 + at / 2)
  expect outcome.trials.map(trial => trial.seed) == List.filled_by(10, at => 140 + at)
  expect outcome.next_seed == 150
  for at in 80..100 {
    expect calls[at].args.plan == if at % 2 == 0 { existing } else { outcome.challenger }
  }
}

// Rewards a long first green on seeds before `turning_seed`, and punishes it from then on.
type Fickle { turning_seed: Int }

Fickle is Simulator {
  fn run(self, plan: Plan, seed: Int) -> Reply {
    green = F64(plan.junctions[0].phases[0].green)
    :delays([if seed < @turning_seed { 100.0 - green } else { green }, 1.0])
  }
}

test "a gain on the search's own seeds counts for nothing"
    with Simulator = Fickle { turning_seed: 140 } {
  existing = even_plan([0])
  outcome = tune(existing, approaches_of(existing, 1000), short)

  expect outcome.challenger.junctions[0].phases[0].green == 70
  expect outcome.report.verdict == :no_clear_gain and outcome.plan == existing
  expect outcome.report.approaches[0].delay.gain == -30.0
}

test "the report's averages are those of the simulator's own replies" with Simulator = FakeRoad {} {
  existing = even_plan([0, 75])
  report = tune(existing, approaches_of(existing, 1000), short).report

  var before = [0.0; 4], after = [0.0; 4]
  for call in Simulator.run.calls {
    if call.args.seed < 140 { continue }
    some(:delays(delays)) = call.result else panic("FakeRoad always answers")
    edit averages = if call.args.plan == existing { before } else { after }
    for at, delay in delays { averages[at] += delay / 10.0 }
  }

  for at, approach in report.approaches {
    expect (approach.delay.existing - before[at]).abs() <= 0.0005
    expect (approach.delay.challenger - after[at]).abs() <= 0.0005
    expect (approach.delay.gain - (before[at] - after[at])).abs() <= 0.001
  }
}

type BusyOnOddSeeds {}

BusyOnOddSeeds is Simulator {
  fn run(self, _plan: Plan, seed: Int) -> Reply {
    if seed % 2 == 0 { :delays([10.0, 24.0]) } else { :delays([12.0, 34.0]) }
  }
}

test "the report shows the margin that flags a side road" with Simulator = BusyOnOddSeeds {} {
  (limit, is_flagged) = each((30, true), (31, false))
  options = Options { confirmation_seeds: 30 }
  report = tune(even_plan([0], min_green: 40), [main_road, side_road(limit)], options).report
  expect Simulator.run.calls.size == 460 and report.verdict == :same_plan

  shown = report.approaches
  expect shown.map(road => road.delay.challenger) == [11.0, 29.0]
  expect shown.map(road => road.challenger_margin.to_fixed(2)) == ["0.38", "1.90"]
  expect shown.map(road => road.is_over_limit) == [false, is_flagged]
  expect shown.all(road => road.delay.gain == 0.0 and road.delay.margin == 0.0)
}
