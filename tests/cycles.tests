// The search uses only the allowed cycles, and finds a good one among them.

import random
import ../greenwave { Options, Outcome, tune }
import ../src/plan { Plan }
import ../src/samples { FakeRoad, approaches_of, even_plan, main_road, one_junction }
import ../src/trial { Reply, Simulator }
import ./helpers { cycles_from, plan_needing_68 }
import ./simulators { Formula, falling_with_cycle, share_of_cycle }

test "a plan at another cycle is confirmed against ours as we gave it"
    with Simulator = Formula { delays: share_of_cycle(_, 0.2) } {
  existing = even_plan([130], 150, min_green: 15)
  outcome = tune(existing, [main_road], cycles_from(100, 100))

  plans = Simulator.run.calls.map(call => call.args.plan)
  expect plans.size == 700 and plans.count(plan => plan == existing) == 150
  for plan in plans[..400] + [outcome.challenger] {
    expect plan.cycle == 100 and plan.junctions[0].offset == 30
  }

  expect outcome.report.overall.existing == 30.0 and outcome.report.overall.challenger == 20.0
  expect outcome.report.verdict == :adopted and outcome.plan == outcome.challenger
}

test "our plan is kept unless it's beaten, even if its cycle isn't allowed"
    with Simulator = Formula { delays: falling_with_cycle } {
  existing = even_plan([130], 150, min_green: 15)
  outcome = tune(existing, [main_road], cycles_from(100, 100))

  overall = outcome.report.overall
  expect overall.existing == 20.0 and overall.challenger == 30.0 and overall.gain == -10.0
  expect outcome.report.verdict == :no_clear_gain and outcome.plan == existing
}

fn runs_and_outcome(options: Options) -> (List<Plan>, Outcome) {
  existing = even_plan([7, 75, 60])
  with Simulator = FakeRoad {} {
    outcome = tune(existing, approaches_of(existing, 130), options)
    (Simulator.run.calls.last_items(700).map(call => call.args.plan), outcome)
  }
}

test "if only our cycle is allowed, the runs and outcome are those of a fixed cycle" {
  options = each(cycles_from(90, 90), cycles_from(86, 94, 5), cycles_from(1, 179, 90))
  expect runs_and_outcome(options) == runs_and_outcome(Options {})
}

test "a cycle can be just long enough for the minimums and clearances"
    with Simulator = Formula { delays: share_of_cycle(_, 0.25) } {
  outcome = tune(plan_needing_68(), [main_road], cycles_from(40, 68))
  expect outcome.report.verdict == :adopted and outcome.report.overall.gain == 13.0
  expect outcome.plan.cycle == 68
  expect outcome.plan.junctions[1].phases.map(phase => phase.green) == [20, 18, 15]
}

test "a search of one round stays at the cycle that's nearest to ours, or the shorter of two"
    with Simulator = Formula { delays: share_of_cycle(_, 0.25) } {
  outcome = tune(one_junction(90), [main_road], Options { ..cycles_from(60, 180, 20), rounds: 1 })

  expect outcome.report.verdict == :adopted and outcome.challenger == one_junction(80)
  expect Simulator.run.calls.size == 302 and outcome.next_seed == 152
  expect outcome.report.overall.existing == 22.5 and outcome.report.overall.challenger == 20.0
}

fn best_at_80(plan: Plan) -> List<F64> { [10.0 + F64(plan.cycle - 80).abs() / 2.0] }

test "the best cycle is found, from above or below, in the usual number of runs"
    with Simulator = Formula { delays: best_at_80 } {
  (cycle, delay) = each((150, 45.0), (60, 20.0))
  outcome = tune(one_junction(cycle), [main_road], cycles_from(60, 180))

  expect Simulator.run.calls.size == 700 and outcome.next_seed == 351
  expect outcome.report.overall.existing == delay
  expect outcome.report.verdict == :adopted and 77 <= outcome.plan.cycle <= 83
}

test "the best cycle is found from either end of the widest range"
    with Simulator = Formula { delays: best_at_80 } {
  outcome = tune(one_junction(each(40, 600, 9000)), [main_road], cycles_from(1, 600))
  expect 77 <= outcome.plan.cycle <= 83
}

test "only multiples of the step are run" with Simulator = Formula { delays: best_at_80 } {
  outcome = tune(one_junction(150), [main_road], cycles_from(60, 180, 25))

  expect Simulator.run.calls.all(call => call.args.plan.cycle is 75 | 100 | 125 | 150 | 175)
  expect outcome.report.verdict == :adopted and outcome.plan.cycle == 75
  expect outcome.report.overall.gain == 32.5
}

test "the cycle shortens only as far as the minimums and clearances let it"
    with Simulator = Formula { delays: share_of_cycle(_, 0.25) } {
  outcome = tune(plan_needing_68(), [main_road], cycles_from(40, 120, 5))

  expect Simulator.run.calls.all(call => call.args.plan.cycle >= 70)
  expect outcome.report.verdict == :adopted and outcome.plan.cycle == 70
  expect outcome.report.overall.gain == 12.5
}

// Two junctions that are 40 seconds apart, with a main road in each direction.
fn both_ways(plan: Plan) -> List<F64> {
  lag = plan.junctions[1].offset - plan.junctions[0].offset
  [lag - 40, lag + 40].map(miss => {
    10.0 + F64(min(miss.floor_mod(plan.cycle), (-miss).floor_mod(plan.cycle)))
  })
}

test "the cycle and an offset move together, to a green wave both ways"
    with Simulator = Formula { delays: both_ways } {
  first = each(0, 85)
  existing = even_plan([first, (first + 40) % 100], 100, min_green: 15)
  options = Options { ..cycles_from(60, 120), first_seed: 1 + each(0..10) * 1000 }
  report = tune(existing, [main_road, main_road], options).report

  expect report.overall.existing == 20.0
  expect report.verdict == :adopted and report.overall.challenger <= 13.0
}

test "if the cycle makes no difference, it stays as it is"
    with Simulator = Formula { delays: share_of_cycle(_, 0.0) } {
  outcome = tune(even_plan([70], min_green: 15), [main_road], cycles_from(60, 180))
  expect outcome.report.verdict == :same_plan
}

// The delay is least at a cycle of 80, apart from one run that has a freak delay.
type FreakCycleRun { number: Int, delay: F64, runs: Int = 0 }

FreakCycleRun is Simulator {
  fn run(edit self, plan: Plan, _seed: Int) -> Reply {
    @runs += 1
    :delays(if @runs == @number { [@delay] } else { best_at_80(plan) })
  }
}

test "the best cycle is found despite any one freak run" {
  delay = each(0.0, 1_000_000.0)
  for number in 1..=400 {
    with Simulator = FreakCycleRun { number, delay } {
      options = Options { ..cycles_from(60, 180), confirmation_seeds: 2 }
      expect 77 <= tune(one_junction(150), [main_road], options).challenger.cycle <= 83
    }
  }
}

// A short cycle saves a little delay, but each second under 100 jams one more seed in forty.
type ShortCyclesJam {}

ShortCyclesJam is Simulator {
  fn run(self, plan: Plan, seed: Int) -> Reply {
    var traffic = random.new(seed)
    :delays([if traffic.below(40) < 100 - plan.cycle { 1800.0 } else { F64(plan.cycle) / 4.0 }])
  }
}

test "the search usually stops short of cycles that keep jamming"
    with Simulator = ShortCyclesJam {} {
  var adoptions = 0
  for first_seed in 1..100_000 by 1000 {
    outcome = tune(one_junction(150), [main_road], Options { ..cycles_from(60, 180), first_seed })
    if outcome.report.verdict is :adopted { adoptions += 1 }
  }

  expect adoptions >= 85
}
