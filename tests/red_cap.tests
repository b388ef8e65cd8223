// The search keeps every red within the cap, and still finds a good plan.

import random
import ../greenwave { Options, tune }
import ../src/approach { Approach }
import ../src/plan { Plan }
import ../src/samples { greens_of, junction, main_road, one_junction, plan_of, reds_of }
import ../src/trial { Reply, Simulator }
import ./helpers { cycles_from, plans_run }
import ./simulators { Formula, falling_with_cycle, rest_of_cycle, share_of_cycle }

fn first_green(plan: Plan) -> List<F64> { [F64(greens_of(plan)[0])] }

fn falling_with_both(plan: Plan) -> List<F64> {
  [3600.0 / F64(plan.cycle) + F64(100 - greens_of(plan)[0]) / 10.0]
}

test "the search goes right up to the cap, and no further"
    with Simulator = Formula { delays: rest_of_cycle } {
  outcome = tune(one_junction(90), [main_road], Options { max_red: 50 })

  expect plans_run().size == 700
  expect plans_run().flat_map(greens_of).all(green => 35 <= green <= 45)
  expect outcome.plan == plan_of([(45, 15, 5), (35, 15, 5)])
  expect outcome.report.verdict == :adopted and outcome.report.overall.gain == 5.0
}

test "with no cap, or the longest, only the minimums stop the search"
    with Simulator = Formula { delays: rest_of_cycle } {
  outcome = tune(one_junction(90), [main_road], Options { max_red: each(0, 600) })
  expect greens_of(outcome.plan) == [65, 15]
  expect outcome.report.verdict == :adopted and outcome.report.overall.gain == 25.0
}

fn plan_with_red_of_65() -> Plan { plan_of([(60, 15, 5), (20, 15, 5)]) }

test "our plan may be over the cap, and is still measured as we gave it"
    with Simulator = Formula { delays: first_green } {
  outcome = tune(plan_with_red_of_65(), [main_road], Options { max_red: 50 })

  plans = plans_run()
  expect plans[..400].flat_map(greens_of).all(green => 35 <= green <= 45)
  expect plans.count(plan => plan == plan_with_red_of_65()) == 150
  expect greens_of(outcome.plan) == [35, 45]
  expect outcome.report.verdict == :adopted and outcome.report.overall.gain == 25.0
}

test "our plan is kept unless it's beaten, even if it's over the cap"
    with Simulator = Formula { delays: rest_of_cycle } {
  outcome = tune(plan_with_red_of_65(), [main_road], Options { max_red: 50 })

  expect greens_of(outcome.challenger) == [45, 35]
  expect outcome.report.overall.existing == 30.0 and outcome.report.overall.challenger == 45.0
  expect outcome.report.verdict == :no_clear_gain and outcome.plan == plan_with_red_of_65()
}

test "each phase's red leaves out its own clearance"
    with Simulator = Formula { delays: rest_of_cycle } {
  existing = plan_of([(50, 20, 6), (30, 12, 4), (25, 12, 5)])
  outcome = tune(existing, [main_road], Options { max_red: 95 })

  expect greens_of(outcome.plan) == [64, 21, 20]
  expect outcome.report.verdict == :adopted and outcome.report.overall.gain == 14.0
}

test "the cap holds while the cycle is tuned"
    with Simulator = Formula { delays: falling_with_both } {
  outcome = tune(one_junction(90), [main_road], Options { ..cycles_from(60, 100, 5), max_red: 60 })

  expect plans_run().flat_map(greens_of).all(green => green <= 55)
  expect outcome.report.overall.existing == 46.0
  expect outcome.report.verdict == :adopted and outcome.plan.cycle == 100
  expect 53 <= greens_of(outcome.plan)[0] <= 55
}

test "cycles that are too long to meet the cap are left out, even if one is ours"
    with Simulator = Formula { delays: falling_with_cycle } {
  options = Options { ..cycles_from(60, 180), max_red: 60 }
  outcome = tune(one_junction(each(90, 150)), [main_road], options)

  expect plans_run()[..400].flat_map(reds_of).all(red => red <= 60)
  expect outcome.challenger == one_junction(120)
}

test "a cap that only our plan meets gives the same plan"
    with Simulator = Formula { delays: rest_of_cycle } {
  expect tune(one_junction(90), [main_road], Options { max_red: 45 }).report.verdict == :same_plan
}

test "if our plan is over the cap, the search starts at a cycle that keeps its greens' shares"
    with Simulator = Formula { delays: share_of_cycle(_, 0.0) } {
  existing = plan_of([(80, 15, 0), (40, 15, 0)])
  outcome = tune(existing, [main_road], Options { ..cycles_from(60, 180), max_red: 60 })
  expect outcome.challenger == plan_of([(60, 15, 0), (30, 15, 0)])
}

// One junction, where each phase serves an approach that needs this share of the cycle as green.
// With less, its queue grows for as long as the run lasts.
type Queues { needs: List<F64> }

fn Queues.delays(self, cycle: Int, greens: [Int]) -> List<F64> {
  List.filled_by(greens.size, at => {
    overflow = max(@needs[at] * F64(cycle) / F64(greens[at]) - 1.0, 0.0)
    F64(cycle - greens[at]).powi(2) / F64(2 * cycle) + 900.0 * overflow
  })
}

Queues is Simulator {
  fn run(self, plan: Plan, _seed: Int) -> Reply { :delays(@delays(plan.cycle, greens_of(plan))) }
}

// Tries every plan of two phases that the options allow, with minimums of 10 and clearances of 5.
fn least_delay(queues: Queues, options: Options) -> F64 {
  var least = F64.infinity()
  for cycle in options.min_cycle..=options.max_cycle {
    if cycle % options.cycle_step != 0 { continue }
    for green in 10..=cycle - 20 {
      greens = [green, cycle - 10 - green]
      if greens.any(other => other + 5 > options.max_red) { continue }
      delays = queues.delays(cycle, greens)
      total = queues.needs[0] * delays[0] + queues.needs[1] * delays[1]
      least = min(least, total / queues.needs.sum())
    }
  }

  least
}

test "on any busy junction, with any cap, the challenger is near the best plan within it" {
  var rng = random.new(each(0..300))
  var needs: List<Int> = [rng.between(50, 65), rng.between(5, 15)]
  rng.shuffle(edit needs)
  queues = Queues { needs: needs.map(percent => F64(percent) / 100.0) }
  approaches = needs.map(percent => Approach { road: :main, vehicles_per_hour: 60 * percent })

  cycle = 10 * rng.between(8, 16)
  green = rng.between(10, cycle - 20)
  existing = Plan { cycle, junctions: [junction(0, [green, cycle - 10 - green])] }
  range = cycles_from(60, 10 * rng.between(9, 18), [1, 5, 10][rng.below(3)])
  options = Options { ..range, max_red: rng.between(45, 90), confirmation_seeds: 2 }
  least = least_delay(queues, options)
  with Simulator = take queues {
    expect tune(existing, approaches, options).report.overall.challenger < 1.5 * least
  }
}
