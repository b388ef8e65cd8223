// The search stops short of a cycle that takes a side road over its limit.

import random
import ../greenwave { Options, tune }
import ../src/plan { Plan }
import ../src/samples { main_road, one_junction, side_road }
import ../src/trial { Reply, Simulator }
import ./helpers { cycles_from }
import ./simulators { Formula }

// The main road gains from a long cycle, and the side road waits for half of it.
fn main_against_side(plan: Plan) -> List<F64> { [3600.0 / F64(plan.cycle), F64(plan.cycle) / 2.0] }

test "the cycle stops short of a side road's limit"
    with Simulator = Formula { delays: main_against_side } {
  outcome = tune(one_junction(90), [main_road, side_road(50)], cycles_from(60, 180))
  expect outcome.report.verdict == :adopted and 94 <= outcome.plan.cycle <= 100
}

test "with any step, the cycle stops short of any limit, and not far short"
    with Simulator = Formula { delays: main_against_side } {
  step = each(1, 2, 5, 10, 20, 25, 30, 40, 60)
  for limit in 40..=70 {
    outcome = tune(one_junction(50), [main_road, side_road(limit)], cycles_from(60, 180, step))
    expect outcome.report.verdict == :adopted

    // The road's room and the last nudges may cost 6% of the cycle, before it's rounded to a step.
    shortest = 2 * limit * 94 / 100 / step * step
    expect shortest <= outcome.plan.cycle <= 2 * limit
  }
}

// The main road gains from a short cycle, but under 93 seconds the side road's queue never clears.
fn side_road_overflows(plan: Plan) -> List<F64> {
  [F64(plan.cycle) / 2.0, if plan.cycle < 93 { 60.0 } else { 30.0 }]
}

test "the cycle also stops short of one that's too short for a side road"
    with Simulator = Formula { delays: side_road_overflows } {
  range = cycles_from(60, 180, each(1, 5, 10, 25))
  outcome = tune(one_junction(each(120, 150, 180)), [main_road, side_road(50)], range)
  expect outcome.report.verdict == :adopted and 93 <= outcome.plan.cycle <= 100
}

// `main_against_side`, where each seed moves every delay by up to a tenth.
type NoisyMainAgainstSide {}

NoisyMainAgainstSide is Simulator {
  fn run(self, plan: Plan, seed: Int) -> Reply {
    var traffic = random.new(seed)
    busyness = 0.9 + 0.2 * traffic.float()
    :delays(main_against_side(plan).map(delay => busyness * delay))
  }
}

test "a cycle that leaves a varying side road no room for its margin is usually passed over"
    with Simulator = NoisyMainAgainstSide {} {
  range = cycles_from(60, 180, each(1, 5, 10, 25))
  var adoptions = 0
  for first_seed in 1..100_000 by 1000 {
    outcome = tune(one_junction(60), [main_road, side_road(50)], Options { ..range, first_seed })
    if outcome.report.verdict is :adopted { adoptions += 1 }
  }

  expect adoptions >= 90
}

test "a cycle that starts far over a limit comes back to just inside it"
    with Simulator = Formula { delays: main_against_side } {
  existing = one_junction(each(120, 150, 180))
  outcome = tune(existing, [main_road, side_road(50)], cycles_from(60, 180))
  expect 94 <= outcome.challenger.cycle <= 100
}

test "if every allowed cycle is over a limit, our plan is kept with its own cycle"
    with Simulator = Formula { delays: main_against_side } {
  outcome = tune(one_junction(90), [main_road, side_road(50)], cycles_from(110, 180))
  expect outcome.report.verdict == :over_limit and outcome.plan == one_junction(90)
}
