// Options, plans and checks that the tests of several rules share.

import ../greenwave { Options, tune }
import ../src/plan { Junction, Phase, Plan }
import ../src/samples { approaches_of, length_of, one_junction, plan_of }
import ../src/trial { Simulator }

pub const short = Options { rounds: 40, confirmation_seeds: 10, first_seed: 100 }

pub fn cycles_from(min_cycle: Int, max_cycle: Int, cycle_step: Int = 0) -> Options {
  Options { min_cycle, max_cycle, cycle_step }
}

// Its second junction needs 68 seconds for its minimums and clearances.
pub fn plan_needing_68() -> Plan {
  second = plan_of([(45, 20, 5), (30, 18, 5), (30, 15, 5)])
  Plan { cycle: 120, junctions: one_junction(120).junctions + second.junctions }
}

pub fn plans_run() -> List<Plan> { Simulator.run.calls.map(call => call.args.plan) }

// Tunes a road, and returns the message of its failure, or "accepted".
pub fn refusal(existing: Plan, side_limit: Int, options: Options) -> Text {
  _ = tune(existing, approaches_of(existing, side_limit), options) catch problem {
    return problem.message()
  }

  "accepted"
}

pub fn expect_safe(signal: Junction, rules: [Phase], cycle: Int) {
  expect length_of(signal) == cycle and 0 <= signal.offset < cycle
  expect signal.phases.map(phase => phase.clearance) == rules.map(phase => phase.clearance)
  for at, phase in signal.phases { expect phase.green >= rules[at].min_green }
}
