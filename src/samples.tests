// Plans, approaches and a simulator that several modules' tests share.

import math { tau }
import random
import ./approach { Approach }
import ./plan { Junction, Phase, Plan }
import ./trial { Reply, Simulator }

// Each phase has a clearance of 5 seconds.
pub fn junction(offset: Int, greens: [Int], min_green: Int = 10) -> Junction {
  Junction { offset, phases: greens.map(green => Phase { green, min_green, clearance: 5 }) }
}

// A plan whose junctions have these offsets, and two even greens each.
pub fn even_plan(offsets: [Int], cycle: Int = 90, min_green: Int = 10) -> Plan {
  green = cycle / 2 - 5
  Plan { cycle, junctions: offsets.map(offset => junction(offset, [green, green], min_green)) }
}

// A plan for one junction, from each phase's green, minimum and clearance.
pub fn plan_of(times: [(Int, Int, Int)]) -> Plan {
  phases = times.map(((green, min_green, clearance)) => Phase { green, min_green, clearance })
  signal = Junction { offset: 0, phases }
  Plan { cycle: length_of(signal), junctions: [signal] }
}

// Its minimums and clearances need 40 seconds.
pub fn one_junction(cycle: Int) -> Plan { even_plan([0], cycle, min_green: 15) }

pub fn two_junctions() -> Plan {
  Plan { cycle: 90, junctions: [junction(0, [40, 40]), junction(20, [35, 30, 10])] }
}

pub fn length_of(signal: Junction) -> Int {
  signal.phases.sum(phase => phase.green + phase.clearance)
}

// The first junction's greens.
pub fn greens_of(plan: Plan) -> List<Int> { plan.junctions[0].phases.map(phase => phase.green) }

pub fn reds_of(plan: Plan) -> List<Int> {
  phases = plan.junctions.flat_map(signal => signal.phases)
  phases.map(phase => plan.cycle - phase.green - phase.clearance)
}

pub const main_road = Approach { road: :main, vehicles_per_hour: 1500 }

pub fn side_road(limit: Int) -> Approach { Approach { road: :side(limit), vehicles_per_hour: 300 } }

// A main and a side approach for each junction, as FakeRoad reports them.
pub fn approaches_of(plan: Plan, side_limit: Int) -> List<Approach> {
  plan.junctions.flat_map(_ => [
    Approach { road: :main, vehicles_per_hour: 1200 },
    Approach { road: :side(side_limit), vehicles_per_hour: 800 },
  ])
}

// A road whose best plan is known. An approach's delay is its red time squared over twice the
// cycle, so the best greens for `approaches_of` are 50 and 30. The main road is also delayed unless
// each offset is `best_lag` after the one before.
pub data FakeRoad {
  best_lag: Int = 30,
  // The most that a seed's traffic adds to every delay, whatever the plan.
  seed_noise: F64 = 200.0,
  // The most that chance adds to each delay in each run.
  run_noise: F64 = 1.0,
  // What the main road's delays are multiplied by.
  congestion: F64 = 1.0,
  runs: Int = 0,
}

pub FakeRoad is Simulator {
  pub fn run(edit self, plan: Plan, seed: Int) -> Reply {
    @runs += 1
    var traffic = random.new(seed), chance = random.stream(seed, @runs), delays = List<F64>()
    shared_delay = @seed_noise * traffic.float()
    for at, signal in plan.junctions {
      lag = if at == 0 { @best_lag } else { signal.offset - plan.junctions[at - 1].offset }
      mistiming = 8.0 * (1.0 - (tau * F64(lag - @best_lag) / F64(plan.cycle)).cos())
      main_delay = @congestion * (red_delay(signal.phases[0], plan.cycle) + mistiming)
      side_delay = red_delay(signal.phases[signal.phases.size - 1], plan.cycle)
      for delay in [main_delay, side_delay] {
        delays.push(delay + shared_delay + @run_noise * chance.float())
      }
    }

    :delays(delays)
  }
}

fn red_delay(phase: Phase, cycle: Int) -> F64 { F64(cycle - phase.green).powi(2) / F64(2 * cycle) }
