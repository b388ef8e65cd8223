// Simulators that the tests of several rules share.

import random
import ../src/plan { Plan }
import ../src/samples { greens_of }
import ../src/trial { Reply, Simulator }

// Reports delays that have nothing to do with the plan, from zero up to `longest`.
pub data Static { rng: random.Rng, longest: F64 }

pub Static is Simulator {
  pub fn run(edit self, plan: Plan, _seed: Int) -> Reply {
    :delays(List.filled_by(2 * plan.junctions.size, _ => @longest * @rng.float()))
  }
}

// A road with no noise, whose delays follow from the plan alone.
pub data Formula { delays: fn(Plan) -> List<F64> }

pub Formula is Simulator {
  pub fn run(self, plan: Plan, _seed: Int) -> Reply { :delays(@delays(plan)) }
}

pub fn share_of_cycle(plan: Plan, share: F64) -> List<F64> { [share * F64(plan.cycle)] }
pub fn falling_with_cycle(plan: Plan) -> List<F64> { [3000.0 / F64(plan.cycle)] }
pub fn rest_of_cycle(plan: Plan) -> List<F64> { [F64(plan.cycle - greens_of(plan)[0])] }

// A road that waits for the cycle less the greens of its `phases`. Its delay is `share` times that
// wait, plus `extra`.
pub data Waiter { phases: List<Int>, junction: Int = 0, share: F64 = 1.0, extra: F64 = 0.0 }

pub fn Waiter.delay(self, plan: Plan) -> F64 {
  green = @phases.sum(at => plan.junctions[@junction].phases[at].green)
  @share * F64(plan.cycle - green) + @extra
}

pub data Waits { roads: List<Waiter> }

pub Waits is Simulator {
  pub fn run(self, plan: Plan, _seed: Int) -> Reply {
    :delays(@roads.map(road => road.delay(plan)))
  }
}

// Each junction's first phase serves a main road, and each of the others serves a side road.
pub fn road_per_phase(
  junction_count: Size,
  phase_count: Size,
  main_share: F64,
  extra: F64,
) -> Waits {
  var roads = List<Waiter>()
  for at in 0..junction_count {
    roads.push(Waiter { junction: at, phases: [0], share: main_share })
    for phase in 1..phase_count { roads.push(Waiter { junction: at, phases: [phase], extra }) }
  }

  Waits { roads }
}

// For junctions of two phases, where the side road's delay is the first green plus `extra`. Its
// wait also has two clearances of 5 seconds, which are taken off.
pub fn two_phase_waits(extra: F64, junction_count: Size = 1, main_share: F64 = 1.0) -> Waits {
  road_per_phase(junction_count, 2, main_share, extra - 10.0)
}
