// A timing plan for the signals along one road, and what makes it legal. Times are whole seconds.

pub data Phase {
  green: Int,
  // The pedestrian minimum. For a phase that has no crossing, it's the shortest green that's safe.
  min_green: Int,
  // The amber and all-red time that follows the green.
  clearance: Int,
}

pub data Junction {
  // When the first phase turns green, counted from the start of the common cycle.
  offset: Int,
  phases: List<Phase>,
}

pub data Plan {
  cycle: Int,
  // In the order that they're met along the road.
  junctions: List<Junction>,
}

// Why a plan isn't legal. A case's number is the junction's index.
pub type PlanProblem =
  | no_junctions
  | offset_outside_cycle(Int)
  | missing_minimum(Int)
  | green_below_minimum(Int)
  | negative_clearance(Int)
  | phases_miss_cycle(Int)

PlanProblem is Shown {
  fn text(self) -> Text {
    match self {
      :no_junctions => "the plan has no junctions"
      :offset_outside_cycle(at) => "junctions[{at}] has an offset that's outside the cycle"
      :missing_minimum(at) => "junctions[{at}] has a minimum green of less than a second"
      :green_below_minimum(at) => "junctions[{at}] has a green that's shorter than its minimum"
      :negative_clearance(at) => "junctions[{at}] has a negative clearance time"
      :phases_miss_cycle(at) => "the phases of junctions[{at}] don't add up to the cycle"
    }
  }
}

pub spec fn is_legal_junction(junction: Junction, cycle: Int) -> Bool {
  0 <= junction.offset < cycle
    and junction.phases.sum(phase => phase.green + phase.clearance) == cycle
    and every phase in junction.phases {
      1 <= phase.min_green <= phase.green and phase.clearance >= 0
    }
}

pub spec fn is_legal(plan: Plan) -> Bool {
  plan.junctions.size > 0
    and every junction in plan.junctions { is_legal_junction(junction, plan.cycle) }
}

// Fails unless the plan is legal.
pub fn Plan.check(self) fails PlanProblem {
  claim succeeds == is_legal(self)

  if @junctions.is_empty() { fail :no_junctions }
  for at, junction in @junctions { check_junction(junction, @cycle, at) }
}

fn check_junction(junction: Junction, cycle: Int, at: Int) fails PlanProblem {
  claim succeeds == is_legal_junction(junction, cycle)

  if not 0 <= junction.offset < cycle { fail :offset_outside_cycle(at) }

  var total: i128 = 0
  for phase in junction.phases {
    // C leaves a forgotten field at zero, and tuning could then take a phase's whole green away.
    if phase.min_green < 1 { fail :missing_minimum(at) }
    if phase.green < phase.min_green { fail :green_below_minimum(at) }
    if phase.clearance < 0 { fail :negative_clearance(at) }
    total += i128(phase.green) + phase.clearance
  }

  if total != cycle { fail :phases_miss_cycle(at) }
}

// Says that `junction` is legal, and has the phases, minimums and clearances of `existing`.
pub spec fn is_safe_junction(junction: Junction, existing: Junction, cycle: Int) -> Bool {
  is_legal_junction(junction, cycle)
    and junction.phases.size == existing.phases.size
    and every at, phase in junction.phases {
      phase.min_green == existing.phases[at].min_green
        and phase.clearance == existing.phases[at].clearance
    }
}

// Says that `plan` is legal at its own cycle, and differs from `existing` only in that cycle, its
// greens, and its offsets after the first. The first is only wrapped into the cycle.
pub spec fn is_safe_retiming(plan: Plan, existing: Plan) -> Bool {
  plan.junctions.size == existing.junctions.size and every at, junction in plan.junctions {
    is_safe_junction(junction, existing.junctions[at], plan.cycle)
      and if at == 0 { junction.offset == existing.junctions[0].offset % plan.cycle }
  }
}

// Says that the cycle is long enough for every junction's minimums and clearances.
pub spec fn has_time_for(cycle: Int, plan: Plan) -> Bool {
  every junction in plan.junctions {
    junction.phases.sum(phase => phase.min_green + phase.clearance) <= cycle
  }
}

pub fn Plan.shortest_cycle(self) -> Int {
  proved require is_legal(self)
  claim has_time_for(result, self) and not has_time_for(result - 1, self)

  var shortest = 0
  for junction in @junctions { shortest = max(shortest, needed_time(junction, @cycle)) }
  shortest
}

// Returns a legal plan with this one's rules and first offset, at any cycle that has time for them.
// It's a frame for repairing proposals, and its greens aren't meant to be good ones.
pub fn Plan.with_cycle(self, cycle: Int) -> Plan {
  proved require is_legal(self) and cycle >= 1 and has_time_for(cycle, self)
  claim result.cycle == cycle and is_safe_retiming(result, self)

  if cycle == @cycle { return self }
  Plan {
    cycle,
    junctions: @junctions.map(junction => junction_with_cycle(junction, @cycle, cycle)),
  }
}

fn junction_with_cycle(junction: Junction, own_cycle: Int, cycle: Int) -> Junction {
  proved require is_legal_junction(junction, own_cycle)
  proved require junction.phases.sum(phase => phase.min_green + phase.clearance) <= cycle
  claim is_safe_junction(result, junction, cycle) and result.offset == junction.offset % cycle

  var phases = junction.phases.map(phase => Phase { ..phase, green: phase.min_green })
  phases[0].green += cycle - needed_time(junction, own_cycle)
  Junction { offset: junction.offset % cycle, phases }
}

// Returns the total of a junction's minimums and clearances.
fn needed_time(junction: Junction, cycle: Int) -> Int {
  proved require is_legal_junction(junction, cycle)
  claim result == junction.phases.sum(phase => phase.min_green + phase.clearance)
  claim 1 <= result <= cycle

  Int(junction.phases.sum(phase => i128(phase.min_green) + phase.clearance))
}
