// The timings that the search would like to try, and their repair into a legal plan.

must not panic

import ./plan {
  Junction, Phase, Plan, has_time_for, is_legal, is_legal_junction, is_safe_junction,
  is_safe_retiming,
}
import ./red_cap {
  RedCap, are_reds_capped, least_green, least_time, meets_cap, phases_fit, spare_time, suits_cap,
}
import ./scaling { Scaling }

// A junction's times in seconds, which needn't be whole or legal. The offset isn't wrapped into the
// cycle until it's repaired, so that offsets on either side of the cycle's end can be averaged.
pub data Timing { offset: F64, greens: List<F64> }

// Says that a proposal has a timing for each junction, and a green for each phase.
pub spec fn fits(proposal: [Timing], plan: Plan) -> Bool {
  proposal.size == plan.junctions.size
    and every at, timing in proposal { timing.greens.size == plan.junctions[at].phases.size }
}

pub fn timings_of(plan: Plan) -> List<Timing> {
  claim fits(result, plan)

  plan.junctions.map(junction => Timing {
    offset: F64(junction.offset),
    greens: junction.phases.map(phase => F64(phase.green)),
  })
}

// Carries a proposal from one plan's cycle to another's. Each green, and each offset's lag behind
// the first, keeps its share, and the greens are then balanced to fill the cycle.
pub fn rescaled(
  proposal: [Timing],
  from: Plan,
  to: Plan,
  max_red: RedCap,
  scaling: Scaling = :cycle,
) -> List<Timing> {
  proved require is_legal(from) and is_legal(to) and fits(proposal, from) and fits(proposal, to)
  claim fits(result, to)

  // With a cap, the greens are balanced even at the same cycle, since they may be over it.
  if from.cycle == to.cycle and max_red == 0 { return proposal }

  ratio = F64(to.cycle) / F64(from.cycle)
  List.filled_by(proposal.size, at => {
    lag = proposal[at].offset - F64(from.junctions[0].offset)
    greens = scaling.carried(proposal[at].greens, at, from, to, max_red)
    Timing {
      offset: F64(to.junctions[0].offset) + lag * ratio,
      greens: balanced_greens(greens, to.junctions[at].phases, to.cycle, max_red),
    }
  })
}

// Returns the plan that `proposal`, which is timed for `frame`, becomes at another cycle.
pub fn plan_at(
  cycle: Int,
  proposal: [Timing],
  frame: Plan,
  existing: Plan,
  max_red: RedCap,
  scaling: Scaling = :cycle,
) -> Plan {
  proved require is_legal(existing) and is_safe_retiming(frame, existing) and fits(proposal, frame)
  proved require cycle >= 1 and has_time_for(cycle, existing)
  proved require suits_cap(cycle, existing, max_red)
  claim result.cycle == cycle and is_safe_retiming(result, existing)
  claim meets_cap(result, max_red)

  other = existing.with_cycle(cycle)
  repair(rescaled(proposal, frame, other, max_red, scaling), other, max_red)
}

// Returns a legal plan that's close to the proposal, with the cycle, minimums and clearances of
// `frame`, and no red over the cap.
pub fn repair(proposal: [Timing], frame: Plan, max_red: RedCap) -> Plan {
  proved require is_legal(frame) and fits(proposal, frame)
  proved require suits_cap(frame.cycle, frame, max_red)
  claim result.cycle == frame.cycle and is_safe_retiming(result, frame)
  claim meets_cap(result, max_red)

  var junctions = List.filled_by(proposal.size, at => {
    repair_junction(proposal[at], frame.junctions[at], frame.cycle, max_red)
  })

  // The first offset is the reference for the rest, and a float may not have held it exactly.
  junctions[0].offset = frame.junctions[0].offset
  Plan { cycle: frame.cycle, junctions }
}

fn repair_junction(timing: Timing, frame: Junction, cycle: Int, max_red: RedCap) -> Junction {
  proved require is_legal_junction(frame, cycle) and timing.greens.size == frame.phases.size
  proved require phases_fit(frame.phases, cycle, max_red)
  claim is_safe_junction(result, frame, cycle)
  claim are_reds_capped(result.phases, cycle, max_red)

  // An offset is circular, so one that rounds to the cycle's end is zero.
  offset = timing.offset.round().floor_mod(F64(cycle)).to_int_clamped(0, cycle - 1)
  greens = balanced_greens(timing.greens, frame.phases, cycle, max_red)
  Junction { offset, phases: whole_phases(greens, frame.phases, cycle, max_red) }
}

// Returns the nearest greens that meet their minimums and the cap, and fill the cycle. They all
// move by the same amount, apart from those that stop at their least.
pub fn balanced_greens(greens: [F64], phases: [Phase], cycle: Int, max_red: RedCap) -> List<F64> {
  proved require greens.size == phases.size
  proved require every phase in phases { 0 <= phase.clearance <= cycle }
  claim result.size == phases.size

  var spare = 0.0
  for phase in phases {
    spare += F64(phase.green) - F64(least_green(phase, cycle, max_red))
  }

  // The cut is the least that lets every set of phases fit in the spare time, and the sets that
  // decide it are those that ask for the most.
  extras =
    List.filled_by(phases.size, at => greens[at] - F64(least_green(phases[at], cycle, max_red)))

  var cut = -F64.infinity(), asked = 0.0
  for rank, extra in extras.sorted_by(each => -each) {
    asked += extra
    cut = max(cut, (asked - spare) / F64(rank + 1))
  }

  List.filled_by(phases.size, at => {
    max(greens[at] - cut, F64(least_green(phases[at], cycle, max_red)))
  })
}

// Rounds the moments when phases change, and not their lengths, so that the errors don't add up.
fn whole_phases(greens: [F64], frame: [Phase], cycle: Int, max_red: RedCap) -> List<Phase> {
  proved require greens.size == frame.size and frame.size > 0
  proved require frame.sum(phase => phase.green + phase.clearance) == cycle
  proved require phases_fit(frame, cycle, max_red)
  proved require every phase in frame {
    1 <= phase.min_green <= phase.green and phase.clearance >= 0
  }

  claim result.size == frame.size
  claim result.sum(phase => phase.green + phase.clearance) == cycle
  claim are_reds_capped(result, cycle, max_red)
  claim every at, phase in result {
    phase.green >= phase.min_green
      and phase.min_green == frame[at].min_green
      and phase.clearance == frame[at].clearance
  }

  spare = Int(spare_time(frame, cycle, max_red))
  var phases = List<Phase>(), wanted = 0.0, given = 0
  for at, phase in frame {
    invariant phases.sum(each => each.green + each.clearance)
      == frame[..at].sum(each => least_time(each, cycle, max_red)) + given
    invariant 0 <= given <= spare and if at == frame.size { given == spare }

    least = least_green(phase, cycle, max_red)
    wanted += greens[at] - F64(least)
    due = if at == frame.size - 1 { spare } else { wanted.round().to_int_clamped(given, spare) }
    phases.push(Phase { ..phase, green: least + (due - given) })
    given = due
  }

  phases
}
