// The cap on how long a phase stays red. At any one cycle, it sets a least green for each phase.

must not panic

import ./plan { Phase, Plan, has_time_for, is_legal, is_safe_retiming }

pub const longest_cap = 600

// In whole seconds, where 0 means no cap.
pub type RedCap = Int where 0 <= it <= longest_cap

pub spec fn are_reds_capped(phases: [Phase], cycle: Int, max_red: Int) -> Bool {
  max_red == 0 or every phase in phases { cycle - phase.green - phase.clearance <= max_red }
}

pub spec fn meets_cap(plan: Plan, max_red: Int) -> Bool {
  every junction in plan.junctions { are_reds_capped(junction.phases, plan.cycle, max_red) }
}

// How much of the cycle a phase needs for its green and its clearance.
pub spec fn least_time(phase: Phase, cycle: Int, max_red: Int) -> Int {
  needed = phase.min_green + phase.clearance
  if max_red == 0 { needed } else { max(needed, cycle - max_red) }
}

pub spec fn phases_fit(phases: [Phase], cycle: Int, max_red: Int) -> Bool {
  phases.sum(phase => least_time(phase, cycle, max_red)) <= cycle
}

// Says that every junction can meet its minimums, its clearances and the cap at this cycle.
pub spec fn suits_cap(cycle: Int, plan: Plan, max_red: Int) -> Bool {
  every junction in plan.junctions { phases_fit(junction.phases, cycle, max_red) }
}

// A cycle is only ever left out if no safe plan with that cycle meets the cap.
pub proof fn no_plan_is_ruled_out(plan: Plan, existing: Plan, max_red: Int) {
  require is_safe_retiming(plan, existing), meets_cap(plan, max_red)
  claim suits_cap(plan.cycle, existing, max_red)
}

// Whether a cycle suits the cap doesn't depend on the greens.
pub proof fn retiming_suits_cap(plan: Plan, existing: Plan, max_red: Int) {
  require is_safe_retiming(plan, existing), suits_cap(plan.cycle, existing, max_red)
  claim suits_cap(plan.cycle, plan, max_red)
}

// Returns the shortest green that meets both the phase's minimum and the cap.
pub fn least_green(phase: Phase, cycle: Int, max_red: RedCap) -> Int {
  proved require 0 <= phase.clearance <= cycle
  claim result + phase.clearance == least_time(phase, cycle, max_red)

  if max_red == 0 { return phase.min_green }
  max(phase.min_green, cycle - phase.clearance - max_red)
}

// Returns what's left of the cycle after the least greens and the clearances, which may be
// negative.
pub fn spare_time(phases: [Phase], cycle: Int, max_red: RedCap) -> i128 {
  proved require every phase in phases { 0 <= phase.clearance <= cycle }
  claim result == cycle - phases.sum(phase => least_time(phase, cycle, max_red))

  var spare = i128(cycle)
  for phase in phases {
    spare -= i128(least_green(phase, cycle, max_red)) + phase.clearance
  }

  spare
}

// Returns whether the cycle has time for every junction's least greens and clearances.
pub fn can_meet_cap(existing: Plan, cycle: Int, max_red: RedCap) -> Bool {
  proved require is_legal(existing) and has_time_for(cycle, existing)
  claim result == suits_cap(cycle, existing, max_red)

  if max_red == 0 { return true }
  existing.junctions.all(junction => spare_time(junction.phases, cycle, max_red) >= 0)
}
