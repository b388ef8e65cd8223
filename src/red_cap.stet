// The cap on how long a phase stays red. At any one cycle, it sets a least green for each phase.

must not panic

import ./plan { Phase, Plan, has_time_for, is_legal }

pub const longest_cap = 600

// In whole seconds, where 0 means no cap.
pub type RedCap = Int where 0 <= it <= longest_cap

// Returns the shortest green that meets both the phase's minimum and the cap.
pub fn least_green(phase: Phase, cycle: Int, max_red: RedCap) -> Int {
  proved require 0 <= phase.clearance <= cycle

  if max_red == 0 { return phase.min_green }
  max(phase.min_green, cycle - phase.clearance - max_red)
}

// Returns whether the cycle has time for every junction's least greens and clearances.
pub fn can_meet_cap(existing: Plan, cycle: Int, max_red: RedCap) -> Bool {
  proved require is_legal(existing) and has_time_for(cycle, existing)

  max_red == 0 or existing.junctions.all(junction => {
    junction.phases.sum(phase => i128(least_green(phase, cycle, max_red)) + phase.clearance)
      <= cycle
  })
}

// Returns the plan's own cycle if it meets the cap. Otherwise it returns the longest of the sorted
// `cycles` at which its reds would, if they were scaled with the cycle, or else the shortest.
pub fn cycle_scaled_to_cap(plan: Plan, cycles: [Int], max_red: RedCap) -> Int {
  proved require is_legal(plan) and cycles.size > 0

  var longest_red = 0
  for junction in plan.junctions {
    for phase in junction.phases {
      longest_red = max(longest_red, plan.cycle - phase.green - phase.clearance)
    }
  }

  if max_red == 0 or longest_red <= max_red { return plan.cycle }
  scaled = i128(plan.cycle) * max_red / longest_red
  cycles.last_where(cycle => cycle <= scaled) else cycles[0]
}
