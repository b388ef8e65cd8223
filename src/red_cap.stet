// The cap on how long a phase stays red. At any one cycle, it sets a least green for each phase.

must not panic

import ./plan { Phase, Plan, has_time_for, is_legal }

pub const longest_cap = 600

// In whole seconds, where 0 means no cap.
pub type RedCap = Int where 0 <= it <= longest_cap

// Returns the shortest green that meets both the phase's minimum and the cap.
pub fn least_green(phase: Phase, cycle: Int, max_red: RedCap) -> Int {
  proved require 0 <= phase.clearance <= cycle

  if max_red == 0 { return phase.min_green }
  max(phase.min_green, cycle - phase.clearance - max_red)
}

// Returns whether the cycle has time for every junction's least greens and clearances.
pub fn can_meet_cap(existing: Plan, cycle: Int, max_red: RedCap) -> Bool {
  proved require is_legal(existing) and has_time_for(cycle, existing)

  max_red == 0 or existing.junctions.all(junction => {
    junction.phases.sum(phase => i128(least_green(phase, cycle, max_red)) + phase.clearance)
      <= cycle
  })
}
