// Guesses which cycle the search should start at. A poor guess can cost a gain, but can't break the
// cap.

must not panic

import ./cycles { nearest }
import ./plan { Plan, is_legal }
import ./red_cap { RedCap }

// The search starts where the cap leaves at least this share of the cycle free to move.
const free_share = 0.15

// Returns the nearest of the sorted `cycles` to the existing one, unless the cap calls for a
// shorter one. At too long a cycle, the cap evens out the greens. The search would stall there,
// since it couldn't move them to learn which road is short of green.
pub fn start_cycle(existing: Plan, cycles: [Int], max_red: RedCap) -> Int {
  proved require is_legal(existing) and cycles.size > 0
  claim cycles.has(result)

  scaled = cycle_scaled_to_cap(existing, cycles, max_red)
  nearest(cycles, F64(cycle_with_free_green(scaled, existing, cycles, max_red)))
}

// Returns the plan's own cycle if it meets the cap. Otherwise it returns the longest of the sorted
// `cycles` at which its reds would, if they were scaled with the cycle, or else the shortest.
fn cycle_scaled_to_cap(plan: Plan, cycles: [Int], max_red: RedCap) -> Int {
  proved require is_legal(plan) and cycles.size > 0

  var longest_red = 0
  for junction in plan.junctions {
    for phase in junction.phases {
      longest_red = max(longest_red, plan.cycle - phase.green - phase.clearance)
    }
  }

  if max_red == 0 or longest_red <= max_red { return plan.cycle }
  scaled = i128(plan.cycle) * max_red / longest_red
  cycles.last_where(cycle => cycle <= scaled) else cycles[0]
}

// Returns `wanted`, unless the cap leaves some junction too little free green there. Then it
// returns the longest of the sorted `cycles` that has enough, or else the shortest.
fn cycle_with_free_green(wanted: Int, plan: Plan, cycles: [Int], max_red: RedCap) -> Int {
  proved require cycles.size > 0

  // Each phase takes the cycle less the cap, so the junction with the most has the least left.
  var phase_count = 0
  for junction in plan.junctions { phase_count = max(phase_count, junction.phases.size) }
  longest = F64(phase_count) * F64(max_red) / (F64(phase_count - 1) + free_share)

  if max_red == 0 or phase_count == 1 or F64(wanted) <= longest { return wanted }
  cycles.last_where(cycle => F64(cycle) <= longest) else cycles[0]
}
