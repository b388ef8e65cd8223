// Which cycles the search may use.

must not panic

import ./plan { Plan, has_time_for, is_legal }

// The caller's options for the cycle, in whole seconds. If they're all 0, it stays as it is.
pub data CycleRange { min_cycle: Int, max_cycle: Int, step: Int }

const longest_cycle = 600

// Why a range can't be used.
pub type CycleProblem =
  | bad_min_cycle
  | bad_max_cycle
  | min_above_max
  | bad_cycle_step
  // The number is the shortest cycle that the minimums and clearances fit into.
  | none_allowed(Int)

CycleProblem is Shown {
  fn text(self) -> Text {
    match self {
      :bad_min_cycle => "min_cycle has to be from 1 to {longest_cycle}"
      :bad_max_cycle => "max_cycle has to be from 1 to {longest_cycle}"
      :min_above_max => "min_cycle is greater than max_cycle"
      :bad_cycle_step => "cycle_step has to be from 0 to {longest_cycle}"
      :none_allowed(shortest) =>
        "no cycle from min_cycle to max_cycle is a multiple of cycle_step and at least {shortest} "
          + "seconds, which the minimums and clearances need"
    }
  }
}

spec fn is_fixed(range: CycleRange) -> Bool {
  range.min_cycle == 0 and range.max_cycle == 0 and range.step == 0
}

pub spec fn is_allowed(cycle: Int, range: CycleRange, existing: Plan) -> Bool {
  if is_fixed(range) { return cycle == existing.cycle }
  range.min_cycle <= cycle <= range.max_cycle
    and (range.step == 0 or cycle % range.step == 0)
    and has_time_for(cycle, existing)
}

// The limits are written out, so that a slip in the code's constant breaks a proof.
pub spec fn is_usable(range: CycleRange, existing: Plan) -> Bool {
  if is_fixed(range) { return true }
  1 <= range.min_cycle <= range.max_cycle <= 600
    and 0 <= range.step <= 600
    and any cycle in range.min_cycle..=range.max_cycle { is_allowed(cycle, range, existing) }
}

// Returns the allowed cycles, from the shortest to the longest.
pub fn allowed_cycles(range: CycleRange, existing: Plan) -> List<Int> fails CycleProblem {
  proved require is_legal(existing)
  claim succeeds == is_usable(range, existing)
  claim if fails :none_allowed(shortest) {
    has_time_for(shortest, existing) and not has_time_for(shortest - 1, existing)
  }

  claim if succeeds {
    result.size > 0 and every cycle in result {
      is_allowed(cycle, range, existing) and cycle >= 1 and has_time_for(cycle, existing)
    }
  }

  claim if succeeds {
    every cycle: Int {
      if is_allowed(cycle, range, existing) { result.has(cycle) }
    }
  }

  CycleRange { min_cycle, max_cycle, step } = range
  if min_cycle == 0 and max_cycle == 0 and step == 0 { return [existing.cycle] }
  if not 1 <= min_cycle <= longest_cycle { fail :bad_min_cycle }
  if not 1 <= max_cycle <= longest_cycle { fail :bad_max_cycle }
  if min_cycle > max_cycle { fail :min_above_max }
  if not 0 <= step <= longest_cycle { fail :bad_cycle_step }

  shortest = existing.shortest_cycle()
  var cycles = List<Int>()
  for cycle in min_cycle..max_cycle + 1 {
    if cycle >= shortest and cycle % max(step, 1) == 0 { cycles.push(cycle) }
  }

  if cycles.is_empty() { fail :none_allowed(shortest) }
  cycles
}

// A tie goes to the earlier cycle.
pub fn nearest(cycles: [Int], seconds: F64) -> Int {
  proved require cycles.size > 0
  claim cycles.has(result)

  cycles.min_by(cycle => (F64(cycle) - seconds).abs()) else panic("there's no cycle")
}
