// Plans that several modules' tests share.

import ./plan { Junction, Phase, Plan }

// Each phase has a minimum of 10 seconds and a clearance of 5.
pub fn junction(offset: Int, greens: [Int]) -> Junction {
  Junction { offset, phases: greens.map(green => Phase { green, min_green: 10, clearance: 5 }) }
}

pub fn two_junctions() -> Plan {
  Plan { cycle: 90, junctions: [junction(0, [40, 40]), junction(20, [35, 30, 10])] }
}
