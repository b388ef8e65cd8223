import ./samples { junction, two_junctions }

// Repairs a proposal for a road's second junction, which has 75 seconds of green in a cycle of 90.
fn repaired(offset: F64, greens: [F64], max_red: RedCap = 0) -> Junction {
  existing = Plan { cycle: 90, junctions: List.filled(2, junction(0, [25, 25, 25])) }
  repair(List.filled(2, Timing { offset, greens }), existing, max_red).junctions[1]
}

fn repaired_greens(greens: [F64], max_red: RedCap = 0) -> List<Int> {
  repaired(0.0, greens, max_red).phases.map(phase => phase.green)
}

fn repaired_offset(offset: F64) -> Int { repaired(offset, [25.0, 25.0, 25.0]).offset }

test "a legal plan is left as it is" {
  expect repair(timings_of(two_junctions()), two_junctions(), 0) == two_junctions()
}

test "an offset goes round the cycle, in either direction" {
  expect repaired_offset(93.2) == 3
  expect repaired_offset(-2.0) == 88
  expect repaired_offset(-181.0) == 89
  expect repaired_offset(89.4) == 89
  expect repaired_offset(each(89.6, 90.0, -0.4)) == 0
}

test "every offset comes back to itself after any number of cycles" (laps: i32) {
  for offset in 0..90 {
    for fraction in [-0.49, 0.0, 0.49] {
      expect repaired_offset(F64(offset + 90 * Int(laps)) + fraction) == offset
    }
  }
}

test "the first offset stays as it was, whatever is proposed" (offset: F64) {
  existing = Plan { cycle: 90, junctions: [junction(17, [40, 40])] }
  expect repair([Timing { offset, greens: [40.0, 40.0] }], existing, 0) == existing
}

test "too much or too little green is shared equally" {
  expect repaired_greens([44.0, 24.0, 19.0]) == [40, 20, 15]
  expect repaired_greens([30.0, 10.0, 5.0]) == [40, 20, 15]
}

test "the other phases pay for one that's raised to its minimum" {
  expect repaired_greens([42.0, 31.0, 2.0]) == [38, 27, 10]
  expect repaired_greens([-50.0, 500.0, 11.0]) == [10, 55, 10]
}

test "the other phases pay for one that's raised to meet the cap" {
  expect repaired_greens([37.0, 28.0, 10.0], max_red: 71) == [35, 26, 14]
  expect repaired_greens([-50.0, 500.0, 11.0], max_red: 65) == [20, 35, 20]
  expect repaired_greens([-50.0, 500.0, 11.0], max_red: 60) == [25, 25, 25]
}

test "rounding neither adds nor loses a second" {
  expect repaired_greens([24.6, 24.6, 25.8]) == [25, 24, 26]
}

test "a junction with no spare time keeps its greens" {
  existing = Plan { cycle: 30, junctions: [junction(0, [10, 10])] }
  expect repair([Timing { offset: 0.0, greens: [19.0, 1.0] }], existing, 0) == existing
}

test "any numbers at all are repaired into a legal plan" (offset: F64, greens: [F64; 3]) {
  Plan { cycle: 90, junctions: [repaired(offset, greens)] }.check()
}

test "any numbers at all are repaired to meet any cap that can be met" (greens: [F64; 3]) {
  for max_red in 60..=76 {
    signal = repaired(0.0, greens, max_red)
    Plan { cycle: 90, junctions: [signal] }.check()
    expect signal.phases.all(phase => 90 - phase.green - 5 <= max_red and phase.min_green == 10)
  }
}

test "no second could be moved to bring the greens much nearer" (tenths: [i16; 3]) {
  wanted = tenths.map(each => F64(each) / 10.0)
  greens = repaired_greens(wanted)
  for giver in 0..3 {
    for taker in 0..3 {
      if greens[giver] == 10 { continue }
      expect (F64(greens[giver]) - wanted[giver]) - (F64(greens[taker]) - wanted[taker]) < 2.0
    }
  }
}

fn at_cycle(existing: Plan, cycle: Int, max_red: RedCap = 0, scaling: Scaling = :cycle) -> Plan {
  frame = existing.with_cycle(cycle)
  repair(rescaled(timings_of(existing), existing, frame, max_red, scaling), frame, max_red)
}

test "at another cycle, the greens are scaled, and the minimums and clearances aren't" {
  existing = Plan { cycle: 90, junctions: [junction(0, [50, 30]), junction(0, [35, 30, 10])] }
  expect at_cycle(existing, 90) == existing
  expect at_cycle(existing, 180).junctions == [junction(0, [105, 65]), junction(0, [75, 65, 25])]
  expect at_cycle(existing, 45).junctions == [junction(0, [23, 12]), junction(0, [10, 10, 10])]
}

test "a longer cycle doesn't stretch a red past the cap" {
  existing = Plan { cycle: 90, junctions: [junction(0, [55, 25])] }
  expect at_cycle(existing, 100, max_red: 60).junctions == [junction(0, [55, 35])]
}

test "a green that the cap holds back can keep its length at a shorter cycle" {
  existing = Plan { cycle: 120, junctions: [junction(0, [56, 54])] }
  expect at_cycle(existing, 100, 61, :cycle).junctions == [junction(0, [46, 44])]
  expect at_cycle(existing, 100, 61, :spare_time).junctions == [junction(0, [56, 34])]
}

test "with no spare time to share, the greens keep their shares of the cycle" {
  existing = Plan { cycle: 120, junctions: [junction(0, [55, 55])] }
  expect at_cycle(existing, 100, 60, :spare_time).junctions == [junction(0, [45, 45])]
}

test "a lag keeps its share of the cycle, wherever the first offset wraps to" {
  existing = Plan { cycle: 90, junctions: [80, 20, 71].map(offset => junction(offset, [40, 40])) }
  (cycle, offsets) = each((60, [20, 40, 14]), (120, [80, 0, 68]), (80, [0, 27, 72]))
  expect at_cycle(existing, cycle).junctions.map(signal => signal.offset) == offsets
}

test "a plan is legal at every cycle that has time for it" {
  for cycle in 45..=600 {
    for plan in [two_junctions().with_cycle(cycle), at_cycle(two_junctions(), cycle)] {
      plan.check()
      expect plan.cycle == cycle
    }
  }
}
