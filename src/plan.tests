import ./samples { junction, two_junctions }

fn with_second(second: Junction) -> Plan {
  Plan { cycle: 90, junctions: [junction(0, [40, 40]), second] }
}

test "a legal plan passes, even with a green at its minimum" { two_junctions().check() }

test "a plan needs a junction" {
  expect Plan { cycle: 90, junctions: [] }.check() fails :no_junctions
}

test "an offset runs from zero to a second short of the cycle" {
  with_second(junction(each(0, 89), [40, 40])).check()
  expect with_second(junction(each(-1, 90), [40, 40])).check() fails :offset_outside_cycle(1)
}

test "phases can't miss the cycle by a second, or be left out" {
  expect with_second(junction(0, [40, each(39, 41)])).check() fails :phases_miss_cycle(1)
  expect with_second(junction(0, [])).check() fails :phases_miss_cycle(1)
}

test "huge greens don't wrap around to the cycle" {
  huge = Int.max_value()
  expect with_second(junction(0, [huge, huge, 77])).check() fails :phases_miss_cycle(1)
}

test "a green can't be under its minimum" {
  expect with_second(junction(0, [71, 9])).check() fails :green_below_minimum(1)
}

test "a minimum has to be given, and a clearance can't be negative" {
  forgotten = Junction { offset: 0, phases: [Phase { green: 85, min_green: 0, clearance: 5 }] }
  expect with_second(forgotten).check() fails :missing_minimum(1)

  negative = Junction { offset: 0, phases: [Phase { green: 91, min_green: 10, clearance: -1 }] }
  expect with_second(negative).check() fails :negative_clearance(1)
}
