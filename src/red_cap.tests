import ./samples { even_plan, junction, two_junctions }

test "the least green leaves a red that equals the cap, unless the minimum is longer" {
  phase = Phase { green: 40, min_green: 15, clearance: 5 }
  expect least_green(phase, 90, 50) == 35
  expect least_green(phase, 90, 69) == 16
  expect least_green(phase, 90, each(0, 70, 71, 600)) == 15
}

test "two phases can meet a cap of half the cycle, and no less" {
  expect can_meet_cap(even_plan([0]), 90, 45)
  expect not can_meet_cap(even_plan([0]), 90, 44)
  expect not can_meet_cap(even_plan([0]), 91, 45)
}

test "every junction has to meet the cap" {
  expect can_meet_cap(two_junctions(), 90, 60)
  expect not can_meet_cap(two_junctions(), 90, 59)
}

test "one phase's long minimum keeps another red, however short the cycle is" {
  var existing = even_plan([0])
  existing.junctions[0].phases[0].min_green = 40
  expect can_meet_cap(existing, 60, 45)
  expect not can_meet_cap(existing, 60, 44)
}

test "a junction's only phase is never red" {
  expect can_meet_cap(Plan { cycle: 90, junctions: [junction(0, [85])] }, 600, 1)
}
