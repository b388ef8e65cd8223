import ./samples { even_plan, junction, two_junctions }

test "the least green leaves a red that equals the cap, unless the minimum is longer" {
  phase = Phase { green: 40, min_green: 15, clearance: 5 }
  expect least_green(phase, 90, 50) == 35
  expect least_green(phase, 90, 69) == 16
  expect least_green(phase, 90, each(0, 70, 71, 600)) == 15
}

test "two phases can meet a cap of half the cycle, and no less" {
  expect can_meet_cap(even_plan([0]), 90, 45)
  expect not can_meet_cap(even_plan([0]), 90, 44)
  expect not can_meet_cap(even_plan([0]), 91, 45)
}

test "every junction has to meet the cap" {
  expect can_meet_cap(two_junctions(), 90, 60)
  expect not can_meet_cap(two_junctions(), 90, 59)
}

test "one phase's long minimum keeps another red, however short the cycle is" {
  var existing = even_plan([0])
  existing.junctions[0].phases[0].min_green = 40
  expect can_meet_cap(existing, 60, 45)
  expect not can_meet_cap(existing, 60, 44)
}

test "a junction's only phase is never red" {
  expect can_meet_cap(Plan { cycle: 90, junctions: [junction(0, [85])] }, 600, 1)
}

// The plan has a cycle of 90, and its longest red is 75.
test "a cycle is scaled down by its longest red, if that's over the cap" {
  (max_red, cycle) = each((0, 90), (75, 90), (74, 80), (50, 60), (49, 50), (41, 50))
  expect cycle_scaled_to_cap(two_junctions(), [50, 60, 80, 100], max_red) == cycle
}

// The plan has a junction of three phases, which a cap of 60 leaves no choice at a cycle of 90.
test "a cycle is shortened until the cap leaves the greens room to move" {
  (max_red, cycle) = each((0, 90), (65, 90), (64, 80), (60, 80), (57, 60), (30, 50))
  expect cycle_with_room(90, two_junctions(), [50, 60, 80, 100], max_red) == cycle
}
