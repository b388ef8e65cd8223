import ./samples { two_junctions }

// The plan has a cycle of 90, and its second junction needs 45 seconds.
fn allowed(min_cycle: Int, max_cycle: Int, step: Int) -> List<Int> {
  allowed_cycles(CycleRange { min_cycle, max_cycle, step }, two_junctions())
}

test "with no range, only the existing cycle is allowed" { expect allowed(0, 0, 0) == [90] }

test "a range includes both of its ends, and a step of 0 means 1" {
  expect allowed(60, 63, each(0, 1)) == [60, 61, 62, 63]
  expect allowed(600, 600, 600) == [600]
}

test "a step's multiples are counted from 0, and not from min_cycle" {
  expect allowed(60, 180, 25) == [75, 100, 125, 150, 175]
}

test "cycles that are too short for any one junction are left out" {
  expect allowed(1, 47, 0) == [45, 46, 47]
  expect allowed(1, 44, 0) fails :none_allowed(45)
  expect allowed(1, 49, 10) fails :none_allowed(45)
}

test "the nearest cycle can be at either end" {
  expect [1.0, 87.0, 88.0, 900.0].map(seconds => nearest([75, 100], seconds)) == [75, 75, 100, 100]
}
