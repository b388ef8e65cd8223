import ./samples { two_junctions }

// The plan has a cycle of 90, and its longest red is 75.
test "a cycle is scaled down by its longest red, if that's over the cap" {
  (max_red, cycle) = each((0, 90), (75, 90), (74, 80), (50, 60), (49, 50), (41, 50))
  expect cycle_scaled_to_cap(two_junctions(), [50, 60, 80, 100], max_red) == cycle
}

// The plan has a junction of three phases, which a cap of 60 leaves no choice at a cycle of 90.
test "a cycle is shortened until the cap leaves the greens free to move" {
  (max_red, cycle) = each((0, 90), (65, 90), (64, 80), (60, 80), (57, 60), (30, 50))
  expect cycle_with_free_green(90, two_junctions(), [50, 60, 80, 100], max_red) == cycle
}

test "the start is the nearest cycle to ours, or the shorter of two, unless the cap is tight" {
  (max_red, cycle) = each((0, 80), (75, 80), (64, 60), (50, 60), (41, 50))
  expect start_cycle(two_junctions(), [50, 60, 80, 100], max_red) == cycle
}
