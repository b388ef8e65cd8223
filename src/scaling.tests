import ./samples { even_plan }

// At this plan's cycle, a cap of 74 asks for a second more than the minimums, and 75 doesn't.
fn learned(take scaling: Scaling, gain: F64, max_red: RedCap) -> (Scaling, Bool) {
  moves_cycle = scaling.learn(gain, even_plan([0]), max_red)
  (scaling, moves_cycle)
}

test "a shorter cycle that loses gets a second chance, but only under a tight cap" {
  expect learned(:cycle, 1.0, 74) == (:spare_time, true)
  expect learned(:cycle, 1.0, each(0, 75)) == (:cycle, true)
  expect learned(:cycle, each(0.0, -1.0), 74) == (:cycle, true)
}

test "a second chance is kept until it loses, which doesn't move the cycle" {
  expect learned(:spare_time, each(0.0, -1.0), 74) == (:spare_time, true)
  expect learned(:spare_time, 1.0, 74) == (:cycle, false)
}
