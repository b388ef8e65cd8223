fn room_after(delays: [F64], averaged_rounds: Int = 50, confirmation_seeds: Int = 150) -> F64 {
  rule = RoomRule.new(averaged_rounds, confirmation_seeds)
  var recent = RecentDelays.new()
  for delay in delays { recent.add(delay, rule.remembered_rounds) }
  rule.room(recent.spread)
}

test "a steady delay gets half a second, however long it is" {
  expect room_after(List.filled(each(0, 1, 2, 200), each(0.0, 50.0, 1_000_000.0))) == 0.5
}

test "a varying delay gets three and a half standard errors more" {
  // Without the furthest delay, the standard deviation is 10, and so the standard error is 2.
  (rounds, seeds) = each((50, 50), (30, 150), (150, 30))
  expect (room_after([40.0, 50.0, 90.0, 60.0], rounds, seeds) - 7.5).abs() < 1e-9
}

test "one freak delay adds no room, but a second does" {
  var delays = List.filled(50, 50.0)
  at = each(0..50)
  freak = each(0.0, 1_000_000.0)
  delays[at] = freak
  expect room_after(delays) == 0.5

  delays[(at + 1) % 50] = freak
  expect room_after(delays) > 2.0
}

test "only as many rounds are remembered as the search averages, up to 50" {
  (rounds, remembered) = each((10, 10), (50, 50), (1000, 50))
  expect room_after(List.filled(2, 10.0) + List.filled(remembered - 2, 50.0), rounds) > 0.5
  expect room_after(List.filled(2, 10.0) + List.filled(remembered - 1, 50.0), rounds) == 0.5
}
