const busy_road = Approach { road: :main, vehicles_per_hour: 900 }

test "some approach has to have traffic, but not every one" {
  empty_lane = Approach { road: :side(30), vehicles_per_hour: 0 }
  check_approaches([busy_road, empty_lane])
  expect check_approaches([empty_lane]) fails :no_traffic
  expect check_approaches([]) fails :no_traffic
}

test "impossible traffic and limits are refused" {
  traffic = Approach { road: :main, vehicles_per_hour: each(-1, 1_000_001) }
  expect check_approaches([busy_road, traffic]) fails :impossible_traffic(1)

  limit = Approach { road: :side(each(0, 1_000_001)), vehicles_per_hour: 100 }
  expect check_approaches([busy_road, limit]) fails :impossible_limit(1)
}

test "a refusal gives the range of traffic" {
  expect "{ApproachProblem.impossible_traffic(2)}"
    == "approaches[2] has to have from 0 to 1000000 vehicles an hour"
}
