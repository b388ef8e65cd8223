// The side road's target starts at 49.5 seconds, and the penalty is a quarter.
fn scorer() -> Scorer {
  roads = [
    Approach { road: :main, vehicles_per_hour: 900 },
    Approach { road: :side(50), vehicles_per_hour: 300 },
  ]

  Scorer.new(roads, 2, RoomRule.new(50, 150))
}

fn price_after(side_delays: [Milliseconds]) -> F64 {
  var priced = scorer()
  for delay in side_delays {
    priced.learn(Trial { seed: 0, baseline: [0, delay], candidate: [0, delay] })
  }

  // A second over the target costs a quarter for the road's traffic, the penalty, and the price.
  priced.score([0, 61_000]) - priced.score([0, 60_000]) - 0.5
}

test "up to a side road's target, the score is the overall delay" {
  expect scorer().score([200_000, 49_500]) == 162.375
}

test "each second over the target is penalized" {
  expect scorer().score([200_000, 53_500]) == 163.375 + 1.0
}

test "a price rises while its road is over the target, and then falls as far as zero" {
  expect 0.0 < price_after([60_000]) < price_after([60_000, 60_000])
  expect 0.0 < price_after([60_000, 49_400]) < price_after([60_000])
  expect price_after([60_000, 0, 0]) == 0.0
}

test "a steady road's price answers a fraction of a second" {
  expect price_after(List.filled(10, 49_700)) > 2.0
}

test "a noisy road that's under its target on average pays less than the penalty, but not nothing" {
  delays = List<Milliseconds>.filled_by(100, at => [10_000, 10_000, 70_000][at % 3])
  expect -0.25 < price_after(delays) < -0.2
}

test "a gridlocked run raises a price no more than a bad one" {
  expect price_after([900_000_000]) == price_after([100_000])
}

test "a price doesn't push a road that's already at its target" {
  var priced = scorer()
  priced.learn(Trial { seed: 0, baseline: [0, 60_000], candidate: [0, 60_000] })
  expect priced.score([200_000, 49_500]) == 162.375
}

test "a target is lowered by a delay that varies with the seed, and not by the nudges" {
  var noisy = scorer(), nudged = scorer()
  for delay in [30_000, 40_000, 30_000, 40_000] {
    noisy.learn(Trial { seed: 0, baseline: [0, delay], candidate: [0, delay] })
    nudged.learn(Trial { seed: 0, baseline: [0, delay], candidate: [0, 70_000 - delay] })
  }

  expect noisy.score([200_000, 49_500]) > 162.375
  expect nudged.score([200_000, 49_500]) == 162.375
}
