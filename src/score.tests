// The side road's target is 45 seconds, and the penalty is a half.
fn scorer() -> Scorer {
  roads = [
    Approach { road: :main, vehicles_per_hour: 900 },
    Approach { road: :side(50), vehicles_per_hour: 300 },
  ]

  Scorer.new(roads, 2)
}

fn price_after(side_delays: [Milliseconds]) -> F64 {
  var priced = scorer()
  for delay in side_delays {
    priced.update_prices(Trial { seed: 0, baseline: [0, delay], candidate: [0, delay] })
  }

  // The side road has a quarter of the traffic, and the rest of this score is its price.
  priced.score([0, 1000]) - 0.25
}

test "up to a side road's target, the score is the overall delay" {
  expect scorer().score([200_000, 45_000]) == 161.25
}

test "each second over the target is penalized" {
  expect scorer().score([200_000, 49_000]) == 162.25 + 2.0
}

test "a price rises while its road is over the target, and then falls as far as zero" {
  expect 0.0 < price_after([60_000]) < price_after([60_000, 60_000])
  expect 0.0 < price_after([60_000, 40_000]) < price_after([60_000])
  expect price_after([60_000, 0, 0]) == 0.0
}

test "a gridlocked run raises a price no more than a bad one" {
  expect price_after([900_000_000]) == price_after([100_000])
}
