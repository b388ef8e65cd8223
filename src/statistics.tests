import random

test "the margin matches Student's own example" {
  // These are the paired differences in the sleep data, whose interval is 0.700 to 2.460.
  hours = [1.2, 2.4, 1.3, 1.3, 0.0, 1.0, 1.8, 0.8, 4.6, 1.4]
  expect (mean(hours) - 1.58).abs() < 1e-9
  expect (margin_of_error(hours) - 0.880).abs() < 0.0005
}

test "samples that agree have no margin" { expect margin_of_error([4.0, 4.0]) == 0.0 }

// Integrates the density of Student's t from 0 to `limit`, by the midpoint rule.
fn probability_below(limit: F64, freedom: F64) -> F64 {
  width = limit / 2000.0
  var area = 0.0
  for strip in 0..2000 {
    t = (F64(strip) + 0.5) * width
    area += (1.0 + t * t / freedom).pow(-(freedom + 1.0) / 2.0) * width
  }

  gamma_ratio = (((freedom + 1.0) / 2.0).ln_gamma() - (freedom / 2.0).ln_gamma()).exp()
  0.5 + area * gamma_ratio / (freedom * math.pi).sqrt()
}

test "each critical value is the 97.5th percentile" {
  for freedom in 1..=200 {
    expect probability_below(critical_t(freedom) + 0.0005, F64(freedom)) >= 0.975
    expect probability_below(critical_t(freedom) - 0.002, F64(freedom)) <= 0.975
  }
}

test "the interval misses the true mean about one time in twenty" {
  count = each(2, 5, 40)
  var rng = random.new(1), misses = 0
  for _ in 0..4000 {
    samples = List.filled_by(count, _ => rng.normal())
    if mean(samples).abs() > margin_of_error(samples) { misses += 1 }
  }

  expect 160 <= misses <= 240
}
