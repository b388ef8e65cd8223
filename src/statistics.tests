import math
import random

test "the margin matches Student's own example" {
  // These are the paired differences in the sleep data, whose interval is 0.700 to 2.460.
  tenths: List<Sample> = [12, 24, 13, 13, 0, 10, 18, 8, 46, 14]
  expect (mean(tenths, 10) - 1.58).abs() < 1e-9
  expect (margin_of_error(tenths, 10) - 0.880).abs() < 0.0005
}

test "samples that agree have no margin" { expect margin_of_error([4, 4], 1) == 0.0 }

// Integrates the density of Student's t from 0 to `limit`, by the midpoint rule.
fn probability_below(limit: F64, freedom: F64) -> F64 {
  width = limit / 2000.0
  var area = 0.0
  for strip in 0..2000 {
    t = (F64(strip) + 0.5) * width
    area += (1.0 + t * t / freedom).pow(-(freedom + 1.0) / 2.0) * width
  }

  gamma_ratio = (((freedom + 1.0) / 2.0).ln_gamma() - (freedom / 2.0).ln_gamma()).exp()
  0.5 + area * gamma_ratio / (freedom * math.pi).sqrt()
}

test "each critical value is the 97.5th percentile" {
  for freedom in List.filled_by(200, at => at + 1) + [1000, 30_000, max_samples - 1] {
    expect probability_below(critical_t(freedom) + 0.0005, F64(freedom)) >= 0.975
    expect probability_below(critical_t(freedom) - 0.002, F64(freedom)) <= 0.975
  }
}

test "the interval misses the true mean about one time in twenty" {
  count = each(2, 5, 40)
  var rng = random.new(1), misses = 0
  for _ in 0..4000 {
    samples = List.filled_by(count, _ => Sample((rng.normal() * 1e9).to_int_clamped()))
    if mean(samples, 1_000_000_000).abs() > margin_of_error(samples, 1_000_000_000) { misses += 1 }
  }

  expect 160 <= misses <= 240
}
