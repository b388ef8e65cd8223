// How far a mean of a few noisy samples can be trusted.

must not panic

import math

pub fn mean(samples: [F64]) -> F64 { math.sum(samples) / F64(samples.size) }

// Returns half the width of the 95% confidence interval for the samples' mean, by Student's t.
pub fn margin_of_error(samples: [F64]) -> F64 {
  require samples.size >= 2

  center = mean(samples)
  variance = math.sum_of(samples, sample => (sample - center).powi(2)) / F64(samples.size - 1)
  critical_t(samples.size - 1) * (variance / F64(samples.size)).sqrt()
}

// The 97.5th percentile of Student's t, for 1 to 30 degrees of freedom.
const t_table = [
  12.706, 4.303, 3.182, 2.776, 2.571, 2.447, 2.365, 2.306, 2.262, 2.228,
  2.201, 2.179, 2.160, 2.145, 2.131, 2.120, 2.110, 2.101, 2.093, 2.086,
  2.080, 2.074, 2.069, 2.064, 2.060, 2.056, 2.052, 2.048, 2.045, 2.042,
]

fn critical_t(freedom: Int) -> F64 {
  require freedom >= 1

  // Past the table, the formula is never too low, and at most 0.002 too high.
  if freedom <= t_table.size { t_table[freedom - 1] } else { 1.96 + 2.5 / F64(freedom) }
}
