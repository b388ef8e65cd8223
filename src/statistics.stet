// How far a mean of a few noisy samples can be trusted. Samples are whole numbers, so that their
// sum is exact, and answers are divided by a `scale`, such as 1000 from milliseconds to seconds.

must not panic

// These keep a sum of samples, and a count times a scale, within an i128.
pub const max_samples = 1_000_000
pub type Sample = i128 where -(1 << 98) <= it <= 1 << 98
pub type Scale = i128 where 1 <= it <= 1 << 98

pub fn sum(samples: [Sample]) -> i128 {
  proved require samples.size <= max_samples
  claim result == samples.sum()

  var total: i128 = 0
  for done, sample in samples {
    invariant total == samples[..done].sum()
    invariant -done * (1 << 98) <= total <= done * (1 << 98)

    total += sample
  }

  total
}

pub fn mean(samples: [Sample], scale: Scale) -> F64 {
  proved require samples.size <= max_samples

  F64(sum(samples)) / F64(samples.size * scale)
}

// Returns half the width of the 95% confidence interval for the samples' mean, by Student's t.
pub fn margin_of_error(samples: [Sample], scale: Scale) -> F64 {
  proved require 2 <= samples.size <= max_samples
  claim not result < 0.0

  center = mean(samples, scale)
  var squares = 0.0
  for sample in samples {
    invariant not squares < 0.0

    deviation = F64(sample) / F64(scale) - center
    squares += deviation * deviation
  }

  variance = squares / F64(samples.size - 1)
  critical_t(samples.size - 1) * (variance / F64(samples.size)).sqrt()
}

// The 97.5th percentile of Student's t, for 1 to 30 degrees of freedom.
const t_table = [
  12.706, 4.303, 3.182, 2.776, 2.571, 2.447, 2.365, 2.306, 2.262, 2.228,
  2.201, 2.179, 2.160, 2.145, 2.131, 2.120, 2.110, 2.101, 2.093, 2.086,
  2.080, 2.074, 2.069, 2.064, 2.060, 2.056, 2.052, 2.048, 2.045, 2.042,
]

fn critical_t(freedom: Int) -> F64 {
  require freedom >= 1
  claim 1.96 <= result <= 12.706

  // Past the table, the formula is never too low, and at most 0.002 too high.
  if freedom <= t_table.size { t_table[freedom - 1] } else { 1.96 + 2.5 / F64(freedom) }
}
