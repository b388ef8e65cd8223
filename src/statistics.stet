// How far a mean of a few noisy samples can be trusted. Samples are whole numbers, so that their
// sum is exact, and answers are divided by a `scale`, such as 1000 from milliseconds to seconds.

must not panic

// These keep a sum of samples, and a count times a scale, within an i128.
pub const max_samples = 1_000_000
pub type Sample = i128 where -(1 << 98) <= it <= 1 << 98
pub type Scale = i128 where 1 <= it <= 1 << 98

// A claim's numbers have no limit, but only one that fits in an i128 can be converted.
spec fn to_float(number: Int) -> F64 {
  if -(1 << 126) <= number <= 1 << 126 { F64(number) } else { F64.nan() }
}

pub spec fn average(samples: [Int], scale: Int) -> F64 {
  to_float(samples.sum()) / to_float(samples.size * scale)
}

spec fn deviations(samples: [Int], scale: Int) -> [F64] {
  samples.map(sample => to_float(sample) / to_float(scale) - average(samples, scale))
}

pub spec fn student_margin(samples: [Int], scale: Int) -> F64 {
  opaque
  if not 2 <= samples.size <= max_samples { return F64.nan() }
  variance = sum_of_squares(deviations(samples, scale)) / F64(samples.size - 1)
  critical_t(samples.size - 1) * (variance / F64(samples.size)).sqrt()
}

spec fn sum_of_squares(values: [F64]) -> F64 {
  last = values.last() else return 0.0
  sum_of_squares(values[..values.size - 1]) + last * last
}

pub fn sum(samples: [Sample]) -> i128 {
  proved require samples.size <= max_samples
  claim result == samples.sum()

  var total: i128 = 0
  for done, sample in samples {
    invariant -done * (1 << 98) <= total <= done * (1 << 98)

    total += sample
  }

  total
}

pub fn mean(samples: [Sample], scale: Scale) -> F64 {
  proved require samples.size <= max_samples
  claim identical(result, average(samples, scale))

  F64(sum(samples)) / F64(samples.size * scale)
}

// Rounding can't hide which side of a whole number of seconds an average of milliseconds is on.
pub proof fn rounding_keeps_order(total: Int, divisor: Int, seconds: Int) {
  require -1_000_000_000_000_000 <= total <= 1_000_000_000_000_000
  require 1 <= divisor <= 1_000_000_000, 0 <= seconds <= 1_000_000
  claim if total > seconds * divisor { to_float(total) / to_float(divisor) > F64(seconds) }
  claim if total < seconds * divisor { to_float(total) / to_float(divisor) < F64(seconds) }
}

// The prover can only follow a number of up to 64 bits into a float.
pub spec fn is_modest(number: Int) -> Bool { -(1 << 62) <= number <= 1 << 62 }

pub spec fn has_sign_of(value: F64, total: Int) -> Bool {
  (value < 0.0) == (total < 0) and (value > 0.0) == (total > 0)
}

pub proof fn rounding_keeps_sign(total: Int, divisor: Int) {
  require is_modest(total), is_modest(divisor), divisor >= 1
  claim has_sign_of(to_float(total) / to_float(divisor), total)
}

proof fn quotient_is_finite(total: Int, divisor: Int) {
  require is_modest(total), is_modest(divisor), divisor >= 1
  claim (to_float(total) / to_float(divisor)).is_finite()
}

// Returns half the width of the 95% confidence interval for the samples' mean, by Student's t.
pub fn margin_of_error(samples: [Sample], scale: Scale) -> F64 {
  proved require 2 <= samples.size <= max_samples
  claim identical(result, student_margin(samples, scale))
  claim not result < 0.0

  // A margin of NaN would never be over a limit. One approach's numbers are always this small.
  spec is_small = is_modest(samples.sum())
    and is_modest(samples.size * scale)
    and every sample in samples { is_modest(sample) }
  claim if is_small { result >= 0.0 }

  center = mean(samples, scale)
  proof if is_small { quotient_is_finite(samples.sum(), samples.size * scale) }
  var squares = 0.0
  for done, sample in samples {
    invariant identical(squares, sum_of_squares(deviations(samples, scale)[..done]))
    invariant if is_small { squares >= 0.0 }

    proof if is_small { quotient_is_finite(sample, scale) }
    deviation = F64(sample) / F64(scale) - center
    prove if is_small { not deviation.is_nan() }
    squares += deviation * deviation
  }

  variance = squares / F64(samples.size - 1)
  critical_t(samples.size - 1) * (variance / F64(samples.size)).sqrt()
}

// The 97.5th percentile of Student's t, for 1 to 30 degrees of freedom.
const t_table = [
  12.706, 4.303, 3.182, 2.776, 2.571, 2.447, 2.365, 2.306, 2.262, 2.228,
  2.201, 2.179, 2.160, 2.145, 2.131, 2.120, 2.110, 2.101, 2.093, 2.086,
  2.080, 2.074, 2.069, 2.064, 2.060, 2.056, 2.052, 2.048, 2.045, 2.042,
]

fn critical_t(freedom: Int) -> F64 {
  require freedom >= 1
  claim 1.96 <= result <= 12.706

  // Past the table, the formula is never too low, and at most 0.002 too high.
  if freedom <= t_table.size { t_table[freedom - 1] } else { 1.96 + 2.5 / F64(freedom) }
}
