import random
import ./samples { junction }
import ./trial { Milliseconds }

// Fits a delay on two junctions, whose greens are drawn afresh for each run. The seed adds up to
// 100 seconds to both of its runs, and chance adds up to `noise` milliseconds to each.
fn fitted(
  delay: fn(PerPhase) -> F64,
  noise: F64 = 0.0,
  phases: Size = 4,
  trials: Size = 200,
) -> Fit {
  greens = List.filled(phases, 25)
  plan = Plan { cycle: 30 * phases, junctions: List.filled(2, junction(0, greens)) }
  var rng = random.new(1), observations = List<Observation>()
  for seed in 0..trials {
    runs = List.filled_by(2, _ => {
      List.filled_by(2, _ => List.filled_by(phases, _ => F64(rng.between(20, 30))))
    })

    traffic = 100_000.0 * rng.float()
    delays = List<Milliseconds>.filled_by(2, run => {
      (traffic + 1000.0 * delay(runs[run]) + noise * rng.float()).to_int_clamped(0, 1_000_000)
    })

    trial = Trial { seed, baseline: [delays[0]], candidate: [delays[1]] }
    observations.push(Observation { baseline: runs[0], candidate: runs[1], trial })
  }

  fit(0, observations, plan, 1)
}

fn Fit.rounded(self) -> List<Int> {
  @slopes.flat_map(row => row.map(slope => slope.round().to_int_clamped()))
}

test "a steady road's phase is found, though the seeds differ far more than the plans" {
  found = fitted(greens => 120.0 - greens[1][2])
  expect found.is_exact and found.rounded() == [0, 0, 0, 0, 0, 0, -1000, 0]
}

test "it's found among more phases than there are trials" {
  found = fitted(greens => 120.0 - greens[0][77], phases: 100, trials: 10)
  expect found.is_exact and found.rounded()[77] == -1000
}

test "each green that matters gets its own slope" {
  found = fitted(greens => 120.0 - greens[0][0] - greens[0][1] + greens[1][3] / 3.0)
  expect found.is_exact and found.rounded() == [-1000, -1000, 0, 0, 0, 0, 0, 333]
}

test "noise doesn't hide a slope, or pass for one" {
  found = fitted(greens => 120.0 - greens[0][1], noise: 10_000.0)
  expect not found.is_exact and -1200 < found.rounded()[1] < -800
  expect found.rounded().count(slope => slope != 0) == 1
}

test "a delay that curves isn't fitted exactly" {
  expect not fitted(greens => (120.0 - greens[0][0]).powi(2) / 240.0).is_exact
}

test "one trial is no evidence" {
  expect fitted(greens => 120.0 - greens[0][0], trials: 1).rounded() == List.filled(8, 0)
}
