import random
import ./samples { greens_of, main_road, plan_of, side_road }
import ./trial { Milliseconds, Trial }

// Trims a challenger with these greens, after 200 trials near our greens of 25. The first phase
// serves a main road, and the side roads have these limits. `delays` gets the greens and the seed.
fn trimmed_greens(
  greens: [Int],
  limits: [Int],
  delays: fn([F64], Int) -> List<F64>,
  max_red: RedCap = 0,
) -> List<Int> {
  var rng = random.new(1), observations = List<Observation>()
  for seed in 0..200 {
    var nudge = [2, 2, -2, -2]
    rng.shuffle(edit nudge)
    runs =
      [-1, 1].map(sign => greens_in(plan_of(nudge.map(seconds => (25 + sign * seconds, 10, 5)))))
    replies = runs.map(run => delays(run[0], seed).map(in_milliseconds))
    trial = Trial { seed, baseline: replies[0], candidate: replies[1] }
    observations.push(Observation { baseline: runs[0], candidate: runs[1], trial })
  }

  approaches = [main_road] + limits.map(side_road)
  existing = plan_of(List.filled(4, (25, 10, 5)))
  challenger = plan_of(greens.map(green => (green, 10, 5)))
  room_rule = RoomRule.new(50, 150)
  greens_of(trimmed(challenger, existing, max_red, approaches, observations, room_rule))
}

fn in_milliseconds(seconds: F64) -> Milliseconds {
  (1000.0 * seconds).round().to_int_clamped(0, 1_000_000_000)
}

fn waits(greens: [F64], _seed: Int) -> List<F64> { greens.map(green => 120.0 - green) }

// The main road's delay curves, and the seed's traffic adds `extra` to the first side road's.
fn curved(greens: [F64], extra: F64) -> List<F64> {
  var delays = waits(greens, 0)
  delays[0] = 5000.0 / (greens[0] + greens[1] * greens[2] / greens[3] / 10.0)
  delays[1] += extra
  delays
}

test "if every forecast is linear, side roads go right up to their limits, a minimum or the cap" {
  start: List<Int> = each([25, 25, 25, 25], [70, 10, 10, 10], [10, 10, 10, 70])
  expect trimmed_greens(start, [100, 105, 115], waits) == [55, 20, 15, 10]
  expect trimmed_greens([25, 25, 25, 25], [100, 105, 115], waits, max_red: 103) == [53, 20, 15, 12]
}

test "otherwise a green only moves to bring a side road within its limit" {
  expect trimmed_greens([40, 18, 21, 21], [100, 105, 110], (greens, _) => curved(greens, 0.0))
    == [38, 20, 21, 21]
}

test "a noisy side road gets two and a half standard errors" {
  // A standard deviation of 6 makes that 2.5 seconds.
  found = trimmed_greens([40, 18, 21, 21], [100, 105, 110], (greens, seed) => {
    curved(greens, if seed % 2 == 0 { 6.0 } else { -6.0 })
  })

  expect found == [35, 23, 21, 21]
}

test "one seed's traffic neither causes a move nor hides the need for one" {
  (freak_seed, extra) = (each(150, 199), each(-80.0, 1800.0))
  found = trimmed_greens([40, 18, 21, 21], [100, 105, 110], (greens, seed) => {
    curved(greens, if seed == freak_seed { extra } else { 0.0 })
  })

  expect found == [38, 20, 21, 21]
}

test "nothing moves for a road that no green would help" {
  expect trimmed_greens([40, 18, 21, 21], [50], (_, _) => [10.0, 60.0]) == [40, 18, 21, 21]
}

test "a limit that can't be met doesn't cost another road the one that our plan meets" {
  expect trimmed_greens([10, 70, 10, 10], [1, 105, 100], waits) == [10, 55, 15, 20]
}

// Each pair of neighboring phases needs 50 seconds, and the second phase needs 25. Any one move
// that gives it those leaves a pair short.
test "roads that share phases don't block another's way back to its limit" {
  found = trimmed_greens([26, 24, 26, 24], [95, 70, 70, 70, 70], (greens, _) => {
    pairs = List.filled_by(4, at => 120.0 - greens[at] - greens[(at + 1) % 4])
    curved(greens, 0.0)[..2] + pairs
  })

  expect found == [25, 25, 25, 25]
}
