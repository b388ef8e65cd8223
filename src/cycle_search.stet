// Chooses the cycle. Every few rounds, the search runs its timings at a shorter and a longer cycle,
// and this steps toward the one that did better. Those rounds nudge nothing else, since the larger
// effects of the offsets would hide a small gain from the cycle.

must not panic

import ./approach { Approach, are_usable }
import ./cycles { nearest }
import ./gains { GainHistory }
import ./trial { Milliseconds, Trial, covers }

// One round in this many compares two cycles.
const period = 4

// The first and last nudges, as shares of the cycle. Wide ones see past small dips in the delay.
const first_nudge = 0.15
const last_nudge = 0.03

// Steps of the first length would cross the allowed cycles this many times. Longer ones take the
// cycle too low before the offsets are tuned, since a badly timed road favors any short cycle.
const crossings = 3.0

// It's short, or the large gains from leaving a cycle that's over a limit would stall later steps.
const memory_rounds = 3

// The final choice looks back over a third of the rounds that may change the cycle, up to this
// many.
const max_reviewed_rounds = 50

type Run { cycle: Int, delays: List<Milliseconds> }

pub type CycleSearch {
  // From the shortest to the longest.
  pub readonly allowed: List<Int>,
  pub readonly approaches: List<Approach>,
  // How many of the search's rounds may change the cycle.
  rounds: Int,
  // The cycle in seconds, which needn't be whole or allowed.
  position: F64,
  gains: GainHistory,
  late_runs: List<Run>,
}
  claim @allowed.size > 0 and @rounds >= 0 and are_usable(@approaches)
  claim every run in @late_runs { run.delays.size == @approaches.size }

pub fn CycleSearch.new(
  allowed: [Int],
  start: Int,
  approaches: [Approach],
  rounds: Int,
) -> CycleSearch {
  proved require allowed.size > 0 and rounds >= 0 and are_usable(approaches)
  claim result.allowed == allowed and result.approaches == approaches

  gains = GainHistory.new(memory_rounds)
  CycleSearch { allowed, approaches, rounds, position: F64(start), gains, late_runs: [] }
}

// The cycle at which to tune the greens and offsets.
pub fn CycleSearch.current(self) -> Int {
  claim @allowed.has(result)

  nearest(@allowed, @position)
}

// Returns a shorter and a longer cycle, if this is a round for comparing them.
pub fn CycleSearch.pair(self, round: Int) -> (Int, Int)? {
  claim if result is some((shorter, longer)) { @allowed.has(shorter) and @allowed.has(longer) }

  if not @is_choosing(round) or round % period != 0 { return none }

  // However far apart the allowed cycles are, one of these is on each side of the position.
  above = @allowed.partition_point(cycle => F64(cycle) < @position).clamp(1, @allowed.size - 1)
  nudge = @position * (first_nudge + (last_nudge - first_nudge) * @progress(round))
  (nearest(@allowed[..above], @position - nudge), nearest(@allowed[above..], @position + nudge))
}

// Takes in how much better the longer cycle scored. A step multiplies the cycle, since ten seconds
// matter more to a short cycle than to a long one.
pub fn CycleSearch.step(edit self, gain: F64, round: Int) {
  claim @allowed == old @allowed and @approaches == old @approaches

  strength = @gains.weigh(gain) else return
  shortest = F64(@allowed[0])
  longest = F64(@allowed[@allowed.size - 1])
  share = crossings * F64(period) / F64(@rounds) * (1.0 - 0.9 * @progress(round))
  factor = (longest / shortest).pow(share * strength)
  @position = min(max(@position * factor, shortest), longest)
}

// Takes in any round's trial and its two cycles, and makes the final choice when that's due.
pub fn CycleSearch.record(edit self, trial: Trial, cycles: (Int, Int), round: Int) {
  proved require covers(trial, @approaches.size)
  claim @allowed == old @allowed and @approaches == old @approaches

  if not @is_choosing(round) or round < @rounds - min(@rounds.ceil_div(3), max_reviewed_rounds) {
    return
  }

  @late_runs.push(Run { cycle: cycles.0, delays: trial.baseline })
  @late_runs.push(Run { cycle: cycles.1, delays: trial.candidate })
  if round == @rounds - 1 { @settle() }
}

// At a limit, the position hovers between a cycle that's within it and one that's over, and the
// second may be the nearer. So the search then falls back to one that it has seen to be within.
fn CycleSearch.settle(edit self) {
  claim @allowed == old @allowed and @approaches == old @approaches

  if not @was_over_limit(@current()) { return }
  within = @allowed.filter(cycle => {
    @late_runs.any(run => run.cycle == cycle) and not @was_over_limit(cycle)
  })

  if not within.is_empty() { @position = F64(nearest(within, @position)) }
}

// Runs are counted, and not averaged, so that a freak one has little say. A third of them is too
// many, since a road that's over in half has no room for its margin.
fn CycleSearch.was_over_limit(self, cycle: Int) -> Bool {
  runs = @late_runs.filter(run => run.cycle == cycle)
  for at, approach in @approaches {
    :side(limit) = approach.road else continue
    if 3 * runs.count(run => run.delays[at] > 1000 * limit) > runs.size { return true }
  }

  false
}

fn CycleSearch.is_choosing(self, round: Int) -> Bool { @allowed.size > 1 and round < @rounds }

fn CycleSearch.progress(self, round: Int) -> F64 { F64(round) / F64(@rounds) }
