// Chooses the cycle. Every few rounds, the search runs its timings at a shorter and a longer cycle,
// and this steps toward the one that did better. Those rounds nudge nothing else, since the larger
// effects of the offsets would hide a small gain from the cycle.

must not panic

import ./cycles { nearest }
import ./gains { GainHistory }

// One round in this many compares two cycles.
const period = 4

// The first and last nudges, as shares of the cycle. Wide ones see past small dips in the delay.
const first_nudge = 0.15
const last_nudge = 0.03

// Steps of the first length would cross the allowed cycles this many times. Longer ones take the
// cycle too low before the offsets are tuned, since a badly timed road favors any short cycle.
const crossings = 3.0

// It's short, or the large gains from leaving a cycle that's over a limit would stall later steps.
const memory_rounds = 3

pub type CycleSearch {
  // From the shortest to the longest.
  pub readonly allowed: List<Int>,
  // How many of the search's rounds may change the cycle.
  rounds: Int,
  // The cycle in seconds, which needn't be whole or allowed.
  position: F64,
  gains: GainHistory,
}
  claim @allowed.size > 0

pub fn CycleSearch.new(allowed: [Int], existing_cycle: Int, rounds: Int) -> CycleSearch {
  proved require allowed.size > 0
  claim result.allowed == allowed

  position = F64(nearest(allowed, F64(existing_cycle)))
  CycleSearch { allowed, rounds, position, gains: GainHistory.new(memory_rounds) }
}

// The cycle at which to tune the greens and offsets.
pub fn CycleSearch.current(self) -> Int {
  claim @allowed.has(result)

  nearest(@allowed, @position)
}

// Returns a shorter and a longer cycle, if this is a round for comparing them.
pub fn CycleSearch.pair(self, round: Int) -> (Int, Int)? {
  claim if result is some((shorter, longer)) { @allowed.has(shorter) and @allowed.has(longer) }

  if @allowed.size < 2 or round >= @rounds or round % period != 0 { return none }

  // However far apart the allowed cycles are, one of these is on each side of the position.
  above = @allowed.partition_point(cycle => F64(cycle) < @position).clamp(1, @allowed.size - 1)
  nudge = @position * (first_nudge + (last_nudge - first_nudge) * @progress(round))
  (nearest(@allowed[..above], @position - nudge), nearest(@allowed[above..], @position + nudge))
}

// Takes in how much better the longer cycle scored. A step multiplies the cycle, since ten seconds
// matter more to a short cycle than to a long one.
pub fn CycleSearch.step(edit self, gain: F64, round: Int) {
  claim @allowed == old @allowed

  strength = @gains.weigh(gain) else return
  shortest = F64(@allowed[0])
  longest = F64(@allowed[@allowed.size - 1])
  share = crossings * F64(period) / F64(@rounds) * (1.0 - 0.9 * @progress(round))
  factor = (longest / shortest).pow(share * strength)
  @position = min(max(@position * factor, shortest), longest)
}

fn CycleSearch.progress(self, round: Int) -> F64 { F64(round) / F64(@rounds) }
