// Estimates a side road's room, which is how far under its limit it has to be held for the
// challenger to pass its confirmation. Delays here are in seconds.

must not panic

// Greens are rounded to whole seconds, which moves even a steady delay by about this much.
const rounding_room = 0.5

// The confirmation adds a margin of up to two standard errors, and the rest is for bad luck, which
// only has to strike one side road.
const standard_errors = 3.5

// The search misses its aim either way, so making up every shortfall would leave too much room on
// average. A road is only trimmed back to this many.
const least_standard_errors = 2.5

// This many rounds are enough to measure how much a delay varies.
const max_remembered = 50

// A delay of more than this many times its road's limit is taken for gridlock.
const gridlock_limits = 2.0

// Says how much room a delay needs for the way that it varies. One rule serves a whole tuning.
pub type RoomRule {
  // The standard error, as a share of the delay's standard deviation.
  error_share: F64,
  // Older rounds are forgotten, or the search's early strides would count as noise.
  pub readonly remembered_rounds: Size,
}

// The search places the challenger by an average over its last rounds, and the confirmation tests
// an average over other seeds. So the error that matters is that of the gap between the two.
pub fn RoomRule.new(averaged_rounds: Int, confirmation_seeds: Int) -> RoomRule {
  proved require averaged_rounds >= 1

  RoomRule {
    error_share: (1.0 / F64(averaged_rounds) + 1.0 / F64(confirmation_seeds)).sqrt(),
    remembered_rounds: min(averaged_rounds, max_remembered),
  }
}

// The room that the search aims for, if a delay has this standard deviation.
pub fn RoomRule.room(self, spread: F64) -> F64 {
  rounding_room + standard_errors * @error_share * spread
}

// The room that trimming insists on, once the greens are whole seconds.
pub fn RoomRule.least_room(self, spread: F64) -> F64 {
  least_standard_errors * @error_share * spread
}

// One side road's delays in the search's latest rounds.
pub type RecentDelays {
  delays: List<F64>,
  // Their standard deviation, as `spread_of` gives it.
  pub readonly spread: F64,
}

pub fn RecentDelays.new() -> RecentDelays { RecentDelays { delays: [], spread: 0.0 } }

pub fn RecentDelays.add(edit self, delay: F64, remembered_rounds: Size) {
  @delays.push(delay)
  if @delays.size > remembered_rounds { @delays.remove(0) }
  @spread = spread_of(@delays)
}

// Returns the most that gridlock may add to a delay, in the units of `limit`. Several jams would
// otherwise ask for far more room than any plan could give.
pub fn gridlock_cap(limit: F64) -> F64 { gridlock_limits * limit }

// Returns the standard deviation of all but the most extreme delay.
pub fn spread_of(delays: [F64]) -> F64 { standard_deviation(without_furthest(delays)) }

// Returns the average of all but the most extreme delay.
pub fn usual_delay(delays: [F64]) -> F64 { mean(without_furthest(delays)) }

// This keeps one freak run from setting the room.
fn without_furthest(take delays: List<F64>) -> List<F64> {
  center = mean(delays)
  if delays.find_max_by(delay => (delay - center).abs()) is some(at) { delays.swap_remove(at) }
  delays
}

fn standard_deviation(delays: [F64]) -> F64 {
  if delays.size < 2 { return 0.0 }
  center = mean(delays)
  (delays.sum(delay => (delay - center) * (delay - center)) / F64(delays.size - 1)).sqrt()
}

fn mean(delays: [F64]) -> F64 { delays.sum() / F64(delays.size) }
