// Estimates how far under its limit a side road has to be held, for the challenger to pass its
// confirmation.

must not panic

// Greens are rounded to whole seconds, which moves even a steady delay by about this much.
const rounding_room = 0.5

// The confirmation adds a margin of up to two standard errors, and the rest is for bad luck, which
// only has to strike one side road.
const standard_errors = 3.5

// The search misses its aim either way, so making up every shortfall would leave too much room on
// average. A road is only trimmed back to this many.
const least_standard_errors = 2.5

// This many rounds are enough to measure how much a delay varies.
const max_remembered = 50

pub type Room {
  pub readonly seconds: F64,
  // The standard deviation of the latest delays.
  pub readonly spread: F64 = 0.0,
  // The standard error, as a share of the delay's standard deviation.
  error_share: F64,
  // Older rounds are forgotten, or the search's early strides would count as noise.
  pub readonly remembered_rounds: Size,
  recent_delays: List<F64>,
}

// The search places the challenger by an average over its last rounds, and the confirmation tests
// an average over other seeds. So the error that matters is that of the gap between the two.
pub fn Room.new(averaged_rounds: Int, confirmation_seeds: Int) -> Room {
  proved require averaged_rounds >= 1

  error_share = (1.0 / F64(averaged_rounds) + 1.0 / F64(confirmation_seeds)).sqrt()
  remembered_rounds = min(averaged_rounds, max_remembered)
  Room { seconds: rounding_room, error_share, remembered_rounds, recent_delays: [] }
}

// Takes in the side road's delay in one more round, in seconds.
pub fn Room.learn(edit self, delay: F64) {
  @recent_delays.push(delay)
  if @recent_delays.size > @remembered_rounds { @recent_delays.remove(0) }

  @spread = standard_deviation(without_furthest(@recent_delays))
  @seconds = rounding_room + standard_errors * @error_share * @spread
}

// The room that's insisted on, once the greens are whole seconds.
pub fn Room.least_seconds(self) -> F64 { least_standard_errors * @error_share * @spread }

// The average of the latest delays, in seconds.
pub fn Room.usual_delay(self) -> F64 { mean(without_furthest(@recent_delays)) }

// This keeps one freak run from setting the room.
fn without_furthest(take delays: List<F64>) -> List<F64> {
  center = mean(delays)
  if delays.find_max_by(delay => (delay - center).abs()) is some(at) { delays.swap_remove(at) }
  delays
}

fn standard_deviation(delays: [F64]) -> F64 {
  if delays.size < 2 { return 0.0 }
  center = mean(delays)
  (delays.sum(delay => (delay - center) * (delay - center)) / F64(delays.size - 1)).sqrt()
}

fn mean(delays: [F64]) -> F64 { delays.sum() / F64(delays.size) }
