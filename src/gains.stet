// Measures each round's gain against the typical one, which sets the length of the search's step.

must not panic

pub type GainHistory {
  memory_rounds: F64,
  remembered_rounds: F64 = 0.0,
  mean_square: F64 = 0.0,
  largest_square: F64 = 0.0,
}

// The typical gain is averaged over about this many rounds.
pub fn GainHistory.new(memory_rounds: Int) -> GainHistory {
  GainHistory { memory_rounds: F64(memory_rounds) }
}

// Records a round's gain, and returns it as a multiple of the typical gain, if there is one yet.
// That makes the steps the same for a quiet road as for a jammed one.
pub fn GainHistory.weigh(edit self, gain: F64) -> F64? {
  square = gain * gain
  @remembered_rounds = min(@remembered_rounds + 1.0, @memory_rounds)

  // This round's gain counts in full here, so even a freak run moves the search only a few steps.
  typical = (@mean_square + (square - @mean_square) / @remembered_rounds).sqrt()

  // It's remembered as no more than the largest before it, or one freak run would stall the search.
  // Jams that recur do shorten the later steps, which keeps the search from walking back into them.
  @mean_square += (min(square, @largest_square) - @mean_square) / @remembered_rounds
  @largest_square = max(@largest_square, square)

  if typical > 0.0 { gain / typical } else { none }
}
