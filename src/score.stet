// Turns a run's delays into the one number that the search tries to lower.

must not panic

import ./approach { Approach, are_usable, overall_delay }
import ./trial { Milliseconds, Trial, covers }

// The search aims for this share of a side road's limit, which leaves room for the margin of error
// when the challenger is confirmed.
const target_share = 0.9

// The most that a price can change in one trial, as a share of the penalty.
const price_step = 0.2

// A fixed penalty for passing a side road's target loses to a main road that's busy enough. So each
// side road's delay also has a price, which rises for as long as the road is over its target.
pub type Scorer { pub readonly approaches: List<Approach>, penalty: F64, prices: List<F64> }
  claim are_usable(@approaches) and @prices.size == @approaches.size

pub fn Scorer.new(approaches: [Approach], junction_count: Size) -> Scorer {
  proved require are_usable(approaches)
  claim result.approaches == approaches

  // A second over the target counts as much as a second for everyone at an average junction.
  penalty = 1.0 / F64(junction_count)
  Scorer { approaches, penalty, prices: List.filled(approaches.size, 0.0) }
}

pub fn Scorer.score(self, delays: [Milliseconds]) -> F64 {
  proved require delays.size == @approaches.size

  var score = overall_delay(@approaches, delays)
  for at, approach in @approaches {
    :side(limit) = approach.road else continue
    seconds = F64(delays[at]) / 1000.0
    score += @prices[at] * seconds + @penalty * max(seconds - target_share * F64(limit), 0.0)
  }

  score
}

pub fn Scorer.update_prices(edit self, trial: Trial) {
  proved require covers(trial, @approaches.size)
  claim @approaches == old @approaches

  for at, approach in @approaches {
    :side(limit) = approach.road else continue
    seconds = F64(trial.baseline[at] + trial.candidate[at]) / 2000.0

    // The excess is capped so that one gridlocked run can't set the price for the whole search.
    excess = min(seconds / F64(limit) - target_share, 1.0)
    @prices[at] = max(@prices[at] + price_step * @penalty * excess, 0.0)
  }
}
