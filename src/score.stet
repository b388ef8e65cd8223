// Turns a run's delays into the one number that the search tries to lower.

must not panic

import ./approach { Approach, are_usable, overall_delay }
import ./room { Room }
import ./trial { Milliseconds, Trial, covers }

// A price rises by this many penalties in a trial that's over the target by a whole limit. It's
// steep, since a road that's over its target by only a few percent is over its limit too.
const price_step = 8.0

// The search aims each side road at a target, which is its limit less the room that it needs. A
// fixed penalty for each second over the target loses to a main road that's busy enough. So each
// such second also has a price, which rises for as long as the road is over its target.
pub type Scorer {
  pub readonly approaches: List<Approach>,
  penalty: F64,
  prices: List<F64>,
  rooms: List<Room>,
}
  claim are_usable(@approaches) and @prices.size == @approaches.size
  claim @rooms.size == @approaches.size

// Each side road starts with its own copy of `room`.
pub fn Scorer.new(approaches: [Approach], junction_count: Size, room: Room) -> Scorer {
  proved require are_usable(approaches)
  claim result.approaches == approaches

  // A second over the target counts as half a second for everyone at an average junction. Nudges
  // and noise take single runs over, so a heavier penalty would hold a road well under its target.
  Scorer {
    approaches,
    penalty: 0.5 / F64(junction_count),
    prices: List.filled(approaches.size, 0.0),
    rooms: List.filled(approaches.size, room),
  }
}

pub fn Scorer.score(self, delays: [Milliseconds]) -> F64 {
  proved require delays.size == @approaches.size

  var score = overall_delay(@approaches, delays)
  for at, approach in @approaches {
    :side(limit) = approach.road else continue
    target = F64(limit) - @rooms[at].seconds
    score += (@penalty + @prices[at]) * max(F64(delays[at]) / 1000.0 - target, 0.0)
  }

  score
}

// How much better a trial's candidate scored than its baseline.
pub fn Scorer.gain(self, trial: Trial) -> F64 {
  proved require covers(trial, @approaches.size)

  @score(trial.baseline) - @score(trial.candidate)
}

// Updates each side road's price and room.
pub fn Scorer.learn(edit self, trial: Trial) {
  proved require covers(trial, @approaches.size)
  claim @approaches == old @approaches

  for at, approach in @approaches {
    :side(limit) = approach.road else continue

    // The two plans were nudged in opposite directions, which cancels out of their average. It's
    // capped so that gridlock can't set the price or the room for the rest of the search.
    seconds = min(F64(trial.baseline[at] + trial.candidate[at]) / 2000.0, 2.0 * F64(limit))
    @rooms[at].learn(seconds)

    target = F64(limit) - @rooms[at].seconds
    excess = (seconds - target) / F64(limit)
    @prices[at] = max(@prices[at] + price_step * @penalty * excess, 0.0)
  }
}
