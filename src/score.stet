// Turns a run's delays into the one number that the search tries to lower.

must not panic

import ./approach { Approach, are_usable, overall_delay }
import ./room { RecentDelays, RoomRule, gridlock_cap }
import ./trial { Milliseconds, Trial, covers, milliseconds_per_second }

// A price rises by this much in a trial that's over the target by one standard deviation. In those
// units, chance shakes a quiet road's price no more than a busy one's, and a steady road's price
// soon answers even a fraction of a second.
const price_step = 0.5
const largest_price_step = 3.0

// This many seconds are added to a standard deviation, which could otherwise be zero.
const least_spread = 0.1

// A road whose standard deviation is this share of its limit can have a price as low as -1.
const noisy_share = 0.12
const lowest_price = -5.0

// The search aims each side road at a target, which is its limit less the room that it needs. A
// fixed penalty for each second over the target loses to a main road that's busy enough. So each
// such second also has a price, in penalties, which rises for as long as the road is over its
// target, and falls while it's under.
pub type Scorer {
  pub readonly approaches: List<Approach>,
  penalty: F64,
  prices: List<F64>,
  room_rule: RoomRule,
  recent: List<RecentDelays>,
}
  claim are_usable(@approaches) and @prices.size == @approaches.size
  claim @recent.size == @approaches.size

pub fn Scorer.new(approaches: [Approach], junction_count: Size, room_rule: RoomRule) -> Scorer {
  proved require are_usable(approaches)
  claim result.approaches == approaches

  // A second over the target counts as half a second for everyone at an average junction. Nudges
  // and noise take single runs over, so a heavier penalty would hold a road well under its target.
  Scorer {
    approaches,
    penalty: 0.5 / F64(junction_count),
    prices: List.filled(approaches.size, 0.0),
    room_rule,
    recent: List.filled(approaches.size, RecentDelays.new()),
  }
}

pub fn Scorer.score(self, delays: [Milliseconds]) -> F64 {
  proved require delays.size == @approaches.size

  var score = overall_delay(@approaches, delays)
  for at, approach in @approaches {
    :side(limit) = approach.road else continue
    target = F64(limit) - @room_rule.room(@recent[at].spread)

    // A negative price takes away more and more of the penalty, but never all of it.
    penalties = if @prices[at] < 0.0 { @prices[at].exp() } else { 1.0 + @prices[at] }
    score += penalties * @penalty * max(F64(delays[at]) / milliseconds_per_second - target, 0.0)
  }

  score
}

// How much better a trial's candidate scored than its baseline.
pub fn Scorer.gain(self, trial: Trial) -> F64 {
  proved require covers(trial, @approaches.size)

  @score(trial.baseline) - @score(trial.candidate)
}

// Updates each side road's price and room.
pub fn Scorer.learn(edit self, trial: Trial) {
  proved require covers(trial, @approaches.size)
  claim @approaches == old @approaches

  for at, approach in @approaches {
    :side(limit) = approach.road else continue

    // The two plans were nudged in opposite directions, which cancels out of their average. It's
    // capped so that gridlock can't set the price or the room for the rest of the search.
    seconds = min(trial.average_delay(at) / milliseconds_per_second, gridlock_cap(F64(limit)))
    @recent[at].add(seconds, @room_rule.remembered_rounds)

    spread = @recent[at].spread
    target = F64(limit) - @room_rule.room(spread)
    step = price_step * (seconds - target) / (spread + least_spread)
    price = @prices[at] + step.clamp(-largest_price_step, largest_price_step)
    @prices[at] = max(price, least_price(spread, limit))
  }
}

// A noisy road is over its target in many runs, even if it's well under on average. A price that
// stopped at zero would keep those rises and forget the falls, and hold the road far too low. A
// steadier road keeps nearly all of its penalty, which guards it as the other timings move.
fn least_price(spread: F64, limit: Int) -> F64 {
  max(-(spread / F64(limit) / noisy_share).powi(2), lowest_price)
}
