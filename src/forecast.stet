// Forecasts each approach's delay under greens that may never have been run, from what the search's
// trials showed. Delays here are in milliseconds.

must not panic

import ./approach { Approach }
import ./plan { Plan, is_safe_retiming }
import ./room { RoomRule, gridlock_cap, spread_of, usual_delay }
import ./slopes {
  Observation, PerPhase, are_about, effect_of, fit, greens_in, has_shape, is_only_rounding,
}
import ./trial { milliseconds_per_second }

pub data Forecast {
  vehicles_per_hour: Int,
  slopes: PerPhase,
  // Whether the delay has followed the slopes to the millisecond, with no noise and no curve.
  is_linear: Bool,
  // This is none for a main road.
  side: SideForecast?,
}

// What it takes to compare a side road's delay with its limit.
pub data SideForecast {
  limit: F64,
  // The part of the delay that doesn't depend on the greens.
  base: F64,
  least_room: F64,
  // Whether the existing plan's greens are forecast to meet the limit.
  is_met_today: Bool,
}

pub spec fn are_for(forecasts: [Forecast], plan: Plan) -> Bool {
  every forecast in forecasts { has_shape(forecast.slopes, plan) }
}

// A main road has no limit, so only the changes in its delay matter, and its base is left out.
pub fn Forecast.delay(self, greens: PerPhase, plan: Plan) -> F64 {
  proved require has_shape(greens, plan) and has_shape(@slopes, plan)

  effect = effect_of(greens, @slopes, plan)
  if @side is some(side) { side.base + effect } else { effect }
}

// `today` has the existing plan's greens, at the cycle of the observations that `room_rule`
// remembers.
pub fn forecasts_from(
  observations: [Observation],
  approaches: [Approach],
  today: Plan,
  existing: Plan,
  room_rule: RoomRule,
) -> List<Forecast> {
  proved require are_about(observations, existing, approaches.size)
  proved require is_safe_retiming(today, existing)
  claim are_for(result, existing)

  greens_today = greens_in(today)
  var forecasts = List<Forecast>()
  for at, approach in approaches {
    found = fit(at, observations, existing, approaches.size)
    bases = observations.last_items(room_rule.remembered_rounds).map(seen => {
      effects = effect_of(seen.baseline, found.slopes, existing)
        + effect_of(seen.candidate, found.slopes, existing)
      seen.trial.average_delay(at) - effects / 2.0
    })

    // A trial's two plans are mirror images, so a curve can cancel out of the change between them.
    is_linear = found.is_exact and bases.all(base => is_only_rounding(base - bases[0]))
    effect_today = effect_of(greens_today, found.slopes, existing)
    forecasts.push(Forecast {
      vehicles_per_hour: approach.vehicles_per_hour,
      slopes: found.slopes,
      is_linear,
      side: match approach.road {
        :main => none
        :side(limit) => side_forecast(limit, bases, effect_today, room_rule)
      },
    })
  }

  forecasts
}

// `bases` are what the slopes left unexplained in the latest trials. With no trials, there's no
// forecast.
fn side_forecast(
  limit_seconds: Int,
  bases: [F64],
  effect_today: F64,
  room_rule: RoomRule,
) -> SideForecast? {
  limit = milliseconds_per_second * F64(limit_seconds)

  // A base is what the delay would be with no green at all, and may be far from any real delay. So
  // gridlock is measured from the lowest base, and not from zero as it is in the search.
  highest = (try bases.min()) + gridlock_cap(limit)
  seconds = bases.map(each => min(each, highest) / milliseconds_per_second)

  base = milliseconds_per_second * usual_delay(seconds)
  least_room = milliseconds_per_second * room_rule.least_room(spread_of(seconds))
  SideForecast { limit, base, least_room, is_met_today: (base + effect_today).round() <= limit }
}
