// Trims the challenger's greens to the side roads' limits. The search only brings a road near its
// target, and rounding then moves a green by up to a second more. So this forecasts each delay
// under the plan that will really be run, and moves whole seconds from one phase to another.

must not panic

import ./approach { Approach }
import ./forecast { Forecast, are_for, forecasts_from }
import ./plan { Junction, Plan, is_legal, is_safe_junction, is_safe_retiming }
import ./proposal { plan_at, timings_of }
import ./red_cap { RedCap, are_reds_capped, least_green, meets_cap }
import ./room { RoomRule }
import ./slopes { Observation, are_about, greens_in }

// Trimming compares every approach with every green, which would be slow on a longer road.
const max_junctions = 200

// How bad a plan is forecast to be, in milliseconds. Each field outranks those after it.
type Cost {
  // How far the side roads are over the limits that the existing plan's greens meet.
  harm: F64 = 0.0,
  // How far they're over their limits less their least rooms.
  excess: F64 = 0.0,
  // The delays, weighted by traffic. They only count if every forecast is linear, since the slopes
  // of a delay that curves would lead far past the best greens.
  delay: F64 = 0.0,
}

pub fn is_short_enough_to_trim(road: Plan) -> Bool { road.junctions.size <= max_junctions }

// The observations that `room_rule` remembers have to be at the challenger's cycle.
pub fn trimmed(
  take challenger: Plan,
  existing: Plan,
  max_red: RedCap,
  approaches: [Approach],
  observations: [Observation],
  room_rule: RoomRule,
) -> Plan {
  proved require is_legal(existing) and is_safe_retiming(challenger, existing)
  proved require meets_cap(challenger, max_red)
  proved require are_about(observations, existing, approaches.size)
  claim result.cycle == old challenger.cycle and is_safe_retiming(result, existing)
  claim meets_cap(result, max_red)

  var fallback = with_existing_greens(challenger, existing, max_red)
  forecasts = forecasts_from(observations, approaches, fallback, existing, room_rule)
  cost = trim_each_junction(edit challenger, existing, max_red, forecasts)
  if cost.harm == 0.0 { return challenger }

  // Roads that share phases can block each other's moves. The fallback does no harm to start with.
  _ = trim_each_junction(edit fallback, existing, max_red, forecasts)
  fallback
}

// Returns the challenger's cycle and offsets, with the existing greens carried to that cycle and
// the cap.
fn with_existing_greens(challenger: Plan, existing: Plan, max_red: RedCap) -> Plan {
  proved require is_legal(existing) and is_safe_retiming(challenger, existing)
  proved require meets_cap(challenger, max_red)
  claim result.cycle == challenger.cycle and is_safe_retiming(result, existing)
  claim meets_cap(result, max_red)

  carried = plan_at(challenger.cycle, timings_of(existing), existing, existing, max_red)
  junctions = List.filled_by(carried.junctions.size, at => {
    Junction { offset: challenger.junctions[at].offset, phases: carried.junctions[at].phases }
  })

  Plan { cycle: challenger.cycle, junctions }
}

// Returns the cost that's left.
fn trim_each_junction(
  edit plan: Plan,
  existing: Plan,
  max_red: RedCap,
  forecasts: [Forecast],
) -> Cost {
  proved require is_safe_retiming(plan, existing) and meets_cap(plan, max_red)
  proved require are_for(forecasts, existing)
  claim plan.cycle == old plan.cycle and is_safe_retiming(plan, existing)
  claim meets_cap(plan, max_red)

  greens = greens_in(plan)
  var delays = forecasts.map(each => each.delay(greens, existing))
  for at in 0..plan.junctions.size {
    move_seconds(edit plan.junctions[at], at, existing, plan.cycle, max_red, forecasts, edit delays)
  }

  cost_of(delays, forecasts)
}

// Moves seconds between a junction's phases until no such move would lower the cost. `at` is the
// junction's index, and `delays` is kept up to date with its greens.
fn move_seconds(
  edit junction: Junction,
  at: Size,
  existing: Plan,
  cycle: Int,
  max_red: RedCap,
  forecasts: [Forecast],
  edit delays: List<F64>,
) {
  proved require at < existing.junctions.size and are_for(forecasts, existing)
  proved require is_safe_junction(junction, existing.junctions[at], cycle)
  proved require are_reds_capped(junction.phases, cycle, max_red) and delays.size == forecasts.size
  claim is_safe_junction(junction, existing.junctions[at], cycle)
  claim are_reds_capped(junction.phases, cycle, max_red) and delays.size == forecasts.size

  // A second may pass through every phase before it reaches the one that needs it most.
  count = junction.phases.size
  var cost = cost_of(delays, forecasts)
  for _ in 0..count {
    before = cost
    for giver in 0..count {
      for taker in 0..count {
        if giver == taker { continue }
        while junction.phases[giver].green > least_green(junction.phases[giver], cycle, max_red) {
          after = List.filled_by(delays.size, road => {
            slopes = forecasts[road].slopes[at]
            delays[road] + slopes[taker] - slopes[giver]
          })

          next = cost_of(after, forecasts)
          if not next.is_below(cost) { break }
          junction.phases[giver].green -= 1
          junction.phases[taker].green += 1
          delays = after
          cost = next
        }
      }
    }

    if not cost.is_below(before) { break }
  }
}

// Each delay is rounded as a run's would be, so a steady road may go right up to its limit.
fn cost_of(delays: [F64], forecasts: [Forecast]) -> Cost {
  proved require delays.size == forecasts.size

  are_all_linear = forecasts.all(forecast => forecast.is_linear)
  var cost = Cost {}
  for at, forecast in forecasts {
    if are_all_linear {
      cost.delay += F64(forecast.vehicles_per_hour) * delays[at].round()
    }

    side = forecast.side else continue
    cost.excess += max((delays[at] + side.least_room).round() - side.limit, 0.0)
    if side.is_met_today { cost.harm += max(delays[at].round() - side.limit, 0.0) }
  }

  cost
}

fn Cost.is_below(self, other: Cost) -> Bool {
  (@harm, @excess, @delay) < (other.harm, other.excess, other.delay)
}
