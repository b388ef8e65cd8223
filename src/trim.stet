// Trims the challenger's greens to the side roads' limits. The search only brings a road near its
// target, and rounding then moves a green by up to a second more. So this forecasts each delay
// under the plan that will really be run, and moves whole seconds from one phase to another.

must not panic

import ./approach { Approach }
import ./forecast { Forecast, are_for, forecasts_from }
import ./plan { Junction, Plan, is_safe_junction, is_safe_retiming }
import ./red_cap { RedCap, are_reds_capped, least_green, meets_cap }
import ./room { RoomRule }
import ./slopes { Observation, are_about, greens_in }

// How bad a plan is forecast to be, in milliseconds. Each field outranks those after it.
type Cost {
  // How far the side roads are over the limits that our own greens meet.
  harm: F64 = 0.0,
  // How far they're over their limits less their least rooms.
  excess: F64 = 0.0,
  // The delays, weighted by traffic. They only count if every forecast is linear, since the slopes
  // of a delay that curves would lead far past the best greens.
  delay: F64 = 0.0,
}

// `ours` is the existing plan, carried to the challenger's cycle and cap. The observations that
// `room_rule` remembers have to be at that cycle too.
pub fn trimmed(
  challenger: Plan,
  ours: Plan,
  existing: Plan,
  max_red: RedCap,
  approaches: [Approach],
  observations: [Observation],
  room_rule: RoomRule,
) -> Plan {
  proved require is_safe_retiming(challenger, existing) and meets_cap(challenger, max_red)
  proved require is_safe_retiming(ours, existing) and meets_cap(ours, max_red)
  proved require ours.cycle == challenger.cycle
  proved require are_about(observations, existing, approaches.size)
  claim result.cycle == challenger.cycle and is_safe_retiming(result, existing)
  claim meets_cap(result, max_red)

  if observations.is_empty() { return challenger }
  forecasts = forecasts_from(observations, approaches, ours, existing, room_rule)
  (plan, cost) = improved(challenger, existing, max_red, forecasts)
  if cost.harm == 0.0 { return plan }

  // Roads that share phases can block each other's moves. Our own greens do no harm to start with.
  junctions = List.filled_by(ours.junctions.size, at => {
    Junction { offset: challenger.junctions[at].offset, phases: ours.junctions[at].phases }
  })

  improved(Plan { cycle: ours.cycle, junctions }, existing, max_red, forecasts).0
}

// Moves seconds between each junction's phases until no such move would lower the cost.
fn improved(
  take plan: Plan,
  existing: Plan,
  max_red: RedCap,
  forecasts: [Forecast],
) -> (Plan, Cost) {
  proved require is_safe_retiming(plan, existing) and meets_cap(plan, max_red)
  proved require are_for(forecasts, existing)
  claim result.0.cycle == old plan.cycle and is_safe_retiming(result.0, existing)
  claim meets_cap(result.0, max_red)

  greens = greens_in(plan)
  var delays = forecasts.map(each => each.delay(greens, existing))
  for at in 0..plan.junctions.size {
    improve(edit plan.junctions[at], at, existing, plan.cycle, max_red, forecasts, edit delays)
  }

  (plan, cost_of(delays, forecasts))
}

// `at` is the junction's index, and `delays` is kept up to date with its greens.
fn improve(
  edit junction: Junction,
  at: Size,
  existing: Plan,
  cycle: Int,
  max_red: RedCap,
  forecasts: [Forecast],
  edit delays: List<F64>,
) {
  proved require at < existing.junctions.size and are_for(forecasts, existing)
  proved require is_safe_junction(junction, existing.junctions[at], cycle)
  proved require are_reds_capped(junction.phases, cycle, max_red) and delays.size == forecasts.size
  claim is_safe_junction(junction, existing.junctions[at], cycle)
  claim are_reds_capped(junction.phases, cycle, max_red) and delays.size == forecasts.size

  // A second may pass through every phase before it reaches the one that needs it most.
  count = junction.phases.size
  var cost = cost_of(delays, forecasts)
  for _ in 0..count {
    before = cost
    for giver in 0..count {
      for taker in 0..count {
        if giver == taker { continue }
        while junction.phases[giver].green > least_green(junction.phases[giver], cycle, max_red) {
          after = List.filled_by(delays.size, road => {
            slopes = forecasts[road].slopes[at]
            delays[road] + slopes[taker] - slopes[giver]
          })

          next = cost_of(after, forecasts)
          if not next.is_below(cost) { break }
          junction.phases[giver].green -= 1
          junction.phases[taker].green += 1
          delays = after
          cost = next
        }
      }
    }

    if not cost.is_below(before) { break }
  }
}

// Each delay is rounded as a run's would be, so a steady road may go right up to its limit.
fn cost_of(delays: [F64], forecasts: [Forecast]) -> Cost {
  proved require delays.size == forecasts.size

  are_all_linear = forecasts.all(forecast => forecast.is_linear)
  var cost = Cost {}
  for at, forecast in forecasts {
    if are_all_linear {
      cost.delay += F64(forecast.vehicles_per_hour) * delays[at].round()
    }

    side = forecast.side else continue
    cost.excess += max((delays[at] + side.least_room).round() - side.limit, 0.0)
    if side.is_met_today { cost.harm += max(delays[at].round() - side.limit, 0.0) }
  }

  cost
}

fn Cost.is_below(self, other: Cost) -> Bool {
  (@harm, @excess, @delay) < (other.harm, other.excess, other.delay)
}
