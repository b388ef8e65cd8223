// Tunes the greens and offsets by simultaneous perturbation (SPSA). Each round nudges all of them
// at once, runs that plan and its mirror image on one seed, and steps toward the one that did
// better. So a round takes two runs, however many timings there are.

must not panic

import random
import ./gains { GainHistory }
import ./plan { Plan, has_time_for, is_legal, is_safe_retiming }
import ./proposal { Timing, balanced_greens, fits, plan_at, repair, rescaled, timings_of }
import ./red_cap { RedCap, meets_cap, retiming_suits_cap, suits_cap }
import ./scaling { Scaling }

// The first round's nudges, as shares of the cycle. They shrink to half of this by the last round.
const green_nudge = 0.04
const offset_nudge = 0.1

// How many rounds the typical difference in score is averaged over.
const memory_rounds = 10

pub type TimingSearch {
  pub readonly existing: Plan,
  pub readonly max_red: RedCap,
  // The existing plan's rules at the current cycle. Its greens aren't meant to be good ones.
  pub readonly frame: Plan,
  // The timings that each round's two plans are on either side of.
  center: List<Timing>,
  average: List<Timing>,
  rng: random.Rng,
  gains: GainHistory,
}
  claim is_legal(@existing) and is_legal(@frame) and is_safe_retiming(@frame, @existing)
  claim suits_cap(@frame.cycle, @frame, @max_red)
  claim fits(@center, @frame) and fits(@average, @frame)

// Two plans on opposite sides of the center, and the way from the first to the second.
pub data Nudge { behind: Plan, ahead: Plan, direction: List<Timing> }

// Starts from the existing timings, carried to `cycle` and the cap.
pub fn TimingSearch.new(existing: Plan, cycle: Int, max_red: RedCap, seed: Int) -> TimingSearch {
  proved require is_legal(existing) and cycle >= 1 and has_time_for(cycle, existing)
  proved require suits_cap(cycle, existing, max_red)
  claim result.existing == existing and result.max_red == max_red and result.frame.cycle == cycle

  frame = existing.with_cycle(cycle)
  proof retiming_suits_cap(frame, existing, max_red)
  center = rescaled(timings_of(existing), existing, frame, max_red)
  gains = GainHistory.new(memory_rounds)
  TimingSearch { existing, max_red, frame, center, average: center, rng: random.new(seed), gains }
}

// Draws a round's two plans. `progress` goes from 0 to 1 over the search.
pub fn TimingSearch.nudge(edit self, progress: F64) -> Nudge {
  claim is_safe_retiming(result.behind, @existing) and is_safe_retiming(result.ahead, @existing)
  claim meets_cap(result.behind, @max_red) and meets_cap(result.ahead, @max_red)
  claim result.behind.cycle == @frame.cycle and result.ahead.cycle == @frame.cycle
  claim fits(result.direction, @frame)

  nudge = random_nudge(edit @rng, @frame, 1.0 - 0.5 * progress)
  behind = moved(@center, nudge, -1.0, @frame, @max_red)
  ahead = moved(@center, nudge, 1.0, @frame, @max_red)

  // The direction is taken after balancing, which undoes any nudge past a minimum or the cap.
  Nudge {
    behind: repair(behind, @frame, @max_red),
    ahead: repair(ahead, @frame, @max_red),
    direction: difference(ahead, behind, @frame),
  }
}

// Takes in how much better the plan that was ahead in this direction scored.
pub fn TimingSearch.step(edit self, direction: [Timing], gain: F64, progress: F64) {
  proved require fits(direction, @frame)

  strength = @gains.weigh(gain) else return
  @center = moved(@center, direction, step_size(@frame, progress) * strength, @frame, @max_red)
}

// Returns the plan that the center would become at another cycle.
pub fn TimingSearch.center_at(self, cycle: Int, scaling: Scaling) -> Plan {
  proved require cycle >= 1 and has_time_for(cycle, @existing)
  proved require suits_cap(cycle, @existing, @max_red)
  claim result.cycle == cycle and is_safe_retiming(result, @existing)
  claim meets_cap(result, @max_red)

  plan_at(cycle, @center, @frame, @existing, @max_red, scaling)
}

// Carries the center to this cycle. The average isn't carried, so it has to be begun afterward.
pub fn TimingSearch.set_cycle(edit self, cycle: Int, scaling: Scaling) {
  proved require cycle >= 1 and has_time_for(cycle, @existing)
  proved require suits_cap(cycle, @existing, @max_red)
  claim @frame.cycle == cycle

  if cycle == @frame.cycle { return }
  frame = @existing.with_cycle(cycle)
  proof retiming_suits_cap(frame, @existing, @max_red)
  @center = rescaled(@center, @frame, frame, @max_red, scaling)
  @frame = frame
}

// Adds the center to an average of this many earlier ones.
pub fn TimingSearch.add_to_average(edit self, earlier: Int) {
  proved require 0 <= earlier < Int.max_value()

  weight = 1.0 / F64(earlier + 1)
  @average = moved(@average, difference(@center, @average, @frame), weight, @frame, @max_red)
}

pub fn TimingSearch.average_plan(self) -> Plan {
  claim result.cycle == @frame.cycle and is_safe_retiming(result, @existing)
  claim meets_cap(result, @max_red)

  repair(@average, @frame, @max_red)
}

// The more timings there are, the less one round says about each, so the shorter its step is.
fn step_size(frame: Plan, progress: F64) -> F64 {
  phase_count = frame.junctions.sum(junction => F64(junction.phases.size))
  (1.0 - 0.8 * progress) / phase_count.sqrt()
}

fn random_nudge(edit rng: random.Rng, frame: Plan, scale: F64) -> List<Timing> {
  claim fits(result, frame)

  // A nudge of under a second could be rounded away.
  green_size = max(green_nudge * F64(frame.cycle) * scale, 1.0)
  offset_size = max(offset_nudge * F64(frame.cycle) * scale, 1.0)

  // A platoon's delay depends on the lag from one junction to the next, so it's the lags that are
  // nudged, and each offset carries the later ones with it. The first is the reference.
  var nudge = List<Timing>(), offset = 0.0
  for junction in frame.junctions {
    // Half of the greens grow and half shrink, since the cycle would cancel a nudge to all alike.
    size = random_sign(edit rng) * green_size
    var greens = List.filled_by(junction.phases.size, at => if at % 2 == 0 { size } else { -size })
    rng.shuffle(edit greens)
    nudge.push(Timing { offset, greens })
    offset += random_sign(edit rng) * offset_size
  }

  nudge
}

fn random_sign(edit rng: random.Rng) -> F64 {
  if rng.chance(0.5) { 1.0 } else { -1.0 }
}

// Returns `start + factor * direction`, with its greens balanced to fill the cycle.
fn moved(
  start: [Timing],
  direction: [Timing],
  factor: F64,
  frame: Plan,
  max_red: RedCap,
) -> List<Timing> {
  proved require is_legal(frame) and fits(start, frame) and fits(direction, frame)
  claim fits(result, frame)

  List.filled_by(start.size, at => {
    timing = plus_scaled(start[at], direction[at], factor)
    phases = frame.junctions[at].phases
    Timing { ..timing, greens: balanced_greens(timing.greens, phases, frame.cycle, max_red) }
  })
}

fn difference(left: [Timing], right: [Timing], frame: Plan) -> List<Timing> {
  proved require fits(left, frame) and fits(right, frame)
  claim fits(result, frame)

  List.filled_by(frame.junctions.size, at => plus_scaled(left[at], right[at], -1.0))
}

// Returns `start + factor * direction`, for one junction.
fn plus_scaled(start: Timing, direction: Timing, factor: F64) -> Timing {
  proved require start.greens.size == direction.greens.size
  claim result.greens.size == start.greens.size

  Timing {
    offset: start.offset + factor * direction.offset,
    greens: List.filled_by(
      start.greens.size,
      at => start.greens[at] + factor * direction.greens[at],
    ),
  }
}
