// Searches by simultaneous perturbation (SPSA). Each round nudges every green and offset at once,
// runs that plan and its mirror image on one seed, and steps toward the one that did better. So a
// round takes two runs, however many timings there are. If there's a choice of cycles, some rounds
// compare two of those instead.

must not panic

import random
import ./approach { Approach, are_usable }
import ./cycle_search { CycleSearch }
import ./gains { GainHistory }
import ./plan { Plan, has_time_for, is_legal, is_safe_retiming }
import ./proposal { Timing, balanced_greens, fits, plan_at, repair, rescaled, timings_of }
import ./red_cap { RedCap, meets_cap, retiming_suits_cap, suits_cap }
import ./room { RoomRule }
import ./scaling { Scaling }
import ./score { Scorer }
import ./slopes { Observation, are_about, greens_in }
import ./start_cycle { start_cycle }
import ./trial { RunProblem, Simulator, run_trial, were_replies_good }
import ./trim { is_short_enough_to_trim, trimmed }

// The first round's nudges, as shares of the cycle. They shrink to half of this by the last round.
const green_nudge = 0.04
const offset_nudge = 0.1

// How many rounds the typical difference in score is averaged over.
const memory_rounds = 10

// The challenger is trimmed by what this many of the latest rounds showed.
const observed_rounds = 200

// Returns a challenger with one of the `cycles`, each of which has to be able to meet `max_red`.
// Round `n` uses the seed `first_seed + n`. The side roads are left enough room to pass a
// confirmation on that many `confirmation_seeds`.
pub fn search(
  existing: Plan,
  cycles: [Int],
  max_red: RedCap,
  approaches: [Approach],
  rounds: Int,
  first_seed: Int,
  confirmation_seeds: Int,
) -> Plan fails RunProblem {
  proved require is_legal(existing) and are_usable(approaches)
  proved require cycles.size > 0
  proved require every cycle in cycles { cycle >= 1 and has_time_for(cycle, existing) }
  proved require every cycle in cycles { suits_cap(cycle, existing, max_red) }
  proved require rounds >= 1 and first_seed + rounds <= Int.max_value()
  claim before Simulator.run(plan, _) {
    is_safe_retiming(plan, existing) and cycles.has(plan.cycle)
  }

  claim before Simulator.run(plan, _) { meets_cap(plan, max_red) }
  claim before Simulator.run(_, seed) { seed == first_seed + Simulator.run.calls.size / 2 }
  claim before Simulator.run(_, _) { were_replies_good(approaches.size) }
  claim every Simulator.run(_, used) returned _ { first_seed <= used < first_seed + rounds }
  claim if succeeds {
    is_safe_retiming(result, existing) and cycles.has(result.cycle)
  }

  claim if succeeds { meets_cap(result, max_red) }
  claim if succeeds { Simulator.run.calls.size == 2 * rounds }
  claim succeeds == were_replies_good(approaches.size)

  averaged_rounds = rounds.ceil_div(4)
  first_averaged = rounds - averaged_rounds
  room_rule = RoomRule.new(averaged_rounds, confirmation_seeds)
  var rng = random.new(first_seed)
  var scorer = Scorer.new(approaches, existing.junctions.size, room_rule)

  start = start_cycle(existing, cycles, max_red)
  var scaling = Scaling.cycle

  // The cycle holds still for the last quarter, so the challenger's timings are tuned for it.
  var cycle_search = CycleSearch.new(cycles, start, approaches, first_averaged)
  var frame = existing.with_cycle(cycle_search.current())
  var center = rescaled(timings_of(existing), existing, frame, max_red)
  var average = center, gains = GainHistory.new(memory_rounds)
  var observations = List<Observation>()
  for round in 0..rounds {
    invariant is_safe_retiming(frame, existing) and cycles.has(frame.cycle)
    invariant Simulator.run.calls.size == 2 * round and were_replies_good(approaches.size)
    invariant are_about(observations, existing, approaches.size)

    seed = first_seed + round
    if cycle_search.pair(round) is some((shorter, longer)) {
      baseline = plan_at(shorter, center, frame, existing, max_red, scaling)
      candidate = plan_at(longer, center, frame, existing, max_red, scaling)
      trial = run_trial(baseline, candidate, seed, approaches.size)

      // The scorer learns nothing here, since these plans may be far from the center.
      gain = scorer.gain(trial)
      if scaling.learn(gain, frame, max_red) { cycle_search.step(gain, round) }
      cycle_search.record(trial, (shorter, longer), round)
    } else {
      progress = F64(round) / F64(rounds)
      nudge = random_nudge(edit rng, frame, 1.0 - 0.5 * progress)
      behind = moved(center, nudge, -1.0, frame, max_red)
      ahead = moved(center, nudge, 1.0, frame, max_red)
      proof retiming_suits_cap(frame, existing, max_red)
      baseline = repair(behind, frame, max_red)
      candidate = repair(ahead, frame, max_red)
      trial = run_trial(baseline, candidate, seed, approaches.size)
      gain = scorer.gain(trial)
      scorer.learn(trial)
      cycle_search.record(trial, (frame.cycle, frame.cycle), round)
      if rounds - round <= observed_rounds and is_short_enough_to_trim(existing) {
        seen = Observation { baseline: greens_in(baseline), candidate: greens_in(candidate), trial }
        observations.push(seen)
      }

      if gains.weigh(gain) is some(strength) {
        // The direction is taken after balancing, which undoes any nudge past a minimum or the cap.
        step = step_size(frame, progress) * strength
        center = moved(center, difference(ahead, behind, frame), step, frame, max_red)
      }
    }

    cycle = cycle_search.current()
    if cycle != frame.cycle {
      previous = replace(edit frame, existing.with_cycle(cycle))
      center = rescaled(center, previous, frame, max_red, scaling)
    }

    // The center never stops jittering, so the challenger is its average over the last quarter.
    if round >= first_averaged {
      weight = 1.0 / F64(round - first_averaged + 1)
      average = moved(average, difference(center, average, frame), weight, frame, max_red)
    }
  }

  proof retiming_suits_cap(frame, existing, max_red)
  challenger = repair(average, frame, max_red)
  if not is_short_enough_to_trim(existing) { return challenger }
  trimmed(challenger, existing, max_red, approaches, observations, room_rule)
}

// The more timings there are, the less one round says about each, so the shorter its step is.
fn step_size(existing: Plan, progress: F64) -> F64 {
  phase_count = existing.junctions.sum(junction => F64(junction.phases.size))
  (1.0 - 0.8 * progress) / phase_count.sqrt()
}

fn random_nudge(edit rng: random.Rng, existing: Plan, scale: F64) -> List<Timing> {
  claim fits(result, existing)

  // A nudge of under a second could be rounded away.
  green_size = max(green_nudge * F64(existing.cycle) * scale, 1.0)
  offset_size = max(offset_nudge * F64(existing.cycle) * scale, 1.0)

  // A platoon's delay depends on the lag from one junction to the next, so it's the lags that are
  // nudged, and each offset carries the later ones with it. The first is the reference.
  var nudge = List<Timing>(), offset = 0.0
  for junction in existing.junctions {
    // Half of the greens grow and half shrink, since the cycle would cancel a nudge to all alike.
    size = random_sign(edit rng) * green_size
    var greens = List.filled_by(junction.phases.size, at => if at % 2 == 0 { size } else { -size })
    rng.shuffle(edit greens)
    nudge.push(Timing { offset, greens })
    offset += random_sign(edit rng) * offset_size
  }

  nudge
}

fn random_sign(edit rng: random.Rng) -> F64 {
  if rng.chance(0.5) { 1.0 } else { -1.0 }
}

// Returns `start + factor * direction`, with its greens balanced to fill the cycle.
fn moved(
  start: [Timing],
  direction: [Timing],
  factor: F64,
  existing: Plan,
  max_red: RedCap,
) -> List<Timing> {
  proved require is_legal(existing) and fits(start, existing) and fits(direction, existing)
  claim fits(result, existing)

  List.filled_by(start.size, at => {
    timing = sum(start[at], direction[at], factor)
    phases = existing.junctions[at].phases
    Timing { ..timing, greens: balanced_greens(timing.greens, phases, existing.cycle, max_red) }
  })
}

fn difference(left: [Timing], right: [Timing], existing: Plan) -> List<Timing> {
  proved require fits(left, existing) and fits(right, existing)
  claim fits(result, existing)

  List.filled_by(existing.junctions.size, at => sum(left[at], right[at], -1.0))
}

fn sum(start: Timing, direction: Timing, factor: F64) -> Timing {
  proved require start.greens.size == direction.greens.size
  claim result.greens.size == start.greens.size

  Timing {
    offset: start.offset + factor * direction.offset,
    greens: List.filled_by(
      start.greens.size,
      at => start.greens[at] + factor * direction.greens[at],
    ),
  }
}
