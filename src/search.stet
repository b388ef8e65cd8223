// Searches for a challenger. Each round runs two plans on one seed. Most rounds nudge the greens
// and offsets, and if there's a choice of cycles, some compare two of those instead.

must not panic

import ./approach { Approach, are_usable }
import ./cycle_search { CycleSearch }
import ./plan { Plan, has_time_for, is_legal, is_safe_retiming }
import ./red_cap { RedCap, meets_cap, suits_cap }
import ./room { RoomRule }
import ./scaling { Scaling }
import ./score { Scorer }
import ./slopes { Observation, are_about, greens_in }
import ./start_cycle { start_cycle }
import ./timing_search { Nudge, TimingSearch }
import ./trial { RunProblem, Simulator, run_trial, were_replies_good }
import ./trim { is_short_enough_to_trim, trimmed }

// The challenger is trimmed by what this many of the latest rounds showed.
const observed_rounds = 200

// Returns a challenger with one of the `cycles`, each of which has to be able to meet `max_red`.
// Round `n` uses the seed `first_seed + n`. The side roads are left enough room to pass a
// confirmation on that many `confirmation_seeds`.
pub fn search(
  existing: Plan,
  cycles: [Int],
  max_red: RedCap,
  approaches: [Approach],
  rounds: Int,
  first_seed: Int,
  confirmation_seeds: Int,
) -> Plan fails RunProblem {
  proved require is_legal(existing) and are_usable(approaches)
  proved require cycles.size > 0
  proved require every cycle in cycles { cycle >= 1 and has_time_for(cycle, existing) }
  proved require every cycle in cycles { suits_cap(cycle, existing, max_red) }
  proved require rounds >= 1 and first_seed + rounds <= Int.max_value()
  claim before Simulator.run(plan, _) {
    is_safe_retiming(plan, existing) and cycles.has(plan.cycle)
  }

  claim before Simulator.run(plan, _) { meets_cap(plan, max_red) }
  claim before Simulator.run(_, seed) { seed == first_seed + Simulator.run.calls.size / 2 }
  claim before Simulator.run(_, _) { were_replies_good(approaches.size) }
  claim every Simulator.run(_, used) returned _ { first_seed <= used < first_seed + rounds }
  claim if succeeds {
    is_safe_retiming(result, existing) and cycles.has(result.cycle)
  }

  claim if succeeds { meets_cap(result, max_red) }
  claim if succeeds { Simulator.run.calls.size == 2 * rounds }
  claim succeeds == were_replies_good(approaches.size)

  var state =
    Search.new(existing, cycles, max_red, approaches, rounds, first_seed, confirmation_seeds)
  for round in 0..rounds {
    invariant Simulator.run.calls.size == 2 * round and were_replies_good(approaches.size)

    seed = first_seed + round
    match state.cycle_search.pair(round) {
      some((shorter, longer)) => state.compare_cycles(shorter, longer, round, seed)
      none => state.nudge_timings(round, seed)
    }

    state.end_round(round)
  }

  state.challenger()
}

// What's carried from one round to the next.
type Search {
  rounds: Int,
  // The center never stops jittering, so the challenger is its average from this round on.
  first_averaged: Int,
  room_rule: RoomRule,
  scorer: Scorer,
  cycle_search: CycleSearch,
  scaling: Scaling = :cycle,
  timing_search: TimingSearch,
  observations: List<Observation> = [],
}
  claim 0 <= @first_averaged < @rounds and @cycle_search.approaches == @scorer.approaches
  claim are_about(@observations, @timing_search.existing, @scorer.approaches.size)
  claim @cycle_search.allowed.has(@timing_search.frame.cycle)
  claim every cycle in @cycle_search.allowed {
    cycle >= 1
      and has_time_for(cycle, @timing_search.existing)
      and suits_cap(cycle, @timing_search.existing, @timing_search.max_red)
  }

fn Search.new(
  existing: Plan,
  cycles: [Int],
  max_red: RedCap,
  approaches: [Approach],
  rounds: Int,
  first_seed: Int,
  confirmation_seeds: Int,
) -> Search {
  proved require is_legal(existing) and are_usable(approaches) and rounds >= 1
  proved require cycles.size > 0 and every cycle in cycles {
    cycle >= 1 and has_time_for(cycle, existing) and suits_cap(cycle, existing, max_red)
  }

  // The cycle holds still for the last quarter, so the challenger's timings are tuned for it.
  averaged_rounds = rounds.ceil_div(4)
  first_averaged = rounds - averaged_rounds
  room_rule = RoomRule.new(averaged_rounds, confirmation_seeds)
  start = start_cycle(existing, cycles, max_red)
  Search {
    rounds,
    first_averaged,
    room_rule,
    scorer: Scorer.new(approaches, existing.junctions.size, room_rule),
    cycle_search: CycleSearch.new(cycles, start, approaches, first_averaged),
    timing_search: TimingSearch.new(existing, start, max_red, first_seed),
  }
}

// The scorer learns nothing from such a round, since its plans may be far from the center.
fn Search.compare_cycles(edit self, shorter: Int, longer: Int, round: Int, seed: Int)
    fails RunProblem {
  proved require @cycle_search.allowed.has(shorter) and @cycle_search.allowed.has(longer)

  baseline = @timing_search.center_at(shorter, @scaling)
  candidate = @timing_search.center_at(longer, @scaling)
  trial = run_trial(baseline, candidate, seed, @scorer.approaches.size)

  gain = @scorer.gain(trial)
  moves_cycle = @scaling.learn(gain, @timing_search.frame, @timing_search.max_red)
  if moves_cycle { @cycle_search.step(gain, round) }
  @cycle_search.record(trial, (shorter, longer), round)
}

fn Search.nudge_timings(edit self, round: Int, seed: Int) fails RunProblem {
  proved require 0 <= round < @rounds

  progress = F64(round) / F64(@rounds)
  Nudge { behind, ahead, direction } = @timing_search.nudge(progress)
  trial = run_trial(behind, ahead, seed, @scorer.approaches.size)

  // The trial is scored at the prices from before it.
  @timing_search.step(direction, @scorer.gain(trial), progress)
  @scorer.learn(trial)
  @cycle_search.record(trial, (behind.cycle, ahead.cycle), round)
  if @will_trim() and @rounds - round <= observed_rounds {
    seen = Observation { baseline: greens_in(behind), candidate: greens_in(ahead), trial }
    @observations.push(seen)
  }
}

fn Search.end_round(edit self, round: Int) {
  proved require 0 <= round < @rounds

  @timing_search.set_cycle(@cycle_search.current(), @scaling)
  if round >= @first_averaged { @timing_search.add_to_average(round - @first_averaged) }
}

fn Search.challenger(self) -> Plan {
  average = @timing_search.average_plan()
  if not @will_trim() { return average }

  existing = @timing_search.existing
  trimmed(average, existing, @timing_search.max_red, @scorer.approaches, @observations, @room_rule)
}

fn Search.will_trim(self) -> Bool { is_short_enough_to_trim(@timing_search.existing) }
