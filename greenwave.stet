// Tunes the cycle, green times and offsets of the signals along a road, by trying plans in the
// caller's simulator.

must not panic

import ./src/approach { Approach, ApproachProblem, are_usable, check_approaches }
import ./src/cycles { CycleProblem, CycleRange, allowed_cycles, is_allowed, is_usable }
import ./src/plan { Plan, PlanProblem, has_time_for, is_legal, is_safe_retiming }
import ./src/red_cap { RedCap, can_meet_cap, longest_cap, meets_cap, suits_cap }
import ./src/report {
  Report, describes, due_verdict, explains_flag, is_honest, is_honest_overall, judge, keeps_limits,
  max_trials, saving,
}
import ./src/search { search }
import ./src/trial { RunProblem, Simulator, Trial, covers, run_trial, was_run, were_replies_good }

// Plans are only ever run in pairs, on one seed.
claim never uses Simulator except [run_trial]

// Tuning uses `rounds + confirmation_seeds` consecutive seeds, and runs the simulator twice on
// each.
pub data Options {
  // The length of the search.
  rounds: Int = 200,
  // How many fresh seeds the challenger and the existing plan are compared on. The default has a
  // 95% chance of meeting a jam that comes on one seed in 50.
  confirmation_seeds: Int = 150,
  // To tune again on unused seeds, pass the last outcome's `next_seed`.
  first_seed: Int = 1,
  // The shortest and longest cycles to try, from 1 to 600 seconds. If these and `cycle_step` are
  // all 0, the cycle stays fixed.
  min_cycle: Int = 0,
  max_cycle: Int = 0,
  // Only multiples of this are tried, and 0 means 1.
  cycle_step: Int = 0,
  // The longest that any phase may stay red in the search's plans and the challenger, up to 600
  // seconds. A red is the cycle less that phase's green and clearance, and 0 means no cap.
  max_red: Int = 0,
}

export fn default_options() -> Options { Options {} }

pub data Outcome {
  // The plan to use, which is the challenger if it was adopted, and otherwise the existing plan.
  plan: Plan,
  challenger: Plan,
  // How the challenger did against the existing plan, whether or not it was adopted.
  report: Report,
  // The runs behind the report, in milliseconds. The baseline is the existing plan.
  trials: List<Trial>,
  // The first seed that wasn't used.
  next_seed: Int,
}

pub type Problem =
  | plan(PlanProblem)
  | approaches(ApproachProblem)
  | no_rounds
  | bad_confirmation_count
  | seeds_overflow
  | run(RunProblem)
  | cycles(CycleProblem)
  | bad_max_red
  | max_red_too_short

export fn Problem.message(self) -> Text {
  match self {
    :plan(problem) => "{problem}"
    :approaches(problem) => "{problem}"
    :no_rounds => "the search needs at least one round"
    :bad_confirmation_count => "confirmation_seeds has to be from 2 to {max_trials}"
    :seeds_overflow => "there aren't enough seeds after first_seed"
    :run(problem) => "{problem}"
    :cycles(problem) => "{problem}"
    :bad_max_red => "max_red has to be from 0 to {longest_cap}"
    :max_red_too_short => "no legal plan with an allowed cycle keeps every red within max_red"
  }
}

spec fn are_valid(options: Options) -> Bool {
  options.rounds >= 1
    and 2 <= options.confirmation_seeds <= 1_000_000
    and options.first_seed + options.rounds + options.confirmation_seeds <= Int.max_value()
}

spec fn is_usable_cap(max_red: Int, range: CycleRange, existing: Plan) -> Bool {
  if max_red == 0 { return true }
  1 <= max_red <= 600 and any cycle: Int {
    is_allowed(cycle, range, existing) and suits_cap(cycle, existing, max_red)
  }
}

// Searches for a better plan than the existing one, and then compares the two on fresh seeds.
export fn tune(existing: Plan, approaches: [Approach], options: Options) -> Outcome fails Problem {
  // Every plan that's tested or returned is safe.
  claim before Simulator.run(plan, _) { is_legal(plan) and is_safe_retiming(plan, existing) }
  claim if succeeds { is_safe_retiming(result.plan, existing) }
  claim if succeeds { is_safe_retiming(result.challenger, existing) }

  // Each has an allowed cycle, apart from the existing plan, which is only run to confirm against.
  spec given = CycleRange {
    min_cycle: options.min_cycle,
    max_cycle: options.max_cycle,
    step: options.cycle_step,
  }

  spec boundary = options.first_seed + options.rounds
  claim before Simulator.run(plan, seed) {
    is_allowed(plan.cycle, given, existing) or (plan == existing and seed >= boundary)
  }

  claim if succeeds { is_allowed(result.challenger.cycle, given, existing) }

  // No red is over the cap, except in the existing plan when it's run to confirm against.
  claim before Simulator.run(plan, seed) {
    meets_cap(plan, options.max_red) or (plan == existing and seed >= boundary)
  }

  claim if succeeds { meets_cap(result.challenger, options.max_red) }

  // The trials are what the simulator reported for the two plans, on seeds that were still unused.
  claim if succeeds {
    confirm(existing, result.challenger, boundary) returned result.trials
  }

  claim before confirm(fresh_seed: fresh) {
    every Simulator.run(_, used) returned _ { used < fresh }
  }

  claim if succeeds { result.trials.size == options.confirmation_seeds }
  claim if succeeds {
    every Simulator.run(_, used) returned _ { options.first_seed <= used < result.next_seed }
  }

  // The seeds are consecutive, and each is run twice, so no run is skipped or retried.
  spec seed_count = options.rounds + options.confirmation_seeds
  claim before Simulator.run(_, seed) { seed == options.first_seed + Simulator.run.calls.size / 2 }
  claim if succeeds { Simulator.run.calls.size == 2 * seed_count }
  claim if succeeds { result.next_seed == options.first_seed + seed_count }

  // The report shows what those trials measured.
  claim if succeeds { describes(result.report, approaches, result.trials) }
  claim if succeeds {
    is_honest_overall(result.report.overall, approaches, result.trials)
  }

  claim if succeeds {
    every at, shown in result.report.approaches {
      is_honest(shown, approaches[at].road, result.trials, at)
    }
  }

  // A side road is flagged exactly when its shown delay plus its shown margin is over its limit.
  claim if succeeds {
    every at, shown in result.report.approaches { explains_flag(shown, approaches[at].road) }
  }

  // The challenger is adopted exactly when it won them by more than the margin of error, with no
  // side road flagged.
  claim if succeeds {
    due = due_verdict(result.report, approaches, result.trials)
    result.report.verdict == if result.challenger == existing { :same_plan } else { due }
  }

  claim if succeeds {
    result.plan == if result.report.verdict is :adopted { result.challenger } else { existing }
  }

  // Whatever the margins are, a new plan never did worse overall or broke a side road's limit.
  claim if succeeds and result.plan != existing {
    saving(approaches, result.trials) > 0 and keeps_limits(approaches, result.trials)
  }

  // Bad input is refused before any run, and good input is never refused.
  spec is_good_input = is_legal(existing)
    and are_usable(approaches)
    and are_valid(options)
    and is_usable(given, existing)
    and is_usable_cap(options.max_red, given, existing)
  claim if is_good_input { succeeds or fails :run(_) } else { fails and Simulator.run never called }

  // The first bad reply ends the tuning, and without one there's always an outcome.
  claim before Simulator.run(_, _) { were_replies_good(approaches.size) }
  claim if is_good_input { succeeds == were_replies_good(approaches.size) }
  claim terminates

  existing.check() catch problem { fail :plan(problem) }
  check_approaches(approaches) catch problem { fail :approaches(problem) }
  options.check()
  max_red = RedCap.of(options.max_red) else fail :bad_max_red
  cycles = cycles_to_search(options.cycle_range(), existing, max_red)

  fresh_seed = options.first_seed + options.rounds
  count = options.confirmation_seeds
  challenger = search(
    existing, cycles, max_red, approaches, options.rounds, options.first_seed, count,
  ) catch problem {
    fail :run(problem)
  }

  trials = confirm(existing, challenger, fresh_seed, count, approaches.size) catch problem {
    fail :run(problem)
  }

  // A simulator that isn't quite repeatable could otherwise have a plan beat itself.
  var report = judge(approaches, trials)
  if challenger == existing { report.verdict = :same_plan }

  plan = if report.verdict is :adopted { challenger } else { existing }
  Outcome { plan, challenger, report, trials, next_seed: fresh_seed + count }
}

fn Options.check(self) fails Problem {
  claim succeeds == are_valid(self)

  if @rounds < 1 { fail :no_rounds }

  // One seed would give no margin of error.
  if not 2 <= @confirmation_seeds <= max_trials { fail :bad_confirmation_count }
  if i128(@first_seed) + @rounds + @confirmation_seeds > Int.max_value() { fail :seeds_overflow }
}

fn Options.cycle_range(self) -> CycleRange {
  CycleRange { min_cycle: @min_cycle, max_cycle: @max_cycle, step: @cycle_step }
}

// Returns the allowed cycles at which the cap can be met.
fn cycles_to_search(range: CycleRange, existing: Plan, max_red: RedCap) -> List<Int> fails Problem {
  proved require is_legal(existing)
  claim succeeds == (is_usable(range, existing) and is_usable_cap(max_red, range, existing))
  claim if succeeds {
    result.size > 0 and every cycle in result {
      is_allowed(cycle, range, existing)
        and cycle >= 1
        and has_time_for(cycle, existing)
        and suits_cap(cycle, existing, max_red)
    }
  }

  allowed = allowed_cycles(range, existing) catch problem { fail :cycles(problem) }
  var cycles = List<Int>()
  for at, cycle in allowed {
    invariant if cycles.is_empty() {
      every earlier in allowed[..at] { not suits_cap(earlier, existing, max_red) }
    }

    if can_meet_cap(existing, cycle, max_red) { cycles.push(cycle) }
  }

  if cycles.is_empty() { fail :max_red_too_short }
  cycles
}

fn confirm(
  existing: Plan,
  challenger: Plan,
  fresh_seed: Int,
  count: Size,
  approach_count: Size,
) -> List<Trial> fails RunProblem {
  proved require fresh_seed + count <= Int.max_value()
  claim every Simulator.run(_, seed) returned _ { fresh_seed <= seed < fresh_seed + count }
  claim succeeds == were_replies_good(approach_count)
  claim if succeeds {
    result.size == count and Simulator.run.calls.size == 2 * count
  }

  claim if succeeds {
    every at, trial in result {
      trial.seed == fresh_seed + at
        and covers(trial, approach_count)
        and was_run(trial, existing, challenger)
    }
  }

  var trials = List<Trial>()
  for seed in fresh_seed..fresh_seed + count {
    invariant Simulator.run.calls.size == 2 * (seed - fresh_seed)

    trials.push(run_trial(existing, challenger, seed, approach_count))
  }

  trials
}
