// Runs two plans in the caller's simulator on one seed, so that both meet the same traffic.

must not panic

import ./plan { Plan }

// What the simulator found.
pub type Reply =
  // The average delay per vehicle in seconds, for each approach in the order that they were given.
  | delays(List<F64>)
  // The run failed, or the caller wants to stop.
  | stop

pub port Simulator {
  // Simulates a plan. The seed should decide the traffic, whatever the plan is.
  run(plan: Plan, seed: Int) -> Reply
}

// A delay of over 11 days is a marker or unset memory, and not a measurement.
pub const max_delay_seconds = 1_000_000

// Delays are kept as whole milliseconds, so that their sums are exact.
pub type Milliseconds = Int where 0 <= it <= max_delay_seconds * 1000

pub const milliseconds_per_second = 1000.0

// Each approach's delay under two plans, on one seed.
pub data Trial { seed: Int, baseline: List<Milliseconds>, candidate: List<Milliseconds> }

// Returns the average of an approach's two delays, in milliseconds.
pub fn Trial.average_delay(self, at: Size) -> F64 {
  proved require at < @baseline.size and at < @candidate.size

  F64(@baseline[at] + @candidate[at]) / 2.0
}

// Why a run was of no use. A case's number is the seed.
pub type RunProblem = stopped(Int) | wrong_delay_count(Int) | impossible_delay(Int)

RunProblem is Shown {
  fn text(self) -> Text {
    match self {
      :stopped(seed) => "the simulator stopped on seed {seed}"
      :wrong_delay_count(seed) => "on seed {seed}, there wasn't one delay for each approach"
      :impossible_delay(seed) =>
        "on seed {seed}, a delay wasn't a number from 0 to {max_delay_seconds} seconds"
    }
  }
}

spec fn is_possible(seconds: F64) -> Bool { 0.0 <= seconds <= 1_000_000.0 }

// Says that every run so far gave a possible delay for each approach.
pub spec fn were_replies_good(approach_count: Int) -> Bool {
  every Simulator.run(_, _) returned reply {
    reply is :delays(delays)
      and delays.size == approach_count
      and every seconds in delays { is_possible(seconds) }
  }
}

// Says that `delay` is the nearest millisecond. The slack is for the rounding of this test itself.
spec fn rounds_to(seconds: F64, delay: Milliseconds) -> Bool {
  (F64(delay) - seconds * 1000.0).abs() <= 0.500001
}

// Says that the simulator reported these delays for this plan and seed.
spec fn was_reported(plan: Plan, seed: Int, delays: [Milliseconds]) -> Bool {
  any Simulator.run(tested, used) returned :delays(seconds) {
    tested == plan
      and used == seed
      and seconds.size == delays.size
      and every at, delay in delays { rounds_to(seconds[at], delay) }
  }
}

pub spec fn was_run(trial: Trial, baseline: Plan, candidate: Plan) -> Bool {
  was_reported(baseline, trial.seed, trial.baseline)
    and was_reported(candidate, trial.seed, trial.candidate)
}

pub spec fn covers(trial: Trial, approach_count: Int) -> Bool {
  trial.baseline.size == approach_count and trial.candidate.size == approach_count
}

pub fn run_trial(baseline: Plan, candidate: Plan, seed: Int, approach_count: Size) -> Trial
    fails RunProblem {
  claim before Simulator.run(plan, used) {
    used == seed and (plan == baseline or plan == candidate)
  }

  claim every Simulator.run(_, used) returned _ { used == seed }
  claim if succeeds { result.seed == seed and covers(result, approach_count) }
  claim if succeeds {
    was_run(result, baseline, candidate) and Simulator.run.calls.size == 2
  }

  claim succeeds == were_replies_good(approach_count)

  Trial {
    seed,
    baseline: measure(baseline, seed, approach_count),
    candidate: measure(candidate, seed, approach_count),
  }
}

fn measure(plan: Plan, seed: Int, approach_count: Size) -> List<Milliseconds> fails RunProblem {
  claim succeeds == were_replies_good(approach_count)
  claim if succeeds {
    result.size == approach_count and was_reported(plan, seed, result)
  }

  :delays(reported) = Simulator.run(plan, seed) else fail :stopped(seed)
  if reported.size != approach_count { fail :wrong_delay_count(seed) }

  var delays = List<Milliseconds>()
  for seconds in reported {
    delays.push(to_milliseconds(seconds) else fail :impossible_delay(seed))
  }

  delays
}

fn to_milliseconds(seconds: F64) -> Milliseconds? {
  claim (result is not none) == is_possible(seconds)
  claim if result is some(delay) { rounds_to(seconds, delay) }

  // This comes first, or rounding would bring a delay that's just out of range into it.
  if not 0.0 <= seconds <= F64(max_delay_seconds) { return none }
  (seconds * 1000.0).round().to_int(0, max_delay_seconds * 1000)
}
