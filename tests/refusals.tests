// Bad input is refused before any run, and a bad reply ends the tuning.

import random
import ../greenwave { Options, Problem, tune }
import ../src/plan { Phase }
import ../src/samples { FakeRoad, approaches_of, even_plan, one_junction, plan_of, reds_of }
import ../src/trial { Simulator }
import ./helpers { cycles_from, expect_safe, plan_needing_68, plans_run, refusal, short }
import ./simulators { Static }

test "bad input is explained, and nothing is run" {
  good = even_plan([0])
  expect refusal(even_plan([0, 90]), 60, short)
    == "junctions[1] has an offset that's outside the cycle"
  expect refusal(good, 0, short)
    == "approaches[1] has to have a delay limit from 1 to 1000000 seconds"
  expect refusal(good, 60, Options { rounds: 0 }) == "the search needs at least one round"
  expect refusal(good, 60, Options { confirmation_seeds: each(1, 1_000_001) })
    == "confirmation_seeds has to be from 2 to 1000000"
  expect refusal(good, 60, Options { first_seed: Int.max_value() - 349 })
    == "there aren't enough seeds after first_seed"
  expect Simulator.run never called
}

test Problem.message {
  :plan(:missing_minimum(2))     => "junctions[2] has a minimum green of less than a second"
  :plan(:green_below_minimum(2)) => "junctions[2] has a green that's shorter than its minimum"
  :plan(:negative_clearance(2))  => "junctions[2] has a negative clearance time"
  :run(:stopped(7))              => "the simulator stopped on seed 7"
}

test "a bad range of cycles is explained, and nothing is run" {
  bad_min = "min_cycle has to be from 1 to 600"
  bad_max = "max_cycle has to be from 1 to 600"
  bad_step = "cycle_step has to be from 0 to 600"
  none_allowed = "no cycle from min_cycle to max_cycle is a multiple of cycle_step and at least 40 "
    + "seconds, which the minimums and clearances need"

  (options, message) = each(
    (cycles_from(0, 120), bad_min),
    (cycles_from(60, 0), bad_max),
    (cycles_from(-1, 120), bad_min),
    (cycles_from(120, 60), "min_cycle is greater than max_cycle"),
    (cycles_from(60, 601), bad_max),
    (cycles_from(60, 120, -5), bad_step),
    (cycles_from(60, 120, 601), bad_step),
    (cycles_from(0, 0, 5), bad_min),
    (cycles_from(61, 64, 5), none_allowed),
    (Options { ..cycles_from(61, 64, 5), max_red: 10 }, none_allowed),
  )

  expect refusal(one_junction(90), 50, options) == message
  expect Simulator.run never called
}

test "the widest range gives an outcome, with any step" with Simulator = FakeRoad {} {
  expect refusal(one_junction(90), 50, cycles_from(1, 600, each(0, 600))) == "accepted"
}

test "if no cycle is allowed, the refusal says how long one has to be" {
  options = each(cycles_from(40, 67), cycles_from(40, 69, 5))
  expect refusal(plan_needing_68(), 50, options).contains("at least 68 seconds")
  expect Simulator.run never called
}

test "a cap that's out of range is explained, and nothing is run" {
  max_red = each(Int.min_value(), -1, 601, Int.max_value())
  expect refusal(one_junction(90), 50, Options { max_red }) == "max_red has to be from 0 to 600"
  expect Simulator.run never called
}

test "a cap that no plan can meet is explained, and nothing is run" {
  (existing, options) = each(
    (one_junction(90), Options { max_red: 44 }),
    (one_junction(90), Options { ..cycles_from(100, 180), max_red: 49 }),
    (plan_needing_68(), Options { ..cycles_from(1, 600), max_red: 47 }),
    (one_junction(Int.max_value() - 1), Options { max_red: 600 }),
  )

  expect refusal(existing, 50, options)
    == "no legal plan with an allowed cycle keeps every red within max_red"
  expect Simulator.run never called
}

// Tries every way to share a cycle among three phases.
fn has_plan_within(max_red: Int, cycle: Int, phases: [Phase]) -> Bool {
  needs = phases.map(phase => phase.min_green + phase.clearance)
  for first in needs[0]..cycle {
    for second in needs[1]..cycle {
      third = cycle - first - second
      reds = [second + third, first + third, first + second]
      if third >= needs[2] and reds.all(red => red <= max_red) { return true }
    }
  }

  false
}

test "a cap is refused only if no plan meets it, and is otherwise met" (seed: i32) {
  var rng = random.new(seed)
  existing = plan_of(List.filled_by(3, _ => (8 + rng.below(8), 1 + rng.below(8), rng.below(4))))
  shortest = existing.shortest_cycle() + rng.below(5)
  max_red = shortest / 2 + rng.below(shortest / 2)
  range = cycles_from(shortest, shortest + 9)
  options = Options { ..range, max_red, rounds: 1 + rng.below(20), confirmation_seeds: 2 }
  can_be_met = List.filled_by(10, extra => shortest + extra).any(cycle => {
    has_plan_within(max_red, cycle, existing.junctions[0].phases)
  })

  with Simulator = Static { rng, longest: 100.0 } {
    expect (refusal(existing, 60, options) == "accepted") == can_be_met
    for at, tested in plans_run() {
      if at >= 2 * options.rounds and at % 2 == 0 { continue }
      expect reds_of(tested).all(red => red <= max_red)
      expect_safe(tested.junctions[0], existing.junctions[0].phases, tested.cycle)
    }
  }
}

test "the simulator can stop the search or the confirmation" {
  good_runs = each(0, 79, 80, 99)
  for _ in 0..good_runs { Simulator.run.answer_next(:delays([1.0, 1.0])) }
  Simulator.run.answer_next(:stop)

  existing = even_plan([0])
  seed = 100 + good_runs / 2
  expect tune(existing, approaches_of(existing, 1000), short) fails :run(:stopped(seed))
  expect Simulator.run.calls.size == good_runs + 1
}

test "an impossible delay ends the search or the confirmation, and its seed is named" {
  good_runs = each(0, 79, 80, 99)
  for _ in 0..good_runs { Simulator.run.answer_next(:delays([1.0, 1.0])) }
  Simulator.run.answer_next(:delays([1.0, each(-0.0004, 1_000_000.0004)]))

  expect refusal(even_plan([0]), 1000, short)
    == "on seed {100 + good_runs / 2}, a delay wasn't a number from 0 to 1000000 seconds"
  expect Simulator.run.calls.size == good_runs + 1
}
