import ./approach { overall_delay }
import ./samples { FakeRoad, approaches_of, even_plan, junction }

const no_limit = 10_000

// The distance between two offsets, by the shorter way round a cycle of 90.
fn distance(a: Int, b: Int) -> Int { min((a - b).floor_mod(90), (b - a).floor_mod(90)) }

test "it finds the best greens and lags, though the seeds differ far more than the plans"
    with Simulator = FakeRoad {} {
  existing = even_plan([7, 7, 7, 7])
  found = search(existing, approaches_of(existing, no_limit), 2000, each(0..8) * 10_000)

  expect found.junctions[0].offset == 7
  for at, signal in found.junctions {
    expect (signal.phases[0].green - 50).abs() <= 3
    if at > 0 {
      expect distance(signal.offset - found.junctions[at - 1].offset, 30) <= 3
    }
  }
}

fn true_delay(plan: Plan) -> F64 {
  with Simulator = FakeRoad { seed_noise: 0.0, run_noise: 0.0 } {
    trial = run_trial(plan, plan, 0, 2 * plan.junctions.size) catch e { panic("{e}") }
    overall_delay(approaches_of(plan, no_limit), trial.candidate)
  }
}

test "a short search gets within 1% of the least delay" with Simulator = FakeRoad {} {
  existing = even_plan([7, 7, 7, 7])
  found = search(existing, approaches_of(existing, no_limit), 200, each(0..10) * 1000)

  best = Plan { cycle: 90, junctions: [7, 37, 67, 7].map(offset => junction(offset, [50, 30])) }
  expect true_delay(found) < 1.01 * true_delay(best)
    and 1.4 * true_delay(best) < true_delay(existing)
}

test "an offset crosses the end of the cycle, and can settle on it" {
  (start, best) = each((80, 10), (10, 80), (20, 0), (70, 0))
  existing = even_plan([0, start])
  with Simulator = FakeRoad { best_lag: best } {
    found = search(existing, approaches_of(existing, no_limit), 100, 0)
    expect distance(found.junctions[1].offset, best) <= 2
  }
}

test "a side road is kept just inside its limit, however busy the main road is" {
  existing = even_plan([0, 30])
  with Simulator = FakeRoad { seed_noise: 0.0, congestion: each(2.0, 6.0) } {
    // With noise, a green of 30 gives a delay of 20.5, and one of 35 gives 17.3.
    found = search(existing, approaches_of(existing, 21), 200, each(0..5) * 1000)
    expect found.junctions.all(signal => 30 <= signal.phases[1].green <= 35)
  }
}

test "a green that's best left at its minimum ends there"
    with Simulator = FakeRoad { congestion: 50.0 } {
  existing = even_plan([0])
  found = search(existing, approaches_of(existing, no_limit), 100, 0)
  expect found.junctions[0].phases.map(phase => phase.green) == [70, 10]
}

test "each round runs two different plans on its own seed" with Simulator = FakeRoad {} {
  existing = even_plan([0])
  _ = search(existing, approaches_of(existing, no_limit), 20, 500)

  calls = Simulator.run.calls
  expect calls.map(call => call.args.seed) == List.filled_by(40, at => 500 + at / 2)
  for round in 0..20 {
    expect calls[2 * round].args.plan != calls[2 * round + 1].args.plan
  }
}

test "nothing moves if every plan does the same" {
  existing = even_plan([0, 30])
  for _ in 0..20 { Simulator.run.answer_next(:delays([5.0, 5.0, 5.0, 5.0])) }
  expect search(existing, approaches_of(existing, no_limit), 10, 0) == existing
}
