import random
import ./approach { overall_delay }
import ./plan { Junction, Phase }
import ./samples { FakeRoad, approaches_of, even_plan, junction }
import ./trial { Reply }

const no_limit = 10_000

// Searches at the plan's own cycle.
fn search_timings(
  existing: Plan,
  side_limit: Int,
  rounds: Int,
  first_seed: Int,
  max_red: RedCap = 0,
) -> Plan {
  approaches = approaches_of(existing, side_limit)
  search(existing, [existing.cycle], max_red, approaches, rounds, first_seed, 150)
}

// The distance between two offsets, by the shorter way round a cycle of 90.
fn distance(a: Int, b: Int) -> Int { min((a - b).floor_mod(90), (b - a).floor_mod(90)) }

test "it finds the best greens and lags, though the seeds differ far more than the plans"
    with Simulator = FakeRoad {} {
  existing = even_plan([7, 7, 7, 7])
  found = search_timings(existing, no_limit, 2000, each(0..8) * 10_000)

  expect found.junctions[0].offset == 7
  for at, signal in found.junctions {
    expect (signal.phases[0].green - 50).abs() <= 3
    if at > 0 {
      expect distance(signal.offset - found.junctions[at - 1].offset, 30) <= 3
    }
  }
}

fn true_delay(plan: Plan) -> F64 {
  with Simulator = FakeRoad { seed_noise: 0.0, run_noise: 0.0 } {
    trial = run_trial(plan, plan, 0, 2 * plan.junctions.size) catch e { panic("{e}") }
    overall_delay(approaches_of(plan, no_limit), trial.candidate)
  }
}

fn least_delay() -> F64 {
  junctions = [7, 37, 67, 7].map(offset => junction(offset, [50, 30]))
  true_delay(Plan { cycle: 90, junctions })
}

test "a short search gets within 1% of the least delay" with Simulator = FakeRoad {} {
  existing = even_plan([7, 7, 7, 7])
  found = search_timings(existing, no_limit, 200, each(0..10) * 1000)

  expect true_delay(found) < 1.01 * least_delay() and 1.4 * least_delay() < true_delay(existing)
}

// A FakeRoad on which one approach has a freak delay in one run, whatever the plan.
type FreakRun { number: Int, approach: Int, delay: F64, road: FakeRoad = FakeRoad {} }

FreakRun is Simulator {
  fn run(edit self, plan: Plan, seed: Int) -> Reply {
    var reply = @road.run(plan, seed)
    if @road.runs == @number and edit reply is :delays(delays) { delays[@approach] = @delay }
    reply
  }
}

fn delay_despite(take freak: FreakRun) -> F64 {
  existing = even_plan([7, 7, 7, 7])
  with Simulator = take freak { true_delay(search_timings(existing, no_limit, 200, 0)) }
}

test "one gridlocked run doesn't stall the search" {
  gridlock = FreakRun { number: 4, approach: 2, delay: 999_999.0 }
  expect delay_despite(gridlock) < 1.01 * least_delay()
}

// Among this many searches, a few miss by just over 1% even with no freak run.
test "a short search gets within 2% despite any one freak run" {
  approach = each(2, 5)
  delay = each(0.0, 1800.0, 1_000_000.0)
  for number in 1..=400 {
    expect delay_despite(FreakRun { number, approach, delay }) < 1.02 * least_delay()
  }
}

// A longer first green saves a little delay, but each second past 50 jams one more seed in forty.
type JamProne {}

JamProne is Simulator {
  fn run(self, plan: Plan, seed: Int) -> Reply {
    var traffic = random.new(seed)
    green = plan.junctions[0].phases[0].green
    is_jammed = traffic.below(40) < green - 50
    :delays([if is_jammed { 1800.0 } else { F64(plan.cycle - green) / 3.0 }, 1.0])
  }
}

test "the search usually stops short of plans that keep jamming" {
  existing = even_plan([0])
  var improved = 0
  for attempt in 0..100 {
    with Simulator = JamProne {} {
      found = search_timings(existing, no_limit, 200, attempt * 1000)
      if 40 < found.junctions[0].phases[0].green <= 50 { improved += 1 }
    }
  }

  expect improved >= 80
}

test "an offset crosses the end of the cycle, and can settle on it" {
  (start, best) = each((80, 10), (10, 80), (20, 0), (70, 0))
  existing = even_plan([0, start])
  with Simulator = FakeRoad { best_lag: best } {
    found = search_timings(existing, no_limit, 100, 0)
    expect distance(found.junctions[1].offset, best) <= 2
  }
}

test "a side road is kept just inside its limit, however busy the main road is" {
  existing = even_plan([0, 30])
  with Simulator = FakeRoad { seed_noise: 0.0, congestion: each(2.0, 6.0) } {
    // With noise, a green of 30 gives a delay of 20.5, and one of 35 gives 17.3.
    found = search_timings(existing, 21, 200, each(0..5) * 1000)
    expect found.junctions.all(signal => 30 <= signal.phases[1].green <= 35)
  }
}

test "a green that's best left at its minimum ends there"
    with Simulator = FakeRoad { congestion: 50.0 } {
  existing = even_plan([0])
  found = search_timings(existing, no_limit, 100, 0)
  expect found.junctions[0].phases.map(phase => phase.green) == [70, 10]
}

test "a search that starts far over the cap still finds the best greens within it"
    with Simulator = FakeRoad { run_noise: 0.0 } {
  existing = Plan { cycle: 90, junctions: [junction(0, each([10, 70], [70, 10]))] }
  found = search_timings(existing, no_limit, 200, 0, max_red: 60)
  expect found.junctions[0].phases.map(phase => phase.green) == [50, 30]
}

test "each round runs two different plans on its own seed" with Simulator = FakeRoad {} {
  existing = even_plan([0])
  _ = search_timings(existing, no_limit, 20, 500)

  calls = Simulator.run.calls
  expect calls.map(call => call.args.seed) == List.filled_by(40, at => 500 + at / 2)
  for round in 0..20 {
    expect calls[2 * round].args.plan != calls[2 * round + 1].args.plan
  }
}

test "nothing moves if every plan does the same" {
  existing = even_plan([0, 30])
  for _ in 0..20 { Simulator.run.answer_next(:delays([5.0, 5.0, 5.0, 5.0])) }
  expect search_timings(existing, no_limit, 10, 0) == existing
}

// Rewards a long first green on one seed, and finds all plans alike on the others.
type OneClue { seed: Int }

OneClue is Simulator {
  fn run(self, plan: Plan, seed: Int) -> Reply {
    red = plan.cycle - plan.junctions[0].phases[0].green
    :delays(List.filled(2 * plan.junctions.size, if seed == @seed { F64(red) } else { 1.0 }))
  }
}

test "the challenger is the search's average over its last quarter" {
  // The search takes one step, in this round of forty. A long cycle makes the step easy to measure.
  (round, share) = each((20, 1.0), (30, 1.0), (31, 0.9), (38, 0.2))
  existing = Plan { cycle: 9010, junctions: [junction(0, [4500, 4500])] }
  with Simulator = OneClue { seed: round } {
    found = search_timings(existing, no_limit, 40, 0)

    greens = Simulator.run.calls.map(call => call.args.plan.junctions[0].phases[0].green)
    step = F64(greens[78] + greens[79]) / 2.0 - 4500.0
    expect step > 100.0
    expect (F64(found.junctions[0].phases[0].green - 4500) - share * step).abs() <= 1.0
  }
}

test "on the shortest of cycles, no nudge is rounded away" with Simulator = OneClue { seed: -1 } {
  phases = List.filled(2, Phase { green: 2, min_green: 1, clearance: 0 })
  existing = Plan { cycle: 4, junctions: List.filled(2, Junction { offset: 0, phases }) }
  _ = search_timings(existing, no_limit, 20, 0)

  for call in Simulator.run.calls {
    second = call.args.plan.junctions[1]
    expect second.offset != 0 and second.phases != phases
  }
}

fn plans_tried(first_seed: Int) -> List<Plan> {
  existing = even_plan([0, 30])
  with Simulator = OneClue { seed: first_seed + 5 } {
    _ = search_timings(existing, no_limit, 20, first_seed) catch e { panic("{e}") }

    Simulator.run.calls.last_items(40).map(call => call.args.plan)
  }
}

test "the first seed decides the nudges" {
  expect plans_tried(7) == plans_tried(7)
  expect plans_tried(7) != plans_tried(8)
}
