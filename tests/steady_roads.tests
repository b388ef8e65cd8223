// A steady side road, which has no noise, ends within any limit that our plan meets.

import random
import ../greenwave { Options, Outcome, tune }
import ../src/approach { Approach }
import ../src/plan { Plan }
import ../src/samples {
  even_plan, greens_of, junction, main_road, one_junction, plan_of, reds_of, side_road,
}
import ../src/trial { Simulator }
import ./helpers { plans_run }
import ./simulators { Waiter, Waits, road_per_phase, two_phase_waits }

// The longest first green is 95, where the side road waits 96 seconds.
test "a steady side road ends within a limit that's reached just before its minimum green"
    with Simulator = two_phase_waits(extra: 1.0) {
  limit = each(92..=96)
  options = Options { first_seed: 1 + each(0..20) * 10_000 }
  outcome = tune(one_junction(120), [main_road, side_road(limit)], options)
  expect outcome.report.verdict == :adopted and limit - 3 <= greens_of(outcome.plan)[0] < limit
}

// A cap of 50 allows a first green of 45, where the side road waits 45.25 seconds.
test "a steady side road ends within a limit that's reached just before the cap"
    with Simulator = two_phase_waits(extra: 0.25) {
  options = Options { max_red: each(0, 49, 50, 51), first_seed: 1 + each(0..20) * 10_000 }
  outcome = tune(one_junction(90), [main_road, side_road(45)], options)
  expect outcome.report.verdict == :adopted and greens_of(outcome.plan)[0] is 43 | 44
}

test "a steady side road ends within any limit that our plan meets, and not far within" {
  var rng = random.new(each(0..150))
  cycle = rng.between(50, 200)
  green = rng.between(10, cycle - 20)
  junctions = List.filled(rng.between(1, 2), junction(0, [green, cycle - 10 - green]))
  longest_red = max(green + 5, cycle - green - 5)
  max_red = if rng.chance(0.5) { longest_red + rng.below(12) } else { 0 }
  longest = if max_red == 0 { cycle - 20 } else { min(cycle - 20, max_red - 5) }
  extra = F64(1 + rng.below(20)) / 20.0

  with Simulator = two_phase_waits(extra, junctions.size, [1.0, 3.0, 10.0][rng.below(3)]) {
    for limit in green + 1..=longest + 3 {
      if green + 2 < limit < longest - 5 and limit % 16 != 0 { continue }
      approaches = junctions.flat_map(_ => [main_road, side_road(limit)])
      outcome = tune(Plan { cycle, junctions }, approaches, Options { max_red, first_seed: limit })
      best = min(limit - 1, longest)
      expect outcome.challenger.junctions.all(signal => best - 2 <= signal.phases[0].green <= best)
    }
  }
}

test "a steady side road is trimmed to exactly its limit"
    with Simulator = two_phase_waits(extra: 1.0) {
  outcome = tune(one_junction(120), [main_road, side_road(95)], Options {})
  expect outcome.report.verdict == :adopted and greens_of(outcome.challenger) == [94, 16]
  expect outcome.report.overall.existing == 63.5 and outcome.report.overall.challenger == 37.5

  side = outcome.report.approaches[1]
  expect side.delay.existing == 56.0 and side.delay.challenger == 95.0 and not side.is_over_limit
  expect plans_run()[398..400].map(plan => greens_of(plan)[0]) == [91, 95]
}

test "a road of 200 junctions is trimmed, and a longer one isn't" {
  (count, greens, delay) = each((200, (94, 94), "37.500"), (201, (48, 67), "61.470"))
  existing = even_plan(List.filled(count, 0), 120, min_green: 15)
  outcome = with Simulator = two_phase_waits(extra: 1.0, junction_count: count) {
    tune(existing, existing.junctions.flat_map(_ => [main_road, side_road(95)]), Options {})
  }

  found = outcome.challenger.junctions.map(signal => signal.phases[0].green).sorted()
  expect (found[0], found[count - 1]) == greens
  expect outcome.report.verdict == :adopted and outcome.report.overall.existing == 63.5
  expect outcome.report.overall.challenger.to_fixed(3) == delay
}

// Tunes a `road_per_phase`, where each junction's side roads have these limits.
fn tune_waits(
  existing: Plan,
  limits: [Int],
  main_share: F64,
  extra: F64,
  options: Options,
) -> Outcome {
  approaches = existing.junctions.flat_map(_ => [main_road] + limits.map(side_road))
  with Simulator = road_per_phase(existing.junctions.size, limits.size + 1, main_share, extra) {
    tune(existing, approaches, options)
  }
}

test "a steady side road ends within its limit, though its phase is the middle one" {
  options = Options { first_seed: 1 + each(0..20) * 10_000 }
  outcome = tune_waits(plan_of(List.filled(3, (35, 15, 5))), [96, 104], 1.0, 0.25, options)
  expect outcome.report.verdict == :adopted and 59 <= greens_of(outcome.plan)[0] <= 63
}

test "of three steady side roads, one needs just a second more than its minimum" {
  existing = plan_of([(45, 19, 5), (38, 14, 5), (11, 10, 5), (30, 15, 5)])
  options = Options { max_red: each(0, 130), first_seed: 1 + each(0..20) * 10_000 }
  outcome = tune_waits(existing, [116, 134, 126], 4.0, 0.05, options)
  expect outcome.report.verdict == :adopted and 59 <= greens_of(outcome.plan)[0] <= 65
}

test "two steady side roads each need just a second more than the cap gives them" {
  existing = plan_of([(11, 8, 5), (29, 9, 5), (19, 15, 5)])
  options = Options { max_red: 60, first_seed: 1 + each(0..20) * 10_000 }
  outcome = tune_waits(existing, [56, 59], 4.0, 0.1, options)
  expect outcome.report.verdict == :adopted and 20 <= greens_of(outcome.plan)[0] <= 24
}

test "steady side roads end within their limits at four junctions of four phases" {
  existing = Plan { cycle: 120, junctions: List.filled(4, junction(0, [25, 25, 25, 25])) }
  options = Options { first_seed: 1 + each(0..20) * 10_000 }
  expect tune_waits(existing, [100, 105, 110], 3.0, 0.25, options).report.verdict == :adopted
}

// Draws a junction whose greens are up to `most_spare` over their minimums. Half of the time, the
// options have a cap that it meets.
fn random_junction(edit rng: random.Rng, phase_count: Size, most_spare: Int) -> (Plan, Options) {
  existing = plan_of(List.filled_by(phase_count, _ => {
    min_green = rng.between(7, 20)
    (min_green + rng.between(0, most_spare), min_green, 5)
  }))

  cap = (reds_of(existing).max() else panic("there's no phase")) + rng.below(12)
  max_red = if cap <= 600 and rng.chance(0.5) { cap } else { 0 }
  (existing, Options { max_red, first_seed: rng.below(1_000_000) })
}

fn random_side_road(edit rng: random.Rng, phases: [Int]) -> Waiter {
  Waiter { phases, extra: F64(rng.below(20)) / 20.0 }
}

fn Waiter.least_limit(self, plan: Plan) -> Int { @delay(plan).ceil().to_int_clamped() }

// The main road may have any of the phases, and each of the others has a side road.
fn expect_limits_kept_and_used(seed: Int, phase_count: Size, most_spare: Int) {
  var rng = random.stream(seed, phase_count)
  (existing, options) = random_junction(edit rng, phase_count, most_spare)
  main_phase = rng.below(phase_count)
  var roads: List<Waiter> = [Waiter { phases: [main_phase], share: F64(rng.between(1, 10)) }]
  var approaches: List<Approach> = [main_road], best = greens_of(existing)[main_phase]
  for at, phase in existing.junctions[0].phases {
    if at == main_phase { continue }
    road = random_side_road(edit rng, [at])
    leeway = rng.between(0, phase.green - phase.min_green + 1)
    approaches.push(side_road(road.least_limit(existing) + leeway))
    roads.push(road)

    spare = min(leeway, phase.green - phase.min_green)
    under_cap = options.max_red - (existing.cycle - phase.green - phase.clearance)
    best += if options.max_red == 0 { spare } else { min(spare, under_cap) }
  }

  with Simulator = Waits { roads } {
    outcome = tune(existing, approaches, options)
    expect outcome.report.approaches.all(shown => not shown.is_over_limit)
    expect best - 2 <= greens_of(outcome.challenger)[main_phase] <= best
  }
}

test "at any junction, steady side roads keep their limits, and the main road gets the rest" {
  expect_limits_kept_and_used(each(0..200), each(2..=6), most_spare: each(2, 30))
}

test "steady side roads keep their limits, however many phases there are" {
  (phase_count, draws) = each((8, 20), (12, 20), (40, 5), (250, 1))
  expect_limits_kept_and_used(each(0..draws), phase_count, most_spare: 30)
}

test "steady side roads keep the limits that our plan meets, whatever phases and traffic they have" {
  set_time_limit(120s)
  var rng = random.new(each(0..1000))
  phase_count = rng.between(3, 10)
  (existing, options) = random_junction(edit rng, phase_count, most_spare: each(1, 2, 30))
  var roads: List<Waiter> = [Waiter { phases: [rng.below(phase_count)], share: 4.0 }]
  var approaches: List<Approach> = [main_road], met = List<Int>()
  for at in 1..=rng.between(1, 8) {
    first = rng.below(phase_count)
    phases = List.filled_by(rng.between(1, phase_count - 1), next => (first + next) % phase_count)
    road = random_side_road(edit rng, phases)
    leeway = if rng.chance(0.1) { -rng.between(1, 20) } else { rng.below(4) }
    if leeway >= 0 { met.push(at) }

    limit = road.least_limit(existing) + leeway
    approaches.push(Approach { road: :side(limit), vehicles_per_hour: 300 * rng.below(8) })
    roads.push(road)
  }

  with Simulator = Waits { roads } {
    shown = tune(existing, approaches, options).report.approaches
    expect met.all(at => not shown[at].is_over_limit)
  }
}
