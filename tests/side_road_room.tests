// The search holds each side road under its limit by about the room that it needs.

import random
import ../greenwave { Options, Outcome, tune }
import ../src/approach { Approach }
import ../src/plan { Plan }
import ../src/samples { even_plan, junction, main_road, side_road }
import ../src/trial { Reply, Simulator }

// Each junction has a main road and then a side road, which waits for as long as its light is red.
// A main road also waits a tenth of a second for each second that its lag is away from 30.
type LinearRoad {
  // A main road's delay for each second of red.
  main_share: F64 = 0.6,
  // The most that a seed raises or lowers every delay, as a share of it.
  swing: F64 = 0.0,
}

LinearRoad is Simulator {
  fn run(self, plan: Plan, seed: Int) -> Reply {
    busyness = 1.0 + @swing * F64(seed % 11 - 5) / 5.0
    var delays = List<F64>()
    for at, signal in plan.junctions {
      miss = if at == 0 { 0 } else { signal.offset - plan.junctions[at - 1].offset - 30 }
      mistiming = F64(min(miss.floor_mod(plan.cycle), (-miss).floor_mod(plan.cycle))) / 10.0
      delays.push(busyness * (@main_share * F64(plan.cycle - signal.phases[0].green) + mistiming))
      delays.push(busyness * F64(plan.cycle - signal.phases[1].green))
    }

    :delays(delays)
  }
}

// On a LinearRoad, the side roads of this plan wait 50 seconds.
fn tune_two_junctions(limit: Int, options: Options) -> Outcome {
  approaches = [main_road, side_road(limit), main_road, side_road(limit)]
  tune(even_plan([0, 0], min_green: 15), approaches, options)
}

test "limits just above today's steady delays still let a better plan through"
    with Simulator = LinearRoad {} {
  report = tune_two_junctions(each(52, 51), Options {}).report
  expect report.verdict == :adopted
  expect report.overall.existing.to_fixed(3) == "34.583" and report.overall.challenger <= 33.75
  expect report.approaches.all(shown => shown.challenger_margin == 0.0)
}

test "limits just above today's varying delays usually let a better plan through"
    with Simulator = LinearRoad { swing: 0.1 } {
  var adoptions = 0
  for first_seed in 1..20_000 by 1000 {
    if tune_two_junctions(52, Options { first_seed }).report.verdict is :adopted { adoptions += 1 }
  }

  expect adoptions >= 18
}

test "fewer confirmation seeds get a varying side road more room"
    with Simulator = LinearRoad { swing: 0.1 } {
  few = tune_two_junctions(60, Options { confirmation_seeds: 10 }).challenger
  many = tune_two_junctions(60, Options { confirmation_seeds: 1000 }).challenger
  for at in 0..2 {
    expect few.junctions[at].phases[1].green > many.junctions[at].phases[1].green
  }
}

// A LinearRoad whose first side road gridlocks on one seed, whatever the plan.
type OneBadSeed { seed: Int }

OneBadSeed is Simulator {
  fn run(self, plan: Plan, seed: Int) -> Reply {
    var reply = LinearRoad {}.run(plan, seed)
    if seed == @seed and edit reply is :delays(delays) { delays[1] = 1800.0 }
    reply
  }
}

test "one gridlocked round doesn't cost the gain under a tight limit" {
  with Simulator = OneBadSeed { seed: each(1..=200) } {
    expect tune_two_junctions(52, Options {}).report.verdict == :adopted
  }
}

// A LinearRoad on which each second of side green under 30 jams one more seed in forty.
type SideJams {}

SideJams is Simulator {
  fn run(self, plan: Plan, seed: Int) -> Reply {
    var reply = LinearRoad {}.run(plan, seed), traffic = random.new(seed)
    for at, signal in plan.junctions {
      is_jammed = traffic.below(40) < 30 - signal.phases[1].green
      if is_jammed and edit reply is :delays(delays) { delays[2 * at + 1] = 1800.0 }
    }

    reply
  }
}

test "jams that the search caused on side roads don't usually cost the gain"
    with Simulator = SideJams {} {
  var adoptions = 0
  for first_seed in 1..100_000 by 1000 {
    if tune_two_junctions(70, Options { first_seed }).report.verdict is :adopted { adoptions += 1 }
  }

  expect adoptions >= 75
}

// Draws a road with even greens, whose limits leave from just enough room for `swing` to plenty.
fn random_road(edit rng: random.Rng, swing: F64) -> (Plan, List<Approach>) {
  green = 30 + rng.below(50)
  red = green + 10
  junctions = List.filled(2 + rng.below(5), junction(0, [green, green]))
  least_limit = red + 1 + (F64(red) * swing / 2.0).ceil().to_int_clamped()
  approaches = junctions.flat_map(_ => [main_road, side_road(least_limit + rng.below(8))])
  (Plan { cycle: green + red, junctions }, approaches)
}

test "on nearly any road, a challenger keeps about the room that it needs to be adopted" {
  swing = each(0.0, 0.02, 0.1)
  options = Options { confirmation_seeds: each(30, 150, 1000) }
  var rng = random.new(1), adoptions = 0, room = 0.0, fair_room = 0.0
  for attempt in 0..100 {
    (existing, approaches) = random_road(edit rng, swing)
    with Simulator = LinearRoad { main_share: 0.6 + 3.0 * rng.float(), swing } {
      report = tune(existing, approaches, Options { ..options, first_seed: attempt * 2000 }).report
      if report.verdict is :adopted { adoptions += 1 }

      // The main roads pay for all room. A second and a half is fair for whole-second greens, and
      // one standard deviation, which is 0.63 of the swing, for the noise.
      for at, approach in approaches {
        :side(limit) = approach.road else continue
        delay = report.approaches[at].delay.challenger
        room += F64(limit) - delay
        fair_room += 1.5 + 0.63 * swing * delay
      }
    }
  }

  expect room <= fair_room
  expect adoptions >= if swing == 0.0 { 100 } else { 90 }
}

// A LinearRoad whose side roads vary by chance, with a standard deviation of `spread` times their
// usual delay.
type NoisySides { road: LinearRoad, spread: F64 }

NoisySides is Simulator {
  fn run(self, plan: Plan, seed: Int) -> Reply {
    var reply = @road.run(plan, seed), traffic = random.new(seed)
    if edit reply is :delays(delays) {
      for at in 1..delays.size by 2 {
        delays[at] *= 1.0 + @spread * 12.0.sqrt() * (traffic.float() - 0.5)
      }
    }

    reply
  }
}

test "however much a side road varies, the search aims it about where the rule for the room says" {
  spread = each(0.0, 0.05, 0.1, 0.2, 0.4)
  road = LinearRoad { main_share: each(0.4, 1.0, 3.0) }
  existing = even_plan(List.filled(each(1, 3), 0), 120, min_green: 15)
  var rng = random.new(1), left = List<F64>(), rooms = List<F64>()
  for first_seed in 1..40_000 by 1000 {
    limit = rng.between(65, 90)
    approaches = existing.junctions.flat_map(_ => [main_road, side_road(limit)])
    with Simulator = NoisySides { road, spread } {
      for signal in tune(existing, approaches, Options { first_seed }).challenger.junctions {
        delay = F64(120 - signal.phases[1].green)
        left.push(F64(limit) - delay)
        rooms.push(0.5 + 0.57 * spread * delay)
      }
    }
  }

  // A green moves slowly if the main road gains little by it, or if other junctions drown it out.
  is_slow = road.main_share < 1.0 or existing.junctions.size > 1
  room = rooms.sum() / F64(rooms.size)
  tolerance = if is_slow { 2.0 + 0.5 * room } else { 1.0 + 0.1 * room }
  expect (left.sum() / F64(left.size) - room).abs() <= tolerance
}
