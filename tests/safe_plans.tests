// Every plan that's run keeps its minimums, clearances and first offset, and fills its cycle.

import random
import ../greenwave { Options, tune }
import ../src/plan { Junction, Phase, Plan }
import ../src/samples { approaches_of, junction, length_of }
import ../src/trial { Simulator }
import ./helpers { cycles_from, expect_safe, refusal, short }
import ./simulators { Static }

// A phase's minimum, the green that it has beyond that, and its clearance.
type PhaseSketch { min_green: u8, spare: u16, clearance: u8 }
type JunctionSketch { offset: u16, first: PhaseSketch, others: List<PhaseSketch> }

// Makes a legal plan, by giving each junction's first phase whatever is left of the longest cycle.
fn plan_from(sketches: [JunctionSketch]) -> Plan {
  var junctions = sketches.map(sketch => Junction {
    offset: sketch.offset,
    phases: ([sketch.first] + sketch.others).map(phase => Phase {
      green: Int(phase.min_green) + 1 + phase.spare,
      min_green: Int(phase.min_green) + 1,
      clearance: phase.clearance,
    }),
  })

  cycle = junctions.map(signal => length_of(signal)).max() else panic("there's no junction")
  for edit signal in junctions {
    signal.phases[0].green += cycle - length_of(signal)
    signal.offset %= cycle
  }

  Plan { cycle, junctions }
}

test "on any road, with any delays, only safe plans are run" (
  first: JunctionSketch,
  others: [JunctionSketch],
  first_seed: i32,
  longest: u16,
) {
  existing = plan_from([first] + others)
  with Simulator = Static { rng: random.new(first_seed), longest: F64(longest) } {
    options = Options { rounds: 4, confirmation_seeds: 2, first_seed }
    _ = tune(existing, approaches_of(existing, 60), options)

    for call in Simulator.run.calls {
      tested = call.args.plan
      expect tested.cycle == existing.cycle and tested.junctions.size == existing.junctions.size
      for at, signal in tested.junctions {
        expect_safe(signal, existing.junctions[at].phases, existing.cycle)
      }
    }
  }
}

test "on any road, with any range of cycles, only safe plans with allowed cycles are run" (
  first: JunctionSketch,
  others: [JunctionSketch],
  shortest: u8,
  step: u8,
  rounds: u8,
) {
  existing = plan_from([first] + others)
  range = cycles_from(1 + shortest, 600 - shortest, step)
  options = Options { ..range, rounds: 1 + rounds % 32, confirmation_seeds: 2 }
  allowed = List.filled_by(601, cycle => {
    options.min_cycle <= cycle <= options.max_cycle
      and (step == 0 or cycle % step == 0)
      and existing.junctions.all(signal => {
        signal.phases.sum(phase => phase.min_green + phase.clearance) <= cycle
      })
  })

  with Simulator = Static { rng: random.new(rounds), longest: 100.0 } {
    expect (refusal(existing, 60, options) == "accepted") == allowed.has(true)

    for at, call in Simulator.run.calls {
      tested = call.args.plan
      if at >= 2 * options.rounds and at % 2 == 0 {
        expect tested == existing
        continue
      }

      expect allowed[tested.cycle] and tested.junctions.size == existing.junctions.size
      expect tested.junctions[0].offset == existing.junctions[0].offset % tested.cycle
      for index, signal in tested.junctions {
        expect_safe(signal, existing.junctions[index].phases, tested.cycle)
      }
    }
  }
}

test "the first offset is kept even if a float can't hold it"
    with Simulator = Static { rng: random.new(1), longest: 60.0 } {
  offset = 9_007_199_254_740_993
  existing = Plan { cycle: offset + 1, junctions: [junction(offset, [offset - 49, 40])] }
  outcome = tune(existing, approaches_of(existing, 1000), short)

  expect outcome.challenger.junctions[0].offset == offset
  expect Simulator.run.calls.all(call => call.args.plan.junctions[0].offset == offset)
}
