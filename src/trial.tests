import ./samples { junction, two_junctions }

fn other_plan() -> Plan { Plan { cycle: 90, junctions: [junction(0, [50, 30])] } }

test "both plans are run on the one seed, and delays are rounded to milliseconds" {
  Simulator.run.answer_next(:delays([12.3456, 0.0]))
  Simulator.run.answer_next(:delays([0.0004, 1_000_000.0]))

  trial = run_trial(two_junctions(), other_plan(), 7, 2)
  expect trial == Trial { seed: 7, baseline: [12_346, 0], candidate: [0, 1_000_000_000] }
  expect Simulator.run.calls.map(call => call.args.seed) == [7, 7]
  expect Simulator.run.calls.map(call => call.args.plan) == [two_junctions(), other_plan()]
}

test "nothing more is run once the simulator stops" {
  Simulator.run.answer_next(:stop)
  expect run_trial(two_junctions(), other_plan(), 7, 2) fails :stopped(7)
  expect Simulator.run.calls.size == 1
}

test "there has to be one delay for each approach" {
  Simulator.run.answer_next(:delays(List.filled(each(0, 1, 3), 1.0)))
  expect run_trial(two_junctions(), other_plan(), 7, 2) fails :wrong_delay_count(7)
}

test "an impossible delay is refused" {
  Simulator.run.answer_next(:delays([1.0, 1.0]))
  Simulator.run.answer_next(:delays([1.0, each(-0.001, 1_000_000.001, F64.nan(), F64.infinity())]))
  expect run_trial(two_junctions(), other_plan(), 7, 2) fails :impossible_delay(7)
}

test "a delay that's just out of range isn't rounded into it" {
  Simulator.run.answer_next(:delays([1.0, each(-0.0004, 1_000_000.0004, -5e-324)]))
  expect run_trial(two_junctions(), other_plan(), 7, 2) fails :impossible_delay(7)
}

test to_milliseconds {
  -0.0         => 0
  0.00049      => 0
  0.00051      => 1
  999_999.9996 => 1_000_000_000
}
