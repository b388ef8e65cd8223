# greenwave

A library for C++ that tunes the cycle, green times and offsets of the signals along a road, using your own slow and noisy traffic simulator.

1. **Search.** Each round nudges all the greens and offsets at once, runs that plan and its mirror image on one seed, and steps toward the better one (SPSA). Each proposal is repaired into legal whole seconds, and offsets wrap around the cycle. If you give a range of cycles, some rounds compare two cycles instead. At the end, the greens are trimmed to the side roads' limits.
2. **Confirm.** The search's challenger and your existing plan, exactly as you gave it, are both run on seeds that the search never used.
3. **Decide.** You keep your plan unless the challenger lowers the average vehicle's delay by more than the 95% margin of error, and every side road's average delay, plus its own margin, is within its limit. Either way, you get the challenger's gain or loss on each approach, and `challenger_margin`, the 95% margin of that approach's average delay under the challenger.

## Build it and run the demo

    stet release greenwave.stet --lib c -o out
    cc -O2 -c out/greenwave_rt.c -o out/greenwave_rt.o
    c++ -std=c++17 -O2 -iquote out hosts/cpp/demo.cpp hosts/cpp/greenwave.cpp \
      out/greenwave_rt.o out/libgreenwave.a -pthread -o out/demo
    out/demo

The demo tunes four junctions and their cycle in a small traffic model. Part of what it prints:

    The challenger is adopted.

    Cycle: 120 s before, 85 s after
    Market  offset   0, greens 53 22
    Temple  offset  51, greens 34 22 14

    Seconds per vehicle     existing challenger   gain       challenger + margin  limit
    Market, outbound            25.9        8.9  +17.0 ± 0.2
    Market, 1st Cross           20.8       27.9   -7.1 ± 0.4      27.85 +   0.26     45
    Overall                     34.5        9.2  +25.3 ± 0.2

## Call it

Build this as you did the demo, with `-iquote hosts/cpp` added.

```cpp
#include <iostream>

#include "greenwave.hpp"

// Put your simulator here. It returns each approach's average delay per vehicle, in seconds.
std::vector<double> simulate(const greenwave::Plan &plan, int64_t seed) {
  std::vector<double> delays;
  for (const auto &phase : plan.junctions[0].phases) {
    double red = plan.cycle - phase.green;
    delays.push_back(red * red / (2 * plan.cycle) + seed % 3);
  }
  return delays;
}

int main() {
  // A 90-second cycle, and one junction at offset 0. A phase is {green, min_green, clearance}.
  greenwave::Plan existing{90, {{0, {{40, 15, 5}, {40, 15, 5}}}}};
  // Vehicles per hour, and for a side road, its delay limit in seconds.
  std::vector approaches{greenwave::main_road(1500), greenwave::side_road(300, 30)};

  auto outcome = greenwave::tune(existing, approaches, simulate);
  std::cout << "Main road green: " << outcome.plan.junctions[0].phases[0].green << " s\n";
}
```

- List the junctions in their order along the road. `min_green` is the pedestrian minimum.
- The seed should decide the traffic whatever the plan is, or less of the noise cancels out.
- Tuning takes `2 × (rounds + confirmation_seeds)` runs, one at a time, which is 700 by default. A fourth argument sets those, `first_seed`, the range of cycles and the cap on reds. Give a long road more rounds: the tests use 200 for 5 junctions, and 600 for 40. More rounds also help if side roads are already close to their limits.
- To tune again, set `first_seed` to the last outcome's `next_seed`. With ordinary noise, each attempt has about one chance in forty of mistaking it for a gain, so don't just retry until a plan is adopted.
- The margins can't allow for a jam that no confirmation seed met. The default of 150 seeds meets a gridlock that comes on one seed in 50 about 95 times in 100. With fewer, you risk adopting such a plan: it gets through 100 seeds 13 times in 100, and 30 seeds more than half the time. To catch a jam of one seed in N with 95% confidence, set `confirmation_seeds` to at least 3 × N.
- Jams that recur are taken to be the plan's fault, so a simulator that jams by chance slows the search. With such jams in 2% of runs, it found about half of the usual gain.
- Bad input throws `greenwave::Error` before any run. An exception from your simulator stops the tuning and comes back to you.
- Several threads or fibers can tune at once. A thread can be canceled or exit during a run, even inside a `catch` block. Running out of memory inside the library aborts the program.

hosts/cpp/greenwave.hpp has the whole interface, and NOTES.md has the finer rules.

## Tune the cycle

The cycle stays fixed unless you give a range, in whole seconds from 1 to 600:

```cpp
auto options = greenwave::default_options();
options.min_cycle = 60;
options.max_cycle = 180;
options.cycle_step = 5;  // 0 means 1.
auto outcome = greenwave::tune(existing, approaches, simulate, options);
```

A cycle is allowed if it's in that range, is a multiple of the step, and is long enough for every junction's minimums and clearances, which are never scaled. Your own cycle needn't be allowed, but you keep your plan unless it's beaten, so check the verdict. The first junction's offset is the remainder of yours divided by the plan's cycle.

- **A longer cycle makes pedestrians wait longer, which the delays don't show.** Set `max_cycle` with them in mind.
- **A run must simulate the same span of traffic whatever the cycle is,** such as half an hour, and not a number of cycles. Otherwise the plans meet different traffic, and a short cycle can win just because its queues had less time to grow.
- **The search may miss the best cycle.** It starts at the allowed cycle that's nearest to yours, or a shorter one if `max_red` is tight, and follows the delay downhill, so it can stop at a cycle that only suits the offsets it has found. It gains least if your cycle is already about right.
- **A range can do worse than your own cycle,** and still be `adopted`. Allow for over 20% more delay than a tuning at your fixed cycle on up to about one road in twenty. It depends on the roads: slow/range_survey.sh finds 6 of its 500, the worst with 11.3 s against 7.9 s, and 246 where the range is better by as much.
- **Check for that with a second tuning** of your original plan, with `min_cycle`, `max_cycle` and `cycle_step` all 0. Keep the other options, including `first_seed`, so that both challengers are confirmed on the same seeds. If both are adopted, use the one with the lower `overall.challenger`, and if only one is, use that.
- **Give it at least 200 rounds,** and 600 for 40 junctions. It takes no more runs than a fixed cycle: in the first three quarters of the search, one round in four compares a shorter cycle with a longer one, and the cycle then holds still. On 100 six-junction model roads, with cycles from 60 to 180 in steps of 5, the plans to use had 13.0 s of delay after 50 rounds, 9.4 s after 100, 8.8 s after 200 and 8.7 s after 400.
- **Give the range that you'd really use, and the finest step.** A wider range makes longer strides. After 200 rounds, those roads had 9.2 s with a range of 1 to 600, and 9.8 s with a step of 30.
- The search stops short of a cycle that takes a side road over its limit, by a few percent more if it started far away. If a side road was over its limit in more than a third of the latest runs at the cycle that it reached, it falls back to the nearest one it has lately tried where none was.

On the tests' 20 model roads, which run 120 to 180 seconds, the plans to use have 8.62 s of delay. That compares with 15.56 s at a fixed cycle, and 8.70 s for the best of five tunings from plans that were rescaled by hand.

## Cap the reds

Average delays don't show a red that lasts too long, and tuning can lengthen one. `max_red` caps it, in whole seconds up to 600. The default of 0 means no cap.

```cpp
auto options = greenwave::default_options();
options.max_red = 85;
auto outcome = greenwave::tune(existing, approaches, simulate, options);
```

A phase's red is its plan's cycle, less its own green and its own clearance time. The cap applies to every phase in the search's plans and in the challenger, whether the cycle is fixed or tuned, and a red may equal it. On the demo's road at its cycle of 120 s, tuning gives a longest red of 101 s and 10.6 s of delay. With a cap of 85, it gives 85 s and 14.2 s.

- **A plan that you keep may still be over the cap.** Your own plan is measured exactly as you gave it, and is kept unless it's beaten on delay. So check the verdict. `outcome.challenger` always meets the cap, and the report shows what it would cost.
- **A cap that no plan can meet is refused before any run.** Each phase needs its minimum plus its clearance, or the cycle less `max_red` if that's more, and a junction's needs have to fit in the cycle. So two phases need a cap of at least half the cycle, and three need two thirds. With a range, the search leaves out the cycles that can't meet the cap, and you're only refused if none can.
- **With a tight cap, the search is likelier to miss the best cycle.** It starts at a cycle that's short enough for the greens to move, and for your plan's shares of green to meet the cap. If a shorter cycle loses with every green cut in proportion, it's tried again by cutting the greens that the cap had lengthened. Even so, with a cap of 60, the demo's road averages 16.1 s of delay over its range of cycles, but 11.2 s if only 80 is allowed. Narrow the range if you can.

## Room under a limit

The search aims each side road under its limit by half a second, since greens are whole seconds, plus three and a half standard errors:

    room = 0.5 + 3.5 × s × √(4 / rounds + 1 / confirmation_seeds)

Here `s` is the standard deviation of that road's delay over the latest rounds: a quarter of `rounds`, up to 50, with the most extreme one left out. With the defaults, the room is 0.5 + 0.57 × `s`.

The search only gets near that aim, so the challenger is then **trimmed**, which takes no runs. The latest 200 rounds show which greens each road's delay depends on, and that gives a forecast for the challenger's whole-second greens. Seconds are moved between a junction's phases until each side road is forecast to have at least this much room:

    least room = 2.5 × s × √(4 / rounds + 1 / confirmation_seeds)

Here `s` leaves out what the greens explain. So a steady road, which has no noise and whose delay moves by a second for each second of green, may end right at its limit. On a single junction with any number of phases, a steady road that one phase serves ends within any limit that your plan meets, given the default options and either no cap or one that your plan meets. On several junctions, that's only an aim. If every road's delay is a straight line in the greens, with no noise, the seconds that the limits leave over also go wherever they save the most delay.

The room is an estimate, so it can cost you a gain, but confirmation still decides what's adopted. It falls short in these ways:

- If a limit is closer to today's delay than the room, the search takes green from the main road, and the challenger can be worse than your plan. A delay whose standard deviation is a tenth of itself gets about 6% plus the half second. Loosen that limit, or use more rounds and seeds.
- It's sometimes too little, and the verdict is `over_limit`. The next section says how often. It's likelier with a short search, or a delay that curves sharply.
- Trimming can't help a road unless the trials show which greens it depends on. Heavy noise or a freak run can hide that, and so can a junction with only a second or two to spare, if several phases serve the road. Even a steady road of that kind ended over its limit in up to 1 tuning in 30,000. A road of over 200 junctions isn't trimmed.
- Below about ten confirmation seeds, the margin grows faster than the room, so expect more `over_limit` on noisy roads.
- The search can stop short of its aim, by up to about half the room again, if the main road gains little from the side road's green. With several junctions, it can miss a very noisy road's aim by as much either way.
- The search's own moves count as variation, so a steady road is aimed a little more than half a second under its limit, and more again with few rounds or seeds.
- A jam that came only once in the latest rounds adds no room, though it may come again in confirmation. Several add much more than a plan that avoids them needs, though a delay counts as at most twice its limit.

## When a tuning ends `over_limit`

slow/limit_survey.sh tunes 1,000 roads of four junctions for each figure below, with the default options. These ended `over_limit`:

| Phases at each junction | Steady roads, with drawn limits that today's plan meets | Model roads, with limits 10% above today's delays |
|-|-|-|
| 2 | none | 0.3% |
| 3 | none | 0.7% |
| 4 | none | 4.3% |

Any one side road can cost the tuning, so allow for more on a longer road. You keep your plan, and `is_over_limit` says which roads were flagged. Then:

- **Tune again, with `first_seed` set to the outcome's `next_seed`.** Of the survey's 53 tunings that ended `over_limit`, 48 were adopted the second time.
- **If the same road is flagged again, compare its limit with its `delay.existing`.** If there's less between them than the room, the limit may leave nothing to gain. Loosen it if you can, or raise `rounds` and `confirmation_seeds`, which shrinks the room and the margin.

## What's proved

For any input, and whatever the simulator reports:

- **Plans.** Every plan that's tested or returned has your pedestrian minimums and clearance times, and your first junction's offset, wrapped into that plan's cycle. No green is under its minimum, each junction's phases add up exactly to that cycle, and each offset is within it.
- **Cycles.** Every plan in the search, and the challenger, has an allowed cycle, which is yours if the three cycle options are 0. The only other plan that's tested or returned is your own, untouched.
- **Reds.** With a cap, no plan in the search, and no challenger, has a red that's longer than `max_red`. Your own plan may have one, and may still be the plan that you get back. A cap from 1 to 600 is refused only if it can't be met at any allowed cycle, given your minimums and clearances.
- **Seeds.** They're consecutive from `first_seed`, and each is run exactly twice, which makes one trial. No run is skipped or retried.
- **Trials.** The confirmation trials hold the simulator's delays for your plan and the challenger, to the nearest millisecond, on seeds that the search never used.
- **The report.** Each delay and gain is the average over those trials, and the overall ones weight each approach by its traffic. Each `margin` is Student's formula applied to the gain on each seed. `challenger_margin` is that formula applied to the approach's delay under the challenger.
- **Flags.** `is_over_limit` is set exactly when a side road's `delay.challenger + challenger_margin`, as the report gives them, is over its limit. It's never set for a main road.
- **Gains and losses.** An approach's gain is negative exactly when it lost, and positive exactly when it gained, even by a millisecond. So is the overall gain, while its sums fit in 62 bits, which is far more than a real road needs. A side road whose average in the trials is over its limit is always flagged.
- **The verdict.** A challenger is adopted exactly when it differs from your plan, no side road is flagged, and it had less delay weighted by traffic, by more than the margin. You then get the challenger, and otherwise your own plan.
- **Refusals.** Bad input, including a range that allows no cycle or a cap that can't be met, is refused before any run. With good input you get an outcome, unless a run fails, or reports the wrong number of delays or one that isn't from 0 to 1,000,000 seconds. Then nothing more is run, and there's no outcome.
- The library doesn't panic, and it finishes if each run does.

What's proved of delays is about the confirmation trials, in whole milliseconds, and not about other seeds. The proofs stop at the C interface, and assume that memory doesn't run out. Sums of delays are exact, but dividing them and working out a margin use floating point. The proofs say which formula is used, and not how small its rounding error is.

## What's only tested

- That the search finds good plans. One that always returned your plan would keep every proof. It's a local search, so it may miss the best plan or cycle, and by a long way. `adopted` only says that the challenger beat your plan with no side road flagged.
- That the search stops short of a cycle that takes a side road over its limit. It's proved that a flagged challenger isn't adopted.
- That a range which allows only your cycle gives the runs and outcome of a fixed cycle.
- That the search goes right up to `max_red` where that helps, and clears a jam that a shorter cycle within the cap would clear.
- How the search uses its trials: that it scores the two plans of one seed against each other, keeps about the room that each side road needs, however noisy it is, gets past a freak run, usually stops short of plans that keep jamming, averages its last quarter, and repeats for the same seed.
- That trimming brings a steady side road within its limit, and leaves the main road the rest of the green. The tests draw single junctions of 2 to 250 phases. It's proved that the trimmed plan keeps its minimums, clearances, cycle and cap.
- That a repaired plan is close to its proposal, that offsets wrap the right way, and that greens and lags are scaled with the cycle.
- That a margin gives 95% confidence, if the noise is roughly bell-shaped. The claims share the code's values of Student's t, which are only proved to be from 1.96 to 12.706. Tests check those by integration, and the margins on simulated noise.
- That the report's rounding is small. It agrees with a separate, plain version to a ten-millionth of a second.
- That a trial keeps its two replies apart when the challenger is your own plan.
- Which problem a refusal names, and its message.
- The C++ wrapper, including that ending a thread during a run ends only that thread. test/hosts.sh builds and runs its tests.
