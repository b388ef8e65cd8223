# greenwave

greenwave is a library for C++ that tunes the traffic signals along a road. You give it the timing plan that you run today and your own traffic simulator, which may be slow and noisy. It looks for better green times and offsets, and a better cycle if you ask, and tells you whether to switch. It never cuts a pedestrian minimum or changes a clearance time.

A tuning has three steps:

1. **Search.** Each round nudges all the greens and offsets at once, runs that plan and its mirror image on one seed, and steps toward the better one. This is called simultaneous perturbation, or SPSA. The plan that the search ends with is the *challenger*.
2. **Confirm.** The challenger and your existing plan, exactly as you gave it, are both run on seeds that the search never used.
3. **Decide.** The challenger is adopted only if it beats your plan and keeps every side road within its delay limit. Either way, you get its gain or loss on each approach road.

## Build it and run the demo

Run these from this folder:

    stet release greenwave.stet --lib c -o out
    cc -O2 -c out/greenwave_rt.c -o out/greenwave_rt.o
    c++ -std=c++17 -O2 -iquote out hosts/cpp/demo.cpp hosts/cpp/greenwave.cpp \
      out/greenwave_rt.o out/libgreenwave.a -pthread -o out/demo
    out/demo

The demo tunes four junctions and their cycle in a small traffic model. This is part of what it prints:

    The challenger is adopted.

    Cycle: 120 s before, 85 s after
    Market  offset   0, greens 53 22
    Temple  offset  51, greens 34 22 14

    Seconds per vehicle     existing challenger   gain       challenger + margin  limit
    Market, outbound            25.9        8.9  +17.0 ± 0.2
    Market, 1st Cross           20.8       27.9   -7.1 ± 0.4      27.85 +   0.26     45
    Overall                     34.5        9.2  +25.3 ± 0.2

## Call it

Save this as example.cpp:

```cpp
#include <cstdio>

#include "greenwave.hpp"

// Put your simulator here. It returns each approach's average delay per vehicle, in seconds.
std::vector<double> simulate(const greenwave::Plan &plan, int64_t seed) {
  std::vector<double> delays;
  for (const auto &phase : plan.junctions[0].phases) {
    double red = plan.cycle - phase.green;
    delays.push_back(red * red / (2 * plan.cycle) + seed % 3);
  }
  return delays;
}

int main() {
  // A 90-second cycle, and one junction at offset 0. A phase is {green, min_green, clearance}.
  greenwave::Plan existing{90, {{0, {{40, 15, 5}, {40, 15, 5}}}}};
  // Vehicles per hour, and for a side road, its delay limit in seconds.
  std::vector approaches{greenwave::main_road(1500), greenwave::side_road(300, 30)};
  auto options = greenwave::default_options();

  auto outcome = greenwave::tune(existing, approaches, simulate, options);
  if (outcome.verdict != greenwave::Verdict::adopted) {
    std::puts("Keep the existing plan.");
    return 0;
  }

  const auto &phases = outcome.plan.junctions[0].phases;
  std::printf("Use greens of %d and %d s, in a cycle of %d s.\n", int(phases[0].green),
              int(phases[1].green), int(outcome.plan.cycle));
  std::printf("The delay falls from %.1f to %.1f s.\n", outcome.overall.existing,
              outcome.overall.challenger);
}
```

With the library built as above, compile and run it:

    c++ -std=c++17 -O2 -iquote out -iquote hosts/cpp example.cpp hosts/cpp/greenwave.cpp \
      out/greenwave_rt.o out/libgreenwave.a -pthread -o out/example
    out/example

It prints:

```text
Use greens of 60 and 20 s, in a cycle of 90 s.
The delay falls from 14.9 to 9.7 s.
```

List the junctions in their order along the road, and return the delays in the order of the approaches. `min_green` is the pedestrian minimum. Your simulator's seed should decide the traffic whatever the plan is, or less of the noise cancels out.

Bad input throws `greenwave::Error` before any run. A reply from your simulator that makes no sense throws it too. An exception from your simulator stops the tuning and comes back to you. Several threads or fibers can tune at once, and a thread can be canceled or exit during a run, even inside a `catch` block. Running out of memory inside the library aborts the program.

hosts/cpp/greenwave.hpp has the whole interface, and NOTES.md has the finer rules.

## Read the verdict

`outcome.plan` is always the plan to use. It's the challenger if that was adopted, and otherwise your own.

| Verdict | What it means |
|-|-|
| `adopted` | The challenger lowered the average vehicle's delay by more than the 95% margin of error, and no side road was flagged. Each approach is weighted by its traffic. |
| `over_limit` | A side road was flagged, because its average delay under the challenger, plus that average's 95% margin, was over its limit. A single run may go over. |
| `no_clear_gain` | The challenger's gain was no more than its margin. |
| `same_plan` | The search ended on your own plan. |

`outcome.overall` and `outcome.approaches` describe the challenger, whether or not it was adopted. Each approach has its `delay` under both plans, its `challenger_margin` and its `is_over_limit` flag.

## Choose the number of runs

A tuning takes `2 × (rounds + confirmation_seeds)` runs, one at a time. The defaults are 200 rounds and 150 seeds, which makes 700.

- **Give a long road more rounds.** The default suits about 5 junctions, and 600 suits 40. More rounds also help if side roads are already close to their limits.
- **The margins can't allow for a jam that no confirmation seed met.** To catch a jam of one seed in N with 95% confidence, set `confirmation_seeds` to at least 3 × N. So the default is enough for one in 50, and with fewer seeds you risk adopting a plan that has such a jam.
- **A simulator that jams by chance slows the search,** since jams that recur are taken to be the plan's fault. Jams in 2% of runs can cost half of the gain.
- **Don't just retry until a plan is adopted.** To tune again, set `first_seed` to the last outcome's `next_seed`. But each attempt has about one chance in forty of mistaking ordinary noise for a gain.

## Tune the cycle

The cycle stays fixed unless you give a range, in whole seconds from 1 to 600. Add these lines to the example, before it calls `tune`:

```cpp
options.min_cycle = 60;
options.max_cycle = 180;
options.cycle_step = 5;  // 0 means 1.
```

A cycle is allowed if it's in that range, is a multiple of the step, and is long enough for every junction's minimums and clearances, which are never scaled. Your own cycle needn't be allowed, but you keep your plan unless it's beaten, so check the verdict. The first junction's offset is the remainder of yours divided by the plan's cycle.

A range takes no more runs than a fixed cycle. In the first three quarters of the search, one round in four compares a shorter cycle with a longer one, and the cycle then holds still.

- **A longer cycle makes pedestrians wait longer, which the delays don't show.** Set `max_cycle` with them in mind.
- **A run must simulate the same span of traffic whatever the cycle is,** such as half an hour, and not a number of cycles. Otherwise a short cycle can win just because its queues had less time to grow.
- **Give it at least 200 rounds, the range that you'd really use, and the finest step.** A wider range makes longer strides.
- **The search may miss the best cycle.** It starts at the allowed cycle that's nearest to yours, or a shorter one if `max_red` is tight, and follows the delay downhill. So it can stop at a cycle that only suits the offsets it has found. It gains least if your cycle is already about right.
- **A range can do worse than your own cycle, and still be `adopted`.** On up to about one road in twenty, it leaves over 20% more delay than a tuning at your fixed cycle would. slow/range_survey.sh measures this.
- **Check for that with a second tuning** of your original plan, with `min_cycle`, `max_cycle` and `cycle_step` all 0. Keep the other options, including `first_seed`, so that both challengers are confirmed on the same seeds. If both are adopted, use the one with the lower `overall.challenger`, and if only one is, use that.

The search stops short of a cycle that takes a side road over its limit, by a few percent more if it started far away. If a side road was over its limit in more than a third of the latest runs at the cycle that it reached, it falls back to the nearest one it has lately tried where none was.

## Cap the reds

Average delays don't show a red that lasts too long, and tuning can lengthen one. `max_red` caps it, in whole seconds up to 600, and its default of 0 means no cap. Add this line to the example, before it calls `tune`:

```cpp
options.max_red = 50;
```

A phase's red is its plan's cycle, less its own green and its own clearance time. The cap applies to every phase in the search's plans and in the challenger, whether the cycle is fixed or tuned, and a red may equal it.

- **A plan that you keep may still be over the cap.** Your own plan is measured exactly as you gave it, and is kept unless it's beaten on delay. So check the verdict. `outcome.challenger` always meets the cap, and the report shows what it would cost.
- **A cap that no plan can meet is refused before any run.** Each phase needs its minimum plus its clearance, or the cycle less `max_red` if that's more, and a junction's needs have to fit in the cycle. So two phases need a cap of at least half the cycle, and three need two thirds. With a range, the search leaves out the cycles that can't meet the cap, and you're only refused if none can.
- **With a tight cap, the search is likelier to miss the best cycle, so narrow the range if you can.** It starts at a cycle that's short enough for the greens to move. If a shorter cycle loses with every green cut in proportion, it's tried again by cutting the greens that the cap had lengthened, but that isn't always enough.

## Room under a limit

A side road needs some room under its limit to pass the confirmation. The search aims to leave it half a second, since greens are whole seconds, plus three and a half standard errors:

    room = 0.5 + 3.5 × s × √(4 / rounds + 1 / confirmation_seeds)

Here `s` is the standard deviation of that road's delay over the latest rounds: a quarter of `rounds`, up to 50, with the most extreme one left out. With the defaults, the room is 0.5 + 0.57 × `s`.

The search only gets near that aim, so the challenger is then *trimmed*, which takes no runs. The latest 200 rounds show which greens each road's delay depends on, and that gives a forecast for the challenger's whole-second greens. Seconds are moved between a junction's phases until each side road is forecast to have at least this much room:

    least room = 2.5 × s × √(4 / rounds + 1 / confirmation_seeds)

Here `s` leaves out what the greens explain. So a steady road, which has no noise and whose delay moves by a second for each second of green, may end right at its limit. If every road's delay is a straight line in the greens, with no noise, the seconds that the limits leave over also go wherever they save the most delay.

On a single junction with any number of phases, a steady road that one phase serves ends within any limit that your plan meets, given the default options and either no cap or one that your plan meets. On several junctions, or for a road that several phases serve, that's only an aim.

The room is an estimate, so it can cost you a gain, but confirmation still decides what's adopted. It falls short in these ways:

- **If a limit is closer to today's delay than the room, the challenger can be worse than your plan,** because the search takes green from the main road. Loosen that limit, or use more rounds and seeds.
- **The room is sometimes too little, and the verdict is `over_limit`.** That's likelier with a short search, with a delay that curves sharply, or on a noisy road with fewer than about ten confirmation seeds.
- **Trimming can't help a road unless the trials show which greens it depends on.** Heavy noise or a freak run can hide that. So can a junction with only a second or two to spare, if several phases serve the road, and on rare occasions even a steady road of that kind ends over its limit.
- **A road of over 200 junctions isn't trimmed.**
- **The search can miss its aim.** It can leave up to about half as much room again if the main road gains little from the side road's green, and with several junctions it can miss a very noisy road's aim by as much either way. Its own moves also count as variation, which adds a little room, and more with few rounds or seeds.
- **Jams mislead it.** One that came only once in the latest rounds adds no room, though it may come again in confirmation. Several add much more than a plan that avoids them needs, though a delay counts as at most twice its limit.

## When a tuning ends `over_limit`

slow/limit_survey.sh tunes 1,000 roads of four junctions for each figure below, with the default options. These ended `over_limit`:

| Phases at each junction | Steady roads, with drawn limits that today's plan meets | Model roads, with limits 10% above today's delays |
|-|-|-|
| 2 | none | 0.3% |
| 3 | none | 0.7% |
| 4 | none | 4.3% |

Any one side road can cost the tuning, so allow for more on a longer road. You keep your plan, and `is_over_limit` says which roads were flagged. There are two things to try:

- **Tune again, with `first_seed` set to the outcome's `next_seed`.** In the survey, nine in ten of those second tunings were adopted.
- **If the same road is flagged again, compare its limit with its `delay.existing`.** If there's less between them than the room, the limit may leave nothing to gain. Loosen it if you can, or raise `rounds` and `confirmation_seeds`, which shrinks the room and the margin.

## What's proved

These hold for any input, and whatever the simulator reports:

- **Plans.** Every plan that's tested or returned has your pedestrian minimums and clearance times, and your first junction's offset, wrapped into that plan's cycle. No green is under its minimum, each junction's phases add up exactly to that cycle, and each offset is within it.
- **Cycles.** Every plan in the search, and the challenger, has an allowed cycle, which is yours if the three cycle options are 0. The only other plan that's tested or returned is your own, untouched.
- **Reds.** With a cap, no plan in the search, and no challenger, has a red that's longer than `max_red`. Your own plan may have one, and may still be the plan that you get back. A cap from 1 to 600 is refused only if it can't be met at any allowed cycle, given your minimums and clearances.
- **Seeds.** They're consecutive from `first_seed`, and each is run exactly twice, which makes one trial. No run is skipped or retried.
- **Trials.** The confirmation trials hold the simulator's delays for your plan and the challenger, to the nearest millisecond, on seeds that the search never used.
- **The report.** Each delay and gain is the average over those trials, and the overall ones weight each approach by its traffic. Each `margin` is Student's formula applied to the gain on each seed. `challenger_margin` is that formula applied to the approach's delay under the challenger.
- **Flags.** `is_over_limit` is set exactly when a side road's `delay.challenger + challenger_margin`, as the report gives them, is over its limit. It's never set for a main road.
- **Gains and losses.** An approach's gain is negative exactly when it lost, and positive exactly when it gained, even by a millisecond. So is the overall gain, while its sums fit in 62 bits, which is far more than a real road needs. A side road whose average in the trials is over its limit is always flagged.
- **The verdict.** A challenger is adopted exactly when it differs from your plan, no side road is flagged, and it had less delay weighted by traffic, by more than the margin. You then get the challenger, and otherwise your own plan.
- **Refusals.** Bad input, including a range that allows no cycle or a cap that can't be met, is refused before any run. With good input you get an outcome, unless a run fails, or reports the wrong number of delays or one that isn't from 0 to 1,000,000 seconds. Then nothing more is run, and there's no outcome.
- The library doesn't panic, and it finishes if each run does.

What's proved of delays is about the confirmation trials, in whole milliseconds, and not about other seeds. The proofs stop at the C interface, and assume that memory doesn't run out. Sums of delays are exact, but dividing them and working out a margin use floating point. The proofs say which formula is used, and not how small its rounding error is.

## What's only tested

- **The quality of the plans isn't proved.** A search that always returned your plan would keep every proof. This one is local, so it may miss the best plan or cycle, and by a long way. `adopted` only says that the challenger beat your plan with no side road flagged.
- **The search's use of its trials is tested.** It scores the two plans of one seed against each other, keeps about the room that each side road needs, gets past a freak run, usually stops short of plans that keep jamming, averages its last quarter, and repeats for the same seed.
- **Its choice of cycle is tested.** It stops short of a cycle that takes a side road over its limit, and a range that allows only your cycle gives the runs and outcome of a fixed cycle. It's proved that a flagged challenger isn't adopted.
- **Its use of the cap is tested.** It goes right up to `max_red` where that helps, and clears a jam that a shorter cycle within the cap would clear.
- **Trimming is tested** to bring a steady side road within its limit, and to leave the main road the rest of the green, on single junctions of 2 to 250 phases. It's proved that the trimmed plan keeps its minimums, clearances, cycle and cap.
- **Rounding to a legal plan is tested** to stay close to the timings that the search wanted, to wrap offsets the right way, and to scale greens and lags with the cycle.
- **The margins are tested** to give 95% confidence, if the noise is roughly bell-shaped. The claims share the code's values of Student's t, which are only proved to be from 1.96 to 12.706, so tests check those by integration.
- **The report's rounding is tested** against a separate, plain version, to a ten-millionth of a second.
- **A trial is tested** to keep its two replies apart when the challenger is your own plan.
- **Which problem a refusal names, and its message, are only tested.**
- **The C++ wrapper is only tested,** including that ending a thread during a run ends only that thread.

## Work on it

`stet prove --thorough` checks the proofs, and `stet test --thorough --scripts` runs the tests, including this page's examples.

| Where | What's there |
|-|-|
| greenwave.stet | It has `tune`, and the claims that are proved of it. |
| src/ | These are the modules behind `tune`, each with its own tests. Start at src/search.stet. |
| greenwave.tests and tests/ | These test `tune` as a whole, with a file for each group of rules. |
| hosts/cpp/ | It has the C++ wrapper, the demo, the traffic model and the C++ tests. |
| test/ and slow/ | These scripts run the C++ tests and the surveys. The surveys take minutes, so you run them by hand. |
