# greenwave

A library for C++ that tunes the green times and offsets of the signals along a road, using your own slow and noisy traffic simulator.

1. **Search.** Each round nudges all the timings at once, runs that plan and its mirror image on one seed, and steps toward the better one (SPSA). Each proposal is repaired into legal whole seconds, and offsets wrap around the cycle.
2. **Confirm.** The search's challenger and your existing plan are both run on seeds that the search never used.
3. **Decide.** You keep your plan unless the challenger lowers the average vehicle's delay by more than the 95% margin of error, and every side road's average delay, plus its own margin, is within its limit. Either way, you get the challenger's gain or loss on each approach.

## Build it and run the demo

    stet release greenwave.stet --lib c -o out
    cc -O2 -c out/greenwave_rt.c -o out/greenwave_rt.o
    c++ -std=c++17 -O2 -iquote out hosts/cpp/demo.cpp hosts/cpp/greenwave.cpp \
      out/greenwave_rt.o out/libgreenwave.a -pthread -o out/demo
    out/demo

The demo tunes four junctions in a small traffic model. Part of what it prints:

    The challenger is adopted.

    Market  offset   0, greens 77 33
    Temple  offset  47, greens 69 22 14

    Seconds per vehicle     existing challenger   gain
    Market, outbound            25.8       11.4  +14.4 ± 0.4
    Market, 1st Cross           20.7       37.0  -16.3 ± 0.3
    Overall                     34.2       11.3  +22.8 ± 0.5

## Call it

Build this as you did the demo, with `-iquote hosts/cpp` added.

```cpp
#include <iostream>

#include "greenwave.hpp"

// Put your simulator here. It returns each approach's average delay per vehicle, in seconds.
std::vector<double> simulate(const greenwave::Plan &plan, int64_t seed) {
  std::vector<double> delays;
  for (const auto &phase : plan.junctions[0].phases) {
    double red = plan.cycle - phase.green;
    delays.push_back(red * red / (2 * plan.cycle) + seed % 3);
  }
  return delays;
}

int main() {
  // A 90-second cycle, and one junction at offset 0. A phase is {green, min_green, clearance}.
  greenwave::Plan existing{90, {{0, {{40, 15, 5}, {40, 15, 5}}}}};
  // Vehicles per hour, and for a side road, its delay limit in seconds.
  std::vector approaches{greenwave::main_road(1500), greenwave::side_road(300, 30)};

  auto outcome = greenwave::tune(existing, approaches, simulate);
  std::cout << "Main road green: " << outcome.plan.junctions[0].phases[0].green << " s\n";
}
```

- List the junctions in their order along the road. `min_green` is the pedestrian minimum.
- The seed should decide the traffic whatever the plan is, or less of the noise cancels out.
- Tuning takes `2 × (rounds + confirmation_seeds)` runs, one at a time, which is 460 by default. A fourth argument sets those and `first_seed`. Give a long road more rounds: the tests use 200 for 5 junctions, and 600 for 40.
- To tune again, set `first_seed` to the last outcome's `next_seed`. Each attempt has about one chance in forty of mistaking noise for a gain, so don't just retry until a plan is adopted.
- Bad input throws `greenwave::Error` before any run. An exception from your simulator stops the tuning and comes back to you.

hosts/cpp/greenwave.hpp has the whole interface, and NOTES.md has the finer rules.

## What's proved

For any input, and whatever the simulator reports:

- Every plan that's tested or returned has your cycle, pedestrian minimums and clearance times. No green is under its minimum, each junction's phases add up exactly to the cycle, and each offset is within it.
- The simulator is only run for a trial of two plans, which both get the same seed.
- The confirmation trials hold the simulator's delays for your plan and the challenger, on seeds that the search never used. Rounding those delays to milliseconds is only tested.
- You get your existing plan back unless, over those trials, the challenger had less delay weighted by traffic, and no side road's average was over its limit.
- Bad input is refused before any run, good input is never refused, and the library doesn't panic.

## What's only tested

- That the search finds good plans, and that a clear winner is adopted. It's a local search, so it may miss the best plan.
- That a repaired plan is close to its proposal, and that offsets wrap the right way.
- Which of the simulator's replies are refused as impossible.
- The margins of error, and the averages, gains and losses in the report.
- The C++ wrapper. test/hosts.sh builds and runs its tests.
