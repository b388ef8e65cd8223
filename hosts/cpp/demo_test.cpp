// Tests what tuning does to the demo's road.
#include "demo_road.hpp"
#include "watched_tuning.hpp"

using namespace greenwave;

namespace {

const Road demo_road{demo::corridor, demo::existing};

struct HashedOutcome {
  Outcome outcome;
  uint64_t hash;
};

// Tunes the demo's road, and hashes every run and the outcome.
HashedOutcome demo_hash(Options options) {
  uint64_t hash = 0;
  auto add = [&](int64_t number) { hash = hash * 1'000'003 + number; };
  auto simulate = [&](const Plan &plan, int64_t seed) {
    for (int64_t number : numbers_of(plan)) add(number);
    add(seed);
    return demo::corridor.simulate(plan, seed);
  };

  Outcome outcome = tune(demo::existing, demo::corridor.approaches(), simulate, options);
  for (int64_t number : numbers_of(outcome.plan)) add(number);
  for (const auto &report : outcome.approaches) {
    const Change &delay = report.delay;
    for (double seconds :
         {delay.existing, delay.challenger, delay.gain, delay.margin, report.challenger_margin}) {
      add(std::llround(seconds * 1e6));
    }
  }
  CHECK(outcome.verdict == Verdict::adopted && outcome.next_seed == 351);
  return {outcome, hash};
}

int64_t milliseconds(double seconds) { return std::llround(1000 * seconds); }

// These only change when the search is meant to.
void test_runs_are_pinned() {
  const uint64_t at_fixed_cycle = 4742467812004506551u;
  CHECK(demo_hash(defaults()).hash == at_fixed_cycle);
  CHECK(demo_hash(defaults().with_cycles(120, 120)).hash == at_fixed_cycle);
  CHECK(demo_hash(defaults().with_usual_cycles()).hash == 9449089453620141258u);

  auto [capped, capped_hash] = demo_hash(defaults().with_max_red(85));
  CHECK(capped_hash == 5995997846144884552u && milliseconds(capped.overall.existing) == 34'513);
  CHECK(milliseconds(capped.overall.challenger) == 14'150);

  auto [tight, tight_hash] = demo_hash(defaults().with_usual_cycles().with_max_red(60));
  CHECK(tight_hash == 1664407630636840161u && tight.plan.cycle == 75);
  CHECK(milliseconds(tight.overall.challenger) == 18'258);
}

void test_cap() {
  Outcome outcome = tune_watched(demo_road, defaults().with_max_red(85));
  CHECK(longest_red(demo::existing) == 85 && longest_red(outcome.plan) == 85);
  CHECK(outcome.verdict == Verdict::adopted && outcome.overall.challenger < 20);
}

// A change to the search may not cost the demo's road more than 5% of these delays.
void test_usual_delay(TestOptions options, double usual_delay) {
  Tally tally = tally_of(tune_twenty_times(demo_road, options));
  std::printf("The demo's road: %.2f s of delay, against %.1f s\n", tally.delay, usual_delay);
  CHECK(tally.adopted == 20 && tally.delay <= 1.05 * usual_delay);
}

}  // namespace

int main() {
  test_runs_are_pinned();
  test_cap();
  test_usual_delay(defaults(), 10.8);
  test_usual_delay(defaults().with_max_red(85), 13.8);
  test_usual_delay(defaults().with_usual_cycles(), 9.2);
  test_usual_delay(defaults().with_usual_cycles().with_max_red(85), 9.2);
}
