// Tunes random roads in the traffic model, and checks each outcome from the engineers' side.
#include <map>
#include <utility>

#include "check.hpp"
#include "demo_road.hpp"
#include "model_road.hpp"
#include "test_options.hpp"
#include "tunings.hpp"

using namespace greenwave;

namespace {

int64_t longest_red(const Plan &plan) {
  int64_t longest = 0;
  for (const auto &junction : plan.junctions) {
    for (const auto &phase : junction.phases) {
      longest = std::max(longest, plan.cycle - phase.green - phase.clearance);
    }
  }
  return longest;
}

void check_cap(const Plan &plan, Options options) {
  CHECK(options.max_red == 0 || longest_red(plan) <= options.max_red);
}

void check_safe(const Plan &plan, const Plan &existing, Options options) {
  if (options.max_cycle == 0) {
    CHECK(plan.cycle == existing.cycle);
  } else if (numbers_of(plan) != numbers_of(existing)) {
    CHECK(options.min_cycle <= plan.cycle && plan.cycle <= options.max_cycle);
    CHECK(options.cycle_step == 0 || plan.cycle % options.cycle_step == 0);
  }

  CHECK(plan.junctions.size() == existing.junctions.size());
  CHECK(plan.junctions[0].offset == existing.junctions[0].offset % plan.cycle);
  for (size_t at = 0; at < plan.junctions.size(); at++) {
    const auto &phases = plan.junctions[at].phases, &rules = existing.junctions[at].phases;
    CHECK(0 <= plan.junctions[at].offset && plan.junctions[at].offset < plan.cycle);
    CHECK(phases.size() == rules.size());
    int64_t length = 0;
    for (size_t i = 0; i < phases.size(); i++) {
      CHECK(phases[i].green >= rules[i].min_green && phases[i].clearance == rules[i].clearance);
      length += phases[i].green + phases[i].clearance;
    }
    CHECK(length == plan.cycle);
  }
}

// Tunes a road, and checks every plan and seed that the simulator is given.
Outcome tune_watched(const Road &road, Options options) {
  std::map<int64_t, int> runs_by_seed;
  auto simulate = [&](const Plan &plan, int64_t seed) {
    check_safe(plan, road.plan, options);
    bool is_searching = seed < options.first_seed + options.rounds;
    if (is_searching || numbers_of(plan) != numbers_of(road.plan)) check_cap(plan, options);
    runs_by_seed[seed]++;
    return road.corridor.simulate(plan, seed);
  };

  Outcome outcome = tune(road.plan, road.corridor.approaches(), simulate, options);
  check_safe(outcome.plan, road.plan, options);
  check_cap(outcome.challenger, options);
  CHECK(int64_t(runs_by_seed.size()) == options.rounds + options.confirmation_seeds);
  for (auto [seed, runs] : runs_by_seed) CHECK(runs == 2);
  return outcome;
}

// Checks that an adopted plan keeps its promises on seeds that the library never saw.
void check_holds_up(const Road &road, const Outcome &outcome) {
  auto approaches = road.corridor.approaches();
  auto before = usual_delays(road, road.plan, outcome.next_seed);
  auto after = usual_delays(road, outcome.plan, outcome.next_seed);

  double total_before = 0, total_after = 0;
  for (size_t at = 0; at < approaches.size(); at++) {
    total_before += before[at] * approaches[at].vehicles_per_hour;
    total_after += after[at] * approaches[at].vehicles_per_hour;
    const auto &kind_of_road = approaches[at].road;
    if (kind_of_road.kind == greenwave_Road_side) CHECK(after[at] <= kind_of_road.side);
  }
  CHECK(total_after < 0.8 * total_before);
}

void test_road(const Road &road, int64_t rounds) {
  Outcome outcome = tune_watched(road, defaults().with_rounds(rounds).with_confirmation_seeds(30));
  CHECK(outcome.verdict == Verdict::adopted);
  check_holds_up(road, outcome);
}

// The main road has more traffic than the side roads' limits leave time for.
void test_jammed_road(int64_t seed) {
  Road road = random_road(5, seed);
  road.corridor.outbound_per_hour = 4200;
  test_road(road, 200);
}

// Tunes 60 roads, and checks how many get a new plan, and the average delay of the plans to use.
void test_tight_limits(int percent, int fewest_adopted, double most_delay) {
  auto [adopted, delay] = tally_of(in_parallel(60, [=](int64_t seed) {
    Road road = random_road(5, seed);
    tighten_limits(road, percent);
    return tune_watched(road, defaults().with_first_seed(1000 * seed));
  }));

  std::printf("Limits %d%% above today: %d adopted, %.2f s of delay\n", percent, adopted, delay);
  CHECK(adopted >= fewest_adopted && delay <= most_delay);
}

// Rescales a plan as an engineer might: each phase keeps its share of the time beyond the minimums.
Road at_cycle(Road road, int64_t cycle) {
  int64_t old_cycle = std::exchange(road.plan.cycle, cycle);
  for (auto &junction : road.plan.junctions) {
    int64_t needed = 0, left = cycle;
    for (const auto &phase : junction.phases) needed += phase.min_green + phase.clearance;
    for (auto &phase : junction.phases) {
      int64_t spare = (phase.green - phase.min_green) * (cycle - needed) / (old_cycle - needed);
      phase.green = phase.min_green + spare;
      left -= phase.green + phase.clearance;
    }
    junction.phases[0].green += left;
    junction.offset = junction.offset * cycle / old_cycle;
  }
  return road;
}

// The average vehicle's delay, on seeds that no tuning uses.
double overall_delay(const Road &road, const Plan &plan) {
  auto approaches = road.corridor.approaches();
  auto delays = usual_delays(road, plan, -2000);
  double total = 0, vehicles = 0;
  for (size_t at = 0; at < approaches.size(); at++) {
    total += delays[at] * approaches[at].vehicles_per_hour;
    vehicles += approaches[at].vehicles_per_hour;
  }
  return total / vehicles;
}

// The delays of the plans to use, from each way of choosing a road's cycle.
struct CycleComparison {
  double fixed, best_of_five, tuned;
  bool is_adopted;
};

CycleComparison compare_cycles(int64_t seed) {
  Road road = at_cycle(random_road(6, seed), 120 + 10 * (seed % 7));
  tighten_limits(road, 20);
  auto options = defaults().with_first_seed(1000 * seed);
  auto delay_when_fixed = [&](const Road &start) {
    return overall_delay(road, tune_watched(start, options).plan);
  };

  double best_of_five = INFINITY;
  for (int64_t cycle : {90, 100, 120, 150, 180}) {
    best_of_five = std::min(best_of_five, delay_when_fixed(at_cycle(road, cycle)));
  }

  Outcome tuned = tune_watched(road, options.with_usual_cycles());
  return {delay_when_fixed(road), best_of_five, overall_delay(road, tuned.plan), is_adopted(tuned)};
}

void test_tuned_cycles() {
  const int road_count = 20;
  double fixed = 0, best_of_five = 0, tuned = 0;
  int adopted = 0;
  for (const auto &road : in_parallel(road_count, compare_cycles)) {
    fixed += road.fixed / road_count;
    best_of_five += road.best_of_five / road_count;
    tuned += road.tuned / road_count;
    adopted += road.is_adopted;
  }

  std::printf("Fixed cycle %.2f s, best of five %.2f s, tuned cycle %.2f s with %d adopted\n",
              fixed, best_of_five, tuned, adopted);
  CHECK(tuned < 0.8 * fixed && tuned <= 1.1 * best_of_five && adopted >= 16);
}

void test_capped_demo_road() {
  Outcome outcome = tune_watched({demo::corridor, demo::existing}, defaults().with_max_red(85));
  CHECK(longest_red(demo::existing) == 85 && longest_red(outcome.plan) == 85);
  CHECK(outcome.verdict == Verdict::adopted && outcome.overall.challenger < 20);
}

// The longest cycle that meets this cap is 90, where a junction of three phases has no choice of
// greens. A search that stalls there leaves about 19 seconds of delay.
void test_tight_cap() {
  const int road_count = 10;
  auto options = defaults().with_confirmation_seeds(30).with_usual_cycles().with_max_red(60);
  auto outcomes = in_parallel(road_count, [=](int64_t seed) {
    return tune_watched(random_road(6, seed), options.with_first_seed(1000 * seed));
  });

  double delay = 0;
  for (const auto &outcome : outcomes) delay += outcome.overall.challenger / road_count;
  std::printf("Reds of at most 60 s: %.2f s of delay\n", delay);
  CHECK(delay < 16);
}

// Takes the traffic, delays and seeds to their limits, where a sum would overflow if it could.
void test_extremes(int junction_count, int64_t confirmation_seeds, bool tunes_cycle) {
  Plan existing{120, std::vector<Junction>(junction_count, {0, {{55, 10, 5}, {55, 10, 5}}})};
  std::vector<Approach> approaches(junction_count, side_road(1'000'000, 1'000'000));
  auto simulate = [](const Plan &plan, int64_t) {
    std::vector<double> delays;
    for (const auto &junction : plan.junctions) {
      delays.push_back(1'000'000 - 1000 * (junction.phases[0].green - 10));
    }
    return delays;
  };

  auto options = defaults().with_confirmation_seeds(confirmation_seeds);
  options.first_seed = INT64_MAX - options.rounds - confirmation_seeds;
  if (tunes_cycle) options = options.with_cycles(1, 600);
  Outcome outcome = tune(existing, approaches, simulate, options);
  CHECK(outcome.verdict == Verdict::adopted && outcome.next_seed == INT64_MAX);
  check_safe(outcome.plan, existing, options);
}

struct HashedOutcome {
  Outcome outcome;
  uint64_t hash;
};

// Tunes the demo's road, and hashes every run and the outcome.
HashedOutcome demo_hash(Options options) {
  uint64_t hash = 0;
  auto add = [&](int64_t number) { hash = hash * 1'000'003 + number; };
  auto simulate = [&](const Plan &plan, int64_t seed) {
    for (int64_t number : numbers_of(plan)) add(number);
    add(seed);
    return demo::corridor.simulate(plan, seed);
  };

  Outcome outcome = tune(demo::existing, demo::corridor.approaches(), simulate, options);
  for (int64_t number : numbers_of(outcome.plan)) add(number);
  for (const auto &report : outcome.approaches) {
    const Change &delay = report.delay;
    for (double seconds :
         {delay.existing, delay.challenger, delay.gain, delay.margin, report.challenger_margin}) {
      add(std::llround(seconds * 1e6));
    }
  }
  CHECK(outcome.verdict == Verdict::adopted && outcome.next_seed == 351);
  return {outcome, hash};
}

int64_t milliseconds(double seconds) { return std::llround(1000 * seconds); }

// These only change when the search is meant to.
void test_demo_road_is_pinned() {
  const uint64_t at_fixed_cycle = 4742467812004506551u;
  CHECK(demo_hash(defaults()).hash == at_fixed_cycle);
  CHECK(demo_hash(defaults().with_cycles(120, 120)).hash == at_fixed_cycle);
  CHECK(demo_hash(defaults().with_usual_cycles()).hash == 9449089453620141258u);

  auto [capped, capped_hash] = demo_hash(defaults().with_max_red(85));
  CHECK(capped_hash == 5995997846144884552u && milliseconds(capped.overall.existing) == 34'513);
  CHECK(milliseconds(capped.overall.challenger) == 14'150);

  auto [tight, tight_hash] = demo_hash(defaults().with_usual_cycles().with_max_red(60));
  CHECK(tight_hash == 1664407630636840161u && tight.plan.cycle == 75);
  CHECK(milliseconds(tight.overall.challenger) == 18'258);
}

}  // namespace

int main() {
  // This is slow, so it has a script of its own.
  if (COMPARES_CYCLES) {
    test_tuned_cycles();
    return 0;
  }

  test_tight_limits(3, 50, 18.0);
  test_tight_limits(10, 55, 16.0);
  test_tight_limits(20, 58, 14.0);
  test_tight_cap();
  test_demo_road_is_pinned();
  test_capped_demo_road();
  for (int64_t seed = 1; seed <= 10; seed++) test_road(random_road(5, seed), 200);
  for (int64_t seed = 1; seed <= 3; seed++) test_jammed_road(seed);
  test_road(random_road(40, 1), 600);
  for (bool tunes_cycle : {false, true}) {
    test_extremes(5'000, 30, tunes_cycle);
    test_extremes(4, 1'000'000, tunes_cycle);
  }
}
