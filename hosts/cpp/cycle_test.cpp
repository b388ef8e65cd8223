// Compares tuned cycles with fixed ones, on random roads in the traffic model.
#include <utility>

#include "watched_tuning.hpp"

using namespace greenwave;

namespace {

// Rescales a plan as an engineer might: each phase keeps its share of the time beyond the minimums.
Road at_cycle(Road road, int64_t cycle) {
  int64_t old_cycle = std::exchange(road.plan.cycle, cycle);
  for (auto &junction : road.plan.junctions) {
    int64_t needed = 0, left = cycle;
    for (const auto &phase : junction.phases) needed += phase.min_green + phase.clearance;
    for (auto &phase : junction.phases) {
      int64_t spare = (phase.green - phase.min_green) * (cycle - needed) / (old_cycle - needed);
      phase.green = phase.min_green + spare;
      left -= phase.green + phase.clearance;
    }
    junction.phases[0].green += left;
    junction.offset = junction.offset * cycle / old_cycle;
  }
  return road;
}

// The average vehicle's delay, on seeds that no tuning uses.
double overall_delay(const Road &road, const Plan &plan) {
  auto approaches = road.corridor.approaches();
  auto delays = usual_delays(road, plan, -2000);
  double total = 0, vehicles = 0;
  for (size_t at = 0; at < approaches.size(); at++) {
    total += delays[at] * approaches[at].vehicles_per_hour;
    vehicles += approaches[at].vehicles_per_hour;
  }
  return total / vehicles;
}

// The delays of the plans to use, from each way of choosing a road's cycle.
struct CycleComparison {
  double fixed, best_of_five, tuned;
  bool is_adopted;
};

CycleComparison compare_cycles(int64_t seed) {
  Road road = at_cycle(random_road(6, seed), 120 + 10 * (seed % 7));
  tighten_limits(road, 20);
  auto options = defaults().with_first_seed(1000 * seed);
  auto delay_when_fixed = [&](const Road &start) {
    return overall_delay(road, tune_watched(start, options).plan);
  };

  double best_of_five = INFINITY;
  for (int64_t cycle : {90, 100, 120, 150, 180}) {
    best_of_five = std::min(best_of_five, delay_when_fixed(at_cycle(road, cycle)));
  }

  Outcome tuned = tune_watched(road, options.with_usual_cycles());
  return {delay_when_fixed(road), best_of_five, overall_delay(road, tuned.plan), is_adopted(tuned)};
}

void test_tuned_cycles() {
  const int road_count = 20;
  double fixed = 0, best_of_five = 0, tuned = 0;
  int adopted = 0;
  for (const auto &road : in_parallel(road_count, compare_cycles)) {
    fixed += road.fixed / road_count;
    best_of_five += road.best_of_five / road_count;
    tuned += road.tuned / road_count;
    adopted += road.is_adopted;
  }

  std::printf("Fixed cycle %.2f s, best of five %.2f s, tuned cycle %.2f s with %d adopted\n",
              fixed, best_of_five, tuned, adopted);
  CHECK(tuned < 0.8 * fixed && tuned <= 1.1 * best_of_five && adopted >= 16);
}

}  // namespace

int main() { test_tuned_cycles(); }
