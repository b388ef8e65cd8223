// Measures how often a range of cycles does worse than our own cycle, for README.md.
#include <cstdio>

#include "model_road.hpp"

using namespace greenwave;

namespace {

// Adds a junction of 2 to 4 phases, whose spare time is already shared out by traffic.
void add_junction(traffic::Corridor &corridor, Plan &plan, traffic::Chance &chance) {
  auto between = [&](double low, double high) { return int64_t(chance.between(low, high + 1)); };

  traffic::Crossing crossing{"", chance.between(20, 70), {}};
  std::vector<double> loads{corridor.outbound_per_hour * traffic::main_headway};
  for (int64_t count = between(1, 3), at = 0; at < count; at++) {
    crossing.side_roads.push_back({"", between(100, 700) / count, plan.cycle * between(6, 9) / 10});
    loads.push_back(crossing.side_roads.back().vehicles_per_hour * traffic::side_headway);
  }

  Junction junction{between(0, plan.cycle - 1), {}};
  int64_t spare = plan.cycle;
  double total_load = 0;
  for (double load : loads) {
    int64_t min_green = between(7, 10), clearance = between(3, 5);
    junction.phases.push_back({min_green, min_green, clearance});
    spare -= min_green + clearance;
    total_load += load;
  }

  junction.phases[0].green += spare;
  for (size_t at = 1; at < loads.size(); at++) {
    int64_t share = spare * loads[at] / total_load;
    junction.phases[at].green += share;
    junction.phases[0].green -= share;
  }

  corridor.crossings.push_back(crossing);
  plan.junctions.push_back(junction);
}

// The delays of the plans to use.
struct Delays {
  double fixed, ranged;
};

Delays tune_both_ways(int64_t seed) {
  traffic::Chance chance(seed);
  traffic::Corridor corridor{
      int64_t(chance.between(800, 2600)), int64_t(chance.between(500, 1400)), {}};
  Plan plan{10 * int64_t(chance.between(6, 16)), {}};
  for (int64_t at = 0; at <= seed % 5; at++) add_junction(corridor, plan, chance);

  auto options = defaults().with_first_seed(1000 * seed);
  return {delay_to_use(tune_road({corridor, plan}, options)),
          delay_to_use(tune_road({corridor, plan}, options.with_usual_cycles()))};
}

}  // namespace

int main() {
  const int road_count = 500;
  int worse = 0, better = 0;
  Delays worst{1, 1};
  for (Delays road : in_parallel(road_count, tune_both_ways)) {
    worse += road.ranged > 1.2 * road.fixed;
    better += road.fixed > 1.2 * road.ranged;
    if (road.ranged / road.fixed > worst.ranged / worst.fixed) worst = road;
  }

  std::printf("Of %d roads, a range was over 20%% worse on %d, and as much better on %d\n",
              road_count, worse, better);
  std::printf("The worst had %.1f s against %.1f s\n", worst.ranged, worst.fixed);
}
