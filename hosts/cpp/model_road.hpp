// Roads in the traffic model, each with the plan that it runs today.
#pragma once

#include "test_options.hpp"
#include "traffic.hpp"
#include "tunings.hpp"

struct Road {
  traffic::Corridor corridor;
  greenwave::Plan plan;
};

inline greenwave::Outcome tune_road(const Road &road, greenwave::Options options) {
  auto simulate = [&](const greenwave::Plan &plan, int64_t seed) {
    return road.corridor.simulate(plan, seed);
  };
  return greenwave::tune(road.plan, road.corridor.approaches(), simulate, options);
}

inline std::vector<greenwave::Outcome> tune_twenty_times(const Road &road, TestOptions options) {
  return in_parallel(20, [&](int64_t number) {
    return tune_road(road, options.with_first_seed(1 + 10'000 * (number - 1)));
  });
}

// The greens are shared out with little regard to the traffic, and the offsets are random.
inline Road random_road(int junction_count, int64_t seed) {
  traffic::Chance chance(seed);
  auto between = [&](double low, double high) { return int64_t(chance.between(low, high)); };

  Road road{{between(1400, 2200), between(800, 1400), {}}, {120, {}}};
  for (int at = 0; at < junction_count; at++) {
    traffic::Crossing crossing{"", chance.between(25, 70), {}};
    greenwave::Junction junction{between(0, 120), {}};
    if (at % 3 == 1) {
      crossing.side_roads = {{"", between(200, 300), 55}, {"", between(100, 200), 60}};
      junction.phases = {{50, 20, 4}, {28, 22, 5}, {27, 14, 6}};
    } else {
      crossing.side_roads = {{"", between(300, 600), between(35, 55)}};
      junction.phases = {{55, 20, 4}, {55, between(14, 40), 6}};
    }
    road.corridor.crossings.push_back(crossing);
    road.plan.junctions.push_back(junction);
  }
  return road;
}

// Each approach's average delay over 60 seeds.
inline std::vector<double> usual_delays(const Road &road, const greenwave::Plan &plan,
                                        int64_t first_seed) {
  const int days = 60;
  std::vector<double> averages(road.corridor.approaches().size());
  for (int64_t seed = first_seed; seed < first_seed + days; seed++) {
    auto delays = road.corridor.simulate(plan, seed);
    for (size_t at = 0; at < averages.size(); at++) averages[at] += delays[at] / days;
  }
  return averages;
}

// Sets each side road's limit this far above its delay today, rounded up to a whole second.
inline void tighten_limits(Road &road, int percent) {
  auto today = usual_delays(road, road.plan, -1000);
  size_t at = 0;
  for (auto &crossing : road.corridor.crossings) {
    at += 2;  // The main road's two approaches come first.
    for (auto &side : crossing.side_roads) {
      side.delay_limit = std::ceil(today[at++] * (100 + percent) / 100);
    }
  }
}
