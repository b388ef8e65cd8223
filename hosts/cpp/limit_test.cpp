// Measures how often a tuning of four junctions ends `over_limit`, for each number of phases.
#include "check.hpp"
#include "model_road.hpp"

using namespace greenwave;

namespace {

constexpr int junction_count = 4, road_count = ROAD_COUNT;

struct SimulatedRoad {
  Plan plan;
  std::vector<Approach> approaches;
  Simulator simulate;
};

// A road in the traffic model, with even greens, and limits 10% above today's delays.
SimulatedRoad model_road(int phase_count, int64_t seed) {
  traffic::Chance chance(seed);
  auto between = [&](double low, double high) { return int64_t(chance.between(low, high + 1)); };

  traffic::Corridor corridor{between(900, 1400), between(600, 1000), {}};
  Plan plan{120, {}};
  std::vector<Phase> phases(phase_count, {120 / phase_count - 5, 10, 5});
  for (int at = 0; at < junction_count; at++) {
    traffic::Crossing crossing{"", chance.between(25, 70), {}};
    for (int i = 1; i < phase_count; i++) crossing.side_roads.push_back({"", between(100, 250), 0});
    corridor.crossings.push_back(crossing);
    plan.junctions.push_back({between(0, 119), phases});
  }

  Road road{corridor, plan};
  tighten_limits(road, 10);
  return {plan, road.corridor.approaches(),
          [=](const Plan &tried, int64_t day) { return corridor.simulate(tried, day); }};
}

// Each phase's road has a delay of `share` times the rest of the cycle, plus `extra`. A limit is
// anywhere from today's delay to just past the delay at the minimum green.
SimulatedRoad steady_road(int phase_count, int64_t seed) {
  traffic::Chance chance(seed);
  auto between = [&](double low, double high) { return int64_t(chance.between(low, high + 1)); };

  Plan plan{0, {}};
  std::vector<Phase> phases;
  for (int i = 0; i < phase_count; i++) {
    int64_t min_green = between(7, 20);
    phases.push_back({min_green + between(0, 30), min_green, 5});
    plan.cycle += phases.back().green + 5;
  }
  plan.junctions.assign(junction_count, {0, phases});

  struct Waiter {
    int junction, phase;
    double share, extra;
  };
  std::vector<Waiter> waiters;
  std::vector<Approach> approaches;
  for (int at = 0; at < junction_count; at++) {
    waiters.push_back({at, 0, double(between(1, 10)), 0});
    approaches.push_back(main_road(1500));
    for (int i = 1; i < phase_count; i++) {
      waiters.push_back({at, i, 1, between(1, 20) / 20.0});
      int64_t leeway = between(0, phases[i].green - phases[i].min_green + 1);
      approaches.push_back(side_road(300, plan.cycle - phases[i].green + 1 + leeway));
    }
  }

  auto simulate = [=](const Plan &tried, int64_t) {
    std::vector<double> delays;
    for (auto [junction, phase, share, extra] : waiters) {
      int64_t wait = tried.cycle - tried.junctions[junction].phases[phase].green;
      delays.push_back(share * wait + extra);
    }
    return delays;
  };
  return {plan, approaches, simulate};
}

// A road's first tuning, and whether a second was adopted after an `over_limit`.
struct Attempts {
  bool was_over_limit, is_adopted_next_time;
  double delay;
};

Attempts tune_once_or_twice(const SimulatedRoad &road, int64_t first_seed) {
  auto tune_from = [&](int64_t seed) {
    return tune(road.plan, road.approaches, road.simulate, defaults().with_first_seed(seed));
  };

  Outcome first = tune_from(first_seed);
  bool is_over_limit = first.verdict == Verdict::over_limit;
  return {is_over_limit, is_over_limit && is_adopted(tune_from(first.next_seed)),
          delay_to_use(first)};
}

struct Survey {
  int over_limit = 0, adopted_next_time = 0;
  double delay = 0;  // The average of the plans to use, after one tuning.
};

Survey survey(const char *kind, SimulatedRoad draw(int, int64_t), int phase_count) {
  auto roads = in_parallel(road_count, [=](int64_t seed) {
    return tune_once_or_twice(draw(phase_count, seed), 1000 * seed);
  });

  Survey all;
  for (const auto &road : roads) {
    all.over_limit += road.was_over_limit;
    all.adopted_next_time += road.is_adopted_next_time;
    all.delay += road.delay / road_count;
  }

  std::printf("%d %s roads of %d phases: %d over_limit, %d of them adopted next time, %.2f s\n",
              road_count, kind, phase_count, all.over_limit, all.adopted_next_time, all.delay);
  return all;
}

// A change to the search may not cost the model roads more than 5% of their usual delay.
void test_phases(int phase_count, int most_percent_over, double usual_delay) {
  CHECK(survey("steady", steady_road, phase_count).over_limit == 0);
  Survey model = survey("model", model_road, phase_count);
  CHECK(100 * model.over_limit <= most_percent_over * road_count);
  CHECK(model.delay <= 1.05 * usual_delay);
}

}  // namespace

int main() {
  test_phases(2, 3, 12.1);
  test_phases(3, 5, 21.3);
  test_phases(4, 10, 35.7);
}
