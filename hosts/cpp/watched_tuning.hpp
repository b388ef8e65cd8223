// Checks each plan that a tuning runs or returns, from the engineers' side.
#pragma once

#include <map>

#include "check.hpp"
#include "model_road.hpp"

inline int64_t longest_red(const greenwave::Plan &plan) {
  int64_t longest = 0;
  for (const auto &junction : plan.junctions) {
    for (const auto &phase : junction.phases) {
      longest = std::max(longest, plan.cycle - phase.green - phase.clearance);
    }
  }
  return longest;
}

inline void check_cap(const greenwave::Plan &plan, greenwave::Options options) {
  CHECK(options.max_red == 0 || longest_red(plan) <= options.max_red);
}

inline void check_safe(const greenwave::Plan &plan, const greenwave::Plan &existing,
                       greenwave::Options options) {
  if (options.max_cycle == 0) {
    CHECK(plan.cycle == existing.cycle);
  } else if (numbers_of(plan) != numbers_of(existing)) {
    CHECK(options.min_cycle <= plan.cycle && plan.cycle <= options.max_cycle);
    CHECK(options.cycle_step == 0 || plan.cycle % options.cycle_step == 0);
  }

  CHECK(plan.junctions.size() == existing.junctions.size());
  CHECK(plan.junctions[0].offset == existing.junctions[0].offset % plan.cycle);
  for (size_t at = 0; at < plan.junctions.size(); at++) {
    const auto &phases = plan.junctions[at].phases, &rules = existing.junctions[at].phases;
    CHECK(0 <= plan.junctions[at].offset && plan.junctions[at].offset < plan.cycle);
    CHECK(phases.size() == rules.size());
    int64_t length = 0;
    for (size_t i = 0; i < phases.size(); i++) {
      CHECK(phases[i].green >= rules[i].min_green && phases[i].clearance == rules[i].clearance);
      length += phases[i].green + phases[i].clearance;
    }
    CHECK(length == plan.cycle);
  }
}

// Tunes a road, and checks every plan and seed that the simulator is given.
inline greenwave::Outcome tune_watched(const Road &road, greenwave::Options options) {
  std::map<int64_t, int> runs_by_seed;
  auto simulate = [&](const greenwave::Plan &plan, int64_t seed) {
    check_safe(plan, road.plan, options);
    bool is_searching = seed < options.first_seed + options.rounds;
    if (is_searching || numbers_of(plan) != numbers_of(road.plan)) check_cap(plan, options);
    runs_by_seed[seed]++;
    return road.corridor.simulate(plan, seed);
  };

  auto outcome = greenwave::tune(road.plan, road.corridor.approaches(), simulate, options);
  check_safe(outcome.plan, road.plan, options);
  check_cap(outcome.challenger, options);
  CHECK(int64_t(runs_by_seed.size()) == options.rounds + options.confirmation_seeds);
  for (auto [seed, runs] : runs_by_seed) CHECK(runs == 2);
  return outcome;
}
