// A small stand-in for the engineers' simulator. Vehicles arrive at random for half an hour, queue
// at red lights, and leave in platoons that spread out on the way to the next junction.
#pragma once

#include <algorithm>
#include <cmath>
#include <random>
#include <string>

#include "greenwave.hpp"

namespace traffic {

struct SideRoad {
  std::string name;
  int64_t vehicles_per_hour, delay_limit;
};

// Phase 0 serves the main road in both directions, and each later phase serves one side road.
struct Crossing {
  std::string name;
  double seconds_from_previous;
  std::vector<SideRoad> side_roads;
};

struct Corridor {
  int64_t outbound_per_hour, inbound_per_hour;
  std::vector<Crossing> crossings;

  // Each crossing has an outbound and an inbound approach, and then its side roads.
  std::vector<greenwave::Approach> approaches() const;
  std::vector<double> simulate(const greenwave::Plan &plan, int64_t seed) const;
};

constexpr double run_seconds = 1800;
// The seconds between vehicles that leave a queue, over all lanes.
constexpr double main_headway = 0.6, side_headway = 1.2;

// The draws never depend on the plan, so two plans meet the same vehicles on the same seed.
class Chance {
 public:
  explicit Chance(int64_t seed) : bits(seed), busyness(between(0.85, 1.15)) {}

  double between(double low, double high) { return low + (high - low) * (bits() >> 11) * 0x1p-53; }

  std::vector<double> arrivals(int64_t per_hour) {
    std::vector<double> times;
    for (double time = 0; (time += gap(per_hour)) < run_seconds;) times.push_back(time);
    return times;
  }

  void travel(std::vector<double> &times, double seconds) {
    for (double &time : times) time += seconds * between(0.85, 1.15);
    std::sort(times.begin(), times.end());
  }

 private:
  double gap(int64_t per_hour) { return -std::log(1 - between(0, 1)) * 3600 / per_hour / busyness; }

  std::mt19937_64 bits;
  double busyness;
};

// Replaces each arrival time by the time of leaving, and returns the average delay.
inline double pass_signal(std::vector<double> &times, const greenwave::Plan &plan, size_t junction,
                          size_t phase) {
  const auto &phases = plan.junctions[junction].phases;
  double green_start = plan.junctions[junction].offset;
  for (size_t i = 0; i < phase; i++) green_start += phases[i].green + phases[i].clearance;

  double line_free = 0, total_delay = 0;
  for (double &time : times) {
    double leaves = std::max(time, line_free);
    double since_green = std::fmod(leaves - green_start + 2 * plan.cycle, plan.cycle);
    if (since_green >= phases[phase].green) leaves += plan.cycle - since_green;
    total_delay += leaves - time;
    time = leaves;
    line_free = leaves + (phase == 0 ? main_headway : side_headway);
  }
  return times.empty() ? 0 : total_delay / times.size();
}

inline std::vector<greenwave::Approach> Corridor::approaches() const {
  std::vector<greenwave::Approach> all;
  for (const auto &crossing : crossings) {
    all.push_back(greenwave::main_road(outbound_per_hour));
    all.push_back(greenwave::main_road(inbound_per_hour));
    for (const auto &side : crossing.side_roads) {
      all.push_back(greenwave::side_road(side.vehicles_per_hour, side.delay_limit));
    }
  }
  return all;
}

inline std::vector<double> Corridor::simulate(const greenwave::Plan &plan, int64_t seed) const {
  Chance chance(seed);

  auto inbound = chance.arrivals(inbound_per_hour);
  std::vector<double> inbound_delays(crossings.size());
  for (size_t at = crossings.size(); at-- > 0;) {
    inbound_delays[at] = pass_signal(inbound, plan, at, 0);
    chance.travel(inbound, crossings[at].seconds_from_previous);
  }

  auto outbound = chance.arrivals(outbound_per_hour);
  std::vector<double> delays;
  for (size_t at = 0; at < crossings.size(); at++) {
    chance.travel(outbound, crossings[at].seconds_from_previous);
    delays.push_back(pass_signal(outbound, plan, at, 0));
    delays.push_back(inbound_delays[at]);
    size_t phase = 1;
    for (const auto &side : crossings[at].side_roads) {
      auto vehicles = chance.arrivals(side.vehicles_per_hour);
      delays.push_back(pass_signal(vehicles, plan, at, phase++));
    }
  }
  return delays;
}

}  // namespace traffic
