// The C++ face of the library. It only converts types, and greenwave.h documents their fields.
#pragma once

#include <cstdint>
#include <functional>
#include <stdexcept>
#include <vector>

// Otherwise the C types are hidden, and GCC warns about every class that holds one.
#ifndef STET_HIDES_NOTHING
#define STET_HIDES_NOTHING
#endif
#include "greenwave.h"

namespace greenwave {

using Phase = greenwave_Phase;  // {green, min_green, clearance}
using Approach = greenwave_Approach;
using ApproachReport = greenwave_ApproachReport;
using Change = greenwave_Change;
using Options = greenwave_Options;

struct Junction {
  int64_t offset;
  std::vector<Phase> phases;
};

struct Plan {
  int64_t cycle;
  std::vector<Junction> junctions;
};

enum class Verdict {
  adopted = greenwave_Verdict_adopted,
  over_limit = greenwave_Verdict_over_limit,
  no_clear_gain = greenwave_Verdict_no_clear_gain,
  same_plan = greenwave_Verdict_same_plan,
};

// Each approach's delay on one confirmation seed.
struct Trial {
  int64_t seed;
  std::vector<int64_t> existing_ms, challenger_ms;
};

struct Outcome {
  Plan plan;  // The challenger if it was adopted, and otherwise the existing plan.
  Plan challenger;
  Verdict verdict;
  // These describe the challenger, whether or not it was adopted.
  Change overall;
  std::vector<ApproachReport> approaches;
  std::vector<Trial> trials;
  int64_t next_seed;
};

// The input was refused, or the simulator's delays made no sense.
struct Error : std::runtime_error {
  using std::runtime_error::runtime_error;
};

// Returns each approach's average delay per vehicle in seconds. To stop the tuning, throw.
using Simulator = std::function<std::vector<double>(const Plan &plan, int64_t seed)>;

Approach main_road(int64_t vehicles_per_hour);
Approach side_road(int64_t vehicles_per_hour, int64_t delay_limit);
Options default_options();

// Calls the simulator on this thread, one run at a time. Throws Error, or what the simulator threw.
Outcome tune(Plan existing, std::vector<Approach> approaches, const Simulator &simulator,
             Options options = default_options());

}  // namespace greenwave
