// What the C++ tests share.
#pragma once

#include <cstdio>
#include <cstdlib>

#include "greenwave.hpp"

#define CHECK(condition) check((condition), #condition, __FILE__, __LINE__)

inline void check(bool holds, const char *condition, const char *file, int line) {
  if (holds) return;
  std::fprintf(stderr, "%s:%d: failed: %s\n", file, line, condition);
  std::exit(1);
}

// Returns all of a plan's numbers, so that two plans can be compared.
inline std::vector<int64_t> numbers_of(const greenwave::Plan &plan) {
  std::vector<int64_t> numbers{plan.cycle};
  for (const auto &junction : plan.junctions) {
    numbers.push_back(junction.offset);
    for (const auto &phase : junction.phases) {
      numbers.insert(numbers.end(), {phase.green, phase.min_green, phase.clearance});
    }
  }
  return numbers;
}
