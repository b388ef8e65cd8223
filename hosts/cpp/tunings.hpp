// What the tests that tune many roads share.
#pragma once

#include <future>
#include <vector>

#include "greenwave.hpp"

inline bool is_adopted(const greenwave::Outcome &outcome) {
  return outcome.verdict == greenwave::Verdict::adopted;
}

// The overall delay of the plan to use, on the confirmation seeds.
inline double delay_to_use(const greenwave::Outcome &outcome) {
  return is_adopted(outcome) ? outcome.overall.challenger : outcome.overall.existing;
}

// Calls `work` with each number from 1 to `count`, all at once, and returns the results in order.
template <class Work>
auto in_parallel(int64_t count, Work work) {
  using Result = decltype(work(count));
  std::vector<std::future<Result>> pending;
  for (int64_t number = 1; number <= count; number++) {
    pending.push_back(std::async(std::launch::async, work, number));
  }

  std::vector<Result> results;
  for (auto &result : pending) results.push_back(result.get());
  return results;
}

struct Tally {
  int adopted = 0;
  double delay = 0;  // The average of the plans to use.
};

inline Tally tally_of(const std::vector<greenwave::Outcome> &outcomes) {
  Tally tally;
  for (const auto &outcome : outcomes) {
    tally.adopted += is_adopted(outcome);
    tally.delay += delay_to_use(outcome) / outcomes.size();
  }
  return tally;
}
