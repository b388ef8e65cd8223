// Tests how good the search's plans are, over twenty tunings each of some roads that we know well.
#include <future>

#include "check.hpp"
#include "traffic.hpp"

using namespace greenwave;

namespace {

struct Tally {
  int adopted = 0;
  std::vector<double> delays;  // Those of the plans to use.
};

Tally tune_twenty_times(const traffic::Corridor &corridor, const Plan &existing, Options options) {
  auto simulate = [&](const Plan &plan, int64_t seed) { return corridor.simulate(plan, seed); };
  std::vector<std::future<Outcome>> outcomes;
  for (options.first_seed = 1; options.first_seed < 200'000; options.first_seed += 10'000) {
    outcomes.push_back(
        std::async(std::launch::async, tune, existing, corridor.approaches(), simulate, options));
  }

  Tally tally;
  for (auto &pending : outcomes) {
    Outcome outcome = pending.get();
    bool is_adopted = outcome.verdict == Verdict::adopted;
    tally.adopted += is_adopted;
    tally.delays.push_back(is_adopted ? outcome.overall.challenger : outcome.overall.existing);
  }
  return tally;
}

// Our plan has about 165 seconds of delay. At each of these caps, the best has from 9 to 11.
void test_jam_is_cleared(int64_t max_red) {
  traffic::Corridor corridor{3400, 1100, {{"", 0, {{"", 300, 60}}}}};
  Plan existing{120, {{0, {{55, 15, 5}, {55, 15, 5}}}}};
  auto delays = tune_twenty_times(corridor, existing, {200, 150, 1, 60, 180, 5, max_red}).delays;
  CHECK(std::count_if(delays.begin(), delays.end(), [](double delay) { return delay < 15; }) >= 18);
}

}  // namespace

int main() {
  for (int64_t max_red = 55; max_red <= 70; max_red++) test_jam_is_cleared(max_red);
}
