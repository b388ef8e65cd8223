// Tests how good the search's plans are, over twenty tunings each of some roads that we know well.
#include <future>
#include <numeric>

#include "check.hpp"
#include "demo_road.hpp"
#include "test_options.hpp"
#include "traffic.hpp"

using namespace greenwave;

namespace {

struct Tally {
  int adopted = 0;
  std::vector<double> delays;  // Those of the plans to use.

  double average() const { return std::accumulate(delays.begin(), delays.end(), 0.0) / 20; }
};

Tally tune_twenty_times(const traffic::Corridor &corridor, const Plan &existing, Options options) {
  auto simulate = [&](const Plan &plan, int64_t seed) { return corridor.simulate(plan, seed); };
  std::vector<std::future<Outcome>> outcomes;
  for (options.first_seed = 1; options.first_seed < 200'000; options.first_seed += 10'000) {
    outcomes.push_back(
        std::async(std::launch::async, tune, existing, corridor.approaches(), simulate, options));
  }

  Tally tally;
  for (auto &pending : outcomes) {
    Outcome outcome = pending.get();
    bool is_adopted = outcome.verdict == Verdict::adopted;
    tally.adopted += is_adopted;
    tally.delays.push_back(is_adopted ? outcome.overall.challenger : outcome.overall.existing);
  }
  return tally;
}

// Our plan has about 165 seconds of delay. At each of these caps, the best has from 9 to 11.
void test_jam_is_cleared(int64_t max_red) {
  traffic::Corridor corridor{3400, 1100, {{"", 0, {{"", 300, 60}}}}};
  Plan existing{120, {{0, {{55, 15, 5}, {55, 15, 5}}}}};
  auto options = defaults().with_usual_cycles().with_max_red(max_red);
  auto delays = tune_twenty_times(corridor, existing, options).delays;
  CHECK(std::count_if(delays.begin(), delays.end(), [](double delay) { return delay < 15; }) >= 18);
}

// The side road waits 57 seconds, give or take 23. At the 66 that its room allows, the overall
// delay falls from 5.0 seconds to 2.9.
void test_quiet_side_road() {
  traffic::Corridor corridor{1700, 600, {{"", 0, {{"", 10, 80}}}}};
  Plan existing{160, {{0, {{126, 7, 4}, {26, 7, 4}}}}};
  Tally tally = tune_twenty_times(corridor, existing, defaults());
  std::printf("A quiet side road: %d adopted, %.2f s of delay\n", tally.adopted, tally.average());
  CHECK(tally.adopted >= 17 && tally.average() < 3.8);
}

// A change to the search may not cost the demo's road more than 5% of these delays.
void test_demo_road(Options options, double usual_delay) {
  Tally tally = tune_twenty_times(demo::corridor, demo::existing, options);
  std::printf("The demo's road: %.2f s of delay, against %.1f s\n", tally.average(), usual_delay);
  CHECK(tally.adopted == 20 && tally.average() <= 1.05 * usual_delay);
}

}  // namespace

int main() {
  test_demo_road(defaults(), 10.8);
  test_demo_road(defaults().with_max_red(85), 13.8);
  test_demo_road(defaults().with_usual_cycles(), 9.2);
  test_demo_road(defaults().with_usual_cycles().with_max_red(85), 9.2);
  test_quiet_side_road();
  for (int64_t max_red = 55; max_red <= 70; max_red++) test_jam_is_cleared(max_red);
}
