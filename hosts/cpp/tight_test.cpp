// Tunes random roads in the traffic model, whose limits or cap leave the search little freedom.
#include "watched_tuning.hpp"

using namespace greenwave;

namespace {

// Tunes 60 roads, and checks how many get a new plan, and the average delay of the plans to use.
void test_tight_limits(int percent, int fewest_adopted, double most_delay) {
  auto [adopted, delay] = tally_of(in_parallel(60, [=](int64_t seed) {
    Road road = random_road(5, seed);
    tighten_limits(road, percent);
    return tune_watched(road, defaults().with_first_seed(1000 * seed));
  }));

  std::printf("Limits %d%% above today: %d adopted, %.2f s of delay\n", percent, adopted, delay);
  CHECK(adopted >= fewest_adopted && delay <= most_delay);
}

// The longest cycle that meets this cap is 90, where a junction of three phases has no choice of
// greens. A search that stalls there leaves about 19 seconds of delay.
void test_tight_cap() {
  const int road_count = 10;
  auto options = defaults().with_confirmation_seeds(30).with_usual_cycles().with_max_red(60);
  auto outcomes = in_parallel(road_count, [=](int64_t seed) {
    return tune_watched(random_road(6, seed), options.with_first_seed(1000 * seed));
  });

  double delay = 0;
  for (const auto &outcome : outcomes) delay += outcome.overall.challenger / road_count;
  std::printf("Reds of at most 60 s: %.2f s of delay\n", delay);
  CHECK(delay < 16);
}

}  // namespace

int main() {
  test_tight_limits(3, 50, 18.0);
  test_tight_limits(10, 55, 16.0);
  test_tight_limits(20, 58, 14.0);
  test_tight_cap();
}
