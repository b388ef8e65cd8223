// Tests how good the search's plans are, over twenty tunings each of some roads that we know well.
#include "check.hpp"
#include "model_road.hpp"

using namespace greenwave;

namespace {

// Our plan has about 165 seconds of delay. At each of these caps, the best has from 9 to 11.
void test_jam_is_cleared(int64_t max_red) {
  traffic::Corridor corridor{3400, 1100, {{"", 0, {{"", 300, 60}}}}};
  Plan existing{120, {{0, {{55, 15, 5}, {55, 15, 5}}}}};
  auto options = defaults().with_usual_cycles().with_max_red(max_red);
  int cleared = 0;
  for (const auto &outcome : tune_twenty_times({corridor, existing}, options)) {
    cleared += delay_to_use(outcome) < 15;
  }
  CHECK(cleared >= 18);
}

// The side road waits 57 seconds, give or take 23. At the 66 that its room allows, the overall
// delay falls from 5.0 seconds to 2.9.
void test_quiet_side_road() {
  traffic::Corridor corridor{1700, 600, {{"", 0, {{"", 10, 80}}}}};
  Plan existing{160, {{0, {{126, 7, 4}, {26, 7, 4}}}}};
  Tally tally = tally_of(tune_twenty_times({corridor, existing}, defaults()));
  std::printf("A quiet side road: %d adopted, %.2f s of delay\n", tally.adopted, tally.delay);
  CHECK(tally.adopted >= 17 && tally.delay < 3.8);
}

}  // namespace

int main() {
  test_quiet_side_road();
  for (int64_t max_red = 55; max_red <= 70; max_red++) test_jam_is_cleared(max_red);
}
