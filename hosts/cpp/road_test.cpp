// Tunes random roads in the traffic model, and checks each outcome from the engineers' side.
#include "watched_tuning.hpp"

using namespace greenwave;

namespace {

// Checks that an adopted plan keeps its promises on seeds that the library never saw.
void check_holds_up(const Road &road, const Outcome &outcome) {
  auto approaches = road.corridor.approaches();
  auto before = usual_delays(road, road.plan, outcome.next_seed);
  auto after = usual_delays(road, outcome.plan, outcome.next_seed);

  double total_before = 0, total_after = 0;
  for (size_t at = 0; at < approaches.size(); at++) {
    total_before += before[at] * approaches[at].vehicles_per_hour;
    total_after += after[at] * approaches[at].vehicles_per_hour;
    const auto &kind_of_road = approaches[at].road;
    if (kind_of_road.kind == greenwave_Road_side) CHECK(after[at] <= kind_of_road.side);
  }
  CHECK(total_after < 0.8 * total_before);
}

void test_road(const Road &road, int64_t rounds) {
  Outcome outcome = tune_watched(road, defaults().with_rounds(rounds).with_confirmation_seeds(30));
  CHECK(outcome.verdict == Verdict::adopted);
  check_holds_up(road, outcome);
}

// The main road has more traffic than the side roads' limits leave time for.
void test_jammed_road(int64_t seed) {
  Road road = random_road(5, seed);
  road.corridor.outbound_per_hour = 4200;
  test_road(road, 200);
}

// Takes the traffic, delays and seeds to their limits, where a sum would overflow if it could.
void test_extremes(int junction_count, int64_t confirmation_seeds, bool tunes_cycle) {
  Plan existing{120, std::vector<Junction>(junction_count, {0, {{55, 10, 5}, {55, 10, 5}}})};
  std::vector<Approach> approaches(junction_count, side_road(1'000'000, 1'000'000));
  auto simulate = [](const Plan &plan, int64_t) {
    std::vector<double> delays;
    for (const auto &junction : plan.junctions) {
      delays.push_back(1'000'000 - 1000 * (junction.phases[0].green - 10));
    }
    return delays;
  };

  auto options = defaults().with_confirmation_seeds(confirmation_seeds);
  options.first_seed = INT64_MAX - options.rounds - confirmation_seeds;
  if (tunes_cycle) options = options.with_cycles(1, 600);
  Outcome outcome = tune(existing, approaches, simulate, options);
  CHECK(outcome.verdict == Verdict::adopted && outcome.next_seed == INT64_MAX);
  check_safe(outcome.plan, existing, options);
}

}  // namespace

int main() {
  for (int64_t seed = 1; seed <= 10; seed++) test_road(random_road(5, seed), 200);
  for (int64_t seed = 1; seed <= 3; seed++) test_jammed_road(seed);
  test_road(random_road(40, 1), 600);
  for (bool tunes_cycle : {false, true}) {
    test_extremes(5'000, 30, tunes_cycle);
    test_extremes(4, 1'000'000, tunes_cycle);
  }
}
