// Tests that plans, delays and errors cross between C++ and the library intact.
#include <cfenv>
#include <cmath>
#include <string>
#include <thread>

#include "check.hpp"
#include "test_options.hpp"

using namespace greenwave;

namespace {

const Plan existing{90, {{17, {{40, 12, 4}, {40, 15, 6}}}}};
const std::vector<Approach> approaches{main_road(900), side_road(100, 60)};

// Its confirmation starts at seed 700.
const auto short_tuning =
    defaults().with_rounds(100).with_confirmation_seeds(7).with_first_seed(600);

// The main road's delay is least when its green is `best_green`.
Simulator favoring(int64_t best_green) {
  return [=](const Plan &plan, int64_t seed) {
    double miss = plan.junctions[0].phases[0].green - best_green;
    return std::vector<double>{miss * miss + seed % 7, 20.5};
  };
}

int64_t tuned_green(const Simulator &simulator) {
  return tune(existing, approaches, simulator).plan.junctions[0].phases[0].green;
}

std::string error_of(const Plan &plan, const std::vector<Approach> &roads,
                     const std::vector<double> &delays) {
  try {
    tune(plan, roads, [&](const Plan &, int64_t) { return delays; });
  } catch (const Error &error) {
    return error.what();
  }
  return "no error";
}

void test_adopted_outcome() {
  Outcome outcome = tune(existing, approaches, favoring(50), short_tuning);
  CHECK(outcome.verdict == Verdict::adopted);
  CHECK(numbers_of(outcome.plan) == numbers_of({90, {{17, {{50, 12, 4}, {30, 15, 6}}}}}));
  CHECK(std::abs(outcome.overall.gain - 90) < 1e-9);
  CHECK(outcome.approaches.size() == 2 && outcome.approaches[1].delay.gain == 0);
  CHECK(outcome.approaches[0].delay.existing == 103 && outcome.approaches[0].delay.challenger == 3);
  CHECK(outcome.trials.size() == 7 && outcome.trials[1].seed == 701 && outcome.next_seed == 707);
  CHECK((outcome.trials[1].existing_ms == std::vector<int64_t>{101'000, 20'500}));
  CHECK((outcome.trials[1].challenger_ms == std::vector<int64_t>{1'000, 20'500}));
}

void test_kept_outcome() {
  Outcome outcome = tune(existing, {main_road(900), side_road(100, 20)}, favoring(50));
  CHECK(outcome.verdict == Verdict::over_limit && outcome.approaches[1].is_over_limit);
  CHECK(numbers_of(outcome.plan) == numbers_of(existing));
  CHECK(outcome.challenger.junctions[0].phases[0].green == 50);
}

// The challenger saves the main road 100 seconds on one confirmation seed, and 10 on the other.
void test_gain_within_its_margin() {
  auto simulate = [](const Plan &plan, int64_t seed) {
    auto delays = favoring(50)(plan, 0);
    if (seed == 701) delays[0] /= 10;
    return delays;
  };

  Outcome outcome = tune(existing, approaches, simulate, short_tuning.with_confirmation_seeds(2));
  CHECK(outcome.verdict == Verdict::no_clear_gain);
  CHECK(numbers_of(outcome.plan) == numbers_of(existing));
  CHECK(outcome.approaches[0].delay.gain == 55 && outcome.overall.gain == 49.5);
  CHECK(std::abs(outcome.approaches[0].delay.margin - 12.706 * 45) < 1e-9);
  CHECK(std::abs(outcome.overall.margin - 12.706 * 40.5) < 1e-9);
}

// The side road waits 28 seconds on one confirmation seed, and 30 on the other.
void test_flagged_by_its_margin() {
  auto simulate = [](const Plan &plan, int64_t seed) {
    return std::vector<double>{favoring(50)(plan, 0)[0], 28.0 + 2 * (seed % 2)};
  };

  auto options = short_tuning.with_confirmation_seeds(2);
  Outcome outcome = tune(existing, {main_road(900), side_road(100, 41)}, simulate, options);
  const ApproachReport &side = outcome.approaches[1];
  CHECK(outcome.verdict == Verdict::over_limit && side.is_over_limit);
  CHECK(side.delay.challenger == 29 && std::abs(side.challenger_margin - 12.706) < 1e-9);
  CHECK(outcome.approaches[0].challenger_margin == 0);
}

void test_plan_with_no_spare_time() {
  Plan tight{37, {{17, {{12, 12, 4}, {15, 15, 6}}}}};
  Outcome outcome = tune(tight, approaches, favoring(50));
  CHECK(outcome.verdict == Verdict::same_plan);
  CHECK(numbers_of(outcome.challenger) == numbers_of(tight));
  CHECK(outcome.trials.size() == 150 && outcome.next_seed == 351);
}

void test_errors() {
  CHECK(error_of({90, {}}, approaches, {1, 1}) == "the plan has no junctions");
  CHECK(error_of({90, {{0, {}}}}, approaches, {1, 1}) ==
        "the phases of junctions[0] don't add up to the cycle");
  CHECK(error_of(existing, {}, {}) == "no approach has any traffic");
  CHECK(error_of(existing, approaches, {}) == "on seed 1, there wasn't one delay for each approach");
  for (double delay : {double(NAN), -0.0004, 1'000'000.0004}) {
    CHECK(error_of(existing, approaches, {1, delay}) ==
          "on seed 1, a delay wasn't a number from 0 to 1000000 seconds");
  }
}

// A caller may list the options in braces, so their order is part of the interface.
void test_order_of_options() {
  Options listed{1, 2, 3, 4, 5, 6, 7};
  CHECK(listed.rounds == 1 && listed.confirmation_seeds == 2 && listed.first_seed == 3);
  CHECK(listed.min_cycle == 4 && listed.max_cycle == 5 && listed.cycle_step == 6);
  CHECK(listed.max_red == 7);
}

void test_cycle_options() {
  auto options = short_tuning.with_cycles(101, 149, 60);
  Outcome outcome = tune(existing, approaches, favoring(50), options);
  CHECK(numbers_of(outcome.plan) == numbers_of({120, {{17, {{50, 12, 4}, {60, 15, 6}}}}}));

  try {
    tune(existing, approaches, favoring(50), short_tuning.with_cycles(1, 36));
    CHECK(false);
  } catch (const Error &error) {
    CHECK(std::string(error.what()).find("at least 37 seconds") != std::string::npos);
  }
}

void test_max_red_option() {
  Outcome outcome = tune(existing, approaches, favoring(50), short_tuning.with_max_red(51));
  CHECK(numbers_of(outcome.plan) == numbers_of({90, {{17, {{47, 12, 4}, {33, 15, 6}}}}}));

  for (int64_t max_red : {-1, 44, 601}) {
    try {
      tune(existing, approaches, favoring(50), short_tuning.with_max_red(max_red));
      CHECK(false);
    } catch (const Error &error) {
      CHECK(std::string(error.what()).find("max_red") != std::string::npos);
    }
  }
}

void test_simulator_throws() {
  struct Crash {};
  int runs = 0;
  try {
    tuned_green([&](const Plan &plan, int64_t seed) {
      if (++runs == 411) throw Crash{};
      return favoring(50)(plan, seed);
    });
    CHECK(false);
  } catch (const Crash &) {
    CHECK(runs == 411);
  }
}

// The sanitizer checks that this frees the library's memory and both errors.
void test_simulator_throws_while_an_error_is_handled() {
  try {
    throw Error("an earlier error");
  } catch (const Error &) {
    test_simulator_throws();
  }
}

void test_simulator_sees_no_error_that_its_caller_is_handling() {
  int runs = 0;
  auto simulate = [&](const Plan &plan, int64_t) {
    runs++;
    CHECK(!std::current_exception());
    return std::vector<double>{90.0 - plan.junctions[0].phases[0].green};
  };

  try {
    throw Error("an earlier error");
  } catch (const Error &) {
    auto error = std::current_exception();
    tune({90, {{0, {{40, 15, 5}, {40, 15, 5}}}}}, {main_road(1500)}, simulate);
    CHECK(runs == 700 && std::current_exception() == error);
  }
}

void test_threads_keep_their_own_simulators() {
  std::vector<std::thread> threads;
  for (int64_t best : {25, 35, 45, 55}) {
    threads.emplace_back([=] {
      for (int repeat = 0; repeat < 20; repeat++) CHECK(tuned_green(favoring(best)) == best);
    });
  }
  for (auto &thread : threads) thread.join();
}

void test_tuning_inside_a_run() {
  CHECK(tuned_green([](const Plan &plan, int64_t seed) {
          if (seed == 3) CHECK(tuned_green(favoring(30)) == 30);
          return favoring(50)(plan, seed);
        }) == 50);
}

// These braces compile, but they put the traffic where the kind of road belongs.
void test_approach_written_as_numbers() {
  CHECK(error_of(existing, {main_road(900), {{100, {}}, 60}}, {1, 1}) ==
        "approaches[1] is neither a main road nor a side road");
}

void test_every_kind_of_road() {
  for (int kind = 0; kind <= UINT8_MAX; kind++) {
    for (size_t at = 0; at < approaches.size(); at++) {
      std::vector roads(approaches.size(), side_road(100, 60));
      roads[at].road.kind = kind;
      bool is_known = kind == greenwave_Road_main || kind == greenwave_Road_side;
      CHECK((error_of(existing, roads, {1, 1}) == "no error") == is_known);
    }
  }
}

// Tells from the arithmetic how it's being rounded, since fegetround may read another register.
int rounding_in_use() {
  volatile double one = 1, tiny = 1e-30;
  if (one + tiny > 1) return FE_UPWARD;
  if (-one - tiny < -1) return FE_DOWNWARD;
  return one - tiny < 1 ? FE_TOWARDZERO : FE_TONEAREST;
}

void test_simulator_rounds_as_its_caller_chose() {
  std::fesetround(FE_UPWARD);
  tuned_green([](const Plan &plan, int64_t seed) {
    CHECK(rounding_in_use() == FE_UPWARD);
    return favoring(50)(plan, seed);
  });
  std::fesetround(FE_TONEAREST);
}

// The mode passes from the caller to each run and back, as if there were no library in between. It
// has no effect on the library's own arithmetic.
void test_every_change_of_rounding() {
  auto simulate = [](const Plan &plan, int64_t seed) {
    return favoring(50 + seed % 3)(plan, seed);
  };
  Outcome usual = tune(existing, approaches, simulate);

  const int modes[] = {FE_TONEAREST, FE_UPWARD, FE_DOWNWARD, FE_TOWARDZERO};
  for (int first : modes) {
    for (int later : modes) {
      int runs = 0;
      std::fesetround(first);
      Outcome outcome = tune(existing, approaches, [&](const Plan &plan, int64_t seed) {
        CHECK(rounding_in_use() == (runs < 5 ? first : later));
        if (++runs == 5) std::fesetround(later);
        return simulate(plan, seed);
      });
      CHECK(rounding_in_use() == later);
      std::fesetround(FE_TONEAREST);

      CHECK(numbers_of(outcome.plan) == numbers_of(usual.plan));
      CHECK(outcome.overall.gain == usual.overall.gain);
      CHECK(outcome.overall.margin == usual.overall.margin);
    }
  }
}

}  // namespace

int main() {
  test_adopted_outcome();
  test_kept_outcome();
  test_gain_within_its_margin();
  test_flagged_by_its_margin();
  test_plan_with_no_spare_time();
  test_errors();
  test_order_of_options();
  test_cycle_options();
  test_max_red_option();
  test_simulator_throws();
  test_simulator_throws_while_an_error_is_handled();
  test_simulator_sees_no_error_that_its_caller_is_handling();
  test_threads_keep_their_own_simulators();
  test_tuning_inside_a_run();
  test_approach_written_as_numbers();
  test_every_kind_of_road();
  test_simulator_rounds_as_its_caller_chose();
  test_every_change_of_rounding();
}
