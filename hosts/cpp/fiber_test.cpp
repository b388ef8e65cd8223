// Tests tuning from fibers, whose simulators give way to each other in the middle of a run.
#include <ucontext.h>

#include <algorithm>
#include <array>
#include <random>
#include <thread>

#include "check.hpp"

using namespace greenwave;

namespace {

// Tunes a road whose best green is known, and pauses in each run.
class Fiber {
 public:
  explicit Fiber(int64_t best_green) : best_green(best_green) {
    getcontext(&inside);
    inside.uc_stack.ss_sp = stack.data();
    inside.uc_stack.ss_size = stack.size();
    inside.uc_link = &outside;
    makecontext(&inside, [] { running->tune_road(); }, 0);
  }

  // Runs until the next pause, or the end of the tuning.
  void resume() {
    if (is_done) return;
    running = this;
    swapcontext(&outside, &inside);
  }

  bool is_done = false;

 private:
  void tune_road() {
    auto simulate = [this](const Plan &plan, int64_t) {
      CHECK(running == this);
      swapcontext(&inside, &outside);
      double miss = plan.junctions[0].phases[0].green - best_green;
      return std::vector<double>{miss * miss};
    };

    auto check_tuning = [&] {
      Outcome outcome = tune({90, {{0, {{40, 12, 4}, {40, 15, 6}}}}}, {main_road(900)}, simulate);
      CHECK(outcome.plan.junctions[0].phases[0].green == best_green);
    };
    check_tuning();

    // An error that a fiber is handling stays its own, whichever thread it ends up on.
    try {
      throw best_green;
    } catch (int64_t) {
      auto error = std::current_exception();
      check_tuning();
      CHECK(std::current_exception() == error);
    }
    is_done = true;
  }

  static inline Fiber *running;
  int64_t best_green;
  std::vector<char> stack = std::vector<char>(1 << 20);
  ucontext_t inside, outside;
};

void test_two_fibers_take_turns() {
  Fiber first(25), second(55);
  while (!first.is_done || !second.is_done) {
    first.resume();
    second.resume();
  }
}

// A scheduler may resume the fibers in any order, and on any thread.
void test_any_schedule(unsigned seed) {
  std::mt19937 chance(seed);
  std::array fibers{Fiber(25), Fiber(35), Fiber(55)};
  while (!std::all_of(fibers.begin(), fibers.end(), std::mem_fn(&Fiber::is_done))) {
    Fiber &fiber = fibers[chance() % fibers.size()];
    if (chance() % 4 == 0) {
      std::thread([&] { fiber.resume(); }).join();
    } else {
      fiber.resume();
    }
  }
}

}  // namespace

int main() {
  test_two_fibers_take_turns();
  for (unsigned seed = 1; seed <= 10; seed++) test_any_schedule(seed);
}
