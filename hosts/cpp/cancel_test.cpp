// Tests that a thread can be ended in the middle of a run. The library's memory for that tuning is
// never freed, so these tests are kept apart from those that look for leaks.
#include <pthread.h>
#include <unistd.h>

#include <future>
#include <thread>

#include "check.hpp"

using namespace greenwave;

namespace {

const Plan existing{90, {{0, {{40, 12, 4}, {40, 15, 6}}}}};

void cancel_this_thread() {
  pthread_cancel(pthread_self());
  pthread_testcancel();
}

void exit_this_thread() { pthread_exit(nullptr); }

struct Cleanup {
  bool &has_run;
  ~Cleanup() { has_run = true; }
};

// The thread has to unwind through `tune`, which neither returns nor starts another run.
void test_thread_ends(void (*end_thread)(), int last_run) {
  int runs = 0;
  bool was_cleaned_up = false;
  std::thread([&] {
    Cleanup cleanup{was_cleaned_up};
    tune(existing, {main_road(900)}, [&](const Plan &, int64_t) {
      if (++runs == last_run) end_thread();
      return std::vector<double>{1};
    });
    CHECK(false);
  }).join();
  CHECK(runs == last_run && was_cleaned_up);
}

// Is refused a cap, and tunes with a looser one while it's still handling that error.
void tune_after_refusal(const Simulator &simulator) {
  const Plan plan{90, {{0, {{40, 15, 5}, {40, 15, 5}}}}};
  Options options = default_options();
  options.max_red = 44;
  try {
    tune(plan, {main_road(1500)}, simulator, options);
  } catch (const Error &) {
    options.max_red = 50;
    tune(plan, {main_road(1500)}, simulator, options);
  }
}

void test_worker_ends_after_refusal(bool is_canceled) {
  int runs = 0;
  bool was_cleaned_up = false;
  std::promise<void> first_run;
  std::thread worker([&] {
    Cleanup cleanup{was_cleaned_up};
    tune_after_refusal([&](const Plan &, int64_t) {
      if (++runs == 1) first_run.set_value();
      while (is_canceled) sleep(1);
      exit_this_thread();
      return std::vector<double>{1};
    });
    CHECK(false);
  });

  first_run.get_future().wait();
  if (is_canceled) pthread_cancel(worker.native_handle());
  worker.join();
  CHECK(runs == 1 && was_cleaned_up);
}

void test_simulator_throws_after_refusal() {
  int runs = 0;
  auto crash = std::make_exception_ptr(std::domain_error("the simulator crashed"));
  try {
    tune_after_refusal([&](const Plan &, int64_t) {
      if (++runs == 3) std::rethrow_exception(crash);
      return std::vector<double>{1};
    });
    CHECK(false);
  } catch (const std::domain_error &) {
    CHECK(std::current_exception() == crash && runs == 3);
  }
}

}  // namespace

int main() {
  std::thread(test_simulator_throws_after_refusal).join();
  for (bool is_canceled : {true, false}) test_worker_ends_after_refusal(is_canceled);

  for (auto end_thread : {cancel_this_thread, exit_this_thread}) {
    for (int last_run = 1; last_run <= 700; last_run++) test_thread_ends(end_thread, last_run);
  }
}
