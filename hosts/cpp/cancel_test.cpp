// Tests that a thread can be ended in the middle of a run. The library's memory for that tuning is
// never freed, so these tests are kept apart from those that look for leaks.
#include <pthread.h>
#include <unistd.h>

#include <future>
#include <memory>
#include <thread>

#include "check.hpp"

using namespace greenwave;

namespace {

const Plan existing{90, {{0, {{40, 12, 4}, {40, 15, 6}}}}};

void cancel_this_thread() {
  pthread_cancel(pthread_self());
  pthread_testcancel();
}

void exit_this_thread() { pthread_exit(nullptr); }

struct Cleanup {
  bool &has_run;
  ~Cleanup() { has_run = true; }
};

// The thread has to unwind through `tune`, which neither returns nor starts another run.
void test_thread_ends(void (*end_thread)(), int last_run) {
  int runs = 0;
  bool was_cleaned_up = false;
  std::thread([&] {
    Cleanup cleanup{was_cleaned_up};
    tune(existing, {main_road(900)}, [&](const Plan &, int64_t) {
      if (++runs == last_run) end_thread();
      return std::vector<double>{1};
    });
    CHECK(false);
  }).join();
  CHECK(runs == last_run && was_cleaned_up);
}

// Is refused a cap, and tunes with a looser one while it's still handling that error.
void tune_after_refusal(const Simulator &simulator) {
  const Plan plan{90, {{0, {{40, 15, 5}, {40, 15, 5}}}}};
  Options options = default_options();
  options.max_red = 44;
  try {
    tune(plan, {main_road(1500)}, simulator, options);
  } catch (const Error &) {
    options.max_red = 50;
    tune(plan, {main_road(1500)}, simulator, options);
  }
}

void test_worker_ends_after_refusal(bool is_canceled) {
  int runs = 0;
  bool was_cleaned_up = false;
  std::promise<void> first_run;
  std::thread worker([&] {
    Cleanup cleanup{was_cleaned_up};
    tune_after_refusal([&](const Plan &, int64_t) {
      if (++runs == 1) first_run.set_value();
      while (is_canceled) sleep(1);
      exit_this_thread();
      return std::vector<double>{1};
    });
    CHECK(false);
  });

  first_run.get_future().wait();
  if (is_canceled) pthread_cancel(worker.native_handle());
  worker.join();
  CHECK(runs == 1 && was_cleaned_up);
}

void test_simulator_throws_after_refusal() {
  int runs = 0;
  auto thrown = std::make_exception_ptr(std::domain_error("the simulator crashed"));
  try {
    tune_after_refusal([&](const Plan &, int64_t) {
      if (++runs == 3) std::rethrow_exception(thrown);
      return std::vector<double>{1};
    });
    CHECK(false);
  } catch (const std::domain_error &) {
    CHECK(std::current_exception() == thrown && runs == 3);
  }
}

using Action = std::function<void()>;

// Each of these is a place in a program, and does `inside` there.
using Place = void (*)(const Action &inside);

// Every error that's being handled holds a copy of this.
const auto error_token = std::make_shared<int>();

// However `inside` ends, the handler's own error has to be the current one again.
void in_handler(const Action &inside) {
  try {
    throw error_token;
  } catch (const std::shared_ptr<int> &) {
    struct Watch {
      std::exception_ptr error = std::current_exception();
      ~Watch() { CHECK(std::current_exception() == error); }
    } watch;
    inside();
  }
}

template <int run>
void in_run(const Action &inside) {
  int runs = 0;
  tune(existing, {main_road(900)}, [&](const Plan &, int64_t) {
    CHECK(++runs <= run);
    if (runs == run) inside();
    return std::vector<double>{1};
  });
}

// A simulator is here whenever it reads or writes a stream.
void in_run_that_catches_all(const Action &inside) {
  in_run<2>([&] {
    try {
      inside();
    } catch (...) {
      throw;
    }
  });
}

struct Crash {};
void crash() { throw Crash{}; }

// Ends the work in every way, in the place that `reach` goes to and in every nesting of `depth`
// more.
void test_ends_anywhere(int depth, const std::function<void(const Action &)> &reach) {
  for (auto end : {cancel_this_thread, exit_this_thread, crash}) {
    bool was_cleaned_up = false, has_crashed = false;
    std::thread([&] {
      Cleanup cleanup{was_cleaned_up};
      try {
        reach(end);
        CHECK(false);
      } catch (const Crash &) {
        has_crashed = true;
      }
    }).join();
    CHECK(was_cleaned_up && has_crashed == (end == crash) && error_token.use_count() == 1);
  }

  if (depth == 0) return;
  for (Place place : {in_handler, in_run<1>, in_run<700>, in_run_that_catches_all}) {
    test_ends_anywhere(depth - 1, [&](const Action &inside) { reach([&] { place(inside); }); });
  }
}

}  // namespace

int main() {
  test_ends_anywhere(4, [](const Action &inside) { inside(); });
  std::thread(test_simulator_throws_after_refusal).join();
  for (bool is_canceled : {true, false}) test_worker_ends_after_refusal(is_canceled);

  for (auto end_thread : {cancel_this_thread, exit_this_thread}) {
    for (int last_run = 1; last_run <= 700; last_run++) test_thread_ends(end_thread, last_run);
  }
}
