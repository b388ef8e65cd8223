// Tests that a thread can be ended in the middle of a run. The library's memory for that tuning is
// never freed, so these tests are kept apart from those that look for leaks.
#include <pthread.h>

#include <thread>

#include "check.hpp"

using namespace greenwave;

namespace {

const Plan existing{90, {{0, {{40, 12, 4}, {40, 15, 6}}}}};

void cancel_this_thread() {
  pthread_cancel(pthread_self());
  pthread_testcancel();
}

void exit_this_thread() { pthread_exit(nullptr); }

// The thread has to unwind through `tune`, which neither returns nor starts another run.
void test_thread_ends(void (*end_thread)(), int last_run) {
  struct Cleanup {
    bool &has_run;
    ~Cleanup() { has_run = true; }
  };

  int runs = 0;
  bool was_cleaned_up = false;
  std::thread([&] {
    Cleanup cleanup{was_cleaned_up};
    tune(existing, {main_road(900)}, [&](const Plan &, int64_t) {
      if (++runs == last_run) end_thread();
      return std::vector<double>{1};
    });
    CHECK(false);
  }).join();
  CHECK(runs == last_run && was_cleaned_up);
}

}  // namespace

int main() {
  for (auto end_thread : {cancel_this_thread, exit_this_thread}) {
    for (int last_run = 1; last_run <= 700; last_run++) test_thread_ends(end_thread, last_run);
  }
}
