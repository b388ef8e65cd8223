// Lets a test name the options that it changes, as in `defaults().with_max_red(85)`. C++17 has no
// designated initializers.
#pragma once

#include "greenwave.hpp"

struct TestOptions : greenwave::Options {
  TestOptions with_rounds(int64_t count) const { return with(&TestOptions::rounds, count); }
  TestOptions with_first_seed(int64_t seed) const { return with(&TestOptions::first_seed, seed); }
  TestOptions with_max_red(int64_t seconds) const { return with(&TestOptions::max_red, seconds); }

  TestOptions with_confirmation_seeds(int64_t count) const {
    return with(&TestOptions::confirmation_seeds, count);
  }

  TestOptions with_cycles(int64_t shortest, int64_t longest, int64_t step = 0) const {
    return with(&TestOptions::min_cycle, shortest)
        .with(&TestOptions::max_cycle, longest)
        .with(&TestOptions::cycle_step, step);
  }

  // The range that the demo tunes over.
  TestOptions with_usual_cycles() const { return with_cycles(60, 180, 5); }

 private:
  TestOptions with(int64_t greenwave::Options::*field, int64_t value) const {
    TestOptions changed = *this;
    changed.*field = value;
    return changed;
  }
};

inline TestOptions defaults() { return {greenwave::default_options()}; }
