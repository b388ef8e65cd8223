#include "greenwave.hpp"

#include <cxxabi.h>

#include <cfenv>
#include <exception>
#include <memory>
#include <string>
#include <utility>

namespace greenwave {
namespace {

// What one call of `tune` shares with the runs that it causes.
struct Session {
  const Simulator &simulator;
  std::vector<double> delays;  // The library reads these after the run has returned.
  std::exception_ptr thrown;
  std::fenv_t float_mode;  // The caller's, which the library replaces with its own as it works.
};

// The library calls the simulator through one global function, with no context.
thread_local Session *current_session = nullptr;

// This is repeated after each run, during which another tuning may have used the thread. It isn't
// inlined, since the run may also have moved its fiber to another thread.
[[gnu::noinline]] void enter_library(Session &session) {
  current_session = &session;
  std::fegetenv(&session.float_mode);
}

void leave_library(const Session &session) { std::fesetenv(&session.float_mode); }

// A thread that's canceled or exits is unwound by a foreign exception, and the C++ runtime aborts
// if a `catch` meets one of those while another error is being handled. So for as long as this
// lives, the errors that the thread was handling are set aside.
class ErrorsSetAside {
 public:
  ErrorsSetAside() : errors(swap_handled_errors(nullptr)) {}
  ~ErrorsSetAside() {
    if (errors) swap_handled_errors(errors);
  }

 private:
  // The Itanium C++ ABI (2.2.2) keeps them in the first field of a thread's globals. This isn't
  // inlined, since a fiber may have changed threads between two calls.
  [[gnu::noinline]] static void *swap_handled_errors(void *errors) {
    return std::exchange(*reinterpret_cast<void **>(abi::__cxa_get_globals()), errors);
  }

  void *errors;
};

template <class List>
auto to_vector(const List &list) {
  return std::vector(list.data, list.data + list.size);
}

Plan to_plan(const greenwave_Plan &from) {
  Plan plan{from.cycle, {}};
  for (const auto &junction : to_vector(from.junctions)) {
    plan.junctions.push_back({junction.offset, to_vector(junction.phases)});
  }
  return plan;
}

Outcome to_outcome(const greenwave_Outcome &from) {
  std::vector<Trial> trials;
  for (const auto &trial : to_vector(from.trials)) {
    trials.push_back({trial.seed, to_vector(trial.baseline), to_vector(trial.candidate)});
  }
  return {to_plan(from.plan),  to_plan(from.challenger),          Verdict(from.report.verdict),
          from.report.overall, to_vector(from.report.approaches), std::move(trials),
          from.next_seed};
}

Error to_error(const greenwave_Problem &problem) {
  greenwave_Text text = greenwave_Problem_message(&problem);
  std::unique_ptr<greenwave_Text, void (*)(greenwave_Text *)> owner(&text, greenwave_drop_Text);
  return Error(std::string(text.data, text.size));
}

// The library refuses any other bad input, but its C entry point aborts on an unknown kind.
void check_kinds(const std::vector<Approach> &approaches) {
  for (size_t at = 0; at < approaches.size(); at++) {
    auto kind = approaches[at].road.kind;
    if (kind == greenwave_Road_main || kind == greenwave_Road_side) continue;
    throw Error("approaches[" + std::to_string(at) + "] is neither a main road nor a side road");
  }
}

}  // namespace

Approach main_road(int64_t vehicles_per_hour) {
  return {{greenwave_Road_main, {}}, vehicles_per_hour};
}

Approach side_road(int64_t vehicles_per_hour, int64_t delay_limit) {
  return {{greenwave_Road_side, {delay_limit}}, vehicles_per_hour};
}

Options default_options() { return greenwave_default_options(); }

Outcome tune(Plan existing, std::vector<Approach> approaches, const Simulator &simulator,
             Options options) {
  check_kinds(approaches);

  // A capacity of zero tells the library that a list is only lent to it.
  std::vector<greenwave_Junction> junctions;
  for (auto &junction : existing.junctions) {
    junctions.push_back({junction.offset, {junction.phases.data(), junction.phases.size(), 0}});
  }
  greenwave_Plan plan{existing.cycle, {junctions.data(), junctions.size(), 0}};

  Session session{simulator, {}, nullptr, {}};
  enter_library(session);
  auto result = greenwave_tune(&plan, {approaches.data(), approaches.size()}, &options);
  leave_library(session);

  if (result.kind == greenwave_OutcomeOrProblem_failed) {
    if (session.thrown) std::rethrow_exception(session.thrown);
    throw to_error(result.failed);
  }

  std::unique_ptr<greenwave_Outcome, void (*)(greenwave_Outcome *)> owner(&result.ok,
                                                                          greenwave_drop_Outcome);
  return to_outcome(result.ok);
}

}  // namespace greenwave

// An exception is held until the library has returned, since unwinding through it would leak.
greenwave_Reply greenwave_Simulator_run(const greenwave_Plan *plan, int64_t seed) {
  auto &session = *greenwave::current_session;
  greenwave::leave_library(session);
  greenwave::ErrorsSetAside set_aside;
  try {
    session.delays = session.simulator(greenwave::to_plan(*plan), seed);
  } catch (...) {
    session.thrown = std::current_exception();
    if (!session.thrown) throw;  // A thread's cancellation or exit can't be held.
  }

  greenwave::enter_library(session);
  if (session.thrown) return {greenwave_Reply_stop, {}};
  return {greenwave_Reply_delays, {{session.delays.data(), session.delays.size(), 0}}};
}
