// Tunes four junctions on a made-up road, and prints what each approach gains or loses.
#include <cinttypes>
#include <cstdio>

#include "demo_road.hpp"
#include "greenwave.hpp"

namespace {

using demo::corridor;
using demo::existing;

const char *describe(greenwave::Verdict verdict) {
  switch (verdict) {
    case greenwave::Verdict::adopted: return "The challenger is adopted.";
    case greenwave::Verdict::over_limit: return "The plan is kept: a side road was over its limit.";
    case greenwave::Verdict::no_clear_gain: return "The plan is kept: there was no clear gain.";
    case greenwave::Verdict::same_plan: return "The plan is kept: the search found no other.";
  }
  return "";
}

void print_plan(const greenwave::Plan &plan) {
  for (size_t at = 0; at < plan.junctions.size(); at++) {
    std::printf("%-7s offset %3" PRId64 ", greens", corridor.crossings[at].name.c_str(),
                plan.junctions[at].offset);
    for (const auto &phase : plan.junctions[at].phases) std::printf(" %" PRId64, phase.green);
    std::puts("");
  }
}

void print_change(const std::string &name, const greenwave::Change &delay) {
  std::printf("%-23s %8.1f %10.1f %+6.1f ± %.1f", name.c_str(), delay.existing, delay.challenger,
              delay.gain, delay.margin);
}

void print_limit(const traffic::SideRoad &side, const greenwave::ApproachReport &report) {
  std::printf(" %10.2f + %6.2f %6" PRId64 "%s", report.delay.challenger, report.challenger_margin,
              side.delay_limit, report.is_over_limit ? "  over its limit" : "");
}

void print_delays(const greenwave::Outcome &outcome) {
  std::printf("%-23s %8s %10s %6s %25s %6s\n", "Seconds per vehicle", "existing", "challenger",
              "gain", "challenger + margin", "limit");
  auto report = outcome.approaches.begin();
  for (const auto &crossing : corridor.crossings) {
    for (const char *direction : {"outbound", "inbound"}) {
      print_change(crossing.name + ", " + direction, report->delay);
      std::puts("");
      ++report;
    }
    for (const auto &side : crossing.side_roads) {
      print_change(crossing.name + ", " + side.name, report->delay);
      print_limit(side, *report);
      std::puts("");
      ++report;
    }
  }
  print_change("Overall", outcome.overall);
  std::puts("");
}

}  // namespace

int main() {
  auto simulate = [](const greenwave::Plan &plan, int64_t seed) {
    return corridor.simulate(plan, seed);
  };
  auto options = greenwave::default_options();
  options.min_cycle = 60;
  options.max_cycle = 180;
  options.cycle_step = 5;
  auto outcome = greenwave::tune(existing, corridor.approaches(), simulate, options);

  std::printf("%s\n\n", describe(outcome.verdict));
  std::printf("Cycle: %" PRId64 " s before, %" PRId64 " s after\n", existing.cycle,
              outcome.plan.cycle);
  print_plan(outcome.plan);
  std::puts("");
  print_delays(outcome);
}
