// How the greens are carried to another cycle. A tight cap can make a shorter cycle lose only for
// how its greens were scaled, so it then gets a second chance with another scaling. That's a guess,
// which can cost a gain but can't break the cap.

must not panic

import ./plan { Plan, is_legal }
import ./red_cap { RedCap, least_green, spare_time }

// What a green keeps its share of, when the cycle is shortened.
pub type Scaling =
  | cycle
  // The time beyond the least greens, which is the second chance. A green that the cap has
  // lengthened is then the first to shrink, and one that it's holding back doesn't lose out too.
  | spare_time

// Takes in how much better a longer cycle scored than a shorter one, on either side of `frame`, and
// returns whether that should move the cycle. A second chance is kept for as long as it wins, and
// its loss isn't held against the shorter cycle.
pub fn Scaling.learn(edit self, gain: F64, frame: Plan, max_red: RedCap) -> Bool {
  proved require is_legal(frame)

  if gain <= 0.0 { return true }
  if self is :spare_time {
    self = :cycle
    return false
  }

  if is_cap_tight(frame, max_red) { self = :spare_time }
  true
}

// Returns whether the cap asks for more than some phase's minimum, at the plan's cycle.
fn is_cap_tight(plan: Plan, max_red: RedCap) -> Bool {
  proved require is_legal(plan)

  for junction in plan.junctions {
    for phase in junction.phases {
      if least_green(phase, plan.cycle, max_red) > phase.min_green { return true }
    }
  }

  false
}

// Carries the greens of the junction `at` from one plan's cycle to another's, which they may not
// quite fill.
pub fn Scaling.carried(
  self,
  greens: [F64],
  at: Size,
  from: Plan,
  to: Plan,
  max_red: RedCap,
) -> List<F64> {
  proved require is_legal(from) and at < from.junctions.size
  proved require is_legal(to) and at < to.junctions.size
  proved require greens.size == from.junctions[at].phases.size == to.junctions[at].phases.size
  claim result.size == greens.size

  // A junction with no spare time has no shares of it to keep.
  before = from.junctions[at].phases
  spare = spare_time(before, from.cycle, max_red)
  if self is :cycle or to.cycle >= from.cycle or spare <= 0 {
    ratio = F64(to.cycle) / F64(from.cycle)
    return greens.map(green => green * ratio)
  }

  after = to.junctions[at].phases
  spare_ratio = F64(spare_time(after, to.cycle, max_red)) / F64(spare)
  List.filled_by(greens.size, phase => {
    extra = greens[phase] - F64(least_green(before[phase], from.cycle, max_red))
    F64(least_green(after[phase], to.cycle, max_red)) + extra * spare_ratio
  })
}
