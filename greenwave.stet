// Tunes the green times and offsets of the signals along a road, by trying plans in the caller's
// simulator.

must not panic

import ./src/plan { Plan, PlanProblem }

// Fails unless the plan is legal.
export fn check(plan: Plan) fails PlanProblem { plan.check() }
