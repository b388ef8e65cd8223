# Notes

## Open questions
- Does rule 15 cover a side road that several phases serve? For now it's taken to, and that's tested. But at a junction with only a second or two to spare, the search may run too few different plans to tell which greens such a road depends on. README.md lists that as a limit.

## Rules that must always hold
1. No plan that's tested or returned cuts a pedestrian minimum or changes a clearance time, whatever its cycle.
2. In every such plan, each junction's phases add up to exactly that plan's own cycle, in whole seconds, and its offset lies within that cycle.
3. Two plans are only ever compared on the same seeds.
4. The seeds that confirm a gain were never used in the search.
5. We keep our existing plan unless the challenger beats it on those seeds.
6. We keep our existing plan if the challenger takes any side road over its delay limit.
7. The gains and losses that we're shown are the ones that were measured on those seeds.
8. A side road is flagged exactly when its shown delay under the challenger, plus its shown `challenger_margin`, is over its limit.
9. However close to a limit the search aims, a challenger is adopted only if it beats our plan on unused seeds with no side road flagged.
10. Every plan that's tested or returned is our existing plan, untouched, or has an allowed cycle.
11. A new cycle is adopted only if it beats the plan that we really run, with its own cycle, on unused seeds and with no side road flagged.
12. With a cap, no plan in the search, and no challenger, has a red that's longer than `max_red`. A phase's red is its plan's cycle, less its own green and its own clearance time.
13. The search leaves out cycles that can't meet the cap, and if none is left, the tuning is refused before any run.
14. Ending a thread during a run ends only that thread, even if it's handling an error.
15. On a single junction with any number of phases, every steady side road, whose delay moves by a second for each second of green, ends within any limit that our plan meets. That's with the default options apart from the seed and the cap, and either no cap or one that our plan meets. On several junctions it's only an aim.

## Other rules
- With `min_cycle`, `max_cycle` and `cycle_step` all 0, only our existing cycle is allowed. Otherwise a cycle is allowed if it's in that range, is a multiple of the step (0 means 1), and fits every junction's minimums and clearances.
- Unless all three are 0, `min_cycle` and `max_cycle` are from 1 to 600 and in order, `cycle_step` is from 0 to 600, and some cycle has to be allowed. A refusal for the last gives the shortest cycle that the minimums and clearances fit into.
- `max_red` is from 0 to 600, and 0 means no cap. A fixed cycle is never changed to meet it, and the refusal of a cap names `max_red`. A range that would be refused without the cap gets the same refusal with it.
- Our existing plan may be over the cap. It's still measured as we gave it, and kept unless it's beaten. The search then starts from greens that meet the cap.
- Our existing cycle needn't be allowed, and we still keep our plan unless it's beaten. If it's the only one allowed, the runs and outcome are those of a fixed cycle.
- Every plan in the search, and the challenger, has an allowed cycle. The search stops short of a cycle that takes a side road over its limit.
- Of the cycles that it may use, the search starts at the nearest to ours, or the shorter of two. If our plan is over the cap, our cycle is first scaled by `max_red` over our longest red, and rounded down to one of those if it can be. If the cap then leaves under 15% of the cycle free at some junction, the start is the longest cycle at which it leaves that much, or else the shortest. A search of one round has no time to compare cycles, and stays there.
- The order of the phases never changes. The first junction's offset is the reference for the rest, and is the remainder of our existing first offset divided by the plan's cycle.
- A minimum green has to be at least a second, so no phase can be tuned away.
- An existing plan that isn't legal is refused before any run.
- "Beats" means less delay for the average vehicle, with each approach weighted by its traffic, by more than the 95% margin of error.
- A side road's limit is on its average delay over the confirmation seeds plus that average's margin, and not on each run.
- The challenger has to meet a limit even if the existing plan breaks it, and still has to beat that plan. So one that only relieves the side road is reported, and not adopted.
- The search holds a side road under its limit by about as much as it needs to pass confirmation, which is very little if its delay is steady. README.md has the rule.
- One freak run, however large its delays, doesn't stall the search. Jams that recur are taken to be the plan's fault.
- There's one challenger, the search's average over its last quarter with its greens trimmed, and it's confirmed once.
- If trimming can't satisfy every side road, the limits that our plan meets come first. If it's still forecast to break one of those, it starts again from our own greens, with the challenger's cycle and offsets.
- If the challenger is the existing plan, it's still measured, and the verdict is `same_plan`. Otherwise `over_limit` comes before `no_clear_gain`.
- Seeds are consecutive from `first_seed`, which also seeds the nudges. So the same input and the same replies give the same outcome.
- A run that fails, or that reports the wrong number of delays or one that isn't from 0 to 1,000,000 seconds, ends the tuning with no outcome. The range applies before a delay is rounded to milliseconds. A run is never skipped or retried, since that would favor plans that jam.
- Limits apply to the rounded delays, so a side road can pass its limit by under half a millisecond.
- The simulator runs in its caller's floating-point mode, which has no effect on the library's own arithmetic.
- If a thread is canceled or exits during a run, that tuning's memory is never freed.
- During a run, an error that the caller is handling is set aside, so the simulator doesn't see it as the current exception.
- An approach has 0 to 1,000,000 vehicles an hour, and at least one has some. A delay limit is 1 to 1,000,000 whole seconds, and holds even on a road with no traffic.
- There's at least one round, and from 2 to 1,000,000 confirmation seeds. The default is 150, so that a plan that gridlocks on one day in 50 isn't usually adopted.
