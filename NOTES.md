# Notes

## Rules that must always hold
1. No plan that's tested or returned cuts a pedestrian minimum or changes a clearance time, whatever its cycle.
2. In every such plan, each junction's phases add up to exactly that plan's own cycle, in whole seconds, and its offset lies within that cycle.
3. Every plan in the search, and the challenger, has an allowed cycle, and no red that's longer than a given `max_red`. If no plan could, the tuning is refused before any run. The only other plan that's tested or returned is our existing one, untouched, which needn't meet either condition. README.md says which cycles are allowed, and what a red is.
4. Two plans are only ever compared on the same seeds.
5. The seeds that confirm a gain were never used in the search.
6. We keep our existing plan unless the challenger beats it on those seeds with no side road flagged. That's the plan that we really run, with its own cycle, and it holds however close to a limit the search aims.
7. The gains and losses that we're shown are the ones that were measured on those seeds.
8. A side road is flagged exactly when its shown delay under the challenger, plus its shown `challenger_margin`, is over its limit.
9. Ending a thread during a run ends only that thread, even if it's handling an error.
10. On a single junction with any number of phases, every steady side road that one phase serves ends within any limit that our plan meets. A steady road has no noise, and its delay moves by a second for each second of green. That's with the default options apart from the seed and the cap, and either no cap or one that our plan meets. On several junctions, or for a road that several phases serve, it's only an aim.

## Other rules

### Input
- A minimum green has to be at least a second, so no phase can be tuned away. An existing plan that breaks rule 1 or 2 is refused.
- An approach has 0 to 1,000,000 vehicles an hour, and at least one has some. A delay limit is 1 to 1,000,000 whole seconds, and holds even on a road with no traffic.
- There's at least one round, and from 2 to 1,000,000 confirmation seeds.
- Unless all three cycle options are 0, `min_cycle` and `max_cycle` have to be in order, and `cycle_step` is from 0 to 600.
- If a range allows no cycle, its refusal gives the shortest cycle that the minimums and clearances fit into. A range that would be refused without the cap gets the same refusal with it.
- A fixed cycle is never changed to meet the cap, and the refusal of a cap names `max_red`.

### The search
- The order of the phases never changes, and the first junction's offset is the reference for the rest.
- Of the cycles that it may use, the search starts at the nearest to ours, or the shorter of two. If our plan is over the cap, our cycle is first scaled by `max_red` over our longest red, and rounded down to one of those if it can be. If the cap then leaves under 15% of the cycle free at some junction, the start is the longest cycle at which it leaves that much, or else the shortest. A search of one round has no time to compare cycles, and stays there.
- `first_seed` also seeds the nudges, so the same input and the same replies give the same outcome.
- One freak run, however large its delays, doesn't stall the search.
- There's one challenger, the search's average over its last quarter with its greens trimmed, and it's confirmed once.
- If trimming can't satisfy every side road, the limits that our plan meets come first. If it's still forecast to break one of those, it starts again from our own greens, with the challenger's cycle and offsets.

### The verdict
- The challenger has to meet a limit even if the existing plan breaks it, and still has to beat that plan. So one that only relieves the side road is reported, and not adopted.
- If the challenger is the existing plan, it's still measured, and the verdict is `same_plan`. Otherwise `over_limit` comes before `no_clear_gain`.
- A delay's range is checked before it's rounded to milliseconds. Limits apply to the rounded delays, so a side road can pass its limit by under half a millisecond.

### The calling program
- The simulator runs in its caller's floating-point mode, which has no effect on the library's own arithmetic.
- If a thread is canceled or exits during a run, that tuning's memory is never freed.
- During a run, an error that the caller is handling is set aside, so the simulator doesn't see it as the current exception.
