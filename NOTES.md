# Notes

## Open questions
- **How rare a gridlock has to be ruled out?** The default of 30 confirmation seeds often misses one that comes on one seed in 50. In a made-up case with such jams, a plan that was worse on average was adopted 53 times in 100. The alternative is a default of 150 seeds or more, which costs at least 240 more runs.
- **Does the simulator gridlock by chance, whatever the plan is?** Jams that recur are taken to be the plan's fault, and they slow the search. With chance jams in 2% of runs, it found about half of the usual gain. Ignoring them would recover that, but the search would then settle on plans that do cause jams.
- **Should the search aim for 90% of a limit that the existing plan only just meets?** It does. With every limit about 3% above today's delay, a third of the model's roads kept their plan, nearly all for `over_limit`. The alternative is a second challenger that changes only the offsets, and needs fresh seeds of its own.
- **Should the report show the margin that flags a side road?** It doesn't, so a road can be flagged while its shown delay is under its limit. With 30% noise in each delay, that was true of every `over_limit` verdict in 60 roads. Showing it would add a field to `ApproachReport`.
- **Is a side road's delay limit on its average, or on every run?** It's taken to be on the average over the confirmation seeds, with the margin of error added. A limit on every run would get harder to meet with each seed that's added.
- **What if the existing plan already breaks a side road's limit?** The challenger still has to meet the limit, and still has to lower the overall delay. So a plan that only relieves the side road is reported, but not adopted.
- **What does "beats" mean?** It's taken to mean less delay for the average vehicle, with each approach weighted by its traffic, by more than the 95% margin of error.
- **What if the existing plan isn't legal?** It's refused before any run, since testing it would break the first two rules below.

## Rules that must always hold
1. No plan that's tested or returned cuts a pedestrian minimum or changes a clearance time.
2. In every such plan, each junction's phases add up to exactly the cycle, in whole seconds, and its offset lies within the cycle.
3. Two plans are only ever compared on the same seeds.
4. The seeds that confirm a gain were never used in the search.
5. We keep our existing plan unless the challenger beats it on those seeds.
6. We keep our existing plan if the challenger takes any side road over its delay limit.
7. The gains and losses that we're shown are the ones that were measured on those seeds.

## Other rules
- The cycle and the order of the phases never change. Nor does the first junction's offset, which is the reference for the rest.
- A minimum green has to be at least a second, so no phase can be tuned away.
- A side road's limit is tested with the margin of its delay under the challenger. That margin isn't in the report, whose margins are those of the gains.
- The search aims for 90% of each side road's limit, to leave room for the margin of error.
- One freak run, however large its delays, doesn't stall the search.
- There's one challenger, the search's average over its last quarter, and it's confirmed once.
- If the challenger is the existing plan, it's still measured, and the verdict is `same_plan`. Otherwise `over_limit` comes before `no_clear_gain`.
- Seeds are consecutive from `first_seed`, which also seeds the nudges. So the same input and the same replies give the same outcome.
- A run that fails, or that reports the wrong number of delays or one that isn't from 0 to 1,000,000 seconds, ends the tuning with no outcome. The range applies before a delay is rounded to milliseconds. A run is never skipped or retried, since that would favor plans that jam.
- Limits apply to the rounded delays, so a side road can pass its limit by under half a millisecond.
- The simulator runs in its caller's floating-point mode, which has no effect on the library's own arithmetic.
- A thread can be canceled or exit during a run, but that tuning's memory is then never freed.
- An approach has 0 to 1,000,000 vehicles an hour, and at least one has some. A delay limit is 1 to 1,000,000 whole seconds, and holds even on a road with no traffic.
- There's at least one round, and from 2 to 1,000,000 confirmation seeds.
