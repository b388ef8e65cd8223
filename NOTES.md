# Notes

## Open questions
- **Is a side road's delay limit on its average, or on every run?** It's taken to be on the average over the confirmation seeds, with the margin of error added. A limit on every run would get harder to meet with each seed that's added.
- **What if the existing plan already breaks a side road's limit?** The challenger still has to meet the limit, and still has to lower the overall delay. So a plan that only relieves the side road is reported, but not adopted.
- **What does "beats" mean?** It's taken to mean less delay for the average vehicle, with each approach weighted by its traffic, by more than the 95% margin of error.
- **What if the existing plan isn't legal?** It's refused before any run, since testing it would break the first two rules below.

## Rules that must always hold
1. No plan that's tested or returned cuts a pedestrian minimum or changes a clearance time.
2. In every such plan, each junction's phases add up to exactly the cycle, in whole seconds, and its offset lies within the cycle.
3. Two plans are only ever compared on the same seeds.
4. The seeds that confirm a gain were never used in the search.
5. We keep our existing plan unless the challenger beats it on those seeds.
6. We keep our existing plan if the challenger takes any side road over its delay limit.
7. The gains and losses that we're shown are the ones that were measured on those seeds.
