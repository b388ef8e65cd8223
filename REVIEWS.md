# Reviews

## 2027-01-08, at f9dd929

Two bugs, both in how good a plan the search finds. No plan was unsafe or over the cap when it shouldn't be, and no report or verdict was false.

Tried through C++ callers of the release build:
- 30,000 random plans, ranges and caps, with tied and extreme delays and the extreme seeds. A separate check of each run's plan and seed, each refusal and the overall gain found nothing.
- Known best answers for 2 to 6 phases and 1 to 40 junctions, and 1,409 single junctions against the best of all their plans. Of those, 18 weren't adopted or were over 20% worse than the best.
- Changing one of the cap, a limit, the range, the rounds and the offsets, mostly on the demo's traffic model.
- A freak delay in each of a search's 400 runs, bad replies, and a tuning inside a run.
- 10,000 junctions, and a million rounds with a million confirmation seeds. Each took under 3 s.

Below, a phase is {green, min_green, clearance}, and other options are the defaults. "20 seeds" means a `first_seed` of 1, 10001, 20001 and so on.

### Bug 1: a cap that's a second looser gives fifteen times the delay

**Input.** One junction at offset 0, with a cycle of 120 and two phases of {55, 15, 5}. The simulator and approaches are those of `traffic::Corridor{3400, 1100, {{"A", 0, {{"s", 300, 60}}}}}`, from hosts/cpp/traffic.hpp. The cycles are the demo's, 60 to 180 in steps of 5, and `max_red` is 61.

**Right answer.** About 10 s of delay. A cycle of 80 with greens of 55 and 15 has 10.0 s, and meets the cap and the limit. The library finds that very plan with a cap of 60 or 65.

**What it did.** It reported `adopted` for a plan that leaves the road jammed, with 149.7 s against our 165.6 s.

| `max_red` | Cycle | Greens | Delay |
|-|-|-|-|
| 57 | 75 | 50, 15 | 10.9 s |
| 58 | 115 | 53, 52 | 158.1 s |
| 59 | 115 | 54, 51 | 146.1 s |
| 60 | 80 | 55, 15 | 10.0 s |
| 61 | 120 | 56, 54 | 149.7 s |
| 64 | 125 | 59, 56 | 142.3 s |
| 65 | 80 | 55, 15 | 10.0 s |

With a cap of 61, it ends at a cycle of 120 on all of 20 seeds, even with 5,000 rounds. A `cycle_step` of 1, or a `max_cycle` of 100, gives about 10.4 s. README.md does warn that a tight cap can stall the search, but its example costs 3.5 s. I count this as a bug since it costs 140 s, on the project's own traffic model, and nothing in the outcome hints at it.

### Bug 2: a steady side road ends over its limit, if that's reached just before a minimum green or the cap

**Input.** One junction at offset 0, with a fixed cycle of 120, two phases of {55, 15, 5} and no cap. The approaches are `main_road(1500)` and `side_road(300, 95)`. If the first green is `g`, their delays are `120 - g` and `g + 1`, with no noise.

**Right answer.** A first green of 92 to 94 is `adopted`, with a gain of about 25 s. NOTES.md says that the search holds a side road under its limit by about what it needs to pass confirmation. With the stricter limit of 94, the library adopts a green of 92, and gains 24.7 s.

**What it did.** The challenger has greens of 95 and 15, so the side road waits 96 s. The verdict is `over_limit`, and the whole gain is lost.

**With a cap.** Take a cycle of 90, two phases of {40, 15, 5}, `side_road(300, 45)`, and delays of `90 - g` and `g + 0.25`. With a `max_red` of 0, 49 or 51, greens of 44 and 36 are `adopted`. With 50, the challenger has 45 and 35, and is `over_limit`.

Both fail on all of 20 seeds, with 200 rounds or 5,000. README.md allows that the room is sometimes too little, but none of its reasons applies: there's no noise, the search is long, and a second of green moves the delay by just a second. On the noisy traffic model it's rare: limits near the cap gave `over_limit` in 2 tunings of 240.

### Known gaps, for the owner to decide

README.md or NOTES.md names each of these, so they aren't counted as bugs.

- **A plan that's already tuned can't be brought under a cap.** Tune the demo's road at 120 s, and then tune the result with a cap of 85. The verdict is `no_clear_gain` (10.6 s against 14.4 s), and the plan to use keeps its red of 101. The ticket asks for that, but should the outcome flag it?
- **A side road that's over its limit today can stay over it.** With the 90-second plan above, `side_road(300, 30)` and delays of `90 - g` and `g`, the challenger takes that road from 40 s to 29 s. The verdict is `no_clear_gain`, and the flags only describe the challenger.
- **A rare gridlock gets through.** With that plan and one main road, let the delay be `90 - g`, but 10,000 s on one seed in 200 if `g` is over 40. Every such plan is worse than ours on average, and one was adopted in 483 tunings of 1,000.
- **Noise can be adopted.** It was in 46 tunings of 2,000, which is README.md's one in forty.
- **Chance jams halve the gain.** With delays of 1,000 s in 2% of the search's runs, the demo's road at 120 s with a cap of 85 went from 34.6 s to 23.0 s, and not to 13.9 s.
- **A cap that no plan can meet is refused,** which is NOTES.md's open question. The message doesn't say what cap would do. On the demo's road at 120 s, 79 is refused and 80 works.

## 2027-01-08, second review, at 7586f52

The code hasn't changed since the review above, so I looked elsewhere. Two more bugs: an abort, and a gain that's lost to a quiet side road.

Tried through C++ callers of the release build:
- The calling program: 500 threads at once, a 16 KB stack, forking in each run, static and thread-local destructors, floating-point traps, a plugin that's unloaded and reloaded, canceled threads, and memory over 30,000 tunings. README.md's example as C++17, 20 and 23.
- 500 random roads in the traffic model, with 1 to 5 junctions, 2 to 4 phases, and greens already shared out by traffic. Each had a fixed and a tuned cycle, with 200 rounds and 2,000.
- 10,838 ranges with a known best cycle and no noise, some with a side road's limit in the way. None was `over_limit`. Six were over 7% worse than the best, all with a step of 15 or 30 and a best cycle just a second under the limit.
- Known best offsets, and the demo's road with light and heavy traffic, an empty side road, greens that can't move, and delays rounded to 1 or 5 seconds.

Phases, options and "20 seeds" are as above.

### Bug 3: canceling a thread aborts the whole program, if `tune` was called in a `catch` block

**Input.** A worker thread tries again with a looser cap when its first is refused. The plan has a cycle of 90 and two phases of {40, 15, 5}, and `slow` calls `sleep(1)` before it returns one delay.

```cpp
auto options = default_options();
options.max_red = 44;
try {
  tune(plan, {main_road(1500)}, slow, options);
} catch (Error &) {
  options.max_red = 50;
  tune(plan, {main_road(1500)}, slow, options);
}
```

During the first run, the main thread calls `pthread_cancel` on the worker, and joins it.

**Right answer.** The worker ends, and the program goes on. NOTES.md says that a thread can be canceled or exit during a run. That's what happens if the second `tune` comes after the `catch` block, or if the block just sleeps.

**What it did.** The program died of SIGABRT, which would lose any other thread's tuning too. It printed `terminate called after throwing an instance of 'greenwave::Error'`, and the refusal that had already been caught. A simulator that calls `pthread_exit` aborts it too. This was with GCC 12.2.

### Bug 4: a quiet side road is held so far under its limit that the challenger is worse than our plan

**Input.** One junction at offset 0, with a fixed cycle of 160 and phases of {126, 7, 4} and {26, 7, 4}. The simulator and approaches are those of `traffic::Corridor{1700, 600, {{"A", 0, {{"s", 10, 80}}}}}`. Over 2,000 seeds, the side road waits 57.4 s today, with a standard deviation of 22.6 s. Its limit is 80.

**Right answer.** A first green of about 135 is `adopted`, which takes the overall delay from 5.0 s to 2.9 s. README.md's formula gives a room of 14 s, so the search should aim the side road at 66 s. At that green it waits 65.1 s, and passes its limit, with the margin, on all of 20 seeds.

**What it did.** It went the other way, to greens of 115 and 37. That has 8.5 s of delay, with the side road at 44.8 s plus a margin of 3.6, and the verdict is `no_clear_gain`. The challenger was worse than our plan on 15 of 20 seeds.

README.md only warns of that where the limit is closer to today's delay than the room, and here it's 9 s further. With 5,000 rounds, all 20 are adopted, but at about 4.0 s. On a similar junction, the search overshot with 10 vehicles an hour on the side road, less with 20, and hardly at all with 40 or 100.

### More known gaps, for the owner to decide

README.md says that the search is local and may miss the best plan or cycle, so these aren't counted as bugs.

- **Allowing more cycles can give a worse plan than keeping ours.** With the demo's range, the plan to use had over 20% more delay than with a fixed cycle on 29 of the 500 roads. The worst adopted 29.6 s against 16.1 s. With 2,000 rounds it was 8 roads. The range was better by as much on 231.
- **Offsets that are exactly the worst can stay there.** Take two junctions at offset 0, each with the 90-second plan above, and one main road whose delay is 5 plus the second offset's distance from 45. The verdict is `same_plan`, at 50 s where 5 s is possible, on all of 20 seeds and with 5,000 rounds. A best offset of 44 or 46 is found. It takes an exact tie, and didn't happen on the traffic model.
