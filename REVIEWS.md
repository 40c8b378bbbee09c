# Reviews

## 2027-01-09, at 18bcfb3
One bug, of speed. I saw no wrong answer, panic or lost result beyond the gaps that README.md and NOTES.md name, which are listed below for the owner.

### What I tried
- 20,000 random searches of about 780 steps each, most with `look_ahead`, mixing suggestions, reports, cancels and reopens. Each ran beside a twin that was often saved and read (JSON and bytes), or had a trial canceled and reopened at once. They had fixed, very narrow and very wide ranges, tied and extreme rewards, and `min_results` up to 3. The twins always agreed, and no result was lost.
- Sixty saves cut short at every byte, in both forms, and their bytes given twice. All were refused. A search inside a caller's own JSON record is read back.
- Known peaks in one and two settings, in daily batches of 1,000. Either no rewards were lost, or 5% were, and those were never reopened, reopened that evening, or reopened a day later.
- Batches of 100,000 in deep trees of one to ten settings, edited saves, and README.md's `report_late`.

### Bug: a batch of 100,000 can take minutes
**Input.** Ten ranges of 0 to 1, `noise` 0, `steepness` 1 and `look_ahead` on. The reward is minus the sum of the values, so the peak is at the corner where all are 0. Run 60,000 trials one at a time. Then suggest 100,000, and report them in that order.

**Right answer.** NOTES.md says that this "takes seconds at most, even with a `noise` of 0", as the ticket for `look_ahead` asked. Neither limits it to a new search.

**What it did.** Suggesting took 74 s and reporting 73 s, in a `stet build` with nothing else running. An earlier run took 67 s for each. All 100,000 trials were at the same values, and the best region was right.

That `steepness` is a guess that's too low. With the true one, three settings took 27 s (`steepness` 3, after 60,000 trials), and four took 42 s (`steepness` 4, after 400,000, on a busy machine). With the peak at 0.3, the ten settings took 5 s (after 20,000).

README.md does warn that the time grows with depth, but its worst figures are 6 s for a batch and "up to 0.4 ms" for a trial. The first 60,000 trials here averaged 1 ms.

### Known gaps, for the owner to decide
Each has one range of 0 to 1, a `steepness` of 1 and `look_ahead` on, unless it says otherwise.

1. **A reward that's a day late is often still wasted.** This is the open question in NOTES.md. With `noise` 0.1, ten daily batches of 1,000, and 5% canceled each evening and reopened the next, 16% of the reopens were refused as `box_full` (7,184 of 44,934, over 100 searches). With two settings and `noise` 0.5 it was 20%. None was refused when reopened before the next batch. The shortest case: with `noise` 0, suggest, cancel id 1, suggest, and reopen id 1. The ticket for `reopen` lists no such refusal. Should these rewards count?
2. **One lost trial can make `best()` poor, and its answer doesn't say so.** With `noise` 0 and a reward of 1 - |x - 0.9|, suggest 1,000, cancel id 3 and report the rest. `best()` names 0.5, which earned 0.6, while 498 better results are held. If trials at 0.5 are always canceled, ten batches of 1,000 with `noise` 0.1 leave 9,990 results held, and no best region at all. Only `held()` shows it. Should `best()` use held results, or warn of them?
3. **Trials that are left waiting can hide the peak.** With the option off and `noise` 0.5, a trial earns 1 with a chance of 1 - |x - 0.1|, and otherwise 0. Report 1 for id 1, suggest 2,000, and report only 0 for id 2. After 100,000 more trials the best is 0.504. With the other 1,999 canceled, it's 0.098. Should waiting trials expire?
4. **Editing a saved range moves every result and waiting trial.** Change `"high":1` to `"high":2`, as someone might to widen a search. The file opens, the best goes from 0.375 to 0.75 with the average that 0.375 earned, and a trial that's out at 0.3125 is listed at 0.625. A changed average is accepted too, and a damaged key `"held"` drops every held result. Should a save have a checksum?
5. **An older save gives an id out again.** With the option off, id 4 was 0.125 before a crash, and 0.25 after going back to an earlier save. The first one's reward was accepted for the second, and made 0.25 the best. Is README.md's advice to save after each `suggest` enough?
