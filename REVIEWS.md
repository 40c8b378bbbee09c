# Reviews

## 2027-01-09, at 18bcfb3
One bug, of speed. I saw no wrong answer, panic or lost result beyond the gaps that README.md and NOTES.md name, which are listed below for the owner.

### What I tried
- 20,000 random searches of about 780 steps each, most with `look_ahead`, mixing suggestions, reports, cancels and reopens. Each ran beside a twin that was often saved and read (JSON and bytes), or had a trial canceled and reopened at once. They had fixed, very narrow and very wide ranges, tied and extreme rewards, and `min_results` up to 3. The twins always agreed, and no result was lost.
- Sixty saves cut short at every byte, in both forms, and their bytes given twice. All were refused. A search inside a caller's own JSON record is read back.
- Known peaks in one and two settings, in daily batches of 1,000. Either no rewards were lost, or 5% were, and those were never reopened, reopened that evening, or reopened a day later.
- Batches of 100,000 in deep trees of one to ten settings, edited saves, and README.md's `report_late`.

### Bug: a batch of 100,000 can take minutes
**Input.** Ten ranges of 0 to 1, `noise` 0, `steepness` 1 and `look_ahead` on. The reward is minus the sum of the values, so the peak is at the corner where all are 0. Run 60,000 trials one at a time. Then suggest 100,000, and report them in that order.

**Right answer.** NOTES.md says that this "takes seconds at most, even with a `noise` of 0", as the ticket for `look_ahead` asked. Neither limits it to a new search.

**What it did.** Suggesting took 74 s and reporting 73 s, in a `stet build` with nothing else running. An earlier run took 67 s for each. All 100,000 trials were at the same values, and the best region was right.

That `steepness` is a guess that's too low. With the true one, three settings took 27 s (`steepness` 3, after 60,000 trials), and four took 42 s (`steepness` 4, after 400,000, on a busy machine). With the peak at 0.3, the ten settings took 5 s (after 20,000).

README.md does warn that the time grows with depth, but its worst figures are 6 s for a batch and "up to 0.4 ms" for a trial. The first 60,000 trials here averaged 1 ms.

### Known gaps, for the owner to decide
Each has one range of 0 to 1, a `steepness` of 1 and `look_ahead` on, unless it says otherwise.

1. **A reward that's a day late is often still wasted.** This is the open question in NOTES.md. With `noise` 0.1, ten daily batches of 1,000, and 5% canceled each evening and reopened the next, 16% of the reopens were refused as `box_full` (7,184 of 44,934, over 100 searches). With two settings and `noise` 0.5 it was 20%. None was refused when reopened before the next batch. The shortest case: with `noise` 0, suggest, cancel id 1, suggest, and reopen id 1. The ticket for `reopen` lists no such refusal. Should these rewards count?
2. **One lost trial can make `best()` poor, and its answer doesn't say so.** With `noise` 0 and a reward of 1 - |x - 0.9|, suggest 1,000, cancel id 3 and report the rest. `best()` names 0.5, which earned 0.6, while 498 better results are held. If trials at 0.5 are always canceled, ten batches of 1,000 with `noise` 0.1 leave 9,990 results held, and no best region at all. Only `held()` shows it. Should `best()` use held results, or warn of them?
3. **Trials that are left waiting can hide the peak.** With the option off and `noise` 0.5, a trial earns 1 with a chance of 1 - |x - 0.1|, and otherwise 0. Report 1 for id 1, suggest 2,000, and report only 0 for id 2. After 100,000 more trials the best is 0.504. With the other 1,999 canceled, it's 0.098. Should waiting trials expire?
4. **Editing a saved range moves every result and waiting trial.** Change `"high":1` to `"high":2`, as someone might to widen a search. The file opens, the best goes from 0.375 to 0.75 with the average that 0.375 earned, and a trial that's out at 0.3125 is listed at 0.625. A changed average is accepted too, and a damaged key `"held"` drops every held result. Should a save have a checksum?
5. **An older save gives an id out again.** With the option off, id 4 was 0.125 before a crash, and 0.25 after going back to an earlier save. The first one's reward was accepted for the second, and made 0.25 the best. Is README.md's advice to save after each `suggest` enough?

## 2027-01-09, a second look, at 9d4417d
One bug, of speed, in reading a save. I saw no wrong answer, panic or lost result. The code is as it was for the review above, so its bug and its five gaps still stand. Two more gaps are listed below.

### What I tried
All of it was from a separate project, which took the package by `stet add`.
- **Older saves.** Five earlier versions, from the first to the last before `reopen`, each saved 300 random searches as JSON and as bytes. This version read them all, and went on exactly as the old one did. So it did with `decode_strict` and `decode_saved`, and after Python had rewritten 300 of the files.
- **Edited options.** 40,000 random searches had up to four options edited in their saves, again and again, with trials waiting, held and canceled. In the 287,924 files that opened, no result was lost and no trial changed its values. Each could be saved and read once more.
- **A narrow peak among five lower ones,** placed at random in one to three settings, with the true `steepness` and 20,000 trials. It was found, with and without noise. The exception was three settings in batches of 100 with `noise` 0 and `look_ahead` off, where README.md says that the tree grows slowly.
- **Changing one argument.** Scaling or shifting the rewards, stretching the ranges and adding fixed settings left the search the same, but for two values out of 8,000 when rewards with no noise were shifted by 1,000. A JavaScript build gave the same best region as a native one.
- Rare wins, rewards with a long tail, poor rewards for values that fail, and the time to read a deep tree.

### Bug: reading a save can take two minutes
**Input.** Five ranges of 0 to 1, `noise` 0, `steepness` 5 (the true one) and `look_ahead` on. The reward is minus the sum of the values. Run a million trials one at a time, which is a size that README.md speaks of. Save it with `json.encode`, and read it with `json.decode<Search>`.

**Right answer.** Seconds. The file is 61 MB, and was written in 0.24 s. With the peak at 0.3 in each setting, a file of 59 MB with just as many boxes was read in 5 s. No document gives a time for reading, or warns that a restart can be slow.

**What it did.** Reading took 119 s, and 110 s in a second run, in a `stet build` with nothing else running. What was read was right. The same file with `look_ahead` edited to off took 26 s.

Four settings took 30 s after 400,000 trials (`steepness` 4), and 80 s after a million (`steepness` 6). Like the bug above, I only saw it with a `noise` of 0 and a very deep tree. But it needs no batch, so check it apart from that one.

### More gaps, for the owner to decide
The program follows README.md in both, but a user who takes its advice can get a poor answer with no warning.

6. **A poor reward for values that fail can hide the peak.** README.md says to report one, but not how poor, or that the drop counts toward `steepness`. Take one range of 0 to 1, `noise` 0.1, `steepness` 1 and a reward of 1 - |x - 0.3|, where values below 0.2 fail and are reported as -100. After 100,000 trials, all 50 searches had missed the peak. The first named 0.5, which earns 0.8, and had sent only two trials below 0.5. Reporting 0 instead found the peak in all 50. If values below 0.26 fail, -1 is enough to hide it, and with `noise` 0, so is 0. Should README.md say how poor a reward may be, or should there be a way to report a failure?
7. **With the true `noise`, one lucky reward can become the best region.** README.md defines `noise` as a standard deviation, and doesn't say that rare, large rewards need more. Take four ranges of 0 to 1, `noise` 1.32, `steepness` 1 and `look_ahead` on. The reward is (1 - the mean of |x - 0.3|) × e^(z - 0.5), where z is standard normal, much as money spent might be. So no values earn more than 1 on average. Run 30 batches of 1,000, and call `best()` after each of the last 15.
   - In 50 of 100 searches, and 7% of those calls, it gave an average above 2. The worst named values that earn 0.52, with an average of 8.5 from one result, out of 17,000. The middle of the ranges earns 0.8.
   - That never happened with normal noise of the same size, or with `min_results` 30.
   - Rewards of 0 or 1, with at most a 2% chance of a win, did the same with `noise` 0.141 and `steepness` 0.1. README.md's `noise` of 0.5 stopped it.

   Should README.md advise a higher `min_results` for such rewards, or should its default be higher?
