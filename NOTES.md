# Notes

## Rules that always hold
A box is a real one here, unless it's called planned.

1. Every point of my ranges is in exactly one leaf box, and no other point is in any.
2. A box's trial count is its own trials plus those of its children.
3. No box is split before its required number of results has arrived.
4. Every suggestion lies in my ranges.
5. Every trial that's waiting or reported counts exactly once, in the box that it was suggested from, or as held while that's only planned. So does its reward, however late it comes, even if the box has been split since.
6. A trial that has been reported never waits again. A report, a cancel or a reopen that's refused changes nothing.
7. `waiting()` lists exactly the trials that can still be reported, once each, with the values that were suggested for them, even if they've been reopened.
8. Canceling a trial and reopening it straight away changes no later answer.
9. Each trial goes where the optimistic estimate is highest. Planned boxes count in that just as real ones do.
10. With `look_ahead` on, no box that can be halved, real or planned, has more trials of its own than it requires results.
11. If each trial is reported or canceled before the next is suggested, `look_ahead` changes no suggestion, box or best region. A trial that's reopened has been out all along, so its cancel doesn't count here.
12. The best region is never one that's passed over, and has at least `min_results` results of its own whenever any box has.
13. With a `noise` of 0 and a `min_results` of 1, no values that were tried have a higher average reward than the ones that `best` names. This leaves out what's held, and assumes that the same values always earn the same reward.
14. Every search can be saved, and what's read back keeps these rules and goes on as the original would. One that an older version saved opens with the same boxes, results, and waiting and canceled trials, however deep it is.
15. A save that has a seal never opens with its results under other ranges because a range was edited.

## Other rules

### Boxes
- A range may be a single value, which fixes that setting.
- Of two sides that are equally wide, the earlier setting's is halved. A value on a cut belongs to the upper half.
- A side that has been halved 64 times still has its middle as its center. One with no number between its ends has its low end.
- A planned half that already has its required results is split in the same report that makes it real, with all of the lower half done before the upper.
- A cancel can leave a box no longer full. The trials in its planned halves stay where they are.

### Scores and the best region
- A box with no trials has an infinite score. One with trials but no results is scored on the average of the nearest box around it that has one, or else on 0.
- Of two children with equal estimates, the one with fewer trials is chosen, and then the lower half.
- Waiting trials lower the uncertainty in a box's score, which spreads a batch out. They don't lower it for the best region.
- Every suggestion counts in t, even if its trial is waiting, held or canceled.
- For the best region, each box is judged by its own results, even where two share a center.

### Trials
- An id means something only to the search that gave it out.
- An `OutOfIds` changes nothing, and the search can still be reported to and saved.
- A trial can be canceled and reopened any number of times. While it's canceled, another cancel is refused as already settled.
- Suggesting 100,000 trials and then reporting them, in any order, takes seconds at most, even with a `noise` of 0. That isn't promised of a search that's past the limit of 64 halvings.

### Saves
- A save is refused in each of these cases:
  - Its ranges or its options are invalid.
  - Its ranges don't match its seal. That covers adding, dropping and reordering them, but not the sign of a zero, or how a number is written.
  - It has more trials than suggestions, counting the canceled ones.
  - It lists a box or an id twice, even as one waiting trial and one canceled.
  - It names a box that doesn't exist, or an id that wasn't given out.
  - A box that it lists as measured has no results, or an average that isn't finite.
  - A box that was split has too few results for its options, and that would move a result or a waiting trial to another region.
  - It has something held, and `look_ahead` is off, or its ranges can't have that box, or its options no longer give it the same real boxes.
  - It breaks rule 10, as when `look_ahead` was edited to on.
- Only the ranges are sealed. A save whose seal has been deleted is read as an older one.
- If an edit, such as turning `look_ahead` off, takes away a canceled trial's box, the save still opens, and that trial is already settled. The same goes for all those in planned boxes, if the edit changes how many boxes are real.
- The order of the waiting and the canceled trials in a save means nothing, and a cancel and a reopen may change it.
- Whether an older save is already past 64 halvings counts its planned boxes too, if they were saved. One that is never takes on the limit, however often it's saved and read.
