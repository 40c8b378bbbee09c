# Notes

## Open questions
None.

## Rules that always hold
A box is a real one here, unless it's called planned.

1. Every point of my ranges is in exactly one leaf box, and no other point is in any.
2. A box's trial count is its own trials plus those of its children.
3. No box is split before its required number of results has arrived.
4. Every suggestion lies in my ranges.
5. A reward counts once, for the box that it was suggested from, however late it comes. A report that's refused changes nothing.
6. Each trial goes where the optimistic estimate is highest. Planned boxes count in that just as real ones do.
7. Every search can be saved, and what's read back goes on as the original would. One that an older version saved opens with the same boxes, results, and waiting and canceled trials, however deep it is.
8. The best region is never one that's passed over, and has at least `min_results` results of its own whenever any box has.
9. With a `noise` of 0 and a `min_results` of 1, no values that were tried have a higher average reward than the ones that `best` names. This leaves out what's held, and assumes that the same values always earn the same reward.
10. `waiting()` lists exactly the trials that can still be reported, once each, with the values that were suggested for them, also after a save and a read.
11. Every trial that wasn't canceled, or has been reopened since, counts exactly once, either as held or in the box whose center it tried, also after a save and a read.
12. With `look_ahead` on, no box that can be halved, real or planned, has more trials of its own than it requires results.
13. If each trial is reported or canceled before the next is suggested, `look_ahead` changes no suggestion, box or best region. A trial that's reopened has been out all along, so its cancel doesn't count here.
14. Canceling a trial and reopening it straight away changes no later answer.
15. A reopened trial has the values that were suggested for it, and a trial that has been reported never waits again.
16. A save that has a seal never opens with its results under other ranges because a range was edited.

## Other rules
- Trial ids count up from 1, and a search never reuses one. An id means something only to the search that gave it out.
- Ids end at 2^56, which is the largest count that can be saved. After that `suggest` fails with `OutOfIds` and changes nothing, and the search can still be reported to and saved.
- A range may be a single value, which fixes that setting. A search needs at least one range.
- A value on a cut belongs to the upper half.
- Of two sides that are equally wide, the earlier setting's is halved.
- A side that has been halved 64 times still has its middle as its center. One with no number between its ends has its low end.
- A save from before the limit of 64 halvings takes it on, unless it's already deeper. That counts planned boxes too, if they were saved. A deeper search never takes it on, however often it's saved and read.
- A box with no trials has an infinite score. One with trials but no results is scored on the average of the nearest box around it that has one, or else on 0.
- Waiting trials lower the uncertainty in a box's score, which spreads a batch out. They don't lower it for the best region, though like every suggestion they count in t.
- Of two children with equal estimates, the one with fewer trials is chosen, and then the lower half.
- The best region is chosen by the four steps in README.md. An interval whose top equals another's bottom isn't passed over.
- Each box is judged by its own results, even where two share a center.
- With `look_ahead` off, a leaf always suggests its center, so until the root is split, every suggestion is the middle of the ranges.
- A reward that arrives after its box was split stays with that box, and doesn't go to a child.
- A trial counts from its suggestion, and becomes a result when it's reported. Only results let a box split.
- A box requires enough results for two standard errors to fit in its allowance for size, and never fewer than `min_results`.
- Values that never get a reward go on being suggested, or with `look_ahead` on, those around them do. It's for the user to report a reward for them, by README.md's rule for values that fail.
- A trial waits until it's reported or canceled, and never times out. A reward that isn't finite is refused, and its trial goes on waiting.
- A canceled trial leaves every box's counts until it's reopened, but still counts as a suggestion in t.
- A saved search is refused if its ranges or options are invalid, it has more trials than suggestions, it lists a box or an id twice, it names a box that doesn't exist or an id that wasn't given out, or a box that it lists as measured has no results or an average that isn't finite.
- It's also refused if a box that was split has too few results for its options, and that would move a result or a waiting trial to another region.
- Every new save has a seal, which spells out its ranges in letters, and it's refused if they no longer match. That covers adding, dropping and reordering ranges, but not the sign of a zero, or how a number is written.
- Nothing else in a save is sealed, and one whose seal has been deleted is read as an older save.

## Looking ahead
- `look_ahead` is off unless I say, and in a search that was saved before there was such an option.
- With it on, a box is full if it can be halved, and has as many trials of its own, waiting or reported, as it requires results.
- A suggestion passes through a full box into one of its halves, which is planned if the box hasn't been split. It goes to the center of the first box on its way that isn't full.
- In choosing the way, a box's average and trials include the planned boxes inside it. A box that isn't full has its score as its estimate.
- Scores that borrow the same average are compared by their allowances to find the one that sets a box's estimate. That only differs from comparing the scores if two are within rounding of each other, and never with a `noise` of 0.
- A cancel can leave a box no longer full. The trials in its planned halves stay where they are.
- A trial in a planned box is held. `boxes()` and `best()` leave out planned boxes and what's held, though a held trial counts in t.
- When a box is split, its halves keep their trials and results. A half that has its required results is split in the same report, with all of the lower half done before the upper.
- A saved search is refused if it has something held with the option off, or held in a box that its ranges can't have.
- It's also refused if it breaks rule 12, as when the option was edited to on, or if it has something held and its options no longer give it the same real boxes.
- Suggesting 100,000 trials and then reporting them, in any order, takes seconds at most, even with a `noise` of 0. That isn't promised of a search that's past the limit of 64 halvings.

## Reopening
- `reopen` takes back a cancel. The trial waits again under its id, and counts in the box that it came from, or as held if that's only planned. It uses no id, and doesn't count in t.
- A report or a cancel for a canceled trial is refused as already settled, until it's reopened. A trial can be canceled and reopened any number of times.
- A reopen is refused as unknown if the id was never given out, as already settled if it has been reported, and as not canceled if it's waiting. A refusal changes nothing.
- With `look_ahead` on, it's also refused while the trial's box is full. The trial stays canceled, and can be reopened if a cancel makes room there.
- Canceled trials are saved, and never expire. One that was canceled in a save from before `reopen` is refused as already settled.
- A saved search is refused if it has one id as both canceled and waiting. Canceled trials count among its trials, which can't outnumber its suggestions.
- If an edit to a file, such as turning `look_ahead` off, takes away a canceled trial's box, the file still opens, and that trial is already settled. The same goes for all those in planned boxes, if the edit changes how many boxes are real.
- The order of the waiting and canceled trials in a saved search means nothing, and a cancel and a reopen may change it.
