# Notes

## Open questions
- **If two boxes have the same center, are their rewards one average or two?** That only happens once a side is about as narrow as floating point allows. Here each box is judged by its own. So with a `noise` of 0, rule 9 can fail for the two taken together, but only if the same values were given different rewards. Pooling them would let a box that's passed over be the best.

## Rules that always hold
1. Every point of my ranges is in exactly one leaf box, and no other point is in any.
2. A box's trial count is its own trials plus those of its children.
3. No box is split before its required number of results has arrived.
4. Every suggestion lies in my ranges.
5. A reward counts once, for the box that it was suggested from, however late it comes. A report that's refused changes nothing.
6. Each trial goes where the optimistic estimate is highest.
7. Every search can be saved, and what's read back goes on as the original would.
8. The best region is never one that's passed over, and has at least `min_results` results of its own whenever any box has.
9. With a `noise` of 0 and a `min_results` of 1, no values that were tried have a higher average reward than the ones that `best` names.
10. `waiting()` lists exactly the trials that can still be reported, once each, with the values that were suggested for them, also after a save and a read.

## Other rules
- Trial ids count up from 1, and a search never reuses one. An id means something only to the search that gave it out.
- Ids end at 2^56, which is the largest count that can be saved. After that `suggest` fails with `OutOfIds` and changes nothing, and the search can still be reported to and saved.
- A range may be a single value, which fixes that setting. A search needs at least one range.
- A value on a cut belongs to the upper half.
- Of two sides that are equally wide, the earlier setting's is halved.
- A box with no floating-point number left between its ends, on any side, stays a leaf and has size 0.
- A box with no trials has an infinite score. One with trials but no results is scored on its parent's average.
- Waiting trials lower the uncertainty in a box's score, which spreads a batch out. They don't lower it for the best region, though like every suggestion they count in t.
- Of two children with equal estimates, the one with fewer trials is chosen, and then the lower half.
- The best region is chosen by the four steps in README.md. An interval whose top equals another's bottom isn't passed over.
- A leaf always suggests its center, so until the root is split, every suggestion is the middle of the ranges.
- A reward that arrives after its box was split stays with that box, and doesn't go to a child.
- A trial counts from its suggestion, and becomes a result when it's reported. Only results let a box split.
- A box requires enough results for two standard errors to fit in its allowance for size, and never fewer than `min_results`.
- Values that never get a reward go on being suggested. It's for the user to report a poor reward for them.
- A trial waits until it's reported or canceled, and never times out. A reward that isn't finite is refused, and its trial goes on waiting.
- A canceled trial leaves every box's counts, but still counts as a suggestion in t.
- A saved search is refused if its ranges or options are invalid, it has more trials than suggestions, it lists a box or an id twice, it names a box that doesn't exist or an id that wasn't given out, or a box that it lists as measured has no results or an average that isn't finite.
- It's also refused if a box that was split has too few results for its options, and that would move a result or a waiting trial to another region.
- A saved search has no checksum.
