# Notes

## Open questions
- **Is a trial counted when it's suggested, or when its reward arrives?** SPEC.md speaks of both trials and results. Here a trial counts from its suggestion, and becomes a result when it's reported. Only results let a box split.
- **How many results does a box require?** SPEC.md gives no number. Here it's enough for two standard errors to fit in the box's allowance for size, and never fewer than the user's minimum.
- **What is the "best region"?** Here it's the box with the highest pessimistic estimate, so that one lucky reward doesn't win. It may be a box that has been split.

## Rules that always hold
1. Every point of my ranges is in exactly one leaf box, and no other point is in any.
2. A box's trial count is its own trials plus those of its children.
3. No box is split before its required number of results has arrived.
4. Every suggestion lies in my ranges.
5. A reward counts once, for the box that it was suggested from, however late it comes. A report that's refused changes nothing.
6. Each trial goes where the optimistic estimate is highest.
