# zoom
Finds good values for continuous settings, such as a threshold or a mixing ratio, that can only be judged by noisy live results. You give a range for each setting, and report a reward for each suggestion. It grows a tree of ever smaller boxes, and spends trials where the optimistic estimate is highest.

Add it with `stet add DIR tuning/zoom`, where DIR is this folder.

```stet
import random
import tuning/zoom { Options, Range, Search }

fn main() {
  threshold = Range { low: 0.0, high: 1.0 }
  var search = Search.new([threshold], Options { noise: 0.1, steepness: 1.0 })
  var rng = random.new(1)

  for _ in 0..2000 {
    trial = search.suggest()
    // Your live trial goes here. Higher is better, and this one peaks at 0.3.
    reward = 1.0 - (trial.values[0] - 0.3).abs() + 0.1 * rng.normal()
    search.report(trial.id, reward)
  }

  if search.best() is some(best) { Console.print("use {best.values[0].to_fixed(2)}") }
}
```

demo/main.stet tunes two settings, with eight trials out at a time.

| Call | What it does |
|-|-|
| `Search.new(ranges, options)` | Starts a search. A range includes both of its ends. |
| `suggest()` | Starts a trial, and returns its id and a value for each range. It fails with `OutOfIds` after 2^56 suggestions. |
| `report(id, reward)` | Gives a trial its reward. Any number may be out, and they may come back in any order. |
| `cancel(id)` | Drops a trial whose reward is missing. If its values were to blame, see "Values that fail" instead. |
| `reopen(id)` | Takes back a cancel, so that the trial waits again and can be reported. With `look_ahead`, it's refused if other trials have filled its box since. |
| `waiting()` | Lists the trials that can still be reported, lowest id first, each with the id and the values that `suggest` gave. |
| `best()` | Returns the best region so far, with its center, average and number of results, or none until there's a result that isn't held. |
| `boxes()` | Lists every box, with its region, children, counts and required results. |
| `held()` | With `look_ahead`, gives the number of held `trials`, and how many of those have `results`. |
| `json.encode(search)`, `json.decode<Search>(text)` | Saves and restores a search, with its waiting and canceled trials and everything held. `bytes` works too. |

## Options
| Option | What to give |
|-|-|
| `noise` | The standard deviation of the reward at one fixed choice of settings. For rewards between 0 and 1, 0.5 is always enough. |
| `steepness` | How much the true reward would change from one corner of the ranges to the opposite one, if it kept its steepest slope all the way. |
| `min_results` | The fewest results of its own that a box needs before it's split, or is picked as the best. It's 1 unless you say. |
| `look_ahead` | Whether a batch may go on into boxes that haven't been split off yet. It's off unless you say. Turn it on if you start many trials before you report any. |

If you're unsure, guess high. Too much `noise` or `steepness` costs extra trials, but too little can settle on the wrong peak. To minimize, negate the reward. For a setting that spans orders of magnitude, search its logarithm.

**For rare wins or rare large rewards, such as money spent, use a `min_results` of 30 or more.** Otherwise one lucky reward can become the best region, even with the true `noise` and after thousands of trials. Look at the best region's number of `results` before you trust its `average`.

## Values that fail
**Report about the worst that working values earn, and count the drop as a slope.** A reward that's far lower drags down the average of every box around it, and can hide a peak in one of them. If the peak may be near failing values, narrow the ranges to leave them out, or make `steepness` at least the drop divided by that distance, as a share of the range.

Say that the range is 0 to 1, and the peak earns 1 at 0.3. If values below 0.2 fail, a `steepness` of 1 finds the peak when they're reported as 0, and misses it when they're reported as -100. If values below 0.26 fail, it misses the peak even with 0. That's a drop of 1 over a distance of 0.04, and a `steepness` of 25 finds it.

## Trials that are out
**Report or cancel every trial.** One that's left waiting goes on counting as if it had been measured, and never times out.
- Many waiting trials can hide the peak. They make a box's average look certain, so one unlucky reward can keep the search away until they're reported or canceled.
- Values whose rewards never come, or whose trials are always canceled, end up drawing nearly every trial. Report those as "Values that fail" says.
- Save the search after `suggest` and before the trial starts. An older save gives the same ids out again, so a reward from before a crash could count for other values.

After a restart, `waiting()` says which trials were out. Report those whose rewards you can still get, and cancel the rest:

```stet
var search = json.decode<Search>(saved_text)
for trial in search.waiting() {
  // This is your own code. It might look up trial.id in a log, or try trial.values again.
  match recover_reward(trial) {
    some(reward) => search.report(trial.id, reward)
    none => search.cancel(trial.id)
  }
}
```

**Other ranges need a new search.** A save is refused if an end of any range has been changed, since its results would move to values that were never tried. Older saves have no such check, until they've been read and saved again.

## A day's batch
Without `look_ahead`, a batch only tries the centers of the leaves that there are, so the tree grows one level for each batch. With it, a batch goes as deep as its size allows:

```stet
var search = Search.new([threshold], Options { noise: 0.1, steepness: 1.0, look_ahead: true })

// In the morning. These try 63 values, where without the option they'd all be at 0.5.
batch = List.filled_by(1000, _ => search.suggest())

// In the evening, in any order. `reward_of` is your own code.
for trial in batch {
  match reward_of(trial) {
    some(reward) => search.report(trial.id, reward)
    none => search.cancel(trial.id)
  }
}

Console.print("{search.held().results} results are still held")
```

A box is **full** if it can be halved, and has as many trials of its own, waiting or reported, as it requires results. A suggestion passes through a full box into one of its halves, which is **planned** until the split. A trial in a planned box is **held**. You report, cancel and list it like any other, and its result steers later suggestions. But `boxes()` and `best()` leave it out until its box is real, which takes the required results of every box around it.

- **One lost trial keeps results held** in all of the planned boxes inside its own, until its box is measured. If that's the first box, it's everything else. Canceling alone isn't enough, and the box is only suggested again when it's the most promising. If the reward turns up, reopen the trial and report it.
- **The first batch is spread over poor values too,** since there are no results to steer it. If a poor value is costly, start with a small batch.
- If each trial is reported or canceled before the next is suggested, and none is reopened after that, the option changes nothing.

In a new search, suggesting 100,000 trials and then reporting them took about 0.2 s, in each of five orders, even with a `noise` of 0. It takes longer in a deep tree, as "How long it takes" shows.

## A late reward
A report for a canceled trial is refused as already settled. If its reward turns up after all, reopen the trial first:

```stet
fn report_late(edit search: Search, id: Int, reward: F64) {
  search.reopen(id) catch :box_full(_) {
    Console.print("trial {id} has been replaced, so its reward isn't used")
    return
  }

  search.report(id, reward)
}
```

The trial waits again with the same id and values, and counts in the box that it came from as if it had been out all along. If that box is only planned, the trial is held. Reopening isn't a suggestion, so it uses no id and doesn't count in t.

| `reopen` is refused as | If the trial |
|-|-|
| `unknown_trial` | was never suggested |
| `already_settled` | has been reported, or was canceled in a save from a version without `reopen` |
| `not_canceled` | is waiting, so just report it |
| `box_full` | came from a box that other trials have filled since, with `look_ahead` on |

- **With `look_ahead`, reopen before you suggest the next batch,** which may give the trial's place to another. No box may have more trials than it requires results. A trial that's refused for this stays canceled, and can be reopened if a cancel makes room in its box.
- A search remembers every canceled trial until it's reopened, so each one adds a little to its memory and its saves.

## How it searches
This is a form of hierarchical optimistic optimization (Bubeck, Munos, Stoltz and Szepesvári, "X-Armed Bandits", 2011). A box's average and counts include the boxes inside it.

- **Its score** is its average, plus `steepness × size`, plus `noise × sqrt(2 ln t / trials)`. The size is its widest side, as a share of that setting's range, and t is the next power of two above the number of suggestions.
- **Its optimistic estimate** is that score, or the higher of its children's estimates if that's less. A suggestion follows the higher estimate down to a leaf, and is that leaf's center. With `look_ahead` it stops at the first box that isn't full, whose estimate is just its score, and planned boxes count as real ones do.
- **It's halved** across its widest side once it has `(2 × noise / (steepness × size))²` results of its own, and at least `min_results`.
- **A side is too narrow to halve** once it has been halved 64 times, to 2^-64 of its range, or has no number left between its ends. A box whose sides are all that narrow stays a leaf, and its size is 0. A search that was already deeper when an older version saved it keeps its boxes, and goes on with no limit of 64. A region's `depth` says which kind it's from.

`best()` chooses among the boxes like this:
1. A box **qualifies** once it has `min_results` results of its own. Until one does, the best region is the whole of the ranges.
2. Its **interval** is the average of its own results, plus and minus `noise × sqrt(2 ln t / own results)`. The boxes inside it have no part in this.
3. It's **passed over** if the top of its interval is below the bottom of another qualifying box's.
4. Of those that remain, the best has the highest **pessimistic estimate**, which is its average, less `steepness × size`, less `noise × sqrt(2 ln t / results)`. A tie goes to the older box.

The best region needn't hold the exact peak. Its `average` and `results` are of the whole region, so they include the boxes inside it, and aren't just what its `values` earned.

## How long it takes
It suits a handful of settings whose rewards don't drift over time. A million trials with a `noise` of a tenth of the `steepness` took under a second with two settings. With ten they took three seconds, made two million boxes, and had only narrowed each setting to a quarter or an eighth of its range. `best()` looks at every box, and took 0.12 s for two million. `waiting()` took 0.6 s to list a million trials.

The time grows with the depth of the tree, which is at most 64 levels for each setting. These searches had a `noise` of 0, which makes it deepest, and `look_ahead` on. The last row has the slowest times of about twenty searches, with up to ten settings. Another machine took up to five times as long.

| Settings | Trials so far | A trial | A batch of 100,000 | Reading its save |
|-|-|-|-|-|
| 3 | 60,000 | 0.013 ms | 1.4 s | 0.1 s |
| 10 | 60,000 | 0.06 ms | 6 s | 0.2 s |
| 10 | 1,000,000 | 0.06 ms | 6 s | 18 s |

A search that was already past 64 halvings when it was saved can be far slower. A trial can take over 1 ms, and a batch or a read can take minutes.

## What's proved
These hold for every search, including one that was read from a file, from the moment that it's read. They rely on some formulas that are only tested, which the next section lists. laws.stet states the rules of the tree, zoom.stet, trials.stet and best.stet those of the calls, and saving.stet those of saving.

**The tree,** as `boxes()` lists it
- Every point of the ranges is in exactly one leaf, and no other point is in any.
- A box's trial count is its own trials plus those of its children, and so is its count of results.
- No box is split before its required number of results has arrived, and that number is at least `min_results`. A box that has them has been split, if it can be halved.
- No side of a box, real or planned, is halved more than 64 times, in a search that `Search.new` started. A save and a read keep that limit. That an older save takes it on, unless it's already deeper, is only tested.
- No call removes a box, or changes its position or its region. Every average is finite.

**Looking ahead**
- Every trial that's waiting or reported counts in exactly one box, real or planned.
- `boxes()` lists each real box once, with all of its own trials and results. `held()` counts exactly those in the planned boxes. With the option off, nothing is held.
- A planned box keeps its region, its trials and its results when it becomes real, and then stays real.
- With the option on, a box that can be halved never has more trials of its own than the number of results that it requires. That goes for planned boxes too.

**Starting a search**
- `Search.new` succeeds exactly when it has at least one range, each with finite ends in order, a finite `noise` of at least 0, a finite `steepness` above 0, and a `min_results` of at least 1. If it blames a range, that range is invalid.

**Trials,** whether their boxes are real or planned
- Every suggestion is in the ranges. It's the center of a leaf, or with `look_ahead`, of a box that isn't full. That it stops at the *first* such box on its way down is only tested.
- On the way down, a suggestion never takes the half with the lower optimistic estimate, and the estimates that it compares are up to date.
- `suggest` adds exactly one trial, to the box that it chose. Ids count up by one from 1, and it only fails once 2^56 have been given out.
- A report is accepted exactly when its trial is waiting and its reward is finite. It adds one result to the trial's box, and that trial never waits again.
- A box's own average starts at its first reward. Each later reward leaves it between that reward and where it was. Nothing else changes a box's own results or their average.
- A cancel is accepted exactly when its trial is waiting. It takes one trial away from the trial's box.
- A reopen is accepted exactly when its trial is canceled, unless `look_ahead` is on and its box is full. It adds one trial to the box that the trial came from, and uses no id.
- A cancel can always be taken back straight away. Every trial is then as it was, and so are each box's own counts and average.
- A call about one trial leaves every other trial waiting or canceled as it was, in the same box.
- `waiting()` lists exactly the trials that can still be reported, once each and lowest id first. Each has the values that `suggest` gave it, even if it has been canceled and reopened.
- A report, a cancel or a reopen that's refused changes nothing, and the reason that it gives is true.

**The best region,** which leaves out planned boxes and held results
- There's a best region exactly when there's a result that isn't held. So with `look_ahead`, there's none while the first box has no result, however many others have been reported.
- It's one of the boxes, with that box's center, average and number of results. Its values are in the ranges.
- It's the box that the four steps under "How it searches" choose.
- With a `noise` of 0 and a `min_results` of 1, no box's own results have a higher average than the best region's own.

**Saving**
- A search that's saved and read goes on counting ids from where it was, and exactly the same ids are waiting.
- A save lists exactly the canceled ids, and no other trial can be reopened straight after a read.
- A new save is sealed with its ranges. Whatever else is changed in it, if its seal is left alone then it opens with those ranges or not at all.
- A file is refused if it has one id as both canceled and waiting, or if it has something held and `look_ahead` is off.

**Panics**
- The package's code never panics, even when it saves a search or reads a damaged one.

## Where the proofs stop
- **Reading a save.** It's only tested that a save is accepted at all, and that it gives back the same boxes and results, the same values for each trial, and every canceled trial.
- **Formulas.** The proofs take these as they're written, so a slip in one could leave every rule above true: a side's middle and its count of halvings (and so whether it can be halved), a box's center, size, score, pessimistic estimate and required results, and the width of its interval.
- **Averages.** They don't say how far a reward moves an average, or how a box's average combines those of the boxes inside it.
- **Near ties.** In a full box with no results, every score borrows the same average, so the search and the proofs compare only the allowances. That this picks the same score is only tested, and with noise, rounding could make it differ.
- **Stet itself.** They assume that Stet's own libraries work, including its JSON and bytes, and don't cover running out of memory.

## What's only tested
- The formulas, the averages, and which side is halved. These are compared with a plain model, whose runs have late, canceled and reopened trials, large batches with `look_ahead`, fixed settings, sides too narrow to halve, and saves and restores. Ties have their own examples.
- That with one trial at a time, `look_ahead` changes no suggestion, box or best region.
- That canceling a trial and reopening it straight away changes no later suggestion, box or best region.
- The order of the boxes that one report splits, and the time that a batch of 100,000 takes (test/batch.stet).
- That a batch or a read takes at most twice as long with the peak at 0 as at 0.3, in the searches of test/deep_batch.stet and test/deep_read.stet.
- That an older save keeps its boxes and trials, on either side of the limit of 64 halvings.
- That with no noise, no values that were tried have earned more than the best ones, if the same values always earn the same and nothing is held. The proof speaks of boxes, and two very narrow ones can have the same center.
- That it finds the peak of several known problems, with rewards that are late and out of order, and after lost trials have been canceled. The rule for values that fail is tried with one setting and no noise.
- That a saved search is read back exactly, with the same values for each waiting or canceled trial and the same things held, and goes on as the original would. That's tried with extreme numbers, at the last id, with a million trials (test/million.stet), and on what the first version saved. Versions from before `look_ahead` can't read the bytes that this one saves, and can only be trusted with its JSON if the option is off. Those from before `reopen` can't read its bytes either, and drop the canceled trials from its JSON. Those from before the check on ranges can't read its bytes, and skip that check in its JSON, which they may refuse or grow further if it has reached the limit of 64 halvings.
- That replacing a number throughout a save, in either form, doesn't get other ranges past its seal, and that JSON that's only laid out afresh still opens.
- That a damaged file is refused in the cases that NOTES.md lists, and that a change to its options or to a count never moves a trial to another region. Other damage can go unnoticed, such as a changed average, a waiting or canceled trial that names another box, or entries that were dropped or reordered.

No rule is left to a check at run time, apart from the checks on what you pass in or read from a file.
