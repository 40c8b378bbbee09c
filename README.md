# zoom
This package finds good values for continuous settings, such as a threshold or a mixing ratio, that can only be judged by noisy live results. You give it a range for each setting. It suggests values to try, and you report the reward that each trial earned. It cuts the ranges into ever smaller boxes, spends trials on the most promising ones, and tells you its best region so far.

It suits a handful of settings whose rewards don't drift over time.

## Running a search
Add the package to your project with `stet add DIR tuning/zoom`, where DIR is this folder. Then run this program:

```stet
import random
import tuning/zoom { Options, Range, Search }

fn main() {
  threshold = Range { low: 0.0, high: 1.0 }
  var search = Search.new([threshold], Options { noise: 0.1, steepness: 1.0 })
  var rng = random.new(1)

  for _ in 0..2000 {
    trial = search.suggest()
    // Your live trial goes here. Higher is better, and this one peaks at 0.3.
    reward = 1.0 - (trial.values[0] - 0.3).abs() + 0.1 * rng.normal()
    search.report(trial.id, reward)
  }

  if search.best() is some(best) { Console.print("use {best.values[0].to_fixed(2)}") }
}
```

It prints:

```text
use 0.31
```

demo/main.stet is a longer example, which tunes two settings with eight trials out at a time.

| Call | What it does |
|-|-|
| `Search.new(ranges, options)` | Starts a search. A range includes both of its ends. |
| `suggest()` | Starts a trial, and returns its id and a value for each range. The trial then **waits** for its reward. |
| `report(id, reward)` | Gives a trial its reward. Any number of trials may be waiting, and you can report them in any order. |
| `cancel(id)` | Drops a trial whose reward is missing. |
| `reopen(id)` | Takes back a cancel, so that the trial can be reported. |
| `waiting()` | Lists the waiting trials, with their ids and values. |
| `best()` | Returns the best region so far, if there is one. Its `values` are its center, and are the ones to use. |
| `boxes()` | Lists every box, with its region, children, counts and required results. |
| `held()` | Counts the held `trials`, and how many of those have `results`. "A day's batch" explains them. |

### Choosing the options
| Option | What to give |
|-|-|
| `noise` | Give the standard deviation of the reward at one fixed choice of settings. For rewards between 0 and 1, 0.5 is always enough. |
| `steepness` | Give how much the true reward would change from one corner of the ranges to the opposite one, if it kept its steepest slope all the way. |
| `min_results` | Give the fewest results of its own that a box needs before it's split, or is picked as the best. It's 1 unless you say. |
| `look_ahead` | Turn it on if you start many trials before you report any. It's off unless you say. |

If you're unsure, guess high. Too much `noise` or `steepness` costs extra trials, but too little can settle on the wrong peak. To minimize, negate the reward. For a setting that spans orders of magnitude, search its logarithm.

**For rare wins or rare large rewards, such as money spent, use a `min_results` of 30 or more.** Otherwise one lucky reward can become the best region, even with the true `noise` and after thousands of trials. Look at the best region's number of `results` before you trust its `average`.

### A day's batch
A box is only split once its results have arrived, so a batch usually makes the tree just one level deeper. With `look_ahead`, a batch goes as deep as its size allows:

```stet
var search = Search.new([threshold], Options { noise: 0.1, steepness: 1.0, look_ahead: true })

// In the morning. These try 63 values, where without the option they'd all be at 0.5.
batch = List.filled_by(1000, _ => search.suggest())

// In the evening, in any order. `reward_of` is your own code.
for trial in batch {
  match reward_of(trial) {
    some(reward) => search.report(trial.id, reward)
    none => search.cancel(trial.id)
  }
}
```

A box is **full** if it can be halved, and has as many trials of its own, waiting or reported, as it requires results. A suggestion passes through a full box into one of its halves, which is **planned** until the split makes it **real**. A trial in a planned box is **held**. You report, cancel and list it like any other, and its result steers later suggestions. But `boxes()` and `best()` leave it out until its box is real, which takes the required results of every box around it.

The first batch is spread over poor values too, since there are no results to steer it. If a poor value is costly, start with a small batch.

## When a trial goes wrong

### Trials that are out
**Report or cancel every trial.** One that's left waiting goes on counting as if it had been measured, and never times out. Many of them make a box's average look certain, so one unlucky reward can keep the search away from the peak until they're reported or canceled.

With `look_ahead`, one lost trial keeps results held in all of the planned boxes inside its own. If that's the first box, everything else is held, and there's no best region. Canceling the trial doesn't release them. Its box has to be measured, and it's only suggested again when it's the most promising.

### A late reward
A report for a canceled trial is refused as already settled. If its reward turns up after all, reopen the trial first:

```stet
fn report_late(edit search: Search, id: Int, reward: F64) {
  search.reopen(id) catch :box_full(_) {
    Console.print("trial {id} has been replaced, so its reward isn't used")
    return
  }

  search.report(id, reward)
}
```

The trial waits again with the same id and values, and counts as if it had been out all along.

| `reopen` is refused as | If the trial |
|-|-|
| `unknown_trial` | was never suggested |
| `already_settled` | has been reported |
| `not_canceled` | is waiting, so just report it |
| `box_full` | came from a box that other trials have filled since, with `look_ahead` on |

**With `look_ahead`, reopen before you suggest the next batch,** which may give the trial's place to another. A trial that's refused for this stays canceled, and can be reopened if a cancel makes room in its box.

### Values that fail
If a trial's values were to blame, don't cancel it. Values whose rewards never come, or whose trials are always canceled, end up drawing nearly every trial. With `look_ahead`, the values around them do.

**Report about the worst that working values earn, and count the drop as a slope.** A reward that's far lower drags down the average of every box around it, and can hide a peak in one of them. If the peak may be near failing values, narrow the ranges to leave them out, or make `steepness` at least the drop divided by that distance, as a share of the range.

Say that the range is 0 to 1, and the peak earns 1 at 0.3. If values below 0.2 fail, a `steepness` of 1 finds the peak when they're reported as 0, and misses it when they're reported as -100. If values below 0.26 fail, it misses the peak even with 0. That's a drop of 1 over a distance of 0.04, and a `steepness` of 25 finds it.

## Saving a search
`json.encode(search)` saves a search, with its waiting, canceled and held trials, and `json.decode<Search>(text)` reads it. `bytes` works too.

**Save after `suggest` and before the trial starts.** An earlier save gives the same ids out again, so a reward from before a crash could count for other values. After a restart, report the trials whose rewards you can still get, and cancel the rest:

```stet
var search = json.decode<Search>(saved_text)
for trial in search.waiting() {
  // This is your own code. It might look up trial.id in a log, or try trial.values again.
  match recover_reward(trial) {
    some(reward) => search.report(trial.id, reward)
    none => search.cancel(trial.id)
  }
}
```

**Other ranges need a new search.** A save is sealed with its ranges, and is refused if an end of one has been changed, since its results would move to values that were never tried.

### Earlier versions
This version reads the JSON and the bytes of every earlier one. The versions below can't read its bytes, and only partly understand its JSON.

| A version from before | When it reads this version's JSON | When this version reads its saves |
|-|-|-|
| `look_ahead` | It can only be trusted if the option is off. | The option is off. |
| `reopen` | It drops the canceled trials. | Their canceled trials are already settled. |
| the seal | It doesn't check the ranges. | The ranges aren't checked until the search has been saved again. |
| the limit of 64 halvings | It may refuse a search that has reached the limit, or grow it further. | A search takes on the limit, unless it's already deeper. A region's `depth` says which. |

## How it searches
This is a form of hierarchical optimistic optimization (Bubeck, Munos, Stoltz and Szepesvári, "X-Armed Bandits", 2011). A box's **own** trials are those at its center. Its average and its other counts include the boxes inside it.

- **Its score** is its average, plus `steepness × size`, plus `noise × sqrt(2 ln t / trials)`. The size is its widest side, as a share of that setting's range, and t is the next power of two above the number of suggestions.
- **Its optimistic estimate** is that score, or the higher of its children's estimates if that's less. A suggestion follows the higher estimate down to a leaf, and is that leaf's center. With `look_ahead` it stops at the first box that isn't full, whose estimate is just its score, and planned boxes count as real ones do.
- **It's halved** across its widest side once it has its required results, which are `(2 × noise / (steepness × size))²` of its own, and at least `min_results`.
- **A side is too narrow to halve** once it has been halved 64 times, or has no number left between its ends. A box whose sides are all that narrow stays a leaf, and its size is 0.

`best()` chooses among the real boxes in four steps:
1. A box **qualifies** once it has `min_results` results of its own. Until one does, the best region is the whole of the ranges.
2. Its **interval** is the average of its own results, plus and minus `noise × sqrt(2 ln t / own results)`.
3. It's **passed over** if the top of its interval is below the bottom of another qualifying box's.
4. Of those that remain, the best has the highest **pessimistic estimate**, which is its average, less `steepness × size`, less `noise × sqrt(2 ln t / results)`. A tie goes to the older box.

The best region needn't hold the exact peak. Its `average` and `results` are of the whole region, and aren't just what its `values` earned.

## Limits and times
`suggest` fails with `OutOfIds` after 2^56 suggestions. A search remembers every canceled trial until it's reopened, so each one adds a little to its memory and its saves.

A million trials with a `noise` of a tenth of the `steepness` took under a second with two settings. With ten they took three seconds, made two million boxes, and had only narrowed each setting to a quarter or an eighth of its range. `best()` took 0.12 s for two million boxes, and `waiting()` took 0.6 s for a million trials. In a new search with `look_ahead`, suggesting 100,000 trials and then reporting them took about 0.2 s, in each of five orders, even with a `noise` of 0.

The time grows with the depth of the tree, which is at most 64 levels for each setting. These searches had a `noise` of 0, which makes it deepest, and `look_ahead` on. The last row has the slowest times of about twenty searches, with up to ten settings. Another machine took up to five times as long.

| Settings | Trials so far | A trial | A batch of 100,000 | Reading its save |
|-|-|-|-|-|
| 3 | 60,000 | 0.013 ms | 1.4 s | 0.1 s |
| 10 | 60,000 | 0.06 ms | 6 s | 0.2 s |
| 10 | 1,000,000 | 0.06 ms | 6 s | 18 s |

An older search that's already past 64 halvings can be far slower. A trial can take over 1 ms, and a batch or a read can take minutes.

## What's proved
These rules hold for every search, including one that was read from a file, from the moment that it's read. The proofs take some formulas as they're written, which the next section lists. They also assume that Stet's own libraries work, and that memory doesn't run out.

The package's code never panics, even when it reads a damaged save. No rule is left to a check at run time, apart from the checks on what you pass in or read from a file.

**The boxes** (laws.stet and zoom.stet)
- `Search.new` succeeds exactly when it has at least one range, each with finite ends in order, a finite `noise` of at least 0, a finite `steepness` above 0, and a `min_results` of at least 1. If it blames a range, that range is invalid.
- Every point of the ranges is in exactly one real leaf, and no other point is in any.
- A box's trial count is its own trials plus those of its children, and so is its count of results. Every average is finite.
- A real box is split when it has its required results, if it can be halved, and never before. That number is at least `min_results`.
- No side is halved more than 64 times in a search that `Search.new` started, even after a save and a read.
- No call removes a box or changes its region. A real box stays real, and keeps its position in `boxes()`.
- Every trial that's waiting or reported counts in exactly one box. `boxes()` lists each real box once, with all of its own trials and results, and `held()` counts exactly the rest.
- With `look_ahead`, no box that can be halved has more trials of its own than it requires results. Without it, nothing is held.

**Trials,** whether their boxes are real or planned (trials.stet)
- Every suggestion is in the ranges. It's the center of a leaf, or with `look_ahead`, of a box that isn't full. On the way down, it never takes the half with the lower optimistic estimate.
- `suggest` adds one trial, to the box that it chose. Ids count up by one from 1, and it only fails when they run out.
- A report is accepted exactly when its trial is waiting and its reward is finite. It adds one result to the trial's box, and that trial never waits again.
- A box's own average starts at its first reward. Each later reward leaves it between that reward and where it was. Nothing else changes a box's own results or their average.
- A cancel is accepted exactly when its trial is waiting. It takes one trial away from the trial's box.
- A reopen is accepted exactly when its trial is canceled, unless `look_ahead` is on and its box is full. It adds one trial to the box that the trial came from, and uses no id.
- A cancel can always be taken back straight away. Every trial is then as it was, and so are each box's own counts and average.
- A call about one trial leaves every other trial as it was. One that's refused changes nothing, and the reason that it gives is true.
- `waiting()` lists exactly the trials that can still be reported, once each and lowest id first. Each has the values that `suggest` gave it, even if it has been reopened.

**The best region** (best.stet)
- There's a best region exactly when there's a result that isn't held.
- It's the box that the four steps choose, with that box's center, average and number of results. Its values are in the ranges.
- With a `noise` of 0 and a `min_results` of 1, no real box's own results have a higher average than the best region's own.

**Saves** (saving.stet)
- A search that's saved and read goes on counting ids from where it was, and exactly the same ids are waiting.
- A save lists exactly the canceled ids, and no other trial can be reopened straight after a read.
- Whatever is changed in a new save, if its seal is left alone then it opens with the same ranges or not at all.
- A save is refused if it has one id as both canceled and waiting, or if it has something held and `look_ahead` is off.

## What's only tested
**The formulas.** A slip in one of these could leave every rule above true. They're compared with a plain model, in runs that have large batches, narrow sides, restarts, and late, canceled and reopened trials. Ties have their own examples.
- The proofs don't check a side's middle, its count of halvings, or which side is halved. Nor do they check a box's center, size, score, pessimistic estimate, required results or width of interval.
- They don't say how far a reward moves an average, or how a box's average combines those of the boxes inside it.
- They don't say that a suggestion stops at the *first* box that isn't full, or in what order one report splits boxes.
- In a full box with no results, every score borrows the same average, so the search and the proofs compare only what's added to it. With noise, rounding could make that differ from comparing the scores.

**The search**
- It finds the peak of several known problems, with rewards that are late and out of order, and after lost trials have been canceled. The advice on values that fail is tried with one setting and no noise.
- With no noise, no values that were tried have earned more than the best ones, if the same values always earn the same and nothing is held. The proof only speaks of boxes, and two very narrow ones can have the same center.
- `look_ahead` changes no suggestion, box or best region if each trial is reported or canceled before the next is suggested, and none is reopened after that.
- Canceling a trial and reopening it straight away changes no later suggestion, box or best region.
- A batch of 100,000 takes seconds at most. In the deep searches of test/, a batch or a read takes at most twice as long with the peak at 0 as at 0.3.

**Reading a save**
- A save is accepted, gives back the same boxes, results and trials, and goes on as the original would. That's tried with extreme numbers, at the last id, and with a million trials.
- Earlier versions' saves are read as the table above says, and keep their boxes and trials on either side of the limit of 64 halvings.
- Replacing a number throughout a save doesn't get other ranges past its seal, and JSON that's only laid out afresh still opens.
- A damaged save is refused in the cases that NOTES.md lists, and a change to its options or to a count never moves a trial to another region. Other damage can go unnoticed, such as a changed average, a trial that names another box, or entries that were dropped or reordered.
