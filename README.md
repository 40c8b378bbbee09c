# zoom
Finds good values for continuous settings, such as a threshold or a mixing ratio, that can only be judged by noisy live results. You give a range for each setting, and report a reward for each suggestion. It grows a tree of ever smaller boxes, and spends trials where the optimistic estimate is highest.

Add it with `stet add DIR tuning/zoom`, where DIR is this folder.

```stet
import random
import tuning/zoom { Options, Range, Search }

fn main() {
  threshold = Range { low: 0.0, high: 1.0 }
  var search = Search.new([threshold], Options { noise: 0.1, steepness: 1.0 })
  var rng = random.new(1)

  for _ in 0..2000 {
    trial = search.suggest()
    // Your live trial goes here. Higher is better, and this one peaks at 0.3.
    reward = 1.0 - (trial.values[0] - 0.3).abs() + 0.1 * rng.normal()
    search.report(trial.id, reward)
  }

  if search.best() is some(best) { Console.print("use {best.values[0].to_fixed(2)}") }
}
```

demo/main.stet tunes two settings, with eight trials out at a time.

| Call | What it does |
|-|-|
| `Search.new(ranges, options)` | Starts a search. A range includes both of its ends. |
| `suggest()` | Starts a trial, and returns its id and a value for each range. It fails with `OutOfIds` after 2^56 suggestions. |
| `report(id, reward)` | Gives a trial its reward. Any number may be out, and they may come back in any order. |
| `cancel(id)` | Drops a trial whose reward will never come. If its values were to blame, report a poor reward instead. |
| `best()` | Returns the best region so far, with its center, average and number of results, or none before the first result. |
| `boxes()` | Lists every box, with its region, children, counts and required results. |
| `json.encode(search)`, `json.decode<Search>(text)` | Saves and restores a search, with its waiting trials. `bytes` works too. |

## Options
| Option | What to give |
|-|-|
| `noise` | The standard deviation of the reward at one fixed choice of settings. For rewards between 0 and 1, 0.5 is always enough. |
| `steepness` | How much the true reward would change from one corner of the ranges to the opposite one, if it kept its steepest slope all the way. |
| `min_results` | The fewest results that any box needs before it's split. It's 1 unless you say. |

If you're unsure, guess high. Too much `noise` or `steepness` costs extra trials, but too little can settle on the wrong peak. To minimize, negate the reward. For a setting that spans orders of magnitude, search its logarithm.

## How it searches
This is a form of hierarchical optimistic optimization (Bubeck, Munos, Stoltz and Szepesvári, "X-Armed Bandits", 2011). A box's average and counts include the boxes inside it.

- **Its score** is its average, plus `steepness × size`, plus `noise × sqrt(2 ln t / trials)`. The size is its widest side, as a share of that setting's range, and t is the next power of two above the number of suggestions.
- **Its optimistic estimate** is that score, or the higher of its children's estimates if that's less. A suggestion follows the higher estimate down to a leaf, and is that leaf's center.
- **It's halved** across its widest side once it has `(2 × noise / (steepness × size))²` results of its own, and at least `min_results`.
- **The best region** has the highest average after both allowances are taken off. It needn't hold the exact peak, and its average tends to flatter it, since it was picked for being high.

It suits a handful of settings whose rewards don't drift over time. A million trials took about a second with two settings. With ten they took five seconds, made two million boxes, and had only narrowed each setting to an eighth of its range.

## What's proved
These hold for every search, including one that was read from a file. laws.stet states the first three.
- Every point of the ranges is in exactly one leaf, and no other point is in any.
- A box's trial count is its own trials plus those of its children, and so is its count of results.
- No box is split before its required number of results has arrived, and that number is at least `min_results`.
- Every suggestion is in the ranges and in a leaf. The best region's values are in the ranges too.
- A report is accepted exactly when its trial is waiting and its reward is finite. It adds one result to the box that the trial came from, and that trial can't be reported again. A report or a cancel that's refused changes nothing.

## What's only tested
- The averages, the formula for the required results, that a box is split as soon as it has them, the choice of leaf and the choice of the best region. These are compared with a plain model.
- That it finds the peak of several known problems, with rewards that are late and out of order.
- That a restored search goes on exactly as the original would.
- That extreme ranges, options and rewards don't make it panic. Some indexes and counts are checked at run time, and the proofs are about calls that return.
