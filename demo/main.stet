// Tunes a recipe from the scores of tasters who seldom agree. They taste eight cakes at a time, and
// now and then a cake is dropped on the way.

import random
import zoom { Options, Range, Search }

// What the search has to find out. The best cake is baked at 172 degrees with 23% sugar, and
// scores 9.
fn true_score(degrees: F64, sugar: F64) -> F64 {
  9.0 - ((degrees - 172.0) / 35.0).powi(2) - ((sugar - 0.23) / 0.18).powi(2)
}

fn run_tasting(edit search: Search, edit rng: random.Rng) {
  cakes = List.filled_by(8, _ => search.suggest())
  for cake in cakes {
    if rng.chance(0.02) {
      search.cancel(cake.id)
    } else {
      search.report(cake.id, true_score(cake.values[0], cake.values[1]) + 0.5 * rng.normal())
    }
  }
}

fn print_best(search: Search, cakes: Int) {
  best = search.best() else return
  degrees = best.region.spans[0]
  sugar = best.region.spans[1]
  Console.print(
    "after {cakes} cakes: {degrees.low.to_fixed(0)} to {degrees.high.to_fixed(0)} degrees, "
      + "{sugar.low.to_fixed(2)} to {sugar.high.to_fixed(2)} sugar, "
      + "scoring {best.average.to_fixed(1)} in {best.results.with_noun("tasting", "tastings")}"
  )
}

fn main() {
  degrees = Range { low: 140.0, high: 240.0 }
  sugar = Range { low: 0.1, high: 0.5 }
  var search = Search.new([degrees, sugar], Options { noise: 0.5, steepness: 6.0 })
  var rng = random.new(1)
  for round in 1..=1000 {
    run_tasting(edit search, edit rng)
    if round is 2 | 10 | 100 | 1000 { print_best(search, round * 8) }
  }
}
