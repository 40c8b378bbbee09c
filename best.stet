// Choosing the best region, by the four steps that README.md gives.

part of zoom

// The best region so far. `values` is its center, and is what to use if the search stops now.
// `average` is of the `results` from anywhere in the region.
pub data Best { region: Region, values: List<F64>, average: F64, results: Int }

// Returns the region that the results support best. It's the whole of the ranges until a box has
// `min_results` results of its own. Held results don't count, so it's none until there's a result
// that isn't held.
pub fn Search.best(self) -> Best? {
  claim (result is none) == @boxes().all(box => box.total.results == 0)
  claim if result is some(best) {
    best.region.contains(best.values) and is_in_ranges(best.values, @ranges)
  }

  // It never rests on fewer results than the user trusts, if any box has that many.
  spec fewest = @options().min_results
  claim if result is some(best) {
    if any box in @boxes() { box.own.results >= fewest } {
      any at, box in @boxes() {
        describes(best, box)
          and box.own.results >= fewest
          and not is_passed_over(self, box)
          and is_unbeaten(self, at, @boxes())
      }
    } else {
      describes(best, @boxes()[0])
    }
  }

  // With no noise, nothing that was tried has earned more than the values that it names.
  claim if result is some(best) and @options().noise == 0.0 and fewest == 1 {
    any box in @boxes() { describes(best, box) and has_earned_the_most(box, @boxes()) }
  }

  box = @boxes()[@leading_box() else 0]
  average = try box.total.average
  values = box.region.center()
  proof tree.leaves_cover_the_root(@trees.real_tree(), values)
  proof with_no_noise_only_the_highest_remain(self, box)

  Best { region: box.region, values, average, results: box.total.results }
}

// Of the boxes that qualify and aren't passed over, returns the one with the highest pessimistic
// estimate. The older one wins a tie.
fn Search.leading_box(self) -> Size? {
  claim if result is some(at) {
    at < @boxes().size and remains(self, @boxes()[at]) and is_unbeaten(self, at, @boxes())
  } else {
    every box in @boxes() { box.own.results < @options().min_results }
  }

  age = age_after(@suggested)
  highest_bottom = try @highest_bottom()
  var leader: (Size, F64)? = none
  for at, node in @boxes() {
    invariant if leader is some((best_at, highest)) {
      best_at < at
        and remains(self, @boxes()[best_at])
        and identical(pessimistic_estimate(@boxes()[best_at], @options(), age), some(highest))
        and is_unbeaten(self, best_at, @boxes()[..at])
    } else {
      every box in @boxes()[..at] { not remains(self, box) }
    }

    interval = @own_interval(node) else continue

    // One comparison stands for those with every other box.
    prove is_passed_over(self, node) == (interval.top < highest_bottom)
    if interval.top < highest_bottom { continue }

    estimate = pessimistic_estimate(node, @options(), age) else continue
    if leader is none or (leader is some((_, highest)) and estimate > highest) {
      leader = (at, estimate)
    }
  }

  leader?.0
}

// Returns the highest bottom of any box's interval, or none if no box qualifies.
fn Search.highest_bottom(self) -> F64? {
  claim is_highest_bottom(self, result, @boxes())

  var highest: F64? = none
  for node in @boxes() {
    interval = @own_interval(node) else continue
    highest = max(highest else interval.bottom, interval.bottom)
  }

  highest
}

data Interval { bottom: F64, top: F64 }

// Where a box's own results put the true reward at its center. Returns none if it has too few of
// them to qualify as the best.
fn Search.own_interval(self, node: Node) -> Interval? {
  claim (result is none) == (node.own.results < @options().min_results)
  claim if result is some(interval) {
    node.own.average is some(average)
      and interval.bottom <= average <= interval.top
      and (@options().noise > 0.0 or interval.bottom == interval.top)
  }

  if node.own.results < @options().min_results { return none }
  average = try node.own.average
  allowance = @options().uncertainty_allowance(node.own.results, age_after(@suggested))
  Interval { bottom: average - allowance, top: average + allowance }
}

// A box's average less both allowances. So a box loses by being large, or by having few results.
fn pessimistic_estimate(node: Node, options: Options, age: Int) -> F64? {
  average = try node.total.average
  average
    - options.size_allowance(node.region.size())
    - options.uncertainty_allowance(node.total.results, age)
}

spec fn describes(best: Best, box: Node) -> Bool {
  identical(best.region, box.region)
    and identical(best.values, box.region.center())
    and identical(some(best.average), box.total.average)
    and best.results == box.total.results
}

// The top of this box's interval is below the bottom of another's.
spec fn is_passed_over(search: Search, box: Node) -> Bool {
  search.own_interval(box) is some(mine) and any other in search.boxes() {
    search.own_interval(other) is some(theirs) and mine.top < theirs.bottom
  }
}

spec fn is_highest_bottom(search: Search, highest: F64?, boxes: [Node]) -> Bool {
  bottom = highest else return every box in boxes { search.own_interval(box) is none }
  (any box in boxes {
    search.own_interval(box) is some(interval) and interval.bottom == bottom
  })
    and every box in boxes {
      if search.own_interval(box) is some(interval) { interval.bottom <= bottom }
    }
}

// The box qualifies, and isn't passed over.
spec fn remains(search: Search, box: Node) -> Bool {
  box.own.results >= search.options().min_results and not is_passed_over(search, box)
}

// No box that remains has a higher pessimistic estimate than this one, or is older and ties with
// it.
spec fn is_unbeaten(search: Search, at: Int, boxes: [Node]) -> Bool {
  age = age_after(search.suggested)
  box = boxes.get(at) else return false
  estimate = pessimistic_estimate(box, search.options(), age) else return false
  every other_at, other in boxes {
    if remains(search, other)
        and pessimistic_estimate(other, search.options(), age) is some(rival) {
      not (rival > estimate or (rival == estimate and other_at < at))
    }
  }
}

spec fn has_earned_the_most(box: Node, others: [Node]) -> Bool {
  box.own.average is some(earned) and every other in others {
    if other.own.average is some(average) { average <= earned }
  }
}

// Each interval is then a single number, so any higher average passes a box over.
proof fn with_no_noise_only_the_highest_remain(search: Search, box: Node) {
  claim if search.options().noise == 0.0 and search.options().min_results == 1 {
    if remains(search, box) { has_earned_the_most(box, search.boxes()) }
  }
}
