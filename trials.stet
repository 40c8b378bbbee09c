// The calls on trials. A trial waits from its suggestion until it's reported or canceled, and a
// canceled one waits again if it's reopened.

part of zoom

// Values to try, one for each range. Report their reward under this id.
pub data Suggestion { id: Int, values: List<F64> }

pub type TrialError =
  | unknown_trial(Int)
  | already_settled(Int)
  | reward_not_finite(Int)
  | not_canceled(Int)
  | box_full(Int)

TrialError is Shown {
  fn text(self) -> Text {
    match self {
      :unknown_trial(id) => "trial {id} was never suggested"
      :already_settled(id) => "trial {id} has already been reported or canceled"
      :reward_not_finite(id) => "the reward for trial {id} isn't finite"
      :not_canceled(id) => "trial {id} isn't canceled, and is still waiting"
      :box_full(id) => "other trials have filled the box that trial {id} came from"
    }
  }
}

// The search has given out its last id, and couldn't be saved after another.
pub data OutOfIds {}

OutOfIds is Shown {
  fn text(self) -> Text { "the search has no trial ids left" }
}

pub fn Search.is_waiting_for(self, id: Int) -> Bool { @waiting.has(id) }

// Every trial that can still be reported, as `suggest` gave it, lowest id first.
pub fn Search.waiting(self) -> List<Suggestion> {
  claim every id: Int {
    @is_waiting_for(id) == any trial in result { trial.id == id }
  }

  claim every i in 1..result.size { result[i - 1].id < result[i].id }
  claim every trial in result { waits_at(self, trial.id, trial.values) }

  // A box keeps its region, so its center is still what was suggested.
  var out =
    @waiting.map((id, at) => Suggestion { id, values: @trees.all.nodes[at].region.center() })
  out.sort_by_int(trial => trial.id)
  out
}

// Starts a trial at the center of the most promising box.
pub fn Search.suggest(edit self) -> Suggestion fails OutOfIds {
  claim fails == (old @suggested == last_id)
  claim if fails { identical(self, old self) }
  claim if succeeds { result.id == @suggested == old @suggested + 1 }
  claim if succeeds { is_in_ranges(result.values, @ranges) }
  claim if succeeds {
    not (old self).is_waiting_for(result.id) and @is_waiting_for(result.id)
  }

  claim if succeeds {
    @waiting.get(result.id) is some(at)
      and (old self).trees.all.nodes.get(at) is some(box)
      and if @options().look_ahead { not is_full(box) } else { box.is_leaf() }
      and box.region.contains(result.values)
      and is_most_promising((old self).trees.all, at, age_after(result.id))
  }

  claim if succeeds { waits_at(self, result.id, result.values) }
  claim if succeeds { has_the_same_other_trials(old self, self, result.id) }
  claim if succeeds { trials(self) == trials(old self) + 1 }
  claim if succeeds {
    every at, box in @trees.all.nodes {
      box.own.trials == own_tally(old self, at).trials + one_if(@waiting.get(result.id) == at)
    }
  }

  claim every at in 0..@trees.all.nodes.size { has_the_same_results(old self, self, at) }

  if @suggested == last_id { fail OutOfIds {} }
  id = @suggested + 1
  if @estimates.age != age_after(id) { @estimates = Estimates.new(@trees.all, age_after(id)) }

  at = @estimates.most_promising_box(@trees.all)
  values = @trees.all.nodes[at].region.center()
  proof tree.leaves_cover_the_root(@trees.all, values)
  proof tree.the_root_has_the_most_trials(@trees.all)

  @suggested = id
  @start_waiting(id, at)
  Suggestion { id, values }
}

// Gives a trial its reward. If that isn't finite, the trial goes on waiting.
pub fn Search.report(edit self, id: Int, reward: F64) fails TrialError {
  claim succeeds == ((old self).is_waiting_for(id) and reward.is_finite())
  claim if fails :unknown_trial(_) { not was_suggested(self, id) }
  claim if fails :already_settled(_) { was_suggested(self, id) and not @is_waiting_for(id) }
  claim if fails :reward_not_finite(_) { @is_waiting_for(id) }
  claim never fails :not_canceled(_)
  claim never fails :box_full(_)
  claim if succeeds { unreported_box(self, id) is none } else { identical(self, old self) }
  claim has_the_same_other_trials(old self, self, id)
  claim trials(self) == trials(old self) and @suggested == old @suggested
  claim every at, box in @trees.all.nodes { box.own.trials == own_tally(old self, at).trials }
  claim if succeeds and (old @waiting).get(id) is some(at) {
    own_tally(self, at).has_gained(reward, own_tally(old self, at))
  }

  claim every at in 0..@trees.all.nodes.size {
    (old @waiting).get(id) == at or has_the_same_results(old self, self, at)
  }

  at = @box_of_trial(id)
  if not reward.is_finite() { fail :reward_not_finite(id) }
  proof tree.the_root_has_the_most_trials(@trees.all)

  change_box(edit @trees, edit @estimates, at, @trees.all.nodes[at].own.with_result(reward))
  _ = @waiting.swap_remove(id)
}

// Gives up on a trial, which no longer counts unless it's reopened. Its values may well be
// suggested again, so if they were to blame, report about the worst that working values earn
// instead, and count the drop in `steepness`.
pub fn Search.cancel(edit self, id: Int) fails TrialError {
  claim succeeds == (old self).is_waiting_for(id)
  claim if fails :unknown_trial(_) { not was_suggested(self, id) }
  claim if fails :already_settled(_) { was_suggested(self, id) }
  claim never fails :reward_not_finite(_)
  claim never fails :not_canceled(_)
  claim never fails :box_full(_)
  claim if succeeds { not @is_waiting_for(id) } else { identical(self, old self) }
  claim if succeeds { @canceled.get(id) == (old @waiting).get(id) }
  claim has_the_same_other_trials(old self, self, id)
  claim if succeeds { trials(self) == trials(old self) - 1 }
  claim @suggested == old @suggested
  claim every at, box in @trees.all.nodes {
    box.own.trials == own_tally(old self, at).trials - one_if((old @waiting).get(id) == at)
  }

  claim every at in 0..@trees.all.nodes.size { has_the_same_results(old self, self, at) }

  at = @box_of_trial(id)
  change_box(edit @trees, edit @estimates, at, @trees.all.nodes[at].own.without_trial())
  _ = @waiting.swap_remove(id)
  @canceled[id] = at
}

// Takes back a cancel, so that the trial waits again in the box that it came from. With
// `look_ahead`, that's refused if other trials have filled the box since.
pub fn Search.reopen(edit self, id: Int) fails TrialError {
  claim succeeds == ((old @canceled).has(id) and not has_lost_its_place(old self, id))
  claim if fails :unknown_trial(_) { not was_suggested(self, id) }
  claim if fails :already_settled(_) {
    was_suggested(self, id) and unreported_box(self, id) is none
  }

  claim if fails :not_canceled(_) { @is_waiting_for(id) }
  claim if fails :box_full(_) { has_lost_its_place(self, id) }
  claim never fails :reward_not_finite(_)
  claim if succeeds {
    @waiting.get(id) == (old @canceled).get(id)
  } else {
    identical(self, old self)
  }

  claim every values: List<F64> {
    if succeeds and has_values(old self, id, values) { waits_at(self, id, values) }
  }

  claim has_the_same_other_trials(old self, self, id)
  claim if succeeds { trials(self) == trials(old self) + 1 }
  claim @suggested == old @suggested
  claim if succeeds {
    every at, box in @trees.all.nodes {
      box.own.trials == own_tally(old self, at).trials + one_if(@waiting.get(id) == at)
    }
  }

  claim every at in 0..@trees.all.nodes.size { has_the_same_results(old self, self, at) }

  if not 1 <= id <= @suggested { fail :unknown_trial(id) }
  if @waiting.has(id) { fail :not_canceled(id) }
  at = @canceled.get(id) else fail :already_settled(id)
  proof tree.the_root_has_the_most_trials(@trees.all)
  if not @trees.all.can_take(at, @trees.all.nodes[at].own.trials + 1) { fail :box_full(id) }

  _ = @canceled.swap_remove(id)
  @start_waiting(id, at)
}

// Makes a trial wait in a box, whether it's new, reopened or read from a save.
fn Search.start_waiting(edit self, id: Int, at: Size) {
  proved require was_suggested(self, id) and unreported_box(self, id) is none
  proved require trials(self) + @canceled.size < @suggested and at < @trees.all.nodes.size
  proved require @trees.all.can_take(at, @trees.all.nodes[at].own.trials + 1)

  proof tree.the_root_has_the_most_trials(@trees.all)
  change_box(edit @trees, edit @estimates, at, @trees.all.nodes[at].own.with_trial())
  @waiting[id] = at
}

// The one step by which a trial changes the search. It replaces a box's own tally, which may split
// it, and then mends the remembered estimates, since the next suggestion goes by those.
fn change_box(edit trees: Trees, edit estimates: Estimates, at: Size, own: Tally) {
  proved require estimates.are_current(trees.all) and at < trees.all.nodes.size
  proved require own.results >= trees.all.nodes[at].own.results
  proved require trees.all.nodes[0].total.trials - trees.all.nodes[at].own.trials + own.trials
    <= last_id
  proved require trees.all.can_take(at, own.trials)
  claim trees.all.has_set_own((old trees).all, at, own) and stay_real((old trees).real, trees.real)
  claim estimates.age == (old estimates).age and estimates.are_current(trees.all)

  trees.set_own(at, own)
  estimates.catch_up(trees.all, at, proof_only((old trees).all))
}

fn Search.box_of_trial(self, id: Int) -> Size fails TrialError {
  if not 1 <= id <= @suggested { fail :unknown_trial(id) }
  @waiting.get(id) else fail :already_settled(id)
}

spec fn was_suggested(search: Search, id: Int) -> Bool { 1 <= id <= search.suggested }

// This trial is waiting, and these values are the center of its box.
spec fn waits_at(search: Search, id: Int, values: List<F64>) -> Bool {
  search.waiting.get(id) is some(at)
    and identical(values, search.trees.all.nodes[at].region.center())
}

// The box that a trial came from, if it's waiting or canceled.
spec fn unreported_box(search: Search, id: Int) -> Size? {
  search.waiting.get(id) else search.canceled.get(id)
}

// This trial is waiting or canceled, and these values are the center of its box.
spec fn has_values(search: Search, id: Int, values: List<F64>) -> Bool {
  unreported_box(search, id) is some(at)
    and identical(values, search.trees.all.nodes[at].region.center())
}

// This trial is canceled, and `look_ahead` lets its box have no more.
spec fn has_lost_its_place(search: Search, id: Int) -> Bool {
  search.options().look_ahead
    and search.canceled.get(id) is some(at)
    and is_full(search.trees.all.nodes[at])
}

// A box that doesn't exist yet has no trials.
spec fn own_tally(search: Search, at: Int) -> Tally {
  search.trees.all.nodes.get(at)?.own else Tally.empty()
}

spec fn is_full(box: Node) -> Bool {
  box.region.can_be_halved() and box.own.trials >= box.required_results
}

// Apart from this one, the same trials are waiting or canceled, and each for the same box.
spec fn has_the_same_other_trials(before: Search, after: Search, id: Int) -> Bool {
  every other: Int {
    other == id
      or (after.waiting.get(other) == before.waiting.get(other)
        and after.canceled.get(other) == before.canceled.get(other))
  }
}

// A box has as many results of its own as it had, and exactly the same average of them.
spec fn has_the_same_results(before: Search, after: Search, at: Int) -> Bool {
  own_tally(after, at).results == own_tally(before, at).results
    and identical(own_tally(after, at).average, own_tally(before, at).average)
}

spec fn one_if(condition: Bool) -> Int {
  if condition { 1 } else { 0 }
}
