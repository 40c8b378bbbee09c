// The rules of the tree, stated of any search and in terms of what its users can read.

part of zoom

pub proof fn leaves_cover_the_ranges(search: Search, point: List<F64>) {
  claim is_in_ranges(point, search.ranges)
    == any box in search.boxes() { box.is_leaf() and box.region.contains(point) }

  tree.leaves_cover_the_root(search.trees.real_tree(), point)
}

pub proof fn leaves_never_overlap(search: Search, first: Size, second: Size, point: List<F64>) {
  spec boxes = search.boxes()

  require first < second < boxes.size and boxes[first].is_leaf() and boxes[second].is_leaf()

  claim not (boxes[first].region.contains(point) and boxes[second].region.contains(point))

  tree.leaves_cover_the_root(search.trees.real_tree(), point)
}

pub proof fn trial_counts_add_up(search: Search) {
  spec boxes = search.boxes()
  claim every box in boxes {
    box.total.trials
      == box.own.trials + match box.children {
        some((lower, upper)) => boxes[lower].total.trials + boxes[upper].total.trials
        none => 0
      }
  }
}

pub proof fn result_counts_add_up(search: Search) {
  spec boxes = search.boxes()
  claim every box in boxes {
    box.total.results
      == box.own.results + match box.children {
        some((lower, upper)) => boxes[lower].total.results + boxes[upper].total.results
        none => 0
      }
  }
}

pub proof fn no_box_is_split_early(search: Search) {
  claim every box in search.boxes() {
    box.is_leaf() or box.own.results >= box.required_results >= search.options().min_results
  }
}

pub proof fn no_box_is_split_late(search: Search) {
  claim every box in search.boxes() {
    if box.own.results >= box.required_results and box.region.can_be_halved() {
      box.children is not none
    }
  }
}

// The first claim takes in the planned boxes.
pub proof fn no_side_is_halved_past_the_limit(search: Search) {
  require search.depth() is :limited

  claim every box in search.trees.all.nodes {
    every span in box.region.spans { span.halvings <= 64 }
  }

  claim every box in search.boxes() {
    every span in box.region.spans { span.halvings <= 64 }
  }
}

// So a trial that isn't held counts in exactly one of the boxes, whose center is the one it tried.
pub proof fn each_real_box_is_listed_once(search: Search) {
  spec boxes = search.boxes()
  claim every at, node in search.trees.all.nodes {
    if position_of(search, at) is some(position) {
      boxes.get(position) is some(box)
        and identical(box.region, node.region)
        and identical(box.own, node.own)
        and box.required_results == node.required_results
    }
  }

  claim every position in 0..boxes.size {
    any at in 0..search.trees.all.nodes.size { position_of(search, at) == position }
  }

  claim every first in 0..search.trees.all.nodes.size {
    every second in 0..first {
      position_of(search, first) is none
        or position_of(search, first) != position_of(search, second)
    }
  }
}

// The first claim takes in the planned boxes.
pub proof fn looking_ahead_overfills_no_box(search: Search) {
  require search.options().look_ahead

  claim every box in search.trees.all.nodes {
    if box.region.can_be_halved() { box.own.trials <= box.required_results }
  }

  claim every box in search.boxes() {
    if box.region.can_be_halved() { box.own.trials <= box.required_results }
  }
}

// A cancel can always be taken back straight away, and every trial is then where it was.
fn reopen_undoes_cancel(edit search: Search, id: Int) fails TrialError {
  proved require search.is_waiting_for(id)
  claim succeeds and search.suggested == (old search).suggested
  claim every other: Int {
    search.waiting.get(other) == (old search).waiting.get(other)
      and search.canceled.get(other) == (old search).canceled.get(other)
  }

  claim every at, box in search.trees.all.nodes {
    box.own.trials == own_tally(old search, at).trials
      and has_the_same_results(old search, search, at)
  }

  search.cancel(id)
  search.reopen(id)
}
