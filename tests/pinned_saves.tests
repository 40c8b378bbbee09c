// Saves as each version of this package wrote them, which are the files in samples/. Never write
// one again from newer code. The tree is grown again as it's read, so they also catch a change to
// the rule for splitting.

import bytes
import json
import zoom { Held, Range, Search, Suggestion }
import ./helpers {
  Format, exact, expect_the_third_is_reopened, older_json, read_back, waiting_values,
  with_two_canceled,
}

fn read_pinned(text: Str, encoded: [u8]) -> Search {
  if each(true, false) { return json.decode<Search>(text) }
  bytes.try_decode<Search>(encoded) else panic("the bytes should be read")
}

// The root and its upper half have been split, and trial 2 is still out in the lower half.
pub const plain_json: Str = embed "samples/plain.json"

test "the saved form stays as it is" {
  var search = Search.new([Range { low: 0.0, high: 8.0 }], exact)
  search.report(search.suggest().id, 0.25)
  _ = search.suggest()
  search.report(search.suggest().id, 0.5)
  expect older_json(search) == plain_json
}

test "a trial that was out can be reported after a restart" {
  var search = json.decode<Search>(plain_json)
  expect search.report(3, 1.0) fails :already_settled(3)
  search.report(2, 4.0)
  expect search.best() is some(best) and best.values == [2.0]
  expect search.suggest().id == 4
}

const first_version_json: Str = embed "samples/first_version.json"
const first_version_bytes: [u8] = embed "samples/first_version.bytes"

test "a search that the first version saved is read as it was" {
  var search = read_pinned(first_version_json, first_version_bytes)
  expect search.boxes().map(box => (box.region.center(), box.own.trials, box.own.average)) == [
    ([4.0, 3.0, 0.0], 3, some(0.75)),
    ([2.0, 3.0, 0.0], 2, some(-0.375)),
    ([6.0, 3.0, 0.0], 3, some(1.5)),
    ([6.0, 3.0, -0.5], 0, none),
    ([6.0, 3.0, 0.5], 0, none),
    ([2.0, 3.0, -0.5], 0, none),
    ([2.0, 3.0, 0.5], 0, none),
  ]

  // It's written as it was but for the new fields, so the first version can still read the JSON.
  expect not search.options().look_ahead
  expect older_json(search).replace(`,"look_ahead":false`, "") == first_version_json
  expect search.is_waiting_for(2) and search.is_waiting_for(9)
  expect search.waiting() == [
    Suggestion { id: 2, values: [4.0, 3.0, 0.0] },
    Suggestion { id: 9, values: [6.0, 3.0, 0.0] },
  ]
  expect search.suggest() == Suggestion { id: 10, values: [6.0, 3.0, -0.5] }
}

// The root has been split, and its halves are full. Boxes 3 to 10 are planned, and two of them hold
// a trial.
pub const held_json: Str = embed "samples/held.json"
const held_bytes: [u8] = embed "samples/held.bytes"

test "a search that was saved with something held is read as it was" {
  var search = read_pinned(held_json, held_bytes)

  // Bytes name every field, so they now have an empty list of canceled trials too.
  expect older_json(search) == held_json
  expect older_json(read_back(search, :as_bytes)) == held_json
  expect search.boxes().size == 3 and search.held() == Held { trials: 2, results: 1 }
  expect waiting_values(search) == [(2, 2.0), (3, 6.0), (5, 5.0)]

  search.report(2, 0.0)
  expect search.best() is some(best) and best.values == [1.0] and best.average == 0.5
}

// Trial 1 was canceled, and the version before `reopen` saved this.
const before_reopen_json: Str = embed "samples/before_reopen.json"
const before_reopen_bytes: [u8] = embed "samples/before_reopen.bytes"

test "a trial that was canceled in a save from before reopen is settled" {
  var search = read_pinned(before_reopen_json, before_reopen_bytes)
  expect search.reopen(1) fails :already_settled(1)
  expect search.suggest().id == 2
  search.cancel(2)
  search.reopen(2)
  expect waiting_values(search) == [(2, 0.5)]
}

// This is `with_two_canceled`, from before there were seals.
pub const canceled_json: Str = embed "samples/canceled.json"
const canceled_bytes: [u8] = embed "samples/canceled.bytes"

test "a search that was saved with canceled trials is read as it was" {
  expect older_json(with_two_canceled()) == canceled_json
  expect_the_third_is_reopened(read_pinned(canceled_json, canceled_bytes))
}

// The version before the limit on halvings saved this, after 300 trials with a reward of -x and one
// more suggestion.
const deep_json: Str = embed "samples/deep.json"
const deep_bytes: [u8] = embed "samples/deep.bytes"

test "a search that was already deeper opens as it was, and goes on deeper" {
  var search = read_pinned(deep_json, deep_bytes)
  for _ in 0..each(0, 1, 2) { search = read_back(search, each(Format.all)) }
  expect search.boxes().size == 601 and search.best()?.values == [F64.ldexp(1.0, -151)]
  expect search.waiting() == [Suggestion { id: 301, values: [F64.ldexp(3.0, -151)] }]

  search.report(301, -F64.ldexp(3.0, -151))
  expect search.boxes().size == 603
  expect search.suggest() == Suggestion { id: 302, values: [F64.ldexp(1.0, -152)] }
}

// This is `with_two_canceled`, as it's saved today.
const sealed_json: Str = embed "samples/sealed.json"
const sealed_bytes: [u8] = embed "samples/sealed.bytes"

test "a search that was saved with a seal is read as it was" {
  expect json.encode(with_two_canceled()) == sealed_json
  expect bytes.encode(with_two_canceled()) == sealed_bytes
  expect_the_third_is_reopened(read_pinned(sealed_json, sealed_bytes))
}
