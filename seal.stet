// Ties a save to its ranges, so that an edit to them is noticed.
//
// A seal spells out each end exactly, so it has none of a checksum's collisions. It has no digits,
// so replacing a number throughout a file leaves it as it was.

import ./region { Range }

// The low and high ends of each range, in order.
internal type Seal = List<(Text, Text)>

internal fn of_ranges(ranges: [Range]) -> Seal {
  ranges.map(range => (spelled(range.low), spelled(range.high)))
}

// A number's bits, four to a letter.
fn spelled(end: F64) -> Text {
  claim result.size == 16 and every at in 0..16 { result[at] == letter(bits_of(end), at) }

  var letters = ""
  for at in 0..16 { letters.push(letter(bits_of(end), at)) }
  letters
}

// Other programs drop the sign of a zero as they lay JSON out, and that moves no result.
fn bits_of(end: F64) -> u64 {
  if end == 0.0 { 0 } else { end.bits() }
}

fn letter(bits: u64, at: Int) -> u8 {
  proved require 0 <= at < 16

  'a' + u8((bits >> (60 - 4 * at)) & 15)
}

// No other ranges have the same seal.
internal proof fn fits_only_its_ranges(first: List<Range>, second: List<Range>) {
  require every range in first { range.is_valid() }
  require every range in second { range.is_valid() }
  claim if of_ranges(first) == of_ranges(second) { first == second }

  prove every at in 0..min(first.size, second.size) {
    if of_ranges(first)[at] == of_ranges(second)[at] { first[at] == second[at] }
  } by {
    no_two_are_spelled_alike(first[at].low, second[at].low)

    // The same goes for the high ends.
    no_two_are_spelled_alike(first[at].high, second[at].high)
  }
}

proof fn no_two_are_spelled_alike(first: F64, second: F64) {
  require first.is_finite() and second.is_finite()
  claim if spelled(first) == spelled(second) { first == second }

  letters_keep_every_bit(bits_of(first), bits_of(second))
}

proof fn letters_keep_every_bit(first: u64, second: u64) {
  claim if every at in 0..16 { letter(first, at) == letter(second, at) } { first == second }
}
