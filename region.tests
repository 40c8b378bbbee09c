fn region_of(ends: [(F64, F64)], depth: Depth = :limited) -> Region {
  ranges = ends.map(((low, high)) => Range { low, high })
  if not ranges.all(range => range.is_valid()) { panic("a test's ranges should be valid") }
  Region.of_ranges(ranges, depth)
}

fn halves_of(region: Region) -> (Region, Region) {
  region.halves() else panic("the region should be wide enough to halve")
}

test "a range needs finite ends, in order" {
  expect Range { low: -1.0, high: 1.0 }.is_valid() and Range { low: 2.0, high: 2.0 }.is_valid()
  expect not Range { low: 1.0, high: 0.0 }.is_valid()
  bad = each(F64.nan(), F64.infinity(), -F64.infinity())
  expect not Range { low: bad, high: 0.0 }.is_valid()
  expect not Range { low: 0.0, high: bad }.is_valid()
}

test "the cut belongs to the upper half, and both ends of the range stay in" {
  (lower, upper) = halves_of(region_of([(0.0, 8.0)]))
  expect lower.contains([0.0]) and not lower.contains([4.0])
  expect upper.contains([4.0]) and upper.contains([8.0])
  expect not upper.contains([8.5]) and not upper.contains([F64.nan()])
  expect not upper.contains([5.0, 5.0])
}

test "settings take turns to be halved, whatever their units" {
  whole = region_of([(0.0, 1.0), (0.0, 1000.0)])
  (half, _) = halves_of(whole)
  (_, quarter) = halves_of(half)
  expect whole.center() == [0.5, 500.0] and whole.size() == 1.0
  expect half.center() == [0.25, 500.0] and half.size() == 1.0
  expect quarter.center() == [0.25, 750.0] and quarter.size() == 0.5
}

test "a setting with one value is passed over" {
  (lower, _) = halves_of(region_of([(3.0, 3.0), (0.0, 1.0)]))
  expect lower.center() == [3.0, 0.25] and lower.size() == 0.5
}

test "the widest range doesn't overflow" {
  most = F64.max_value()
  (_, upper) = halves_of(region_of([(-most, most)]))
  (_, top) = halves_of(upper)
  expect upper.center() == [most / 2.0]
  expect most / 2.0 < top.center()[0] < most
}

test "with no limit, halving stops only when no number is left between the ends" {
  (low, high) = each((0.0, 1.0), (1.0, 2.0), (-3.0, 0.0), (0.0, F64.max_value()))
  keeps_lower = each(true, false)
  var region = region_of([(low, high)], :unlimited)
  while region.halves() is some((lower, upper)) {
    region = if keeps_lower { lower } else { upper }
  }

  span = region.spans[0]
  expect span.low.nextafter(high) == span.high
  expect region.size() == 0.0 and region.center() == [span.low]
}

test "halving stops once each side has been halved 64 times, and the center stays in the middle" {
  var region = region_of([(0.0, 1.0), (3.0, 3.0), (0.0, 8.0)])
  while region.halves() is some((lower, _)) { region = lower }
  expect region.spans.map(span => span.halvings) == [64, 0, 64] and region.size() == 0.0
  expect region.center() == [F64.ldexp(1.0, -65), 3.0, F64.ldexp(8.0, -65)]
}
