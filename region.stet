// The geometry of the search: boxes of settings, and how one is cut in two.

// The values that a setting may take, from low to high. Both ends are included.
pub data Range { low: F64, high: F64 }

pub fn Range.is_valid(self) -> Bool { @low.is_finite() and @high.is_finite() and @low <= @high }

// Every call takes time in proportion to the tree's depth, and near 0 there are enough numbers to
// halve a side over 1,000 times.
internal const most_halvings = 64

// Whether sides stop at `most_halvings`. They do, unless the search was deeper than that before
// there was a limit.
pub type Depth = limited | unlimited

// One side of a region. It has its low end, but has its high end only at the top of the setting's
// range, so that neighbors share no value.
pub type Span {
  pub readonly low: F64,
  pub readonly high: F64,
  pub readonly includes_high: Bool,
  // How many times the setting's range was halved to get this span.
  pub readonly halvings: Size,
}
  claim @low < @high or (@includes_high and @low == @high)

pub fn Span.contains(self, value: F64) -> Bool {
  @low <= value and (value < @high or (@includes_high and value == @high))
}

// Returns none if there's no number between the ends.
fn Span.halfway(self) -> F64? {
  claim if result is some(middle) { @low < middle < @high }

  // The ends are halved first, since their sum could overflow.
  middle = @low / 2.0 + @high / 2.0
  if @low < middle < @high { middle } else { none }
}

fn Span.can_be_halved(self, depth: Depth) -> Bool {
  (@halvings < most_halvings or depth is :unlimited) and @halfway() is not none
}

fn Span.center(self) -> F64 {
  claim @contains(result)

  @halfway() else @low
}

// A box of settings, with one span for each.
pub type Region { pub readonly spans: List<Span>, pub readonly depth: Depth }
  claim @depth is :unlimited or every span in @spans { span.halvings <= most_halvings }

// Whether a point has one value for each range, and each value is in its range.
pub spec fn is_in_ranges(point: [F64], ranges: [Range]) -> Bool {
  point.size == ranges.size and every i, range in ranges { range.low <= point[i] <= range.high }
}

internal fn Region.of_ranges(ranges: [Range], depth: Depth = :limited) -> Region {
  proved require every range in ranges { range.is_valid() }
  claim every point: List<F64> { result.contains(point) == is_in_ranges(point, ranges) }

  var spans = List<Span>()
  for range in ranges {
    spans.push(Span { low: range.low, high: range.high, includes_high: true, halvings: 0 })
  }

  Region { spans, depth }
}

pub fn Region.contains(self, point: [F64]) -> Bool {
  point.size == @spans.size and every i, span in @spans { span.contains(point[i]) }
}

pub fn Region.center(self) -> List<F64> {
  claim @contains(result)

  @spans.map(span => span.center())
}

// Returns the setting that has been halved least, among those that still can be. The first one
// wins a tie.
fn Region.widest_setting(self) -> Size? {
  claim if result is some(at) { at < @spans.size and @spans[at].can_be_halved(@depth) }
  claim (result is not none) == @can_be_halved()

  var widest: Size? = none
  for at, span in @spans {
    if not span.can_be_halved(@depth) { continue }
    if widest is some(other) and @spans[other].halvings <= span.halvings { continue }
    widest = at
  }

  widest
}

// The widest side, as a share of its setting's range. It's 0 if no side can be halved.
pub fn Region.size(self) -> F64 {
  widest = @widest_setting() else return 0.0
  F64.ldexp(1.0, -@spans[widest].halvings)
}

// Cuts the widest side in two, and returns the lower half and then the upper one.
internal fn Region.halves(self) -> (Region, Region)? {
  // A list of boxes can't be longer than this, and it leaves room to count one more halving.
  proved require @is_halved_at_most(1 << 48)
  claim (result is not none) == @can_be_halved()
  claim if result is some((lower, upper)) { @is_cut_into(lower, upper) }

  at = try @widest_setting()
  span = @spans[at]
  middle = try span.halfway()
  halvings = span.halvings + 1
  var lower = copy self, upper = copy self
  lower.spans[at] = Span { low: span.low, high: middle, includes_high: false, halvings }
  upper.spans[at] = Span { ..span, low: middle, halvings }
  (lower, upper)
}

// Whether some side has a number halfway between its ends, and hasn't reached the limit.
pub fn Region.can_be_halved(self) -> Bool { @spans.any(span => span.can_be_halved(@depth)) }

internal spec fn Region.has_halves(self, lower: Region, upper: Region) -> Bool {
  opaque

  @is_halved_at_most(1 << 48)
    and @halves() is some((first, second))
    and identical(first, lower)
    and identical(second, upper)
}

internal fn Region.is_halved_at_most(self, times: Int) -> Bool {
  @spans.all(span => span.halvings <= times)
}

// Whether two parts make up this region, with no gap, no overlap and nothing outside it.
pub spec fn Region.is_cut_into(self, lower: Region, upper: Region) -> Bool {
  every point: List<F64> {
    @contains(point) == (lower.contains(point) or upper.contains(point))
      and not (lower.contains(point) and upper.contains(point))
  }
}
