// Why each stretch of a rim runs along the border, and has the right flag.
part of rim

spec fn Side.along(self, bounds: Bounds, point: Point) -> Int {
  match self {
    :top => point.x - bounds.left
    :right => point.y - bounds.top
    :bottom => bounds.right - point.x
    :left => bounds.bottom - point.y
  }
}

spec fn Side.inward(self, bounds: Bounds, point: Point) -> Int { @next().along(bounds, point) }

spec fn Side.next(self) -> Side {
  match self {
    :top => :right
    :right => :bottom
    :bottom => :left
    :left => :top
  }
}

spec fn Side.exact_length(self, bounds: Bounds) -> Int {
  if self is :top | :bottom { bounds.right - bounds.left } else { bounds.bottom - bounds.top }
}

spec fn Place.is_valid(self) -> Bool { 0 <= @remainder < @depth }

spec fn Place.ceiling(self) -> Int { @whole + Int(@remainder > 0) }

// Whether the place is on the border, and the point is one that it may round to.
spec fn Place.is_near(self, bounds: Bounds, point: Point) -> Bool {
  @is_valid()
    and @side.inward(bounds, point) == 0
    and 0 <= @whole <= @side.along(bounds, point) <= @ceiling() <= @side.exact_length(bounds)
}

spec fn Stop.is_on(self, bounds: Bounds) -> Bool { @place.is_near(bounds, @point) }

spec fn Place.is_crossing_of(self, bounds: Bounds, edge: Segment) -> Bool {
  (outside, inside) = (-@side.inward(bounds, edge.from), @side.inward(bounds, edge.to))
  @is_valid()
    and outside >= 0
    and inside > 0
    and @depth == outside + inside
    and 0 <= @whole < @side.exact_length(bounds)
    and @whole * @depth + @remainder
      == @side.along(bounds, edge.from) * inside + @side.along(bounds, edge.to) * outside
}

proof fn gate_is_at_its_place(bounds: Bounds, edge: Segment, place: Place, point: Point) {
  spec start = place.side.start(bounds)
  spec is_level = place.side is :top | :bottom
  spec exact = if is_level { edge.across_y(start.y) } else { edge.across_x(start.x) }

  require place.is_crossing_of(bounds, edge)

  claim if is_level {
    exact.is_within(bounds.left, bounds.right)
  } else {
    exact.is_within(bounds.top, bounds.bottom)
  }

  claim if exact.rounds_to(if is_level { point.x } else { point.y }) {
    place.whole <= place.side.along(bounds, point) <= place.ceiling()
  }

  Bounds { left, top, right, bottom } = bounds
  (near, far) = (place.whole, place.ceiling())
  match place.side {
    :top => rounds_between(exact, left, left + near, left + far, right, point.x)
    :right => rounds_between(exact, top, top + near, top + far, bottom, point.y)
    :bottom => rounds_between(exact, left, right - far, right - near, right, point.x)
    :left => rounds_between(exact, top, bottom - far, bottom - near, bottom, point.y)
  }
}

proof fn rounds_between(
  exact: geometry.Crossing,
  least: Int,
  low: Int,
  high: Int,
  most: Int,
  n: Int,
) {
  require exact.denominator > 0, exact.is_within(low, high), least <= low, high <= most
  claim exact.is_within(least, most)
  claim if exact.rounds_to(n) { low <= n <= high }
}

spec fn Place.precedes(self, other: Place) -> Bool {
  opaque

  (Int(@side), @whole, @remainder * other.depth, @drift * other.depth)
    < (Int(other.side), other.whole, other.remainder * @depth, other.drift * @depth)
}

// The order of places, with all those inside one unit counted as equal.
spec fn Place.is_at_most(self, other: Place) -> Bool {
  Int(@side) < Int(other.side)
    or (@side == other.side and @whole <= other.whole and @ceiling() <= other.ceiling())
}

// The stop's gate, or -1.
spec fn Stop.gate(self) -> Int {
  if @event is :gate(gate) { gate } else { -1 }
}

spec fn has_gate(stops: [Stop], gate: Int) -> Bool {
  any stop in stops { stop.gate() == gate }
}

spec fn Stop.is_gate_of(self, bounds: Bounds, passages: [Passage]) -> Bool {
  if not (0 <= @gate() < 2 * passages.size) { return false }
  passage = passages[@gate() / 2]
  @is_on(bounds)
    and @point
      == if @gate() % 2 == 0 {
        bounds.part_of(passage.inward).from
      } else {
        bounds.part_of(passage.outward).to
      }
}

spec fn Stop.is_corner_of(self, side: Side) -> Bool {
  @place.side == side and @place.whole == 0 and @place.remainder == 0
}

spec fn has_corner(stops: [Stop], side: Side) -> Bool {
  any stop in stops { stop.is_corner_of(side) }
}

spec fn has_corners(stops: [Stop]) -> Bool {
  has_corner(stops, :top)
    and has_corner(stops, :right)
    and has_corner(stops, :bottom)
    and has_corner(stops, :left)
}

spec fn Stop.change(self) -> Int { Int(@event is :part_starts) - Int(@event is :part_ends) }

// How many of the border parts have started and not ended.
spec fn open_count(stops: [Stop]) -> Int { stops.sum(stop => stop.change()) }

// What a stop adds to that count, for the unit of the border that starts at `place.whole`.
spec fn Stop.opens(self, place: Place) -> Int {
  is_behind = Int(@place.side) < Int(place.side)
    or (@place.side == place.side and @place.whole <= place.whole)
  if is_behind { @change() } else { 0 }
}

spec fn Place.is_covered_by(self, bounds: Bounds, part: Segment) -> Bool {
  (a, b) = (@side.along(bounds, part.from), @side.along(bounds, part.to))
  @side.inward(bounds, part.from) == 0
    and @side.inward(bounds, part.to) == 0
    and min(a, b) <= @whole < max(a, b)
}

spec fn counts_the_parts(stops: [Stop], bounds: Bounds, border_parts: [Segment]) -> Bool {
  every place: Place {
    stops.sum(stop => stop.opens(place))
      == border_parts.count(part => place.is_covered_by(bounds, part))
  }
}

proof fn gates_open_nothing(stops: [Stop], gates: [Stop], bounds: Bounds, border_parts: [Segment]) {
  require counts_the_parts(stops, bounds, border_parts), every stop in gates { stop.gate() >= 0 }
  claim counts_the_parts(stops + gates, bounds, border_parts)
}

proof fn sorting_keeps_the_count(
  stops: [Stop],
  sorted: [Stop],
  bounds: Bounds,
  border_parts: [Segment],
) {
  require counts_the_parts(stops, bounds, border_parts), is_permutation(sorted, stops)
  claim counts_the_parts(sorted, bounds, border_parts)
}

spec fn is_clockwise_order(stops: [Stop]) -> Bool {
  every j in 0..stops.size {
    every i in 0..j { stops[i].place.is_at_most(stops[j].place) }
  }
}

spec fn go_round(stops: [Stop], bounds: Bounds, border_parts: [Segment]) -> Bool {
  is_clockwise_order(stops)
    and has_corners(stops)
    and counts_the_parts(stops, bounds, border_parts)
    and marks_the_parts(stops, bounds, border_parts)
    and every stop in stops {
      stop.is_on(bounds) and (stop.change() == 0 or stop.place.remainder == 0)
    }
}

spec fn Stretch.is_after(self, stops: [Stop], at: Int) -> Bool {
  0 <= at < stops.size
    and @start == stops[at].point
    and @gate == (if stops[at].event is :gate(gate) { some(gate) } else { none })
    and @is_artificial == (open_count(stops[..at + 1]) == 0)
}

proof fn flags_are_true(rim: Rim, bounds: Bounds, border_parts: [Segment], stops: [Stop]) {
  require bounds.has_area(),
    go_round(stops, bounds, border_parts),
    every part in border_parts { bounds.has_on_border(part) }
  require rim.stretches.size == stops.size,
    every i, stretch in rim.stretches { stretch.is_after(stops, i) }
  claim rim.has_true_flags(bounds, border_parts)

  prove every at, stretch in rim.stretches {
    edge = Segment {
      from: stretch.start,
      to: rim.stretches[if at + 1 < stops.size { at + 1 } else { 0 }].start,
    }

    edge.from == edge.to
      or (is_true_border(bounds, border_parts, edge, stretch.is_artificial)
        and is_true_border(bounds, border_parts, edge.reversed(), stretch.is_artificial))
  } by {
    flag_is_true(bounds, border_parts, stops, at)
  }
}

// Since there's a stop at each corner, a stretch ends on the side where it starts. It passes no
// stop on the way.
proof fn stays_on_its_side(bounds: Bounds, stops: [Stop], at: Int) {
  require bounds.has_area(), is_clockwise_order(stops), has_corners(stops), 0 <= at < stops.size
  require every stop in stops { stop.is_on(bounds) }

  spec (here, end) = (stops[at], stops[if at + 1 < stops.size { at + 1 } else { 0 }].point)
  spec side = here.place.side

  claim side.inward(bounds, end) == 0
    and here.place.whole <= side.along(bounds, end) <= side.exact_length(bounds)
  claim every i in at + 1..stops.size {
    if stops[i].place.side == side {
      max(side.along(bounds, here.point), side.along(bounds, end)) <= stops[i].place.ceiling()
    }
  }
}

proof fn flag_is_true(bounds: Bounds, border_parts: [Segment], stops: [Stop], at: Int) {
  require bounds.has_area(), go_round(stops, bounds, border_parts), 0 <= at < stops.size

  spec edge = Segment {
    from: stops[at].point,
    to: stops[if at + 1 < stops.size { at + 1 } else { 0 }].point,
  }

  spec is_artificial = open_count(stops[..at + 1]) == 0

  claim edge.from == edge.to
    or (is_true_border(bounds, border_parts, edge, is_artificial)
      and is_true_border(bounds, border_parts, edge.reversed(), is_artificial))

  if edge.from != edge.to {
    place = stops[at].place
    stays_on_its_side(bounds, stops, at)

    counts_up_to(stops, at + 1, place)
    prove is_artificial == every part in border_parts { not place.is_covered_by(bounds, part) }
    prove every part in border_parts {
      part.overlaps(edge) == place.is_covered_by(bounds, part)
        and part.overlaps(edge.reversed()) == part.overlaps(edge)
        and if part.overlaps(edge) { part.spans(edge.from) and part.spans(edge.to) }
    } by {
      prove has_stops_for(stops, bounds, part, place.side)
      covers_all_or_nothing(bounds, place, edge, part)
    }
  }
}

proof fn counts_up_to(stops: [Stop], end: Int, place: Place) {
  require 0 <= end <= stops.size
  require every i, stop in stops {
    stop.opens(place) == if i < end { stop.change() } else { 0 }
  }

  claim stops.sum(stop => stop.opens(place)) == open_count(stops[..end])
}

spec fn Side.carries(self, bounds: Bounds, part: Segment) -> Bool {
  @inward(bounds, part.from) == 0 and @inward(bounds, part.to) == 0
}

spec fn has_stop_at(stops: [Stop], side: Side, whole: Int) -> Bool {
  any stop in stops {
    stop.place.side == side and stop.place.whole == whole and stop.place.remainder == 0
  }
}

spec fn has_stops_for(stops: [Stop], bounds: Bounds, part: Segment, side: Side) -> Bool {
  not side.carries(bounds, part)
    or (has_stop_at(stops, side, side.along(bounds, part.from))
      and has_stop_at(stops, side, side.along(bounds, part.to)))
}

spec fn marks_the_parts(stops: [Stop], bounds: Bounds, border_parts: [Segment]) -> Bool {
  every part in border_parts {
    every side: Side { has_stops_for(stops, bounds, part, side) }
  }
}

// A border part has no end inside a stretch, so it covers all of that or none.
proof fn covers_all_or_nothing(bounds: Bounds, place: Place, edge: Segment, part: Segment) {
  spec side = place.side
  spec (a, b) = (side.along(bounds, edge.from), side.along(bounds, edge.to))

  require side.carries(bounds, edge), edge.from != edge.to, place.whole <= min(a, b)
  require if side.carries(bounds, part) {
    not (place.whole < side.along(bounds, part.from) < max(a, b))
  }

  require if side.carries(bounds, part) {
    not (place.whole < side.along(bounds, part.to) < max(a, b))
  }

  claim part.overlaps(edge) == place.is_covered_by(bounds, part)
  claim part.overlaps(edge.reversed()) == part.overlaps(edge)
  claim if place.is_covered_by(bounds, part) { part.spans(edge.from) and part.spans(edge.to) }
}

spec fn distance_round(difference: Int, count: Int) -> Int {
  if difference < 0 { difference + count } else { difference }
}

// Whether an edge comes in across this side, or by the corner where it starts.
spec fn Side.lets_in(self, bounds: Bounds, edge: Segment) -> Bool {
  (outside, inside) = (-@inward(bounds, edge.from), @inward(bounds, edge.to))
  crossing = @along(bounds, edge.from) * inside + @along(bounds, edge.to) * outside
  outside >= 0 and inside > 0 and 0 <= crossing < @exact_length(bounds) * (outside + inside)
}

proof fn comes_in_by_a_side(bounds: Bounds, edge: Segment) {
  require is_way_in(bounds, edge)
  claim Side.top.lets_in(bounds, edge)
    or Side.right.lets_in(bounds, edge)
    or Side.bottom.lets_in(bounds, edge)
    or Side.left.lets_in(bounds, edge)

  Point { x, y } = edge.from
  side: Side = if y <= bounds.top and x > bounds.left {
    :top
  } else if x >= bounds.right {
    :right
  } else if y >= bounds.bottom {
    :bottom
  } else {
    :left
  }

  comes_in_here_or_next(bounds, edge, side)
}

proof fn comes_in_here_or_next(bounds: Bounds, edge: Segment, side: Side) {
  require bounds.is_crossed_by(edge),
    side.inward(bounds, edge.from) <= 0,
    side.along(bounds, edge.from) > 0
  claim side.lets_in(bounds, edge) or side.next().lets_in(bounds, edge)

  geometry.crossed_by_corners(bounds, edge)
  (x0, y0) = (side.along(bounds, edge.from), side.inward(bounds, edge.from))
  (x1, y1) = (side.along(bounds, edge.to), side.inward(bounds, edge.to))
  (width, height) = (side.exact_length(bounds), side.next().exact_length(bounds))
  comes_in_by_top_or_right(x0, y0, x1, y1, width, height)
}

// For an edge that goes downward, and a rectangle at the origin.
spec fn passes_through(x0: Int, y0: Int, x1: Int, y1: Int, width: Int, height: Int) -> Bool {
  (dx, dy) = (x1 - x0, y1 - y0)
  width > 0
    and height > 0
    and y1 > 0
    and min(x0, x1) < width
    and dx * ((if dx > 0 { 0 } else { height }) - y0) < dy * (width - x0)
    and dx * ((if dx > 0 { height } else { 0 }) - y0) > dy * -x0
}

proof fn comes_in_by_top_or_right(x0: Int, y0: Int, x1: Int, y1: Int, width: Int, height: Int) {
  spec (top, right) = (x0 * y1 - x1 * y0, y0 * (width - x1) + y1 * (x0 - width))

  require y0 <= 0, x0 > 0, passes_through(x0, y0, x1, y1, width, height)

  claim top >= 0
  claim top < width * (y1 - y0) or (x1 < width <= x0 and 0 <= right < height * (x0 - x1))
}

proof fn quotient_is_on_the_side(from: Point, to: Point, length: Int) {
  require from.y <= 0 < to.y

  spec whole = from.x + ((to.x - from.x) * -from.y).floor_div(to.y - from.y)

  claim min(from.x, to.x) <= whole <= max(from.x, to.x)
  claim if 0 <= from.x * to.y - to.x * from.y < length * (to.y - from.y) { 0 <= whole < length }
}
