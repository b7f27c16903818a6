// Why the tests and cuts in geometry.stet mean what exact.stet says.
part of geometry

pub proof fn entry_is_first(bounds: Bounds, segment: Segment, along: Along) {
  require bounds.holds(segment, along)
  claim bounds.meets(segment) and bounds.entry(segment).is_at_most(along)

  Segment { from, to } = segment
  entry = bounds.entry(segment)
  arrival_is_first(from.x, to.x, bounds.left, bounds.right, along)
  arrival_is_first(from.y, to.y, bounds.top, bounds.bottom, along)
  stays_within(
    from.x,
    to.x,
    bounds.left,
    bounds.right,
    arrival(from.x, to.x, bounds.left, bounds.right),
    entry,
    along,
  )
  stays_within(
    from.y,
    to.y,
    bounds.top,
    bounds.bottom,
    arrival(from.y, to.y, bounds.top, bounds.bottom),
    entry,
    along,
  )
}

proof fn arrival_is_first(start: Int, end: Int, low: Int, high: Int, along: Along) {
  require along.is_within(start, end, low, high)
  claim low <= high and low <= max(start, end) and min(start, end) <= high
  claim arrival(start, end, low, high).is_at_most(along)
  claim arrival(start, end, low, high).is_within(start, end, low, high)
}

proof fn stays_within(start: Int, end: Int, low: Int, high: Int, a: Along, b: Along, c: Along) {
  require a.is_within(start, end, low, high), c.is_within(start, end, low, high)
  require b.is_valid(), a.is_at_most(b), b.is_at_most(c)
  claim b.is_within(start, end, low, high)

  keeps_sign(start - low, end - low, a, b, c)
  keeps_sign(high - start, high - end, a, b, c)
}

proof fn keeps_sign(start: Int, end: Int, a: Along, b: Along, c: Along) {
  require a.is_valid(), b.is_valid(), c.is_valid(), a.is_at_most(b), b.is_at_most(c)
  claim if a.mix(start, end) >= 0 and c.mix(start, end) >= 0 { b.mix(start, end) >= 0 }
  claim if a.mix(start, end) > 0 and c.mix(start, end) > 0 { b.mix(start, end) > 0 }

  if start <= end { rises(start, end, a, b) } else { rises(end, start, c.reversed(), b.reversed()) }
}

proof fn rises(start: Int, end: Int, a: Along, b: Along) {
  require start <= end, a.is_valid(), b.is_valid(), a.is_at_most(b)
  claim if a.mix(start, end) >= 0 { b.mix(start, end) >= 0 }
  claim if a.mix(start, end) > 0 { b.mix(start, end) > 0 }

  prove a.mix(start, end) * b.whole <= b.mix(start, end) * a.whole
}

pub spec fn Segment.turn(self, x: Int, y: Int) -> Int {
  (@to.x - @from.x) * (y - @from.y) - (@to.y - @from.y) * (x - @from.x)
}

pub spec fn Bounds.least_turn(self, s: Segment) -> Int {
  s.turn(
    if s.from.y < s.to.y { @right } else { @left },
    if s.from.x < s.to.x { @top } else { @bottom },
  )
}

pub spec fn Bounds.most_turn(self, s: Segment) -> Int {
  s.turn(
    if s.from.y < s.to.y { @left } else { @right },
    if s.from.x < s.to.x { @bottom } else { @top },
  )
}

spec fn Bounds.straddles(self, s: Segment) -> Bool {
  max(s.from.x, s.to.x) >= @left
    and min(s.from.x, s.to.x) <= @right
    and max(s.from.y, s.to.y) >= @top
    and min(s.from.y, s.to.y) <= @bottom
    and @least_turn(s) <= 0 <= @most_turn(s)
}

proof fn straddles_if_held(bounds: Bounds, segment: Segment, along: Along) {
  require bounds.holds(segment, along)
  claim bounds.straddles(segment)

  turns_both_ways(bounds, segment, along)
}

proof fn turns_both_ways(bounds: Bounds, segment: Segment, along: Along) {
  spec (least, most) = (bounds.least_turn(segment), bounds.most_turn(segment))

  require bounds.holds(segment, along)

  claim least <= 0 <= most
  claim if bounds.holds_off_border(segment, along) and segment.from != segment.to {
    least < 0 < most
  }

  Segment { from, to } = segment
  (x, y, whole) = (along.mix(from.x, to.x), along.mix(from.y, to.y), along.whole)
  (left, right) = (x - bounds.left * whole, bounds.right * whole - x)
  (top, bottom) = (y - bounds.top * whole, bounds.bottom * whole - y)
  (dx, dy) = (to.x - from.x, to.y - from.y)
  match (dx > 0, dy > 0) {
    (true, true) => {
      sum_has_sign(-least, whole, dx, top, dy, right)
      sum_has_sign(most, whole, dx, bottom, dy, left)
    }
    (true, false) => {
      sum_has_sign(-least, whole, dx, top, -dy, left)
      sum_has_sign(most, whole, dx, bottom, -dy, right)
    }
    (false, true) => {
      sum_has_sign(-least, whole, -dx, bottom, dy, right)
      sum_has_sign(most, whole, -dx, top, dy, left)
    }
    (false, false) => {
      sum_has_sign(-least, whole, -dx, bottom, -dy, left)
      sum_has_sign(most, whole, -dx, top, -dy, right)
    }
  }
}

proof fn sum_has_sign(n: Int, whole: Int, a: Int, b: Int, c: Int, d: Int) {
  require n * whole == a * b + c * d, whole > 0, a >= 0, b >= 0, c >= 0, d >= 0
  claim n >= 0
  claim if b > 0 and d > 0 and a + c > 0 { n > 0 }
}

// A segment is in range in one coordinate by the time that it leaves the range in the other.
proof fn arrives_in_time(bounds: Bounds, segment: Segment) {
  spec (from, to) = (segment.from, segment.to)
  spec in_x = arrival(from.x, to.x, bounds.left, bounds.right)
  spec in_y = arrival(from.y, to.y, bounds.top, bounds.bottom)
  spec out_x = arrival(to.x, from.x, bounds.left, bounds.right).reversed()
  spec out_y = arrival(to.y, from.y, bounds.top, bounds.bottom).reversed()

  require bounds.left <= bounds.right, bounds.top <= bounds.bottom, bounds.straddles(segment)

  claim in_x.is_at_most(out_x), in_y.is_at_most(out_y)
  claim in_x.is_at_most(out_y), in_y.is_at_most(out_x)
  claim if bounds.left < bounds.right and bounds.straddles_strictly(segment) {
    not out_x.is_at_most(in_x)
  }

  claim if bounds.top < bounds.bottom and bounds.straddles_strictly(segment) {
    not out_y.is_at_most(in_y)
  }

  claim if bounds.straddles_strictly(segment) { not out_x.is_at_most(in_y) }
  claim if bounds.straddles_strictly(segment) { not out_y.is_at_most(in_x) }
}

proof fn is_within_between_arrivals(start: Int, end: Int, low: Int, high: Int, along: Along) {
  spec (first, last) = (arrival(start, end, low, high), arrival(end, start, low, high).reversed())

  require low <= high, low <= max(start, end), min(start, end) <= high
  require along.is_valid(), first.is_at_most(along), along.is_at_most(last)

  claim along.is_within(start, end, low, high)
}

proof fn meets_if_straddled(bounds: Bounds, segment: Segment) {
  require bounds.left <= bounds.right, bounds.top <= bounds.bottom, bounds.straddles(segment)
  claim bounds.meets(segment)

  arrives_in_time(bounds, segment)
  Segment { from, to } = segment
  is_within_between_arrivals(from.x, to.x, bounds.left, bounds.right, bounds.entry(segment))
}

spec fn Bounds.straddles_strictly(self, s: Segment) -> Bool {
  max(s.from.x, s.to.x) > @left
    and min(s.from.x, s.to.x) < @right
    and max(s.from.y, s.to.y) > @top
    and min(s.from.y, s.to.y) < @bottom
    and (s.from == s.to or @least_turn(s) < 0 < @most_turn(s))
}

proof fn straddles_if_crossed(bounds: Bounds, segment: Segment, along: Along) {
  require bounds.holds_off_border(segment, along)
  claim bounds.straddles_strictly(segment)

  turns_both_ways(bounds, segment, along)
}

// A place between the first that the rectangle holds and the last is off its border.
proof fn crossed_if_straddled(bounds: Bounds, segment: Segment) {
  require bounds.left < bounds.right, bounds.top < bounds.bottom, bounds.straddles_strictly(segment)
  claim bounds.is_crossed_by(segment)

  (first, last) = (bounds.entry(segment), bounds.entry(segment.reversed()).reversed())
  meets_if_straddled(bounds, segment)
  holds_both_ends(bounds, segment)
  entry_is_before_exit(bounds, segment)
  is_off_the_ends(segment.from.x, segment.to.x, bounds.left, bounds.right, first, last)
  is_off_the_ends(segment.from.y, segment.to.y, bounds.top, bounds.bottom, first, last)
}

proof fn entry_is_before_exit(bounds: Bounds, segment: Segment) {
  require bounds.left < bounds.right, bounds.top < bounds.bottom, bounds.straddles_strictly(segment)
  claim not bounds.entry(segment.reversed()).reversed().is_at_most(bounds.entry(segment))

  arrives_in_time(bounds, segment)
}

proof fn is_off_the_ends(start: Int, end: Int, low: Int, high: Int, a: Along, b: Along) {
  spec between = Along { part: a.part + b.part, whole: a.whole + b.whole }

  require a.is_within(start, end, low, high),
    b.is_within(start, end, low, high),
    not b.is_at_most(a)

  claim start == end == low
    or start == end == high
    or between.is_strictly_within(start, end, low, high)

  reaches_once(start, end, low, a, b)
  reaches_once(start, end, high, a, b)
}

proof fn reaches_once(start: Int, end: Int, n: Int, a: Along, b: Along) {
  claim if start != end and a.mix(start, end) == n * a.whole and b.mix(start, end) == n * b.whole {
    a.part * b.whole == b.part * a.whole
  }

  prove (end - start) * (a.part * b.whole - b.part * a.whole)
    == (a.mix(start, end) - n * a.whole) * b.whole - (b.mix(start, end) - n * b.whole) * a.whole
}

// The two ends of a segment's part are places that the rectangle holds, rounded.
pub proof fn holds_both_ends(bounds: Bounds, segment: Segment) {
  spec last = bounds.entry(segment.reversed()).reversed()

  require bounds.meets(segment)

  claim bounds.meets(segment.reversed())
  claim bounds.holds(segment, bounds.entry(segment)) and bounds.holds(segment, last)
  claim bounds.part_of(segment).to == segment.rounded_at(last)

  turns_round(bounds, segment, bounds.entry(segment))
  entry_is_first(bounds, segment.reversed(), bounds.entry(segment).reversed())
  unfold bounds.meets(segment.reversed())
}

proof fn turns_round(bounds: Bounds, segment: Segment, along: Along) {
  require bounds.holds(segment, along)
  claim bounds.holds(segment.reversed(), along.reversed())
  claim segment.reversed().rounded_at(along.reversed()) == segment.rounded_at(along)
}

// When a number that goes from `start` to `end` reaches n.
spec fn reaching(start: Int, end: Int, n: Int) -> Along {
  if start < end {
    Along { part: n - start, whole: end - start }
  } else {
    Along { part: start - n, whole: start - end }
  }
}

proof fn crossing_is_nearest(u0: Int, v0: Int, u1: Int, v1: Int, u: Int) {
  spec (exact, along) = (exact_crossing(u0, v0, u1, v1, u), reaching(u0, u1, u))

  claim exact.is_reached == along.is_valid()
  claim if exact.is_reached {
    along.nearest(u0, u1) == u and exact.rounds_to(along.nearest(v0, v1))
  }
}

// Says where a segment comes in as `first_point_of` works it out.
proof fn entry_by_corner(bounds: Bounds, segment: Segment) {
  spec (from, to) = (segment.from, segment.to)
  spec x = if from.x < bounds.left { bounds.left } else { bounds.right }
  spec y = if from.y < bounds.top { bounds.top } else { bounds.bottom }
  spec is_by_x = bounds.top <= from.y <= bounds.bottom
    or (not (bounds.left <= from.x <= bounds.right)
      and (segment.turn(x, y) < 0) == ((from.x < bounds.left) == (from.y < bounds.top)))
  spec along = if is_by_x { reaching(from.x, to.x, x) } else { reaching(from.y, to.y, y) }
  spec entry = bounds.entry(segment)

  claim if bounds.has(from) { segment.rounded_at(entry) == from }
  claim if bounds.meets(segment) and not bounds.has(from) {
    along.is_valid() and segment.rounded_at(entry) == segment.rounded_at(along)
  }

  if bounds.has(from) {} else if bounds.meets(segment) {
    prove bounds.straddles(segment)
        and bounds.left <= bounds.right
        and bounds.top <= bounds.bottom by {
      straddles_if_held(bounds, segment, entry)
    }

    prove along.is_valid() and along.is_at_most(entry) and entry.is_at_most(along) by {
      unfold bounds.entry(segment)
    }

    rounds_in_order(from.x, to.x, along, entry)
  }
}

// Rounding never makes a coordinate go backward.
proof fn rounds_in_order(start: Int, end: Int, a: Along, b: Along) {
  spec (m, n) = (a.nearest(start, end), b.nearest(start, end))

  require a.is_valid(), b.is_valid(), a.is_at_most(b)

  claim if start <= end { m <= n } else { n <= m }

  if start <= end {
    rounding_rises(m, a.mix(start, end), a.whole, n, b.mix(start, end), b.whole)
  } else {
    mul_monotonic(a.part * b.whole, b.part * a.whole, start - end)
  }
}

proof fn rounding_rises(m: Int, a: Int, b: Int, n: Int, c: Int, d: Int) {
  require b > 0, d > 0, a * d <= c * b, is_rounded(m, a, b), is_rounded(n, c, d)
  claim m <= n

  mul_monotonic((2 * m - 1) * b, 2 * a, d)
}

proof fn meets_by_corners(bounds: Bounds, segment: Segment) {
  claim if bounds.left <= bounds.right and bounds.top <= bounds.bottom {
    bounds.meets(segment) == bounds.straddles(segment)
  }

  claim if bounds.has(segment.from) { bounds.meets(segment) }

  if bounds.meets(segment) {
    straddles_if_held(bounds, segment, bounds.entry(segment))
  } else if bounds.left <= bounds.right
      and bounds.top <= bounds.bottom
      and bounds.straddles(segment) {
    meets_if_straddled(bounds, segment)
  }
}

pub proof fn crossed_by_corners(bounds: Bounds, segment: Segment) {
  claim bounds.is_crossed_by(segment)
    == (bounds.left < bounds.right
      and bounds.top < bounds.bottom
      and bounds.straddles_strictly(segment))
  claim if bounds.has_off_border(segment.from) { bounds.is_crossed_by(segment) }

  prove every along: Along {
    if bounds.holds_off_border(segment, along) {
      bounds.left < bounds.right
        and bounds.top < bounds.bottom
        and bounds.straddles_strictly(segment)
    }
  } by {
    straddles_if_crossed(bounds, segment, along)
  }

  if bounds.left < bounds.right
      and bounds.top < bounds.bottom
      and bounds.straddles_strictly(segment) {
    crossed_if_straddled(bounds, segment)
  }
}

// What meets or crosses a rectangle does the same to any that contains it.
pub proof fn meets_the_outer(outer: Bounds, inner: Bounds, segment: Segment) {
  require outer.contains(inner)
  claim if inner.meets(segment) { outer.meets(segment) }
  claim if inner.is_crossed_by(segment) { outer.is_crossed_by(segment) and inner.meets(segment) }

  if inner.meets(segment) { entry_is_first(outer, segment, inner.entry(segment)) }

  prove every along: Along {
    if inner.holds_off_border(segment, along) {
      outer.holds_off_border(segment, along) and inner.meets(segment)
    }
  } by {
    outer_holds(outer, inner, segment, along)
  }
}

proof fn outer_holds(outer: Bounds, inner: Bounds, segment: Segment, along: Along) {
  require outer.contains(inner), inner.holds(segment, along)
  claim outer.holds(segment, along)
  claim if inner.holds_off_border(segment, along) { outer.holds_off_border(segment, along) }
}

// Clipping loses nothing: each place that the rectangle holds rounds to between the part's ends.
pub proof fn part_spans_all(bounds: Bounds, segment: Segment, along: Along) {
  require bounds.holds(segment, along)
  claim bounds.part_of(segment).spans(segment.rounded_at(along))
  claim bounds.has(segment.rounded_at(along))

  Segment { from, to } = segment
  (first, last) = (bounds.entry(segment), bounds.entry(segment.reversed()).reversed())
  turns_round(bounds, segment, along)
  entry_is_first(bounds, segment.reversed(), along.reversed())
  rounds_in_order(from.x, to.x, first, along)
  rounds_within(from.x, to.x, bounds.left, bounds.right, along)
}

proof fn rounds_within(start: Int, end: Int, low: Int, high: Int, along: Along) {
  require along.is_within(start, end, low, high)
  claim low <= along.nearest(start, end) <= high
}

pub proof fn ends_are_shown(bounds: Bounds, segment: Segment) {
  spec part = bounds.part_of(segment)

  require bounds.meets(segment)

  claim bounds.shows_point_of(segment, part.from) and bounds.shows_point_of(segment, part.to)
  claim if bounds.has(segment.from) { part.from == segment.from }
  claim if bounds.has(segment.to) { part.to == segment.to }

  holds_both_ends(bounds, segment)
}

pub proof fn ends_are_in_order(bounds: Bounds, segment: Segment) {
  spec part = bounds.part_of(segment)

  require bounds.meets(segment)

  claim Segment { from: segment.from, to: part.to }.spans(part.from)

  (first, last) = (bounds.entry(segment), bounds.entry(segment.reversed()).reversed())
  holds_both_ends(bounds, segment)
  entry_is_first(bounds, segment, last)
  rounds_in_order(segment.from.x, segment.to.x, first, last)
}

pub proof fn shown_point_is_in_part(outer: Bounds, inner: Bounds, segment: Segment, point: Point) {
  require outer.contains(inner), inner.shows_point_of(segment, point)
  claim inner.has(point) and segment.spans(point) and outer.part_of(segment).spans(point)

  prove every along: Along {
    if inner.holds(segment, along) and segment.rounded_at(along) == point {
      inner.has(point) and segment.spans(point) and outer.part_of(segment).spans(point)
    }
  } by {
    part_spans_all(outer, segment, along)
  }
}

pub proof fn seam_is_shown(bounds: Bounds, square: Bounds, segment: Segment, point: Point) {
  require bounds.contains(square), square.has_area(), bounds.seams(square, segment).has(point)
  claim bounds.shows_point_of(segment, point)
  claim segment.spans(point) and not square.has_off_border(point)

  Segment { from, to } = segment
  if bounds.has_crossing_of_x(segment, square.left, point)
      or bounds.has_crossing_of_x(segment, square.right, point) {
    crossing_is_held(
      from.x, from.y, to.x, to.y, point.x, point.y, bounds.left, bounds.right, bounds.top,
      bounds.bottom,
    )
  } else {
    crossing_is_held(
      from.y, from.x, to.y, to.x, point.y, point.x, bounds.top, bounds.bottom, bounds.left,
      bounds.right,
    )
  }
}

proof fn crossing_is_held(
  u0: Int,
  v0: Int,
  u1: Int,
  v1: Int,
  u: Int,
  v: Int,
  low_u: Int,
  high_u: Int,
  low_v: Int,
  high_v: Int,
) {
  spec (exact, along) = (exact_crossing(u0, v0, u1, v1, u), reaching(u0, u1, u))

  require low_u <= u <= high_u, exact.is_within(low_v, high_v), exact.rounds_to(v)

  claim along.is_within(u0, u1, low_u, high_u) and along.is_within(v0, v1, low_v, high_v)
  claim along.nearest(u0, u1) == u and along.nearest(v0, v1) == v

  crossing_is_nearest(u0, v0, u1, v1, u)
}

proof fn dedup_keeps_order(points: [Point], segment: Segment) {
  spec kept = points.deduped()

  require points.sorted((a, b) => segment.distance_to(a) < segment.distance_to(b))

  claim every point: Point { kept.has(point) == points.has(point) }
  claim every i in 1..kept.size {
    segment.distance_to(kept[i - 1]) <= segment.distance_to(kept[i])
  }

  if points.size > 0 { dedup_keeps_order(points[..points.size - 1], segment) }
}

// Sorting rounded places by their distance puts them in the order in which the segment passes them.
pub proof fn distance_gives_the_order(bounds: Bounds, segment: Segment, a: Point, b: Point) {
  require bounds.shows_point_of(segment, a), bounds.shows_point_of(segment, b)
  require segment.distance_to(a) <= segment.distance_to(b)
  claim Segment { from: segment.from, to: b }.spans(a)

  prove every s: Along {
    every t: Along {
      if bounds.holds(segment, s)
          and bounds.holds(segment, t)
          and segment.rounded_at(s) == a
          and segment.rounded_at(t) == b {
        Segment { from: segment.from, to: b }.spans(a)
      }
    }
  } by {
    (first, last) = if s.is_at_most(t) { (s, t) } else { (t, s) }
    rounds_in_order(segment.from.x, segment.to.x, first, last)
    rounds_in_order(segment.from.y, segment.to.y, first, last)
  }
}

proof fn seams_sort_one_way(
  bounds: Bounds,
  square: Bounds,
  segment: Segment,
  found: [Point],
  sorted: [Point],
) {
  require bounds.contains(square), square.has_area(), is_permutation(sorted, found)
  require every point in sorted { bounds.seams(square, segment).has(point) }
  require every i in 1..sorted.size {
    segment.distance_to(sorted[i - 1]) <= segment.distance_to(sorted[i])
  }

  claim sorted == segment.in_order(found)

  prove every i in 1..sorted.size {
    segment.distance_to(sorted[i - 1]) < segment.distance_to(sorted[i])
      or sorted[i - 1] == sorted[i]
  } by {
    seam_is_shown(bounds, square, segment, sorted[i - 1])
    seam_is_shown(bounds, square, segment, sorted[i])
    distance_gives_the_order(bounds, segment, sorted[i - 1], sorted[i])
  }
}

pub proof fn met_edges_are_enough(bounds: Bounds, vertices: [Point], edges: [Int]) {
  spec met = bounds.edges_met(vertices, edges)

  require are_edges_of(vertices, edges)

  claim bounds.meets_all(vertices, met)
  claim bounds.is_crossed_by_any(segments_at(vertices, met))
    == bounds.is_crossed_by_any(segments_at(vertices, edges))

  prove every index in edges {
    if bounds.is_crossed_by(segment_at(vertices, index)) { met.has(index) }
  } by {
    meets_the_outer(bounds, bounds, segment_at(vertices, index))
  }
}

pub proof fn all_are_met(bounds: Bounds, vertices: [Point], edges: [Int]) {
  require bounds.has_all(vertices), are_edges_of(vertices, edges)
  claim bounds.edges_met(vertices, edges) == edges

  prove every index in edges { bounds.meets(segment_at(vertices, index)) }
}

pub proof fn skirts_along_a_side(bounds: Bounds, segment: Segment) {
  require bounds.has_area(), bounds.is_skirted_by(segment)
  claim bounds.is_in_line_with(segment) and bounds.has_on_border(bounds.part_of(segment))

  Segment { from, to } = segment
  (first, last) = (bounds.entry(segment), bounds.entry(segment.reversed()).reversed())
  holds_both_ends(bounds, segment)
  prove not last.is_at_most(first) by {
    if last.is_at_most(first) {
      ends_are_in_order(bounds, segment)
      rounds_in_order(from.x, to.x, last, first)
      rounds_in_order(from.y, to.y, last, first)
    }
  }

  prove bounds.is_in_line_with(segment) by {
    prove not bounds.holds_off_border(segment, Along {
      part: first.part + last.part,
      whole: first.whole + last.whole,
    })

    is_off_the_ends(from.x, to.x, bounds.left, bounds.right, first, last)
    is_off_the_ends(from.y, to.y, bounds.top, bounds.bottom, first, last)
  }

  part_spans_all(bounds, segment, first)
}

proof fn straight_entry_is_clamped(bounds: Bounds, segment: Segment) {
  spec (from, start) = (segment.from, segment.rounded_at(bounds.entry(segment)))

  require bounds.has_area(), bounds.meets(segment), bounds.is_in_line_with(segment)

  claim start.x == max(bounds.left, min(from.x, bounds.right))
    and start.y == max(bounds.top, min(from.y, bounds.bottom))

  to = segment.to
  entry_by_corner(bounds, segment)
  crossing_is_nearest(
    from.x,
    from.y,
    to.x,
    to.y,
    if from.x < bounds.left { bounds.left } else { bounds.right },
  )
  crossing_is_nearest(
    from.y,
    from.x,
    to.y,
    to.x,
    if from.y < bounds.top { bounds.top } else { bounds.bottom },
  )
}

// Along the border, an edge's part can stand in for the edge.
pub proof fn overlaps_as_its_part_does(bounds: Bounds, segment: Segment, border: Segment) {
  spec part = bounds.part_of(segment)

  require bounds.has_area(), bounds.has_on_border(border)

  claim segment.overlaps(border) == (bounds.is_skirted_by(segment) and part.overlaps(border))
  claim if part.spans(border.from) and part.spans(border.to) {
    segment.spans(border.from) and segment.spans(border.to)
  }

  if bounds.is_skirted_by(segment) { skirts_along_a_side(bounds, segment) }
  if segment.overlaps(border) {
    prove bounds.is_in_line_with(segment)
    prove bounds.meets(segment) by { meets_by_corners(bounds, segment) }
  }

  if bounds.meets(segment) and bounds.is_in_line_with(segment) {
    prove bounds.meets(segment.reversed()) by { holds_both_ends(bounds, segment) }
    straight_entry_is_clamped(bounds, segment)
  }
}

pub proof fn crosses_both_ways(bounds: Bounds, segment: Segment) {
  require bounds.is_crossed_by(segment)
  claim bounds.is_crossed_by(segment.reversed())

  crossed_by_corners(bounds, segment)
  crossed_by_corners(bounds, segment.reversed())
}

proof fn meets_an_upright_line(line: Bounds, segment: Segment) {
  require line.left == line.right, segment.is_slanted()
  claim if line.meets(segment) { segment.across_x(line.left).is_within(line.top, line.bottom) }

  if line.meets(segment) {
    prove line.straddles(segment) by { straddles_if_held(line, segment, line.entry(segment)) }

    crossings_near_corner(segment, line.left, line.top, segment.turn(line.left, line.top))
  }
}

proof fn meets_a_level_line(line: Bounds, segment: Segment) {
  require line.top == line.bottom, segment.is_slanted()
  claim if line.meets(segment) { segment.across_y(line.top).is_within(line.left, line.right) }

  if line.meets(segment) {
    prove line.straddles(segment) by {
      holds_both_ends(line, segment)
      straddles_if_held(line, segment, line.entry(segment))
    }

    crossings_near_corner(segment, line.left, line.top, segment.turn(line.left, line.top))
  }
}

proof fn equal_places_round_alike(segment: Segment, a: Along, b: Along) {
  require a.is_valid(), b.is_valid(), a.is_at_most(b), b.is_at_most(a)
  claim segment.rounded_at(a) == segment.rounded_at(b)

  rounds_in_order(segment.from.x, segment.to.x, a, b)
}

proof fn enters_across_x(bounds: Bounds, segment: Segment, x: Int) {
  spec (from, to, start) = (segment.from, segment.to, bounds.part_of(segment).from)
  spec is_facing = bounds.left < bounds.right
    and ((from.x <= x and x == bounds.left) or (from.x >= x and x == bounds.right))
  spec is_entering = is_facing and segment.across_x(x).is_within(bounds.top, bounds.bottom)

  claim if is_entering { start.x == x and segment.across_x(x).rounds_to(start.y) }

  if is_entering {
    along = reaching(from.x, to.x, x)
    crossing_is_held(
      from.x,
      from.y,
      to.x,
      to.y,
      x,
      along.nearest(from.y, to.y),
      bounds.left,
      bounds.right,
      bounds.top,
      bounds.bottom,
    )
    entry_is_first(bounds, segment, along)
    equal_places_round_alike(segment, along, bounds.entry(segment))
  }
}

proof fn enters_across_y(bounds: Bounds, segment: Segment, y: Int) {
  spec (from, to, start) = (segment.from, segment.to, bounds.part_of(segment).from)
  spec is_facing = bounds.top < bounds.bottom
    and ((from.y <= y and y == bounds.top) or (from.y >= y and y == bounds.bottom))
  spec is_entering = is_facing and segment.across_y(y).is_within(bounds.left, bounds.right)

  claim if is_entering { start.y == y and segment.across_y(y).rounds_to(start.x) }

  if is_entering {
    along = reaching(from.y, to.y, y)
    crossing_is_held(
      from.y,
      from.x,
      to.y,
      to.x,
      y,
      along.nearest(from.x, to.x),
      bounds.top,
      bounds.bottom,
      bounds.left,
      bounds.right,
    )
    entry_is_first(bounds, segment, along)
    equal_places_round_alike(segment, along, bounds.entry(segment))
  }
}
