// What it means for a segment to meet a rectangle, in exact fractions. Only claims use this.
part of geometry

// A fraction of the way along a segment.
pub spec data Along { part: Int, whole: Int }

pub spec fn Along.is_valid(self) -> Bool { 0 <= @part <= @whole and @whole > 0 }

pub spec fn Along.is_at_most(self, other: Along) -> Bool {
  @part * other.whole <= other.part * @whole
}

pub spec fn Along.reversed(self) -> Along { Along { part: @whole - @part, whole: @whole } }

// The number that's this far from `start` to `end`, times `whole`.
pub spec fn Along.mix(self, start: Int, end: Int) -> Int { start * (@whole - @part) + end * @part }

spec fn Along.is_within(self, start: Int, end: Int, low: Int, high: Int) -> Bool {
  @is_valid() and low * @whole <= @mix(start, end) <= high * @whole
}

spec fn Along.is_strictly_within(self, start: Int, end: Int, low: Int, high: Int) -> Bool {
  @is_valid() and low * @whole < @mix(start, end) < high * @whole
}

spec fn Along.nearest(self, start: Int, end: Int) -> Int {
  opaque

  claim if @is_valid() { is_rounded(result, @mix(start, end), @whole) }
  claim min(start, end) <= result <= max(start, end)

  if not @is_valid() { return start }
  (2 * @mix(start, end) + @whole).floor_div(2 * @whole)
}

// The whole point that's nearest to a place on the segment, and so within half a unit of it.
pub spec fn Segment.rounded_at(self, along: Along) -> Point {
  Point { x: along.nearest(@from.x, @to.x), y: along.nearest(@from.y, @to.y) }
}

// Whether a place on the segment is in the rectangle or on its border.
pub spec fn Bounds.holds(self, segment: Segment, along: Along) -> Bool {
  along.is_within(segment.from.x, segment.to.x, @left, @right)
    and along.is_within(segment.from.y, segment.to.y, @top, @bottom)
}

pub spec fn Bounds.holds_off_border(self, segment: Segment, along: Along) -> Bool {
  along.is_strictly_within(segment.from.x, segment.to.x, @left, @right)
    and along.is_strictly_within(segment.from.y, segment.to.y, @top, @bottom)
}

// When a number that goes from `start` to `end` first comes into a range, if it ever does.
spec fn arrival(start: Int, end: Int, low: Int, high: Int) -> Along {
  if start < low <= end { return Along { part: low - start, whole: end - start } }
  if end <= high < start { return Along { part: start - high, whole: start - end } }
  Along { part: 0, whole: 1 }
}

// The first place on the segment that the rectangle holds, if it holds any: see `entry_is_first`.
pub spec fn Bounds.entry(self, segment: Segment) -> Along {
  opaque

  claim result.is_valid()

  in_x = arrival(segment.from.x, segment.to.x, @left, @right)
  in_y = arrival(segment.from.y, segment.to.y, @top, @bottom)
  if in_x.is_at_most(in_y) { in_y } else { in_x }
}

pub spec fn Bounds.meets(self, segment: Segment) -> Bool {
  opaque

  @holds(segment, @entry(segment))
}

pub spec fn Bounds.contains(self, inner: Bounds) -> Bool {
  @left <= inner.left and inner.right <= @right and @top <= inner.top and inner.bottom <= @bottom
}

// Whether some place on the segment is in the rectangle and off its border.
pub spec fn Bounds.is_crossed_by(self, segment: Segment) -> Bool {
  opaque

  any along: Along { @holds_off_border(segment, along) }
}

// The segment from its first place in the rectangle to its last, each rounded.
pub spec fn Bounds.part_of(self, segment: Segment) -> Segment {
  back = segment.reversed()
  Segment { from: segment.rounded_at(@entry(segment)), to: back.rounded_at(@entry(back)) }
}

// Whether a point is between the segment's ends, in both x and y.
pub spec fn Segment.spans(self, point: Point) -> Bool {
  min(@from.x, @to.x) <= point.x <= max(@from.x, @to.x)
    and min(@from.y, @to.y) <= point.y <= max(@from.y, @to.y)
}

// Whether a place on the segment is no farther from a point than `reach`, in a straight line.
pub spec fn Segment.is_near_at(self, along: Along, point: Point, reach: Int) -> Bool {
  x = point.x * along.whole - along.mix(@from.x, @to.x)
  y = point.y * along.whole - along.mix(@from.y, @to.y)
  along.is_valid() and x * x + y * y <= reach * reach * along.whole * along.whole
}

pub spec fn Segment.passes_near(self, point: Point, reach: Int) -> Bool {
  opaque

  any along: Along { @is_near_at(along, point, reach) }
}

// The limits within which nothing overflows.
pub spec fn Point.is_in_range(self) -> Bool {
  -limits.coordinate <= @x <= limits.coordinate and -limits.coordinate <= @y <= limits.coordinate
}

// No drawing goes beyond these.
pub spec fn drawing_bounds() -> Bounds {
  Bounds {
    left: -limits.coordinate,
    top: -limits.coordinate,
    right: limits.coordinate,
    bottom: limits.coordinate,
  }
}

pub spec fn Segment.is_in_range(self) -> Bool { @from.is_in_range() and @to.is_in_range() }

pub spec fn are_in_range(points: [Point]) -> Bool {
  every point in points { point.is_in_range() }
}

pub spec fn Bounds.is_in_range(self) -> Bool {
  limits.window_start <= @left <= @right <= min(limits.window_end, @left + limits.window_side)
    and limits.window_start <= @top <= @bottom <= min(limits.window_end, @top + limits.window_side)
}

pub spec fn Bounds.has_area(self) -> Bool { @left < @right and @top < @bottom }

// Edge i of a path. A path that has no such edge gives a dot at the origin.
pub spec fn segment_at(vertices: [Point], index: Int) -> Segment {
  origin = Point { x: 0, y: 0 }
  if not (0 <= index < vertices.size - 1) { return Segment { from: origin, to: origin } }
  Segment { from: vertices[index], to: vertices[index + 1] }
}

pub spec fn segments_at(vertices: [Point], edges: [Int]) -> [Segment] {
  edges.map(index => segment_at(vertices, index))
}

pub spec fn Bounds.edges_met(self, vertices: [Point], edges: [Int]) -> [Int] {
  edges.filter(index => @meets(segment_at(vertices, index)))
}

// Whether a point is a place on the segment that the rectangle holds, rounded.
pub spec fn Bounds.shows_point_of(self, segment: Segment, point: Point) -> Bool {
  opaque

  any along: Along {
    @holds(segment, along) and segment.rounded_at(along) == point
  }
}

pub spec fn Segment.distance_to(self, point: Point) -> Int {
  (point.x - @from.x).abs() + (point.y - @from.y).abs()
}

// A segment's seam points, each once, in order of their distance from its start.
pub spec fn Bounds.seams(self, square: Bounds, segment: Segment) -> [Point] {
  opaque

  claim every point: Point { result.has(point) == @is_seam_point(square, segment, point) }
  claim every i in 1..result.size {
    result[i - 1] != result[i]
      and segment.distance_to(result[i - 1]) <= segment.distance_to(result[i])
  }

  if not segment.is_slanted() { return [] }
  found = @seams_at_x(segment, square.left)
    + @seams_at_x(segment, square.right)
    + @seams_at_y(segment, square.top)
    + @seams_at_y(segment, square.bottom)
  prove every point: Point { found.has(point) == @is_seam_point(square, segment, point) }
  dedup_keeps_order(segment.in_order(found), segment)
  segment.in_order(found).deduped()
}

spec fn Segment.in_order(self, points: [Point]) -> [Point] {
  opaque

  claim is_permutation(result, points)
  claim result.sorted((a, b) => @distance_to(a) < @distance_to(b))

  last = points.last() else return []
  @inserted(@in_order(points[..points.size - 1]), last)
}

spec fn Segment.inserted(self, points: [Point], point: Point) -> [Point] {
  claim is_permutation(result, points + [point])
  claim if points.sorted((a, b) => @distance_to(a) < @distance_to(b)) {
    result.sorted((a, b) => @distance_to(a) < @distance_to(b))
  }

  at = points.find_where(other => @distance_to(point) < @distance_to(other)) else points.size
  points[..at] + [point] + points[at..]
}

spec fn Bounds.seams_at_x(self, segment: Segment, x: Int) -> [Point] {
  opaque

  claim result.size <= 1
  claim every point: Point { result.has(point) == @has_crossing_of_x(segment, x, point) }

  Segment { from, to } = segment
  crossing_is_nearest(from.x, from.y, to.x, to.y, x)
  rounds_one_way(segment.across_x(x))
  if not segment.across_x(x).is_within(@top, @bottom) { return [] }
  [segment.rounded_at(reaching(from.x, to.x, x))]
}

spec fn Bounds.seams_at_y(self, segment: Segment, y: Int) -> [Point] {
  opaque

  claim result.size <= 1
  claim every point: Point { result.has(point) == @has_crossing_of_y(segment, y, point) }

  Segment { from, to } = segment
  crossing_is_nearest(from.y, from.x, to.y, to.x, y)
  rounds_one_way(segment.across_y(y))
  if not segment.across_y(y).is_within(@left, @right) { return [] }
  [segment.rounded_at(reaching(from.y, to.y, y))]
}

// Whether these are edges of a path that's within the limits, in order.
pub spec fn are_edges_of(vertices: [Point], edges: [Int]) -> Bool {
  are_in_range(vertices)
    and (every index in edges { 0 <= index < vertices.size - 1 })
    and every j in 0..edges.size {
      every i in 0..j { edges[i] < edges[j] }
    }
}

pub spec fn Bounds.meets_all(self, vertices: [Point], edges: [Int]) -> Bool {
  are_edges_of(vertices, edges) and every index in edges { @meets(segment_at(vertices, index)) }
}

pub spec fn Bounds.has_all(self, points: [Point]) -> Bool {
  every point in points { @has(point) }
}

pub spec fn Bounds.is_crossed_by_any(self, edges: [Segment]) -> Bool {
  any edge in edges { @is_crossed_by(edge) }
}

// Whether a segment is all on one side of the rectangle.
pub spec fn Bounds.has_on_border(self, segment: Segment) -> Bool {
  @has(segment.from) and @has(segment.to) and @is_in_line_with(segment)
}

// Whether a segment is on the line of one of the rectangle's sides.
pub spec fn Bounds.is_in_line_with(self, segment: Segment) -> Bool {
  Segment { from, to } = segment
  (from.x == to.x and (to.x == @left or to.x == @right))
    or (from.y == to.y and (to.y == @top or to.y == @bottom))
}

// Whether two segments are both level or both upright, and share some length.
pub spec fn Segment.overlaps(self, other: Segment) -> Bool {
  (a, b, c, d) = (@from, @to, other.from, other.to)
  (a.y == b.y == c.y == d.y
      and max(min(a.x, b.x), min(c.x, d.x)) < min(max(a.x, b.x), max(c.x, d.x)))
    or (a.x == b.x == c.x == d.x
      and max(min(a.y, b.y), min(c.y, d.y)) < min(max(a.y, b.y), max(c.y, d.y)))
}

// Whether a segment leaves some length in the rectangle, and all of it on the border.
pub spec fn Bounds.is_skirted_by(self, segment: Segment) -> Bool {
  @meets(segment) and not @is_crossed_by(segment) and @part_of(segment).from != @part_of(segment).to
}
