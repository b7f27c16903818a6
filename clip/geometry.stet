// Points, segments and boxes. Every decision here is exact, and only `crossing` rounds.
//
// As on a screen, x grows to the right and y grows downward.

pub data Point { x: Int, y: Int }

internal fn Point.relative_to(self, origin: Point) -> Point {
  Point { x: @x - origin.x, y: @y - origin.y }
}

pub data Segment { from: Point, to: Point }

// Edge i of a path runs from vertex i to vertex i + 1.
pub fn Segment.in_path(vertices: [Point], index: Int) -> Segment {
  Segment { from: vertices[index], to: vertices[index + 1] }
}

pub fn Segment.reversed(self) -> Segment { Segment { from: @to, to: @from } }

// This is positive for a point to the right of the segment's line, as seen when traveling along it,
// negative for one to the left, and zero for one that's on it.
pub fn Segment.turn_to(self, x: Int, y: Int) -> i128 {
  i128(@to.x - @from.x) * i128(y - @from.y) - i128(@to.y - @from.y) * i128(x - @from.x)
}

// Returns the v at which the line from (u0, v0) to (u1, v1) reaches u, as the nearest integer. A
// half goes up, and not away from zero or from the start, so that the answer doesn't depend on the
// line's direction or on where the drawing's origin is.
fn crossing(u0: Int, v0: Int, u1: Int, v1: Int, u: Int) -> Int {
  require u0 < u1

  run = i128(u1 - u0)
  v0 + Int((2 * i128(v1 - v0) * i128(u - u0) + run).floor_div(2 * run))
}

fn Segment.at_x(self, x: Int) -> Point {
  (a, b) = if @from.x < @to.x { (@from, @to) } else { (@to, @from) }
  Point { x, y: crossing(a.x, a.y, b.x, b.y, x) }
}

fn Segment.at_y(self, y: Int) -> Point {
  (a, b) = if @from.y < @to.y { (@from, @to) } else { (@to, @from) }
  Point { x: crossing(a.y, a.x, b.y, b.x, y), y }
}

// A rectangle, including its border.
pub data Bounds { left: Int, top: Int, right: Int, bottom: Int }

// The least rectangle that holds the points, or none if there aren't any.
pub fn Bounds.around(points: [Point]) -> Bounds? {
  Bounds.join_all(points.map(p => Bounds { left: p.x, top: p.y, right: p.x, bottom: p.y }))
}

pub fn Bounds.join_all(parts: [Bounds]) -> Bounds? {
  var all = try parts.first()
  for part in parts { all = all.joined(part) }
  all
}

pub fn Bounds.joined(self, other: Bounds) -> Bounds {
  Bounds {
    left: min(@left, other.left),
    top: min(@top, other.top),
    right: max(@right, other.right),
    bottom: max(@bottom, other.bottom),
  }
}

pub fn Bounds.top_left(self) -> Point { Point { x: @left, y: @top } }

pub fn Bounds.has(self, point: Point) -> Bool {
  @left <= point.x <= @right and @top <= point.y <= @bottom
}

pub fn Bounds.has_off_border(self, point: Point) -> Bool {
  @left < point.x < @right and @top < point.y < @bottom
}

// Whether the segment has any point in the rectangle or on its border.
pub fn Bounds.is_touched_by(self, segment: Segment) -> Bool {
  Segment { from, to } = segment
  if max(from.x, to.x) < @left or min(from.x, to.x) > @right { return false }
  if max(from.y, to.y) < @top or min(from.y, to.y) > @bottom { return false }
  if @has(from) { return true }

  (least, most) = @turns_to_corners(segment)
  least <= 0 <= most
}

// Whether the segment has any point that's in the rectangle and off its border.
pub fn Bounds.is_entered_by(self, segment: Segment) -> Bool {
  Segment { from, to } = segment
  if max(from.x, to.x) <= @left or min(from.x, to.x) >= @right { return false }
  if max(from.y, to.y) <= @top or min(from.y, to.y) >= @bottom { return false }
  if @has_off_border(from) { return true }

  (least, most) = @turns_to_corners(segment)
  least < 0 < most
}

// The turns to the corner that's farthest to the segment's left, and to the one farthest right.
fn Bounds.turns_to_corners(self, segment: Segment) -> (i128, i128) {
  (x0, x1) = if segment.from.y < segment.to.y { (@right, @left) } else { (@left, @right) }
  (y0, y1) = if segment.from.x < segment.to.x { (@top, @bottom) } else { (@bottom, @top) }
  (segment.turn_to(x0, y0), segment.turn_to(x1, y1))
}

// Returns the part of a segment that's in the rectangle. Always pass an original segment, and never
// one that was clipped before, or rounding would add up and neighbors would disagree.
pub fn Bounds.clip(self, segment: Segment) -> Segment {
  require @is_touched_by(segment)

  Segment { from: @first_point_of(segment), to: @first_point_of(segment.reversed()) }
}

// Where a segment that touches the rectangle first does so.
pub fn Bounds.first_point_of(self, segment: Segment) -> Point {
  from = segment.from
  if @has(from) { return from }

  // The segment comes in by one of the sides that face its start.
  x = if from.x < @left { @left } else { @right }
  y = if from.y < @top { @top } else { @bottom }
  if @top <= from.y <= @bottom { return segment.at_x(x) }
  if @left <= from.x <= @right { return segment.at_y(y) }

  // Two sides face it, so it depends on which way the segment passes the corner between them.
  is_on_main_diagonal = (from.x < @left) == (from.y < @top)
  if (segment.turn_to(x, y) < 0) == is_on_main_diagonal { segment.at_x(x) } else { segment.at_y(y) }
}
