// Points, segments and boxes. Every decision here is exact, and only `crossing` rounds.
//
// As on a screen, x grows to the right and y grows downward.

part exact, proofs/geometry

import ./limits

pub data Point { x: Int, y: Int }

internal fn Point.relative_to(self, origin: Point) -> Point {
  Point { x: @x - origin.x, y: @y - origin.y }
}

// Orders places by x, and then by y.
internal fn Point.is_before(self, other: Point) -> Bool { (@x, @y) < (other.x, other.y) }

pub data Segment { from: Point, to: Point }

// Edge i of a path runs from vertex i to vertex i + 1.
pub fn Segment.in_path(vertices: [Point], index: Int) -> Segment {
  Segment { from: vertices[index], to: vertices[index + 1] }
}

pub fn Segment.reversed(self) -> Segment { Segment { from: @to, to: @from } }

// This is positive for a point to the right of the segment's line, as seen when traveling along it,
// negative for one to the left, and zero for one that's on it.
pub fn Segment.turn_to(self, x: Int, y: Int) -> i128 {
  proved require @is_in_range(), x.abs() <= limits.reach, y.abs() <= limits.reach
  claim never panics
  claim result == @turn(x, y)

  i128(@to.x - @from.x) * i128(y - @from.y) - i128(@to.y - @from.y) * i128(x - @from.x)
}

// Whether n is the integer nearest to a fraction, with a half going up.
pub spec fn is_rounded(n: Int, numerator: Int, denominator: Int) -> Bool {
  (2 * n - 1) * denominator <= 2 * numerator < (2 * n + 1) * denominator
}

// A segment's exact crossing of the line u = `u`, where u is one of its coordinates and v is the
// other. It's at v = numerator / denominator.
pub spec data Crossing { is_reached: Bool, numerator: Int, denominator: Int }

spec fn exact_crossing(u0: Int, v0: Int, u1: Int, v1: Int, u: Int) -> Crossing {
  if u0 < u1 {
    Crossing {
      is_reached: u0 <= u <= u1,
      numerator: v0 * (u1 - u) + v1 * (u - u0),
      denominator: u1 - u0,
    }
  } else {
    Crossing {
      is_reached: u1 <= u <= u0 and u1 < u0,
      numerator: v1 * (u0 - u) + v0 * (u - u1),
      denominator: u0 - u1,
    }
  }
}

pub spec fn Segment.across_x(self, x: Int) -> Crossing {
  exact_crossing(@from.x, @from.y, @to.x, @to.y, x)
}

pub spec fn Segment.across_y(self, y: Int) -> Crossing {
  exact_crossing(@from.y, @from.x, @to.y, @to.x, y)
}

pub spec fn Crossing.is_within(self, low: Int, high: Int) -> Bool {
  @is_reached and low * @denominator <= @numerator <= high * @denominator
}

pub spec fn Crossing.rounds_to(self, n: Int) -> Bool { is_rounded(n, @numerator, @denominator) }

pub proof fn rounds_one_way(crossing: Crossing) {
  claim every m: Int {
    every n: Int {
      if crossing.rounds_to(m) and crossing.rounds_to(n) { m == n }
    }
  }
}

// Returns the v at which the line from (u0, v0) to (u1, v1) reaches u, as the nearest integer. A
// half goes up, and not away from zero or from the start, so that the answer doesn't depend on the
// line's direction or on where the drawing's origin is.
fn crossing(u0: Int, v0: Int, u1: Int, v1: Int, u: Int) -> Int {
  require u0 < u1
  proved require Point { x: u0, y: v0 }.is_in_range(),
    Point { x: u1, y: v1 }.is_in_range(),
    u0 <= u <= u1
  claim never panics
  claim is_rounded(result, v0 * (u1 - u) + v1 * (u - u0), u1 - u0)

  width = i128(u1 - u0)
  v0 + Int((2 * i128(v1 - v0) * i128(u - u0) + width).floor_div(2 * width))
}

inline fn Segment.at_x(self, x: Int) -> Point {
  proved require @is_in_range(), @across_x(x).is_reached
  claim never panics
  claim result.x == x and @across_x(x).rounds_to(result.y)
  claim if reaching(@from.x, @to.x, x).is_valid() {
    result == @rounded_at(reaching(@from.x, @to.x, x))
  }

  proof crossing_is_nearest(@from.x, @from.y, @to.x, @to.y, x)
  proof rounds_one_way(@across_x(x))
  (a, b) = if @from.x < @to.x { (@from, @to) } else { (@to, @from) }
  Point { x, y: crossing(a.x, a.y, b.x, b.y, x) }
}

inline fn Segment.at_y(self, y: Int) -> Point {
  proved require @is_in_range(), @across_y(y).is_reached
  claim never panics
  claim result.y == y and @across_y(y).rounds_to(result.x)
  claim if reaching(@from.y, @to.y, y).is_valid() {
    result == @rounded_at(reaching(@from.y, @to.y, y))
  }

  proof crossing_is_nearest(@from.y, @from.x, @to.y, @to.x, y)
  proof rounds_one_way(@across_y(y))
  (a, b) = if @from.y < @to.y { (@from, @to) } else { (@to, @from) }
  Point { x: crossing(a.y, a.x, b.y, b.x, y), y }
}

// A rectangle, including its border.
pub data Bounds { left: Int, top: Int, right: Int, bottom: Int }

// The least rectangle that holds the points, or none if there aren't any.
pub fn Bounds.around(points: [Point]) -> Bounds? {
  claim every outer: Bounds {
    if result is some(all) and outer.has_all(points) { outer.contains(all) }
  }

  claim if result is some(all) { all.has(all.top_left()) }
  claim if result is some(all) { all.has_all(points) } else { points.is_empty() }

  Bounds.join_all(points.map(p => Bounds { left: p.x, top: p.y, right: p.x, bottom: p.y }))
}

pub fn Bounds.join_all(parts: [Bounds]) -> Bounds? {
  claim every outer: Bounds {
    if result is some(around) and (every part in parts { outer.contains(part) }) {
      outer.contains(around)
    }
  }

  claim if result is some(around) {
    every part in parts { around.contains(part) }
  } else {
    parts.is_empty()
  }

  var all = try parts.first()
  for part in parts { all = all.joined(part) }
  all
}

pub fn Bounds.joined(self, other: Bounds) -> Bounds {
  Bounds {
    left: min(@left, other.left),
    top: min(@top, other.top),
    right: max(@right, other.right),
    bottom: max(@bottom, other.bottom),
  }
}

pub fn Bounds.top_left(self) -> Point { Point { x: @left, y: @top } }

pub fn Bounds.has(self, point: Point) -> Bool {
  @left <= point.x <= @right and @top <= point.y <= @bottom
}

pub fn Bounds.has_off_border(self, point: Point) -> Bool {
  @left < point.x < @right and @top < point.y < @bottom
}

// Whether the segment has any point in the rectangle or on its border.
pub inline fn Bounds.is_touched_by(self, segment: Segment) -> Bool {
  proved require @is_in_range(), segment.is_in_range()
  claim never panics
  claim result == @meets(segment)

  // No segment that reaches a side is missed.
  claim if @left <= @right and segment.across_x(@left).is_within(@top, @bottom) { result }
  claim if @left <= @right and segment.across_x(@right).is_within(@top, @bottom) { result }
  claim if @top <= @bottom and segment.across_y(@top).is_within(@left, @right) { result }
  claim if @top <= @bottom and segment.across_y(@bottom).is_within(@left, @right) { result }

  Segment { from, to } = segment
  proof meets_by_corners(self, segment)
  proof passes_between_corners(from.x, from.y, to.x, to.y, @left, self)
  proof passes_between_corners(from.x, from.y, to.x, to.y, @right, self)
  spec flipped = Bounds { left: @top, top: @left, right: @bottom, bottom: @right }
  proof passes_between_corners(from.y, from.x, to.y, to.x, @top, flipped)
  proof passes_between_corners(from.y, from.x, to.y, to.x, @bottom, flipped)

  if max(from.x, to.x) < @left or min(from.x, to.x) > @right { return false }
  if max(from.y, to.y) < @top or min(from.y, to.y) > @bottom { return false }
  if @has(from) { return true }

  (least, most) = @turns_to_corners(segment)
  least <= 0 <= most
}

// Whether the segment has any point that's in the rectangle and off its border.
pub fn Bounds.is_entered_by(self, segment: Segment) -> Bool {
  proved require @is_in_range(), segment.is_in_range()
  claim never panics
  claim if @left < @right and @top < @bottom { result == @is_crossed_by(segment) }

  proof crossed_by_corners(self, segment)

  Segment { from, to } = segment
  if max(from.x, to.x) <= @left or min(from.x, to.x) >= @right { return false }
  if max(from.y, to.y) <= @top or min(from.y, to.y) >= @bottom { return false }
  if @has_off_border(from) { return true }

  (least, most) = @turns_to_corners(segment)
  least < 0 < most
}

// The turns to the corner that's farthest to the segment's left, and to the one farthest right.
inline fn Bounds.turns_to_corners(self, segment: Segment) -> (i128, i128) {
  proved require @is_in_range(), segment.is_in_range()
  claim never panics
  claim result.0 == @least_turn(segment) and result.1 == @most_turn(segment)

  (x0, x1) = if segment.from.y < segment.to.y { (@right, @left) } else { (@left, @right) }
  (y0, y1) = if segment.from.x < segment.to.x { (@top, @bottom) } else { (@bottom, @top) }
  (segment.turn_to(x0, y0), segment.turn_to(x1, y1))
}

// Returns the part of a segment that's in the rectangle. Always pass an original segment, and never
// one that was clipped before, or rounding would add up and neighbors would disagree.
pub fn Bounds.clip(self, segment: Segment) -> Segment {
  proved require @is_in_range(), segment.is_in_range(), @meets(segment)
  claim never panics
  claim result == @part_of(segment)

  proof holds_both_ends(self, segment)
  Segment { from: @first_point_of(segment), to: @first_point_of(segment.reversed()) }
}

// Where a segment that touches the rectangle first does so.
pub fn Bounds.first_point_of(self, segment: Segment) -> Point {
  proved require @is_in_range(), segment.is_in_range(), @meets(segment)
  claim never panics
  claim result == @part_of(segment).from

  // A segment that comes in across a side does so at its true crossing, rounded.
  claim if @left < @right
      and segment.from.x <= @left
      and segment.across_x(@left).is_within(@top, @bottom) {
    result.x == @left and segment.across_x(@left).rounds_to(result.y)
  }

  claim if @left < @right
      and segment.from.x >= @right
      and segment.across_x(@right).is_within(@top, @bottom) {
    result.x == @right and segment.across_x(@right).rounds_to(result.y)
  }

  claim if @top < @bottom
      and segment.from.y <= @top
      and segment.across_y(@top).is_within(@left, @right) {
    result.y == @top and segment.across_y(@top).rounds_to(result.x)
  }

  claim if @top < @bottom
      and segment.from.y >= @bottom
      and segment.across_y(@bottom).is_within(@left, @right) {
    result.y == @bottom and segment.across_y(@bottom).rounds_to(result.x)
  }

  proof entry_by_corner(self, segment)
  proof enters_across_x(self, segment, if segment.from.x <= @left { @left } else { @right })
  proof enters_across_y(self, segment, if segment.from.y <= @top { @top } else { @bottom })
  from = segment.from
  if @has(from) { return from }

  // The segment comes in by one of the sides that face its start.
  x = if from.x < @left { @left } else { @right }
  y = if from.y < @top { @top } else { @bottom }
  if @top <= from.y <= @bottom { return segment.at_x(x) }
  if @left <= from.x <= @right { return segment.at_y(y) }

  // Two sides face it, so it depends on which way the segment passes the corner between them.
  turn = segment.turn_to(x, y)
  is_on_main_diagonal = (from.x < @left) == (from.y < @top)
  if (turn < 0) == is_on_main_diagonal { segment.at_x(x) } else { segment.at_y(y) }
}

// Returns a segment's seam points: the places in the rectangle at which it reaches the line of one
// of the square's sides. They're rounded as cuts are, in the segment's order, and not repeated. A
// level or upright segment has none, since rounding can't move it.
pub fn Bounds.seam_points(self, square: Bounds, segment: Segment) -> List<Point> {
  require @left <= @right, @top <= @bottom

  // No crossing is missed, and none is made up.
  proved require @is_in_range(), segment.is_in_range(), square.is_in_range()
  claim never panics
  claim every point: Point { result.has(point) == @is_seam_point(square, segment, point) }
  claim if @contains(square) and square.has_area() { result == @seams(square, segment) }

  Segment { from, to } = segment
  if from.x == to.x or from.y == to.y { return [] }

  var points = List<Point>()
  if @crossing_of_x(segment, square.left) is some(point) { points.push(point) }
  if @crossing_of_x(segment, square.right) is some(point) { points.push(point) }
  if @crossing_of_y(segment, square.top) is some(point) { points.push(point) }
  if @crossing_of_y(segment, square.bottom) is some(point) { points.push(point) }
  prove every point: Point { points.has(point) == @is_seam_point(square, segment, point) }

  spec found = points

  // Rounding never makes x or y go backward, so this is the order of the true crossings.
  points.sort_by(point => (point.x - from.x).abs() + (point.y - from.y).abs())
  prove if @contains(square) and square.has_area() { points == segment.in_order(found) } by {
    seams_sort_one_way(self, square, segment, found, points)
  }

  points.dedup()
  points
}

fn Bounds.crossing_of_x(self, segment: Segment, x: Int) -> Point? {
  proved require @top <= @bottom, segment.is_slanted()
  proved require @is_in_range(),
    segment.is_in_range(),
    limits.window_start <= x <= limits.window_end
  claim never panics
  claim every point: Point { (result == point) == @has_crossing_of_x(segment, x, point) }
  claim @seams_at_x(segment, x) == if result is some(point) { [point] } else { [] }

  proof meets_an_upright_line(Bounds { ..self, left: x, right: x }, segment)
  if Bounds { ..self, left: x, right: x }.is_touched_by(segment) { segment.at_x(x) } else { none }
}

fn Bounds.crossing_of_y(self, segment: Segment, y: Int) -> Point? {
  proved require @left <= @right, segment.is_slanted()
  proved require @is_in_range(),
    segment.is_in_range(),
    limits.window_start <= y <= limits.window_end
  claim never panics
  claim every point: Point { (result == point) == @has_crossing_of_y(segment, y, point) }
  claim @seams_at_y(segment, y) == if result is some(point) { [point] } else { [] }

  proof meets_a_level_line(Bounds { ..self, top: y, bottom: y }, segment)
  if Bounds { ..self, top: y, bottom: y }.is_touched_by(segment) { segment.at_y(y) } else { none }
}

pub spec fn Segment.is_slanted(self) -> Bool { @from.x != @to.x and @from.y != @to.y }

spec fn Bounds.is_seam_point(self, square: Bounds, segment: Segment, point: Point) -> Bool {
  is_crossing = @has_crossing_of_x(segment, square.left, point)
    or @has_crossing_of_x(segment, square.right, point)
    or @has_crossing_of_y(segment, square.top, point)
    or @has_crossing_of_y(segment, square.bottom, point)
  segment.is_slanted() and is_crossing
}

// Whether the segment crosses an upright line between the rectangle's top and bottom, at a place
// that rounds to the point.
spec fn Bounds.has_crossing_of_x(self, segment: Segment, x: Int, point: Point) -> Bool {
  exact = segment.across_x(x)
  exact.is_within(@top, @bottom) and point.x == x and exact.rounds_to(point.y)
}

spec fn Bounds.has_crossing_of_y(self, segment: Segment, y: Int, point: Point) -> Bool {
  exact = segment.across_y(y)
  exact.is_within(@left, @right) and point.y == y and exact.rounds_to(point.x)
}

// The turn to a corner says on which side of it the line crosses the two lines through the corner.
// If the turn is zero, both crossings are at the corner.
proof fn crossings_near_corner(segment: Segment, x: Int, y: Int, turn: Int) {
  spec (a, b) = (segment.from, segment.to)
  spec (upright, level) = (segment.across_x(x), segment.across_y(y))

  require turn == (b.x - a.x) * (y - a.y) - (b.y - a.y) * (x - a.x)

  claim y * upright.denominator - upright.numerator == if a.x < b.x { turn } else { -turn }
  claim x * level.denominator - level.numerator == if a.y < b.y { -turn } else { turn }
  claim if turn == 0 {
    every n: Int {
      (if upright.rounds_to(n) { n == y }) and (if level.rounds_to(n) { n == x })
    }
  }
}

// A segment that crosses an upright line inside a rectangle overlaps it in y, and has a corner on
// each side of it.
proof fn passes_between_corners(x0: Int, y0: Int, x1: Int, y1: Int, x: Int, bounds: Bounds) {
  spec (dx, dy) = (x1 - x0, y1 - y0)
  spec least_x = if dy > 0 { bounds.right } else { bounds.left }
  spec least_y = if dx > 0 { bounds.top } else { bounds.bottom }
  spec most_x = if dy > 0 { bounds.left } else { bounds.right }
  spec most_y = if dx > 0 { bounds.bottom } else { bounds.top }
  spec is_crossed = bounds.left <= x <= bounds.right
    and exact_crossing(x0, y0, x1, y1, x).is_within(bounds.top, bounds.bottom)
  claim if is_crossed { max(y0, y1) >= bounds.top and min(y0, y1) <= bounds.bottom }
  claim if is_crossed { dx * (least_y - y0) <= dy * (least_x - x0) }
  claim if is_crossed { dx * (most_y - y0) >= dy * (most_x - x0) }
}
