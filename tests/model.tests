// A slow, plain version of the geometry of clipping, scaling and thinning, which the tests compare
// the package with. It's exact, even in the largest world, and shares no code with the package.
import ../clip/geometry { Bounds, Point, Segment }

pub fn at(x: Int, y: Int) -> Point { Point { x, y } }

// A fraction of the way along a segment. `whole` is positive.
pub data Fraction { part: Int, whole: Int }

pub fn Fraction.is_below(self, other: Fraction) -> Bool {
  i128(@part) * other.whole < i128(other.part) * @whole
}

// The stretch of a segment that's in a rectangle.
pub data Stretch { first: Fraction, last: Fraction }

// How far inside each side the segment is, at its start and at its end.
fn depths(bounds: Bounds, segment: Segment) -> [(Int, Int); 4] {
  Segment { from, to } = segment
  [
    (from.x - bounds.left, to.x - bounds.left),
    (bounds.right - from.x, bounds.right - to.x),
    (from.y - bounds.top, to.y - bounds.top),
    (bounds.bottom - from.y, bounds.bottom - to.y),
  ]
}

pub fn stretch_in(bounds: Bounds, segment: Segment) -> Stretch? {
  var first = Fraction { part: 0, whole: 1 }, last = Fraction { part: 1, whole: 1 }
  for (start, end) in depths(bounds, segment) {
    if start < 0 and end < 0 { return none }
    meeting = Fraction { part: start.abs(), whole: (end - start).abs() }
    if start < 0 and first.is_below(meeting) { first = meeting }
    if end < 0 and meeting.is_below(last) { last = meeting }
  }

  if last.is_below(first) { none } else { Stretch { first, last } }
}

// Whether a segment has a point that's in a rectangle and off its border. If it has one, the middle
// of its stretch is one, and that's on a side only if both ends are.
pub fn enters(bounds: Bounds, segment: Segment) -> Bool {
  Stretch { first, last } = stretch_in(bounds, segment) else return false
  depths(bounds, segment).all(((start, end)) => {
    scaled(start, end, first) > 0 or scaled(start, end, last) > 0
  })
}

// The number that's a fraction of the way from one to another, times the fraction's `whole`.
fn scaled(start: Int, end: Int, along: Fraction) -> i128 {
  i128(start) * (along.whole - along.part) + i128(end) * along.part
}

fn nearest(start: Int, end: Int, along: Fraction) -> Int {
  exact = scaled(start, end, along)
  below = exact.floor_div(along.whole)
  Int(if 2 * (exact - below * along.whole) >= along.whole { below + 1 } else { below })
}

pub fn rounded(segment: Segment, stretch: Stretch) -> Segment {
  Segment { from, to } = segment
  Segment {
    from: at(nearest(from.x, to.x, stretch.first), nearest(from.y, to.y, stretch.first)),
    to: at(nearest(from.x, to.x, stretch.last), nearest(from.y, to.y, stretch.last)),
  }
}

// The vertices that a tile has for a stretch of an edge: its ends, and for a slanted edge, each
// place where it meets the line of one of the square's sides. None is repeated.
pub fn path(segment: Segment, stretch: Stretch, square: Bounds) -> List<Point> {
  Segment { from, to } = segment
  var stops: List<Fraction> = [stretch.first, stretch.last]
  if from.x != to.x and from.y != to.y {
    for (start, end) in depths(square, segment) {
      meeting = Fraction { part: start.abs(), whole: (end - start).abs() }
      is_crossed = start.sign() * end.sign() < 0
      if is_crossed and stretch.first.is_below(meeting) and meeting.is_below(stretch.last) {
        stops.push(meeting)
      }
    }
  }

  stops.sort_with((a, b) => a.is_below(b))
  var points = stops.map(stop => at(nearest(from.x, to.x, stop), nearest(from.y, to.y, stop)))
  points.dedup()
  points
}

pub fn edges_along(points: [Point]) -> List<Segment> {
  List.filled_by(points.size - 1, i => Segment { from: points[i], to: points[i + 1] })
}

pub fn edges_of(ring: [Point]) -> List<Segment> {
  List.filled_by(ring.size, i => Segment { from: ring[i], to: ring[(i + 1) % ring.size] })
}

// Whether a point is exactly on an edge, between its ends or at one.
pub fn is_on(edge: Segment, point: Point) -> Bool {
  (a, b) = (edge.from, edge.to)
  min(a.x, b.x) <= point.x <= max(a.x, b.x)
    and min(a.y, b.y) <= point.y <= max(a.y, b.y)
    and i128(b.x - a.x) * (point.y - a.y) == i128(b.y - a.y) * (point.x - a.x)
}

// Whether all of `part` is on an edge.
pub fn covers(edge: Segment, part: Segment) -> Bool {
  is_on(edge, part.from) and is_on(edge, part.to)
}

// The place (x / scale, y / scale).
pub data Sample { x: i128, y: i128, scale: i128 }

fn Sample.offset_to(self, point: Point) -> Sample {
  Sample { ..self, x: @scale * point.x - @x, y: @scale * point.y - @y }
}

// Twice the area that an edge sweeps clockwise around the sample, times the scale.
fn Sample.swept_by(self, edge: Segment) -> i128 {
  start = @offset_to(edge.from)
  start.x * (edge.to.y - edge.from.y) - start.y * (edge.to.x - edge.from.x)
}

// Whether some point of the edge is within half a unit of the sample, in both x and y.
pub fn Sample.is_near(self, edge: Segment) -> Bool {
  (a, b, half) = (@offset_to(edge.from), @offset_to(edge.to), @scale / 2)
  length = (edge.to.x - edge.from.x).abs() + (edge.to.y - edge.from.y).abs()
  min(a.x, b.x) <= half
    and max(a.x, b.x) >= -half
    and min(a.y, b.y) <= half
    and max(a.y, b.y) >= -half
    and @swept_by(edge).abs() <= half * length
}

// How many times the edges go clockwise around a sample, which mustn't be on any of them. It's
// inside them by the even-odd rule if that's odd.
pub fn winding(edges: [Segment], sample: Sample) -> Int {
  edges.sum(edge => {
    (a, b, area) = (sample.offset_to(edge.from), sample.offset_to(edge.to), sample.swept_by(edge))
    Int(a.y <= 0 < b.y and area > 0) - Int(b.y <= 0 < a.y and area < 0)
  })
}

// Scales a tile that's in the drawing's units.
pub data Ruler { extent: Int, side: Int }

fn Ruler.steps(self, units: Int) -> Int {
  exact = i128(units) * @extent
  Int(exact.floor_div(@side)) + Int(2 * exact.floor_mod(@side) >= @side)
}

pub fn Ruler.point(self, point: Point) -> Point { at(@steps(point.x), @steps(point.y)) }

// Whether `thin` is `full` without some vertices that may go. A path can be at one place many
// times, so this tries every way of matching the two.
pub fn is_thinned(full: [Point], stays: [Bool], thin: [Point], tolerance: Int) -> Bool {
  if full[0] != thin[0] { return false }

  var starts = Set.of([0])
  for edge in edges_along(thin) {
    var ends = Set<Int>()
    for start in starts {
      for end in start + 1..full.size {
        if full[end] == edge.to { ends.add(end) }
        if stays[end] or not is_near(full[end], edge, tolerance) { break }
      }
    }

    starts = ends
  }

  starts.has(full.size - 1)
}

// Whether a point is within the tolerance of either end of an edge, or of a place between them.
fn is_near(point: Point, edge: Segment, tolerance: Int) -> Bool {
  (a, b, limit) = (edge.from, edge.to, i128(tolerance) * tolerance)
  if dot(point, a, a) <= limit or dot(point, b, b) <= limit { return true }

  double_area = i128(a.x - point.x) * (b.y - point.y) - i128(a.y - point.y) * (b.x - point.x)
  dot(a, b, point) > 0
    and dot(b, a, point) > 0
    and double_area * double_area <= limit * dot(a, b, b)
}

// The dot product of the ways from one point to two others.
fn dot(from: Point, a: Point, b: Point) -> i128 {
  i128(a.x - from.x) * (b.x - from.x) + i128(a.y - from.y) * (b.y - from.y)
}
