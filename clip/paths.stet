// Chooses the vertices of a path that are enough to draw it within a tolerance.
//
// This is Douglas and Peucker's method: if an edge can't replace a span of vertices, split the span
// at the one that's farthest from it. Only the choice between two visits to one place depends on
// the path's direction, so rings that agree on a direction keep the same vertices where they meet.
part proofs/paths

import ./geometry { Along, Point, Segment }
import ./limits
import ./scaling { step_bounds }

// Splitting a zigzag at its farthest vertex only takes one off the end, which would take quadratic
// time. So after this many lopsided splits in a row, the next is made near the middle.
const patience = 8

spec fn is_in_steps(edge: Segment) -> Bool {
  step_bounds().has(edge.from) and step_bounds().has(edge.to)
}

// Vertices that are still to be thinned. They start at the last vertex that was kept.
type Span { end: Int, lopsided_splits: Int }

// Whether `kept` are the indexes of a path's vertices, from its first to its last, with only such
// gaps as an edge can replace.
pub spec fn is_thinned(points: [Point], kept: [Int], tolerance: Int) -> Bool {
  is_begun(points, kept, tolerance) and kept[kept.size - 1] == points.size - 1
}

// The same, but they may stop short of the path's last vertex.
pub spec fn is_begun(points: [Point], kept: [Int], tolerance: Int) -> Bool {
  kept.size > 0
    and kept[0] == 0
    and (every index in kept { 0 <= index < points.size })
    and every j in 1..kept.size { can_replace(points, kept[j - 1], kept[j], tolerance) }
}

// Whether an edge between two vertices has some length, and is within the tolerance of all those
// that it leaves out, if there are any.
spec fn can_replace(points: [Point], start: Int, end: Int, tolerance: Int) -> Bool {
  opaque

  0 <= start < end < points.size and every index in start + 1..end {
    points[start] != points[end]
      and Segment { from: points[start], to: points[end] }.passes_near(points[index], tolerance)
  }
}

// Thins the stretch of a path from the last vertex in `kept` to the one at `end`, and adds the
// indexes of those that stay. If it `is_backward`, they're the ones that would stay going the other
// way.
pub fn thin_up_to(
  end: Int,
  points: [Point],
  tolerance: Int,
  is_backward: Bool,
  edit kept: List<Int>,
) {
  proved require step_bounds().has_all(points), limits.allow_tolerance(tolerance)
  proved require kept.size > 0, 0 <= kept[kept.size - 1] < end < points.size
  claim never panics
  claim (old kept).is_prefix_of(kept) and kept[kept.size - 1] == end

  // The rest of the path may have been thinned by more.
  claim every looser: Int {
    if looser >= tolerance and is_begun(points, old kept, looser) { is_begun(points, kept, looser) }
  }

  var spans: List<Span> = [Span { end, lopsided_splits: 0 }]
  while spans.pop() is some(span) {
    invariant end == if spans.is_empty() { kept[kept.size - 1] } else { spans[0].end }
    invariant every waiting in spans {
      kept[kept.size - 1] < waiting.end <= end and 0 <= waiting.lopsided_splits <= patience
    }

    invariant every j in 0..spans.size {
      every i in 0..j { spans[j].end < spans[i].end }
    }

    start = kept[kept.size - 1]
    if span.split(start, points, tolerance, is_backward) is some(middle) {
      spans.push(span.subspan(start, middle, span.end))
      spans.push(span.subspan(start, start, middle))
    } else {
      prove every looser: Int {
        if looser >= tolerance { can_replace(points, start, span.end, looser) }
      } by {
        less_strays_no_further(points, start, span.end, tolerance, looser)
      }

      kept.push(span.end)
    }
  }
}

fn Span.subspan(self, start: Int, from: Int, to: Int) -> Span {
  proved require 0 <= start <= from < to <= @end <= limits.list_size, @lopsided_splits <= patience
  claim never panics

  is_lopsided = 4 * (to - from) > 3 * (@end - start)
  Span { end: to, lopsided_splits: if is_lopsided { @lopsided_splits + 1 } else { 0 } }
}

// Returns a vertex to keep, or none if one edge will do for the whole span. An edge of no length
// never does, which is why a ring can't shrink to one place.
fn Span.split(self, start: Int, points: [Point], tolerance: Int, is_backward: Bool) -> Int? {
  proved require step_bounds().has_all(points),
    limits.allow_tolerance(tolerance),
    0 <= start < @end < points.size
  claim never panics
  claim if result is some(middle) {
    start < middle < @end
      and (@lopsided_splits < patience
        or 4 * max(middle - start, @end - middle) <= 3 * (@end - start))
  } else {
    can_replace(points, start, @end, tolerance)
  }

  if @end == start + 1 { return none }

  edge = Segment { from: points[start], to: points[@end] }
  worst = farthest(points, start + 1, @end - 1, edge, is_backward)
  is_close = gap(edge, points[worst]) <= i128(tolerance * tolerance) * squared_length(edge)
  if is_close and edge.from != edge.to {
    prove every index in start + 1..@end { edge.passes_near(points[index], tolerance) } by {
      a_small_gap_is_near(edge, points[index], tolerance)
    }

    return none
  }

  if @lopsided_splits < patience { return worst }

  quarter = (@end - start).ceil_div(4)
  farthest(points, start + quarter, @end - quarter, edge, is_backward)
}

// Of vertices that are equally far, it chooses the least place, and then the first visit there, or
// going backward, the last.
fn farthest(points: [Point], first: Int, last: Int, edge: Segment, is_backward: Bool) -> Int {
  proved require step_bounds().has_all(points), is_in_steps(edge), 0 <= first <= last < points.size
  claim never panics
  claim first <= result <= last
  claim every index in first..last + 1 {
    exact_gap(edge, points[index]) <= exact_gap(edge, points[result])
  }

  var worst = first, widest = gap(edge, points[first])
  for index in first + 1..last + 1 {
    invariant first <= worst < index and widest == exact_gap(edge, points[worst])

    width = gap(edge, points[index])
    if width < widest { continue }

    (place, rival) = (points[index], points[worst])
    if width > widest or place.is_before(rival) or (is_backward and place == rival) {
      worst = index
      widest = width
    }
  }

  worst
}

// The square of a point's distance from the edge's nearest place. To keep it whole, it's multiplied
// by the square of the edge's length, if it has any.
fn gap(edge: Segment, point: Point) -> i128 {
  proved require is_in_steps(edge), step_bounds().has(point)
  claim never panics
  claim result == exact_gap(edge, point)

  (way, offset) = (edge.to.relative_to(edge.from), point.relative_to(edge.from))
  (along, length) = (way.x * offset.x + way.y * offset.y, squared_length(edge))
  if 0 < along < length { return squared(way.x * offset.y - way.y * offset.x) }

  nearest = if along <= 0 { edge.from } else { edge.to }
  i128(squared_length(Segment { from: nearest, to: point })) * max(length, 1)
}

// Steps differ by less than 2^21, so the sum of two squares is within 2^43.
fn squared_length(edge: Segment) -> Int {
  proved require is_in_steps(edge)
  claim never panics
  claim result == squared_distance(edge.from, edge.to) and 0 <= result <= 1 << 43

  way = edge.to.relative_to(edge.from)
  way.x * way.x + way.y * way.y
}

fn squared(number: Int) -> i128 {
  claim never panics
  claim result == number * number

  i128(number) * i128(number)
}
