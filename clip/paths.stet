// Chooses the vertices of a path that are enough to draw it within a tolerance.
//
// This is Douglas and Peucker's method: if an edge can't replace a run of vertices, split the run
// at the one that's farthest from it. No choice depends on the path's direction, so two rings that
// share a run keep the same vertices along it.
import ./geometry { Point, Segment }

// Splitting a zigzag at its farthest vertex only takes one off the end, which would take quadratic
// time. So after this many lopsided splits in a row, the next is made near the middle.
const patience = 8

// A run that's still to be thinned. It starts at the last vertex that was kept.
type Run { end: Int, lopsided_splits: Int }

// Returns the indexes of the vertices to keep, in order. They include the path's ends, and each
// vertex that's pinned.
pub fn thin(points: [Point], is_pinned: [Bool], tolerance: Int) -> List<Int> {
  var kept: List<Int> = [0]
  for end in 1..points.size {
    if is_pinned[end] or end == points.size - 1 { thin_up_to(end, points, tolerance, edit kept) }
  }

  kept
}

fn thin_up_to(end: Int, points: [Point], tolerance: Int, edit kept: List<Int>) {
  var runs: List<Run> = [Run { end, lopsided_splits: 0 }]
  while runs.pop() is some(run) {
    start = kept[kept.size - 1]
    if run.split(start, points, tolerance) is some(middle) {
      runs.push(run.piece(start, middle, run.end))
      runs.push(run.piece(start, start, middle))
    } else {
      kept.push(run.end)
    }
  }
}

fn Run.piece(self, start: Int, from: Int, to: Int) -> Run {
  is_lopsided = 4 * (to - from) > 3 * (@end - start)
  Run { end: to, lopsided_splits: if is_lopsided { @lopsided_splits + 1 } else { 0 } }
}

// Returns a vertex to keep, or none if one edge will do for the whole run. An edge of no length
// never does, which is why a ring can't shrink to one place.
fn Run.split(self, start: Int, points: [Point], tolerance: Int) -> Int? {
  if @end == start + 1 { return none }

  edge = Segment { from: points[start], to: points[@end] }
  worst = farthest(points, start + 1, @end - 1, edge)
  is_close = gap(edge, points[worst]) <= i128(tolerance * tolerance) * squared_length(edge)
  if is_close and edge.from != edge.to { return none }
  if @lopsided_splits < patience { return worst }

  quarter = (@end - start).ceil_div(4)
  farthest(points, start + quarter, @end - quarter, edge)
}

// A tie goes to the least place, and not to the first, which would depend on the direction.
fn farthest(points: [Point], first: Int, last: Int, edge: Segment) -> Int {
  var worst = first, widest = gap(edge, points[first])
  for index in first + 1..last + 1 {
    width = gap(edge, points[index])
    if width > widest or (width == widest and points[index].is_before(points[worst])) {
      worst = index
      widest = width
    }
  }

  worst
}

// The square of a point's distance from the edge's nearest place. To keep it whole, it's multiplied
// by the square of the edge's length, if it has any.
fn gap(edge: Segment, point: Point) -> i128 {
  (way, offset) = (edge.to.relative_to(edge.from), point.relative_to(edge.from))
  (along, length) = (way.x * offset.x + way.y * offset.y, squared_length(edge))
  if 0 < along < length {
    across = i128(way.x * offset.y - way.y * offset.x)
    return across * across
  }

  nearest = if along <= 0 { edge.from } else { edge.to }
  i128(squared_length(Segment { from: nearest, to: point })) * max(length, 1)
}

fn squared_length(edge: Segment) -> Int {
  way = edge.to.relative_to(edge.from)
  way.x * way.x + way.y * way.y
}
