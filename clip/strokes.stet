// The strokes that a tile should draw for an edge of a line or a polygon. Only claims use this.
import ./geometry { Point, Segment }
import ./grid { Window }

// The straight strokes that join some points, leaving out any of no length.
pub spec fn strokes_along(points: [Point]) -> [Segment] {
  if points.size < 2 { return [] }
  strokes_along(points[..points.size - 1])
    + stroke(points[points.size - 2], points[points.size - 1])
}

pub spec fn stroke(from: Point, to: Point) -> [Segment] {
  if from == to { [] } else { [Segment { from, to }] }
}

// An edge's vertices in a window: where it comes in, its seam points, and where it goes out.
pub spec fn path_of(window: Window, edge: Segment) -> [Point] {
  part = window.bounds.part_of(edge)
  [part.from] + seams_of(window, edge) + [part.to]
}

pub spec fn seams_of(window: Window, edge: Segment) -> [Point] {
  if window.has_margin() { window.bounds.seams(window.square, edge) } else { [] }
}

// A point in the tile's own coordinates. One that's outside the window is left as it is.
pub spec fn local(window: Window, point: Point) -> Point {
  if not (window.is_valid() and window.bounds.has(point)) { return point }
  Point { x: point.x - window.square.left, y: point.y - window.square.top }
}

pub spec fn all_local(window: Window, points: [Point]) -> [Point] {
  points.map(point => local(window, point))
}

pub spec fn strokes_of(window: Window, edge: Segment) -> [Segment] {
  opaque

  strokes_along(all_local(window, path_of(window, edge)))
}

// Every vertex is in the window, and is within half a unit of the original edge.
pub proof fn stays_on_the_edge(window: Window, edge: Segment) {
  require window.bounds.meets(edge), window.is_valid()
  claim every point in path_of(window, edge) { window.bounds.shows_point_of(edge, point) }
  claim every point in path_of(window, edge) {
    window.bounds.has(point) and window.bounds.part_of(edge).spans(point)
  }

  geometry.ends_are_shown(window.bounds, edge)
  prove every point in seams_of(window, edge) { window.bounds.shows_point_of(edge, point) } by {
    geometry.seam_is_shown(window.bounds, window.square, edge, point)
  }

  prove every point in path_of(window, edge) {
    window.bounds.has(point) and window.bounds.part_of(edge).spans(point)
  } by {
    geometry.shown_point_is_in_part(window.bounds, window.bounds, edge, point)
  }
}

pub proof fn strokes_join(a: [Point], b: [Point]) {
  require a.size > 0
  claim strokes_along(a + b) == strokes_along(a) + strokes_along([a[a.size - 1]] + b)

  if b.size > 0 { strokes_join(a, b[..b.size - 1]) }
}
