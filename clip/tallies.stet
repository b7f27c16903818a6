// Counts how often rings and paths have an edge. Only claims use this.
import ./geometry { Point, Segment }
import ./rim { Vertex }

// An edge with its flag, in the drawing's coordinates. It counts in either direction, and never if
// it has no length.
pub data Edge { segment: Segment, is_artificial: Bool }

pub spec fn zero() -> Point { Point { x: 0, y: 0 } }

// The two points are measured from `origin`.
pub spec fn Edge.count_between(
  self,
  a: Point,
  b: Point,
  is_artificial: Bool,
  origin: Point,
) -> Int {
  Segment { from, to } = @segment
  is_forward = is_at(a, origin, from) and is_at(b, origin, to)
  is_backward = is_at(b, origin, from) and is_at(a, origin, to)
  Int(a != b and @is_artificial == is_artificial and (is_forward or is_backward))
}

pub spec fn is_at(offset: Point, origin: Point, point: Point) -> Bool {
  origin.x + offset.x == point.x and origin.y + offset.y == point.y
}

// The last vertex's edge runs to `end`.
pub spec fn Edge.count_in_path(self, path: [Vertex], end: Point, origin: Point) -> Int {
  claim result >= 0
  claim if @segment.from == @segment.to { result == 0 }

  last = path.last() else return 0
  @count_in_path(path[..path.size - 1], last.point, origin)
    + @count_between(last.point, end, last.is_edge_artificial, origin)
}

pub spec fn start_of(path: [Vertex], end: Point) -> Point {
  if path.size > 0 { path[0].point } else { end }
}

pub spec fn Edge.count_in_ring(self, ring: [Vertex], origin: Point) -> Int {
  @count_in_path(ring, start_of(ring, origin), origin)
}

pub spec fn Edge.count_in_rings(self, rings: [List<Vertex>], origin: Point) -> Int {
  rings.sum(ring => @count_in_ring(ring, origin))
}

// The edges between these points are all real.
pub spec fn Edge.count_along(self, points: [Point]) -> Int {
  claim result >= 0
  claim if result > 0 {
    not @is_artificial and points.has(@segment.from) and points.has(@segment.to)
  }

  if points.size < 2 { return 0 }
  @count_along(points[..points.size - 1])
    + @count_between(points[points.size - 2], points[points.size - 1], false, zero())
}

pub proof fn counts_join(edge: Edge, a: [Point], b: [Point]) {
  require a.size > 0, b.first() == a.last()
  claim edge.count_along(a + b) == edge.count_along(a) + edge.count_along(b)
  claim edge.count_along(a + b[1..]) == edge.count_along(a) + edge.count_along(b)

  if b.size > 1 { counts_join(edge, a, b[..b.size - 1]) }
}

pub proof fn counts_backward(edge: Edge, points: [Point]) {
  claim edge.count_along(points.reversed()) == edge.count_along(points)

  if points.size >= 2 {
    counts_backward(edge, points[1..])
    counts_join(edge, points[..2], points[1..])
  }
}

pub spec fn all_real(points: [Point]) -> [Vertex] {
  points.map(point => Vertex { point, is_edge_artificial: false })
}

pub proof fn real_vertices_count(edge: Edge, path: [Vertex], points: [Point]) {
  require points.size > 0
  claim edge.count_in_path(path + all_real(points), points[points.size - 1], zero())
    == edge.count_in_path(path, points[0], zero()) + edge.count_along(points)

  if points.size > 1 { real_vertices_count(edge, path, points[..points.size - 1]) }
}

// A path without the vertices whose edges have no length.
pub spec fn tidied(path: [Vertex], end: Point) -> [Vertex] {
  claim result.size <= path.size
  claim start_of(result, end) == start_of(path, end)
  claim every vertex in result { path.has(vertex) }

  last = path.last() else return []
  tidied(path[..path.size - 1], last.point) + if last.point == end { [] } else { [last] }
}

pub proof fn tidying_keeps_counts(edge: Edge, path: [Vertex], end: Point) {
  claim edge.count_in_path(tidied(path, end), end, zero()) == edge.count_in_path(path, end, zero())

  if path.last() is some(last) {
    tidying_keeps_counts(edge, path[..path.size - 1], last.point)
  }
}

pub spec fn is_local_copy(moved: [Vertex], origin: Point, path: [Vertex]) -> Bool {
  moved.size == path.size and every i, vertex in moved {
    is_at(vertex.point, origin, path[i].point)
      and vertex.is_edge_artificial == path[i].is_edge_artificial
  }
}

pub proof fn moving_keeps_counts(
  edge: Edge,
  moved: [Vertex],
  moved_end: Point,
  origin: Point,
  path: [Vertex],
  end: Point,
) {
  require is_local_copy(moved, origin, path), path.is_empty() or is_at(moved_end, origin, end)
  claim edge.count_in_path(moved, moved_end, origin) == edge.count_in_path(path, end, zero())

  last = path.size - 1
  if last >= 0 {
    moving_keeps_counts(
      edge,
      moved[..last],
      moved[last].point,
      origin,
      path[..last],
      path[last].point,
    )
  }
}

pub proof fn is_counted_somewhere(edge: Edge, path: [Vertex], end: Point) {
  require every i, vertex in path {
    edge.count_between(
      vertex.point,
      if i + 1 < path.size { path[i + 1].point } else { end },
      vertex.is_edge_artificial,
      zero(),
    ) == 0
  }

  claim edge.count_in_path(path, end, zero()) == 0

  if path.last() is some(last) {
    is_counted_somewhere(edge, path[..path.size - 1], last.point)
  }
}

pub proof fn each_edge_is_counted(edge: Edge, path: [Vertex], end: Point, origin: Point, at: Int) {
  require 0 <= at < path.size
  claim edge.count_in_path(path, end, origin) >= edge.count_between(
    path[at].point,
    if at + 1 < path.size { path[at + 1].point } else { end },
    path[at].is_edge_artificial,
    origin,
  )

  if at + 1 < path.size {
    each_edge_is_counted(edge, path[..path.size - 1], path[path.size - 1].point, origin, at)
  }
}
