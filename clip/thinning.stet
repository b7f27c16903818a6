// Drops the vertices that a scaled tile can do without, and keeps those that its seams need.
import ./geometry { Point }
import ./lines { LinePart }
import ./paths { Terms }
import ./polygons { Polygon }
import ./rim { Vertex, is_ring_in }
import ./scaling { is_drawable, step_limits }
import ./shapes { Piece }
import ./ties { Tie, are_ties_of, terms_along }

// How to thin one feature, in steps.
pub data Thinning { extent: Int, tolerance: Int }

// Whether `shown` is a piece with all its parts or rings, less some vertices that may go.
pub spec fn is_thinned(piece: Piece, shown: Piece, extent: Int, tolerance: Int) -> Bool {
  opaque

  match (piece, shown) {
    (:point(point), :point(kept)) => kept == point
    (:line(parts), :line(kept)) => kept.size == parts.size
      and every i, part in parts { is_thinned_part(part, kept[i], extent, tolerance) }
    (:polygon(polygon), :polygon(kept)) => kept.fills_tile == polygon.fills_tile
      and kept.rings.size == polygon.rings.size
      and every i, ring in polygon.rings { is_thinned_ring(ring, kept.rings[i], extent, tolerance) }
    else => false
  }
}

spec fn is_thinned_part(part: LinePart, shown: LinePart, extent: Int, tolerance: Int) -> Bool {
  shown.is_start_artificial == part.is_start_artificial
    and shown.is_end_artificial == part.is_end_artificial
    and any kept: List<Int> {
      may_keep(part.points, kept, extent, tolerance)
        and shown.points.size == kept.size
        and every j, index in kept { shown.points[j] == part.points[index] }
    }
}

// A ring may start at any of its vertices.
spec fn is_thinned_ring(ring: [Vertex], shown: [Vertex], extent: Int, tolerance: Int) -> Bool {
  any start in 0..ring.size {
    is_thinned_lap(ring[start..] + ring[..start + 1], shown, extent, tolerance)
  }
}

// A lap has a ring's first vertex again at its end. Both ends of an artificial edge stay, and a
// vertex keeps its flag.
spec fn is_thinned_lap(lap: [Vertex], shown: [Vertex], extent: Int, tolerance: Int) -> Bool {
  any kept: List<Int> {
    may_keep(lap.map(vertex => vertex.point), kept, extent, tolerance)
      and (every i in 0..lap.size - 1 {
        if lap[i].is_edge_artificial { kept.has(i) and kept.has(i + 1) }
      })
      and shown.size == kept.size - 1
      and every j, vertex in shown { vertex == lap[kept[j]] }
  }
}

// Whether it's enough to keep these of a path's vertices. They include each that's on the line
// through a side of the square, and both ends of each edge that crosses one.
spec fn may_keep(points: [Point], kept: [Int], extent: Int, tolerance: Int) -> Bool {
  paths.is_thinned(points, kept, tolerance)
    and (every i, point in points {
      if point.x == 0 or point.y == 0 or point.x == extent or point.y == extent { kept.has(i) }
    })
    and every i in 0..points.size - 1 {
      if crosses(points[i], points[i + 1], 0) or crosses(points[i], points[i + 1], extent) {
        kept.has(i) and kept.has(i + 1)
      }
    }
}

spec fn crosses(a: Point, b: Point, side: Int) -> Bool {
  min(a.x, b.x) < side < max(a.x, b.x) or min(a.y, b.y) < side < max(a.y, b.y)
}

spec fn is_needed(before: Point, point: Point, after: Point, side: Int) -> Bool {
  point.x == side or point.y == side or crosses(before, point, side) or crosses(point, after, side)
}

pub fn Thinning.piece(self, piece: Piece, ties: [List<Tie>]) -> Piece {
  proved require is_drawable(piece), are_ties_of(piece, ties), 0 <= @tolerance <= 65_536
  claim never panics
  claim is_thinned(piece, result, @extent, @tolerance)

  match piece {
    :point(_) => piece
    :line(parts) => :line(parts.map(part => @part(part)))
    :polygon(polygon) => {
      rings = List.filled_by(polygon.rings.size, i => @ring(polygon.rings[i], ties[i]))
      :polygon(Polygon { ..polygon, rings })
    }
  }
}

fn Thinning.part(self, part: LinePart) -> LinePart {
  proved require part.points.size > 0, step_limits().has_all(part.points), 0 <= @tolerance <= 65_536
  claim never panics
  claim is_thinned_part(part, result, @extent, @tolerance)

  points = part.points
  is_pinned = List.filled_by(points.size, i => {
    0 < i < points.size - 1 and @is_at_seam(points[i - 1], points[i], points[i + 1])
  })

  kept = paths.thin(points, is_pinned, @tolerance, Map())
  LinePart { ..part, points: items_at(points, kept) }
}

// A ring is thinned as a path that starts and ends at a pinned vertex.
fn Thinning.ring(self, ring: [Vertex], ties: [Tie]) -> List<Vertex> {
  proved require ring.size == ties.size > 0,
    is_ring_in(step_limits(), ring),
    0 <= @tolerance <= 65_536
  claim never panics
  claim is_thinned_ring(ring, result, @extent, @tolerance)

  pins = @pins_of(ring, ties)
  start = pins.find(true) else panic("every ring has a pinned vertex")
  (lap, is_pinned) = (ring[start..] + ring[..start + 1], pins[start..] + pins[..start + 1])

  @lap(lap, is_pinned, terms_along(ties[start..] + ties[..start + 1], is_pinned))
}

fn Thinning.lap(self, lap: [Vertex], is_pinned: [Bool], shared: Map<Int, Terms>) -> List<Vertex> {
  proved require lap.size == is_pinned.size > 0,
    is_ring_in(step_limits(), lap),
    0 <= @tolerance <= 65_536
  proved require every i in 1..lap.size - 1 {
    if must_stay(lap[i - 1], lap[i], lap[i + 1], @extent) { is_pinned[i] }
  }

  claim never panics
  claim is_thinned_lap(lap, result, @extent, @tolerance)

  points = lap.map(vertex => vertex.point)
  kept = paths.thin(points, is_pinned, @tolerance, shared)

  items_at(lap, kept[..kept.size - 1])
}

fn items_at<Item: Plain>(items: [Item], indexes: [Int]) -> List<Item> {
  proved require every index in indexes { 0 <= index < items.size }
  claim never panics
  claim result.size == indexes.size
    and every j, index in indexes { identical(result[j], items[index]) }

  indexes.map(index => items[index])
}

spec fn must_stay(before: Vertex, vertex: Vertex, after: Vertex, extent: Int) -> Bool {
  before.is_edge_artificial
    or vertex.is_edge_artificial
    or is_needed(before.point, vertex.point, after.point, 0)
    or is_needed(before.point, vertex.point, after.point, extent)
}

fn Thinning.pins_of(self, ring: [Vertex], ties: [Tie]) -> List<Bool> {
  proved require ring.size == ties.size > 0, is_ring_in(step_limits(), ring)
  claim never panics
  claim result.size == ring.size and result.has(true)
  claim every i, vertex in ring {
    before = ring[if i > 0 { i - 1 } else { ring.size - 1 }]
    after = ring[if i + 1 < ring.size { i + 1 } else { 0 }]
    if must_stay(before, vertex, after, @extent) { result[i] }
  }

  pins = List.filled_by(ring.size, i => {
    before = ring[if i > 0 { i - 1 } else { ring.size - 1 }]
    after = ring[if i + 1 < ring.size { i + 1 } else { 0 }]
    before.is_edge_artificial
      or ring[i].is_edge_artificial
      or @is_at_seam(before.point, ring[i].point, after.point)
      or ties[i].pins(before.point, ring[i].point, after.point)
  })

  if pins.has(true) { return pins }

  // An island and the hole that it fills both choose this place, wherever they start.
  var least = 0
  for i, vertex in ring {
    if vertex.point.is_before(ring[least].point) { least = i }
  }

  anchors = ring.map(vertex => vertex.point == ring[least].point)
  anchors
}

// Whether a vertex is on the line through a side of the tile's square, or has an edge across one.
fn Thinning.is_at_seam(self, before: Point, point: Point, after: Point) -> Bool {
  claim result == (is_needed(before, point, after, 0) or is_needed(before, point, after, @extent))

  [0, @extent].any(side => {
    is_at_side(before.x, point.x, after.x, side) or is_at_side(before.y, point.y, after.y, side)
  })
}

fn is_at_side(before: Int, here: Int, after: Int, side: Int) -> Bool {
  here == side or min(before, after) < side < here or here < side < max(before, after)
}
