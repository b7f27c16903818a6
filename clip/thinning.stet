// Drops the vertices that a scaled tile can do without, and keeps those that its seams need.
import ./geometry { Point }
import ./lines { LinePart }
import ./paths
import ./polygons { Polygon }
import ./rim { Vertex }
import ./shapes { Piece }

// All are in steps. `junctions` are where the runs that the tile's rings share end.
pub data Thinning { extent: Int, tolerance: Int, junctions: Set<Point> }

pub fn Thinning.piece(self, piece: Piece) -> Piece {
  match piece {
    :point(_) => piece
    :line(parts) => :line(parts.map(part => @part(part)))
    :polygon(polygon) =>
      :polygon(Polygon { ..polygon, rings: polygon.rings.map(ring => @ring(ring)) })
  }
}

fn Thinning.part(self, part: LinePart) -> LinePart {
  points = part.points
  is_pinned = List.filled_by(points.size, i => {
    0 < i < points.size - 1 and @is_at_seam(points[i - 1], points[i], points[i + 1])
  })

  LinePart { ..part, points: paths.thin(points, is_pinned, @tolerance).map(i => points[i]) }
}

// A ring is thinned as a path that starts and ends at a pinned vertex.
fn Thinning.ring(self, ring: [Vertex]) -> List<Vertex> {
  pins = @pins_of(ring)
  start = pins.find(true) else panic("every ring has a pinned vertex")
  lap = ring[start..] + ring[..start + 1]
  kept = paths.thin(lap.map(vertex => vertex.point), pins[start..] + pins[..start + 1], @tolerance)
  kept[..kept.size - 1].map(i => lap[i])
}

fn Thinning.pins_of(self, ring: [Vertex]) -> List<Bool> {
  pins = List.filled_by(ring.size, i => {
    before = ring[if i > 0 { i - 1 } else { ring.size - 1 }]
    after = ring[if i + 1 < ring.size { i + 1 } else { 0 }]
    before.is_edge_artificial
      or ring[i].is_edge_artificial
      or @is_at_seam(before.point, ring[i].point, after.point)
      or @junctions.has(ring[i].point)
  })

  if pins.has(true) { return pins }

  // An island and the hole that it fills both choose this place, wherever they start.
  var least = ring[0].point
  for vertex in ring {
    if vertex.point.is_before(least) { least = vertex.point }
  }

  ring.map(vertex => vertex.point == least)
}

// Whether a vertex is on the line through a side of the tile's square, or has an edge across one.
fn Thinning.is_at_seam(self, before: Point, point: Point, after: Point) -> Bool {
  [0, @extent].any(side => {
    is_at_side(before.x, point.x, after.x, side) or is_at_side(before.y, point.y, after.y, side)
  })
}

fn is_at_side(before: Int, here: Int, after: Int, side: Int) -> Bool {
  here == side or min(before, after) < side < here or here < side < max(before, after)
}
