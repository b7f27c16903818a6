// Drops the vertices that a scaled tile can do without, and keeps those that its seams need.
import ./geometry { Point }
import ./holds { HeldVertex, vertices_of }
import ./limits
import ./lines { LinePart }
import ./paths
import ./rim { Vertex, is_ring_in }
import ./scaling { step_bounds }
import ./shapes { Piece }

// How to thin one feature, in steps.
pub data Thinning { extent: Int, tolerance: Int }

// Whether `shown` is a piece with all its parts or rings, less some vertices that may go.
pub spec fn is_thinned(piece: Piece, shown: Piece, extent: Int, tolerance: Int) -> Bool {
  opaque

  match (piece, shown) {
    (:point(point), :point(kept)) => kept == point
    (:line(parts), :line(kept)) => are_thinned_parts(parts, kept, extent, tolerance)
    (:polygon(polygon), :polygon(kept)) => kept.fills_tile == polygon.fills_tile
      and are_thinned_rings(polygon.rings, kept.rings, extent, tolerance)
    else => false
  }
}

pub spec fn are_thinned_parts(
  parts: [LinePart],
  shown: [LinePart],
  extent: Int,
  tolerance: Int,
) -> Bool {
  shown.size == parts.size
    and every i, part in parts { is_thinned_part(part, shown[i], extent, tolerance) }
}

spec fn is_thinned_part(part: LinePart, shown: LinePart, extent: Int, tolerance: Int) -> Bool {
  shown.is_start_artificial == part.is_start_artificial
    and shown.is_end_artificial == part.is_end_artificial
    and any kept: List<Int> {
      may_keep(part.points, kept, extent, tolerance)
        and shown.points.size == kept.size
        and every j, index in kept { shown.points[j] == part.points[index] }
    }
}

pub spec fn are_thinned_rings(
  rings: [List<Vertex>],
  shown: [List<Vertex>],
  extent: Int,
  tolerance: Int,
) -> Bool {
  shown.size == rings.size
    and every i, ring in rings { is_thinned_ring(ring, shown[i], extent, tolerance) }
}

// A ring may start at any of its vertices.
pub spec fn is_thinned_ring(ring: [Vertex], shown: [Vertex], extent: Int, tolerance: Int) -> Bool {
  any start in 0..ring.size {
    is_thinned_lap(ring[start..] + ring[..start + 1], shown, extent, tolerance)
  }
}

// A lap has a ring's first vertex again at its end. Both ends of an artificial edge stay, and a
// vertex keeps its flag.
spec fn is_thinned_lap(lap: [Vertex], shown: [Vertex], extent: Int, tolerance: Int) -> Bool {
  any kept: List<Int> {
    may_keep(lap.map(vertex => vertex.point), kept, extent, tolerance)
      and (every i in 0..lap.size - 1 {
        if lap[i].is_edge_artificial { kept.has(i) and kept.has(i + 1) }
      })
      and shown.size == kept.size - 1
      and every j, vertex in shown { vertex == lap[kept[j]] }
  }
}

// Whether it's enough to keep these of a path's vertices. They include each that's on the line
// through a side of the square, and both ends of each edge that crosses one.
spec fn may_keep(points: [Point], kept: [Int], extent: Int, tolerance: Int) -> Bool {
  paths.is_thinned(points, kept, tolerance)
    and (every i, point in points {
      if point.x == 0 or point.y == 0 or point.x == extent or point.y == extent { kept.has(i) }
    })
    and every i in 0..points.size - 1 {
      if crosses(points[i], points[i + 1], 0) or crosses(points[i], points[i + 1], extent) {
        kept.has(i) and kept.has(i + 1)
      }
    }
}

spec fn crosses(a: Point, b: Point, side: Int) -> Bool {
  min(a.x, b.x) < side < max(a.x, b.x) or min(a.y, b.y) < side < max(a.y, b.y)
}

spec fn is_needed(before: Point, point: Point, after: Point, side: Int) -> Bool {
  point.x == side or point.y == side or crosses(before, point, side) or crosses(point, after, side)
}

pub fn Thinning.part(self, part: LinePart) -> LinePart {
  proved require part.points.size > 0,
    step_bounds().has_all(part.points),
    limits.allow_tolerance(@tolerance)
  claim never panics
  claim is_thinned_part(part, result, @extent, @tolerance)

  points = part.points
  var kept: List<Int> = [0]
  for end in 1..points.size {
    invariant paths.is_begun(points, kept, @tolerance) and kept[kept.size - 1] < end
    invariant if end == points.size { kept[kept.size - 1] == end - 1 }
    invariant every i in 1..min(end, points.size - 1) {
      if is_needed(points[i - 1], points[i], points[i + 1], 0)
          or is_needed(points[i - 1], points[i], points[i + 1], @extent) {
        kept.has(i)
      }
    }

    if end == points.size - 1 or @is_at_seam(points[end - 1], points[end], points[end + 1]) {
      paths.thin_up_to(end, points, @tolerance, false, edit kept)
    }
  }

  LinePart { ..part, points: kept.map(index => points[index]) }
}

// A ring is thinned as a path that starts and ends at a fixed vertex.
pub fn Thinning.ring(self, take ring: List<HeldVertex>) -> List<Vertex> {
  proved require ring.size > 0,
    is_ring_in(step_bounds(), vertices_of(ring)),
    limits.allow_tolerance(@tolerance)
  claim never panics
  claim result.size > 0 and is_thinned_ring(vertices_of(old ring), result, @extent, @tolerance)

  @fix_needed_vertices(edit ring)
  if not ring.any(held => held.hold is :fixed) { fix_least_place(edit ring) }
  start = ring.find_where(held => held.hold is :fixed) else panic("every ring has a fixed vertex")
  lap = ring[start..] + ring[..start + 1]
  prove vertices_of(lap) == vertices_of(old ring)[start..] + vertices_of(old ring)[..start + 1]
  @lap(lap)
}

fn Thinning.lap(self, lap: [HeldVertex]) -> List<Vertex> {
  proved require lap.size > 1,
    is_ring_in(step_bounds(), vertices_of(lap)),
    limits.allow_tolerance(@tolerance)
  proved require lap[lap.size - 1].hold is :fixed
  proved require every i in 1..lap.size - 1 {
    if must_stay(lap[i - 1].vertex, lap[i].vertex, lap[i + 1].vertex, @extent) {
      lap[i].hold is :fixed
    }
  }

  claim never panics
  claim result.size > 0 and is_thinned_lap(vertices_of(lap), result, @extent, @tolerance)

  points = lap.map(held => held.vertex.point)
  prove points == vertices_of(lap).map(vertex => vertex.point)
  var kept: List<Int> = [0]
  for end in 1..lap.size {
    invariant paths.is_begun(points, kept, @tolerance) and kept[kept.size - 1] < end
    invariant if end == lap.size { kept[kept.size - 1] == end - 1 }
    invariant every i in 0..end {
      if lap[i].hold is :fixed { kept.has(i) }
    }

    if lap[end].hold is not :fixed { continue }
    stretch = lap[kept[kept.size - 1]..end]
    if holds.shared_tolerance(stretch[1..]) is some(shared) {
      paths.thin_up_to(end, points, min(shared, @tolerance), holds.is_backward(stretch), edit kept)
    } else {
      paths.thin_up_to(end, points, @tolerance, false, edit kept)
    }
  }

  kept[..kept.size - 1].map(index => lap[index].vertex)
}

spec fn must_stay(before: Vertex, vertex: Vertex, after: Vertex, extent: Int) -> Bool {
  before.is_edge_artificial
    or vertex.is_edge_artificial
    or is_needed(before.point, vertex.point, after.point, 0)
    or is_needed(before.point, vertex.point, after.point, extent)
}

// Fixes the vertices that the tile's seams, its artificial edges or a shared boundary need.
fn Thinning.fix_needed_vertices(self, edit ring: List<HeldVertex>) {
  proved require is_ring_in(step_bounds(), vertices_of(ring))
  claim never panics
  claim vertices_of(ring) == vertices_of(old ring)
  claim every i, held in ring {
    before = ring[if i > 0 { i - 1 } else { ring.size - 1 }].vertex
    after = ring[if i + 1 < ring.size { i + 1 } else { 0 }].vertex
    if must_stay(before, held.vertex, after, @extent) { held.hold is :fixed }
  }

  for i in 0..ring.size {
    before = ring[if i > 0 { i - 1 } else { ring.size - 1 }].vertex
    after = ring[if i + 1 < ring.size { i + 1 } else { 0 }].vertex
    HeldVertex { vertex, hold, .. } = ring[i]
    stays = before.is_edge_artificial
      or vertex.is_edge_artificial
      or @is_at_seam(before.point, vertex.point, after.point)
      or hold.keeps(before.point, vertex.point, after.point)
    if stays { ring[i].hold = :fixed }
  }
}

// An island and the hole that it fills both choose this place, wherever they start.
fn fix_least_place(edit ring: List<HeldVertex>) {
  proved require ring.size > 0
  claim never panics
  claim vertices_of(ring) == vertices_of(old ring)
  claim any held in ring { held.hold is :fixed }

  var least = 0
  for i, held in ring {
    if held.vertex.point.is_before(ring[least].vertex.point) { least = i }
  }

  place = ring[least].vertex.point
  for i in 0..ring.size {
    if ring[i].vertex.point == place { ring[i].hold = :fixed }
  }
}

// Whether a vertex is on the line through a side of the tile's square, or has an edge across one.
fn Thinning.is_at_seam(self, before: Point, point: Point, after: Point) -> Bool {
  claim result == (is_needed(before, point, after, 0) or is_needed(before, point, after, @extent))

  [0, @extent].any(side => {
    is_at_side(before.x, point.x, after.x, side) or is_at_side(before.y, point.y, after.y, side)
  })
}

fn is_at_side(before: Int, here: Int, after: Int, side: Int) -> Bool {
  here == side or min(before, after) < side < here or here < side < max(before, after)
}
