// Measures what a tile shows in steps, in place of the drawing's units.
part proofs/scaling

import ./geometry { Bounds, Point, is_rounded }
import ./lines { LinePart }
import ./polygons { Polygon }
import ./rim { Vertex, is_ring_in }
import ./shapes { Piece }
import ./tallies { start_of, tidied, zero }

pub const max_extent = 65_536
pub const max_margin_steps = 1_000_000

// There are `extent` steps along a tile's side. `side` and `margin` are in the drawing's units.
pub data Scale { extent: Int, side: Int, margin: Int }

pub spec fn Scale.is_valid(self) -> Bool {
  1 <= @extent <= 65_536
    and 1 <= @side <= 1 << 61
    and 0 <= @margin <= 1 << 61
    and @margin * @extent <= @side * 1_000_000
}

// The tile and its margin, in units.
pub spec fn Scale.bounds(self) -> Bounds {
  if not @is_valid() { return step_limits() }
  Bounds { left: -@margin, top: -@margin, right: @side + @margin, bottom: @side + @margin }
}

// No tile's steps go beyond these.
pub spec fn step_limits() -> Bounds {
  Bounds { left: -1_000_000, top: -1_000_000, right: 1_065_536, bottom: 1_065_536 }
}

pub spec fn Scale.nearest_step(self, units: Int) -> Int {
  opaque

  claim -1_000_000 <= result <= 1_065_536
  claim if @is_valid() and -@margin <= units <= @side + @margin {
    is_rounded(result, units * @extent, @side)
  }

  if not (@is_valid() and -@margin <= units <= @side + @margin) { return 0 }
  prove -1_000_000 * @side <= units * @extent <= 1_065_536 * @side
  (2 * units * @extent + @side).floor_div(2 * @side)
}

pub spec fn Scale.place_of(self, point: Point) -> Point {
  Point { x: @nearest_step(point.x), y: @nearest_step(point.y) }
}

// Whether `shown` is a piece in steps. It has all the parts or rings that don't come to one place,
// in order, and is none if there aren't any.
pub spec fn Scale.gives(self, piece: Piece, shown: Piece?) -> Bool {
  opaque

  match (piece, shown) {
    (:point(point), some(:point(place))) => place == @place_of(point)
    (:line(parts), none) => @gives_parts(parts, [])
    (:line(parts), some(:line(kept))) => kept.size > 0 and @gives_parts(parts, kept)
    (:polygon(polygon), none) => @gives_rings(polygon.rings, [])
    (:polygon(polygon), some(:polygon(kept))) => kept.rings.size > 0
      and kept.fills_tile == polygon.fills_tile
      and @gives_rings(polygon.rings, kept.rings)
    else => false
  }
}

spec fn Scale.gives_parts(self, parts: [LinePart], kept: [LinePart]) -> Bool {
  seen = parts.filter(part => not @hides_part(part))
  kept.size == seen.size and every i, part in seen { @gives_part(part, kept[i]) }
}

spec fn Scale.gives_part(self, part: LinePart, kept: LinePart) -> Bool {
  places = part.points.map(point => @place_of(point))
  kept.points == (if is_dot(part) { places } else { places.deduped() })
    and kept.is_start_artificial == part.is_start_artificial
    and kept.is_end_artificial == part.is_end_artificial
}

spec fn is_dot(part: LinePart) -> Bool {
  part.points.size == 2 and part.points[0] == part.points[1]
}

spec fn Scale.hides_part(self, part: LinePart) -> Bool {
  not is_dot(part) and every point in part.points { @place_of(point) == @place_of(part.points[0]) }
}

spec fn Scale.gives_rings(self, rings: [List<Vertex>], kept: [List<Vertex>]) -> Bool {
  seen = rings.filter(ring => not @hides_ring(ring))
  kept.size == seen.size and every i, ring in seen { kept[i] == @ring_of(ring) }
}

pub spec fn Scale.ring_of(self, ring: [Vertex]) -> [Vertex] {
  moved = ring.map(vertex => Vertex { ..vertex, point: @place_of(vertex.point) })
  tidied(moved, start_of(moved, zero()))
}

pub spec fn Scale.hides_ring(self, ring: [Vertex]) -> Bool {
  every vertex in ring { @place_of(vertex.point) == @place_of(ring[0].point) }
}

pub fn Scale.has_narrow_margin(self) -> Bool {
  claim never panics
  claim result == (@margin * @extent <= @side * 1_000_000)

  i128(@margin) * @extent <= i128(@side) * max_margin_steps
}

// A half goes up, and not away from zero, so that a place is rounded the same way in two
// neighboring tiles, though its coordinates there have different signs.
fn Scale.steps(self, units: Int) -> Int {
  proved require @is_valid(), -@margin <= units <= @side + @margin
  claim never panics
  claim result == @nearest_step(units)

  Int((2 * i128(units) * @extent + @side).floor_div(2 * i128(@side)))
}

pub fn Scale.point(self, point: Point) -> Point {
  proved require @is_valid(), @bounds().has(point)
  claim never panics
  claim result == @place_of(point)

  Point { x: @steps(point.x), y: @steps(point.y) }
}

// Returns none if all of the piece comes to single places.
pub fn Scale.piece(self, piece: Piece) -> Piece? {
  proved require @is_valid(), piece.is_within(@bounds())
  claim never panics
  claim @gives(piece, result)
  claim if result is some(shown) { is_drawable(shown) }

  match piece {
    :point(point) => :point(@point(point))
    :line(parts) => {
      kept = @parts(parts)
      if kept.is_empty() { none } else { :line(kept) }
    }
    :polygon(polygon) => {
      rings = @rings(polygon.rings)
      if rings.is_empty() { none } else { :polygon(Polygon { ..polygon, rings }) }
    }
  }
}

// Whether a piece is within the limits on steps, and none of its parts or rings is empty.
pub spec fn is_drawable(piece: Piece) -> Bool {
  match piece {
    :point(_) => true
    :line(parts) => every part in parts {
      part.points.size > 0 and step_limits().has_all(part.points)
    }
    :polygon(polygon) => every ring in polygon.rings {
      ring.size > 0 and is_ring_in(step_limits(), ring)
    }
  }
}

fn Scale.parts(self, parts: [LinePart]) -> List<LinePart> {
  proved require @is_valid(), every part in parts { @bounds().has_all(part.points) }
  claim never panics
  claim @gives_parts(parts, result)
  claim every part in result { part.points.size > 0 and step_limits().has_all(part.points) }

  var kept = List<LinePart>()
  for part in parts {
    if @part(part) is some(scaled) { kept.push(scaled) }
  }

  kept
}

fn Scale.part(self, part: LinePart) -> LinePart? {
  proved require @is_valid(), @bounds().has_all(part.points)
  claim never panics
  claim (result is none) == @hides_part(part)
  claim if result is some(kept) {
    @gives_part(part, kept) and kept.points.size > 0 and step_limits().has_all(kept.points)
  }

  var points = part.points.map(point => @point(point))
  prove points == part.points.map(point => @place_of(point))
  proof one_place_is_left(points)
  was_dot = part.points.size == 2 and part.points[0] == part.points[1]
  if not was_dot { points.dedup() }
  if points.size < 2 { none } else { LinePart { ..part, points } }
}

fn Scale.rings(self, rings: [List<Vertex>]) -> List<List<Vertex>> {
  proved require @is_valid(), every ring in rings { is_ring_in(@bounds(), ring) }
  claim never panics
  claim @gives_rings(rings, result)
  claim every ring in result { ring.size > 0 and is_ring_in(step_limits(), ring) }

  var kept = List<List<Vertex>>()
  for ring in rings {
    scaled = @ring(ring)
    if not scaled.is_empty() { kept.push(scaled) }
  }

  kept
}

// A ring that comes to one place has no vertices left.
fn Scale.ring(self, ring: [Vertex]) -> List<Vertex> {
  proved require @is_valid(), is_ring_in(@bounds(), ring)
  claim never panics
  claim result == @ring_of(ring) and is_ring_in(step_limits(), result)
  claim result.is_empty() == @hides_ring(ring)
  claim has_no_repeats(result, start_of(result, zero()))

  var scaled = ring.map(vertex => Vertex { ..vertex, point: @point(vertex.point) })
  prove scaled == ring.map(vertex => Vertex { ..vertex, point: @place_of(vertex.point) })
  spec moved = scaled
  proof tidying_drops_repeats(moved, start_of(moved, zero()))
  if not scaled.is_empty() { polygons.tidy(edit scaled, Point { x: 0, y: 0 }) }
  prove scaled == tidied(moved, start_of(moved, zero()))
  scaled
}

// Whether each edge of a path has some length. The last one runs to `end`.
pub spec fn has_no_repeats(path: [Vertex], end: Point) -> Bool {
  every i, vertex in path {
    vertex.point != if i + 1 < path.size { path[i + 1].point } else { end }
  }
}
