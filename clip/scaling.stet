// Measures what a tile shows in steps, in place of the drawing's units.
part proofs/scaling

import ./geometry { Bounds, Point, Segment, is_rounded }
import ./limits
import ./lines { LinePart }
import ./rim { Vertex, edge_of, is_ring_in }
import ./shapes { Piece }
import ./tallies { start_of, tidied, zero }

// Claims have their own copies of these, in limits.stet.
pub const max_extent = 65_536
pub const max_margin_steps = 1_000_000

// There are `extent` steps along a tile's side. `side` and `margin` are in the drawing's units.
pub data Scale { extent: Int, side: Int, margin: Int }

pub spec fn Scale.is_valid(self) -> Bool {
  1 <= @extent <= limits.extent
    and 1 <= @side <= limits.side
    and 0 <= @margin <= limits.margin
    and @margin * @extent <= @side * limits.margin_steps
}

// The tile and its margin, in units.
pub spec fn Scale.bounds(self) -> Bounds {
  if not @is_valid() { return step_bounds() }
  Bounds { left: -@margin, top: -@margin, right: @side + @margin, bottom: @side + @margin }
}

// No tile's steps go beyond these.
pub spec fn step_bounds() -> Bounds {
  Bounds {
    left: limits.first_step,
    top: limits.first_step,
    right: limits.last_step,
    bottom: limits.last_step,
  }
}

pub spec fn Scale.nearest_step(self, units: Int) -> Int {
  opaque

  claim limits.first_step <= result <= limits.last_step
  claim if @is_valid() and -@margin <= units <= @side + @margin {
    is_rounded(result, units * @extent, @side)
  }

  if not (@is_valid() and -@margin <= units <= @side + @margin) { return 0 }
  prove limits.first_step * @side <= units * @extent <= limits.last_step * @side
  (2 * units * @extent + @side).floor_div(2 * @side)
}

pub spec fn Scale.place_of(self, point: Point) -> Point {
  Point { x: @nearest_step(point.x), y: @nearest_step(point.y) }
}

// Whether `shown` is a piece in steps. It has all the parts or rings that don't come to one place,
// in order, and is none if there aren't any.
pub spec fn Scale.gives(self, piece: Piece, shown: Piece?) -> Bool {
  opaque

  match (piece, shown) {
    (:point(point), some(:point(place))) => place == @place_of(point)
    (:line(parts), none) => @gives_parts(parts, [])
    (:line(parts), some(:line(kept))) => kept.size > 0 and @gives_parts(parts, kept)
    (:polygon(polygon), none) => @gives_rings(polygon.rings, [])
    (:polygon(polygon), some(:polygon(kept))) => kept.rings.size > 0
      and kept.fills_tile == polygon.fills_tile
      and @gives_rings(polygon.rings, kept.rings)
    else => false
  }
}

pub spec fn Scale.gives_parts(self, parts: [LinePart], kept: [LinePart]) -> Bool {
  seen = parts.filter(part => not @hides_part(part))
  kept.size == seen.size and every i, part in seen { @gives_part(part, kept[i]) }
}

spec fn Scale.gives_part(self, part: LinePart, kept: LinePart) -> Bool {
  places = part.points.map(point => @place_of(point))
  kept.points == (if is_dot(part) { places } else { places.deduped() })
    and kept.is_start_artificial == part.is_start_artificial
    and kept.is_end_artificial == part.is_end_artificial
}

spec fn is_dot(part: LinePart) -> Bool {
  part.points.size == 2 and part.points[0] == part.points[1]
}

spec fn Scale.hides_part(self, part: LinePart) -> Bool {
  not is_dot(part) and every point in part.points { @place_of(point) == @place_of(part.points[0]) }
}

pub spec fn Scale.gives_rings(self, rings: [List<Vertex>], kept: [List<Vertex>]) -> Bool {
  seen = rings.filter(ring => not @hides_ring(ring))
  kept.size == seen.size and every i, ring in seen { kept[i] == @ring_of(ring) }
}

pub spec fn Scale.ring_of(self, ring: [Vertex]) -> [Vertex] {
  moved = ring.map(vertex => Vertex { ..vertex, point: @place_of(vertex.point) })
  tidied(moved, start_of(moved, zero()))
}

pub spec fn Scale.hides_ring(self, ring: [Vertex]) -> Bool {
  every vertex in ring { @place_of(vertex.point) == @place_of(ring[0].point) }
}

pub fn Scale.has_narrow_margin(self) -> Bool {
  claim never panics
  claim result == (@margin * @extent <= @side * limits.margin_steps)

  i128(@margin) * @extent <= i128(@side) * max_margin_steps
}

// A half goes up, and not away from zero, so that a place is rounded the same way in two
// neighboring tiles, though its coordinates there have different signs.
fn Scale.steps(self, units: Int) -> Int {
  proved require @is_valid(), -@margin <= units <= @side + @margin
  claim never panics
  claim result == @nearest_step(units)

  Int((2 * i128(units) * @extent + @side).floor_div(2 * i128(@side)))
}

pub fn Scale.point(self, point: Point) -> Point {
  proved require @is_valid(), @bounds().has(point)
  claim never panics
  claim result == @place_of(point)

  Point { x: @steps(point.x), y: @steps(point.y) }
}

// Returns none if the part comes to one place, unless it was already a dot.
pub fn Scale.part(self, part: LinePart) -> LinePart? {
  proved require @is_valid(), @bounds().has_all(part.points)
  claim never panics
  claim (result is none) == @hides_part(part)
  claim if result is some(kept) {
    @gives_part(part, kept) and kept.points.size > 0 and step_bounds().has_all(kept.points)
  }

  var points = part.points.map(point => @point(point))
  prove points == part.points.map(point => @place_of(point))
  proof one_place_is_left(points)
  was_dot = part.points.size == 2 and part.points[0] == part.points[1]
  if not was_dot { points.dedup() }
  if points.size < 2 { none } else { LinePart { ..part, points } }
}

// Returns an item for each scaled vertex whose edge has some length, so a ring that comes to one
// place has none. `make` is given the vertex and its edge as that was in units, which only a ring
// that's to be thinned needs to keep.
pub fn Scale.ring<Item: Plain>(
  self,
  ring: [Vertex],
  make: pure fn(Vertex, Segment) -> Item,
) -> List<Item> {
  proved require @is_valid(), is_ring_in(@bounds(), ring)

  spec scaled = @ring_of(ring)

  claim never panics
  claim result.size == scaled.size and every i, item in result {
    any edge: Segment { identical(item, make(scaled[i], edge)) }
  }

  claim is_ring_in(step_bounds(), scaled) and has_no_repeats(scaled, start_of(scaled, zero()))
  claim result.is_empty() == @hides_ring(ring)

  spec moved = ring.map(vertex => Vertex { ..vertex, point: @place_of(vertex.point) })
  proof tidying_drops_repeats(moved, start_of(moved, zero()))
  first = ring.first() else return []
  start = @point(first.point)
  var items = List<Item>(), here = start
  items.reserve(ring.size)
  for index, vertex in ring {
    invariant here == start_of(moved[index..], start)
    invariant items.size == tidied(moved[..index], here).size and every i, item in items {
      any edge: Segment { identical(item, make(tidied(moved[..index], here)[i], edge)) }
    }

    edge = edge_of(ring, index)
    next = if index + 1 < ring.size { @point(edge.to) } else { start }
    if next != here { items.push(make(Vertex { ..vertex, point: here }, edge)) }
    here = next
  }

  items
}

// Whether each edge of a path has some length. The last one runs to `end`.
spec fn has_no_repeats(path: [Vertex], end: Point) -> Bool {
  every i, vertex in path {
    vertex.point != if i + 1 < path.size { path[i + 1].point } else { end }
  }
}
