// Measures what a tile shows in steps, in place of the drawing's units.
import ./geometry { Point }
import ./lines { LinePart }
import ./polygons { Polygon }
import ./rim { Vertex }
import ./shapes { Piece }

pub const max_extent = 65_536
pub const max_margin_steps = 1_000_000

// There are `extent` steps along a tile's side. `side` and `margin` are in the drawing's units.
pub data Scale { extent: Int, side: Int, margin: Int }

pub fn Scale.has_narrow_margin(self) -> Bool {
  i128(@margin) * @extent <= i128(@side) * max_margin_steps
}

// A half goes up, and not away from zero, so that a place is rounded the same way in two
// neighboring tiles, though its coordinates there have different signs.
fn Scale.steps(self, units: Int) -> Int {
  Int((2 * i128(units) * @extent + @side).floor_div(2 * i128(@side)))
}

pub fn Scale.point(self, point: Point) -> Point { Point { x: @steps(point.x), y: @steps(point.y) } }

// Returns none if all of the piece comes to single places.
pub fn Scale.piece(self, piece: Piece) -> Piece? {
  match piece {
    :point(point) => :point(@point(point))
    :line(parts) => {
      kept = parts.filter_map(part => @part(part))
      if kept.is_empty() { none } else { :line(kept) }
    }
    :polygon(polygon) => {
      var rings = polygon.rings.map(ring => @ring(ring))
      rings.retain(ring => not ring.is_empty())
      if rings.is_empty() { none } else { :polygon(Polygon { ..polygon, rings }) }
    }
  }
}

fn Scale.part(self, part: LinePart) -> LinePart? {
  var points = part.points.map(point => @point(point))
  is_dot = part.points.size == 2 and part.points[0] == part.points[1]
  if not is_dot { points.dedup() }
  if points.size < 2 { none } else { LinePart { ..part, points } }
}

// A ring that comes to one place has no vertices left.
pub fn Scale.ring(self, ring: [Vertex]) -> List<Vertex> {
  var scaled = ring.map(vertex => Vertex { ..vertex, point: @point(vertex.point) })
  if not scaled.is_empty() { polygons.tidy(edit scaled, Point { x: 0, y: 0 }) }
  scaled
}
