// Drops the vertices that a scaled tile can do without, and keeps those that its seams need.
import ./geometry { Point }
import ./lines { LinePart }
import ./paths
import ./shapes { Piece }

// Both are in steps.
pub data Thinning { extent: Int, tolerance: Int }

pub fn Thinning.piece(self, piece: Piece) -> Piece {
  match piece {
    :point(_) | :polygon(_) => piece
    :line(parts) => :line(parts.map(part => @part(part)))
  }
}

fn Thinning.part(self, part: LinePart) -> LinePart {
  points = part.points
  is_pinned = List.filled_by(points.size, i => {
    0 < i < points.size - 1 and @is_at_seam(points[i - 1], points[i], points[i + 1])
  })

  LinePart { ..part, points: paths.thin(points, is_pinned, @tolerance).map(i => points[i]) }
}

// Whether a vertex is on the line through a side of the tile's square, or has an edge across one.
fn Thinning.is_at_seam(self, before: Point, point: Point, after: Point) -> Bool {
  [0, @extent].any(side => {
    is_at_side(before.x, point.x, after.x, side) or is_at_side(before.y, point.y, after.y, side)
  })
}

fn is_at_side(before: Int, here: Int, after: Int, side: Int) -> Bool {
  here == side or min(before, after) < side < here or here < side < max(before, after)
}
