// Shapes as a caller gives them, as they're kept for cutting, and as a tile shows them.
import ./geometry { Bounds, Point, Segment }
import ./grid { Window }
import ./lines { LinePart }

pub type Shape = point(Point) | line(List<Point>)

pub fn extent_of(shape: Shape) -> Bounds? {
  match shape {
    :point(point) => Bounds.around([point])
    :line(points) => Bounds.around(points)
  }
}

// What a tile shows of one shape, measured from the top left corner of the tile's square.
pub type Piece = point(Point) | line(List<LinePart>)

// A shape that's ready for cutting. No edge has length zero, unless it's the whole of a line.
pub type Source = point(Point) | line(List<Point>)

// What one window needs of a feature's source: the edges that touch it, in order.
//
// A share only names the edges. Nothing is cut until a tile is made, and then it's the original
// edges that are, so rounding never passes from one level to the next.
pub data Share { feature: Int, edges: List<Int> = [] }

// Returns the shape's source, and the share that holds all of it.
pub fn prepare(feature: Int, shape: Shape) -> (Source, Share) {
  match shape {
    :point(point) => (:point(point), Share { feature })
    :line(points) => {
      var vertices = without_repeats(points)
      if vertices.size == 1 { vertices.push(vertices[0]) }
      edges = List.filled_by(max(vertices.size - 1, 0), index => index)
      (:line(vertices), Share { feature, edges })
    }
  }
}

fn without_repeats(points: [Point]) -> List<Point> {
  var kept = copy points
  kept.dedup()
  kept
}

// Narrows a share to a window that's inside its own. Returns none if nothing of it is left.
pub fn Source.narrow(self, share: Share, inner: Bounds) -> Share? {
  match self {
    :point(point) => if inner.has(point) { share } else { none }
    :line(vertices) => {
      edges = touching(vertices, share.edges, inner)
      if edges.is_empty() { none } else { Share { feature: share.feature, edges } }
    }
  }
}

fn touching(vertices: [Point], edges: [Int], bounds: Bounds) -> List<Int> {
  edges.filter(index => bounds.is_touched_by(Segment.in_path(vertices, index)))
}

// Returns none if the window shows nothing of the shape, as when that only touches its border.
pub fn Source.clip(self, share: Share, window: Window, origin: Point) -> Piece? {
  match self {
    :point(point) => if window.owns(point) { :point(point.relative_to(origin)) } else { none }
    :line(vertices) => {
      parts = lines.clip(vertices, share.edges, window, origin)
      if parts.is_empty() { none } else { :line(parts) }
    }
  }
}
