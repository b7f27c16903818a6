// Shapes as a caller gives them, as they're kept for cutting, and as a tile shows them.
import ./geometry { Bounds, Point, Segment }
import ./grid { Window }
import ./lines { LinePart }
import ./parity
import ./polygons { Polygon, Rings }

// A polygon is any number of rings, and its inside is given by the even-odd rule. A ring may repeat
// its first point at its end, and needn't.
pub type Shape = point(Point) | line(List<Point>) | polygon(List<List<Point>>)

pub fn extent_of(shape: Shape) -> Bounds? {
  match shape {
    :point(point) => Bounds.around([point])
    :line(points) => Bounds.around(points)
    :polygon(rings) => Bounds.join_all(rings.filter_map(ring => Bounds.around(ring)))
  }
}

// What a tile shows of one shape, measured from the top left corner of the tile's square.
pub type Piece = point(Point) | line(List<LinePart>) | polygon(Polygon)

// A shape that's ready for cutting. No edge has length zero, unless it's the whole of a line.
pub type Source = point(Point) | line(List<Point>) | polygon(Rings)

// What one window needs of a feature's source: the edges that touch it, in order, and for a
// polygon, whether the window's top left corner is inside it.
//
// A share only names the edges. Nothing is cut until a tile is made, and then it's the original
// edges that are, so rounding never passes from one level to the next.
pub data Share { feature: Int, edges: List<Int> = [], is_corner_inside: Bool = false }

// Returns the shape's source, and its share of a window that holds all of it.
pub fn prepare(feature: Int, shape: Shape, bounds: Bounds) -> (Source, Share) {
  match shape {
    :point(point) => (:point(point), Share { feature })
    :line(points) => {
      var vertices = without_repeats(points)
      if vertices.size == 1 { vertices.push(vertices[0]) }
      edges = List.filled_by(max(vertices.size - 1, 0), index => index)
      (:line(vertices), Share { feature, edges })
    }
    :polygon(rings) => {
      (vertices, edges) = flatten(rings)
      outside = Point { x: bounds.left - 1, y: bounds.top }
      is_corner_inside = parity.differs(vertices, edges, outside, bounds.top_left())
      (:polygon(Rings.new(vertices, edges)), Share { feature, edges, is_corner_inside })
    }
  }
}

// Returns the vertices of all the rings, and the indexes at which an edge starts.
fn flatten(rings: [List<Point>]) -> (List<Point>, List<Int>) {
  var vertices = List<Point>(), edges = List<Int>()
  for ring in rings {
    path = without_repeats(ring + ring.first_items(1))
    for index in 0..path.size - 1 { edges.push(vertices.size + index) }
    vertices.append(path)
  }

  (vertices, edges)
}

fn without_repeats(points: [Point]) -> List<Point> {
  var kept = copy points
  kept.dedup()
  kept
}

// Narrows the share of one window to another that's inside it. Returns none if nothing of it can
// show there, even if it touches the border. Otherwise a walk would follow that border down through
// every level, in empty tiles that its visitor can't skip.
pub fn Source.narrow(self, share: Share, outer: Window, inner: Window) -> Share? {
  bounds = inner.bounds
  match self {
    :point(point) => if inner.owns(point) { share } else { none }
    :line(vertices) => {
      edges = touching(vertices, share.edges, bounds)
      if not lines.shows_any(vertices, edges, inner) { return none }
      Share { feature: share.feature, edges }
    }
    :polygon(rings) => {
      edges = touching(rings.vertices, share.edges, bounds)
      has_changed =
        parity.differs(rings.vertices, share.edges, outer.bounds.top_left(), bounds.top_left())
      is_corner_inside = share.is_corner_inside != has_changed
      if not (is_corner_inside or rings.enters(edges, bounds)) { return none }
      Share { feature: share.feature, edges, is_corner_inside }
    }
  }
}

fn touching(vertices: [Point], edges: [Int], bounds: Bounds) -> List<Int> {
  edges.filter(index => bounds.is_touched_by(Segment.in_path(vertices, index)))
}

// Returns none if the window shows nothing of the shape, as when that only touches its border.
pub fn Source.clip(self, share: Share, window: Window) -> Piece? {
  match self {
    :point(point) => {
      if window.owns(point) { :point(point.relative_to(window.square.top_left())) } else { none }
    }
    :line(vertices) => {
      parts = lines.clip(vertices, share.edges, window)
      if parts.is_empty() { none } else { :line(parts) }
    }
    :polygon(rings) => {
      polygon = try rings.clip(share.edges, share.is_corner_inside, window)
      :polygon(polygon)
    }
  }
}
