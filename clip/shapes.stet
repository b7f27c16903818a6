// Shapes as a caller gives them, as they're kept for cutting, and as a tile shows them.
part proofs/shapes

import ./geometry { Bounds, Point, Segment, are_edges_of, are_in_range, segment_at, segments_at }
import ./grid { Window }
import ./lines { LinePart }
import ./polygons { Polygon, Rings, has_true_edges }
import ./rim { is_ring_in }
import ./strokes
import ./winding { is_closed, is_inside, winding_at }

// A polygon is any number of rings, and its inside is given by the even-odd rule. A ring may repeat
// its first point at its end, and needn't.
pub type Shape = point(Point) | line(List<Point>) | polygon(List<List<Point>>)

// This and `is_piece_in` aren't methods, or the package would have to export Bounds with their
// types.
pub spec fn is_shape_in(bounds: Bounds, shape: Shape) -> Bool {
  match shape {
    :point(point) => bounds.has(point)
    :line(points) => bounds.has_all(points)
    :polygon(rings) => every ring in rings { bounds.has_all(ring) }
  }
}

pub fn bounds_of(shape: Shape) -> Bounds? {
  claim every bounds: Bounds {
    if result is some(box) and is_shape_in(bounds, shape) { bounds.contains(box) }
  }

  claim never panics
  claim if result is some(box) { box.has(box.top_left()) }
  claim every bounds: Bounds {
    if result is none or (result is some(box) and bounds.contains(box)) {
      is_shape_in(bounds, shape)
    }
  }

  match shape {
    :point(point) => Bounds.around([point])
    :line(points) => Bounds.around(points)
    :polygon(rings) => Bounds.join_all(rings.filter_map(ring => Bounds.around(ring)))
  }
}

// What a tile shows of one shape, measured from the top left corner of the tile's square.
pub type Piece = point(Point) | line(List<LinePart>) | polygon(Polygon)

pub spec fn is_piece_in(bounds: Bounds, piece: Piece) -> Bool {
  match piece {
    :point(point) => bounds.has(point)
    :line(parts) => every part in parts { bounds.has_all(part.points) }
    :polygon(polygon) => every ring in polygon.rings { is_ring_in(bounds, ring) }
  }
}

// A shape that's ready for cutting. No edge has length zero, unless it's the whole of a line.
pub type Source = point(Point) | line(List<Point>) | polygon(Rings)

// What one window needs of a feature's source: the edges that touch it, in order, and for a
// polygon, its winding number at the window's top left corner.
//
// A share only names the edges. Nothing is cut until a tile is made, and then it's the original
// edges that are, so rounding never passes from one level to the next.
pub data Share { feature: Int, edges: List<Int> = [], corner_winding: Int = 0 }

// A source is the caller's shape, but for its repeated points.
pub spec fn Source.is_made_from(self, shape: Shape) -> Bool {
  opaque

  match shape {
    :point(point) => self is :point(kept) and kept == point
    :line(points) => {
      path = points.deduped()
      self is :line(vertices) and vertices == if path.size == 1 { path + path } else { path }
    }
    :polygon(given) => self is :polygon(rings) and rings.all_edges() == all_edges_of(given)
  }
}

spec fn all_edges_of(rings: [List<Point>]) -> [Segment] {
  rings.flat_map(ring => edges_along(loop_of(ring)))
}

spec fn loop_of(ring: [Point]) -> [Point] {
  claim result.first() == result.last()
  claim every point in result { ring.has(point) }

  dedup_keeps_the_ends(ring + ring.first_items(1))
  (ring + ring.first_items(1)).deduped()
}

spec fn edges_along(path: [Point]) -> [Segment] { segments_at(path, range_list(0, path.size - 1)) }

// Whether a share is right for a window, going by the whole shape and not by any window above.
pub spec fn Source.is_shared(self, share: Share, window: Window) -> Bool {
  opaque

  bounds = window.bounds
  match self {
    :point(_) => true
    :line(vertices) => are_in_range(vertices)
      and share.edges == bounds.edges_met(vertices, range_list(0, vertices.size - 1))
    :polygon(rings) => share.edges == bounds.edges_met(rings.vertices, rings.edges)
      and share.corner_winding == winding_at(rings.all_edges(), bounds.top_left())
  }
}

// Whether any of the shape is in a window.
pub spec fn Source.reaches(self, window: Window) -> Bool {
  opaque

  match self {
    :point(point) => window.owns(point)
    :line(vertices) => any index in 0..vertices.size - 1 {
      lines.shows(window, segment_at(vertices, index))
    }
    :polygon(rings) => window.bounds.is_crossed_by_any(rings.all_edges())
      or is_inside(rings.all_edges(), window.bounds.top_left())
  }
}

// Returns the shape's source, and its share of a window that holds all of it.
pub fn prepare(feature: Int, shape: Shape, window: Window) -> (Source, Share) {
  proved require window.is_valid(), is_shape_in(window.bounds, shape)
  proved require is_shape_in(geometry.drawing_bounds(), shape)
  claim never panics
  claim result.1.feature == feature
  claim result.0.is_made_from(shape)
  claim result.0.is_shared(result.1, window)

  bounds = window.bounds
  match shape {
    :point(point) => (:point(point), Share { feature })
    :line(points) => {
      var vertices = without_repeats(points)
      if vertices.size == 1 { vertices.push(vertices[0]) }
      edges = List.filled_by(max(vertices.size - 1, 0), index => index)
      proof geometry.all_are_met(bounds, vertices, edges)
      (:line(vertices), Share { feature, edges })
    }
    :polygon(rings) => {
      (vertices, edges) = flatten(rings)
      outside = Point { x: bounds.left - 1, y: bounds.top }
      corner_winding = winding.change(vertices, edges, outside, bounds.top_left())
      proof rings_are_closed(rings)
      prove bounds.has_all(vertices)
      proof winding.is_outside_on_the_left(segments_at(vertices, edges), outside)
      proof winding.crossings_add_up(segments_at(vertices, edges), outside, bounds.top_left())
      (:polygon(Rings.new(vertices, edges)), Share { feature, edges, corner_winding })
    }
  }
}

// Returns the vertices of all the rings, and the indexes at which an edge starts.
fn flatten(rings: [List<Point>]) -> (List<Point>, List<Int>) {
  proved require every ring in rings { are_in_range(ring) }
  claim never panics
  claim are_edges_of(result.0, result.1)
  claim segments_at(result.0, result.1) == all_edges_of(rings)
  claim every vertex in result.0 {
    any ring in rings { ring.has(vertex) }
  }

  var vertices = List<Point>(), edges = List<Int>()
  for at, ring in rings {
    invariant segments_at(vertices, edges) == all_edges_of(rings[..at])

    spec earlier = edges
    path = without_repeats(ring + ring.first_items(1))
    for index in 0..path.size - 1 {
      invariant edges == earlier + range_list(vertices.size, vertices.size + index)

      edges.push(vertices.size + index)
    }

    proof appending_adds_edges(vertices, earlier, path)
    vertices.append(path)
  }

  (vertices, edges)
}

fn without_repeats(points: [Point]) -> List<Point> {
  var kept = copy points
  kept.dedup()
  kept
}

// Narrows the share of one window to another that's inside it. Returns none if nothing of it can
// show there, even if it touches the border. Otherwise a walk would follow that border down through
// every level, in empty tiles that its visitor can't skip.
pub fn Source.narrow(self, share: Share, outer: Window, inner: Window) -> Share? {
  proved require outer.is_valid(), inner.is_valid(), outer.contains(inner), @is_shared(share, outer)
  claim never panics
  claim (result is not none) == @reaches(inner)
  claim if result is some(kept) { kept.feature == share.feature and @is_shared(kept, inner) }

  proof share_is_enough(self, share, outer, inner)
  bounds = inner.bounds
  match self {
    :point(point) => if inner.owns(point) { share } else { none }
    :line(vertices) => {
      edges = touching(vertices, share.edges, bounds)
      if not lines.shows_any(vertices, edges, inner) { return none }
      Share { feature: share.feature, edges }
    }
    :polygon(rings) => {
      edges = touching(rings.vertices, share.edges, bounds)
      corner_winding = share.corner_winding
        + winding.change(rings.vertices, share.edges, outer.bounds.top_left(), bounds.top_left())
      if corner_winding % 2 == 0 and not rings.enters(edges, bounds) { return none }
      Share { feature: share.feature, edges, corner_winding }
    }
  }
}

fn touching(vertices: [Point], edges: [Int], bounds: Bounds) -> List<Int> {
  proved require are_edges_of(vertices, edges), bounds.has_area()
  proved require bounds.is_in_range()
  claim never panics
  claim result == bounds.edges_met(vertices, edges)

  edges.filter(index => bounds.is_touched_by(Segment.in_path(vertices, index)))
}

// Whether this is what a window should show of the shape.
pub spec fn Source.is_cut_to(self, piece: Piece?, window: Window) -> Bool {
  opaque

  match (self, piece) {
    (:point(point), none) => not window.owns(point)
    (:point(point), some(:point(shown))) =>
      window.owns(point) and shown == strokes.local(window, point)
    (:line(_), none) => not @reaches(window)
    (:line(vertices), some(:line(parts))) =>
      @reaches(window) and parts.size > 0 and lines.is_true_cut(parts, vertices, window)
    (:polygon(rings), none) =>
      not rings.fills(window.bounds) and has_true_edges([], rings.all_edges(), window)
    (:polygon(rings), some(:polygon(shown))) => shown.fills_tile == rings.fills(window.bounds)
      and has_true_edges(shown.rings, rings.all_edges(), window)
    else => false
  }
}

// Returns none if the window shows nothing of the shape, as when that only touches its border.
pub fn Source.clip(self, share: Share, window: Window) -> Piece? {
  proved require window.is_valid(), @is_shared(share, window)
  claim never panics except [polygons.ring_is_broken]
  claim @is_cut_to(result, window)
  claim if result is some(piece) { is_piece_in(window.local_bounds(), piece) }

  proof share_is_enough(self, share, window, window)
  match self {
    :point(point) => {
      if window.owns(point) { :point(point.relative_to(window.square.top_left())) } else { none }
    }
    :line(vertices) => {
      proof lines.far_edges_add_nothing(vertices, window)
      parts = lines.clip(vertices, share.edges, window)
      if parts.is_empty() { none } else { :line(parts) }
    }
    :polygon(rings) => {
      proof polygons.one_corner_decides(rings, window.bounds)
      polygon = rings.clip(share.edges, share.corner_winding, window)
      proof polygons.far_edges_add_nothing(
        rings,
        if polygon is some(shown) { shown.rings } else { [] },
        window,
      )
      :polygon(try polygon)
    }
  }
}
