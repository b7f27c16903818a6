// Why counting crossings between two probes keeps track of the winding number.
part of winding

// This is 0 unless a vertex is in the strip between the two probes' rays, left of the way between
// them. There it's 1 if that way goes down, and -1 if it goes up.
spec fn in_strip(vertex: Point, start: Point, end: Point) -> Int {
  if vertex.x <= end.x { Int(vertex.y <= end.y) - Int(vertex.y <= start.y) } else { 0 }
}

// The two rays and the way between the probes fence off that strip. An edge's crossings of the
// fence cancel out, unless just one of its ends is in there.
proof fn crosses_the_fence(edge: Segment, start: Point, end: Point) {
  claim crossings_of(edge, start, end) + winding_of(edge, start) - winding_of(edge, end)
    == in_strip(edge.from, start, end) - in_strip(edge.to, start, end)

  // The fence has three corners.
  side_by_position(edge, start)
  side_by_position(edge, Point { x: end.x, y: start.y })
  side_by_position(edge, end)
}

// Beside an edge's bounding box, or above or below it, a probe's side needs no multiplication.
proof fn side_by_position(edge: Segment, corner: Point) {
  spec (is_from_left, is_to_left) = (edge.from.x <= corner.x, edge.to.x <= corner.x)
  spec (is_from_above, is_to_above) = (edge.from.y <= corner.y, edge.to.y <= corner.y)

  claim passes_left_of(edge, corner)
    == (is_from_above != is_to_above and is_on_right(edge, corner) == is_to_above)
  claim if is_from_above != is_to_above and is_from_left == is_to_left {
    is_on_right(edge, corner) == (is_from_left == is_to_above)
  }

  claim if is_from_left != is_to_left and is_from_above == is_to_above {
    is_on_right(edge, corner) == (is_from_left == is_to_above)
  }
}

proof fn all_cross_the_fence(edges: [Segment], start: Point, end: Point) {
  claim edges.sum(edge => crossings_of(edge, start, end))
      + winding_at(edges, start)
      - winding_at(edges, end)
    == edges.map(edge => edge.from).sum(vertex => in_strip(vertex, start, end))
      - edges.map(edge => edge.to).sum(vertex => in_strip(vertex, start, end))

  if edges.last() is some(last) {
    all_cross_the_fence(edges[..edges.size - 1], start, end)
    crosses_the_fence(last, start, end)
  }
}

// Rings leave the strip as often as they go into it.
pub proof fn crossings_add_up(edges: [Segment], start: Point, end: Point) {
  require is_closed(edges)
  claim edges.sum(edge => crossings_of(edge, start, end))
    == winding_at(edges, end) - winding_at(edges, start)

  all_cross_the_fence(edges, start, end)
}

// The way between two probes of a rectangle stays off its border.
pub proof fn is_crossed_on_the_way(edge: Segment, bounds: Bounds, start: Point, end: Point) {
  require has_probe(bounds, start), has_probe(bounds, end)
  claim crossings_of(edge, start, end) == 0 or (bounds.is_crossed_by(edge) and bounds.meets(edge))

  bend = Point { x: end.x, y: start.y }
  side_by_position(edge, start)
  side_by_position(edge, bend)
  side_by_position(edge, end)
  has_a_corner_on_that_side(edge, bounds, start)
  has_a_corner_on_that_side(edge, bounds, bend)
  has_a_corner_on_that_side(edge, bounds, end)  // So an edge between two probes is between corners.
  geometry.crossed_by_corners(bounds, edge)
}

proof fn has_a_corner_on_that_side(edge: Segment, bounds: Bounds, corner: Point) {
  require has_probe(bounds, corner)
  claim edge.from == edge.to
    or if is_on_right(edge, corner) {
      bounds.most_turn(edge) > 0
    } else {
      bounds.least_turn(edge) < 0
    }
}

// A rectangle that no edge crosses is wholly inside a polygon, or wholly outside it.
pub proof fn is_all_on_one_side(edges: [Segment], bounds: Bounds, corner: Point) {
  require is_closed(edges), has_probe(bounds, corner)
  require every edge in edges { not bounds.is_crossed_by(edge) }
  claim is_inside(edges, corner) == is_inside(edges, bounds.top_left())

  crossings_add_up(edges, bounds.top_left(), corner)
  prove every edge in edges { crossings_of(edge, bounds.top_left(), corner) == 0 } by {
    is_crossed_on_the_way(edge, bounds, bounds.top_left(), corner)
  }
}

// So the edges that meet the rectangle are all that `change` needs.
pub proof fn far_edges_add_nothing(vertices: [Point], edges: [Int], bounds: Bounds, end: Point) {
  spec start = bounds.top_left()

  require has_probe(bounds, end)

  claim segments_at(vertices, bounds.edges_met(vertices, edges))
      .sum(edge => crossings_of(edge, start, end))
    == segments_at(vertices, edges).sum(edge => crossings_of(edge, start, end))

  if edges.last() is some(last) {
    far_edges_add_nothing(vertices, edges[..edges.size - 1], bounds, end)
    is_crossed_on_the_way(segment_at(vertices, last), bounds, start, end)
  }
}

pub proof fn is_outside_on_the_left(edges: [Segment], corner: Point) {
  require every edge in edges { corner.x < edge.from.x and corner.x < edge.to.x }
  claim winding_at(edges, corner) == 0

  if edges.size > 0 { is_outside_on_the_left(edges[..edges.size - 1], corner) }
}
