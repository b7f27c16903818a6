// Follows whether a window's top left corner is inside a polygon, from one window to the next. This
// is how a tile that no edge comes near is known to be inside.
//
// A corner is often exactly on an edge. So what's tested is its probe: a place that's infinitely
// little below the corner, and infinitely less than that to its right. No edge ever passes through
// a probe, and a window's probe is inside the window.
part proofs/parity

import ./geometry { Bounds, Point, Segment, segment_at, segments_at }

// The even-odd rule: a corner's probe is inside if an odd number of edges pass to its left.
pub spec fn is_inside(edges: [Segment], corner: Point) -> Bool {
  edges.count(edge => passes_left_of(edge, corner)) % 2 == 1
}

spec fn passes_left_of(edge: Segment, corner: Point) -> Bool {
  opaque

  (upper, lower) = if edge.from.y < edge.to.y { (edge.from, edge.to) } else { (edge.to, edge.from) }
  crossing = edge.across_y(corner.y)
  gap = corner.x * crossing.denominator - crossing.numerator
  upper.y <= corner.y < lower.y and (gap > 0 or (gap == 0 and lower.x <= upper.x))
}

// Whether the edges make up rings: as many of them start at each point as end there.
pub spec fn is_closed(edges: [Segment]) -> Bool {
  is_permutation(edges.map(edge => edge.from), edges.map(edge => edge.to))
}

pub spec fn has_probe(bounds: Bounds, corner: Point) -> Bool {
  bounds.left <= corner.x < bounds.right and bounds.top <= corner.y < bounds.bottom
}

// Whether one of the two corners' probes is inside the polygon and the other isn't. `edges` has to
// include every edge that touches a window which holds both probes.
pub fn differs(vertices: [Point], edges: [Int], start: Point, end: Point) -> Bool {
  proved require geometry.are_edges_of(vertices, edges), is_near(start), is_near(end)
  claim never panics
  claim result
    == (segments_at(vertices, edges).sum(edge => crossings_of(edge, start, end)) % 2 == 1)

  // The way from one to the other goes across, and then up or down.
  bend = Point { x: end.x, y: start.y }
  var crossings = 0
  for at, index in edges {
    invariant crossings
      == segments_at(vertices, edges[..at]).sum(edge => crossings_of(edge, start, end))

    edge = Segment.in_path(vertices, index)
    if (edge.from.y <= bend.y) != (edge.to.y <= bend.y) {
      crossings += Int(separates(edge, start, bend))
    }

    if (edge.from.x <= bend.x) != (edge.to.x <= bend.x) {
      crossings += Int(separates(edge, bend, end))
    }
  }

  crossings % 2 == 1
}

fn separates(line: Segment, a: Point, b: Point) -> Bool {
  proved require line.is_in_range(), is_near(a), is_near(b)

  has_probe_on_right(line, a) != has_probe_on_right(line, b)
}

fn has_probe_on_right(line: Segment, corner: Point) -> Bool {
  proved require line.is_in_range(), is_near(corner)
  claim never panics
  claim result == is_on_right(line, corner)

  turn = line.turn_to(corner.x, corner.y)
  if turn != 0 { return turn > 0 }
  if line.from.x != line.to.x { line.from.x < line.to.x } else { line.from.y > line.to.y }
}

spec fn is_on_right(line: Segment, corner: Point) -> Bool {
  opaque

  (line.turn(corner.x, corner.y), line.to.x - line.from.x, line.from.y - line.to.y) > (0, 0, 0)
}

// How often an edge crosses the way from one probe to another.
pub spec fn crossings_of(edge: Segment, start: Point, end: Point) -> Int {
  claim 0 <= result <= 2

  Segment { from, to } = edge
  at_bend = is_on_right(edge, Point { x: end.x, y: start.y })
  Int((from.y <= start.y) != (to.y <= start.y) and is_on_right(edge, start) != at_bend)
    + Int((from.x <= end.x) != (to.x <= end.x) and at_bend != is_on_right(edge, end))
}

// Whether a corner is near enough to the drawing for nothing to overflow.
pub spec fn is_near(corner: Point) -> Bool {
  corner.x.abs() <= 6 << 60 and corner.y.abs() <= 6 << 60
}
