// Follows the winding number of a window's top left corner, from one window to the next. That's how
// many times a polygon goes clockwise round it. This is how a tile that no edge comes near is known
// to be inside, and which way its ring should go.
//
// A corner is often exactly on an edge. So what's tested is its probe: a place that's infinitely
// little below the corner, and infinitely less than that to its right. No edge ever passes through
// a probe, and a window's probe is inside the window.
part proofs/winding

import ./geometry { Bounds, Point, Segment, segment_at, segments_at }
import ./limits

// The even-odd rule: a corner's probe is inside if an odd number of edges pass to its left.
pub spec fn is_inside(edges: [Segment], corner: Point) -> Bool {
  edges.count(edge => passes_left_of(edge, corner)) % 2 == 1
}

pub spec fn winding_at(edges: [Segment], corner: Point) -> Int {
  claim (result % 2 != 0) == is_inside(edges, corner)
  claim -edges.size <= result <= edges.size

  last = edges.last() else return 0
  winding_at(edges[..edges.size - 1], corner) + winding_of(last, corner)
}

// A clockwise ring goes up on its left.
spec fn winding_of(edge: Segment, corner: Point) -> Int {
  if not passes_left_of(edge, corner) { return 0 }
  if edge.from.y > edge.to.y { 1 } else { -1 }
}

spec fn passes_left_of(edge: Segment, corner: Point) -> Bool {
  opaque

  (upper, lower) = if edge.from.y < edge.to.y { (edge.from, edge.to) } else { (edge.to, edge.from) }
  crossing = edge.across_y(corner.y)
  gap = corner.x * crossing.denominator - crossing.numerator
  upper.y <= corner.y < lower.y and (gap > 0 or (gap == 0 and lower.x <= upper.x))
}

// Whether the edges make up rings: as many of them start at each point as end there.
pub spec fn is_closed(edges: [Segment]) -> Bool {
  is_permutation(edges.map(edge => edge.from), edges.map(edge => edge.to))
}

pub spec fn has_probe(bounds: Bounds, corner: Point) -> Bool {
  bounds.left <= corner.x < bounds.right and bounds.top <= corner.y < bounds.bottom
}

// How much the winding number grows from one corner's probe to another's. `edges` has to include
// every edge that touches a window which holds both probes.
pub fn change(vertices: [Point], edges: [Int], start: Point, end: Point) -> Int {
  proved require geometry.are_edges_of(vertices, edges), is_near(start), is_near(end)
  claim never panics
  claim result == segments_at(vertices, edges).sum(edge => crossings_of(edge, start, end))

  // The way from one to the other goes across, and then up or down.
  bend = Point { x: end.x, y: start.y }
  var crossings = 0
  for at, index in edges {
    invariant crossings
      == segments_at(vertices, edges[..at]).sum(edge => crossings_of(edge, start, end))

    edge = Segment.in_path(vertices, index)
    if (edge.from.y <= bend.y) != (edge.to.y <= bend.y) {
      crossings += steps_right(edge, start, bend)
    }

    if (edge.from.x <= bend.x) != (edge.to.x <= bend.x) {
      crossings += steps_right(edge, bend, end)
    }
  }

  crossings
}

// This is 1 for a step from the line's left to its right, and -1 for a step back.
fn steps_right(line: Segment, a: Point, b: Point) -> Int {
  proved require line.is_in_range(), is_near(a), is_near(b)

  Int(has_probe_on_right(line, b)) - Int(has_probe_on_right(line, a))
}

fn has_probe_on_right(line: Segment, corner: Point) -> Bool {
  proved require line.is_in_range(), is_near(corner)
  claim never panics
  claim result == is_on_right(line, corner)

  turn = line.turn_to(corner.x, corner.y)
  if turn != 0 { return turn > 0 }
  if line.from.x != line.to.x { line.from.x < line.to.x } else { line.from.y > line.to.y }
}

spec fn is_on_right(line: Segment, corner: Point) -> Bool {
  opaque

  (line.turn(corner.x, corner.y), line.to.x - line.from.x, line.from.y - line.to.y) > (0, 0, 0)
}

// How often the way from one probe to another crosses an edge to its right, less how often to its
// left.
pub spec fn crossings_of(edge: Segment, start: Point, end: Point) -> Int {
  claim -1 <= result <= 1

  Segment { from, to } = edge
  at_bend = Int(is_on_right(edge, Point { x: end.x, y: start.y }))
  across = at_bend - Int(is_on_right(edge, start))
  down = Int(is_on_right(edge, end)) - at_bend
  (if (from.y <= start.y) != (to.y <= start.y) { across } else { 0 })
    + (if (from.x <= end.x) != (to.x <= end.x) { down } else { 0 })
}

// Whether a corner is near enough to the drawing for nothing to overflow.
pub spec fn is_near(corner: Point) -> Bool {
  corner.x.abs() <= limits.reach and corner.y.abs() <= limits.reach
}
