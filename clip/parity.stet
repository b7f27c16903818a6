// Follows whether a window's top left corner is inside a polygon, from one window to the next. This
// is how a tile that no edge comes near is known to be inside.
//
// A corner is often exactly on an edge. So what's tested is its probe: a place that's infinitely
// little below the corner, and infinitely less than that to its right. No edge ever passes through
// a probe, and a window's probe is inside the window.
import ./geometry { Point, Segment }

// Whether one of the two corners' probes is inside the polygon and the other isn't. `edges` has to
// include every edge that touches a window which holds both probes.
pub fn differs(vertices: [Point], edges: [Int], start: Point, end: Point) -> Bool {
  // The way from one to the other goes across, and then up or down.
  bend = Point { x: end.x, y: start.y }
  var crossings = 0
  for index in edges {
    edge = Segment.in_path(vertices, index)
    if (edge.from.y <= bend.y) != (edge.to.y <= bend.y) {
      crossings += Int(separates(edge, start, bend))
    }

    if (edge.from.x <= bend.x) != (edge.to.x <= bend.x) {
      crossings += Int(separates(edge, bend, end))
    }
  }

  crossings % 2 == 1
}

fn separates(line: Segment, a: Point, b: Point) -> Bool {
  has_probe_on_right(line, a) != has_probe_on_right(line, b)
}

fn has_probe_on_right(line: Segment, corner: Point) -> Bool {
  turn = line.turn_to(corner.x, corner.y)
  if turn != 0 { return turn > 0 }
  if line.from.x != line.to.x { line.from.x < line.to.x } else { line.from.y > line.to.y }
}
