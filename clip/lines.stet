// Cuts a line into the parts that a window shows.
import ./geometry { Point, Segment }
import ./grid { Window }

// One unbroken part of a line, in the line's direction. It has at least two points. An end is
// artificial if cutting made it, and the line goes on from there in another tile.
pub data LinePart { points: List<Point>, is_start_artificial: Bool, is_end_artificial: Bool }

// `edges` are the line's edges that touch the window, in order.
pub fn clip(vertices: [Point], edges: [Int], window: Window) -> List<LinePart> {
  origin = window.square.top_left()
  var parts = List<LinePart>()

  // The vertex at which the last part ends, unless it ends between two.
  var open_end: Int? = none
  for index in edges {
    edge = Segment.in_path(vertices, index)
    shown = shown_part(window, edge) else continue
    if open_end != index {
      parts.push(LinePart {
        points: [shown.from.relative_to(origin)],
        is_start_artificial: index > 0 or not window.bounds.has(edge.from),
        is_end_artificial: true,
      })
    }

    edit part = parts[parts.size - 1]
    if window.has_margin() {
      for point in window.seam_points(edge) {
        if point != shown.from and point != shown.to { part.points.push(point.relative_to(origin)) }
      }
    }

    part.points.push(shown.to.relative_to(origin))
    open_end = if window.bounds.has(edge.to) { index + 1 } else { none }
    part.is_end_artificial = open_end != vertices.size - 1
  }

  parts
}

pub fn shows_any(vertices: [Point], edges: [Int], window: Window) -> Bool {
  edges.any(index => shown_part(window, Segment.in_path(vertices, index)) is not none)
}

fn shown_part(window: Window, edge: Segment) -> Segment? {
  if edge.from == edge.to {
    return if window.owns(edge.from) { edge } else { none }
  }

  if window.disowns_line_of(edge) { return none }

  // An edge that only grazes the window leaves nothing to draw, and the parts on either side of the
  // graze meet at the same point.
  part = window.bounds.clip(edge)
  if part.from == part.to { none } else { part }
}
