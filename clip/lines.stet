// Cuts a line into the parts that a window shows.
part proofs/lines

import ./geometry { Point, Segment, segment_at }
import ./grid { Window }
import ./strokes { all_local, local, path_of, seams_of, strokes_along, strokes_of }

// One unbroken part of a line, in the line's direction. It has at least two points. An end is
// artificial if cutting made it, and the line goes on from there in another tile.
pub data LinePart { points: List<Point>, is_start_artificial: Bool, is_end_artificial: Bool }

// Whether the parts are just what a window should show of a line.
pub spec fn is_true_cut(parts: [LinePart], vertices: [Point], window: Window) -> Bool {
  edges = range_list(0, vertices.size - 1)
  strokes_in(parts) == strokes_due(vertices, edges, window)
    and has_true_ends(parts, vertices, edges, window)
}

// Whether any of an edge is left in a window after rounding.
pub spec fn shows(window: Window, edge: Segment) -> Bool {
  part = window.bounds.part_of(edge)
  if not window.bounds.meets(edge) { return false }
  if edge.from == edge.to { return window.owns(edge.from) }
  part.from != part.to and not window.disowns_line_of(edge)
}

pub spec fn strokes_in(parts: [LinePart]) -> [Segment] {
  parts.flat_map(part => strokes_along(part.points))
}

pub spec fn strokes_due(vertices: [Point], edges: [Int], window: Window) -> [Segment] {
  edges.flat_map(index => strokes_shown(window, segment_at(vertices, index)))
}

spec fn strokes_shown(window: Window, edge: Segment) -> [Segment] {
  if shows(window, edge) { strokes_of(window, edge) } else { [] }
}

// Only the line's own ends are real, and they are if the window shows them.
pub spec fn has_true_ends(
  parts: [LinePart],
  vertices: [Point],
  edges: [Int],
  window: Window,
) -> Bool {
  (first, last) = (segment_at(vertices, 0), segment_at(vertices, vertices.size - 2))
  has_start = edges.first() == 0 and shows(window, first) and window.bounds.has(first.from)
  has_end = edges.last() is some(index)
    and index == vertices.size - 2
    and shows(window, last)
    and window.bounds.has(last.to)
  every i, part in parts {
    part.points.size >= 2
      and part.is_start_artificial != (i == 0 and has_start)
      and part.is_end_artificial != (i == parts.size - 1 and has_end)
  }
}

// `edges` are the line's edges that touch the window, in order.
pub fn clip(vertices: [Point], edges: [Int], window: Window) -> List<LinePart> {
  proved require window.is_valid(), window.bounds.meets_all(vertices, edges)
  claim never panics
  claim strokes_in(result) == strokes_due(vertices, edges, window)
  claim has_true_ends(result, vertices, edges, window)
  claim every part in result { window.local_bounds().has_all(part.points) }
  claim result.is_empty() == every index in edges { not shows(window, segment_at(vertices, index)) }

  origin = window.square.top_left()
  var parts = List<LinePart>()

  // The vertex at which the last part ends, unless it ends between two.
  var open_end: Int? = none
  for at, index in edges {
    invariant strokes_in(parts) == strokes_due(vertices, edges[..at], window)
    invariant has_true_ends(parts, vertices, edges[..at], window)
    invariant every part in parts { window.local_bounds().has_all(part.points) }
    invariant parts.is_empty()
      == every done in edges[..at] { not shows(window, segment_at(vertices, done)) }
    invariant if open_end is some(end) {
      0 < end < vertices.size
        and window.bounds.has(vertices[end])
        and parts.last() is some(last)
        and last.points.last() == local(window, vertices[end])
    }

    spec earlier = parts
    edge = Segment.in_path(vertices, index)
    shown = shown_part(window, edge) else continue
    proof strokes.stays_on_the_edge(window, edge)
    prove window.bounds.has(shown.from) and window.bounds.has(shown.to)
    prove every point in seams_of(window, edge) { window.bounds.has(point) }
    if open_end != index {
      parts.push(LinePart {
        points: [shown.from.relative_to(origin)],
        is_start_artificial: index > 0 or not window.bounds.has(edge.from),
        is_end_artificial: true,
      })
    }

    spec begun = parts
    spec start = parts[parts.size - 1].points
    spec added =
      all_local(window, between(seams_of(window, edge), shown)) + [local(window, shown.to)]
    proof geometry.ends_are_shown(window.bounds, edge)
    prove start.last() == local(window, shown.from)
    prove strokes_in(begun) == strokes_in(earlier)

    edit part = parts[parts.size - 1]
    if window.has_margin() {
      for count, point in window.seam_points(edge) {
        invariant part.points
          == start + all_local(window, between(seams_of(window, edge)[..count], shown))

        if point != shown.from and point != shown.to { part.points.push(point.relative_to(origin)) }
      }
    }

    part.points.push(shown.to.relative_to(origin))
    open_end = if window.bounds.has(edge.to) { index + 1 } else { none }
    part.is_end_artificial = open_end != vertices.size - 1

    prove parts[parts.size - 1].points == start + added
    prove window.local_bounds().has_all(start)
    prove window.local_bounds().has_all(added)
    prove parts[..parts.size - 1] == begun[..begun.size - 1]
    prove strokes_in(parts) == strokes_in(begun) + strokes_of(window, edge) by {
      repeated_ends_draw_nothing(window, edge)
      strokes.strokes_join(start, added)
    }
  }

  parts
}

pub fn shows_any(vertices: [Point], edges: [Int], window: Window) -> Bool {
  proved require window.is_valid(), window.bounds.meets_all(vertices, edges)
  claim never panics
  claim result == any index in edges { shows(window, segment_at(vertices, index)) }

  edges.any(index => shown_part(window, Segment.in_path(vertices, index)) is not none)
}

inline fn shown_part(window: Window, edge: Segment) -> Segment? {
  proved require window.is_valid(), window.bounds.meets(edge)
  proved require edge.is_in_range()
  claim never panics
  claim result == if shows(window, edge) { window.bounds.part_of(edge) } else { none }

  if edge.from == edge.to {
    return if window.owns(edge.from) { edge } else { none }
  }

  if window.disowns_line_of(edge) { return none }

  // An edge that only grazes the window leaves nothing to draw, and the parts on either side of the
  // graze meet at the same point.
  part = window.bounds.clip(edge)
  if part.from == part.to { none } else { part }
}
