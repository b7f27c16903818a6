// Cuts a polygon into the rings that a window shows.
part proofs/polygons

import ./geometry { Bounds, Point, Segment, are_edges_of, segments_at }
import ./grid { Window }
import ./limits
import ./rim { Passage, Rim, Vertex, is_ring_in, is_true_border }
import ./strokes { path_of }
import ./tallies { Edge, all_real, is_local_copy, start_of, tidied, zero }
import ./winding { has_probe, is_closed, is_inside }

// Fill the rings together, by the even-odd rule. A ring doesn't repeat its first vertex.
// `fills_tile` says that the tile and its margin lie wholly inside the polygon. Then there's just
// one ring, which goes round the margin.
pub data Polygon { rings: List<List<Vertex>>, fills_tile: Bool }

// Returns the real edges, joined into paths, so that stroking them doesn't show the grid. A ring
// with no artificial edge becomes a path that ends at its first point.
pub fn Polygon.outline(self) -> List<List<Point>> {
  claim never panics
  claim every edge: Edge {
    count_in_paths(edge, result)
      == if edge.is_artificial { 0 } else { edge.count_in_rings(@rings, zero()) }
  }

  var paths = List<List<Point>>()
  for at, ring in @rings {
    invariant every edge: Edge {
      edge.is_artificial or count_in_paths(edge, paths) == edge.count_in_rings(@rings[..at], zero())
    }

    spec earlier = paths

    // Starting at an artificial edge keeps a path whole if it passes the ring's first vertex.
    start = ring.find_where(vertex => vertex.is_edge_artificial) else 0
    var is_in_path = false
    for index in start..start + ring.size {
      invariant if is_in_path {
        ring.size > 0
          and paths.last() is some(last)
          and last.last() == ring[index % ring.size].point
      }

      invariant every edge: Edge {
        edge.is_artificial
          or count_in_paths(edge, paths) - count_in_paths(edge, earlier)
            == count_up_to(edge, ring, index) - count_up_to(edge, ring, start)
      }

      proof counts_one_more(ring, index)
      vertex = ring[index % ring.size]
      if not vertex.is_edge_artificial {
        if not is_in_path { paths.push([vertex.point]) }
        paths[paths.size - 1].push(ring[(index + 1) % ring.size].point)
      }

      is_in_path = not vertex.is_edge_artificial
    }
  }

  paths
}

spec fn count_in_paths(edge: Edge, paths: [List<Point>]) -> Int {
  paths.sum(path => edge.count_along(path))
}

// A polygon that's ready for cutting. Its rings follow each other in `vertices`, and each ends with
// its first vertex again.
pub type Rings { pub readonly vertices: List<Point>, pub readonly edges: ProofOnly<List<Int>> }
  claim are_edges_of(@vertices, @edges)
  claim @edges.size <= limits.list_size  // So a winding number fits in an Int.
  claim is_closed(segments_at(@vertices, @edges))

// Every edge of every ring, as the drawing has it.
pub spec fn Rings.all_edges(self) -> [Segment] { segments_at(@vertices, @edges) }

// `edges` are the indexes of all the vertices at which an edge starts.
pub fn Rings.new(take vertices: List<Point>, edges: [Int]) -> Rings {
  proved require are_edges_of(vertices, edges), is_closed(segments_at(vertices, edges))
  claim never panics

  Rings { vertices, edges: proof_only(edges) }
}

pub fn Rings.enters(self, edges: [Int], bounds: Bounds) -> Bool {
  proved require are_edges_of(@vertices, edges), bounds.has_area(), bounds.is_in_range()
  claim never panics
  claim result == bounds.is_crossed_by_any(segments_at(@vertices, edges))

  edges.any(index => bounds.is_entered_by(Segment.in_path(@vertices, index)))
}

// An unbroken part of a ring that stays off the window's border, except perhaps at its ends.
// `first` and `last` are the original edges that it begins and ends on.
type Strand { points: List<Point>, first: Segment, last: Segment }

// Whether a rectangle lies wholly inside the polygon: no edge passes through it, and the probe of
// each of its unit squares is inside.
pub spec fn Rings.fills(self, bounds: Bounds) -> Bool {
  not bounds.is_crossed_by_any(@all_edges()) and every corner: Point {
    if has_probe(bounds, corner) { is_inside(@all_edges(), corner) }
  }
}

// Whether a tile's rings have the right edges and flags. Each stroke of an original edge that
// passes through the window is there, and is real. Any other edge runs along the border, and is
// artificial just where the polygon has no edge of its own.
pub spec fn has_true_edges(rings: [List<Vertex>], originals: [Segment], window: Window) -> Bool {
  every edge: Edge {
    extra =
      edge.count_in_rings(rings, window.square.top_left()) - count_due(edge, originals, window)
    extra == 0
      or (extra > 0 and is_true_border(window.bounds, originals, edge.segment, edge.is_artificial))
  }
}

spec fn count_due(edge: Edge, originals: [Segment], window: Window) -> Int {
  originals.sum(own => if window.bounds.is_crossed_by(own) {
    edge.count_along(path_of(window, own))
  } else {
    0
  })
}

// `edges` are the polygon's edges that touch the window, in order. Returns none if the window shows
// nothing of the polygon.
pub fn Rings.clip(self, edges: [Int], corner_winding: Int, window: Window) -> Polygon? {
  spec near = segments_at(@vertices, edges)

  proved require window.is_valid(), window.bounds.meets_all(@vertices, edges)
  claim never panics except [ring_is_broken]
  claim (result is some(polygon) and polygon.fills_tile)
    == (corner_winding % 2 != 0 and not window.bounds.is_crossed_by_any(near))
  claim has_true_edges(if result is some(polygon) { polygon.rings } else { [] }, near, window)
  claim if result is some(polygon) {
    every ring in polygon.rings { is_ring_in(window.local_bounds(), ring) }
  }

  bounds = window.bounds
  (strands, border_parts) = trace_edges(@vertices, edges, window)
  is_corner_inside = corner_winding % 2 != 0
  fills_tile = strands.is_empty() and is_corner_inside
  (open, closed) = join_at_ring_starts(strands, bounds)

  var rings = List<List<Vertex>>()
  if is_corner_inside or not open.is_empty() {
    passages = open.map(strand => Passage { inward: strand.first, outward: strand.last })
    proof parts_are_on_border(bounds, near)
    border = Rim.new(bounds, passages, border_parts, corner_winding)
    rings = if open.is_empty() {
      [border.lap(corner_winding > 0)]
    } else {
      link(open, border, proof_only(bounds))
    }

    prove if open.is_empty() { has_length(rings[0]) } by {
      prove any vertex in rings[0] { vertex.point == bounds.top_left() }
      prove any vertex in rings[0] { vertex.point == Point { x: bounds.right, y: bounds.top } }
    }

    prove every edge: Edge {
      border.may_add(edge, edge.count_in_rings(rings, zero()) - count_in(edge, open))
    }
  }

  spec linked = rings
  prove every edge: Edge {
    extra = edge.count_in_rings(rings, zero()) - count_in(edge, open)
    extra == 0 or (extra > 0 and is_true_border(bounds, near, edge.segment, edge.is_artificial))
  } by {
    parts_stand_for_edges(bounds, near, edge)
  }

  prove if fills_tile { rings.size > 0 and has_length(rings[0]) }
  for at, strand in closed {
    invariant rings.size >= linked.size and if fills_tile { has_length(rings[0]) }
    invariant every edge: Edge {
      edge.count_in_rings(rings, zero())
        == edge.count_in_rings(linked, zero()) + count_in(edge, closed[..at])
    }

    ring = strand.points.map(point => real(point))
    prove ring == all_real(strand.points)
    prove every edge: Edge {
      edge.count_in_ring(ring, zero()) == edge.count_along(strand.points)
    } by {
      tallies.real_vertices_count(edge, [], strand.points)
    }

    rings.push(ring)
  }

  tidy_all(edit rings, window)
  if rings.is_empty() { none } else { Polygon { rings, fills_tile } }
}

fn real(point: Point) -> Vertex { Vertex { point, is_edge_artificial: false } }

// Returns the strands, and the parts of edges that lie along the border.
fn trace_edges(vertices: [Point], edges: [Int], window: Window) -> (List<Strand>, List<Segment>) {
  proved require window.is_valid(), window.bounds.meets_all(vertices, edges)
  claim never panics
  claim every strand in result.0 { strand.is_cut_by(window.bounds) }
  claim result.1 == parts_on_border(window.bounds, segments_at(vertices, edges))
  claim every edge: Edge {
    count_in(edge, result.0) == count_due(edge, segments_at(vertices, edges), window)
  }

  claim result.0.is_empty() != window.bounds.is_crossed_by_any(segments_at(vertices, edges))

  bounds = window.bounds
  var strands = List<Strand>(), border_parts = List<Segment>()

  // The vertex at which the last strand ends, unless it ends on the border.
  var open_end: Int? = none
  for at, index in edges {
    invariant every strand in strands { strand.is_cut_by(bounds) }
    invariant border_parts == parts_on_border(bounds, segments_at(vertices, edges[..at]))
    invariant every tallied: Edge {
      count_in(tallied, strands) == count_due(tallied, segments_at(vertices, edges[..at]), window)
    }

    invariant if open_end is some(end) {
      0 < end < vertices.size
        and bounds.has(vertices[end])
        and strands.last() is some(last)
        and last.points.last() == vertices[end]
    }

    invariant strands.is_empty() != bounds.is_crossed_by_any(segments_at(vertices, edges[..at]))

    edge = Segment.in_path(vertices, index)
    part = bounds.clip(edge)
    if not bounds.is_entered_by(edge) {
      if part.from != part.to { border_parts.push(part) }
      continue
    }

    proof geometry.holds_both_ends(bounds, edge)
    proof geometry.ends_are_shown(bounds, edge)
    proof geometry.crosses_both_ways(bounds, edge)
    proof strokes.stays_on_the_edge(window, edge)
    spec earlier = strands
    if open_end != index {
      strands.push(Strand { points: [part.from], first: edge, last: edge })
    }

    spec begun = strands
    edit strand = strands[strands.size - 1]
    if window.has_margin() { strand.points.append(window.seam_points(edge)) }
    strand.points.push(part.to)
    strand.last = edge
    open_end = if bounds.has_off_border(edge.to) { index + 1 } else { none }

    prove strands[..strands.size - 1] == begun[..begun.size - 1]
    prove strands[strands.size - 1].points
      == begun[begun.size - 1].points + path_of(window, edge)[1..]
    prove every tallied: Edge {
      count_in(tallied, strands)
        == count_in(tallied, earlier) + tallied.count_along(path_of(window, edge))
    } by {
      prove count_in(tallied, begun) == count_in(tallied, earlier)
      tallies.counts_join(tallied, begun[begun.size - 1].points, path_of(window, edge))
    }
  }

  (strands, border_parts)
}

// A strand only begins or ends off the border where its ring does, so a ring's last strand goes on
// into its first. Returns the strands that then run from border to border, and those that are whole
// rings.
fn join_at_ring_starts(take strands: List<Strand>, bounds: Bounds) -> (List<Strand>, List<Strand>) {
  proved require every strand in strands { strand.is_cut_by(bounds) }
  claim never panics except [ring_is_broken]
  claim result.0.size <= old strands.size
  claim every strand in result.0 { strand.is_cut_by(bounds) and strand.is_open(bounds) }
  claim every strand in result.1 {
    strand.is_cut_by(bounds) and strand.points.first() == strand.points.last()
  }

  claim every edge: Edge {
    count_in(edge, result.0) + count_in(edge, result.1) == count_in(edge, old strands)
  }

  var open = List<Strand>(), closed = List<Strand>(), ring_start: Strand? = none
  for at, strand in take strands {
    invariant if ring_start is some(start) {
      start.is_cut_by(bounds) and not bounds.has_off_border(start.last.to)
    }

    invariant every edge: Edge {
      waiting = if ring_start is some(start) { edge.count_along(start.points) } else { 0 }
      count_in(edge, open) + count_in(edge, closed) + waiting == count_in(edge, (old strands)[..at])
    }

    match (bounds.has_off_border(strand.first.from), bounds.has_off_border(strand.last.to)) {
      (false, false) => open.push(strand)
      (true, true) => {
        if strand.points.first() != strand.points.last() { ring_is_broken() }
        closed.push(strand)
      }
      (true, false) => {
        if ring_start is not none { ring_is_broken() }
        ring_start = strand
      }
      (false, true) => {
        rest = ring_start.take() else ring_is_broken()
        if rest.points.first() != strand.points.last() { ring_is_broken() }
        prove every edge: Edge {
          edge.count_along(strand.points + rest.points)
            == edge.count_along(strand.points) + edge.count_along(rest.points)
        } by {
          tallies.counts_join(edge, strand.points, rest.points)
        }

        open.push(Strand { ..strand, points: strand.points + rest.points, last: rest.last })
      }
    }
  }

  if ring_start is not none { ring_is_broken() }
  (open, closed)
}

// That each ring ends where it began is checked on every cut, and the proofs rely on those checks.
pub fn ring_is_broken() -> never { panic("a ring ends where it began") }

// Strand i begins at the rim's gate 2i, and ends at gate 2i + 1. One has to be followed backward
// only if the polygon goes twice round some place, as when a hole goes the way of its outer ring.
fn link(strands: [Strand], border: Rim, bounds: ProofOnly<Bounds>) -> List<List<Vertex>> {
  proved require border.is_in(bounds), every strand in strands { bounds.has_all(strand.points) }
  proved require border.gate_count() == 2 * strands.size
  proved require every i, strand in strands {
    strand.points.first() == border.point_of(2 * i)
      and strand.points.last() == border.point_of(2 * i + 1)
  }

  claim never panics except [ring_is_broken]
  claim terminates
  claim every ring in result { ring.size > 0 and is_ring_in(bounds, ring) }
  claim every edge: Edge {
    border.may_add(edge, edge.count_in_rings(result, zero()) - count_in(edge, strands))
  }

  var rings = List<List<Vertex>>(), is_used = List.filled(strands.size, false)
  for first in 0..strands.size {
    invariant every edge: Edge {
      border.may_add(
        edge,
        edge.count_in_rings(rings, zero()) - count_in_used(edge, strands, is_used),
      )
    }

    if is_used[first] { continue }

    var ring = List<Vertex>(), gate = 2 * first
    while not is_used[gate / 2] {
      invariant is_used.size == strands.size and every i in 0..first { is_used[i] }
      invariant is_ring_in(bounds, ring) and (ring.size > 0 or not is_used[gate / 2])
      invariant 0 <= gate < 2 * strands.size and (gate == 2 * first or is_used[first])
      invariant start_of(ring, border.point_of(gate)) == border.point_of(2 * first)
      invariant every edge: Edge {
        count = edge.count_in_rings(rings, zero())
          + edge.count_in_path(ring, border.point_of(gate), zero())
        border.may_add(edge, count - count_in_used(edge, strands, is_used))
      }

      decreases is_used.count(used => not used)

      proof using_adds_a_strand(strands, is_used, gate / 2)
      is_used[gate / 2] = true
      add_strand(edit ring, strands[gate / 2].points, gate % 2 == 0)
      prove (gate ^ 1) == 2 * (gate / 2) + 1 - gate % 2
      gate = border.follow(gate ^ 1, edit ring)
    }

    if gate != 2 * first { ring_is_broken() }
    rings.push(ring)
  }

  rings
}

fn add_strand(edit ring: List<Vertex>, points: [Point], is_forward: Bool) {
  proved require points.size > 0

  spec start = points[if is_forward { 0 } else { points.size - 1 }]
  spec end = points[if is_forward { points.size - 1 } else { 0 }]

  claim never panics
  claim ring == old ring + all_real(if is_forward { points } else { points.reversed() })
  claim ring.size > 0 and ring[0].point == start_of(old ring, start)
  claim every edge: Edge {
    edge.count_in_path(ring, end, zero())
      == edge.count_in_path(old ring, start, zero()) + edge.count_along(points)
  } by {
    tallies.counts_backward(edge, points)
    tallies.real_vertices_count(edge, old ring, if is_forward { points } else { points.reversed() })
  }

  if is_forward {
    for point in points { ring.push(real(point)) }
  } else {
    for point in reverse points { ring.push(real(point)) }
  }
}

// Leaves out the rings that have no length.
fn tidy_all(edit rings: List<List<Vertex>>, window: Window) {
  proved require window.is_valid(),
    every ring in rings { ring.size > 0 and is_ring_in(window.bounds, ring) }
  claim never panics
  claim every edge: Edge {
    edge.count_in_rings(rings, window.square.top_left()) == edge.count_in_rings(old rings, zero())
  }

  claim if (old rings).first() is some(first) and has_length(first) { rings.size > 0 }
  claim every ring in rings { is_ring_in(window.local_bounds(), ring) }

  origin = window.square.top_left()
  for at in 0..rings.size { tidy(edit rings[at], origin) }

  rings.retain(ring => not ring.is_empty())
}

// Drops the edges that have no length, and changes to local coordinates. Of several vertices at one
// point it's the last that stays, since its flag is the one for the edge that leaves the point.
fn tidy(edit ring: List<Vertex>, origin: Point) {
  proved require ring.size > 0,
    every vertex in ring {
      (vertex.point.x - origin.x).abs() <= limits.window_side
        and (vertex.point.y - origin.y).abs() <= limits.window_side
    }

  claim never panics
  claim every edge: Edge {
    edge.count_in_ring(ring, origin) == edge.count_in_ring(old ring, zero())
  }

  claim is_local_copy(ring, origin, tidied(old ring, (old ring)[0].point))
  claim every vertex in ring {
    any given in old ring { tallies.is_at(vertex.point, origin, given.point) }
  }

  claim if ring.is_empty() {
    every vertex in old ring { vertex.point == (old ring)[0].point }
  }

  start = ring[0].point
  var kept = 0
  for index in 0..ring.size {
    invariant every i in index..ring.size { ring[i] == (old ring)[i] }
    invariant is_local_copy(
      ring[..kept],
      origin,
      tidied((old ring)[..index], start_of((old ring)[index..], start)),
    )

    vertex = ring[index]
    next = if index + 1 < ring.size { ring[index + 1].point } else { start }
    if vertex.point == next { continue }

    ring[kept] = Vertex { ..vertex, point: vertex.point.relative_to(origin) }
    kept += 1
  }

  ring.truncate(kept)
  prove every edge: Edge {
    edge.count_in_ring(ring, origin) == edge.count_in_ring(old ring, zero())
  } by {
    tallies.tidying_keeps_counts(edge, old ring, start)
    tallies.moving_keeps_counts(
      edge,
      ring,
      start_of(ring, origin),
      origin,
      tidied(old ring, start),
      start,
    )
  }
}
