// Cuts a polygon into the rings that a window shows.
part proofs/polygons

import ./geometry { Bounds, Point, Segment, are_edges_of, segments_at }
import ./grid { Window }
import ./parity { has_probe, is_closed, is_inside }
import ./rim { Passage, Rim, Vertex }

// Fill the rings together, by the even-odd rule. A ring doesn't repeat its first vertex.
// `fills_tile` says that the tile and its margin lie wholly inside the polygon. Then there's just
// one ring, which goes round the margin.
pub data Polygon { rings: List<List<Vertex>>, fills_tile: Bool }

// Returns the real edges, joined into paths, so that stroking them doesn't show the grid. A ring
// with no artificial edge becomes a path that ends at its first point.
pub fn Polygon.outline(self) -> List<List<Point>> {
  var paths = List<List<Point>>()
  for ring in @rings {
    // Starting at an artificial edge keeps a path whole if it passes the ring's first vertex.
    start = ring.find_where(vertex => vertex.is_edge_artificial) else 0
    var is_in_path = false
    for index in start..start + ring.size {
      vertex = ring[index % ring.size]
      if not vertex.is_edge_artificial {
        if not is_in_path { paths.push([vertex.point]) }
        paths[paths.size - 1].push(ring[(index + 1) % ring.size].point)
      }

      is_in_path = not vertex.is_edge_artificial
    }
  }

  paths
}

// A polygon that's ready for cutting. Its rings follow each other in `vertices`, and each ends with
// its first vertex again. `is_clockwise` is the direction of its outer ring.
pub type Rings {
  pub readonly vertices: List<Point>,
  is_clockwise: Bool,
  pub readonly edges: ProofOnly<List<Int>>,
}
  claim are_edges_of(@vertices, @edges)
  claim is_closed(segments_at(@vertices, @edges))

pub spec fn Rings.outline(self) -> [Segment] { segments_at(@vertices, @edges) }

// `edges` are the indexes of all the vertices at which an edge starts.
pub fn Rings.new(take vertices: List<Point>, edges: [Int]) -> Rings {
  proved require are_edges_of(vertices, edges), is_closed(segments_at(vertices, edges))

  // The sum may wrap on the way. It ends at twice the polygon's area, which fits, if holes go the
  // other way from outer rings. If they don't, the polygon has no direction to keep.
  var area: i128 = 0
  for index in edges {
    area = area +% Segment.in_path(vertices, index).turn_to(0, 0)
  }

  Rings { vertices, is_clockwise: area >= 0, edges: proof_only(edges) }
}

pub fn Rings.enters(self, edges: [Int], bounds: Bounds) -> Bool {
  proved require are_edges_of(@vertices, edges), bounds.has_area()
  claim result == bounds.is_crossed_by_any(segments_at(@vertices, edges))

  edges.any(index => bounds.is_entered_by(Segment.in_path(@vertices, index)))
}

// An unbroken part of a ring that stays off the window's border, except perhaps at its ends.
// `first` and `last` are the original edges that it begins and ends on.
type Strand { points: List<Point>, first: Segment, last: Segment }

// Whether a rectangle lies wholly inside the polygon: no edge passes through it, and the probe of
// each of its unit squares is inside.
pub spec fn Rings.fills(self, bounds: Bounds) -> Bool {
  not bounds.is_crossed_by_any(@outline()) and every corner: Point {
    if has_probe(bounds, corner) { is_inside(@outline(), corner) }
  }
}

pub proof fn one_corner_decides(rings: Rings, bounds: Bounds) {
  spec is_crossed = bounds.is_crossed_by_any(rings.outline())

  require bounds.has_area()

  claim rings.fills(bounds) == (not is_crossed and is_inside(rings.outline(), bounds.top_left()))

  prove has_probe(bounds, bounds.top_left())
  prove every corner: Point {
    if not is_crossed and has_probe(bounds, corner) {
      is_inside(rings.outline(), corner) == is_inside(rings.outline(), bounds.top_left())
    }
  } by {
    parity.is_all_on_one_side(rings.outline(), bounds, corner)
  }
}

// `edges` are the polygon's edges that touch the window, in order. Returns none if the window shows
// nothing of the polygon.
pub fn Rings.clip(self, edges: [Int], is_corner_inside: Bool, window: Window) -> Polygon? {
  proved require window.is_valid(), window.bounds.meets_all(@vertices, edges)
  claim (result is some(polygon) and polygon.fills_tile)
    == (is_corner_inside and not window.bounds.is_crossed_by_any(segments_at(@vertices, edges)))

  bounds = window.bounds
  (strands, outline) = trace_edges(@vertices, edges, window)
  fills_tile = strands.is_empty() and is_corner_inside
  (open, closed) = join_at_ring_starts(strands, bounds)

  var rings = List<List<Vertex>>()
  if is_corner_inside or not open.is_empty() {
    passages = open.map(strand => Passage { inward: strand.first, outward: strand.last })
    proof parts_are_on_border(bounds, segments_at(@vertices, edges))
    border = Rim.new(bounds, passages, outline, is_corner_inside, @is_clockwise)
    rings = if open.is_empty() { [border.lap(@is_clockwise)] } else { link(open, border) }
  }

  for strand in closed { rings.push(strand.points.map(point => real(point))) }
  spec untidy = rings
  prove if fills_tile {
    rings.size > 0 and any vertex in rings[0] { vertex.point != rings[0][0].point }
  }

  for at in 0..rings.size {
    invariant rings.size == untidy.size
    invariant every i in at..rings.size { rings[i] == untidy[i] }
    invariant if fills_tile { rings[0].size > 0 }

    tidy(edit rings[at], window.square.top_left())
  }

  rings.retain(ring => not ring.is_empty())
  if rings.is_empty() { none } else { Polygon { rings, fills_tile } }
}

fn real(point: Point) -> Vertex { Vertex { point, is_edge_artificial: false } }

// Returns the strands, and the parts of edges that lie along the border.
fn trace_edges(vertices: [Point], edges: [Int], window: Window) -> (List<Strand>, List<Segment>) {
  proved require window.is_valid(), window.bounds.meets_all(vertices, edges)
  claim every strand in result.0 { strand.is_cut_by(window.bounds) }
  claim result.1 == parts_on_border(window.bounds, segments_at(vertices, edges))
  claim result.0.is_empty() != window.bounds.is_crossed_by_any(segments_at(vertices, edges))

  bounds = window.bounds
  var strands = List<Strand>(), outline = List<Segment>()

  // The vertex at which the last strand ends, unless it ends on the border.
  var open_end: Int? = none
  for at, index in edges {
    invariant every strand in strands { strand.is_cut_by(bounds) }
    invariant outline == parts_on_border(bounds, segments_at(vertices, edges[..at]))
    invariant strands.is_empty() != bounds.is_crossed_by_any(segments_at(vertices, edges[..at]))

    edge = Segment.in_path(vertices, index)
    part = bounds.clip(edge)
    if not bounds.is_entered_by(edge) {
      if part.from != part.to { outline.push(part) }
      continue
    }

    proof geometry.holds_both_ends(bounds, edge)
    if open_end != index {
      strands.push(Strand { points: [part.from], first: edge, last: edge })
    }

    edit strand = strands[strands.size - 1]
    if window.has_margin() { strand.points.append(window.seam_points(edge)) }
    strand.points.push(part.to)
    strand.last = edge
    open_end = if bounds.has_off_border(edge.to) { index + 1 } else { none }
  }

  (strands, outline)
}

// A strand only begins or ends off the border where its ring does, so a ring's last strand goes on
// into its first. Returns the strands that then run from border to border, and those that are whole
// rings.
fn join_at_ring_starts(take strands: List<Strand>, bounds: Bounds) -> (List<Strand>, List<Strand>) {
  proved require every strand in strands { strand.is_cut_by(bounds) }
  claim every strand in result.0 { strand.is_cut_by(bounds) }

  var open = List<Strand>(), closed = List<Strand>(), ring_start: Strand? = none
  for strand in take strands {
    invariant every done in open { done.is_cut_by(bounds) }
    invariant if ring_start is some(start) { start.is_cut_by(bounds) }

    match (bounds.has_off_border(strand.first.from), bounds.has_off_border(strand.last.to)) {
      (false, false) => open.push(strand)
      (true, true) => closed.push(strand)
      (true, false) => ring_start = strand
      (false, true) => {
        rest = ring_start.take() else panic("a ring ends where it began")
        open.push(Strand { ..strand, points: strand.points + rest.points, last: rest.last })
      }
    }
  }

  (open, closed)
}

// Strand i begins at the rim's gate 2i, and ends at gate 2i + 1. One has to be followed backward
// only if the polygon crosses itself, or a hole goes the same way round as the ring outside it.
fn link(strands: [Strand], border: Rim) -> List<List<Vertex>> {
  claim terminates

  var rings = List<List<Vertex>>(), is_used = List.filled(strands.size, false)
  for first in 0..strands.size {
    if is_used[first] { continue }

    var ring = List<Vertex>(), gate = 2 * first
    while not is_used[gate / 2] {
      decreases is_used.count(used => not used)

      is_used[gate / 2] = true
      points = strands[gate / 2].points
      if gate % 2 == 0 {
        for point in points { ring.push(real(point)) }
      } else {
        for point in reverse points { ring.push(real(point)) }
      }

      gate = border.follow(gate ^ 1, edit ring)
    }

    rings.push(ring)
  }

  rings
}

// Drops the edges that have no length, and changes to local coordinates. Of several vertices at one
// point it's the last that stays, since its flag is the one for the edge that leaves the point.
fn tidy(edit ring: List<Vertex>, origin: Point) {
  claim if ring.is_empty() {
    every vertex in old ring { vertex.point == (old ring)[0].point }
  }

  start = ring[0].point
  var kept = 0
  for index in 0..ring.size {
    invariant ring.size == old ring.size and 0 <= kept <= index
    invariant every i in index..ring.size { ring[i] == (old ring)[i] }
    invariant if kept == 0 {
      every i in 0..min(index + 1, ring.size) { (old ring)[i].point == start }
    }

    vertex = ring[index]
    next = if index + 1 < ring.size { ring[index + 1].point } else { start }
    if vertex.point == next { continue }

    ring[kept] = Vertex { ..vertex, point: vertex.point.relative_to(origin) }
    kept += 1
  }

  ring.truncate(kept)
}
