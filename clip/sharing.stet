// Finds the boundaries that rings share in the drawing, and what thinning has to do so as not to
// part them.
//
// They're found before anything is cut or scaled, since rounding both parts rings that touch and
// joins rings that don't. holds.stet says how they get from there to thinning.
import ./geometry { Point, Segment, are_in_range }
import ./holds { HeldVertex, Hold, vertices_of }
import ./limits
import ./rim { Vertex, edge_of, is_ring_in }
import ./scaling { Scale }
import ./shapes { Shape, is_shape_in }

// `features` are those that share a boundary, and `holds` has each vertex that's on one.
pub data Boundaries { features: Set<Int> = Set(), holds: Map<Point, Hold> = Map() }

// What the search knows so far of an edge in the drawing, from the rings that have it. `before` and
// `after` are the vertices beyond its two ends, if those rings all go on to the same one.
type KnownEdge {
  first_feature: Int,
  is_shared: Bool = false,
  least_tolerance: Size,
  before: Point?,
  after: Point?,
}

spec fn is_sound(edge: Segment) -> Bool { edge.is_in_range() and edge.from != edge.to }

// `tolerances` has one for each shape.
pub fn Boundaries.new(drawing: [Shape], tolerances: [Int]) -> Boundaries {
  proved require every shape in drawing { is_shape_in(geometry.drawing_bounds(), shape) }
  proved require tolerances.size == drawing.size,
    every tolerance in tolerances { limits.allow_tolerance(tolerance) }
  claim never panics

  var found = Boundaries {}, edges = Map<Segment, KnownEdge>()
  for feature, shape in drawing {
    :polygon(rings) = shape else continue
    for ring in rings {
      found.add_ring(feature, ring, tolerances[feature], edit edges)
    }
  }

  overlapped = overlapped_edges(edges.keys())
  for edge, known in edges {
    is_straight = overlapped.has(edge)
    if not (known.is_shared or is_straight) { continue }

    // A run ends where its rings go different ways or turn back, and where an overlap does.
    found.features.add(known.first_feature)
    for (end, other_end, beyond) in [
      (edge.from, edge.to, known.before),
      (edge.to, edge.from, known.after),
    ] {
      goes_on = beyond is some(next)
        and next != other_end
        and overlapped.has(undirected(end, next)) == is_straight
      hold = if goes_on { hold_inside(known.least_tolerance, is_straight) } else { Hold.fixed }
      found.holds[end] = hold.joined(found.holds.get(end) else :free)
    }
  }

  found
}

// A ring with a tolerance of 0 keeps even the vertices that are in line, so its neighbors must too.
table hold_inside(tolerance: Size, is_straight: Bool) -> Hold {
  0 | _     => :fixed
  _ | true  => :straight(tolerance)
  _ | false => :shared(tolerance)
}

fn Boundaries.add_ring(
  edit self,
  feature: Int,
  ring: [Point],
  tolerance: Size,
  edit edges: Map<Segment, KnownEdge>,
) {
  proved require are_in_range(ring), every edge, _ in edges { is_sound(edge) }
  claim never panics
  claim every edge, _ in edges { is_sound(edge) }

  var corners = copy ring
  corners.dedup()
  if corners.first() == corners.last() { _ = corners.pop() }

  for i, corner in corners {
    next = corners[(i + 1) % corners.size]
    (behind, ahead) =
      (corners[(i + corners.size - 1) % corners.size], corners[(i + 2) % corners.size])
    (before, after) = if corner.is_before(next) { (behind, ahead) } else { (ahead, behind) }
    edge = undirected(corner, next)
    if edit edges.get(edge) is some(known) {
      @features.add(feature)
      known.is_shared = true
      known.least_tolerance = min(known.least_tolerance, tolerance)
      if known.before != before { known.before = none }
      if known.after != after { known.after = none }
    } else {
      edges[edge] = KnownEdge { first_feature: feature, least_tolerance: tolerance, before, after }
    }
  }
}

// An edge, with numbers that are the same for just those that are on one straight line.
type Aligned { line: (Int, Int, i128), edge: Segment }

// Returns the edges that share some length with another.
fn overlapped_edges(edges: [Segment]) -> Set<Segment> {
  proved require every edge in edges { is_sound(edge) }
  claim never panics

  var all = List<Aligned>()
  for edge in edges { all.push(Aligned { line: line_of(edge), edge }) }
  all.sort_by(aligned => (aligned.line, aligned.edge.from.x, aligned.edge.from.y))

  var found = Set<Segment>(), start = 0
  while start < all.size {
    chain = all[start..start + chain_size(all[start..])]
    if chain.size > 1 {
      for link in chain { found.add(link.edge) }
    }

    start += chain.size
  }

  found
}

// How many edges from the first on each overlap one that's before them.
fn chain_size(sorted: [Aligned]) -> Int {
  proved require sorted.size > 0
  claim never panics
  claim 1 <= result <= sorted.size

  var reach = sorted[0].edge.to
  for size in 1..sorted.size {
    Aligned { line, edge } = sorted[size]
    if line != sorted[0].line or not edge.from.is_before(reach) { return size }
    if reach.is_before(edge.to) { reach = edge.to }
  }

  sorted.size
}

// A direction in its lowest terms, and how far to the side of the origin the line passes.
fn line_of(edge: Segment) -> (Int, Int, i128) {
  proved require is_sound(edge)
  claim never panics

  way = edge.to.relative_to(edge.from)
  divisor = way.x.gcd(way.y)
  (x, y) = (way.x / divisor, way.y / divisor)
  (x, y, i128(x) * edge.from.y - i128(y) * edge.from.x)
}

fn undirected(a: Point, b: Point) -> Segment {
  if a.is_before(b) { Segment { from: a, to: b } } else { Segment { from: b, to: a } }
}

pub fn Boundaries.are_shared_by(self, feature: Int) -> Bool { @features.has(feature) }

// No tile's corner is beyond these limits.
pub spec fn is_corner(point: Point) -> Bool {
  max(point.x.abs(), point.y.abs()) <= limits.square_end
}

// Gives each vertex of a scaled ring the holds of all those that came to its place. `cut` is the
// ring before scaling, in a tile whose top left corner is at `origin`.
pub fn Boundaries.put_holds(
  self,
  edit ring: List<HeldVertex>,
  cut: [Vertex],
  scale: Scale,
  origin: Point,
) {
  proved require ring.size > 0, scale.is_valid(), is_corner(origin), is_ring_in(scale.bounds(), cut)
  claim never panics
  claim vertices_of(ring) == vertices_of(old ring)

  // This wraps round, since the ring's last few vertices may have come to the place of its first.
  var at = 0
  for index, vertex in cut {
    ring[at].hold = ring[at].hold.joined(@hold_at(vertex.point, scale, origin))
    if ring[at].cut_edge == edge_of(cut, index) {
      at = if at + 1 < ring.size { at + 1 } else { 0 }
    }
  }
}

// A cut ring's vertex is either the drawing's own, which is looked up by place, or on a border.
// Where a boundary reaches the margin's border, cutting may split one of its rings and not another.
// So they all keep every vertex there, as they do on the square's sides.
fn Boundaries.hold_at(self, point: Point, scale: Scale, origin: Point) -> Hold {
  proved require scale.is_valid(), is_corner(origin), scale.bounds().has(point)
  claim never panics

  (near, far) = (-scale.margin, scale.side + scale.margin)
  if not (near < point.x < far and near < point.y < far) { return :fixed }
  @holds.get(Point { x: origin.x + point.x, y: origin.y + point.y }) else :free
}
