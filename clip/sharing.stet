// Finds the boundaries that rings share in the drawing, and what thinning has to do so as not to
// part them.
//
// They're found before anything is cut or scaled, since rounding both parts rings that touch and
// joins rings that don't. ties.stet follows them into a tile.
import ./geometry { Point, Segment, are_in_range }
import ./shapes { Shape }

// What a shared boundary asks of a vertex that's on it. `limit` is the least tolerance of the rings
// there, or 0 if they have to keep it. The boundary `is_straight` if they lie along each other with
// different vertices, and then it mustn't move at all.
pub data Hold { limit: Size, is_straight: Bool = false }

pub fn Hold.joined(self, other: Hold?) -> Hold {
  theirs = other else return self
  Hold { limit: min(@limit, theirs.limit), is_straight: @is_straight or theirs.is_straight }
}

// `features` are those that share a boundary, and `holds` has each vertex that's on one.
pub data Boundaries { features: Set<Int> = Set(), holds: Map<Point, Hold> = Map() }

// The rings that have an edge. `before` and `after` are the vertices beyond its two ends, if they
// all go on to the same one.
type Users {
  first_feature: Int,
  is_shared: Bool = false,
  limit: Size,
  before: Point?,
  after: Point?,
}

spec fn is_sound(edge: Segment) -> Bool { edge.is_in_range() and edge.from != edge.to }

// `tolerances` has one for each shape.
pub fn Boundaries.new(drawing: [Shape], tolerances: [Int]) -> Boundaries {
  proved require every shape in drawing { shape.is_within(geometry.limits()) }
  proved require tolerances.size == drawing.size,
    every tolerance in tolerances { 0 <= tolerance <= 65_536 }
  claim never panics

  var found = Boundaries {}, edges = Map<Segment, Users>()
  for feature, shape in drawing {
    :polygon(rings) = shape else continue
    for ring in rings {
      found.add_ring(feature, ring, tolerances[feature], edit edges)
    }
  }

  overlapped = overlapped_edges(edges.keys())
  for edge, users in edges {
    is_straight = overlapped.has(edge)
    if not (users.is_shared or is_straight) { continue }

    // A run ends where its rings go different ways or turn back, and where an overlap does.
    found.features.add(users.first_feature)
    for (end, other_end, beyond) in [
      (edge.from, edge.to, users.before),
      (edge.to, edge.from, users.after),
    ] {
      goes_on = beyond is some(next)
        and next != other_end
        and overlapped.has(undirected(end, next)) == is_straight
      hold = Hold { limit: if goes_on { users.limit } else { 0 }, is_straight }
      found.holds[end] = hold.joined(found.holds.get(end))
    }
  }

  found
}

fn Boundaries.add_ring(
  edit self,
  feature: Int,
  ring: [Point],
  tolerance: Size,
  edit edges: Map<Segment, Users>,
) {
  proved require are_in_range(ring), every edge, _ in edges { is_sound(edge) }
  claim never panics
  claim every edge, _ in edges { is_sound(edge) }

  var corners = copy ring
  corners.dedup()
  if corners.first() == corners.last() { _ = corners.pop() }

  for i, corner in corners {
    next = corners[(i + 1) % corners.size]
    (behind, ahead) =
      (corners[(i + corners.size - 1) % corners.size], corners[(i + 2) % corners.size])
    (before, after) = if corner.is_before(next) { (behind, ahead) } else { (ahead, behind) }
    edge = undirected(corner, next)
    if edit edges.get(edge) is some(users) {
      @features.add(feature)
      users.is_shared = true
      users.limit = min(users.limit, tolerance)
      if users.before != before { users.before = none }
      if users.after != after { users.after = none }
    } else {
      edges[edge] = Users { first_feature: feature, limit: tolerance, before, after }
    }
  }
}

// An edge, with numbers that are the same for just those that are on one straight line.
type Aligned { line: (Int, Int, i128), edge: Segment }

// Returns the edges that share some length with another.
fn overlapped_edges(edges: [Segment]) -> Set<Segment> {
  proved require every edge in edges { is_sound(edge) }
  claim never panics

  var all = List<Aligned>()
  for edge in edges { all.push(Aligned { line: line_of(edge), edge }) }
  all.sort_by(aligned => (aligned.line, aligned.edge.from.x, aligned.edge.from.y))

  var found = Set<Segment>(), start = 0
  while start < all.size {
    chain = all[start..start + chain_size(all[start..])]
    if chain.size > 1 {
      for link in chain { found.add(link.edge) }
    }

    start += chain.size
  }

  found
}

// How many edges from the first on each overlap one that's before them.
fn chain_size(sorted: [Aligned]) -> Int {
  proved require sorted.size > 0
  claim never panics
  claim 1 <= result <= sorted.size

  var reach = sorted[0].edge.to
  for size in 1..sorted.size {
    Aligned { line, edge } = sorted[size]
    if line != sorted[0].line or not edge.from.is_before(reach) { return size }
    if reach.is_before(edge.to) { reach = edge.to }
  }

  sorted.size
}

// A direction in its lowest terms, and how far to the side of the origin the line passes.
fn line_of(edge: Segment) -> (Int, Int, i128) {
  proved require is_sound(edge)
  claim never panics

  way = edge.to.relative_to(edge.from)
  divisor = way.x.gcd(way.y)
  (x, y) = (way.x / divisor, way.y / divisor)
  (x, y, i128(x) * edge.from.y - i128(y) * edge.from.x)
}

fn undirected(a: Point, b: Point) -> Segment {
  if a.is_before(b) { Segment { from: a, to: b } } else { Segment { from: b, to: a } }
}
