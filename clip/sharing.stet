// Finds what rings have to agree on so that thinning can't part them.
//
// They all keep the junctions, which are the ends of the runs that they share. Between two of
// those, every ring that has a run's first edge has all of it. Each thins it by the least of their
// tolerances, so `paths.thin` gives each the same answer.
import ./geometry { Point, Segment }
import ./paths { is_in_steps }
import ./rim { Vertex, is_ring_in }
import ./scaling { Scale, has_no_repeats, step_limits }
import ./tallies { start_of, zero }

type Owner = ring(Int) | several

// An edge is `shared` if another ring has the very same one. It's `overlapped` if another runs
// along it with different vertices, as where a parcel's corner meets the middle of its neighbor's
// side.
type Contact = alone | shared | overlapped

// In steps. `limits` has the least tolerance of the rings along an edge. It leaves out those that
// hold no ring back, so it's empty if they all have the same.
pub data SharedRuns { junctions: Set<Point> = Set(), limits: Map<Segment, Size> = Map() }

// Returns none if any ring may thin this edge's run by its own tolerance.
pub fn SharedRuns.limit_on(self, from: Point, to: Point) -> Size? {
  @limits.get(undirected(from, to))
}

// `rings` are all of a tile's, in the drawing's units, and `tolerances` has one for each.
pub fn shared_runs(rings: [List<Vertex>], tolerances: [Size], scale: Scale) -> SharedRuns {
  proved require scale.is_valid(), every ring in rings { is_ring_in(scale.bounds(), ring) }
  proved require tolerances.size == rings.size
  claim never panics

  scaled = rings.map(ring => scale.ring(ring))
  var owners = owners_of(scaled)
  add_retraced(rings, scale, edit owners)
  overlapped = overlapped_edges(owners)
  coarsest = tolerances.max() else return SharedRuns {}

  // A run only goes on through a place if every ring there that has it passes between the same two
  // neighbors. A ring that turns straight back doesn't pass. Overlapped edges mustn't move at all,
  // so their run ends wherever it bends. A ring with a tolerance of 0 keeps every vertex, so no run
  // of its own goes on at all.
  var found = SharedRuns {}, neighbors = Map<Point, Segment>()
  for index, ring in scaled {
    tolerance = tolerances[index]
    contacts = List.filled_by(ring.size, i => contact_of(ring, i, owners, overlapped))
    for i, vertex in ring {
      previous = if i > 0 { i - 1 } else { ring.size - 1 }
      if contacts[previous] == :alone and contacts[i] == :alone { continue }

      pair = undirected(ring[previous].point, end_of_edge(ring, i))
      is_passed = tolerance > 0
        and contacts[previous] == contacts[i]
        and pair.from != pair.to
        and (contacts[i] == :shared or is_on_the_way(pair, vertex.point))
        and neighbors.get_or_insert(vertex.point, pair) == pair
      if not is_passed { found.junctions.add(vertex.point) }
      if contacts[i] != :alone and tolerance < coarsest {
        edit limit =
          found.limits.get_or_insert(undirected(vertex.point, end_of_edge(ring, i)), tolerance)
        limit = min(limit, tolerance)
      }
    }
  }

  found
}

spec fn has_sound_edges(owners: Map<Segment, Owner>) -> Bool {
  every edge, _ in owners { is_in_steps(edge) and edge.from != edge.to }
}

fn owners_of(rings: [List<Vertex>]) -> Map<Segment, Owner> {
  proved require every ring in rings {
    is_ring_in(step_limits(), ring) and has_no_repeats(ring, start_of(ring, zero()))
  }

  claim never panics
  claim has_sound_edges(result)

  var owners = Map<Segment, Owner>()
  for index, ring in rings {
    for i in 0..ring.size {
      edge = real_edge(ring, i) else continue
      edit owner = owners.get_or_insert(edge, :ring(index))
      if owner != :ring(index) { owner = :several }
    }
  }

  owners
}

// One ring can have both sides of a boundary, as at a keyhole, or where cutting joined two rings.
// This looks for those before scaling, since afterward a detailed ring goes back over its own steps
// nearly everywhere, and could hardly be thinned.
fn add_retraced(rings: [List<Vertex>], scale: Scale, edit owners: Map<Segment, Owner>) {
  proved require scale.is_valid(), every ring in rings { is_ring_in(scale.bounds(), ring) }
  proved require has_sound_edges(owners)
  claim never panics
  claim has_sound_edges(owners)

  var seen = Set<Segment>()
  for ring in rings {
    for i in 0..ring.size {
      edge = real_edge(ring, i) else continue
      scaled = undirected(scale.point(edge.from), scale.point(edge.to))
      if scaled.from != scaled.to and not seen.add(edge) { owners[scaled] = :several }
    }
  }
}

// An edge, with numbers that are the same for just those that are on one straight line.
type Aligned { line: (Int, Int, Int), edge: Segment, owner: Owner }

// Returns each chain of edges that overlap one another, unless they're all one ring's.
fn overlapped_edges(owners: Map<Segment, Owner>) -> Set<Segment> {
  proved require has_sound_edges(owners)
  claim never panics

  var all = List<Aligned>()
  for edge, owner in owners { all.push(Aligned { line: line_of(edge), edge, owner }) }
  all.sort_by(aligned => (aligned.line, aligned.edge.from.x, aligned.edge.from.y))

  var found = Set<Segment>(), start = 0
  while start < all.size {
    chain = all[start..start + chain_size(all[start..])]
    if chain.size > 1
        and chain.any(link => link.owner == :several or link.owner != chain[0].owner) {
      for link in chain { found.add(link.edge) }
    }

    start += chain.size
  }

  found
}

// How many edges from the first on each overlap one that's before them.
fn chain_size(sorted: [Aligned]) -> Int {
  proved require sorted.size > 0
  claim never panics
  claim 1 <= result <= sorted.size

  var reach = sorted[0].edge.to
  for size in 1..sorted.size {
    Aligned { line, edge, .. } = sorted[size]
    if line != sorted[0].line or not edge.from.is_before(reach) { return size }
    if reach.is_before(edge.to) { reach = edge.to }
  }

  sorted.size
}

// A direction in its lowest terms, and how far to the side of the origin the line passes.
fn line_of(edge: Segment) -> (Int, Int, Int) {
  proved require is_in_steps(edge), edge.from != edge.to
  claim never panics

  way = edge.to.relative_to(edge.from)
  divisor = way.x.gcd(way.y)
  (x, y) = (way.x / divisor, way.y / divisor)
  (x, y, x * edge.from.y - y * edge.from.x)
}

fn is_on_the_way(edge: Segment, point: Point) -> Bool {
  proved require is_in_steps(edge), step_limits().has(point)
  claim never panics

  edge.turn_to(point.x, point.y) == 0 and edge.from.is_before(point) and point.is_before(edge.to)
}

fn contact_of(
  ring: [Vertex],
  index: Int,
  owners: Map<Segment, Owner>,
  overlapped: Set<Segment>,
) -> Contact {
  edge = real_edge(ring, index) else return :alone
  if overlapped.has(edge) { return :overlapped }
  if owners.get(edge) == :several { :shared } else { :alone }
}

// The edge that leaves a vertex, unless it's artificial.
fn real_edge(ring: [Vertex], index: Int) -> Segment? {
  if ring[index].is_edge_artificial { return none }
  undirected(ring[index].point, end_of_edge(ring, index))
}

fn end_of_edge(ring: [Vertex], index: Int) -> Point {
  ring[if index + 1 < ring.size { index + 1 } else { 0 }].point
}

fn undirected(a: Point, b: Point) -> Segment {
  if a.is_before(b) { Segment { from: a, to: b } } else { Segment { from: b, to: a } }
}
