// Follows the drawing's shared boundaries into a tile's scaled rings.
//
// A cut ring's vertices are either the drawing's own, which are looked up by place, or on a border,
// where they stay. So all the rings on a run keep its ends, and thin what's between on the same
// terms.
import ./geometry { Point, Segment }
import ./paths { Terms }
import ./rim { Vertex, is_ring_in }
import ./scaling { Scale, step_limits }
import ./shapes { Piece }
import ./sharing { Boundaries, Hold }
import ./tallies { start_of, tidied, zero }

// What a scaled ring's vertex was before scaling. `hold` is that of all the vertices that came to
// its place, and `edge` is the one that leaves them, in units.
pub data Tie { hold: Hold?, edge: Segment }

// How one feature is tied to others in a tile, whose top left corner is at `origin`.
pub data Tying { boundaries: read Boundaries, feature: Int, origin: Point, scale: Scale }

pub spec fn Tying.is_valid(self) -> Bool { @scale.is_valid() and is_corner(@origin) }

// No tile's corner is beyond these limits.
pub spec fn is_corner(point: Point) -> Bool { max(point.x.abs(), point.y.abs()) <= 3 << 60 }

// Whether there's a tie for each vertex of each of a piece's rings.
pub spec fn are_ties_of(piece: Piece, ties: [List<Tie>]) -> Bool {
  if piece is :polygon(polygon) {
    ties.size == polygon.rings.size and every i, ring in polygon.rings { ties[i].size == ring.size }
  } else {
    true
  }
}

// Returns the ties for the rings that scaling will leave of a piece.
pub fn Tying.piece(self, piece: Piece) -> List<List<Tie>> {
  proved require @is_valid(), piece.is_within(@scale.bounds())
  claim never panics
  claim every scaled: Piece {
    if @scale.gives(piece, scaled) { are_ties_of(scaled, result) }
  }

  :polygon(polygon) = piece else return []
  var all = List<List<Tie>>()
  for at, ring in polygon.rings {
    invariant all.map(ties => ties.size)
      == polygon.rings[..at]
        .filter(done => not @scale.hides_ring(done))
        .map(done => @scale.ring_of(done).size)

    ties = @ring(ring)
    if not ties.is_empty() { all.push(ties) }
  }

  all
}

fn Tying.ring(self, ring: [Vertex]) -> List<Tie> {
  proved require @is_valid(), is_ring_in(@scale.bounds(), ring)
  claim never panics
  claim result.size == @scale.ring_of(ring).size and result.is_empty() == @scale.hides_ring(ring)

  is_tied = @boundaries.features.has(@feature)
  places = ring.map(vertex => @scale.point(vertex.point))
  var ties = List<Tie>(), hold: Hold? = none
  spec moved = ring.map(vertex => Vertex { ..vertex, point: @scale.place_of(vertex.point) })
  proof scaling.tidying_drops_repeats(moved, start_of(moved, zero()))
  for i, vertex in ring {
    invariant ties.size == tidied(moved[..i], start_of(moved[i..], start_of(moved, zero()))).size

    if is_tied and @hold_at(vertex.point) is some(own) { hold = own.joined(hold) }
    next = if i + 1 < ring.size { i + 1 } else { 0 }
    if places[i] != places[next] {
      ties.push(Tie {
        hold: hold.take(),
        edge: Segment { from: vertex.point, to: ring[next].point },
      })
    }
  }

  // The ring's last few vertices may have come to the place of its first.
  if hold is some(last) and not ties.is_empty() { ties[0].hold = last.joined(ties[0].hold) }
  ties
}

// Where a boundary reaches the margin's border, cutting may split one of its rings and not another.
// So they all keep every vertex there, as they do on the square's sides.
fn Tying.hold_at(self, point: Point) -> Hold? {
  proved require @is_valid(), @scale.bounds().has(point)
  claim never panics

  (near, far) = (-@scale.margin, @scale.side + @scale.margin)
  if not (near < point.x < far and near < point.y < far) { return Hold { limit: 0 } }
  @boundaries.holds.get(Point { x: @origin.x + point.x, y: @origin.y + point.y })
}

// Whether a shared boundary needs this vertex. Its neighbors are those in its scaled ring.
pub fn Tie.pins(self, before: Point, point: Point, after: Point) -> Bool {
  proved require step_limits().has(before), step_limits().has(point), step_limits().has(after)
  claim never panics

  hold = @hold else return false
  hold.limit == 0 or (hold.is_straight and not is_on_the_way(before, point, after))
}

fn is_on_the_way(before: Point, point: Point, after: Point) -> Bool {
  proved require step_limits().has(before), step_limits().has(point), step_limits().has(after)
  claim never panics

  Segment { from: before, to: after }.turn_to(point.x, point.y) == 0
    and before.is_before(point) == point.is_before(after)
}

// Returns the terms for each stretch of a path that's shared, by the index of its end. A stretch
// runs from one pinned vertex to the next.
pub fn terms_along(ties: [Tie], is_pinned: [Bool]) -> Map<Int, Terms> {
  proved require ties.size == is_pinned.size
  claim never panics

  var found = Map<Int, Terms>(), start = 0
  for end in 1..ties.size {
    if not is_pinned[end] { continue }
    if limit_within(ties[start + 1..end]) is some(limit) {
      found[end] = Terms { limit, is_backward: is_backward(ties[start..end]) }
    }

    start = end
  }

  found
}

// A stretch that only crosses or touches a run has some vertices that aren't held, or are held less
// tightly. So it's the loosest hold that counts.
fn limit_within(ties: [Tie]) -> Size? {
  var limit = (try (try ties.first()).hold).limit
  for tie in ties { limit = max(limit, (try tie.hold).limit) }
  limit
}

// This is true of just one of the two directions along some edges.
fn is_backward(ties: [Tie]) -> Bool {
  for i, tie in ties {
    (ours, theirs) = (tie.edge, ties[ties.size - 1 - i].edge.reversed())
    if ours.from != theirs.from { return theirs.from.is_before(ours.from) }
    if ours.to != theirs.to { return theirs.to.is_before(ours.to) }
  }

  false
}
