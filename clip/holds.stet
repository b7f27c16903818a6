// A boundary that rings share gets from the drawing to thinning as a `Hold` on each of its
// vertices:
// 1. `Boundaries.new` finds the holds in the drawing, once.
// 2. `Boundaries.put_holds` puts them on a tile's scaled ring.
// 3. `Thinning.ring` keeps the vertices that are held `:fixed`, and thins each stretch between two
//    of those by itself.
//
// A run's ends are fixed. So all the rings on a run have the same stretches along it, with the same
// holds, and thin them alike.
import ./geometry { Point, Segment }
import ./rim { Vertex }
import ./scaling { step_bounds }

// What thinning may do with a vertex. A number is the least tolerance of the rings that are there.
pub type Hold =
  | free            // It's on no shared boundary.
  | shared(Size)    // It's inside a run, so it may go if it's within that tolerance.
  | straight(Size)  // Rings lie along it with different vertices, so it must be in line too.
  | fixed           // It stays.

// The hold that asks all that two others do.
pub fn Hold.joined(self, other: Hold) -> Hold {
  match (self, other) {
    (:free, _) => other
    (_, :free) => self
    (:fixed, _) | (_, :fixed) => :fixed
    (:shared(a), :shared(b)) => :shared(min(a, b))
    (:shared(a) | :straight(a), :shared(b) | :straight(b)) => :straight(min(a, b))
  }
}

// Whether a vertex has to stay, given its neighbors in its scaled ring.
pub fn Hold.keeps(self, before: Point, point: Point, after: Point) -> Bool {
  proved require step_bounds().has(before), step_bounds().has(point), step_bounds().has(after)
  claim never panics

  match self {
    :free | :shared(_) => false
    :straight(_) => not is_on_the_way(before, point, after)
    :fixed => true
  }
}

fn is_on_the_way(before: Point, point: Point, after: Point) -> Bool {
  proved require step_bounds().has(before), step_bounds().has(point), step_bounds().has(after)
  claim never panics

  Segment { from: before, to: after }.turn_to(point.x, point.y) == 0
    and before.is_before(point) == point.is_before(after)
}

// A vertex of a scaled ring that's to be thinned. `cut_edge` is the edge that leaves it, as that
// was before scaling, in units.
pub data HeldVertex { vertex: Vertex, cut_edge: Segment, hold: Hold = :free }

pub spec fn vertices_of(ring: [HeldVertex]) -> [Vertex] { ring.map(held => held.vertex) }

// Returns the tolerance for the vertices inside a stretch, or none unless it's all shared. One that
// only crosses or touches a run has some vertices that are free, or are held less tightly. So it's
// the loosest hold that counts.
pub fn shared_tolerance(inside: [HeldVertex]) -> Size? {
  var loosest: Size? = none
  for held in inside {
    :shared(tolerance) | :straight(tolerance) = held.hold else return none
    loosest = max(tolerance, loosest else tolerance)
  }

  loosest
}

// Rings may go opposite ways along a run, and have to thin it as if they went the same way. This is
// true of just one of the two directions along the edges that leave these vertices.
pub fn is_backward(stretch: [HeldVertex]) -> Bool {
  for i, held in stretch {
    (ours, theirs) = (held.cut_edge, stretch[stretch.size - 1 - i].cut_edge.reversed())
    if ours.from != theirs.from { return theirs.from.is_before(ours.from) }
    if ours.to != theirs.to { return theirs.to.is_before(ours.to) }
  }

  false
}
